import ./design_file
import ./edits
import ./test_boards { Few, Several, Sketch, busy_tree, campaign, mill_and_statue, pair_and }
import ./model { Twist }

fn weights(design: Design) -> List<Weight> {
  report = Report.of(design)
  design.tree.cards().map(tech => weigh(report, tech.id))
}

fn verdicts(design: Design) -> List<(Verdict, Int?)> {
  weights(design).map(weight => (weight.verdict(), weight.best()))
}

test "a card that just earns its cost pays, and with one turn less it's never worth taking" {
  mill = weights(mill_and_statue(7))[0]
  even = some(Purchase { turn: 2, worth: 0 })
  expect mill.as_played == [even, even, even, none] and mill.early == [even, even, even, even]
  expect verdicts(mill_and_statue(7)) == [(:pays, 0), (:needed, none)]
  expect verdicts(mill_and_statue(6)) == [(:never_worth, -2), (:needed, none)]
}

test "a card is needed as the goal, or for a gate" {
  design = design_file.parse(pair_and(`"goal": 1`))
  expect verdicts(design) == [(:needed, -20), (:needed, -10), (:never_worth, -5)]
  expect weights(design).map(weight => weight.is_on_way_to_goal) == [true, false, false]
  expect weights(design).map(weight => weight.locks)
    == [[Lock { era: 1, missing: 2 }], [Lock { era: 1, missing: 1 }], []]
}

test "cards with no worth are listed first, and ties are in the board's order" {
  var design = Design { ..mill_and_statue(6), goal: 2 }
  design.tree.remove_tech(1)
  for id, cost in [5, 500, 5, 900, 10] { design.tree.add_tech(10 + id, "Folly", 0, cost, 0) }
  design.tree.reorder(12, 10)
  expect ranked(weights(design), :never_worth).map(weight => (weight.tech.id, weight.best()))
    == [(11, none), (13, none), (14, -10), (12, -5), (10, -5)]
}

fn modeled_purchases(design: Design, tech: Tech, twist: Twist) -> List<Purchase?> {
  Player.all.map(player => {
    (game, without) =
      (model.play(design, player, twist), model.play(design, player, :without(tech.id)))
    game.found.get(tech.id)
      .map(turn => Purchase { turn, worth: game.collected - without.collected - tech.cost })
  })
}

// The board after a designer has deleted a card and all that need it, one at a time.
fn deleted(design: Design, id: Id) -> Design {
  var after = copy design
  for other, _ in design.tree.techs {
    if design.tree.lineage(other).has(id) { after = edits.apply(after, :remove_tech(other)) }
  }

  after
}

fn expect_as_modeled(design: Design) {
  for weight in weights(design) {
    tech = weight.tech
    expect weight.as_played == modeled_purchases(design, tech, :as_played)
    expect weight.early == modeled_purchases(design, tech, :early(tech.id))

    (before, after) = (Report.of(design), Report.of(deleted(design, tech.id)))
    locks = List
      .filled_by(after.eras.size, era => Lock { era, missing: after.eras[era].missing })
      .filter(lock => lock.missing > 0 and before.eras[lock.era].missing == 0)
    loses_goal = after.design.goal_card() != design.goal_card()
    expect weight.locks == locks and weight.is_on_way_to_goal == loses_goal

    is_opened = Player.all.any(player => {
      found = model.play(design, player, :as_played).found.size
      design.tree.eras[..tech.era + 1].all(era => found >= era.opens_at)
    })

    played = weight.as_played.filter_map(made => made?.worth)
    early = weight.early.filter_map(made => made?.worth)
    fits: List<(Verdict, Bool)> = [
      (:out_of_reach, not is_opened),
      (:pays, played.any(worth => worth >= 0)),
      (:pays_early, early.any(worth => worth >= 0)),
      (:needed, loses_goal or locks.size > 0),
      (:never_worth, true),
    ]
    expect weight.verdict() == fits.first_where(fit => fit.1)?.0
    expect weight.best() == (played + early).sorted().last()
  }
}

test "worths and verdicts agree with a slow model, and with deleting the cards" (
  sketch: Sketch,
  extra_income: Few,
  goal: Several?,
) {
  set_time_limit(120s)
  expect_as_modeled(Design { ..campaign(sketch.tree(), 1 + extra_income, 20), goal })
}

test "they also agree on boards whose later eras open" (
  seed: Int,
  extra_income: Few,
  goal: Several?,
) {
  set_time_limit(120s)
  expect_as_modeled(Design { ..campaign(busy_tree(seed), 1 + extra_income, 20), goal })
}

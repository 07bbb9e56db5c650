import ./gates
import ./helpers { Few, Several, Sketch, busy_tree, campaign, three_eras }
import ./tree { Era, Tree }

fn history(run: Run) -> Text {
  run.game.found.map(made => "{made.tech.name} {made.turn}").join(", ")
}

// Each player has a reason to take these in an order of its own.
fn crossroads() -> Tree {
  var tree = Tree("Early")
  tree.add_era(Era { name: "Late", opens_at: 1 })
  tree.add_tech(1, "Song", 0, 10, 0)
  tree.add_tech(2, "Nets", 0, 20, 0)
  tree.add_tech(3, "Seeds", 0, 30, 0)
  tree.add_tech(4, "Farms", 0, 30, 10)
  tree.add_tech(5, "Maps", 1, 40, 0)
  tree.add_tech(6, "Ships", 1, 50, 0)
  tree.link(4, 3)
  tree.link(6, 2)
  tree
}

test "each player follows its habit" {
  expect play_all(campaign(crossroads(), 10, 20)).map(history) == [
    "Song 1, Nets 3, Seeds 6, Farms 9, Maps 11, Ships 14",
    "Song 1, Maps 5, Nets 7, Ships 12, Seeds 15, Farms 18",
    "Seeds 3, Farms 6, Song 7, Nets 8, Maps 10, Ships 12",
    "Nets 2, Ships 7, Song 8, Seeds 11, Farms 14, Maps 16",
  ]
}

test "the Beeliner heads for the card that was chosen" {
  design = Design { ..campaign(crossroads(), 10, 6), goal: 4 }
  expect history(play_all(design)[3]) == "Seeds 3, Farms 6"
}

test "a tie goes to the card that's higher on the board" {
  var tree = Tree("Only")
  tree.add_tech(1, "Left", 0, 5, 1)
  tree.add_tech(2, "Right", 0, 5, 1)
  tree.reorder(2, 1)
  expect play_all(campaign(tree, 5, 2)).all(run => history(run) == "Right 1, Left 2")
}

test "with no cards, the points pile up" {
  expect play_all(campaign(Tree("Empty"), 3, 4)).all(run => run.game.turns[3].points == 12)
}

// A slow model of the players, which works everything out afresh on each turn.
fn lacking(tree: Tree, id: Id, owned: [Id]) -> List<Tech> {
  tree.cards().filter(tech => not owned.has(tech.id) and tree.lineage(id).has(tech.id))
}

fn model_aim(design: Design, player: Player, owned: [Id]) -> Tech? {
  tree = design.tree
  open = tree.cards().filter(tech => {
    not owned.has(tech.id) and tree.eras[..tech.era + 1].all(era => owned.size >= era.opens_at)
  })

  on_offer = open.filter(tech => tech.needs.all(need => owned.has(need)))
  target = match player {
    :thrifty => none
    :rusher => open.min_by(tech => (-tech.era, lacking(tree, tech.id, owned).sum(it => it.cost)))
    :investor => open.min_by(tech => {
      steps = lacking(tree, tech.id, owned)
      cost = steps.sum(it => it.cost)
      (-steps.sum(it => it.bonus) * 1_000_000 / cost, cost)
    })
    :beeliner => design.goal_card()
  }

  on_the_way = on_offer.filter(tech => target is some(end) and tree.lineage(end.id).has(tech.id))
  on_the_way.min_by(tech => tech.cost) else on_offer.min_by(tech => tech.cost)
}

test "the players agree with a slow model" (sketch: Sketch, extra_income: Few, goal: Several?) {
  expect_as_modeled(Design { ..campaign(sketch.tree(), 1 + extra_income, 30), goal })
}

test "they also agree on boards whose later eras open" (
  seed: Int,
  extra_income: Few,
  goal: Several?,
) {
  expect_as_modeled(Design { ..campaign(busy_tree(seed), 1 + extra_income, 30), goal })
}

fn expect_as_modeled(design: Design) {
  for run in play_all(design) {
    var owned = List<Id>(), points = 0, income: Int = design.income
    for turn in 1..=30 {
      points += income
      if model_aim(design, run.player, owned) is some(tech) and points >= tech.cost {
        expect run.game.turn_of(tech.id) == turn
        points -= tech.cost
        income += tech.bonus
        owned.push(tech.id)
      }

      expect run.game.turns[turn - 1].points == points
    }

    expect run.game.found.size == owned.size
  }
}

fn all_open(tree: Tree, new_cards: Int, era: Size) -> Bool {
  var grown = copy tree
  for _ in 0..new_cards { grown.add_tech(grown.unused_id(), "New", 0, 1, 0) }
  play_all(campaign(grown, 100, 25)).all(run => run.game.is_open(era))
}

test "adding the missing number of cards opens an era, and one fewer doesn't" (
  sketch: Sketch,
  era: Few,
) {
  tree = sketch.tree()
  missing = gates.missing(tree, era)
  expect all_open(tree, missing, era)
  if missing > 0 { expect not all_open(tree, missing - 1, era) }
}

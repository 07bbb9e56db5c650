import ./test_boards { Few, Several, Sketch, busy_tree, campaign, three_eras }
import ./tree { Era, Tree, max_techs }

fn thrifty_waits(report: Report) -> List<(Int, Int, Text, Bool)> {
  waits = report.long_waits.filter(wait => wait.player == :thrifty)
  waits.map(wait => (wait.from, wait.to, wait.aim?.name else "nothing", wait.is_rewarded))
}

// At 3 points a turn, Thrifty finds Fire on turn 4, Song on 8, Kilns on 13 and Bronze on 20.
test "a wait is long from the limit up, and the stretch at the end counts" {
  expect thrifty_waits(Report.of(campaign(three_eras(), 3, 25)))
    == [(8, 13, "Kilns", true), (13, 20, "Bronze", true), (20, 25, "nothing", false)]
  expect thrifty_waits(Report.of(campaign(three_eras(), 3, 19)))
    == [(8, 13, "Kilns", true), (13, 19, "Bronze", false)]
}

test "the wait for the first discovery counts" {
  expect thrifty_waits(Report.of(campaign(three_eras(), 2, 5))) == [(0, 5, "Fire", true)]
}

test "an era is skipped by whoever opens the next without it, even if they come back" {
  var tree = three_eras()
  tree.set_gate(2, 2)
  report = Report.of(campaign(tree, 3, 40))
  expect report.eras.map(era => era.skipped_by) == [[], [Player.thrifty, :investor], []]
  expect report.unchosen.is_empty()
}

test "a locked era is missing discoveries, and a slow player falls short of an open one" {
  var tree = three_eras()
  tree.add_era(Era { name: "Steam", opens_at: 9 })
  report = Report.of(campaign(tree, 3, 8))
  expect report.eras.map(era => era.missing) == [0, 0, 0, 5]
  expect report.eras[2].fell_short == [(:thrifty, 1), (:rusher, 2), (:investor, 1), (:beeliner, 2)]
  expect report.eras[3].fell_short.is_empty()
}

test "a card that nobody chose comes with the reason" {
  var tree = Tree("Early")
  tree.add_era(Era { name: "Late", opens_at: 9 })
  tree.add_tech(1, "Cheap", 0, 10, 0)
  tree.add_tech(2, "Dear", 0, 100, 0)
  tree.add_tech(3, "Dearer", 0, 200, 0)
  tree.add_tech(4, "Beyond", 0, 1, 0)
  tree.add_tech(5, "Locked", 1, 1, 0)
  tree.link(3, 1)
  tree.link(4, 3)
  expect Report.of(campaign(tree, 5, 6)).unchosen.map(card => (card.tech.name, card.reason)) == [
    ("Dear", :still_saving(:thrifty, 80)),
    ("Dearer", :passed_over(3)),
    ("Beyond", :never_offered),
    ("Locked", :era_shut),
  ]
}

test "the waits cover the whole campaign, and whoever is still saving lacks something" (
  sketch: Sketch,
) {
  report = Report.of(Design { ..campaign(sketch.tree(), 2, 20), long_wait: 1 })
  for player in Player.all {
    expect report.long_waits.filter(wait => wait.player == player).sum(wait => wait.turns()) == 20
  }

  expect not report.unchosen.any(card => card.reason is :still_saving(_, lacking) and lacking <= 0)
}

test "a card whose prerequisite comes on the last turn was never on offer" {
  // Everyone finds Fire on turn 4, which opens Kilns' era too.
  expect Report.of(campaign(three_eras(), 3, 4)).why_unchosen(2) == :never_offered
}

// A slow model, which reads only the ledger. `owned[n]` is what the player had after n turns.
data Replay { player: Player, owned: List<List<Id>>, last_aim: Id?, points: Int }

fn Replay.of(run: Run) -> Replay {
  var owned: List<List<Id>> = [[]], so_far = List<Id>()
  for turn in run.game.turns {
    if turn.spent > 0 and turn.aim is some(id) { so_far.push(id) }
    owned.push(so_far)
  }

  last = run.game.turns[run.game.turns.size - 1]
  Replay { player: run.player, owned, last_aim: last.aim, points: last.points }
}

fn Replay.at_end(self) -> List<Id> { @owned[@owned.size - 1] }

fn Replay.opening(self, tree: Tree, era: Int) -> Int? {
  if era == tree.eras.size { return none }
  @owned.find_where(ids => tree.eras[..era + 1].all(gate => ids.size >= gate.opens_at))
}

fn Replay.first_offer(self, tree: Tree, tech: Tech) -> Int? {
  for turn in try @opening(tree, tech.era) + 1..@owned.size {
    if tech.needs.all(need => @owned[turn - 1].has(need)) { return turn }
  }

  none
}

fn model_reason(tree: Tree, tech: Tech, replays: [Replay]) -> Reason? {
  if replays.any(replay => replay.at_end().has(tech.id)) { return none }
  savers = replays.filter(replay => replay.last_aim == tech.id)
  if savers.sorted_by(saver => -saver.points).first() is some(richest) {
    return :still_saving(richest.player, tech.cost - richest.points)
  }

  offers = replays.filter_map(replay => replay.first_offer(tree, tech))
  if offers.min() is some(turn) { return :passed_over(turn) }
  if replays.all(replay => replay.opening(tree, tech.era) is none) {
    :era_shut
  } else {
    :never_offered
  }
}

test "the findings agree with a slow reading of the ledgers" (
  seed: Int,
  extra_income: Few,
  length: Several,
  goal: Several?,
) {
  tree = busy_tree(seed)
  report = Report.of(Design { ..campaign(tree, 1 + extra_income, 1 + length * 3), goal })
  replays = report.runs.map(Replay.of)
  for era, found in report.eras {
    var skipped_by = List<Player>(), fell_short = List<(Player, Int)>()
    for replay in replays {
      opening = replay.opening(tree, era)
      expect report.game_of(replay.player).opened_on(era) == opening
      if replay.opening(tree, era + 1) is some(turn)
          and replay.owned[turn].all(id => tree.techs[id].era != era) {
        skipped_by.push(replay.player)
      }

      if opening is none and found.missing == 0 {
        highest = tree.eras[..era + 1].map(gate => gate.opens_at).max() else 0
        fell_short.push((replay.player, highest - replay.at_end().size))
      }
    }

    expect found.skipped_by == skipped_by and found.fell_short == fell_short
  }

  expect report.unchosen == tree.cards().filter_map(tech => {
    Unchosen { tech, reason: try model_reason(tree, tech, replays) }
  })
}

test "a discovery is marked with its wait just when that was long" (seed: Int, limit: Few) {
  report = Report.of(Design { ..campaign(busy_tree(seed), 3, 25), long_wait: 1 + limit })
  for Run { player, game } in report.runs {
    var previous = 0
    for made in game.found {
      waited = made.turn - previous
      marked = report.wait_for(player, made.tech.id)
      expect marked?.turns() == if waited > limit { some(waited) } else { none }
      previous = made.turn
    }
  }
}

// Each card needs the one before it, and has the largest bonus.
fn longest_chain(cost: Int) -> Report {
  var tree = Tree("Only")
  for id in 0..max_techs {
    tree.add_tech(id, "Tech {id}", 0, cost, 9999)
    if id > 0 { tree.link(id, id - 1) }
  }

  Report.of(campaign(tree, 9999, 500))
}

test "the largest costs, bonuses and income are played without overflowing" {
  // A hundred turns bring in 999,900, which is 99 short.
  expect longest_chain(999_999).runs.all(run => run.game.turn_of(0) == 101)

  // The card that's bought on turn n pays for the 500 - n turns after it, which makes 79,900 in
  // all.
  expect longest_chain(1).runs.all(run => run.game.points() == 9999 * (500 + 79_900) - 200)
}

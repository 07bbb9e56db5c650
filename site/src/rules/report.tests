import ./helpers { Sketch, campaign, three_eras }
import ./tree { Era, Tree }

fn thrifty_waits(report: Report) -> List<(Int, Int, Text, Bool)> {
  waits = report.long_waits.filter(wait => wait.player == :thrifty)
  waits.map(wait => (wait.from, wait.to, wait.aim?.name else "nothing", wait.is_rewarded))
}

// At 3 points a turn, Thrifty finds Fire on turn 4, Song on 8, Kilns on 13 and Bronze on 20.
test "a wait is long from the limit up, and the stretch at the end counts" {
  expect thrifty_waits(Report.of(campaign(three_eras(), 3, 25)))
    == [(8, 13, "Kilns", true), (13, 20, "Bronze", true), (20, 25, "nothing", false)]
  expect thrifty_waits(Report.of(campaign(three_eras(), 3, 19)))
    == [(8, 13, "Kilns", true), (13, 19, "Bronze", false)]
}

test "the wait for the first discovery counts" {
  expect thrifty_waits(Report.of(campaign(three_eras(), 2, 5))) == [(0, 5, "Fire", true)]
}

test "an era is skipped by whoever opens the next without it, even if they come back" {
  var tree = three_eras()
  tree.set_gate(2, 2)
  report = Report.of(campaign(tree, 3, 40))
  expect report.eras.map(era => era.skipped_by) == [[], [Player.thrifty, :investor], []]
  expect report.unchosen.is_empty()
}

test "a locked era is missing discoveries, and a slow player falls short of an open one" {
  var tree = three_eras()
  tree.add_era(Era { name: "Steam", opens_at: 9 })
  report = Report.of(campaign(tree, 3, 8))
  expect report.eras.map(era => era.missing) == [0, 0, 0, 5]
  expect report.eras[2].fell_short == [(:thrifty, 1), (:rusher, 2), (:investor, 1), (:beeliner, 2)]
  expect report.eras[3].fell_short.is_empty()
}

test "a card that nobody chose comes with the reason" {
  var tree = Tree("Early")
  tree.add_era(Era { name: "Late", opens_at: 9 })
  tree.add_tech(1, "Cheap", 0, 10, 0)
  tree.add_tech(2, "Dear", 0, 100, 0)
  tree.add_tech(3, "Dearer", 0, 200, 0)
  tree.add_tech(4, "Beyond", 0, 1, 0)
  tree.add_tech(5, "Locked", 1, 1, 0)
  tree.link(3, 1)
  tree.link(4, 3)
  expect Report.of(campaign(tree, 5, 6)).unchosen.map(card => (card.tech.name, card.reason)) == [
    ("Dear", :still_saving(:thrifty, 80)),
    ("Dearer", :passed_over(3)),
    ("Beyond", :never_offered),
    ("Locked", :era_shut),
  ]
}

test "the waits cover the whole campaign, and whoever is still saving lacks something" (
  sketch: Sketch,
) {
  report = Report.of(Design { ..campaign(sketch.tree(), 2, 20), long_wait: 1 })
  for player in Player.all {
    expect report.long_waits.filter(wait => wait.player == player).sum(wait => wait.turns()) == 20
  }

  expect not report.unchosen.any(card => card.reason is :still_saving(_, lacking) and lacking <= 0)
}

test "a card whose prerequisite comes on the last turn was never on offer" {
  // Everyone finds Fire on turn 4, which opens Kilns' era too.
  expect Report.of(campaign(three_eras(), 3, 4)).why_unchosen(2) == :never_offered
}

import ./test_boards { Few, Several, busy_tree, campaign, land_sea_and_sky, three_eras }

// At 3 points a turn, Thrifty finds Fire on turn 4, Song on 8, Kilns on 13 and Bronze on 20.
fn after(change: Edit) -> Comparison {
  design = campaign(three_eras(), 3, 20)
  Comparison { before: Report.of(design), after: Report.of(edits.apply(design, change)) }
}

fn thrifty(comparison: Comparison) -> List<Shift> {
  [1, 4, 2, 3].map(id => comparison.of_card(:thrifty, id))
}

test "a costlier card delays what follows, and may push some off the end" {
  comparison = after(:set_cost(4, 19))
  expect thrifty(comparison) == [:same, :later(1), :later(1), :lost]
  expect comparison.of_era(:thrifty, 1) == :same and comparison.of_era(:thrifty, 2) == :later(1)
}

test "a deleted card's discoveries are lost, and a new card's are gained" {
  // Without Song there are too few cards to open Bronze's era.
  comparison = after(:remove_tech(4))
  expect thrifty(comparison) == [:same, :lost, :sooner(4), :lost]
  expect comparison.tally() == Tally { sooner: 2, lost: 8 }
  expect after(:add_tech(9, 0)).of_card(:thrifty, 9) == :gained
}

test "the cards that came along count as moved, but those of a removed era don't" {
  expect after(:move(3, 0, none)).moved().map(tech => tech.name) == ["Kilns", "Bronze"]
  expect after(:remove_era(1)).moved().is_empty()
}

test "a moved era is compared with itself, and its cards haven't changed era" {
  (design, change) = (land_sea_and_sky(), Edit.move_era(1, 2))
  (before, after) = (Report.of(design), Report.of(edits.apply(design, change)))
  comparison = Comparison { before, after, change }

  // Sea opened on turn 5 and Sky on 8. Now Sky opens on 5 and Sea on 10.
  expect [0, 1, 2].map(era => comparison.of_era(:thrifty, era)) == [:same, :sooner(3), :later(5)]
  expect comparison.moved().is_empty() and comparison.tally() == Tally { sooner: 4, later: 4 }
}

test "undoing an edit would shift every discovery back" (seed: Int, id: Several, era: Few) {
  design = campaign(busy_tree(seed), 2, 20)
  if not design.tree.techs.has(id) { return }
  (before, after) = (Report.of(design), Report.of(edits.apply(design, :move(id, era, none))))
  (there, back) = (Comparison { before, after }, Comparison { before: after, after: before })
  Tally { sooner, later, gained, lost } = there.tally()
  expect back.tally() == Tally { sooner: later, later: sooner, gained: lost, lost: gained }
  expect gained - lost
    == after.runs.sum(run => run.game.found.size) - before.runs.sum(run => run.game.found.size)
  for run in before.runs {
    for made in run.game.found {
      expect after.game_of(run.player).turn_of(made.tech.id)
        == match there.of_card(run.player, made.tech.id) {
          :same => some(made.turn)
          :sooner(turns) => some(made.turn - turns)
          :later(turns) => some(made.turn + turns)
          :lost => none
          :gained => panic("it had been discovered before")
        }
    }
  }
}

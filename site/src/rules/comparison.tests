import ./edits { Edit }
import ./helpers { campaign, three_eras }

// At 3 points a turn, Thrifty finds Fire on turn 4, Song on 8, Kilns on 13 and Bronze on 20.
fn after(change: Edit) -> Comparison {
  design = campaign(three_eras(), 3, 20)
  Comparison { before: Report.of(design), after: Report.of(edits.apply(design, change)) }
}

fn thrifty(comparison: Comparison) -> List<Shift> {
  [1, 4, 2, 3].map(id => comparison.of_card(:thrifty, id))
}

test "a costlier card delays what follows, and may push some off the end" {
  comparison = after(:set_cost(4, 19))
  expect thrifty(comparison) == [:same, :later(1), :later(1), :lost]
  expect comparison.of_era(:thrifty, 1) == :same and comparison.of_era(:thrifty, 2) == :later(1)
}

test "a deleted card's discoveries are lost, and a new card's are gained" {
  // Without Song there are too few cards to open Bronze's era.
  comparison = after(:remove_tech(4))
  expect thrifty(comparison) == [:same, :lost, :sooner(4), :lost]
  expect comparison.tally() == Tally { sooner: 2, lost: 8 }
  expect after(:add_tech(9, 0)).of_card(:thrifty, 9) == :gained
}

test "the cards that came along count as moved, but those of a removed era don't" {
  expect after(:move(3, 0, none)).moved().map(tech => tech.name) == ["Kilns", "Bronze"]
  expect after(:remove_era(1)).moved().is_empty()
}

import ./design_file
import ./helpers { campaign, three_eras }

fn start() -> Design { campaign(three_eras(), 5, 20) }

test "a new card costs what's usual where it's added" {
  expect apply(start(), :add_tech(9, 2)).tree.techs[9].cost == 30
  expect apply(apply(start(), :add_era), :add_tech(9, 3)).tree.techs[9].cost == 30
  expect apply(campaign(Tree("Empty"), 5, 20), :add_tech(9, 0)).tree.techs[9].cost == 20
}

test "prerequisites are replaced all together, or not at all" {
  expect apply(start(), :set_needs(3, [4, 1])).tree.techs[3].needs == [4, 1]
  expect apply(start(), :set_needs(2, [4, 3])) fails :circular("Kilns", "Bronze")
}

test "a removed goal doesn't pass to the next card that takes its id" {
  changed = apply(apply(apply(start(), :set_goal(1)), :remove_tech(1)), :add_tech(1, 0))
  expect changed.goal_card()?.name == "Bronze"
}

test "whatever a designer does can be saved and read back" (changes: List<Edit>) {
  var design = start()
  for change in changes {
    design = apply(design, change) catch _ { continue }
  }

  expect design_file.parse(design_file.write(design)).tree.columns() == design.tree.columns()
}

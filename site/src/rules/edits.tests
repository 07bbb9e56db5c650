import ./design_file
import ./test_boards { Few, Several, busy_tree, campaign, three_eras }

fn start() -> Design { campaign(three_eras(), 5, 20) }

test "a new card costs what's usual where it's added" {
  expect apply(start(), :add_tech(9, 2)).tree.techs[9].cost == 30
  expect apply(apply(start(), :add_era), :add_tech(9, 3)).tree.techs[9].cost == 30
  expect apply(campaign(Tree("Empty"), 5, 20), :add_tech(9, 0)).tree.techs[9].cost == 20
}

test "prerequisites are replaced all together, or not at all" {
  expect apply(start(), :set_needs(3, [4, 1])).tree.techs[3].needs == [4, 1]
  expect apply(start(), :set_needs(2, [4, 3])) fails :circular("Kilns", "Bronze")
}

test "a removed goal doesn't pass to the next card that takes its id" {
  changed = apply(apply(apply(start(), :set_goal(1)), :remove_tech(1)), :add_tech(1, 0))
  expect changed.goal_card()?.name == "Bronze"
}

test "a starred card stays the goal when its era moves, and otherwise the new order gives one" {
  unlinked = apply(start(), :set_needs(3, []))
  expect apply(unlinked, :move_era(2, 1)).goal_card()?.name == "Kilns"
  expect apply(apply(unlinked, :set_goal(3)), :move_era(2, 1)).goal_card()?.name == "Bronze"
}

test "whatever a designer does can be saved and read back" (changes: List<Edit>) {
  var design = start()
  for change in changes {
    design = apply(design, change) catch _ { continue }
  }

  expect design_file.parse(design_file.write(design)).tree.columns() == design.tree.columns()
}

test "a board on which a missing card was starred is written as a file that opens" {
  expect design_file.parse(design_file.write(apply(start(), :set_goal(0)))).goal is none
}

// The order settles the players' ties, and no claim on an edit speaks of it.
test "an edit that isn't a move leaves the cards in their order" (
  seed: Int,
  id: Several,
  era: Few,
) {
  design = campaign(busy_tree(seed), 5, 20)
  before = design.tree.cards().map(tech => tech.id)
  changes: List<Edit> = [
    :add_tech(10, era), :rename_tech(id, "New"), :set_cost(id, 7), :set_bonus(id, 7),
    :set_needs(id, []), :remove_tech(id), :add_era, :rename_era(era, "New"), :set_gate(1, 7),
    :remove_era(era), :set_title("New"), :set_income(7), :set_turns(7), :set_long_wait(7),
    :set_goal(id),
  ]
  for change in changes {
    after = apply(design, change).tree.cards().map(tech => tech.id)
    expect after.filter(card => card != 10) == before.filter(card => change != :remove_tech(card))
  }
}

import ./test_boards { three_eras }

fn all_missing(tree: Tree) -> List<Int> {
  List.filled_by(tree.eras.size, era => missing(tree, era))
}

test "a gate that asks for every earlier card can be opened" {
  expect all_missing(three_eras()) == [0, 0, 0]
}

test "an era's own cards don't help to open it" {
  var tree = three_eras()
  tree.set_gate(2, 7)
  expect all_missing(tree) == [0, 0, 4]
}

test "an era behind a locked one is locked too, however low its own gate" {
  var tree = three_eras()
  tree.set_gate(1, 5)
  expect all_missing(tree) == [0, 3, 3]
  expect needed(tree, 2) == 5
}

test "the worst gate on the way decides, and the shortfalls aren't added up" {
  var tree = three_eras()
  tree.set_gate(1, 4)
  tree.set_gate(2, 8)
  expect all_missing(tree) == [0, 2, 5]
}

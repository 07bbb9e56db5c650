import ./test_boards { chain, three_eras }

test "a line goes from the right of a prerequisite to the left of what needs it" {
  var tree = three_eras()
  tree.link(3, 4)
  expect wires(tree.columns()).map(wire => wire.path()) == [
    "M92 45C100 45 100 45 108 45",
    "M192 45C200 45 200 45 208 45",
    // From Song, this one passes under Kilns.
    "M92 145C100 145 100 95 108 95H192C200 95 200 45 208 45",
  ]
}

test "a line within an era loops round on the left" {
  expect wires(chain().columns())[0].path() == "M8 59C1 59 1 145 8 145"
}

test "a family leaves out the other prerequisites of a dependent" {
  var tree = three_eras()
  tree.link(3, 4)
  family = Family.of(tree, 2)
  expect wires(tree.columns()).map(wire => family.includes(wire)) == [true, true, false]
  expect Family.of(tree, 77) == Family {}
}

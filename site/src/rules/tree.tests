import ./helpers { chain }

test "a lineage follows prerequisites all the way back" {
  expect chain().lineage(3) == [3, 2, 1]
  expect chain().lineage(4) == [4]
}

test "prerequisites can't go round in a circle" {
  var tree = chain()
  expect tree.link(1, 3) fails :circular("Fire", "Bronze")
  expect tree.link(4, 4) fails :circular("Song", "Song")
  tree.unlink(2, 1)
  tree.link(1, 3)
  expect tree.lineage(1) == [1, 3, 2]
}

test "linking twice makes one link" {
  var tree = chain()
  tree.link(2, 1)
  expect tree.techs[2].needs == [1]
}

test "a removed technology is no longer needed, and its id is free" {
  var tree = chain()
  tree.remove_tech(2)
  expect tree.cards().map(tech => (tech.id, tech.needs.size)) == [(1, 0), (3, 0), (4, 0)]
  expect tree.unused_id() == 2
}

test "a technology needs an era, an id of its own, and room" {
  var tree = chain()
  expect tree.add_tech(9, "Lost", 7, 1, 0) fails :no_such_era
  expect tree.add_tech(1, "Twin", 0, 1, 0) fails :id_taken
  while tree.techs.size < max_techs { tree.add_tech(tree.unused_id(), "More", 0, 1, 0) }
  expect tree.add_tech(tree.unused_id(), "Too many", 0, 1, 0) fails :too_many_techs
}

import ./test_boards { Few, Several, Sketch, busy_tree, chain, three_eras }

test "a lineage follows prerequisites all the way back" {
  expect chain().lineage(3) == [3, 2, 1]
  expect chain().lineage(4) == [4]
}

test "prerequisites can't go round in a circle" {
  var tree = chain()
  expect tree.link(1, 3) fails :circular("Fire", "Bronze")
  expect tree.link(4, 4) fails :circular("Song", "Song")
  tree.unlink(2, 1)
  tree.link(1, 3)
  expect tree.lineage(1) == [1, 3, 2]
}

test "linking twice makes one link" {
  var tree = chain()
  tree.link(2, 1)
  expect tree.techs[2].needs == [1]
}

test "a removed technology is no longer needed, and its id is free" {
  var tree = chain()
  tree.remove_tech(2)
  expect tree.cards().map(tech => (tech.id, tech.needs.size)) == [(1, 0), (3, 0), (4, 0)]
  expect tree.unused_id() == 2
}

test "a technology needs an era, an id of its own, and room" {
  var tree = chain()
  expect tree.add_tech(9, "Lost", 7, 1, 0) fails :no_such_era
  expect tree.add_tech(1, "Twin", 0, 1, 0) fails :id_taken
  while tree.techs.size < max_techs { tree.add_tech(tree.unused_id(), "More", 0, 1, 0) }
  expect tree.add_tech(tree.unused_id(), "Too many", 0, 1, 0) fails :too_many_techs
}

fn names(tree: Tree) -> List<Text> {
  tree.columns().map(column => column.map(tech => tech.name).join(" "))
}

test "a prerequisite can't be in a later era" {
  var tree = three_eras()
  expect tree.link(4, 2) fails :later_era("Song", "Kilns")
}

test "moving back brings the prerequisites, and moving on brings the dependents" {
  var tree = three_eras()
  expect names(tree) == ["Fire Song", "Kilns", "Bronze"]
  tree.move(3, 0)
  expect names(tree) == ["Fire Kilns Bronze Song", "", ""]
  tree.move(2, 2)
  expect names(tree) == ["Fire Song", "", "Kilns Bronze"]
}

fn depends_on(tree: Tree, id: Id, other: Id) -> Bool {
  id == other or tree.techs[id].needs.any(need => depends_on(tree, need, other))
}

test "a move brings along only the cards that have to come" (
  sketch: Sketch,
  id: Several,
  era: Few,
) {
  before = sketch.tree()
  if not before.techs.has(id) { return }
  var after = copy before
  after.move(id, era)
  for other, tech in before.techs {
    is_pulled = depends_on(before, id, other) and tech.era > era
    is_pushed = depends_on(before, other, id) and tech.era < era
    expect after.techs[other].era == if is_pulled or is_pushed { era } else { tech.era }
    expect before.lineage(id).has(other) == depends_on(before, id, other)
  }
}

test "a card goes above another, or to the bottom" {
  var tree = chain()
  tree.reorder(4, 2)
  expect names(tree) == ["Fire Song Kilns Bronze"]
  tree.reorder(1, none)
  expect names(tree) == ["Song Kilns Bronze Fire"]
}

test "a removed era's cards join its neighbor, and the first era has no gate" {
  var tree = three_eras()
  tree.remove_era(1)
  expect names(tree) == ["Fire Song Kilns", "Bronze"]
  expect tree.eras.map(era => era.opens_at) == [0, 3]
  tree.remove_era(0)
  expect names(tree) == ["Fire Song Kilns Bronze"]
  expect tree.eras == [Era { name: "Metal", opens_at: 0 }]
  expect tree.remove_era(0) fails :only_era
  expect tree.set_gate(0, 2) fails :no_such_era
}

test "when two eras merge, the earlier one's cards stay on top, each in its order" (
  sketch: Sketch,
  era: Few,
) {
  var tree = sketch.tree()
  var expected = names(tree)
  upper = max(era - 1, 0)
  lower = expected.remove(upper + 1)
  expected[upper] = "{expected[upper]} {lower}".trim()
  tree.remove_era(era)
  expect names(tree) == expected
}

test "swapped eras take their names and cards, and leave their gates" {
  var tree = three_eras()
  tree.unlink(2, 1)
  tree.reorder(4, 1)
  tree.swap_eras(1, 0)
  expect names(tree) == ["Kilns", "Song Fire", "Bronze"]
  expect tree.eras.map(era => "{era.name} {era.opens_at}") == ["Clay 0", "Stone 1", "Metal 3"]
  expect tree.swap_eras(2, 3) fails :no_such_era
}

test "an era can't pass one that holds a prerequisite of its cards, from either side" {
  var tree = three_eras()
  expect tree.swap_eras(1, 2) fails :linked_eras("Metal", "Clay", "Bronze", "Kilns")
  expect tree.swap_eras(2, 1) fails :linked_eras("Metal", "Clay", "Bronze", "Kilns")
  expect names(tree) == names(three_eras()) and tree.eras == three_eras().eras
}

test "neighbors swap once no link joins them, and each column keeps its order" (seed: Int) {
  for era in 1..4 {
    var tree = busy_tree(seed)
    for tech in tree.columns()[era] {
      for need in tech.needs {
        if tree.techs[need].era != era - 1 { continue }
        expect tree.swap_eras(era, era - 1) fails :linked_eras(_, _, _, _)
        tree.unlink(tech.id, need)
      }
    }

    var expected = names(tree)
    expected.swap(era, era - 1)
    tree.swap_eras(era, era - 1)
    expect names(tree) == expected
  }
}

test "there's a limit to the eras" {
  var tree = chain()
  while tree.eras.size < max_eras { tree.add_era(Era { name: "More" }) }
  expect tree.add_era(Era { name: "Too many" }) fails :too_many_eras
}

test "a card takes with it all that need it, directly or not, and the rest keep their order" {
  var tree = chain()
  tree.reorder(4, 1)
  expect tree.without(1).cards().map(tech => tech.name) == ["Song"]
  expect tree.without(3).cards().map(tech => tech.name) == ["Song", "Fire", "Kilns"]
}

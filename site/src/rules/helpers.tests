// Trees for the tests of the rules.
import ./design { Design }
import ./tree { Era, Tree }

// Bronze needs Kilns, which needs Fire. Nothing is linked to Song.
pub fn chain() -> Tree {
  var chain = Tree("Stone")
  chain.add_tech(1, "Fire", 0, 10, 1)
  chain.add_tech(2, "Kilns", 0, 20, 0)
  chain.add_tech(3, "Bronze", 0, 30, 4)
  chain.add_tech(4, "Song", 0, 15, 0)
  chain.link(2, 1)
  chain.link(3, 2)
  chain
}

// The same over three eras: Fire and Song, then Kilns, then Bronze.
pub fn three_eras() -> Tree {
  var spread = chain()
  spread.add_era(Era { name: "Clay", opens_at: 1 })
  spread.add_era(Era { name: "Metal", opens_at: 3 })
  spread.move(2, 1)
  spread.move(3, 2)
  spread
}

// A sketch uses only small numbers, so that a generated one is full of links, ties and gates.
pub type Few = Int where 0 <= it <= 3
pub type Several = Int where 0 <= it <= 9

pub data Sketch {
  gates: [Several; 3],
  techs: List<(Few, Several, Few)>,
  links: List<(Several, Several)>,
}

pub fn Sketch.tree(self) -> Tree {
  var made = Tree("First")
  for opens_at in @gates { made.add_era(Era { name: "Later", opens_at }) }
  for id, (era, cost, bonus) in @techs[..min(@techs.size, 10)] {
    made.add_tech(id, "Tech {id}", era, 1 + cost * 3, bonus)
  }

  for (id, need) in @links {
    if made.can_link(id, need) { made.link(id, need) }
  }

  made
}

pub fn campaign(tree: Tree, income: Int, turns: Int) -> Design {
  Design { title: "Test", income, turns, long_wait: 5, tree }
}

// A sketch's gates are mostly too high to pass. These ask for no more than one over the cards
// before them, so its games get through several eras, and may skip or fall short of some.
pub fn Sketch.playable_tree(self) -> Tree {
  var made = @tree()
  for era in 1..made.eras.size {
    earlier = made.techs.values().count(tech => tech.era < era)
    made.set_gate(era, made.eras[era].opens_at % (earlier + 2))
  }

  made
}

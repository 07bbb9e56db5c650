// Trees, designs and files for the tests of the rules and of the page.
import random
import ./design { Design }
import ./tree { Era, Tree }

// Bronze needs Kilns, which needs Fire. Nothing is linked to Song.
pub fn chain() -> Tree {
  var chain = Tree("Stone")
  chain.add_tech(1, "Fire", 0, 10, 1)
  chain.add_tech(2, "Kilns", 0, 20, 0)
  chain.add_tech(3, "Bronze", 0, 30, 4)
  chain.add_tech(4, "Song", 0, 15, 0)
  chain.link(2, 1)
  chain.link(3, 2)
  chain
}

// The same over three eras: Fire and Song, then Kilns, then Bronze.
pub fn three_eras() -> Tree {
  var spread = chain()
  spread.add_era(Era { name: "Clay", opens_at: 1 })
  spread.add_era(Era { name: "Metal", opens_at: 3 })
  spread.move(2, 1)
  spread.move(3, 2)
  spread
}

// A sketch uses only small numbers, so that a generated one is full of links, ties and gates.
pub type Few = Int where 0 <= it <= 3
pub type Several = Int where 0 <= it <= 9

pub data Sketch {
  gates: [Several; 3],
  techs: List<(Few, Several, Few)>,
  links: List<(Several, Several)>,
}

pub fn Sketch.tree(self) -> Tree {
  var made = Tree("First")
  for opens_at in @gates { made.add_era(Era { name: "Later", opens_at }) }
  for id, (era, cost, bonus) in @techs[..min(@techs.size, 10)] {
    made.add_tech(id, "Tech {id}", era, 1 + cost * 3, bonus)
  }

  for (id, need) in @links {
    if made.can_link(id, need) { made.link(id, need) }
  }

  made
}

pub fn campaign(tree: Tree, income: Int, turns: Int) -> Design {
  Design { title: "Test", income, turns, long_wait: 5, tree }
}

// Most sketches have few cards, or gates that are too high to pass. These boards have ten cards,
// and gates that ask for at most one more than there is, so the players part ways on them.
pub fn busy_tree(seed: Int) -> Tree {
  var dice = random.new(seed), made = Tree("First")
  for _ in 0..3 { made.add_era(Era { name: "Later" }) }
  for id in 0..10 {
    made.add_tech(id, "Tech {id}", dice.below(4), 1 + dice.below(10) * 3, dice.below(4))
    made.reorder(id, dice.below(10))
  }

  for _ in 0..14 {
    (id, need) = (dice.below(10), dice.below(10))
    if made.can_link(id, need) { made.link(id, need) }
  }

  for era in 1..made.eras.size {
    made.set_gate(era, dice.below(made.techs.values().count(tech => tech.era < era) + 2))
  }

  made
}

// A file as a designer writes one, which leaves out the fields that it may.
pub const pair = """
  \{"title": "Pair", "income": 5, "turns": 20, "long_wait": 8,
   "eras": [\{"name": "Early"}, \{"name": "Late", "opens_at": 2}],
   "technologies": [
     \{"id": 1, "name": "Pottery", "era": 0, "cost": 20, "bonus": 0},
     \{"id": 2, "name": "Writing", "era": 0, "cost": 10, "bonus": 0, "needs": [1]},
     \{"id": 3, "name": "Steam", "era": 1, "cost": 5, "bonus": 0}]}
  """

// The same with one more field on its board, such as `"goal": 3`.
pub fn pair_and(field: Str) -> Text { pair.replace(`"income"`, field + `, "income"`) }

// Sails and Kites both need a card of Land, and nothing links Sea and Sky.
pub fn land_sea_and_sky() -> Design {
  var tree = Tree("Land")
  tree.add_era(Era { name: "Sea", opens_at: 2 })
  tree.add_era(Era { name: "Sky", opens_at: 3 })
  tree.add_tech(1, "Farms", 0, 10, 1)
  tree.add_tech(2, "Roads", 0, 15, 0)
  tree.add_tech(3, "Sails", 1, 20, 4)
  tree.add_tech(4, "Kites", 2, 30, 0)
  tree.link(2, 1)
  tree.link(3, 1)
  tree.link(4, 2)
  campaign(tree, 5, 20)
}

// A Mill just pays for itself in 7 turns. Nobody can afford the Statue, which is the goal.
pub fn mill_and_statue(turns: Int) -> Design {
  var tree = Tree("Only")
  tree.add_tech(1, "Mill", 0, 10, 2)
  tree.add_tech(2, "Statue", 0, 999, 0)
  campaign(tree, 5, turns)
}

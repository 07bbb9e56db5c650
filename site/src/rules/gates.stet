// When an era opens, and how far it is from ever opening.
import ./tree { Tech, Tree }

// How many discoveries a player needs to enter an era. Eras open in order, so an earlier gate
// counts if it's the higher one.
pub fn needed(tree: Tree, era: Size) -> Size {
  require era < tree.eras.size
  claim every gate in 0..=era { tree.eras[gate].opens_at <= result }
  claim any gate in 0..=era { tree.eras[gate].opens_at == result }

  var most: Size = 0
  for gate in 0..=era { most = max(most, tree.eras[gate].opens_at) }
  most
}

// The most discoveries that anyone can make before an era opens.
pub fn cards_before(tree: Tree, era: Int) -> Size {
  tree.techs.values().count(tech => tech.era < era)
}

// How many discoveries are missing for an era ever to open, which is 0 if it can. That's the fewest
// new cards in the first era that would get a player through its gate and all the earlier ones.
pub fn missing(tree: Tree, era: Size) -> Size {
  require era < tree.eras.size

  // That many are enough.
  claim every gate in 0..=era {
    cards_before(tree, gate) + result >= tree.eras[gate].opens_at
  }

  // One fewer wouldn't be.
  claim result == 0 or any gate in 0..=era {
    cards_before(tree, gate) + result - 1 < tree.eras[gate].opens_at
  }

  var most: Size = 0
  for gate in 0..=era {
    most = max(most, tree.eras[gate].opens_at - cards_before(tree, gate))
  }

  most
}

// Each new card in the first era takes one off the number, so it takes just that many to reach 0.
pub proof fn a_new_card_counts_once(before: Tree, after: Tree, card: Tech, era: Size) {
  require after.eras == before.eras and era < before.eras.size
  require after.techs.values() == before.techs.values() + [card] and card.era == 0
  claim missing(after, era) == max(missing(before, era) - 1, 0)
}

// A board that has all of another's cards, in the same eras, has at least as many before a gate.
pub proof fn more_cards_count_for_more(fewer: Tree, more: Tree, gate: Int) {
  require every id, tech in fewer.techs { more.techs.get(id)?.era == tech.era }
  claim cards_before(fewer, gate) <= cards_before(more, gate)

  pigeonhole(
    fewer.techs.values().filter(tech => tech.era < gate),
    tech => tech.id,
    more.techs.values().filter(tech => tech.era < gate).map(tech => tech.id),
  )
}

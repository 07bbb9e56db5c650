part of game

// The discoveries that passed a gate were all different cards from before it.
proof fn passed_with_earlier_cards(game: Game, gate: Size) {
  require gate < game.tree.eras.size and game.found.size >= game.tree.eras[gate].opens_at
  claim game.tree.eras[gate].opens_at <= gates.cards_before(game.tree, gate)

  earlier = game.tree.techs.values().filter(tech => tech.era < gate)
  pigeonhole(
    game.found[..game.tree.eras[gate].opens_at],
    made => made.tech.id,
    earlier.map(tech => tech.id),
  )
}

// Discoveries are listed in the order of their turns, so those made by some turn are the first.
proof fn first_discoveries(game: Game, count: Size, turn: Int) {
  claim (game.discoveries_by(turn) >= count)
    == (count == 0 or (count <= game.found.size and game.found[count - 1].turn <= turn))

  if 0 < count <= game.found.size {
    if game.found[count - 1].turn <= turn {
      prove game.found[..count].count(made => made.turn <= turn) == count
      count_join(game.found[..count], game.found[count..], made => made.turn <= turn)
    } else {
      prove game.found[count - 1..].count(made => made.turn <= turn) == 0
      count_join(game.found[..count - 1], game.found[count - 1..], made => made.turn <= turn)
    }
  }
}

// Since prerequisites form no circle, the undiscovered cards before a gate include one that needs
// none of the others.
proof fn one_comes_first(game: Game, gate: Size) {
  require 0 < gate < game.tree.eras.size and game.is_open(gate - 1)
  require game.found.size < gates.cards_before(game.tree, gate)
  claim any id, _ in game.tree.techs { game.can_research(id) }

  earlier = game.tree.techs.values().filter(tech => tech.era < gate)
  prove any tech in earlier { not game.has(tech.id) } by {
    if earlier.all(tech => game.has(tech.id)) {
      pigeonhole(earlier, tech => tech.id, game.found.map(made => made.tech.id))
    }
  }

  left = Group { ids: earlier.filter(tech => not game.has(tech.id)).map(tech => tech.id) }
  prove every id, tech in game.tree.techs {
    left.ids.has(id) == (tech.era < gate and not game.has(id))
  }

  prove left.ids.size > 0 and not tree.is_circle(game.tree.techs, left.ids)
  prove every id in left.ids {
    game.tree.techs.has(id)
      and (game.can_research(id) or game.tree.techs[id].needs.any(need => left.ids.has(need)))
  }
}

part of game

// The discoveries that passed a gate were all different cards from before it.
proof fn passed_with_earlier_cards(game: Game, gate: Size) {
  require gate < game.tree.eras.size and game.found.size >= game.tree.eras[gate].opens_at
  claim game.tree.eras[gate].opens_at <= gates.cards_before(game.tree, gate)

  earlier = game.tree.techs.values().filter(tech => tech.era < gate)
  pigeonhole(
    game.found[..game.tree.eras[gate].opens_at],
    made => made.tech.id,
    earlier.map(tech => tech.id),
  )
}

// Discoveries are listed in the order of their turns, so those made by some turn are the first.
proof fn first_discoveries(game: Game, count: Size, turn: Int) {
  claim (game.discoveries_by(turn) >= count)
    == (count == 0 or (count <= game.found.size and game.found[count - 1].turn <= turn))

  if 0 < count <= game.found.size {
    if game.found[count - 1].turn <= turn {
      prove game.found[..count].count(made => made.turn <= turn) == count
    } else {
      prove game.found[count - 1..].count(made => made.turn <= turn) == 0
    }
  }
}

// Since prerequisites form no circle, the undiscovered cards before a gate include one that needs
// none of the others.
proof fn one_comes_first(game: Game, gate: Size) {
  require 0 < gate < game.tree.eras.size and game.is_open(gate - 1)
  require game.found.size < gates.cards_before(game.tree, gate)
  claim any id, _ in game.tree.techs { game.can_research(id) }

  earlier = game.tree.techs.values().filter(tech => tech.era < gate)
  prove any tech in earlier { not game.has(tech.id) } by {
    if earlier.all(tech => game.has(tech.id)) {
      pigeonhole(earlier, tech => tech.id, game.found.map(made => made.tech.id))
    }
  }

  left = Group { ids: earlier.filter(tech => not game.has(tech.id)).map(tech => tech.id) }
  prove every id, tech in game.tree.techs {
    left.ids.has(id) == (tech.era < gate and not game.has(id))
  }

  prove left.ids.size > 0 and not tree.is_circle(game.tree.techs, left.ids)
  prove every id in left.ids {
    game.tree.techs.has(id)
      and (game.can_research(id) or game.tree.techs[id].needs.any(need => left.ids.has(need)))
  }
}

spec fn Game.cost_so_far(self) -> Int {
  @tree.techs.values().sum(tech => if @has(tech.id) { tech.cost } else { 0 })
}

// All the base income has gone on cards or is in hand. So while an era that can open is shut, the
// turns spent saving haven't brought in more than the cards before it cost.
pub spec fn Game.keeps_pace(self) -> Bool {
  @turns.size * @base_income <= @cost_so_far() + @points() and every era in 0..@tree.eras.size {
    if gates.missing(@tree, era) == 0 and not @is_open(era) {
      (@turns.size - @found.size) * @base_income <= cost_before(@tree, era)
    }
  }
}

spec fn is_next_turn(before: Game, after: Game, spent: Int) -> Bool {
  identical(after.tree, before.tree)
    and after.base_income == before.base_income
    and after.turns.size == before.turns.size + 1
    and after.points() + spent >= before.points() + before.base_income
}

proof fn buying_keeps_pace(before: Game, after: Game, id: Id) {
  require before.can_research(id) and is_next_turn(before, after, before.tree.techs[id].cost)
  require after.found
    == before.found + [Discovery { tech: before.tree.techs[id], turn: after.turns.size }]
  claim if before.keeps_pace() { after.keeps_pace() }

  cards = before.tree.techs.values()
  if cards.find_where(tech => tech.id == id) is some(at) {
    sum_differs_at(
      cards,
      at,
      tech => if after.has(tech.id) { tech.cost } else { 0 },
      tech => if before.has(tech.id) { tech.cost } else { 0 },
    )
  }

  // What has left the player's hand is now counted in its cards.
  prove after.cost_so_far() == before.cost_so_far() + before.tree.techs[id].cost
}

proof fn saving_keeps_pace(before: Game, after: Game) {
  require is_next_turn(before, after, 0) and identical(after.found, before.found)
  require after.turns[before.turns.size].spent == 0
  claim if before.keeps_pace() and after.ends_trying() { after.keeps_pace() }

  prove every era in 0..after.tree.eras.size {
    if after.ends_trying() and gates.missing(after.tree, era) == 0 and not after.is_open(era) {
      after.cost_so_far() + after.points() <= cost_before(after.tree, era)
    }
  } by {
    no_dead_ends(after, era)
    if after.turns[before.turns.size].aim is some(id) { all_are_earlier(after, era, id) }
  }
}

// While an era is shut, all that's been bought or is on offer comes from before it.
proof fn all_are_earlier(game: Game, era: Size, aim: Id) {
  require era < game.tree.eras.size and not game.is_open(era) and game.can_research(aim)
  claim game.cost_so_far() + game.tree.techs[aim].cost <= cost_before(game.tree, era)
}

// A shut era has fewer discoveries than it needs, so the rest of the turns were spent saving.
pub proof fn pace_opens_eras(game: Game) {
  require game.keeps_pace()
  claim game.opens_eras_in_time()
}

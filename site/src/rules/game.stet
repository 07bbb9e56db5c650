// One player's campaign. A player only names what it wants, and the game decides what happens, so
// no strategy can cheat.
part proofs/game

import ./gates
import ./tree { Group, Id, Tech, Tree }

pub type Income = Int where 1 <= it <= 9999, "must be a whole number from 1 to 9,999"

// Turns are numbered from 1.
pub data Discovery { tech: Tech, turn: Int }

// A line of the ledger. `aim` is what the player wanted, and `points` is what it had left.
pub data Turn { income: Int, aim: Id?, spent: Int, points: Int }

pub type Game {
  pub readonly tree: Tree,
  pub readonly base_income: Income,
  pub readonly turns: List<Turn>,
  pub readonly found: List<Discovery>,
}
  // A player never spends points that it lacks, and every point is accounted for.
  claim every i, turn in @turns {
    saved = if i == 0 { 0 } else { @turns[i - 1].points }
    turn.spent <= saved + turn.income and turn.points == saved + turn.income - turn.spent
  }
  // Each discovery is a card of the tree that the player chose, and is paid for in full on a turn
  // of its own.
  claim every made in @found {
    @tree.techs.get(made.tech.id) == made.tech
      and 1 <= made.turn <= @turns.size
      and @turns[made.turn - 1].aim == made.tech.id
      and @turns[made.turn - 1].spent == made.tech.cost
  }
  // Nothing else is paid for.
  claim every i, turn in @turns {
    turn.spent == 0 or any made in @found { made.turn == i + 1 }
  }
  claim every i, made in @found {
    every j in 0..i {
      @found[j].turn < made.turn and @found[j].tech.id != made.tech.id
    }
  }
  // A bonus is paid on every turn after its discovery, and on no other.
  claim every i, turn in @turns {
    turn.income
      == @base_income + @found.sum(made => if made.turn < i + 1 { made.tech.bonus } else { 0 })
  }
  // Nothing is discovered before its prerequisites, or before its era has opened.
  claim every i, made in @found {
    every need in made.tech.needs {
      any j in 0..i { @found[j].tech.id == need }
    }
  }
  claim every i, made in @found {
    every era in 0..=made.tech.era { @tree.eras[era].opens_at <= i }
  }

pub fn Game.new(tree: Tree, base_income: Income) -> Game {
  Game { tree, base_income, turns: [], found: [] }
}

pub fn Game.points(self) -> Int { @turns.last()?.points else 0 }

pub fn Game.has(self, id: Id) -> Bool { @found.any(made => made.tech.id == id) }

// This is the number that a card shows.
pub fn Game.turn_of(self, id: Id) -> Int? {
  claim every made in @found {
    if made.tech.id == id { result == made.turn }
  }

  claim (result is none) == every made in @found { made.tech.id != id }

  @found.first_where(made => made.tech.id == id)?.turn
}

pub fn Game.is_open(self, era: Size) -> Bool {
  require era < @tree.eras.size

  @found.size >= gates.needed(@tree, era)
}

// These three say how things stood at the end of a turn, where turn 0 is the start.
pub spec fn Game.had(self, id: Id, turn: Int) -> Bool {
  any made in @found { made.tech.id == id and made.turn <= turn }
}

pub spec fn Game.discoveries_by(self, turn: Int) -> Int { @found.count(made => made.turn <= turn) }

pub spec fn Game.was_open(self, era: Int, turn: Int) -> Bool {
  era < @tree.eras.size
    and every gate in 0..=era { @tree.eras[gate].opens_at <= @discoveries_by(turn) }
}

// The turn on which an era's gate was passed, which is 0 for one that's open from the start.
pub fn Game.opened_on(self, era: Size) -> Int? {
  require era < @tree.eras.size

  claim (result is not none) == @is_open(era)
  claim if result is some(opened) { 0 <= opened <= @turns.size }

  // The era was open from the end of that turn on, and never before.
  claim every turn: Size {
    @was_open(era, turn) == (result is some(opened) and opened <= turn)
  }

  // No card of this era or a later one was bought until after that turn.
  claim every made in @found {
    if made.tech.era >= era { result is some(opened) and opened < made.turn }
  }

  claim never panics

  needed = gates.needed(@tree, era)
  prove every turn: Size {
    (@discoveries_by(turn) >= needed)
      == (needed == 0 or (needed <= @found.size and @found[needed - 1].turn <= turn))
  } by {
    first_discoveries(self, needed, turn)
  }

  if needed == 0 { 0 } else { @found.get(needed - 1)?.turn }
}

pub fn Game.can_research(self, id: Id) -> Bool {
  claim result
    == (@tree.techs.get(id) is some(card)
      and not @had(id, @turns.size)
      and @was_open(card.era, @turns.size)
      and every need in card.needs { @had(need, @turns.size) })

  tech = @tree.techs.get(id) else return false
  not @has(id) and @is_open(tech.era) and tech.needs.all(need => @has(need))
}

// The aim is a card on offer, and is none only if there's no such card.
pub spec fn Game.is_sensible(self, aim: Id?) -> Bool {
  match aim {
    some(id) => @can_research(id)
    none => every id, _ in @tree.techs { not @can_research(id) }
  }
}

// If the last turn bought nothing, then the player was saving for a card on offer that it couldn't
// pay for, or else had nothing to research.
pub spec fn Game.ends_trying(self) -> Bool {
  if @turns.last() is some(last) and last.spent == 0 {
    @is_sensible(last.aim) and if last.aim is some(id) { last.points < @tree.techs[id].cost }
  }
}

// An era with none missing has opened, if there have been turns enough for the base income to pay
// for every earlier card, and one more for each discovery that it needs.
pub spec fn Game.opens_eras_in_time(self) -> Bool {
  every era in 0..@tree.eras.size {
    if gates.missing(@tree, era) == 0
        and (@turns.size - gates.needed(@tree, era)) * @base_income >= cost_before(@tree, era) {
      @is_open(era)
    }
  }
}

pub spec fn cost_before(tree: Tree, era: Int) -> Int {
  tree.techs.values().sum(tech => if tech.era < era { tech.cost } else { 0 })
}

// Collects the income, and then buys `aim` if it can be researched and paid for.
pub fn Game.take_turn(edit self, aim: Id?) {
  claim @turns.size == old @turns.size + 1 and @turns[..@turns.size - 1] == old @turns

  claim identical(@tree, old @tree) and @base_income == old @base_income

  // A purchase that's allowed is never refused, and nothing else is bought.
  spec saved = (old @turns).last()?.points else 0
  claim if aim is some(id)
      and old @can_research(id)
      and @tree.techs[id].cost <= saved + @turns[@turns.size - 1].income {
    @found == old @found + [Discovery { tech: @tree.techs[id], turn: @turns.size }]
  } else {
    @found == old @found and @turns[@turns.size - 1].spent == 0
  }

  // These carry a player that keeps trying through to `opens_eras_in_time`.
  claim if old @is_sensible(aim) { @ends_trying() }
  claim if old @is_sensible(aim) and old @keeps_pace() { @keeps_pace() }

  income = @base_income + @found.sum(made => made.tech.bonus)
  points = @points() + income
  if aim is some(id) and @can_research(id) and @tree.techs[id].cost <= points {
    tech = @tree.techs[id]
    @turns.push(Turn { income, aim, spent: tech.cost, points: points - tech.cost })
    @found.push(Discovery { tech, turn: @turns.size })
    proof buying_keeps_pace(old self, self, id)
  } else {
    @turns.push(Turn { income, aim, spent: 0, points })
    proof saving_keeps_pace(old self, self)
  }
}

// An era that's reported as missing discoveries never opens, in any game at all.
pub proof fn locked_eras_stay_shut(game: Game, era: Size) {
  require era < game.tree.eras.size
  claim if gates.missing(game.tree, era) > 0 { not game.is_open(era) }

  prove every gate in 0..=era {
    opens_at = game.tree.eras[gate].opens_at
    game.found.size < opens_at or opens_at <= gates.cards_before(game.tree, gate)
  } by {
    if game.found.size >= game.tree.eras[gate].opens_at { passed_with_earlier_cards(game, gate) }
  }
}

// While an era with none missing is shut, there's always a card to research, whatever was bought.
pub proof fn no_dead_ends(game: Game, era: Size) {
  require era < game.tree.eras.size
  claim if gates.missing(game.tree, era) == 0 and not game.is_open(era) {
    any id, _ in game.tree.techs { game.can_research(id) }
  }

  decreases era

  if gates.missing(game.tree, era) == 0 and not game.is_open(era) and era > 0 {
    if game.is_open(era - 1) { one_comes_first(game, era) } else { no_dead_ends(game, era - 1) }
  }
}

// A game laid out along its turns.
import ./game { Game }
import ./tree { Tech }

// The turns during which an era was the newest that a player had opened.
pub data Span { key era: Size, from: Int, to: Int }

// An era that opens on the same turn as the next has a span of no length.
pub fn spans(game: Game) -> List<Span> {
  // Each era that opened has a span, in order, which starts on the turn that it opened.
  claim result.size <= game.tree.eras.size
  claim every era in 0..game.tree.eras.size { (era < result.size) == game.is_open(era) }
  claim every era, span in result { span.era == era and span.from == game.opened_on(era) }

  // The spans cover the campaign, with no gap or overlap.
  claim result.first()?.from == 0 and result.last()?.to == game.turns.size
  claim every i, span in result {
    span.from <= span.to and (i == 0 or result[i - 1].to == span.from)
  }

  var openings = List<Int>()
  for era in 0..game.tree.eras.size {
    invariant openings.size == era and every i, turn in openings { game.opened_on(i) == turn }

    turn = game.opened_on(era) else break
    openings.push(turn)
  }

  List.filled_by(openings.size, era => {
    Span { era, from: openings[era], to: openings.get(era + 1) else game.turns.size }
  })
}

// Where a player stood at the end of a turn. `saving_for` is what it wanted and couldn't yet pay
// for.
pub data Standing { discoveries: Int, income: Int, points: Int, saving_for: Tech? }

pub fn standing(game: Game, turn: Int) -> Standing {
  claim if 0 <= turn <= game.turns.size { result.discoveries == game.discoveries_by(turn) }

  line = game.turns.get(turn - 1)
    else return Standing { discoveries: 0, income: game.base_income, points: 0, saving_for: none }

  Standing {
    discoveries: game.found.count(made => made.turn <= turn),
    income: line.income,
    points: line.points,
    saving_for: if line.spent == 0 and line.aim is some(id) {
      game.tree.techs.get(id)
    } else {
      none
    },
  }
}

// The turns from a discovery to the nearest other one, or the whole campaign if there's no other.
pub fn room_around(game: Game, at: Size) -> Int {
  require at < game.found.size

  neighbors = [at - 1, at + 1].filter_map(other => game.found.get(other)?.turn)
  neighbors.map(turn => (turn - game.found[at].turn).abs()).min() else game.turns.size
}

// Round turn numbers to label an axis with, about ten at most.
pub fn ticks(turns: Int) -> List<Int> {
  step = [1, 2, 5, 10, 20, 25].first_where(size => size * 10 >= turns) else 50
  List.filled_by(turns / step + 1, i => i * step)
}

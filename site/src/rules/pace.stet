// A game laid out along its turns.
import ./game { Game }
import ./tree { Tech }

// The turns during which an era was the newest that a player had opened.
pub data Span { key era: Size, from: Int, to: Int }

// An era that opens on the same turn as the next has a span of no length.
pub fn spans(game: Game) -> List<Span> {
  openings =
    List.filled_by(game.tree.eras.size, era => game.opened_on(era)).filter_map(turn => turn)
  List.filled_by(openings.size, era => {
    Span { era, from: openings[era], to: openings.get(era + 1) else game.turns.size }
  })
}

// Where a player stood at the end of a turn. `saving_for` is what it wanted and couldn't yet pay
// for.
pub data Standing { discoveries: Int, income: Int, points: Int, saving_for: Tech? }

pub fn standing(game: Game, turn: Int) -> Standing {
  line = game.turns.get(turn - 1)
    else return Standing { discoveries: 0, income: game.base_income, points: 0, saving_for: none }

  Standing {
    discoveries: game.found.count(made => made.turn <= turn),
    income: line.income,
    points: line.points,
    saving_for: if line.spent == 0 and line.aim is some(id) {
      game.tree.techs.get(id)
    } else {
      none
    },
  }
}

// Round turn numbers to label an axis with, about ten at most.
pub fn ticks(turns: Int) -> List<Int> {
  step = [1, 2, 5, 10, 20, 25].first_where(size => size * 10 >= turns) else 50
  List.filled_by(turns / step + 1, i => i * step)
}

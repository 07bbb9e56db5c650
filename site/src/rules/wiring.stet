// The lines from prerequisites to the cards that need them. Every card is the same size, so a line
// can be worked out from columns and rows alone, on a grid where each cell is 100 by 100.
import ./tree { Id, Tech, Tree }

// These match the card's place in its cell, as board.css lays it out.
const card_left = 8
const card_right = 92
const card_middle = 45
const gap_middle = 95

pub data Cell { column: Int, row: Int }
pub data Wire { need: Id, dependent: Id, from: Cell, to: Cell }

pub fn wires(columns: [List<Tech>]) -> List<Wire> {
  var cells = Map<Id, Cell>()
  for column, cards in columns {
    for row, tech in cards { cells[tech.id] = Cell { column, row } }
  }

  columns.flat_map(cards => cards).flat_map(tech => {
    tech.needs.map(need => Wire { need, dependent: tech.id, from: cells[need], to: cells[tech.id] })
  })
}

// A line that crosses a column runs through a gap between its rows, so that it doesn't seem to
// belong to the cards there.
pub fn Wire.path(self) -> Text {
  (start_x, start_y) = (@from.column * 100 + card_right, @from.row * 100 + card_middle)
  (end_x, end_y) = @end()
  if @to.column <= @from.column {
    left = @from.column * 100 + card_left
    return "M{left} {start_y + 14}C{left - 7} {start_y + 14} {end_x - 7} {end_y} {end_x} {end_y}"
  }

  if @to.column == @from.column + 1 { return "M{start_x} {start_y}{bend(start_x, start_y, end_y)}" }
  gap_y = (if @to.row > @from.row { @to.row - 1 } else { @to.row }) * 100 + gap_middle
  last_bend = end_x - 2 * card_left
  "M{start_x} {start_y}{bend(start_x, start_y, gap_y)}H{last_bend}{bend(last_bend, gap_y, end_y)}"
}

pub fn Wire.end(self) -> (Int, Int) { (@to.column * 100 + card_left, @to.row * 100 + card_middle) }

// A curve across the space between two columns.
fn bend(x: Int, from_y: Int, to_y: Int) -> Text {
  "C{x + card_left} {from_y} {x + card_left} {to_y} {x + 2 * card_left} {to_y}"
}

// A card with all that it needs, and the same card with all that needs it.
pub data Family { ancestors: Set<Id> = Set(), descendants: Set<Id> = Set() }

pub fn Family.of(tree: Tree, card: Id?) -> Family {
  some(id) = card else return Family {}
  if not tree.techs.has(id) { return Family {} }
  Family {
    ancestors: Set.of(tree.lineage(id)),
    descendants: Set.of(tree.techs.keys().filter(other => tree.lineage(other).has(id))),
  }
}

pub fn Family.has(self, id: Id) -> Bool { @ancestors.has(id) or @descendants.has(id) }

pub fn Family.includes(self, wire: Wire) -> Bool {
  @ancestors.has(wire.dependent) or @descendants.has(wire.need)
}

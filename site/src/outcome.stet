// The games that the page shows. While a card is being dragged, they're the games that dropping it
// there would give.
import extra/sortable
import ./history
import ./rules/comparison { Comparison }
import ./rules/design { Design }
import ./rules/edits { Edit }
import ./rules/report { Report }
import ./rules/tree { Id, Tech }
import ./workspace

pub live columns = workspace.design.tree.columns()

pub live cards = sortable.board(
  @columns,
  tech => tech.id,
  tech => tech.name,
  on.move: workspace.make(edit_for(value)),
)

pub live is_preview = @trial is not none

live trial = if @cards.planned is some(move) { try_out(workspace.design, move) } else { none }

pub live report = @trial else workspace.report
pub live goal = @report.design.goal_card()?.id

// This sets a drag against the board as it stands, and otherwise the last edit against the board
// before it.
pub live comparison: Comparison? = if @trial is some(after) {
  Comparison { before: workspace.report, after }
} else {
  history.last_edit.map(last => Comparison {
    before: last.before,
    after: workspace.report,
    change: last.change,
  })
}

// The era that dropping the held card would take this other one to, if it would move it.
pub fn brought_along_to(tech: Tech) -> Text? {
  tried = try @trial?.design.tree.techs.get(tech.id)
  if tried.era == tech.era or @cards.planned?.id == tech.id { return none }
  workspace.design.tree.eras[tried.era].name
}

fn edit_for(move: sortable.Move<Id>) -> Edit { :move(move.id, move.to.list, move.before) }

fn try_out(design: Design, move: sortable.Move<Id>) -> Report? {
  Report.of(edits.apply(design, edit_for(move)) catch _ { return none })
}

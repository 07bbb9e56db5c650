// The board: a column of cards for each era, to drag among.
import icons { Icon }
import extra/sortable
import ./card { Card }
import ./era_header { EraHeader }
import ./outcome
import ./rules/tree { Id, Tech }
import ./selection
import ./wires { Wires }
import ./workspace

pub view Board() {
  <section class="scroller" aria-label="Board">
    <div class="board" style.--columns={outcome.columns.size}>
      <Wires columns={with_gap_filled(outcome.columns, outcome.cards.planned)}/>
      for index, era in workspace.design.tree.eras key index {
        <section
          class="era"
          class.locked={outcome.report.eras[index].missing > 0}
          style.--era={index}
          aria-label={era.name}
        >
          <EraHeader index={index} era={era} report={outcome.report.eras[index]}/>
          <sortable.Column
            board={outcome.cards}
            index={index}
            label="{era.name} cards"
            class="cards"
          >
            view row(tech) { <Card tech={tech}/> }
          </sortable.Column>
          <button
            class="ghost small add"
            aria-label="Add a technology to {era.name}"
            on.click={add_tech(index)}
          >
            <Icon name={icons.plus}/>"Add a technology"
          </button>
        </section>
      }
    </div>
  </section>
}

fn add_tech(era: Size) {
  id = workspace.design.tree.unused_id()
  if not workspace.make(:add_tech(id, era)) { return }
  selection.select(id)
  Window.focus("tech-name")
}

// The columns as they look during a drag, with the held card in the gap that has opened for it.
fn with_gap_filled(
  take columns: List<List<Tech>>,
  planned: sortable.Move<Id>?,
) -> List<List<Tech>> {
  move = planned else return columns
  held = columns[move.from.list].remove(move.from.index)
  columns[move.to.list].insert(move.to.index, held)
  columns
}

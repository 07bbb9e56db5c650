// The board: a column of cards for each era.
import ./card { Card }
import ./era_header { EraHeader }
import ./workspace

pub view Board() {
  live columns = workspace.design.tree.columns()

  <section class="scroller" aria-label="Board">
    <div class="board">
      for index, era in workspace.design.tree.eras key index {
        <section class="era" style.--era={index} aria-label={era.name}>
          <EraHeader index={index} era={era} outcome={workspace.report.eras[index]}/>
          <ul class="cards">
            for tech in @columns[index] { <li><Card tech={tech}/></li> }
          </ul>
        </section>
      }
    </div>
  </section>
}

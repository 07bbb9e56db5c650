// The bar along the top of the page.
import icons { Icon }
import ./boards_menu { BoardsMenu }
import ./entry_fields { NameField }
import ./help
import ./history
import ./weighing
import ./workspace

pub view Toolbar() {
  <header>
    <h1><Icon name={icons.landmark}/><span>"Technology Era Board"</span></h1>
    <NameField
      class="heading"
      aria-label="Campaign title"
      current={workspace.design.title}
      on.enter={workspace.make(:set_title(value))}
    />
    <div class="weighing">
      <label>
        <input
          type="checkbox"
          role="switch"
          checked={weighing.is_on}
          on.change={weighing.switch(checked)}
        />
        "Weigh the cards"
      </label>
      if weighing.is_on {
        <small class="weighed">"{weighing.done} of {weighing.total} weighed"</small>
      }
    </div>
    <div class="tools">
      <button class="ghost" aria-label="Add an era" on.click={add_era()}>
        <Icon name={icons.plus}/><span class="wide-only">"Add an era"</span>
      </button>
      <BoardsMenu/>
      <button
        class="ghost icon"
        aria-label="Undo"
        data-tip="Undo"
        disabled={not history.can_undo}
        on.click={workspace.undo()}
      >
        <Icon name={icons.undo_2}/>
      </button>
      <button
        class="ghost icon"
        aria-label="Redo"
        data-tip="Redo"
        disabled={not history.can_redo}
        on.click={workspace.redo()}
      >
        <Icon name={icons.redo_2}/>
      </button>
      <button
        class="ghost icon"
        aria-label="How it works"
        data-tip="How it works"
        on.click={help.open()}
      >
        <Icon name={icons.circle_question_mark}/>
      </button>
    </div>
  </header>
}

fn add_era() {
  if workspace.make(:add_era) { Window.focus("era-{workspace.design.tree.eras.size - 1}") }
}

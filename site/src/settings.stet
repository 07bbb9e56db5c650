// The campaign's settings, behind a button that sums them up.
import icons { Icon }
import widgets/menus
import ./words
import ./workspace

pub view Settings() {
  live design = workspace.design

  <menus.Popover class="ghost" aria-label="Campaign settings" popup_label="Campaign">
    view label() {
      <Icon name={icons.settings_2}/>
      <span class="wide-only">
        "{words.turns(@design.turns)} · {@design.income.with_commas()} a turn"
      </span>
    }
    <div class="stack">
      <label>
        "Length in turns"
        <input
          type="number"
          min="1"
          value={@design.turns}
          on.change={workspace.make(:set_turns(value))}
        />
      </label>
      <label>
        "Starting income"
        <input
          type="number"
          min="1"
          aria-label="Starting income"
          value={@design.income}
          on.change={workspace.make(:set_income(value))}
        />
        <small>"The points that each player gets a turn, before bonuses."</small>
      </label>
      <label>
        "A long wait"
        <input
          type="number"
          min="1"
          aria-label="A long wait"
          value={@design.long_wait}
          on.change={workspace.make(:set_long_wait(value))}
        />
        <small>"This many turns from one discovery to the next, or more, is marked."</small>
      </label>
    </div>
  </menus.Popover>
}

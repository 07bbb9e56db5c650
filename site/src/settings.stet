// The campaign's settings.
import ./workspace

pub view Settings() {
  live design = workspace.design

  <div class="settings">
    <label data-tip="How long the campaign lasts">
      "Turns"
      <input
        type="number"
        min="1"
        value={@design.turns}
        on.change={workspace.make(:set_turns(value))}
      />
    </label>
    <label data-tip="The points that each player gets a turn, before bonuses">
      "Base income"
      <input
        type="number"
        min="1"
        value={@design.income}
        on.change={workspace.make(:set_income(value))}
      />
    </label>
    <label data-tip="This many turns from one discovery to the next, or more, is marked">
      "Long wait"
      <input
        type="number"
        min="1"
        value={@design.long_wait}
        on.change={workspace.make(:set_long_wait(value))}
      />
    </label>
  </div>
}

// The campaign's settings.
import ./workspace

pub view Settings() {
  live design = workspace.design

  <div class="settings">
    <label>
      "Turns"
      <input
        id="turns"
        type="number"
        min="1"
        data-tip="How long the campaign lasts"
        value={@design.turns}
        data-entered={@design.turns}
        on.change={workspace.make(:set_turns(value))}
      />
    </label>
    <label>
      "Base income"
      <input
        id="income"
        type="number"
        min="1"
        data-tip="The points that each player gets a turn, before bonuses"
        value={@design.income}
        data-entered={@design.income}
        on.change={workspace.make(:set_income(value))}
      />
    </label>
    <label>
      "Long wait"
      <input
        id="long-wait"
        type="number"
        min="1"
        data-tip="This many turns from one discovery to the next, or more, is marked"
        value={@design.long_wait}
        data-entered={@design.long_wait}
        on.change={workspace.make(:set_long_wait(value))}
      />
    </label>
  </div>
}

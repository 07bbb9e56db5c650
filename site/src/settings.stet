// The campaign's settings.
import ./entry_fields { NumberField }
import ./workspace

pub view Settings() {
  live design = workspace.design

  <div class="settings">
    <label>
      "Turns"
      <NumberField
        id="turns"
        min="1"
        data-tip="How long the campaign lasts"
        current={@design.turns}
        on.enter={workspace.make(:set_turns(value))}
      />
    </label>
    <label>
      "Base income"
      <NumberField
        id="income"
        min="1"
        data-tip="The points that each player gets a turn, before bonuses"
        current={@design.income}
        on.enter={workspace.make(:set_income(value))}
      />
    </label>
    <label>
      "Long wait"
      <NumberField
        id="long-wait"
        min="1"
        data-tip="This many turns from one discovery to the next, or more, is marked"
        current={@design.long_wait}
        on.enter={workspace.make(:set_long_wait(value))}
      />
    </label>
  </div>
}

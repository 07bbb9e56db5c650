// The top of an era's column: its name, its gate, and what went wrong there.
import icons { Icon }
import widgets/toasts
import ./name_field { NameField }
import ./rules/report { EraReport }
import ./rules/tree { Era }
import ./words
import ./workspace

pub view EraHeader(index: Size, era: Era, report: EraReport) {
  <header>
    <div class="title">
      <NameField
        id="era-{index}"
        class="heading"
        aria-label="Name of era {index + 1}"
        current={era.name}
        on.rename={workspace.make(:rename_era(index, value))}
      />
      if workspace.design.tree.eras.size > 1 {
        <button
          class="ghost icon small remove"
          aria-label="Remove {era.name}"
          data-tip="Remove this era, and keep its cards"
          on.click={remove(index)}
        >
          <Icon name={icons.x}/>
        </button>
      }
    </div>
    if index == 0 {
      <p class="gate">"Open from the start"</p>
    } else {
      <p class="gate">
        "Opens at"
        <input
          type="number"
          min="0"
          aria-label="Discoveries that open {era.name}"
          data-tip="Discoveries from all the earlier eras count"
          value={era.opens_at}
          on.change={workspace.make(:set_gate(index, value))}
        />
        if era.opens_at == 1 { "discovery" } else { "discoveries" }
      </p>
    }
    <Trouble report={report}/>
  </header>
}

fn remove(index: Size) {
  eras = copy workspace.design.tree.eras
  if not workspace.make(:remove_era(index)) { return }
  heir = eras[if index == 0 { 1 } else { index - 1 }]
  toasts.show("{eras[index].name} was merged into {heir.name}.")
}

view Trouble(report: EraReport) {
  if report.missing > 0 {
    <p class="trouble locked">
      <Icon name={icons.lock}/><span>"{words.discoveries(report.missing)} missing"</span>
    </p>
  } else if not report.skipped_by.is_empty() {
    (names, count) = (words.who(report.skipped_by), report.skipped_by.size)
    <p class="trouble" data-tip="Skipped by {names}">
      <Icon name={icons.fast_forward}/>
      <span>
        if count == 1 { "Skipped by {names}" } else { "Skipped by {count} players" }
      </span>
    </p>
  }
}

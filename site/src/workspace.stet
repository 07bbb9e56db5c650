// The design that's being worked on, and each way to change it.
import widgets/toasts
import ./history { LastEdit }
import ./rules/design { Design }
import ./rules/design_file { DesignFile }
import ./rules/edits { Edit }
import ./rules/report { Report }
import ./rules/saved
import ./store

pub live design = saved.design_in(store.file)
pub live report = Report.of(@design)

// Makes an edit as one step of the history. If it's refused, the designer is told why.
pub fn make(change: Edit) -> ignorable Bool {
  old_report = copy @report
  (before, after) = store.save(file => {
    was = copy file
    file = saved.edited(file, change)
    (was, copy file)
  }) catch refusal {
    toasts.show(refusal.message(), kind: :warning)
    return false
  }

  if after != before {
    history.record(before, LastEdit { change, before: old_report })
  }

  true
}

// Another board takes this one's place, as a step that can be undone.
pub fn replace_with(other: Design) {
  history.record(store.save(file => replace(edit file, DesignFile.of(other))))
}

pub fn undo() {
  if history.step_back(store.file) is some(file) { step_to(file) }
}

pub fn redo() {
  if history.step_forward(store.file) is some(file) { step_to(file) }
}

// The history leads from the board that's shown, so it doesn't apply to one that another tab has
// saved since.
fn step_to(file: DesignFile) {
  shown = copy store.file
  store.save(newest => if newest == shown { newest = file })
}

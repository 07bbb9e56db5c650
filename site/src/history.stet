// The steps that Undo and Redo go through, and the last edit.
import extra/undo
import ./rules/design_file { DesignFile }
import ./rules/edits { Edit }
import ./rules/report { Report }

// `before` is how the board played until that change.
pub data LastEdit { change: Edit, before: Report }

// No step is forgotten, since one may hold the only copy of a board that was replaced.
var steps = undo.History<DesignFile>.new(max_steps: Size.largest())

// This is none once the board has changed in some other way, or the designer has dismissed it.
pub var last_edit: LastEdit? = none

pub live can_undo = @steps.can_undo()
pub live can_redo = @steps.can_redo()

// Adds a step that leads back to `before`. One that replaced the whole board isn't an edit.
pub fn record(take before: DesignFile, take made: LastEdit? = none) {
  @steps.record(before)
  @last_edit = made
}

// These two take a step from the board that's shown, and return the board that it leads to.
pub fn step_back(take shown: DesignFile) -> DesignFile? {
  if not @steps.undo(edit shown) { return none }
  forget_last_edit()
  shown
}

pub fn step_forward(take shown: DesignFile) -> DesignFile? {
  if not @steps.redo(edit shown) { return none }
  forget_last_edit()
  shown
}

pub fn forget_last_edit() { @last_edit = none }

pub fn clear() {
  @steps.clear()
  forget_last_edit()
}

// The design that's being worked on, which is saved in the browser, and its history.
import json
import router
import storage
import extra/undo
import widgets/toasts
import ./rules/design { Design }
import ./rules/design_file { DesignFile }
import ./rules/edits { Edit }
import ./rules/report { Report }
import ./rules/saved
import ./samples/samples { Sample }
import ./unread

// Earlier versions of the page kept the board here. It's only read, and stands in until an edit.
live former_store =
  storage.slot("design", DesignFile.of(Sample.five_ages.design()), from_text: saved.from_text)

// This area outlasts a crash. Undo would erase what another tab has done, so a change from there
// ends the history.
live store = storage.slot(
  "design",
  @former_store.value,
  from_text: saved.from_text,
  area: :unsent,
  on.outside_change: forget_history(),
)

// No step is forgotten, since one may hold the only copy of a board that was replaced.
var history = undo.History<DesignFile>.new(max_steps: Size.largest())

// The last edit and the report from before it, for showing what that edit did.
pub var previous: (Edit, Report)? = none

pub live design = saved.design_in(@store.value)
pub live report = Report.of(@design)

pub live is_saved_board_unreadable =
  @store.is_unreadable or (@store.found is none and @former_store.is_unreadable)

pub live can_undo = @history.can_undo()
pub live can_redo = @history.can_redo()

task guard_unsaved_work {
  run while @store.has_failed

  await router.ask_before_leaving("This board couldn't be saved. Leave without downloading it?")
}

// Changes the newest saved board.
fn save<R: Owned, E>(change: pure fn(edit DesignFile) -> R fails E) -> R fails E {
  unread.keeping_texts(() => @store.change(change))
}

// Makes an edit as one step of the history. If it's refused, the designer is told why.
pub fn make(change: Edit) -> ignorable Bool {
  old_report = copy @report
  (before, after) = save(file => {
    was = copy file
    file = saved.edited(file, change)
    (was, copy file)
  }) catch refusal {
    toasts.show(refusal.message(), kind: :warning)
    return false
  }

  if after != before {
    @previous = (change, old_report)
    @history.record(before)
  }

  true
}

// Another board takes this one's place, as a step that can be undone.
pub fn replace_with(other: Design) {
  forget_previous()
  @history.record(save(file => replace(edit file, DesignFile.of(other))))
}

// Takes in another tab's save, if this one has missed it.
pub fn catch_up() { @store.read_again() }

pub fn save_again() { unread.keeping_texts(() => @store.set(copy @store.value)) }

// Reading a large board is slow, so the text of one that's been read already is known by sight.
pub fn can_read(text: Str) -> Bool {
  text == json.encode(@store.value)
    or text == json.encode(@former_store.value)
    or saved.from_text(text) is not none
}

pub fn forget_previous() { @previous = none }

fn forget_history() {
  forget_previous()
  @history.clear()
}

pub fn step_back() {
  var file = copy @store.value
  if @history.undo(edit file) { step_to(file) }
}

pub fn step_forward() {
  var file = copy @store.value
  if @history.redo(edit file) { step_to(file) }
}

// The history leads from the board that's shown, so it doesn't apply to one that another tab has
// saved since.
fn step_to(file: DesignFile) {
  forget_previous()
  shown = copy @store.value
  save(newest => if newest == shown { newest = file })
}

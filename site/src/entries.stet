// What becomes of typing, which is whatever the focused field holds that isn't entered yet.
//
// A field from entry_fields.stet enters its typing at Enter, or as it loses the focus. The tasks
// here also have it do so at a click, a drag or a press on a slider, and as the page is left. So
// most controls need no code for typing. The exception is code that may find a field with the focus
// still in it, and then takes it away or gives it to another era or card. That begins with
// `await enter_typing()`. The other functions here are for the undo keys.
import browser
import ./outcome

pub fn has_typing() -> Bool {
  field = focused() else return false
  if field.as<HTMLSelectElement>() is some(list) { return list.value != entered_in(field) }
  input = field.as<HTMLInputElement>() else return false
  match input.type {
    "text" => input.value != entered_in(field)
    "number" => input.value.to_float() != entered_in(field).to_float()
    else => false
  }
}

// Returns once the board has any typing, and the page shows that. The field keeps the focus.
pub fn enter_typing() {
  await report_number()
  blur_and_refocus()
  await next_draw()
}

// This is done as a person would, so that the field's own code hears of it.
pub fn discard_typing() {
  field = focused() else return
  if field.as<HTMLSelectElement>() is some(list) {
    list.value = entered_in(field)
    Window.report_change(list.id)
  } else {
    _ = document.exec_command(:select_all)
    _ = document.exec_command(:insert_text, entered_in(field))
  }
}

// Changes the board from under the focused field, or does nothing if that holds typing.
pub fn unless_typing(change_board: fn()) {
  if has_typing() { return }

  // A field that has been typed in shows no new value until it's left, even once the typing has
  // gone.
  blur_and_refocus()
  change_board()
}

// An entry can move a control from under the pointer, between the press and its click. So a press
// leaves the focus in the field, and the entry is made as the click arrives, before the control
// acts.
task enter_at_click {
  document.on_mousedown(
    press => if press.button == 0 and waits_for_click(press) { press.prevent_default() },
    capture: true,
  )

  document.on_click(
    click => if waits_for_click(click) { enter_and_leave(focus_on: target_of(click)) },
    capture: true,
  )
}

// Another field, a list or a slider acts as it's pressed, and needs no click.
fn waits_for_click(event: Event) -> Bool {
  has_entry() and target_of(event)?.matches("input:not([type=checkbox]), select, option") == false
}

task enter_before_sliding {
  document.on_pointerdown(press => if target_of(press)?.matches("[type=range]") == true {
    enter_and_leave()
  })
}

task enter_before_dragging {
  run while outcome.cards.holding is not none

  enter_and_leave()
}

// A phone may end a hidden page with no further warning.
task enter_before_page_goes {
  loop {
    await Window.wait_for(["beforeunload", "visibilitychange"])
    await enter_typing()
  }
}

// A press takes the focus from the field, and gives it to the control that's pressed, if any.
action enter_and_leave(focus_on: Element? = none) {
  skip if running

  if not has_entry() { return }
  field = focused() else return
  await report_number()
  field.blur()
  control = focus_on?.closest("button, summary, input, [tabindex]") else return
  control.focus(focus_visible: false, prevent_scroll: true)
}

fn blur_and_refocus() {
  field = focused() else return
  field.blur()
  field.focus(prevent_scroll: true)
}

// Stet checks a number as its field is left. If it's code that leaves it, that comes before the
// field's report, and goes by the number before. So this has a number reported first.
fn report_number() {
  field = focused() else return
  if not field.matches("[type=number]") or not has_typing() { return }

  // The report is sent after one draw, and has been handled by the next.
  Window.report_change(field.id)
  for _ in 0..2 { await next_draw() }
}

// There's typing, and it's for the board, which a search's isn't.
fn has_entry() -> Bool {
  has_typing() and focused()?.has_attribute("data-entered") == true
}

// The board's value for a field. A search has none, and is empty until it's typed in. No field
// shows the line breaks that a name from a file may have.
fn entered_in(field: Element) -> Text {
  (field.get_attribute("data-entered") else "").replace("\r", "").replace("\n", "")
}

// The field or list that has the focus.
fn focused() -> HTMLElement? {
  element = try document.active_element?.as<HTMLElement>()
  if element.matches("input, select") { element } else { none }
}

fn target_of(event: Event) -> Element? { event.target?.as<Element>() }

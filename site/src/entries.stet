// A field reports what's typed when it loses the focus, which it never does if it's taken away or
// the page is left.
//
// Each field that edits the board gives the board's value as `data-entered`. Anything else in it is
// typing that isn't entered yet. A list or a number's field also needs an id.
import browser

// A field that doesn't edit the board, such as a search, is empty until it's typed in. No field
// shows the line breaks that a name from a file may have.
fn entered_in(field: Element) -> Text {
  (field.get_attribute("data-entered") else "").replace("\r", "").replace("\n", "")
}

// The field or list that has the focus.
fn focused() -> HTMLElement? {
  element = try document.active_element?.as<HTMLElement>()
  if element.matches("input, select") { element } else { none }
}

// Whether the focus is in a field that holds typing.
pub fn is_unfinished() -> Bool {
  field = focused() else return false
  if field.as<HTMLSelectElement>() is some(list) { return list.value != entered_in(field) }
  input = field.as<HTMLInputElement>() else return false
  match input.type {
    "text" => input.value != entered_in(field)
    "number" => input.value.to_float() != entered_in(field).to_float()
    else => false
  }
}

// Takes back all the typing. That's done as a person would, so that the field's own code hears of
// it.
pub fn take_back() {
  field = focused() else return
  if field.as<HTMLSelectElement>() is some(list) {
    list.value = entered_in(field)
    Window.report_change(list.id)
  } else {
    _ = document.exec_command(:select_all)
    _ = document.exec_command(:insert_text, entered_in(field))
  }
}

// A field that has been typed in shows no new value until it's left, even once the typing has gone.
pub fn refresh() {
  field = focused() else return
  field.blur()
  field.focus(prevent_scroll: true)
}

// Stet checks a number as its field is left. If it's code that leaves it, that comes before the
// field's report, and goes by the number before. So this has a number reported first.
fn report_number() {
  field = focused() else return
  if not field.matches("[type=number]") or not is_unfinished() { return }

  // The report is sent after one draw, and has been handled by the next.
  Window.report_change(field.id)
  for _ in 0..2 { await next_draw() }
}

// Has the field that's being typed in report its entry now. It keeps the focus.
pub fn finish() {
  await report_number()
  refresh()
  await next_draw()
}

fn has_entry() -> Bool {
  is_unfinished() and focused()?.has_attribute("data-entered") == true
}

// Makes any entry that's waiting, and takes the focus from its field to the control that's pressed.
pub action leave(pressed: Element? = none) {
  skip if running

  if not has_entry() { return }
  field = focused() else return
  await report_number()
  field.blur()
  control = pressed?.closest("button, summary, input, [tabindex]") else return
  control.focus(focus_visible: false, prevent_scroll: true)
}

// An entry can move a control from under the pointer, between the press and its click. So a press
// leaves the focus in the field, and the entry is made as the click arrives, before the control
// acts.
task enter_at_click {
  document.on_mousedown(
    press => if press.button == 0 and waits_for_click(press) { press.prevent_default() },
    capture: true,
  )

  document.on_click(click => if waits_for_click(click) { leave(target_of(click)) }, capture: true)
}

fn target_of(event: Event) -> Element? { event.target?.as<Element>() }

// Another field, a list or a slider acts as it's pressed, and needs no click.
fn waits_for_click(event: Event) -> Bool {
  has_entry() and target_of(event)?.matches("input:not([type=checkbox]), select, option") == false
}

// A phone may end a hidden page with no further warning.
task finish_before_leaving {
  loop {
    await Window.wait_for(["beforeunload", "visibilitychange"])
    await finish()
  }
}

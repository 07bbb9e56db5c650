// A field reports what's typed when it loses the focus, which it never does if it's taken away or
// the page is left.
//
// Each field that edits the board gives the board's value as `data-entered`. Anything else in it is
// typing that isn't entered yet.
import browser

// A field that doesn't edit the board, such as a search, is empty until it's typed in. No field
// shows the line breaks that a name from a file may have.
fn entered_in(field: Element) -> Text {
  (field.get_attribute("data-entered") else "").replace("\r", "").replace("\n", "")
}

// The field or list that has the focus.
fn focused() -> HTMLElement? {
  element = try document.active_element?.as<HTMLElement>()
  if element.matches("input, select") { element } else { none }
}

// Whether the focus is in a field that holds typing.
pub fn is_unfinished() -> Bool {
  field = focused() else return false
  if field.as<HTMLSelectElement>() is some(list) { return list.value != entered_in(field) }
  input = field.as<HTMLInputElement>() else return false
  match input.type {
    "text" => input.value != entered_in(field)
    "number" => input.value.to_float() != entered_in(field).to_float()
    else => false
  }
}

// Takes back all the typing. That's done as a person would, so that the field's own code hears of
// it.
pub fn take_back() {
  field = focused() else return
  if field.as<HTMLSelectElement>() is some(list) {
    list.value = entered_in(field)
    Window.report_change(list.id)
  } else {
    _ = document.exec_command(:select_all)
    _ = document.exec_command(:insert_text, entered_in(field))
  }
}

// Has the field that's being typed in report its entry now. It keeps the focus.
pub fn finish() {
  field = focused() else return
  field.blur()
  field.focus(prevent_scroll: true)
}

// A phone may end a hidden page with no further warning.
task finish_before_leaving {
  loop {
    await Window.wait_for(["beforeunload", "visibilitychange"])
    finish()
  }
}

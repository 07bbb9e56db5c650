// A field reports what's typed when it loses the focus, which it never does if it's taken away or
// the page is left.
//
// Each field that edits the board gives the board's value as `data-entered`. Anything else in it is
// typing that isn't entered yet.
import browser

// A field that doesn't edit the board, such as a search, is empty until it's typed in.
fn entered_in(field: Element) -> Text { field.get_attribute("data-entered") else "" }

// The field that has the focus, if it holds typing.
fn unfinished() -> HTMLInputElement? {
  field = try document.active_element?.as<HTMLInputElement>()
  is_typed_in = field.type == "text" or field.type == "number"
  if is_typed_in and field.value != entered_in(field) { field } else { none }
}

pub fn is_unfinished() -> Bool { unfinished() is not none }

// Takes back all the typing. That's done as more typing, so that the field's own code hears of it.
pub fn take_back() {
  field = unfinished() else return
  field.select()
  _ = document.exec_command(:insert_text, entered_in(field))
}

// Has the field that's being typed in report its entry now. It keeps the focus.
pub fn finish() {
  field = document.active_element?.as<HTMLInputElement>() else return
  field.blur()
  field.focus(prevent_scroll: true)
}

// A phone may end a hidden page with no further warning.
task finish_before_leaving {
  loop {
    await Window.wait_for(["beforeunload", "visibilitychange"])
    finish()
  }
}

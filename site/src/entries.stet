// A field reports what's typed when it loses the focus, which it never does if it's taken away or
// the page is left.
import browser

// Has the field that's being typed in report its entry now. It keeps the focus.
pub fn finish() {
  field = document.active_element?.as<HTMLInputElement>() else return
  field.blur()
  field.focus(prevent_scroll: true)
}

// A phone may end a hidden page with no further warning.
task finish_before_leaving {
  loop {
    await Window.wait_for(["beforeunload", "visibilitychange"])
    finish()
  }
}

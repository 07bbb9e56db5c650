// A press can bring another control under the pointer, which a second press isn't meant for. Stet
// drops that one for only half a second, and not where a column keeps its buttons for another era.
import browser
import ./rules/design { Design }
import ./workspace

// How far, in pixels, a pointer may stray and still be in the same spot.
const mouse_reach = 6.0
const finger_reach = 16.0

// `shifted_at` is the time of the last press in this spot that changed what's there.
data Press {
  x: F64,
  y: F64,
  time: Duration,
  target: Element,
  design: Design,
  shifted_at: Duration?,
}

// The latest press, until the designer goes elsewhere, scrolls or uses a key.
var latest: Press? = none

// If an earlier press in the same spot changed what the current one is on, how long ago that was.
pub fn time_since_shift() -> Duration? {
  press = try @latest
  press.time - try press.shifted_at
}

task forget_on_leaving {
  document.on_pointerdown(pointer => forget_if_elsewhere(pointer), capture: true)
  document.on_pointermove(pointer => forget_if_elsewhere(pointer), capture: true)
  document.on_pointercancel(_ => @latest = none, capture: true)
  document.on_wheel(_ => @latest = none, capture: true, passive: true)
  document.on_keydown(_ => @latest = none, capture: true)
}

// A finger's tap sends this too, just before its click.
pub fn note(mouse_down: PointerEvent) {
  target = browser.event_of(mouse_down.handle)?.target?.as<Element>() else return
  var shifted_at = @latest?.shifted_at
  if @latest is some(last) and has_shifted(last) { shifted_at = last.time }
  @latest = Press {
    x: mouse_down.client_x,
    y: mouse_down.client_y,
    time: Duration.from_ms(mouse_down.time_stamp.to_int() else return),
    target: target.closest("button") else target,
    design: workspace.design,
    shifted_at,
  }
}

fn has_shifted(press: Press) -> Bool {
  press.design != workspace.design
    or not press.target.contains(document.element_from_point(press.x, press.y))
}

fn forget_if_elsewhere(pointer: browser.PointerEvent) {
  last = @latest else return
  reach = if pointer.pointer_type == "mouse" { mouse_reach } else { finger_reach }
  if max((pointer.client_x - last.x).abs(), (pointer.client_y - last.y).abs()) > reach {
    @latest = none
  }
}

// The rule about a second press. A press can bring another of the eras' buttons under the pointer,
// which a second press in that spot isn't meant for. Stet drops that one for only half a second,
// and not where a column keeps its buttons for another era.
import browser
import ./history
import ./rules/design { Design }
import ./rules/edits { Edit }
import ./workspace

// A press that follows another in the same spot this soon is the second of a pair.
const pair_time = 3s

// How far, in pixels, a pointer may stray and still be in the same spot.
const mouse_reach = 6.0
const finger_reach = 16.0

// Whether the press that's under way may make this edit.
pub fn is_meant(change: Edit) -> Bool {
  since_shift = time_since_shift() else return true
  if carries_on(change) { return true }

  // Someone who's moving an era may study the board for any time before the next press.
  if change is :remove_era(_) and history.last_edit?.change is some(:move_era(_, _)) {
    return false
  }

  since_shift >= pair_time
}

// The `data-allow-double-press` of a button that makes this edit, so that Stet agrees.
pub fn allow_double_press(change: Edit) -> Str? {
  if carries_on(change) { "" } else { none }
}

// Whether this takes the era that was just moved on in the same direction. Scrolling can bring its
// arrow back under the finger, and quick taps on that are meant.
fn carries_on(change: Edit) -> Bool {
  history.last_edit?.change is some(:move_era(start, reached))
    and change is :move_era(from, to)
    and (from, to - from) == (reached, reached - start)
}

// `shifted_at` is the time of the last press in this spot that changed what's there.
data Press {
  x: F64,
  y: F64,
  time: Duration,
  target: Element,
  design: Design,
  shifted_at: Duration?,
}

// The latest press, until the designer goes elsewhere, scrolls or uses a key.
var latest: Press? = none

// If an earlier press in the same spot changed what the current one is on, how long ago that was.
fn time_since_shift() -> Duration? {
  press = try @latest
  press.time - try press.shifted_at
}

task forget_on_leaving {
  document.on_pointerdown(pointer => forget_if_elsewhere(pointer), capture: true)
  document.on_pointermove(pointer => forget_if_elsewhere(pointer), capture: true)
  document.on_pointercancel(_ => @latest = none, capture: true)
  document.on_wheel(_ => @latest = none, capture: true, passive: true)
  document.on_keydown(_ => @latest = none, capture: true)
}

// The page passes on each mousedown, which a finger's tap sends too, just before its click. A
// listener on the document wouldn't do, since its events' times don't follow a test's clock.
pub fn note(mouse_down: PointerEvent) {
  target = browser.event_of(mouse_down.handle)?.target?.as<Element>() else return
  var shifted_at = @latest?.shifted_at
  if @latest is some(last) and has_shifted(last) { shifted_at = last.time }
  @latest = Press {
    x: mouse_down.client_x,
    y: mouse_down.client_y,
    time: Duration.from_ms(mouse_down.time_stamp.to_int() else return),
    target: target.closest("button") else target,
    design: workspace.design,
    shifted_at,
  }
}

fn has_shifted(press: Press) -> Bool {
  press.design != workspace.design
    or not press.target.contains(document.element_from_point(press.x, press.y))
}

fn forget_if_elsewhere(pointer: browser.PointerEvent) {
  last = @latest else return
  reach = if pointer.pointer_type == "mouse" { mouse_reach } else { finger_reach }
  if max((pointer.client_x - last.x).abs(), (pointer.client_y - last.y).abs()) > reach {
    @latest = none
  }
}

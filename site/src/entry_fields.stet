// The fields that edit the board. Each shows the board's `current` value, and raises `on.enter`
// once a new one is entered, so that a whole entry is one step to undo. To add a field to the page,
// draw one of these. They give entries.stet the `id` and `data-entered` that it needs.
import browser
import json { Json }
import unicode
import ./rules/tree { Name }

// A blank name is turned down, and the field goes back to the old one.
pub view NameField(current: Text, on.enter: Name, ...input) {
  <input
    value={current}
    data-entered={current}
    autocomplete="off"
    on.change={if Name.of(unicode.trim(value)) is some(name) { on.enter(name) }}
    on.focus={select_all(event.handle)}
    ...
  />
}

fn select_all(focus: EventHandle) {
  if browser.event_of(focus)?.target?.as<HTMLInputElement>() is some(field) { field.select() }
}

// T is a whole number with a range, such as a Cost. Any other number is turned down, and Stet says
// why as the field is left. T mustn't be given the trait Number, which would drop its range.
pub view NumberField<T: Json + Shown + Plain>(id: HtmlName, current: T, on.enter: T, ...input) {
  live shown: InRangeOf<T> = "{current}".to_int() else panic("T is a whole number")

  <input
    id={id}
    type="number"
    value={@shown}
    data-entered={current}
    on.change={on.enter(narrowed<T>(value) else panic("the field has checked the range"))}
    ...
  />
}

// An input checks what's typed against the type of its value, which may be this but not T itself.
type InRangeOf<T: Json + Plain> = Int where narrowed<T>(it) is not none

// There's no `T.of` for a T that could be any type, but reading one from JSON tests its range too.
fn narrowed<T: Json + Plain>(number: Int) -> T? {
  json.decode<T>("{number}") catch _ { none }
}

// `current` is a place in `options`. A pick from the open list is entered at once. But a closed
// list reports each option that the keys pass, so one that's reached by a key counts as typing, and
// waits for Enter or for the list to be left.
pub view ListField(id: HtmlName, options: [Text], current: Size, on.enter: Size) {
  var reached: Size? = none

  fn enter() {
    if @reached.take() is some(place) and place != current { on.enter(place) }
  }

  // Nothing in a change says that a key made it, except that it comes before any timer can run.
  action key_at_work() {
    restart if running

    await sleep(1ms)
  }

  fn hear_key(key: KeyEvent) {
    if key.key != "Enter" { return key_at_work() }

    // Enter would also open the list.
    if @reached is not none { key.prevent_default() }
    enter()
  }

  // An arrow acts at keydown, and a letter at keypress. Of an Enter in the open list, only the
  // keyup is heard, and it makes no change if it picks the option that had been reached.
  <select
    id={id}
    value={@reached else current}
    data-entered={current}
    on.keydown={hear_key(event)}
    on.mount={element.on_keypress(_ => key_at_work())}
    on.keyup.enter={enter()}
    on.blur={enter()}
    on.change={
      @reached = value
      if not key_at_work.running { enter() }
    }
  >
    for place, label in options key place { <option value="{place}">{label}</option> }
  </select>
}

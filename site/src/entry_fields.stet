// The fields that edit the board. Each shows the board's `current` value, and raises `on.enter`
// once a new one is entered, so that a whole entry is one step to undo. To add a field to the page,
// draw one of these. They give entries.stet the `id` and `data-entered` that it needs.
import browser
import json { Json }
import unicode
import ./rules/tree { Name }

// A blank name is turned down, and the field goes back to the old one.
pub view NameField(current: Text, on.enter: Name, ...input) {
  <input
    value={current}
    data-entered={current}
    autocomplete="off"
    on.change={if Name.of(unicode.trim(value)) is some(name) { on.enter(name) }}
    on.focus={select_all(event.handle)}
    ...
  />
}

fn select_all(focus: EventHandle) {
  if browser.event_of(focus)?.target?.as<HTMLInputElement>() is some(field) { field.select() }
}

// T is a whole number with a range, such as a Cost. Any other number is turned down, and Stet says
// why as the field is left. T mustn't be given the trait Number, which would drop its range.
pub view NumberField<T: Json + Shown + Plain>(id: HtmlName, current: T, on.enter: T, ...input) {
  live shown: InRangeOf<T> = "{current}".to_int() else panic("T is a whole number")

  <input
    id={id}
    type="number"
    value={@shown}
    data-entered={current}
    on.change={on.enter(narrowed<T>(value) else panic("the field has checked the range"))}
    ...
  />
}

// An input checks what's typed against the type of its value, which may be this but not T itself.
type InRangeOf<T: Json + Plain> = Int where narrowed<T>(it) is not none

// There's no `T.of` for a T that could be any type, but reading one from JSON tests its range too.
fn narrowed<T: Json + Plain>(number: Int) -> T? { json.decode<T>("{number}") catch _ { none } }

// A field for the name of a card, an era or the campaign. It reports a name once it's entered or
// left, so that renaming is one step to undo.
import browser
import unicode
import ./rules/tree { Name }

// A blank name is turned down, and the field goes back to the old one.
pub view NameField(current: Text, on.rename: Name, ...input) {
  <input
    value={current}
    data-entered={current}
    autocomplete="off"
    on.change={if Name.of(unicode.trim(value)) is some(name) { on.rename(name) }}
    on.focus={select_all(event.handle)}
    ...
  />
}

fn select_all(focus: EventHandle) {
  if browser.event_of(focus)?.target?.as<HTMLInputElement>() is some(field) { field.select() }
}

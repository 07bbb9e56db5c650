import test_tabs { css, open_tab }

with test_tabs

// Each kind of field that the page has, and whether it's in a card's panel.
table Field | label: Str                        | is_on_card: Bool {
  title     | "Campaign title"                  | false
  era_name  | "Name of era 2"                   | false
  gate      | "Discoveries that open Classical" | false
  setting   | "Turns"                           | false
  card_name | "Name"                            | true
  cost      | "Cost"                            | true
}

type Exit = escape | reload | another_app

test "what's typed in a field is saved, however the designer leaves it" {
  set_time_limit(120s)
  (field, exit) = (each(Field.all), each(Exit.all))

  // Escape leaves the other fields as they are, with the typing still in them.
  if exit == :escape and not field.is_on_card { return }
  tab = open_tab("/")
  if field.is_on_card { tab.click(css("#card-1")) }
  tab.type(field.label, "42")
  match exit {
    :escape => tab.press("escape")
    :reload => tab.reload()
    :another_app => tab.hide()
  }

  next = open_tab("/")
  if field.is_on_card { next.click(css("#card-1")) }
  expect next.value(field.label) == "42"
}

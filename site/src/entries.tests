import test_tabs { css, open_tab }
import ./helpers { Pointer, card, open_board, press_at, spot_of, turns_on }

with test_tabs

// Each kind of field that the page has, and whether it's in a card's panel.
table Field | label: Str                        | is_on_card: Bool {
  title     | "Campaign title"                  | false
  era_name  | "Name of era 2"                   | false
  gate      | "Discoveries that open Classical" | false
  setting   | "Turns"                           | false
  card_name | "Name"                            | true
  cost      | "Cost"                            | true
}

type Exit = escape | reload | another_app

test "what's typed in a field is saved, however the designer leaves it" {
  set_time_limit(120s)
  (field, exit) = (each(Field.all), each(Exit.all))

  // Escape leaves the other fields as they are, with the typing still in them.
  if exit == :escape and not field.is_on_card { return }
  tab = open_tab("/")
  if field.is_on_card { tab.click(css("#card-1")) }
  tab.type(field.label, "42")
  match exit {
    :escape => tab.press("escape")
    :reload => tab.reload()
    :another_app => tab.hide()
  }

  next = open_tab("/")
  if field.is_on_card { next.click(css("#card-1")) }
  expect next.value(field.label) == "42"
}

test "a cost that's typed is entered, and then the card is starred" {
  tab = open_board()
  tab.click("Edit Steel")
  tab.type("Cost", "100")
  press_at(tab, each(Pointer.all), spot_of(tab, "Beeline for this"))
  expect tab.value("Cost") == "100" and tab.texts(css(".tech:has(.goal) .name")) == ["Steel"]
  expect turns_on(tab, "Steel") == "50 44 78 42" and turns_on(tab, "Gunpowder") == "81 63 81 –"
}

test "a number that's typed is entered, and then a card is deleted or a list is folded" {
  pointer = each(Pointer.all)
  tab = open_board()
  tab.click("Edit Alchemy")
  tab.type("Cost", "200")
  press_at(tab, pointer, spot_of(tab, "Delete"))
  expect tab.count(card("Alchemy")) == 0
  tab.type("Turns", "300")
  press_at(tab, pointer, spot_of(tab, css("[data-kind=long_wait] summary")))
  expect tab.texts(css(".clock")) == ["Turn 300 of 300"]
  expect tab.attribute(css("[data-kind=long_wait]"), "open") is none
  for _ in 0..2 { tab.click("Undo") }
  expect tab.texts(css("[data-name=Alchemy] .cost")) == ["200 pts"]
}

import test_tabs { css }
import ./helpers { card, enter, open_board, start_from }

with test_tabs

test "a long name stays on its card, clear of the handle" {
  tab = open_board()
  name = "Internal Combustion Engine Design"
  tab.click("Edit Steel")
  enter(tab, "Name", name)
  expect not tab.overflows_horizontally(card(name))
  label = tab.bounding_box("Edit {name}")
  expect label.x + label.width <= tab.bounding_box("Move {name}").x + 2.0
}

test "a late turn and its shift stay on their own chip" {
  tab = open_board()
  start_from(tab, "An empty board")
  for _ in 0..5 { tab.click("Add an era") }
  enter(tab, "Turns", "500")
  enter(tab, "Base income", "1")
  tab.click("Add a technology to First era")
  enter(tab, "Cost", "200")
  enter(tab, "Cost", "488")
  chip = ".arrival[data-player=thrifty]"
  expect tab.texts(css("{chip} > :is(b, .shift)")) == ["488", "+288"]
  (box, shift) = (tab.bounding_box(css(chip)), tab.bounding_box(css("{chip} .shift")))
  expect shift.x + shift.width <= box.x + box.width
}

import test_tabs
import ./helpers { card, enter, open_board }

with test_tabs

test "a long name stays on its card, clear of the handle" {
  tab = open_board()
  name = "Internal Combustion Engine Design"
  tab.click("Edit Steel")
  enter(tab, "Name", name)
  expect not tab.overflows_horizontally(card(name))
  label = tab.bounding_box("Edit {name}")
  expect label.x + label.width <= tab.bounding_box("Move {name}").x + 2.0
}

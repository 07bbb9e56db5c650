import test_tabs { BrowserTab, css }
import ./helpers { card, enter, hold_over, open_board, start_from }

with test_tabs

test "a long name stays on its card, clear of the handle" {
  tab = open_board()
  name = "Internal Combustion Engine Design"
  tab.click("Edit Steel")
  enter(tab, "Name", name)
  expect not tab.overflows_horizontally(card(name))
  label = tab.bounding_box("Edit {name}")
  expect label.x + label.width <= tab.bounding_box("Move {name}").x + 2.0
}

test "a late turn and its shift stay on their own chip" {
  tab = open_board()
  start_from(tab, "An empty board")
  for _ in 0..5 { tab.click("Add an era") }
  enter(tab, "Turns", "500")
  enter(tab, "Base income", "1")
  tab.click("Add a technology to First era")
  enter(tab, "Cost", "200")
  enter(tab, "Cost", "488")
  chip = ".arrival[data-player=thrifty]"
  expect tab.texts(css("{chip} > :is(b, .shift)")) == ["488", "+288"]
  (box, shift) = (tab.bounding_box(css(chip)), tab.bounding_box(css("{chip} .shift")))
  expect shift.x + shift.width <= box.x + box.width
  expect_shift_apart(tab, "New technology", "thrifty")
}

fn chips(tab: BrowserTab, name: Str) -> Text {
  tab.texts(css("[data-name='{name}'] .arrival > :is(small, b)")).join(" ")
}

// The letter and the turn fit their chip, and the shift is under them, whole and on the card.
fn expect_shift_apart(tab: BrowserTab, name: Str, player: Str) {
  chip = "[data-name='{name}'] [data-player={player}]"
  (box, whole) = (tab.bounding_box(css(chip)), tab.bounding_box(card(name)))
  (letter, turn) = (tab.bounding_box(css("{chip} .letter")), tab.bounding_box(css("{chip} b")))
  shift = tab.bounding_box(css("{chip} .shift"))
  expect box.x <= letter.x and turn.x + turn.width <= box.x + box.width
  expect turn.y + turn.height <= shift.y and shift.y + shift.height <= whole.y + whole.height
  if tab.count(css("{chip} .hourglass")) > 0 {
    expect shift.x + shift.width <= tab.bounding_box(css("{chip} .hourglass")).x
  }
}

test "a shifted turn keeps its letter, and so does one that's lost or gained" {
  set_time_limit(120s)
  tab = open_board()
  tab.click("Edit Pottery")
  enter(tab, "Cost", "60")
  expect chips(tab, "Pottery") == "T 32 +29 R 38 +35 I 15 +12 B 41 +27"
  expect chips(tab, "Compass").ends_with("B – lost")
  expect_shift_apart(tab, "Pottery", "rusher")
  expect_shift_apart(tab, "Compass", "beeliner")
  enter(tab, "Cost", "15")
  expect chips(tab, "Compass").ends_with("B 90 new")
  expect_shift_apart(tab, "Compass", "beeliner")
}

test "the shifts that a drag shows don't move or resize a card" {
  tab = open_board()
  parts = [card("Universities"), css("[data-name=Universities] .arrivals")]
  settled = parts.map(part => tab.bounding_box(part))
  hold_over(tab, "Banking", "Philosophy")
  expect tab.count(css("[data-name=Universities] .shift")) > 0
  expect parts.map(part => tab.bounding_box(part)) == settled
}

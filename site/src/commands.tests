import test_tabs { css, open_tab, role }
import ./helpers { column, enter, open_board }

with test_tabs

test "the keys undo, redo, play and explain" {
  tab = open_tab("/")
  tab.click("Edit Pottery")
  tab.click("Delete")
  tab.press("ctrl+z")
  expect column(tab, "Ancient").has("Pottery")
  tab.press("ctrl+shift+z")
  expect not column(tab, "Ancient").has("Pottery")
  tab.press("p")
  expect tab.is_visible("Pause")
  tab.press("?")
  tab.click("Back to the board")
  expect tab.count(css("dialog")) == 0
}

test "a letter that's typed in a field isn't a shortcut" {
  tab = open_tab("/")
  tab.press_in("Campaign title", "p")
  expect tab.is_visible("Play")
}

test "Escape closes the list of prerequisites first, and then the card" {
  tab = open_tab("/")
  tab.click("Edit Mining")
  tab.type("Prerequisites", "sail")
  expect tab.is_visible(role(:option, "Sailing"))
  tab.press("escape")
  expect not tab.is_visible(role(:option, "Sailing")) and tab.count(css(".inspector")) == 1
  tab.press_in("Cost", "escape")
  expect tab.count(css(".inspector")) == 0
}

test "Ctrl+Z takes back a new era, and not the gate that was entered before it" {
  tab = open_board()
  gate = "Discoveries that open Medieval"
  enter(tab, gate, "9")
  tab.click("Add an era")
  tab.press("ctrl+z")
  expect tab.count(css(".era")) == 5 and tab.value(gate) == "9"
  tab.click(css("h1"))
  expect tab.value(gate) == "9"
  tab.press("ctrl+z")
  expect tab.value(gate) == "7"
  tab.press("ctrl+shift+z")
  expect tab.value(gate) == "9"
  tab.reload()
  expect tab.count(css(".era")) == 5 and tab.value(gate) == "9"
}

test "Ctrl+Z takes back a new prerequisite, and then typing, and neither touches another field" {
  tab = open_board()
  tab.click("Edit Steel")
  enter(tab, "Cost", "250")
  tab.type("Prerequisites", "sail")
  tab.click(role(:option, "Sailing"))
  tab.press("ctrl+z")
  expect tab.count(css(".chip")) == 1 and tab.has_text(css(".chip"), "Iron Working")
  expect tab.value("Cost") == "250"
  enter(tab, "Income bonus", "3")
  tab.type("Cost", "7")
  tab.press("ctrl+z")
  expect tab.value("Cost") == "250" and tab.value("Income bonus") == "3"
}

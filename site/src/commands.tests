import test_tabs { css, open_tab, role }
import ./helpers { column }

with test_tabs

test "the keys undo, redo, play and explain" {
  tab = open_tab("/")
  tab.click("Edit Pottery")
  tab.click("Delete")
  tab.press("ctrl+z")
  expect column(tab, "Ancient").has("Pottery")
  tab.press("ctrl+shift+z")
  expect not column(tab, "Ancient").has("Pottery")
  tab.press("p")
  expect tab.is_visible("Pause")
  tab.press("?")
  tab.click("Back to the board")
  expect tab.count(css("dialog")) == 0
}

test "a letter that's typed in a field isn't a shortcut" {
  tab = open_tab("/")
  tab.press_in("Campaign title", "p")
  expect tab.is_visible("Play")
}

test "Escape closes the list of prerequisites first, and then the card" {
  tab = open_tab("/")
  tab.click("Edit Mining")
  tab.type("Prerequisites", "sail")
  expect tab.is_visible(role(:option, "Sailing"))
  tab.press("escape")
  expect not tab.is_visible(role(:option, "Sailing")) and tab.count(css(".inspector")) == 1
  tab.press_in("Cost", "escape")
  expect tab.count(css(".inspector")) == 0
}

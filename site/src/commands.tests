import test_tabs { BrowserTab, css, open_tab, role }
import ./helpers { column, enter, open_board, open_file, saved }
import ./rules/test_boards { pair }

with test_tabs

test "the keys undo, redo, play and explain" {
  tab = open_tab("/")
  tab.click("Edit Pottery")
  tab.click("Delete")
  tab.press("ctrl+z")
  expect column(tab, "Ancient").has("Pottery")
  tab.press("ctrl+shift+z")
  expect not column(tab, "Ancient").has("Pottery")
  tab.press("p")
  expect tab.is_visible("Pause")
  tab.press("?")
  tab.click("Back to the board")
  expect tab.count(css("dialog")) == 0
}

test "a letter that's typed in a field isn't a shortcut" {
  tab = open_tab("/")
  tab.press_in("Campaign title", "p")
  expect tab.is_visible("Play")
}

test "Escape closes the list of prerequisites first, and then the card" {
  tab = open_tab("/")
  tab.click("Edit Mining")
  tab.type("Prerequisites", "sail")
  expect tab.is_visible(role(:option, "Sailing"))
  tab.press("escape")
  expect not tab.is_visible(role(:option, "Sailing")) and tab.count(css(".inspector")) == 1
  tab.press_in("Cost", "escape")
  expect tab.count(css(".inspector")) == 0
}

test "Ctrl+Z takes back a new era, and not the gate that was entered before it" {
  tab = open_board()
  gate = "Discoveries that open Medieval"
  enter(tab, gate, "9")
  tab.click("Add an era")
  tab.press("ctrl+z")
  expect tab.count(css(".era")) == 5 and tab.value(gate) == "9"
  tab.click(css("h1"))
  expect tab.value(gate) == "9"
  tab.press("ctrl+z")
  expect tab.value(gate) == "7"
  tab.press("ctrl+shift+z")
  expect tab.value(gate) == "9"
  tab.reload()
  expect tab.count(css(".era")) == 5 and tab.value(gate) == "9"
}

test "Ctrl+Z takes back a new prerequisite, and then typing, and neither touches another field" {
  tab = open_board()
  tab.click("Edit Steel")
  enter(tab, "Cost", "250")
  tab.type("Prerequisites", "sail")
  tab.click(role(:option, "Sailing"))
  tab.press("ctrl+z")
  expect tab.count(css(".chip")) == 1 and tab.has_text(css(".chip"), "Iron Working")
  expect tab.value("Cost") == "250"
  enter(tab, "Income bonus", "3")
  tab.type("Cost", "7")
  tab.press("ctrl+z")
  expect tab.value("Cost") == "250" and tab.value("Income bonus") == "3"
}

// A small board, and the label of every field to type in, with or without an open card.
fn open_fields(is_card_open: Bool) -> (BrowserTab, List<Text>) {
  tab = open_board()
  open_file(tab, pair)
  var fields: List<Text> = ["Campaign title", "Name of era 1", "Name of era 2", css(".gate input")]
  if is_card_open {
    tab.click("Edit Steam")
    fields += ["Name", "Cost", "Income bonus", "Prerequisites"]
  } else {
    fields += ["Turns", "Base income", "Long wait"]
  }

  expect tab.count(css("input:not([type=checkbox], [type=range], [type=file])")) == fields.size
  (tab, fields)
}

test "the keys go back and forth through the edits in order, whichever field has the focus" {
  set_time_limit(120s)
  (tab, fields) = open_fields(each(false, true))
  var boards = List<Text?>()
  for field in fields.filter(label => label != "Prerequisites") {
    boards.push(saved(tab))
    enter(tab, field, "42")
  }

  boards.push(saved(tab))
  for at in reverse 1..boards.size {
    for field in fields {
      for (keys, board) in [("ctrl+z", at - 1), ("ctrl+shift+z", at)] {
        tab.press_in(field, keys)
        expect saved(tab) == boards[board]
      }
    }

    tab.press("ctrl+z")
  }

  // No field is left with a value that would be entered on leaving it.
  tab.click(css("h1"))
  expect saved(tab) == boards[0] and fields.all(field => tab.value(field) != "42")
}

test "in any field that holds typing, the keys change that typing and nothing else" {
  set_time_limit(120s)
  (tab, fields) = open_fields(each(false, true))
  enter(tab, "Campaign title", "To undo")
  enter(tab, "Name of era 1", "To redo")
  tab.click("Undo")
  (board, values) = (saved(tab), fields.map(field => tab.value(field)))
  for field in fields {
    // A number's field can hold "-", though it then has no value.
    for typed in ["42", "-"] {
      tab.type(field, typed)
      tab.press("ctrl+shift+z")
      expect saved(tab) == board
      tab.press("ctrl+z")
      expect fields.map(other => tab.value(other)) == values
      tab.click(css("h1"))
      expect saved(tab) == board and tab.is_enabled("Redo")
    }

    // Once the typing has gone, it's the latest edit's turn.
    tab.type(field, "42")
    for _ in 0..2 { tab.press("ctrl+z") }
    expect tab.value("Campaign title") == "Pair"
    tab.press("ctrl+shift+z")
    expect saved(tab) == board and fields.map(other => tab.value(other)) == values
  }
}

test "the keys undo and redo from a menu or a dialog too" {
  tab = open_board()
  enter(tab, "Turns", "70")
  tab.click("Add an era")
  tab.click(each("Boards", "How it works", "Thrifty's ledger"))
  tab.press("ctrl+z")
  expect tab.count(css(".era")) == 5 and saved(tab) is some(text) and text.contains(`"turns":70`)
  tab.press("ctrl+shift+z")
  expect tab.count(css(".era")) == 6
}

test "a value isn't taken for typing just because its field spells it another way" {
  tab = open_board()
  open_file(tab, pair.replace("Early", `Ear\nly`))
  before = saved(tab)
  enter(tab, "Turns", "030")
  tab.press_in(each("Turns", "Name of era 1"), "ctrl+z")
  tab.click(css("h1"))
  expect saved(tab) == before and tab.value("Turns") == "20"
}

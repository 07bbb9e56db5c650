import test_tabs { open_tab, role }
import ./helpers { column, open_board }
import ./rules/worth { Verdict }

test "Help explains worth and each verdict, and what weighing leaves out" with test_tabs {
  tab = open_tab("/")
  tab.click("How it works")
  expect Verdict.all.all(verdict => tab.has_text(role(:dialog), "{verdict.label}:"))
  for words in ["its worth is", "Only research points", "only these games", "deleting two"] {
    expect tab.has_text(role(:dialog), words)
  }
}

test "Help explains the arrows that move an era" with test_tabs {
  tab = open_tab("/")
  tab.click("How it works")
  for words in ["Move earlier and Move later", "stay with the columns", "can't be swapped"] {
    expect tab.has_text(role(:dialog), words)
  }
}

test "Help says that a click on a handle picks a card up, and it does" with test_tabs {
  tab = open_board()
  tab.click("Move Compass")
  tab.click("Edit Pottery")
  expect column(tab, "Ancient").has("Compass")
  tab.click("How it works")
  expect tab.has_text(role(:dialog), "handle picks it up, and the next click on a card drops it")
}

import test_tabs { css, open_blank_tab, open_tab }
import ./helpers { enter }
import ./rules/design_file

with test_tabs

// A test can't kill the browser. This is the one area whose saves outlast that.
test "an edit is saved where a crash can't take it" {
  tab = open_tab("/")
  enter(tab, "Campaign title", "Mine")
  expect tab.stored(:unsent, "design") is some(text) and text.contains("Mine")
}

test "a board that an earlier version saved is opened, and can be edited" {
  tab = open_blank_tab()
  tab.store(:local, "design", design_file.write(Sample.far_shore.design()))
  tab.visit("/")
  expect tab.value("Campaign title") == "The Far Shore"
  enter(tab, "Turns", "70")
  tab.reload()
  expect tab.value("Campaign title") == "The Far Shore" and tab.value("Turns") == "70"
}

test "if an earlier version's board can't be read, the page says so until another is saved" {
  tab = open_blank_tab()
  tab.store(:local, "design", "Half a board")
  tab.visit("/")
  expect tab.has_text(css(".impact"), "couldn't be read")
  enter(tab, "Turns", "70")
  tab.reload()
  expect not tab.has_text(css(".impact"), "couldn't be read")
  expect tab.stored(:local, "design") == "Half a board"
}

test "Undo in a tab that couldn't save doesn't erase what another has saved since" {
  tab = open_tab("/")
  tab.set_storage_full(true)
  enter(tab, "Campaign title", "Unsaved")
  tab.set_storage_full(false)
  other = open_tab("/")
  enter(other, "Campaign title", "Theirs")
  tab.click("Undo")
  other.reload()
  expect other.value("Campaign title") == "Theirs"
}

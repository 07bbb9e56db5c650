import test_tabs { open_tab }
import ./helpers { enter }

with test_tabs

// A test can't kill the browser. This is the one area whose saves outlast that.
test "an edit is saved where a crash can't take it" {
  tab = open_tab("/")
  enter(tab, "Campaign title", "Mine")
  expect tab.stored(:unsent, "design") is some(text) and text.contains("Mine")
}

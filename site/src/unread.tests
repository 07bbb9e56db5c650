import test_tabs { BrowserTab, TabStorageArea, css, open_tab }
import ./helpers { enter, start_from }

with test_tabs

// What the offer under Boards downloads, if there is one.
fn offered(tab: BrowserTab) -> Text? {
  tab.click("Boards")
  expect tab.is_visible("Download this board")
  if not tab.is_visible("Download the unreadable board") {
    tab.press("escape")
    return none
  }

  tab.click("Download the unreadable board")
  tab.downloads().last()?.text()
}

fn discard(tab: BrowserTab, answer: Str) {
  tab.click("Boards")
  tab.click("Discard the unreadable board")
  tab.click(answer)
}

// The first version of the page saved in :local.
fn open_with(area: TabStorageArea, key: Str, text: Str) -> BrowserTab {
  tab = open_tab("/")
  tab.store(area, key, text)
  tab.reload()
  tab
}

test "a saved board that can't be read can be downloaded, until it's discarded" {
  set_time_limit(120s)
  tab = open_with(each(TabStorageArea.unsent, TabStorageArea.local), "design", "Half a board")
  expect tab.has_text(css(".impact"), "couldn't be read")
  tab.click("Download its text")
  expect tab.downloads().map(file => file.text()) == ["Half a board"]
  enter(tab, "Turns", "70")
  tab.reload()
  start_from(tab, "An empty board")
  tab.click("Replace")
  expect offered(tab) == "Half a board"
  discard(tab, "Cancel")
  expect offered(tab) == "Half a board"
  discard(tab, "Discard")
  expect offered(tab) is none and tab.value("Campaign title") == "Untitled campaign"
  tab.reload()
  expect offered(tab) is none and tab.value("Campaign title") == "Untitled campaign"
}

test "a browser that never had such a text shows no offer" {
  tab = open_tab("/")
  expect offered(tab) is none and not tab.is_visible("Download its text")
  enter(tab, "Turns", "70")
  expect offered(tab) is none
}

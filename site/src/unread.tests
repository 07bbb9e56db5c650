import test_tabs { BrowserTab, TabStorageArea, css, open_tab }
import ./helpers { enter, start_from }
import ./rules/helpers as files { Few, pair }

with test_tabs

// What the offer under Boards downloads, if there is one.
fn offered(tab: BrowserTab) -> Text? {
  tab.click("Boards")
  expect tab.is_visible("Download this board")
  if not tab.is_visible("Download the unreadable board") {
    tab.press("escape")
    return none
  }

  tab.click("Download the unreadable board")
  tab.downloads().last()?.text()
}

fn discard(tab: BrowserTab, answer: Str) {
  tab.click("Boards")
  tab.click("Discard the unreadable board")
  tab.click(answer)
}

// The first version of the page saved in :local.
fn open_with(area: TabStorageArea, key: Str, text: Str) -> BrowserTab {
  tab = open_tab("/")
  tab.store(area, key, text)
  tab.reload()
  tab
}

test "a saved board that can't be read can be downloaded, until it's discarded" {
  set_time_limit(120s)
  tab = open_with(each(TabStorageArea.unsent, TabStorageArea.local), "design", "Half a board")
  expect tab.has_text(css(".impact"), "couldn't be read")
  tab.click("Download its text")
  expect tab.downloads().map(file => file.text()) == ["Half a board"]
  enter(tab, "Turns", "70")
  tab.reload()
  start_from(tab, "An empty board")
  tab.click("Replace")
  expect offered(tab) == "Half a board"
  discard(tab, "Cancel")
  expect offered(tab) == "Half a board"
  discard(tab, "Discard")
  expect offered(tab) is none and tab.value("Campaign title") == "Untitled campaign"
  tab.reload()
  expect offered(tab) is none and tab.value("Campaign title") == "Untitled campaign"
}

test "a browser that never had such a text shows no offer" {
  tab = open_tab("/")
  expect offered(tab) is none and not tab.is_visible("Download its text")
  enter(tab, "Turns", "70")
  expect offered(tab) is none
}

// The last is JSON, but its card needs one that isn't there.
const damaged: List<Text> = ["Half a board", "", "\u{feff} 🔥\r\n", pair.replace("[1]", "[99]")]

type Step =
  | damage(text: Few, is_heard: Bool)
  | edit_board
  | edit_in_another_tab
  | edit_with_full_storage
  | undo
  | start_over
  | reload
  | discard

// Returns the text that should be on offer afterward.
fn perform(tab: BrowserTab, step: Step, number: Int, take latest: Text?) -> Text? {
  match step {
    :damage(text, is_heard) => {
      tab.store(:unsent, "design", damaged[text], is_heard: is_heard)
      return damaged[text]
    }
    :edit_board => enter(tab, "Turns", "{30 + number}")
    :edit_in_another_tab => {
      other = open_tab("/")
      enter(other, "Turns", "{30 + number}")
      other.close()
    }
    :edit_with_full_storage => {
      tab.set_storage_full(true)
      enter(tab, "Turns", "{30 + number}")
      tab.set_storage_full(false)
    }
    :undo => tab.press_in("Play", "ctrl+z")
    :start_over => {
      start_from(tab, "An empty board")
      if tab.is_visible("Replace") { tab.click("Replace") }
    }
    :reload => tab.reload()
    :discard => if latest is not none {
      shown = (tab.value("Campaign title"), tab.value("Turns"))
      discard(tab, "Discard")
      expect (tab.value("Campaign title"), tab.value("Turns")) == shown
      return none
    }
  }

  latest
}

fn follow(steps: [Step]) {
  // An earlier version's small board stands in for the damaged one, which keeps this quick.
  tab = open_with(:local, "design", pair)
  var latest: Text? = none
  for number, step in steps {
    latest = perform(tab, step, number, latest)
    expect offered(tab) == latest
  }
}

test "whatever is done, the latest unreadable text is on offer until it's discarded" (
  first: Few,
  steps: [Step; 6],
) {
  set_time_limit(120s)
  follow([Step.damage(first, true)] + steps)
}

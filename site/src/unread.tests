import random
import test_tabs { BrowserTab, TabStorageArea, css, open_tab, wait }
import ./helpers { enter, start_from }
import ./rules/test_boards { pair }

with test_tabs

// What the offer under Boards downloads, if there is one.
fn offered(tab: BrowserTab) -> Text? {
  tab.click("Boards")
  expect tab.is_visible("Download this board")
  if not tab.is_visible("Download the unreadable board") {
    tab.press("escape")
    return none
  }

  earlier = tab.downloads().size
  tab.click("Download the unreadable board")

  // A browser begins only ten downloads in 1.2 seconds.
  if tab.downloads().size == earlier { wait(2s) }
  tab.downloads()[earlier].text()
}

fn discard(tab: BrowserTab, answer: Str) {
  tab.click("Boards")
  tab.click("Discard the unreadable board")
  tab.click(answer)
}

// The first version of the page saved in :local.
fn open_with(area: TabStorageArea, key: Str, text: Str) -> BrowserTab {
  tab = open_tab("/")
  tab.store(area, key, text)
  tab.reload()
  tab
}

test "a saved board that can't be read can be downloaded, until it's discarded" {
  set_time_limit(120s)
  tab = open_with(each(TabStorageArea.unsent, TabStorageArea.local), "design", "Half a board")
  expect tab.has_text(css(".impact"), "couldn't be read")
  tab.click("Download its text")
  expect tab.downloads().map(file => file.text()) == ["Half a board"]
  enter(tab, "Turns", "70")
  tab.reload()
  start_from(tab, "An empty board")
  tab.click("Replace")
  expect offered(tab) == "Half a board"
  discard(tab, "Cancel")
  expect offered(tab) == "Half a board"
  discard(tab, "Discard")
  expect offered(tab) is none and tab.value("Campaign title") == "Untitled campaign"
  tab.reload()
  expect offered(tab) is none and tab.value("Campaign title") == "Untitled campaign"
}

test "a browser that never had such a text shows no offer" {
  tab = open_tab("/")
  expect offered(tab) is none and not tab.is_visible("Download its text")
  enter(tab, "Turns", "70")
  expect offered(tab) is none
}

// The last is JSON, but its card needs one that isn't there.
const damaged: List<Text> = ["Half a board", "", "\u{feff} 🔥\r\n", pair.replace("[1]", "[99]")]

type Step =
  | damage
  | damage_unheard
  | edit_board
  | edit_in_another_tab
  | edit_with_full_storage
  | undo
  | start_over
  | reload
  | discard

// Returns the text that should be on offer afterward.
fn perform(tab: BrowserTab, step: Step, number: Int, text: Str, take latest: Text?) -> Text? {
  match step {
    :damage | :damage_unheard => {
      tab.store(:unsent, "design", text, is_heard: step == :damage)
      return text
    }
    :edit_board => enter(tab, "Turns", "{30 + number}")
    :edit_in_another_tab => {
      other = open_tab("/")
      enter(other, "Turns", "{30 + number}")
      other.close()
    }
    :edit_with_full_storage => {
      tab.set_storage_full(true)
      enter(tab, "Turns", "{30 + number}")
      tab.set_storage_full(false)
    }
    :undo => tab.press_in("Play", "ctrl+z")
    :start_over => {
      start_from(tab, "An empty board")
      if tab.is_visible("Replace") { tab.click("Replace") }
    }
    :reload => tab.reload()
    :discard => if latest is not none {
      shown = (tab.value("Campaign title"), tab.value("Turns"))
      discard(tab, "Discard")
      expect (tab.value("Campaign title"), tab.value("Turns")) == shown
      return none
    }
  }

  latest
}

test "whatever is done, the latest unreadable text is on offer until it's discarded" {
  set_time_limit(120s)
  var dice = random.new(each(0..12))
  var steps: List<Step> = Step.all[..] + Step.all
  var latest: Text? = none
  dice.shuffle(edit steps)

  // An earlier version's small board stands in for the damaged one, which keeps this quick.
  tab = open_with(:local, "design", pair)
  for number, step in steps {
    latest = perform(tab, step, number, damaged[dice.below(damaged.size)], latest)
    expect offered(tab) == latest
  }
}

test "a text that comes back is the latest again, and the tenth comes after the ninth" {
  set_time_limit(120s)
  tab = open_with(:local, "design", pair)
  for number, text in ["1", "2", "1", "3", "4", "5", "6", "7", "8", "9", "10", "2"] {
    tab.store(:unsent, "design", text, is_heard: number % 2 == 1)
    enter(tab, "Turns", "{30 + number}")
    expect offered(tab) == text
  }
}

test "a text that couldn't be copied doesn't later pass for the latest" {
  tab = open_with(:unsent, "design", "Older")
  tab.set_storage_full(true)
  enter(tab, "Turns", "70")
  tab.set_storage_full(false)
  tab.store(:unsent, "design", "Newer")
  enter(open_tab("/"), "Turns", "71")
  enter(tab, "Turns", "72")
  expect offered(tab) == "Newer"
}

test "a discarded text isn't brought back by a tab that had failed to copy it" {
  tab = open_with(:unsent, "design", "Half a board")
  tab.set_storage_full(true)
  enter(tab, "Turns", "70")
  tab.set_storage_full(false)
  discard(open_tab("/"), "Discard")
  enter(tab, "Turns", "72")
  expect offered(tab) is none
}

test "a text that an earlier version set aside is offered, until there's a later one" {
  tab = open_with(each(TabStorageArea.unsent, TabStorageArea.local), "design.unread", "Old")
  expect offered(tab) == "Old" and not tab.is_visible("Download its text")
  tab.store(:unsent, "design", "New")
  expect offered(tab) == "New"
  discard(tab, "Discard")
  expect offered(tab) is none and not tab.has_text(css(".impact"), "couldn't be read")
}

test "discarding a text that kept edits from being saved keeps those edits, and their Undo" {
  tab = open_with(each(TabStorageArea.unsent, TabStorageArea.local), "design", "Half a board")
  tab.set_storage_full(true)
  enter(tab, "Turns", "70")
  expect offered(tab) == "Half a board"
  discard(tab, "Discard")
  expect offered(tab) is none and tab.value("Turns") == "70" and not tab.is_disabled("Undo")
}

test "discarding spares what another tab saves while the question is open" {
  tab = open_with(:unsent, "design", "Half a board")
  tab.click("Boards")
  tab.click("Discard the unreadable board")
  other = open_tab("/")
  enter(other, "Campaign title", "Theirs")
  is_damaged_again = each(false, true)
  if is_damaged_again { other.store(:unsent, "design", "Newer") }
  tab.click("Discard")
  tab.reload()
  if is_damaged_again {
    expect offered(tab) == "Newer"
  } else {
    expect offered(tab) is none and tab.value("Campaign title") == "Theirs"
  }
}

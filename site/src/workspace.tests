import test_tabs { BrowserTab, TabStorageArea, css, open_blank_tab, open_tab }
import ./helpers { enter, open_file, saved, start_from, turns_on }
import ./rules/design_file
import ./rules/test_boards { pair, pair_and }
import ./samples/samples { Sample }

with test_tabs

// A test can't kill the browser. This is the one area whose saves outlast that.
test "an edit is saved where a crash can't take it" {
  tab = open_tab("/")
  enter(tab, "Campaign title", "Mine")
  expect saved(tab) is some(text) and text.contains("Mine")
}

test "a board that an earlier version saved is opened, and can be edited" {
  tab = open_blank_tab()
  tab.store(:local, "design", design_file.write(Sample.far_shore.design()))
  tab.visit("/")
  expect tab.value("Campaign title") == "The Far Shore"
  enter(tab, "Turns", "70")
  tab.reload()
  expect tab.value("Campaign title") == "The Far Shore" and tab.value("Turns") == "70"
}

test "if an earlier version's board can't be read, the page says so until another is saved" {
  tab = open_blank_tab()
  tab.store(:local, "design", "Half a board")
  tab.visit("/")
  expect tab.has_text(css(".impact"), "couldn't be read")
  enter(tab, "Turns", "70")
  tab.reload()
  expect not tab.has_text(css(".impact"), "couldn't be read")
  expect tab.stored(:local, "design") == "Half a board"
}

test "Undo in a tab that couldn't save doesn't erase what another has saved since" {
  tab = open_tab("/")
  tab.set_storage_full(true)
  enter(tab, "Campaign title", "Unsaved")
  tab.set_storage_full(false)
  other = open_tab("/")
  enter(other, "Campaign title", "Theirs")
  tab.click("Undo")
  other.reload()
  expect other.value("Campaign title") == "Theirs"
}

test "a board still opens after a tab has starred a card that another had deleted" {
  tab = open_tab("/")
  open_file(tab, pair)
  tab.click("Edit Writing")
  tab.store(:unsent, "design", pair.replace(`"id": 2`, `"id": 4`), is_heard: false)
  tab.click("Beeline for this")
  expect saved(tab) is some(text) and not text.contains("goal")
  tab.reload()
  expect turns_on(tab, "Writing") == "6 6 6 6"
  tab.click("Boards")
  tab.click("Download this board")
  other = open_tab("/", browser: "laptop")
  open_file(other, tab.downloads()[0].text())
  expect turns_on(other, "Writing") == "6 6 6 6"
}

test "a board that an earlier version saved with a goal that's no card still opens" {
  tab = open_tab("/")
  tab.store(each(TabStorageArea.unsent, TabStorageArea.local), "design", pair_and(`"goal": 99`))
  tab.reload()
  expect turns_on(tab, "Writing") == "6 6 6 6" and not tab.is_visible("Download its text")
}

// Each way in which the page saves.
type Step = edit_board | undo | redo | start_over

fn perform(tab: BrowserTab, step: Step) {
  match step {
    :edit_board => enter(tab, "Base income", "7")
    :undo => tab.press_in("Play", "ctrl+z")
    :redo => tab.press_in("Play", "ctrl+shift+z")
    :start_over => {
      start_from(tab, "An empty board")
      if tab.is_visible("Cancel") { tab.click("Cancel") }
    }
  }
}

test "a tab that has missed another's save never erases it without asking" {
  set_time_limit(120s)
  (step, could_save) = (each(Step.all), each(true, false))

  // It shows an untouched sample, with a step to undo and one to redo.
  tab = open_tab("/")
  tab.set_storage_full(not could_save)
  start_from(tab, "The Far Shore, with a locked era")
  enter(tab, "Turns", "70")
  tab.click("Undo")
  tab.set_storage_full(false)

  theirs = design_file.write(Design { ..Sample.five_ages.design(), title: "Theirs" })
  tab.store(:unsent, "design", theirs, is_heard: not could_save)
  perform(tab, step)
  tab.reload()
  expect tab.value("Campaign title") == "Theirs"
}

test "a replaced board can still be brought back after a long run of edits" {
  set_time_limit(120s)
  tab = open_tab("/")
  enter(tab, "Campaign title", "Mine")
  start_from(tab, "An empty board")
  tab.click("Replace")
  for turns in 101..=310 { enter(tab, "Turns", "{turns}") }
  tab.focus("Play")
  for _ in 0..211 { tab.press("ctrl+z") }
  expect tab.value("Campaign title") == "Mine"
}

test "the browser asks before leaving, just while there's work that couldn't be saved" {
  tab = open_tab("/")
  tab.set_storage_full(true)
  enter(tab, "Campaign title", "Unsaved")
  tab.set_storage_full(false)
  enter(tab, "Campaign title", "Saved after all")
  tab.reload()
  expect tab.browser_messages().is_empty()
  tab.set_storage_full(true)
  enter(tab, "Campaign title", "Unsaved")
  tab.reload()
  expect tab.browser_messages() == ["Leave site?"]
}

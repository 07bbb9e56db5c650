import test_tabs { BrowserTab, css, open_tab, wait }
import ./helpers { column, enter, open_file, start_from, turns_on }
import ./rules/test_boards { pair, pair_and }

with test_tabs

test "a downloaded board opens in another browser, and plays the same" {
  tab = open_tab("/")
  tab.click("Edit Pottery")
  enter(tab, "Cost", "9")
  tab.click("Boards")
  tab.click("Download this board")
  file = tab.downloads()[0]
  expect file.name == "Five Ages.json"
  other = open_tab("/", browser: "laptop")
  open_file(other, file.text())
  expect turns_on(other, "Pottery").starts_with("2 ")
  expect other.texts(css(".arrival b")) == tab.texts(css(".arrival b"))
}

test "a file that isn't a board is refused, and nothing changes" {
  tab = open_tab("/")
  open_file(tab, `{"title": "Half a board"}`)
  expect tab.has_text(css(".toast"), "That file wasn't opened.") and tab.is_disabled("Undo")
}

test "a file that isn't UTF-8 is refused, and nothing changes" {
  tab = open_tab("/")
  open_file(tab, [0xff, 0xfe, 0x7b, 0x00, 0x7d, 0x00])
  expect tab.is_visible("That file wasn't opened. It isn't text in UTF-8.")
  expect tab.is_disabled("Undo")
}

test "a file that's written by hand opens, with a null goal or without" {
  tab = open_tab("/")
  open_file(tab, each(pair, pair_and(`"goal": null`)))
  expect ["Pottery", "Writing", "Steam"].map(name => turns_on(tab, name))
    == ["4 4 4 4", "6 6 6 6", "7 7 7 7"]
}

test "a file with a misspelt field, or a goal that's no card, is refused" {
  tab = open_tab("/")
  open_file(
    tab,
    each(
      pair.replace("needs", "prerequisites"),
      pair.replace("opens_at", "opensAt"),
      pair_and(`"gaol": 3`),
      pair_and(`"goal": 99`),
    ),
  )
  expect tab.value("Campaign title") == "Five Ages" and tab.is_disabled("Undo")
  expect tab.count(css(".toast")) == 1
}

fn refusals(tab: BrowserTab) -> Text { tab.texts(css(".toast")).join("") }

test "a refusal says what to correct" {
  set_time_limit(120s)
  (file, named) = each(
    (pair.replace("needs", "prerequisites"), "Writing|prerequisites|id|name|era|cost|bonus|needs"),
    (pair.replace("opens_at", "opensAt"), "Late|opensAt|name|opens_at"),
    (pair_and(`"gaol": 3`), "gaol|title|income|turns|long_wait|goal|eras|technologies"),
    (pair_and(`"goal": 99`), "goal|99"),
    (pair.replace("[1]", "[99]"), "Writing|needs|99"),
    (pair.replace(`"era": 1`, `"era": 2`), "Steam|era|2"),
    (pair.replace(`"id": 3`, `"id": 1`), "Pottery|Steam|id|1"),
    (pair.replace(`"cost": 5`, `"cost": 0`), "Steam|cost|from 1 to 999,999"),
    (pair.replace(`"name": "Steam", `, ""), "Card 3|name"),
    ("[1, 2]", "The board is a list, but must be an object"),
    (pair.replace(`"cost": 5`, `"cost": 5, "cost": 6`), "Steam|cost|more than once"),
    ("", "The file is empty."),
  )

  tab = open_tab("/")
  open_file(tab, file)
  expect named.split('|').list().filter(word => not refusals(tab).contains(word)) == []
  expect tab.value("Campaign title") == "Five Ages" and tab.is_disabled("Undo")
}

test "a refusal stays until it's dismissed or another file is opened" {
  tab = open_tab("/")
  open_file(tab, pair.replace("needs", "prerequisites"))
  wait(1m)
  expect refusals(tab).contains("prerequisites")
  open_file(tab, pair_and(`"gaol": 3`))
  expect refusals(tab).contains("gaol") and tab.count(css(".toast")) == 1
  if each(true, false) { tab.click("Dismiss") } else { open_file(tab, pair) }
  expect tab.count(css(".toast")) == 0
}

test "a refusal leads back to the menu, where the corrected file can be opened" {
  tab = open_tab("/")
  open_file(tab, pair.replace("needs", "prerequisites"))
  tab.click("Try again")
  tab.add_file("board.json", "application/json", pair.bytes)
  tab.type(css("input[type=file]"), "board.json")
  expect tab.value("Campaign title") == "Pair"
}

test "a refusal fits a phone, however long the names in it" {
  tab = open_tab("/")
  tab.resize(360, 740)
  long = "W".repeat(5000)
  open_file(tab, pair.replace("Writing", long).replace("needs", long))
  wait(1s)
  expect not tab.overflows_horizontally(css(".toast")) and tab.bounding_box(css(".toast")).y > 0.0
}

test "starting over closes the open card and can be undone" {
  tab = open_tab("/")
  tab.click("Edit Pottery")
  tab.type("Turn", "5")
  start_from(tab, "The Far Shore, with a locked era")

  // It opens at 14, and there are 5, 3 and 4 cards before it.
  expect tab.texts(css(".trouble.locked")) == ["2 discoveries missing"]
  expect tab.count(css(".inspector")) == 0 and tab.value("Turn") == "60"
  tab.click("Undo")
  expect column(tab, "Ancient").size == 6
}

test "an empty board says what to do, and its first card is played" {
  tab = open_tab("/")
  start_from(tab, "An empty board")
  expect tab.is_visible("There's nothing to research yet. Add a technology to an era.")
  tab.click("Add a technology to First era")
  expect turns_on(tab, "New technology") == "4 4 4 4"
  tab.click("Close card")
  expect tab.is_visible("Thrifty has nothing to research for the last 56 turns")
}

test "when the browser can't save, the work can still be downloaded" {
  tab = open_tab("/")
  tab.set_storage_full(true)
  enter(tab, "Campaign title", "Unsaved")
  enter(tab, "Name of era 1", "Dawn")
  tab.click("Boards")
  tab.click("Download this board")
  file = tab.downloads()[0]
  expect file.name == "Unsaved.json" and file.text().contains("Dawn")
}

test "a board with work in it is replaced only after asking" {
  tab = open_tab("/")
  enter(tab, "Campaign title", "Mine")
  start_from(tab, "An empty board")
  expect tab.is_visible("Replace Mine with Untitled campaign?")
  tab.click("Cancel")
  expect tab.value("Campaign title") == "Mine"
  start_from(tab, "An empty board")
  tab.click("Replace")
  expect tab.count(css(".tech")) == 0
}

// The proof that a board reads back takes the browser's JSON parser on trust.
test "a file with odd names and extreme ids can be edited, and survives a reload" {
  tab = open_tab("/")
  open_file(tab, """
    \{"title": "Odd", "income": 9999, "turns": 3, "long_wait": 1, "goal": -9223372036854775808,
     "eras": [\{"name": "Only"}],
     "technologies": [
       \{"id": 9223372036854775807, "name": "\\"\\\\<b>\\ud83d\\udd25", "era": 0, "cost": 1, "bonus": 0,
        "needs": [9223372036854775806, 9223372036854775806]},
       \{"id": 9223372036854775806, "name": "Twin", "era": 0, "cost": 1, "bonus": 0},
       \{"id": -9223372036854775808, "name": "Last", "era": 0, "cost": 2, "bonus": 0}]}
    """)
  tab.click("Edit Last")
  enter(tab, "Cost", "3")
  tab.reload()
  expect column(tab, "Only") == [`"\<b>🔥`, "Twin", "Last"]
  expect turns_on(tab, "Twin") == "1 1 1 2" and turns_on(tab, "Last") == "3 3 3 1"
}

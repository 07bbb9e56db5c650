import test_tabs { BrowserTab, css, open_tab, role, wait }
import ./helpers { enter }

with test_tabs

fn subjects_and_details(tab: BrowserTab, kind: Str) -> List<Text> {
  tab.texts(css("[data-kind={kind}] li > *"))
}

test "the sample's findings are listed" {
  tab = open_tab("/")
  expect subjects_and_details(tab, "locked").is_empty()
  expect subjects_and_details(tab, "late") == ["Industrial", "Beeliner ends 1 discovery short."]
  expect subjects_and_details(tab, "skipped") == [
    "Medieval",
    "Skipped by Thrifty, who opened Renaissance without any of its cards.",
    "Renaissance",
    "Skipped by Thrifty, who opened Industrial without any of its cards.",
  ]
  expect subjects_and_details(tab, "long_wait") == [
    "Beeliner waits 17 turns for Steel", "From turn 33 to turn 50.",
    "Beeliner waits 17 turns for Gunpowder", "From turn 59 to turn 76.",
  ]

  // Classical and The Wheel come on turn 10, and the Investor has Renaissance and Universities
  // on 45.
  expect subjects_and_details(tab, "unchosen") == [
    "War Elephants",
    "It was on offer from turn 11, and was passed over.",
    "Alchemy",
    "It was on offer from turn 46, and was passed over.",
    "Railways",
    "Investor was saving for it at the end, 89 points short.",
  ]
}

test "a short campaign ends with a wait in vain, and with cards that were never on offer" {
  tab = open_tab("/")
  enter(tab, "Turns", "45")
  expect subjects_and_details(tab, "long_wait")
    == ["Beeliner saves the last 12 turns for Steel, in vain", "From turn 33 to turn 45."]
  for (name, reason) in [
    ("Electricity", "Its era never opened."),
    ("Gunpowder", "No one had its era and its prerequisites in time."),
  ] {
    expect tab.texts(css("[data-name={name}] .why-unchosen")) == ["Never on offer"]
    tab.click("Edit {name}")
    expect tab.texts(css(".fates .reason")) == ["Nobody, as played. {reason}"]
  }
}

test "each locked era is explained" {
  tab = open_tab("/")
  enter(tab, "Discoveries that open Medieval", "13")
  enter(tab, "Discoveries that open Industrial", "26")
  expect subjects_and_details(tab, "locked") == [
    "Medieval",
    "2 discoveries missing. It opens at 13, and the eras before it hold 11.",
    "Renaissance",
    "2 discoveries missing. It's held up by an earlier era.",
    "Industrial",
    "5 discoveries missing. It opens at 26, and the eras before it hold 21.",
  ]
}

test "a finding opens its card, and closing the card brings the settings back" {
  tab = open_tab("/")
  tab.click(role(:button, "Beeliner waits 17 turns for Steel"))
  expect tab.value("Name") == "Steel"
  expect tab.texts(css(".fates td:has(small)")) == ["Turn 50 −2,249 after a wait of 17"]
  tab.click("Close card")
  expect tab.is_visible("What the players found") and tab.is_visible("The campaign")
}

test "the findings stay under an open card, follow its edits and open another" {
  tab = open_tab("/")
  tab.resize(each(1280, 360), 720)
  tab.click("Edit Pottery")
  expect tab.count(css("[data-kind=long_wait] li")) == 2
  enter(tab, "Cost", "60")
  expect tab.value("Name") == "Pottery"
  waits = tab.texts(css("[data-kind=long_wait] .subject"))
  expect waits.size == 3 and waits[2] == "Beeliner waits 11 turns for Iron Working"
  expect tab.texts(css("[data-kind=unchosen] .subject"))
    == ["War Elephants", "Alchemy", "Steam Engine", "Railways"]
  expect tab.bounding_box(css(".findings")).y > tab.bounding_box("Delete").y

  // The list is below the window, so the panel has to go back to its top.
  tab.click(role(:button, "Steam Engine"))
  wait(1s)
  expect tab.value("Name") == "Steam Engine"
  expect tab.bounding_box(css("#panel")).y < tab.bounding_box("Name").y < 720.0
}

test "a finding's card is scrolled into sight" {
  tab = open_tab("/")
  tab.resize(1000, 760)
  tab.click(role(:button, "Railways"))
  wait(1s)
  name = tab.bounding_box("Edit Railways")
  expect name.x + name.width < tab.bounding_box(css("#panel")).x
}

test "the longest wait is listed first" {
  tab = open_tab("/")
  enter(tab, "Long wait", "10")
  expect tab.texts(css("[data-kind=long_wait] .subject")) == [
    "Beeliner waits 17 turns for Steel",
    "Beeliner waits 17 turns for Gunpowder",
    "Beeliner waits 10 turns for Iron Working",
  ]
}

import test_tabs { BrowserTab, css, open_tab }
import ./helpers { enter, hold_over, open_board, open_file, start_from, turns_on }
import ./rules/design_file
import ./rules/test_boards { mill_and_statue, pair }

with test_tabs

// The verdict, and what needs the card.
fn ruling(tab: BrowserTab) -> List<Text> { tab.texts(css(".ruling, .need")) }

fn as_played(tab: BrowserTab) -> List<Text> { tab.texts(css(".fates tbody tr > :nth-child(2)")) }

fn early(tab: BrowserTab) -> List<Text> { tab.texts(css(".fates tbody tr > :nth-child(3)")) }

test "an open card shows each player's turn and worth, as played and taken early" {
  tab = open_tab("/")
  tab.click("Edit Astronomy")
  expect ruling(tab) == ["Pays if taken early"]
  expect tab.texts(css(".fates b")) == ["Thrifty", "Rusher", "Investor", "Beeliner"]
  expect as_played(tab) == ["Turn 79 −280", "Never", "Turn 71 −53", "Never"]
  expect early(tab) == ["Turn 63 −383", "Turn 64 +27", "Turn 55 −322", "Turn 85 −10"]
}

test "a card that pays also says what needs it, wherever the timeline is wound to" {
  tab = open_tab("/")
  tab.type("Turn", each("90", "2"))
  tab.click("Edit Mining")
  expect ruling(tab) == [
    "Pays",
    "The Beeliner's goal needs it.",
    "Without it, Renaissance would have 1 discovery missing.",
    "Without it, Industrial would have 4 discoveries missing.",
  ]
  expect as_played(tab) == ["Turn 7 +1,541", "Turn 7 +1,488", "Turn 14 +2,935", "Turn 4 −117"]
  expect early(tab) == ["Turn 4 +1,536", "Turn 4 +1,424", "Turn 4 +2,774", "Turn 4 −117"]
}

test "a worth of 0 pays, and the verdict follows an edit and its Undo" {
  tab = open_tab("/")
  open_file(tab, design_file.write(mill_and_statue(7)))
  tab.click("Edit Statue")
  expect ruling(tab) == ["Needed", "It's the Beeliner's goal."]
  expect as_played(tab) + early(tab) == List.filled(8, "Never")
  tab.click("Edit Mill")
  expect ruling(tab) == ["Pays"] and early(tab) == List.filled(4, "Turn 2 0")
  expect as_played(tab) == ["Turn 2 0", "Turn 2 0", "Turn 2 0", "Never"]
  enter(tab, "Income bonus", "1")
  expect ruling(tab) == ["Never worth taking"] and early(tab) == List.filled(4, "Turn 2 −5")
  tab.click("Undo")
  expect ruling(tab) == ["Pays"]
}

test "starring a card changes which are needed" {
  tab = open_tab("/")
  open_file(tab, pair)
  tab.click("Edit Pottery")
  tab.click("Beeline for this")
  expect ruling(tab)
    == ["Needed", "It's the Beeliner's goal.", "Without it, Late would have 2 discoveries missing."]
  tab.click("Edit Writing")
  expect ruling(tab) == ["Needed", "Without it, Late would have 1 discovery missing."]
  tab.click("Edit Steam")
  expect ruling(tab) == ["Never worth taking"] and as_played(tab) == List.filled(4, "Turn 7 −5")
}

test "during a drag, an open card shows the worths that the drop will give" {
  tab = open_board()
  tab.click("Edit Banking")
  before = as_played(tab) + early(tab)
  hold_over(tab, "Banking", "Philosophy")
  held = as_played(tab) + early(tab)
  expect held != before
  expect as_played(tab) == ["Turn 66 +102", "Never", "Turn 39 +692", "Never"]
  expect turns_on(tab, "Banking") == "66 – 39 –"
  tab.pointer_up()
  expect as_played(tab) + early(tab) == held
}

test "an era that's locked already isn't named as newly locked" {
  tab = open_tab("/")
  start_from(tab, "The Far Shore, with a locked era")
  for name in tab.texts(css(".tech .name")) {
    tab.click("Edit {name}")
    expect not tab.has_text(css(".fates"), "Starfaring")
  }

  expect ruling(tab) == ["Out of reach", "It's the Beeliner's goal."]
  enter(tab, "Discoveries that open Starfaring", "12")
  tab.click("Edit Weather Nets")
  expect ruling(tab).has("Without it, Starfaring would have 1 discovery missing.")
}

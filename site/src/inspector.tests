import test_tabs { css, open_tab, role }
import ./helpers { card, column, enter, open_file, start_from, turns_on }
import ./rules/design_file
import ./rules/test_boards { campaign, three_eras }

with test_tabs

test "a new cost is played out as soon as it's entered" {
  tab = open_tab("/")
  tab.click("Edit Pottery")
  enter(tab, "Cost", "4")
  expect tab.texts(css("[data-name=Pottery] .cost")) == ["4 pts"]

  // With 1 point left and 6 a turn, Thrifty has 25 for Mining on turn 5.
  expect turns_on(tab, "Pottery").starts_with("1 1 1 ")
    and turns_on(tab, "Mining").starts_with("5 ")
}

test "the panel says when each player gets a card, and what it leads to" {
  tab = open_tab("/")
  tab.click("Edit Banking")
  expect tab.texts(css(".fates tr > :nth-child(2) .turn"))
    == ["Turn 70", "Turn 53", "Turn 50", "Never"]
  expect tab.is_visible("Leads to Factories.")
}

test "only prerequisites that keep the rules are offered" {
  tab = open_tab("/")
  tab.click("Edit Mining")
  tab.type("Prerequisites", "in")

  // Bronze Working needs Mining, and Iron Working is in a later era.
  expect tab.texts(role(:option)).filter(name => name.contains("ing")) == ["Writing", "Sailing"]
  tab.click(role(:option, "Sailing"))

  // Thrifty takes Pottery on turn 3, The Wheel on 7 and Sailing on 11, which leaves 3 points.
  expect turns_on(tab, "Mining").starts_with("14 ")
  tab.click(css(".chip-remove"))
  expect turns_on(tab, "Mining").starts_with("7 ")
}

test "a search for a prerequisite that isn't allowed says why there's no match" {
  tab = open_tab("/")
  tab.click("Edit Pottery")
  tab.type("Prerequisites", "steel")
  expect tab.is_visible("No match. A prerequisite can't be in a later era, or need this card.")
}

test "choosing an era moves the card, with whatever needs it" {
  tab = open_tab("/")
  tab.click("Edit Compass")
  tab.type("Era", "Industrial")
  expect column(tab, "Industrial").has("Compass") and column(tab, "Industrial").has("Astronomy")
}

test "choosing an earlier era brings a chain of prerequisites along, and the line counts them" {
  tab = open_tab("/")
  tab.click("Edit Factories")
  tab.type("Era", "Ancient")
  expect column(tab, "Ancient")[6..] == ["Currency", "Guilds", "Banking", "Factories"]
  expect tab.texts(css(".impact p"))
    == ["4 cards moved to Ancient: 18 discoveries sooner, 14 later, 6 gained and 6 lost."]
  expect turns_on(tab, "Factories") == "88 – 58 –"
}

test "a card is added and named, and Undo takes away both it and its panel" {
  tab = open_tab("/")
  tab.click("Add a technology to Classical")
  expect tab.is_focused("Name") and tab.value("Cost") == "70"
  enter(tab, "Name", " Drama ")
  expect column(tab, "Classical").last() == "Drama"
  tab.click("Undo")
  tab.click("Undo")
  expect column(tab, "Classical").size == 5 and tab.count(css(".inspector")) == 0
}

test "deleting a card frees what needed it, and Undo restores the link" {
  tab = open_tab("/")
  tab.click("Edit Guilds")
  tab.click("Delete")
  tab.click("Edit Banking")
  expect tab.count(css(".chip")) == 0 and tab.count(card("Guilds")) == 0
  tab.click("Undo")
  expect tab.has_text(css(".chip"), "Guilds")
}

test "deleting the goal passes the star on, and keeping that goal shifts nothing" {
  tab = open_tab("/")
  tab.click("Edit Gunpowder")
  tab.click("Delete")
  expect tab.is_visible("Gunpowder was deleted.")
  expect tab.texts(css(".tech:has(.goal) .name")) == ["Railways"]
  expect turns_on(tab, "Railways") == "– 87 87 –"
  tab.click("Edit Railways")
  tab.click("Keep as the goal")
  expect tab.is_disabled(role(:button, "The Beeliner's goal"))
  expect tab.texts(css(".impact p")) == ["After that change: every discovery keeps its turn."]
}

test "the Beeliner heads for the starred card" {
  tab = open_tab("/")
  tab.click("Edit Sailing")
  tab.click("Beeline for this")
  expect turns_on(tab, "Sailing").ends_with(" 5")
  expect tab.texts(css(".tech:has(.goal) .name")) == ["Sailing"]
}

test "the focus goes to the panel with a card, and comes back when it's closed" {
  tab = open_tab("/")
  tab.press_in("Edit Writing", "enter")
  tab.press("tab")
  expect tab.is_focused("Name")
  tab.press("escape")
  expect tab.is_focused("Edit Writing")
}

test "a new bonus speeds up what comes after the card, and not the card itself" {
  tab = open_tab("/")
  tab.click("Edit Pottery")
  enter(tab, "Income bonus", "15")
  expect tab.texts(css("[data-name=Pottery] .bonus")) == ["+15 a turn"]
  expect turns_on(tab, "Pottery").starts_with("3 ") and turns_on(tab, "Mining").starts_with("4 ")
}

test "the card that's the goal by default can be starred" {
  tab = open_tab("/")
  start_from(tab, "An empty board")
  tab.click("Add a technology to First era")
  tab.click(css(".inspector footer button:not(.danger)"))
  tab.click("Add a technology to First era")
  enter(tab, "Name", "Costlier")
  enter(tab, "Cost", "90")
  expect tab.texts(css(".tech:has(.goal) .name")) == ["New technology"]
}

test "any card can be starred, and then stays the goal wherever it's moved" {
  (name, era) = (each("Fire", "Song", "Bronze"), each("Stone", "Metal"))
  tab = open_tab("/")
  open_file(tab, design_file.write(campaign(three_eras(), 5, 20)))
  tab.click("Edit {name}")
  tab.click(css(".inspector footer button:not(.danger)"))
  tab.type("Era", era)
  expect tab.texts(css(".tech:has(.goal) .name")) == [name]
}

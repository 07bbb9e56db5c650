import random
import test_tabs { BrowserTab, css, open_tab, role }
import ./helpers { card, column, enter, open_board, open_file, saved, start_from, turns_on }
import ./rules/design_file
import ./rules/edits
import ./rules/test_boards { campaign, three_eras }
import ./samples/samples { Sample }

with test_tabs

test "a new cost is played out as soon as it's entered" {
  tab = open_tab("/")
  tab.click("Edit Pottery")
  enter(tab, "Cost", "4")
  expect tab.texts(css("[data-name=Pottery] .cost")) == ["4 pts"]

  // With 1 point left and 6 a turn, Thrifty has 25 for Mining on turn 5.
  expect turns_on(tab, "Pottery").starts_with("1 1 1 ")
    and turns_on(tab, "Mining").starts_with("5 ")
}

test "a cost or a name that makes no sense changes nothing" {
  tab = open_tab("/")
  tab.click("Edit Pottery")
  for typed in ["0", "-3", "1.5", "", "1000000"] { enter(tab, "Cost", typed) }
  enter(tab, "Income bonus", "-1")
  enter(tab, "Name", "   ")
  expect tab.is_disabled("Undo") and tab.value("Name") == "Pottery"
  expect tab.texts(css("[data-name=Pottery] .figures span")) == ["15 pts", "+1 a turn"]
}

test "a cost that's left half typed goes to its own card, and not to the next" {
  tab = open_tab("/")
  tab.click("Edit Pottery")
  tab.type("Cost", "17")
  tab.click("Edit Mining")
  expect tab.value("Cost") == "20"
  expect tab.texts(css("[data-name=Pottery] .cost")) == ["17 pts"]
}

test "the panel says when each player gets a card, and what it leads to" {
  tab = open_tab("/")
  tab.click("Edit Banking")
  expect tab.texts(css(".fates tr > :nth-child(2) .turn"))
    == ["Turn 70", "Turn 53", "Turn 50", "Never"]
  expect tab.is_visible("Leads to Factories.")
}

test "only prerequisites that keep the rules are offered" {
  tab = open_tab("/")
  tab.click("Edit Mining")
  tab.type("Prerequisites", "in")

  // Bronze Working needs Mining, and Iron Working is in a later era.
  expect tab.texts(role(:option)).filter(name => name.contains("ing")) == ["Writing", "Sailing"]
  tab.click(role(:option, "Sailing"))

  // Thrifty takes Pottery on turn 3, The Wheel on 7 and Sailing on 11, which leaves 3 points.
  expect turns_on(tab, "Mining").starts_with("14 ")
  tab.click(css(".chip-remove"))
  expect turns_on(tab, "Mining").starts_with("7 ")
}

test "a search for a prerequisite that isn't allowed says why there's no match" {
  tab = open_tab("/")
  tab.click("Edit Pottery")
  tab.type("Prerequisites", "steel")
  expect tab.is_visible("No match. A prerequisite can't be in a later era, or need this card.")
}

test "choosing an era moves the card, with whatever needs it" {
  tab = open_tab("/")
  tab.click("Edit Compass")
  tab.type("Era", "Industrial")
  expect column(tab, "Industrial").has("Compass") and column(tab, "Industrial").has("Astronomy")
}

test "choosing an earlier era brings a chain of prerequisites along, and the line counts them" {
  tab = open_tab("/")
  tab.click("Edit Factories")
  tab.type("Era", "Ancient")
  expect column(tab, "Ancient")[6..] == ["Currency", "Guilds", "Banking", "Factories"]
  expect tab.texts(css(".impact p"))
    == ["4 cards moved to Ancient: 18 discoveries sooner, 14 later, 6 gained and 6 lost."]
  expect turns_on(tab, "Factories") == "88 – 58 –"
}

test "a card is added and named, and Undo takes away both it and its panel" {
  tab = open_tab("/")
  tab.click("Add a technology to Classical")
  expect tab.is_focused("Name") and tab.value("Cost") == "70"
  enter(tab, "Name", " Drama ")
  expect column(tab, "Classical").last() == "Drama"
  tab.click("Undo")
  tab.click("Undo")
  expect column(tab, "Classical").size == 5 and tab.count(css(".inspector")) == 0
}

test "deleting a card frees what needed it, and Undo restores the link" {
  tab = open_tab("/")
  tab.click("Edit Guilds")
  tab.click("Delete")
  tab.click("Edit Banking")
  expect tab.count(css(".chip")) == 0 and tab.count(card("Guilds")) == 0
  tab.click("Undo")
  expect tab.has_text(css(".chip"), "Guilds")
}

test "deleting the goal passes the star on, and keeping that goal shifts nothing" {
  tab = open_tab("/")
  tab.click("Edit Gunpowder")
  tab.click("Delete")
  expect tab.is_visible("Gunpowder was deleted.")
  expect tab.texts(css(".tech:has(.goal) .name")) == ["Railways"]
  expect turns_on(tab, "Railways") == "– 87 87 –"
  tab.click("Edit Railways")
  tab.click("Keep as the goal")
  expect tab.is_disabled(role(:button, "The Beeliner's goal"))
  expect tab.texts(css(".impact p")) == ["After that change: every discovery keeps its turn."]
}

test "the Beeliner heads for the starred card" {
  tab = open_tab("/")
  tab.click("Edit Sailing")
  tab.click("Beeline for this")
  expect turns_on(tab, "Sailing").ends_with(" 5")
  expect tab.texts(css(".tech:has(.goal) .name")) == ["Sailing"]
}

test "the focus goes to the panel with a card, and comes back when it's closed" {
  tab = open_tab("/")
  tab.press_in("Edit Writing", "enter")
  tab.press("tab")
  expect tab.is_focused("Name")
  tab.press("escape")
  expect tab.is_focused("Edit Writing")
}

test "a new bonus speeds up what comes after the card, and not the card itself" {
  tab = open_tab("/")
  tab.click("Edit Pottery")
  enter(tab, "Income bonus", "15")
  expect tab.texts(css("[data-name=Pottery] .bonus")) == ["+15 a turn"]
  expect turns_on(tab, "Pottery").starts_with("3 ") and turns_on(tab, "Mining").starts_with("4 ")
}

test "a cost that's typed is kept when Escape closes the card" {
  tab = open_tab("/")
  tab.click("Edit Pottery")
  tab.type("Cost", "17")
  tab.press("escape")
  expect tab.count(css(".inspector")) == 0
  expect tab.texts(css("[data-name=Pottery] .cost")) == ["17 pts"]
}

test "the card that's the goal by default can be starred" {
  tab = open_tab("/")
  start_from(tab, "An empty board")
  tab.click("Add a technology to First era")
  tab.click(css(".inspector footer button:not(.danger)"))
  tab.click("Add a technology to First era")
  enter(tab, "Name", "Costlier")
  enter(tab, "Cost", "90")
  expect tab.texts(css(".tech:has(.goal) .name")) == ["New technology"]
}

test "any card can be starred, and then stays the goal wherever it's moved" {
  (name, era) = (each("Fire", "Song", "Bronze"), each("Stone", "Metal"))
  tab = open_tab("/")
  open_file(tab, design_file.write(campaign(three_eras(), 5, 20)))
  tab.click("Edit {name}")
  tab.click(css(".inspector footer button:not(.danger)"))
  tab.type("Era", era)
  expect tab.texts(css(".tech:has(.goal) .name")) == [name]
}

// Goes to a card's Era list without opening it, and presses these keys.
fn press_in_era_list(tab: BrowserTab, name: Str, keys: [Str]) {
  tab.click("Edit {name}")
  tab.press_in("Income bonus", "tab")
  for key in keys { tab.press(key) }
}

fn layout(tab: BrowserTab) -> List<Text> { tab.texts(css(".tech .name, .era .add")) }

test "an era that's only passed in the Era list gets no cards" {
  tab = open_board()
  before = layout(tab)
  is_typed = each(false, true)
  era = if is_typed { "Modern" } else { "Renaissance" }
  if is_typed {
    enter(tab, "Name of era 4", era)
    press_in_era_list(tab, "Steam Engine", ["M", "o", "d", "tab"])
  } else {
    press_in_era_list(tab, "Steam Engine", ["up", "up", "down", "tab"])
  }

  expect column(tab, era)
    == ["Astronomy", "Banking", "Gunpowder", "Alchemy", "Printing Press", "Steam Engine"]
  expect column(tab, "Medieval").size == 5 and turns_on(tab, "Gunpowder") == "83 73 81 76"
  expect tab.texts(css(".impact p"))
    == ["Steam Engine moved to {era}: every discovery keeps its turn."]
  tab.click("Undo")
  expect layout(tab) == before and tab.is_disabled("Undo") == not is_typed
}

test "coming back to the card's own era changes nothing, and going two eras is one step" {
  tab = open_board()
  before = layout(tab)
  press_in_era_list(tab, "Steam Engine", ["up", "up", "down", "down", "tab"])
  expect layout(tab) == before and tab.is_disabled("Undo")
  tab.focus("Era")
  for key in ["up", "up", "tab"] { tab.press(key) }
  expect column(tab, "Medieval")[5..] == ["Gunpowder", "Steam Engine"]
  expect turns_on(tab, "Gunpowder") == "83 90 81 79"
  expect tab.texts(css(".impact p")) == [
    "Gunpowder and Steam Engine moved to Medieval: 1 discovery sooner, 5 later, 5 gained and 4 lost.",
  ]
  tab.click("Undo")
  expect layout(tab) == before and tab.is_disabled("Undo")
}

type Ending = enter | tab | escape | click | another_app

test "however an era is reached and entered, the board is as if it was picked directly" {
  set_time_limit(120s)
  ending = each(Ending.all)
  var dice = random.new(Int(ending))
  design = Sample.five_ages.design()
  tab = open_board()
  enter(tab, "Turns", "70")
  tab.click("Undo")
  for _ in 0..4 {
    tech = design.tree.cards()[dice.below(25)]
    keys = List.filled_by(5, _ => ["up", "down", "home", "end", "up", "down"][dice.below(6)])
    press_in_era_list(tab, tech.name, keys)
    era = Size.of(tab.value("Era").to_int() else -1) else panic("the list shows an era")
    match ending {
      :enter | :tab | :escape => tab.press(ending.name)
      :click => tab.click(css("h1"))
      :another_app => {
        tab.hide()
        tab.show()
      }
    }

    if era != tech.era {
      picked = edits.apply(design, :move(tech.id, era, none))
      expect board_in(tab) == design_file.write(picked)
      tab.click("Undo")
    }

    expect board_in(tab) == design_file.write(design)
    expect tab.is_disabled("Undo") and tab.is_enabled("Redo")
  }
}

fn board_in(tab: BrowserTab) -> Text { design_file.write(design_file.parse(saved(tab) else "")) }

test "Ctrl+Z takes back an era that isn't entered yet, and then the latest edit" {
  tab = open_board()
  enter(tab, "Campaign title", "Mine")
  before = layout(tab)
  press_in_era_list(tab, "Steam Engine", ["up", "up", "ctrl+z"])
  expect tab.value("Era") == "4" and tab.value("Campaign title") == "Mine"
  for key in ["up", "enter", "ctrl+z", "ctrl+z", "tab"] { tab.press(key) }
  expect layout(tab) == before and tab.value("Era") == "4"
  expect tab.value("Campaign title") == "Five Ages"
}

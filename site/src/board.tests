import test_tabs { css, open_tab }
import ./helpers { card, column, hold_over, move_by_keys, open_board, open_file, saved, turns_on }
import ./rules/design { Design }
import ./rules/design_file
import ./rules/tree { Tree }

with test_tabs

test "the first visit shows the sample, already played out" {
  tab = open_tab("/")
  expect column(tab, "Industrial") == ["Electricity", "Factories", "Steam Engine", "Railways"]

  // Pottery costs 15 at 5 a turn. Only the Beeliner goes elsewhere first.
  expect turns_on(tab, "Pottery") == "3 3 3 14"
  expect tab.texts(css("[data-name=Alchemy] .why-unchosen")) == ["Nobody chose this"]
  expect tab.texts(css(".era[aria-label=Medieval] .trouble")) == ["Skipped by Thrifty"]
}

test "a card that's dragged back brings its prerequisite, and one Undo returns both" {
  tab = open_board()
  hold_over(tab, "Banking", "Philosophy")
  tab.pointer_up()
  moved: List<Text> = [
    "Mathematics", "Banking", "Philosophy", "Currency", "Iron Working", "War Elephants", "Guilds",
  ]
  expect column(tab, "Classical") == moved
  tab.click("Undo")
  expect column(tab, "Medieval") == ["Universities", "Guilds", "Steel", "Compass", "Machinery"]
  expect column(tab, "Renaissance").has("Banking") and tab.is_disabled("Undo")
  tab.click("Redo")
  expect column(tab, "Classical") == moved
}

test "Escape puts a dragged card back" {
  tab = open_board()
  hold_over(tab, "Banking", "Philosophy")
  tab.press("escape")
  tab.pointer_up()
  expect column(tab, "Renaissance").has("Banking") and tab.is_disabled("Undo")
}

test "a card that's moved on by the keys pushes what needs it, and the move is saved" {
  tab = open_board()
  move_by_keys(tab, "Banking", ["left"])
  move_by_keys(tab, "Guilds", ["right"])
  tab.reload()
  expect column(tab, "Medieval") == ["Universities", "Steel", "Compass", "Machinery"]
  expect column(tab, "Renaissance").has("Banking") and column(tab, "Renaissance").has("Guilds")
}

test "another tab's change shows here, and can't be erased by Undo" {
  tab = open_board()
  move_by_keys(tab, "Alchemy", ["right"])
  other = open_board()
  move_by_keys(other, "Railways", ["up"])
  expect column(tab, "Industrial") == column(other, "Industrial")
  expect tab.is_disabled("Undo") and not other.is_disabled("Undo")
}

test "a saved board that breaks the rules isn't loaded" {
  tab = open_tab("/")
  move_by_keys(tab, "Alchemy", ["right"])
  text = saved(tab) else panic("the move was saved")
  tab.store(:unsent, "design", text.replace(`"Pottery","era":0`, `"Pottery","era":3`))
  tab.reload()
  expect column(tab, "Ancient").has("Pottery") and column(tab, "Renaissance").has("Alchemy")
  expect tab.has_text(css(".impact"), "couldn't be read")
}

test "pointing at a card picks out what it needs and what needs it" {
  tab = open_board()
  tab.hover(card("Guilds"))
  expect tab.texts(css(".related .name"))
    == ["Mining", "Bronze Working", "Currency", "Guilds", "Banking", "Factories"]
  expect tab.count(css(".wires .lit")) == 5
}

fn is_near(a: F64, b: F64) -> Bool { (a - b).abs() < 2.0 }

test "a line joins its two cards, whatever the window's width" {
  tab = open_board()
  tab.click("Edit War Elephants")
  for width in [900, 1700] {
    tab.resize(width, 900)
    line = tab.bounding_box(css(".wires .lit .line"))
    (from, to) = (tab.bounding_box(card("The Wheel")), tab.bounding_box(card("War Elephants")))
    expect is_near(line.x, from.x + from.width) and is_near(line.x + line.width, to.x)
    expect is_near(line.y + line.height, from.y + from.height / 2.0)
    expect is_near(line.y, to.y + to.height / 2.0)
  }
}

test "during a drag, the lines follow the cards that have made way" {
  tab = open_board()
  resting = tab.attribute(css(".wires g:nth-child(7) .line"), "d")
  hold_over(tab, "Sailing", "Philosophy")

  // The Wheel has risen from row 6 to row 5, and War Elephants has dropped from row 5 to row 6.
  expect resting == "M92 545C100 545 100 445 108 445"
  expect tab.attribute(css(".wires g:nth-child(7) .line"), "d") == "M92 445C100 445 100 545 108 545"
}

test "a card that rich players passed over isn't called too dear for everyone" {
  var tree = Tree("Only")
  tree.add_tech(1, "Mine", 0, 1, 100)
  tree.add_tech(2, "Song", 0, 2, 0)
  tree.add_tech(3, "Wonder", 0, 50, 0)

  // Only the Beeliner saves for the Wonder. The others have 101 points on turn 2, and buy Song.
  tab = open_tab("/")
  open_file(tab, design_file.write(Design {
    title: "Rich",
    income: 1,
    turns: 2,
    long_wait: 5,
    tree,
  }))

  expect tab.texts(css(".lane[data-player=thrifty] .standing small")) == ["99 in hand"]
  expect tab.texts(css(".why-unchosen")) == ["Still being saved for"]
}

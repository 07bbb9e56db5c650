// What becomes of typing that isn't entered yet. The undo keys' tests are in commands.tests.
import random
import test_tabs { BrowserTab, css, open_tab, role, wait }
import ./helpers {
  Pointer, card, column, enter, eras_and_gates, hold_over, open_board, open_file, press_at, saved,
  spot_of, turns_on,
}
import ./rules/design_file
import ./rules/edits
import ./rules/test_boards { pair }
import ./samples/samples { Sample }

with test_tabs

// Leaving a field that holds typing.

// Each kind of field that the page has, and whether it's in a card's panel.
table Field | label: Str                        | is_on_card: Bool {
  title     | "Campaign title"                  | false
  era_name  | "Name of era 2"                   | false
  gate      | "Discoveries that open Classical" | false
  setting   | "Turns"                           | false
  card_name | "Name"                            | true
  cost      | "Cost"                            | true
}

type Exit = escape | reload | another_app

test "what's typed in a field is saved, however the designer leaves it" {
  set_time_limit(120s)
  (field, exit) = (each(Field.all), each(Exit.all))

  // Escape leaves the other fields as they are, with the typing still in them.
  if exit == :escape and not field.is_on_card { return }
  tab = open_tab("/")
  if field.is_on_card { tab.click(css("#card-1")) }
  tab.type(field.label, "42")
  match exit {
    :escape => tab.press("escape")
    :reload => tab.reload()
    :another_app => tab.hide()
  }

  next = open_tab("/")
  if field.is_on_card { next.click(css("#card-1")) }
  expect next.value(field.label) == "42"
}

test "a cost that's typed is kept when Escape closes the card" {
  tab = open_tab("/")
  tab.click("Edit Pottery")
  tab.type("Cost", "17")
  tab.press("escape")
  expect tab.count(css(".inspector")) == 0
  expect tab.texts(css("[data-name=Pottery] .cost")) == ["17 pts"]
}

test "a cost that's left half typed goes to its own card, and not to the next" {
  tab = open_tab("/")
  tab.click("Edit Pottery")
  tab.type("Cost", "17")
  tab.click("Edit Mining")
  expect tab.value("Cost") == "20"
  expect tab.texts(css("[data-name=Pottery] .cost")) == ["17 pts"]
}

test "a setting that's typed and left by a click elsewhere is kept" {
  tab = open_tab("/")
  tab.type("Base income", "15")
  tab.click("Edit Pottery")
  expect turns_on(tab, "Pottery").starts_with("1 1 1 ")
}

// Pressing a control while a field holds typing.

test "a cost that's typed is entered, and then the card is starred" {
  tab = open_board()
  tab.click("Edit Steel")
  tab.type("Cost", "100")
  press_at(tab, each(Pointer.all), spot_of(tab, "Beeline for this"))
  expect tab.value("Cost") == "100" and tab.texts(css(".tech:has(.goal) .name")) == ["Steel"]
  expect turns_on(tab, "Steel") == "50 44 78 42" and turns_on(tab, "Gunpowder") == "81 63 81 –"
}

test "a number that's typed is entered, and then a card is deleted or a list is folded" {
  pointer = each(Pointer.all)
  tab = open_board()
  tab.click("Edit Alchemy")
  tab.type("Cost", "200")
  press_at(tab, pointer, spot_of(tab, "Delete"))
  expect tab.count(card("Alchemy")) == 0
  tab.type("Turns", "300")
  press_at(tab, pointer, spot_of(tab, css("[data-kind=long_wait] summary")))
  expect tab.texts(css(".clock")) == ["Turn 300 of 300"]
  expect tab.attribute(css("[data-kind=long_wait]"), "open") is none
  for _ in 0..2 { tab.click("Undo") }
  expect tab.texts(css("[data-name=Alchemy] .cost")) == ["200 pts"]
}

// An entry, and a control that it moves or changes. The Era list's entry is keys to press.
data Scene { card: Text = "", field: Text, typed: Text, control: Text, width: Int = 1440 }

fn scenes() -> List<Scene> {
  [
    Scene {
      card: "Steel",
      field: "Cost",
      typed: "100",
      control: css("[data-kind=skipped] summary"),
    },
    Scene { card: "Steel", field: "Cost", typed: "100", control: "Close card" },
    Scene { card: "Steel", field: "Cost", typed: "100", control: css(".chip-remove") },
    Scene { card: "Steel", field: "Cost", typed: "100", control: "Income bonus" },
    Scene { card: "Steel", field: "Cost", typed: "100", control: "Beeline for this", width: 393 },
    Scene { card: "Steel", field: "Name", typed: "Iron", control: "Delete" },
    Scene { card: "Steam Engine", field: "Era", typed: "up up", control: "Edit Alchemy" },
    Scene {
      card: "Steam Engine",
      field: "Era",
      typed: "up up",
      control: "Add a technology to Medieval",
    },
    Scene { field: "Base income", typed: "9", control: dot("Guilds") },
    Scene { field: "Base income", typed: "9", control: "Weigh the cards" },
    Scene { field: "Base income", typed: "9", control: "Fold the timeline", width: 393 },
    Scene { field: "Name of era 2", typed: "Old", control: css("#heading-1 .remove") },
    Scene { field: "Discoveries that open Medieval", typed: "9", control: "Remove Medieval" },
  ]
}

fn dot(name: Str) -> Text { css("[data-player=thrifty] .dot[data-tip^='{name},']") }

fn start(scene: Scene, browser: Str) -> BrowserTab {
  tab = open_tab("/", browser: browser)
  tab.resize(scene.width, 900)
  if not scene.card.is_empty() { tab.click("Edit {scene.card}") }
  if scene.field == "Era" {
    for key in scene.typed.split(' ') { tab.press_in("Era", key) }
  } else {
    tab.type(scene.field, scene.typed)
  }

  tab
}

test "a press after typing does just what it does after typing and Enter" {
  set_time_limit(120s)
  (scene, pointer) = (each(scenes()), each(Pointer.all))
  var outcomes = List<(Text?, List<Text>, Text)>()
  for is_entered in [true, false] {
    tab = start(scene, "{is_entered}")
    if is_entered { tab.press("enter") }
    press_at(tab, pointer, spot_of(tab, scene.control))
    shown = tab.texts(css(".inspector, details[open], .impact, .timeline, .toast"))
    focus = if tab.count(css(":focus")) == 1 { tab.name_of(css(":focus")) } else { "" }
    outcomes.push((saved(tab), shown, focus))
    tab.close()
  }

  expect outcomes[1] == outcomes[0]
}

test "a finding or a dot opens its card, even if the entry takes it away" {
  set_time_limit(120s)
  (turns, name, control) =
    each(("300", "Alchemy", role(:button, "Alchemy")), ("5", "Guilds", dot("Guilds")))
  tab = open_board()
  tab.type("Turns", turns)
  press_at(tab, each(Pointer.all), spot_of(tab, control))
  expect tab.value("Name") == name and tab.texts(css(".clock")) == ["Turn {turns} of {turns}"]
}

test "a finding opens its card, even if what's still being typed will move it" {
  set_time_limit(120s)
  (is_card_open, finding) = each((false, "Alchemy"), (true, "Railways"))
  tab = open_board()
  if is_card_open { tab.click("Edit Pottery") }
  (field, text) = if is_card_open { ("Cost", "60") } else { ("Name of era 4", "7") }
  tab.type(field, text)
  tab.click(role(:button, finding))
  expect tab.value("Name") == finding and tab.is_focused(css("#panel"))
  tab.click("Edit Pottery")
  expect tab.value(field) == text
}

test "a name that's still being typed goes with its era, and a gate stays with its column" {
  tab = open_tab("/")
  open_file(tab, pair)
  tab.type("Name of era 2", "Modern")

  // A bare click leaves the focus in the field, as a press does in some browsers.
  if each(false, true) {
    tab.fire_event("Move earlier: Late", "click")
  } else {
    tab.click("Move earlier: Late")
  }

  expect eras_and_gates(tab) == "Modern, Early (2)" and tab.is_focused("Move later: Modern")
  expect column(tab, "Modern") == ["Steam"] and column(tab, "Early") == ["Pottery", "Writing"]
  tab.type("Discoveries that open Early", "1")
  tab.click("Move earlier: Early")
  expect eras_and_gates(tab) == "Early, Modern (1)"
}

test "an entry is made before a card is dragged" {
  tab = start(Scene { card: "Steam Engine", field: "Era", typed: "up", control: "" }, "tab")
  hold_over(tab, "Pottery", "Mining")
  expect column(tab, "Renaissance").has("Steam Engine")
}

test "a length that's typed is entered before the timeline is wound" {
  tab = open_board()
  tab.type("Turns", "300")
  press_at(tab, each(Pointer.all), spot_of(tab, "Turn"))
  expect tab.texts(css(".clock")) == ["Turn 150 of 300"]
}

// Typing that's turned down.

test "a cost or a name that makes no sense changes nothing" {
  tab = open_tab("/")
  tab.click("Edit Pottery")
  for typed in ["0", "-3", "1.5", "", "1000000"] { enter(tab, "Cost", typed) }
  enter(tab, "Income bonus", "-1")
  enter(tab, "Name", "   ")
  expect tab.is_disabled("Undo") and tab.value("Name") == "Pottery"
  expect tab.texts(css("[data-name=Pottery] .figures span")) == ["15 pts", "+1 a turn"]
}

test "a gate that's too high and a blank name are turned down, and a gate of 1 is entered" {
  tab = open_tab("/")
  gate = "Discoveries that open Classical"
  enter(tab, gate, "1000")
  tab.click(css("h1"))
  expect tab.value(gate) == "3"
  for name in ["Name of era 2", "Campaign title"] { enter(tab, name, "   ") }
  expect tab.value("Name of era 2") == "Classical" and tab.value("Campaign title") == "Five Ages"
  expect tab.is_disabled("Undo")
  enter(tab, gate, "1")
  expect tab.value(gate) == "1"
  expect tab.texts(css(".era[aria-label=Classical] .gate")) == ["Opens at discovery"]
  expect tab.texts(css(".impact p"))
    == ["After that change: 14 discoveries sooner, 20 later, 5 gained and 2 lost."]
}

test "each number's field takes the ends of its range, and turns down what's past them" {
  set_time_limit(120s)
  (field, low, high) = each(
    ("Turns", 1, 500),
    ("Base income", 1, 9999),
    ("Long wait", 1, 500),
    ("Discoveries that open Late", 0, 999),
    ("Cost", 1, 999_999),
    ("Income bonus", 0, 9999),
  )

  tab = open_tab("/")
  open_file(tab, pair)
  if field is "Cost" | "Income bonus" { tab.click("Edit Steam") }
  for (end, past) in [(high, high + 1), (low, low - 1)] {
    before = saved(tab)
    enter(tab, field, "{end}")
    entered = saved(tab)
    enter(tab, field, "{past}")
    expect tab.value(field) == "{past}"
    tab.press("tab")
    expect tab.value(field) == "{end}" and tab.has_text(role(:alert), "{field}: ")
    expect entered != before and saved(tab) == entered
  }
}

test "a click after a number that can't be entered still acts, and the page says why" {
  set_time_limit(120s)
  tab = open_board()
  tab.type("Turns", each("0", "501", "1.5", "3e2"))
  press_at(tab, :mouse, spot_of(tab, css("[data-kind=long_wait] summary")))
  wait(1s)
  expect tab.attribute(css("[data-kind=long_wait]"), "open") is none
  expect tab.value("Turns") == "90" and tab.has_text(role(:alert), "Turns: ")
}

test "a number that's corrected after being turned down is entered, however it's left" {
  tab = open_board()
  tab.click("Edit Steel")
  enter(tab, "Cost", "0")
  for key in ["backspace", "7"] { tab.press(key) }
  match each("click", "escape", "reload") {
    "click" => tab.click("Beeline for this")
    "escape" => tab.press("escape")
    else => tab.reload()
  }

  expect tab.texts(css("[data-name=Steel] .cost")) == ["7 pts"]
}

// An era that's reached by the keys in a card's Era list, which counts as typing.

// Goes to a card's Era list without opening it, and presses these keys.
fn press_in_era_list(tab: BrowserTab, name: Str, keys: [Str]) {
  tab.click("Edit {name}")
  tab.press_in("Income bonus", "tab")
  for key in keys { tab.press(key) }
}

fn layout(tab: BrowserTab) -> List<Text> { tab.texts(css(".tech .name, .era .add")) }

test "an era that's only passed in the Era list gets no cards" {
  tab = open_board()
  before = layout(tab)
  is_typed = each(false, true)
  era = if is_typed { "Modern" } else { "Renaissance" }
  if is_typed {
    enter(tab, "Name of era 4", era)
    press_in_era_list(tab, "Steam Engine", ["M", "o", "d", "tab"])
  } else {
    press_in_era_list(tab, "Steam Engine", ["up", "up", "down", "tab"])
  }

  expect column(tab, era)
    == ["Astronomy", "Banking", "Gunpowder", "Alchemy", "Printing Press", "Steam Engine"]
  expect column(tab, "Medieval").size == 5 and turns_on(tab, "Gunpowder") == "83 73 81 76"
  expect tab.texts(css(".impact p"))
    == ["Steam Engine moved to {era}: every discovery keeps its turn."]
  tab.click("Undo")
  expect layout(tab) == before and tab.is_disabled("Undo") == not is_typed
}

test "coming back to the card's own era changes nothing, and going two eras is one step" {
  tab = open_board()
  before = layout(tab)
  press_in_era_list(tab, "Steam Engine", ["up", "up", "down", "down", "tab"])
  expect layout(tab) == before and tab.is_disabled("Undo")
  tab.focus("Era")
  for key in ["up", "up", "tab"] { tab.press(key) }
  expect column(tab, "Medieval")[5..] == ["Gunpowder", "Steam Engine"]
  expect turns_on(tab, "Gunpowder") == "83 90 81 79"
  expect tab.texts(css(".impact p")) == [
    "Gunpowder and Steam Engine moved to Medieval: 1 discovery sooner, 5 later, 5 gained and 4 lost.",
  ]
  tab.click("Undo")
  expect layout(tab) == before and tab.is_disabled("Undo")
}

type Ending = enter | tab | escape | click | another_app

test "however an era is reached and entered, the board is as if it was picked directly" {
  set_time_limit(120s)
  ending = each(Ending.all)
  var dice = random.new(Int(ending))
  design = Sample.five_ages.design()
  tab = open_board()
  enter(tab, "Turns", "70")
  tab.click("Undo")
  for _ in 0..4 {
    tech = design.tree.cards()[dice.below(25)]
    keys = List.filled_by(5, _ => ["up", "down", "home", "end", "up", "down"][dice.below(6)])
    press_in_era_list(tab, tech.name, keys)
    era = Size.of(tab.value("Era").to_int() else -1) else panic("the list shows an era")
    match ending {
      :enter | :tab | :escape => tab.press(ending.name)
      :click => tab.click(css("h1"))
      :another_app => {
        tab.hide()
        tab.show()
      }
    }

    if era != tech.era {
      picked = edits.apply(design, :move(tech.id, era, none))
      expect board_in(tab) == design_file.write(picked)
      tab.click("Undo")
    }

    expect board_in(tab) == design_file.write(design)
    expect tab.is_disabled("Undo") and tab.is_enabled("Redo")
  }
}

fn board_in(tab: BrowserTab) -> Text { design_file.write(design_file.parse(saved(tab) else "")) }

test "Ctrl+Z takes back an era that isn't entered yet, and then the latest edit" {
  tab = open_board()
  enter(tab, "Campaign title", "Mine")
  before = layout(tab)
  press_in_era_list(tab, "Steam Engine", ["up", "up", "ctrl+z"])
  expect tab.value("Era") == "4" and tab.value("Campaign title") == "Mine"
  for key in ["up", "enter", "ctrl+z", "ctrl+z", "tab"] { tab.press(key) }
  expect layout(tab) == before and tab.value("Era") == "4"
  expect tab.value("Campaign title") == "Five Ages"
}

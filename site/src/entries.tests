import test_tabs { BrowserTab, css, open_tab, role, wait }
import ./helpers {
  Pointer, card, column, enter, hold_over, open_board, press_at, saved, spot_of, turns_on,
}

with test_tabs

// Each kind of field that the page has, and whether it's in a card's panel.
table Field | label: Str                        | is_on_card: Bool {
  title     | "Campaign title"                  | false
  era_name  | "Name of era 2"                   | false
  gate      | "Discoveries that open Classical" | false
  setting   | "Turns"                           | false
  card_name | "Name"                            | true
  cost      | "Cost"                            | true
}

type Exit = escape | reload | another_app

test "what's typed in a field is saved, however the designer leaves it" {
  set_time_limit(120s)
  (field, exit) = (each(Field.all), each(Exit.all))

  // Escape leaves the other fields as they are, with the typing still in them.
  if exit == :escape and not field.is_on_card { return }
  tab = open_tab("/")
  if field.is_on_card { tab.click(css("#card-1")) }
  tab.type(field.label, "42")
  match exit {
    :escape => tab.press("escape")
    :reload => tab.reload()
    :another_app => tab.hide()
  }

  next = open_tab("/")
  if field.is_on_card { next.click(css("#card-1")) }
  expect next.value(field.label) == "42"
}

test "a cost that's typed is entered, and then the card is starred" {
  tab = open_board()
  tab.click("Edit Steel")
  tab.type("Cost", "100")
  press_at(tab, each(Pointer.all), spot_of(tab, "Beeline for this"))
  expect tab.value("Cost") == "100" and tab.texts(css(".tech:has(.goal) .name")) == ["Steel"]
  expect turns_on(tab, "Steel") == "50 44 78 42" and turns_on(tab, "Gunpowder") == "81 63 81 –"
}

test "a number that's typed is entered, and then a card is deleted or a list is folded" {
  pointer = each(Pointer.all)
  tab = open_board()
  tab.click("Edit Alchemy")
  tab.type("Cost", "200")
  press_at(tab, pointer, spot_of(tab, "Delete"))
  expect tab.count(card("Alchemy")) == 0
  tab.type("Turns", "300")
  press_at(tab, pointer, spot_of(tab, css("[data-kind=long_wait] summary")))
  expect tab.texts(css(".clock")) == ["Turn 300 of 300"]
  expect tab.attribute(css("[data-kind=long_wait]"), "open") is none
  for _ in 0..2 { tab.click("Undo") }
  expect tab.texts(css("[data-name=Alchemy] .cost")) == ["200 pts"]
}

// An entry, and a control that it moves or changes. The Era list's entry is keys to press.
data Scene { card: Text = "", field: Text, typed: Text, control: Text, width: Int = 1440 }

fn scenes() -> List<Scene> {
  [
    Scene {
      card: "Steel",
      field: "Cost",
      typed: "100",
      control: css("[data-kind=skipped] summary"),
    },
    Scene { card: "Steel", field: "Cost", typed: "100", control: "Close card" },
    Scene { card: "Steel", field: "Cost", typed: "100", control: css(".chip-remove") },
    Scene { card: "Steel", field: "Cost", typed: "100", control: "Income bonus" },
    Scene { card: "Steel", field: "Cost", typed: "100", control: "Beeline for this", width: 393 },
    Scene { card: "Steel", field: "Name", typed: "Iron", control: "Delete" },
    Scene { card: "Steam Engine", field: "Era", typed: "up up", control: "Edit Alchemy" },
    Scene {
      card: "Steam Engine",
      field: "Era",
      typed: "up up",
      control: "Add a technology to Medieval",
    },
    Scene { field: "Base income", typed: "9", control: dot("Guilds") },
    Scene { field: "Base income", typed: "9", control: "Weigh the cards" },
    Scene { field: "Base income", typed: "9", control: "Fold the timeline", width: 393 },
    Scene { field: "Name of era 2", typed: "Old", control: css("#heading-1 .remove") },
    Scene { field: "Discoveries that open Medieval", typed: "9", control: "Remove Medieval" },
  ]
}

fn dot(name: Str) -> Text { css("[data-player=thrifty] .dot[data-tip^='{name},']") }

fn start(scene: Scene, browser: Str) -> BrowserTab {
  tab = open_tab("/", browser: browser)
  tab.resize(scene.width, 900)
  if not scene.card.is_empty() { tab.click("Edit {scene.card}") }
  if scene.field == "Era" {
    for key in scene.typed.split(' ') { tab.press_in("Era", key) }
  } else {
    tab.type(scene.field, scene.typed)
  }

  tab
}

test "a press after typing does just what it does after typing and Enter" {
  set_time_limit(120s)
  (scene, pointer) = (each(scenes()), each(Pointer.all))
  var outcomes = List<(Text?, List<Text>, Text)>()
  for is_entered in [true, false] {
    tab = start(scene, "{is_entered}")
    if is_entered { tab.press("enter") }
    press_at(tab, pointer, spot_of(tab, scene.control))
    shown = tab.texts(css(".inspector, details[open], .impact, .timeline, .toast"))
    focus = if tab.count(css(":focus")) == 1 { tab.name_of(css(":focus")) } else { "" }
    outcomes.push((saved(tab), shown, focus))
    tab.close()
  }

  expect outcomes[1] == outcomes[0]
}

test "a finding or a dot opens its card, even if the entry takes it away" {
  set_time_limit(120s)
  (turns, name, control) =
    each(("300", "Alchemy", role(:button, "Alchemy")), ("5", "Guilds", dot("Guilds")))
  tab = open_board()
  tab.type("Turns", turns)
  press_at(tab, each(Pointer.all), spot_of(tab, control))
  expect tab.value("Name") == name and tab.texts(css(".clock")) == ["Turn {turns} of {turns}"]
}

test "an entry is made before a card is dragged" {
  tab = start(Scene { card: "Steam Engine", field: "Era", typed: "up", control: "" }, "tab")
  hold_over(tab, "Pottery", "Mining")
  expect column(tab, "Renaissance").has("Steam Engine")
}

test "a length that's typed is entered before the timeline is wound" {
  tab = open_board()
  tab.type("Turns", "300")
  press_at(tab, each(Pointer.all), spot_of(tab, "Turn"))
  expect tab.texts(css(".clock")) == ["Turn 150 of 300"]
}

test "a click after a number that can't be entered still acts, and the page says why" {
  set_time_limit(120s)
  tab = open_board()
  tab.type("Turns", each("0", "501", "1.5", "3e2"))
  press_at(tab, :mouse, spot_of(tab, css("[data-kind=long_wait] summary")))
  wait(1s)
  expect tab.attribute(css("[data-kind=long_wait]"), "open") is none
  expect tab.value("Turns") == "90" and tab.has_text(role(:alert), "Turns: ")
}

test "a number that's corrected after being turned down is entered, however it's left" {
  tab = open_board()
  tab.click("Edit Steel")
  enter(tab, "Cost", "0")
  for key in ["backspace", "7"] { tab.press(key) }
  match each("click", "escape", "reload") {
    "click" => tab.click("Beeline for this")
    "escape" => tab.press("escape")
    else => tab.reload()
  }

  expect tab.texts(css("[data-name=Steel] .cost")) == ["7 pts"]
}

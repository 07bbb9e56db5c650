// Ways to open the page, to use it and to read it back.
import test_tabs { BrowserTab, css, open_blank_tab, open_tab, wait }
import ./rules/design { Design }
import ./rules/design_file
import ./rules/tree { Era, Tree, max_eras, max_techs }

// The eras' names, from left to right.
pub fn era_names(tab: BrowserTab) -> List<Text> {
  List.filled_by(tab.count(css(".era")), index => tab.value("Name of era {index + 1}"))
}

// Each column's name, and the discoveries that open it.
pub fn eras_and_gates(tab: BrowserTab) -> Text {
  names = era_names(tab)
  later = names[1..].map(name => "{name} ({tab.value("Discoveries that open {name}")})")
  (names[..1] + later).join(", ")
}

// The names on the cards of an era, from the top down.
pub fn column(tab: BrowserTab, era: Str) -> List<Text> {
  tab.texts(css(".era[aria-label='{era}'] .tech .name"))
}

// The turns on a card, for Thrifty, Rusher, Investor and Beeliner.
pub fn turns_on(tab: BrowserTab, card: Str) -> Text {
  tab.texts(css(".tech[data-name='{card}'] .arrival b")).join(" ")
}

// The board as it's saved, which is none until the first edit.
pub fn saved(tab: BrowserTab) -> Text? { tab.stored(:unsent, "design") }

pub fn card(name: Str) -> Text { css(".tech[data-name='{name}']") }

// Lifts a card and holds it over the top of another, without letting go.
pub fn hold_over(tab: BrowserTab, name: Str, other: Str) {
  tab.point_at(card(name), 60.0, 30.0)
  tab.pointer_down()
  tab.point_at(card(other), 60.0, 20.0)
  wait(500ms)
}

// Moves a card by the keys, as in `["left", "up"]`.
pub fn move_by_keys(tab: BrowserTab, name: Str, keys: [Str]) {
  tab.press_in("Move {name}", "space")
  for key in keys { tab.press(key) }
  tab.press("space")
}

// The sample, in a window that shows all of it.
pub fn open_board() -> BrowserTab {
  tab = open_tab("/")
  tab.resize(1440, 900)
  tab
}

// The sample, on a touch screen.
pub fn open_phone(width: Int, height: Int = 850) -> BrowserTab {
  tab = open_blank_tab()
  tab.add_touch_screen()
  tab.resize(width, height)
  tab.visit("/")
  tab
}

pub type Pointer = mouse | finger

// The middle of a control, in the window, once it has been scrolled into sight.
pub fn spot_of(tab: BrowserTab, target: Str) -> (F64, F64) {
  tab.hover(target)
  box = tab.bounding_box(target)
  (box.x + box.width / 2.0, box.y + box.height / 2.0)
}

// Presses whatever is at a spot in the window, for a tenth of a second.
pub fn press_at(tab: BrowserTab, pointer: Pointer, spot: (F64, F64)) {
  page = tab.bounding_box(css("main"))
  (x, y) = (spot.0 - page.x, spot.1 - page.y)
  if pointer == :finger {
    tab.finger_down(css("main"), x, y)
    wait(100ms)
    tab.finger_up()
  } else {
    tab.point_at(css("main"), x, y)
    tab.pointer_down()
    wait(100ms)
    tab.pointer_up()
  }
}

pub fn enter(tab: BrowserTab, field: Str, text: Str) {
  tab.type(field, text)
  tab.press("enter")
}

pub fn start_from(tab: BrowserTab, sample: Str) {
  tab.click("Boards")
  tab.click(sample)
}

pub fn open_file(tab: BrowserTab, contents: [u8]) {
  tab.add_file("board.json", "application/json", contents)
  tab.click("Boards")
  tab.type(css("input[type=file]"), "board.json")
}

// A board at every limit: 200 cards with three prerequisites each, in 12 eras, for 500 turns.
pub fn largest_board() -> Text {
  var tree = Tree("Era 1")
  for era in 1..max_eras {
    tree.add_era(Era { name: "Era {era + 1}", opens_at: era * 11 })
  }

  for id in 0..max_techs {
    tree.add_tech(id, "Tech {id}", id * max_eras / max_techs, 10 + id * id / 8, id % 7 * id / 40)
    for back in [3, 11, 17] {
      if id >= back { tree.link(id, id - back) }
    }
  }

  design_file.write(Design { title: "Largest", income: 8, turns: 500, long_wait: 8, tree })
}

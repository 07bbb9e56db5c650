import test_tabs { BrowserTab, css, open_tab, wait }
import ./helpers { Pointer, era_names, open_file, open_phone, press_at, spot_of }
import ./rules/design_file
import ./rules/test_boards { campaign }
import ./rules/tree { Era, Tree }

with test_tabs

const names: List<Text> = ["A", "B", "C", "D", "E", "F"]

// A board of empty eras, any of which can pass any other.
fn open_eras(pointer: Pointer, width: Int) -> BrowserTab {
  tab = if pointer == :finger { open_phone(width) } else { open_tab("/") }
  tab.resize(width, 850)
  var tree = Tree(names[0])
  for name in names[1..] { tree.add_era(Era { name, opens_at: 0 }) }
  open_file(tab, design_file.write(campaign(tree, 5, 20)))
  tab
}

table Button | label: Str      | step: Int {
  earlier    | "Move earlier:" | -1
  later      | "Move later:"   | 1
  remove     | "Remove"        | 0
}

// The eras once this one's own button has been pressed.
fn after(take order: List<Text>, name: Str, button: Button) -> List<Text> {
  at = order.find(name) else return order
  if button == :remove {
    _ = order.remove(at)
  } else if 0 <= at + button.step < order.size {
    order.swap(at, at + button.step)
  }

  order
}

test "a second press on any button of an era's heading does the same to that era, or nothing" {
  set_time_limit(120s)
  (pointer, width) =
    each((Pointer.finger, 375), (Pointer.finger, 412), (Pointer.mouse, 1024), (Pointer.mouse, 1920))
  gap = each(50ms, 2s)
  tab = open_eras(pointer, width)
  tab.set_frame_rate(10)
  for name in names {
    for button in Button.all {
      once = after(names, name, button)
      if once == names { continue }
      spot = spot_of(tab, "{button.label} {name}")
      press_at(tab, pointer, spot)
      expect era_names(tab) == once
      wait(gap)
      press_at(tab, pointer, spot)
      shown = era_names(tab)
      expect shown == once or shown == after(once, name, button)
      for _ in 0..if shown == once { 1 } else { 2 } { tab.click("Undo") }
    }
  }
}

test "someone who keeps tapping an arrow never removes an era, however slowly" {
  set_time_limit(120s)
  tab = open_eras(:finger, each(393, 412))
  tab.set_frame_rate(4)
  for arrow in ["Move later: B", "Move earlier: E"] {
    spot = spot_of(tab, arrow)
    for _ in 0..6 {
      press_at(tab, :finger, spot)
      wait(4s)
    }

    expect era_names(tab).size == names.size
  }
}

test "a second tap on a menu's choice doesn't remove the era that the menu hid" {
  tab = open_eras(:finger, 393)
  remove = spot_of(tab, "Remove A")
  tab.tap("Boards")
  press_at(tab, :finger, remove)
  expect tab.downloads().size == 1
  wait(1s)
  press_at(tab, :finger, remove)
  expect era_names(tab) == names
}

test "a second Enter doesn't remove the next era" {
  tab = open_eras(:mouse, 1920)
  tab.press_in("Remove B", "enter")
  tab.press("enter")
  expect era_names(tab) == ["A", "C", "D", "E", "F"]
}

type Approach = from_elsewhere | after_a_pause

test "going to a Remove and pressing it works at once, even where the last one was" {
  set_time_limit(120s)
  (pointer, approach) = (each(Pointer.all), each(Approach.all))
  tab = open_eras(pointer, if pointer == :finger { 393 } else { 2400 })
  spot = spot_of(tab, "Remove B")
  press_at(tab, pointer, spot)
  wait(600ms)
  match approach {
    :from_elsewhere if pointer == :mouse => tab.hover(css("h1"))
    :from_elsewhere => tab.tap(css("h1"))
    :after_a_pause => wait(3s)
  }

  press_at(tab, pointer, spot)
  expect era_names(tab) == ["A", "D", "E", "F"]
}

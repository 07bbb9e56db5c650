import test_tabs { BrowserTab, css, open_tab, wait }
import ./helpers {
  column, enter, eras_and_gates, open_file, open_phone, press_at, saved, spot_of, turns_on,
}
import ./rules/design_file
import ./rules/test_boards { land_sea_and_sky, pair }

with test_tabs

fn trouble(tab: BrowserTab, era: Str) -> List<Text> {
  tab.texts(css(".era[aria-label='{era}'] .trouble"))
}

test "an era that can't be opened says exactly how many discoveries are missing" {
  tab = open_tab("/")

  // Ancient and Classical have 6 and 5 cards.
  enter(tab, "Discoveries that open Medieval", "13")
  expect trouble(tab, "Medieval") == ["2 discoveries missing"]
  expect trouble(tab, "Industrial") == ["2 discoveries missing"]
  expect tab.texts(css("[data-name=Guilds] .why-unchosen")) == ["Never on offer"]
  tab.click("Add a technology to Medieval")
  expect trouble(tab, "Medieval") == ["2 discoveries missing"]
  tab.click("Add a technology to Ancient")
  expect trouble(tab, "Medieval") == ["1 discovery missing"]
  tab.click("Add a technology to Classical")
  expect tab.count(css(".trouble.locked")) == 0
}

test "an era is added, named and removed" {
  tab = open_tab("/")
  tab.click("Add an era")
  expect tab.is_focused("Name of era 6")
  enter(tab, "Name of era 6", "Atomic")
  expect tab.value("Discoveries that open Atomic") == "17"
  tab.click("Remove Industrial")
  expect tab.is_visible("Industrial was merged into Renaissance.")
  expect column(tab, "Renaissance").size == 9 and tab.value("Name of era 5") == "Atomic"
}

test "a thirteenth era is refused, and the only era can't be removed" {
  set_time_limit(120s)
  tab = open_tab("/")
  for _ in 0..8 { tab.click("Add an era") }
  expect tab.is_visible("A board holds at most 12 eras.")
  for _ in 0..11 {
    tab.click(css("h1"))
    tab.click(css(".era:last-of-type .remove"))
  }

  expect column(tab, "Ancient").size == 25 and tab.count(css(".remove")) == 0
}

fn goal(tab: BrowserTab) -> List<Text> { tab.texts(css(".tech:has(.goal) .name")) }

test "the first era is merged into the next, which is then open from the start" {
  tab = open_tab("/")
  (ancient, classical) = (column(tab, "Ancient"), column(tab, "Classical"))
  tab.click("Remove Ancient")
  expect tab.is_visible("Ancient was merged into Classical.")
  expect tab.has_text(css(".era[aria-label=Classical] .gate"), "Open from the start")
  expect (ancient.size, classical.size) == (6, 5)
    and column(tab, "Classical") == ancient + classical
  expect eras_and_gates(tab) == "Classical, Medieval (7), Renaissance (10), Industrial (15)"
  expect turns_on(tab, "Mathematics") == "33 – 26 60"
}

test "a new era is moved in between two others, and on by the keys alone" {
  set_time_limit(120s)
  tab = open_tab("/")
  tab.click("Add an era")
  expect eras_and_gates(tab).ends_with("Industrial (15), Era 6 (17)")
  expect turns_on(tab, "Factories") == "89 80 67 –"
  tab.click("Move earlier: Era 6")
  expect eras_and_gates(tab).ends_with("Era 6 (15), Industrial (17)")
    and column(tab, "Era 6").is_empty()
  expect column(tab, "Industrial") == ["Electricity", "Factories", "Steam Engine", "Railways"]
  expect turns_on(tab, "Factories") == "89 82 77 –" and goal(tab) == ["Gunpowder"]
  expect tab.attribute(css(".era[aria-label='Era 6'] .trouble"), "data-tip")
    == "Skipped by Thrifty, Rusher and Investor"

  for key in ["enter", "space", "enter"] { tab.press(key) }
  expect eras_and_gates(tab)
    == "Ancient, Era 6 (3), Classical (7), Medieval (10), Renaissance (15), Industrial (17)"
  for era in ["Classical", "Medieval", "Renaissance", "Industrial"] {
    expect trouble(tab, era) == ["1 discovery missing"]
  }

  tab.press("ctrl+z")
  if each(false, true) { tab.reload() }
  expect eras_and_gates(tab)
    == "Ancient, Classical (3), Era 6 (7), Medieval (10), Renaissance (15), Industrial (17)"
  expect tab.count(css(".trouble.locked")) == 0 and turns_on(tab, "Banking") == "70 – 64 85"
}

test "either era's arrow makes the same swap, and one Undo puts the board back exactly" {
  tab = open_tab("/")
  open_file(tab, design_file.write(land_sea_and_sky()))
  (before, shown) = (saved(tab), tab.texts(css(".era, .lane, .findings")))
  expect turns_on(tab, "Sails") == "8 8 8 8" and turns_on(tab, "Kites") == "11 11 11 11"
  expect goal(tab) == ["Kites"]
  (arrow, cause) =
    each(("Move later: Sea", "Sea moved later"), ("Move earlier: Sky", "Sky moved earlier"))
  tab.click(arrow)
  expect tab.texts(css(".impact p")) == ["{cause}: 4 discoveries sooner and 4 later."]
  expect tab.texts(css("[data-name=Sails] .shift")) == ["+5", "+5", "+5", "+5"]
  expect tab.texts(css(".lane[data-player=thrifty] .span")) == ["Land", "5 −3 Sky", "10 +5 Sea"]
  expect eras_and_gates(tab) == "Land, Sky (2), Sea (3)" and goal(tab) == ["Sails"]
  expect turns_on(tab, "Kites") == "10 10 10 10" and turns_on(tab, "Sails") == "13 13 13 13"
  tab.click("Undo")
  expect saved(tab) == before
  expect tab.texts(css(".era, .lane, .findings")) == shown
}

test "an era that's moved to the front is open from the start, and its other arrow has the focus" {
  tab = open_tab("/")
  open_file(tab, pair)
  tab.click("Move earlier: Late")
  expect eras_and_gates(tab) == "Late, Early (2)" and turns_on(tab, "Steam") == "1 1 1 1"
  expect tab.has_text(css(".era[aria-label=Late] .gate"), "Open from the start")
  expect trouble(tab, "Early") == ["1 discovery missing"]
  expect tab.is_disabled("Move earlier: Late") and tab.is_disabled("Move later: Early")
  expect tab.is_focused("Move later: Late")
  tab.press("enter")
  expect eras_and_gates(tab) == "Early, Late (2)" and tab.is_focused("Move earlier: Late")
  tab.click("Remove Late")
  expect tab.is_disabled("Move earlier: Early") and tab.is_disabled("Move later: Early")
}

test "a swap that would put a card before its prerequisite says so, and changes nothing" {
  tab = open_tab("/")
  before = eras_and_gates(tab)
  arrow = each("Move earlier: Classical", "Move later: Ancient")
  tab.click(arrow)
  expect tab.is_visible("Classical can't come before Ancient, since Mathematics needs Writing.")
  expect eras_and_gates(tab) == before and tab.is_focused(arrow)
  expect tab.is_disabled("Undo") and saved(tab) is none
}

test "another tab shows a moved era, and its own change ends the comparison" {
  (tab, other) = (open_tab("/"), open_tab("/"))
  open_file(tab, pair)
  tab.click("Move later: Early")
  expect eras_and_gates(other) == "Late, Early (2)"
    and tab.has_text(css(".impact"), "Early moved later")
  other.click("Remove Early")
  expect eras_and_gates(tab) == "Late" and tab.has_text(css(".impact"), "Drag a card")
}

test "on a phone, the board scrolls to keep a moved era in view" {
  set_time_limit(120s)
  tab = open_phone(360, height: 740)
  tab.click("Add an era")
  for arrow in ["Move earlier: Era 6", "Move later: Era 6"] {
    for _ in 0..5 {
      tab.tap(arrow)
      box = tab.bounding_box(css(".era[aria-label='Era 6']"))
      expect -1.0 < box.x and box.x + box.width < 361.0
    }

    expect tab.is_disabled(arrow)
  }

  expect not tab.overflows_horizontally(css("html, .era"))
}

test "a double click or tap on Remove removes one era" {
  set_time_limit(120s)
  is_phone = each(false, true)
  tab = if is_phone { open_phone(393) } else { open_tab("/") }
  before = (eras_and_gates(tab), tab.texts(css(".era")))
  if is_phone {
    spot = spot_of(tab, "Remove Classical")
    for _ in 0..2 { press_at(tab, :finger, spot) }
  } else {
    tab.resize(1920, 1080)
    tab.double_click("Remove Classical")
  }

  expect eras_and_gates(tab) == "Ancient, Medieval (7), Renaissance (10), Industrial (15)"
  expect column(tab, "Ancient").size == 11
  tab.click("Undo")
  expect (eras_and_gates(tab), tab.texts(css(".era"))) == before and tab.is_disabled("Undo")
}

test "on a phone, a second tap where Move later was doesn't remove the era" {
  set_time_limit(120s)
  tab = open_phone(each(375, 393, 430))
  tab.tap("Add an era")
  for _ in 0..2 { tab.tap("Move earlier: Era 6") }
  expect tab.value("Name of era 4") == "Era 6"
  spot = spot_of(tab, "Move later: Era 6")
  press_at(tab, :finger, spot)
  wait(each(700ms, 2s))
  press_at(tab, :finger, spot)
  expect tab.count(css(".era")) == 6
  expect tab.value("Name of era 5") == "Era 6" or tab.value("Name of era 6") == "Era 6"
}

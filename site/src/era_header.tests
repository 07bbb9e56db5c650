import test_tabs { BrowserTab, css, open_tab }
import ./helpers { column, enter }

with test_tabs

fn trouble(tab: BrowserTab, era: Str) -> List<Text> {
  tab.texts(css(".era[aria-label='{era}'] .trouble"))
}

test "an era that can't be opened says exactly how many discoveries are missing" {
  tab = open_tab("/")

  // Ancient and Classical have 6 and 5 cards.
  enter(tab, "Discoveries that open Medieval", "13")
  expect trouble(tab, "Medieval") == ["2 discoveries missing"]
  expect trouble(tab, "Industrial") == ["2 discoveries missing"]
  expect tab.texts(css("[data-name=Guilds] .verdict")) == ["Never on offer"]
  tab.click("Add a technology to Medieval")
  expect trouble(tab, "Medieval") == ["2 discoveries missing"]
  tab.click("Add a technology to Ancient")
  expect trouble(tab, "Medieval") == ["1 discovery missing"]
  tab.click("Add a technology to Classical")
  expect tab.count(css(".trouble.locked")) == 0
}

test "an era is added, named and removed" {
  tab = open_tab("/")
  tab.click("Add an era")
  expect tab.is_focused("Name of era 6")
  enter(tab, "Name of era 6", "Atomic")
  expect tab.value("Discoveries that open Atomic") == "17"
  tab.click("Remove Industrial")
  expect tab.is_visible("Industrial was merged into Renaissance.")
  expect column(tab, "Renaissance").size == 9 and tab.value("Name of era 5") == "Atomic"
}

test "a thirteenth era is refused, and the only era can't be removed" {
  tab = open_tab("/")
  for _ in 0..8 { tab.click("Add an era") }
  expect tab.is_visible("A board holds at most 12 eras.")
  for _ in 0..11 { tab.click(css(".era:last-of-type .remove")) }
  expect column(tab, "Ancient").size == 25 and tab.count(css(".remove")) == 0
}

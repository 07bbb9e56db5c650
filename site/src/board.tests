import test_tabs { css, open_tab }
import ./helpers { column, turns_on }

with test_tabs

test "the first visit shows the sample, already played out" {
  tab = open_tab("/")
  expect column(tab, "Industrial") == ["Electricity", "Factories", "Steam Engine", "Railways"]

  // Pottery costs 15 at 5 a turn. Only the Beeliner goes elsewhere first.
  expect turns_on(tab, "Pottery") == "3 3 3 14"
  expect tab.texts(css("[data-name=Alchemy] .verdict")) == ["Nobody chose this"]
  expect tab.texts(css(".era[aria-label=Medieval] .trouble")) == ["Skipped by Thrifty"]
}

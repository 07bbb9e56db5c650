import test_tabs { css, open_tab, role, wait }
import ./helpers { enter, turns_on }

with test_tabs

test "the campaign's income, length and patience change what the cards show" {
  tab = open_tab("/")
  enter(tab, "Base income", "3")
  expect turns_on(tab, "Pottery").starts_with("5 5 5 ")
  enter(tab, "Turns", "5")
  expect turns_on(tab, "Pottery") == "5 5 5 –" and tab.count(css(".waited")) == 0
  enter(tab, "Long wait", "5")
  expect tab.count(css("[data-name=Pottery] .waited")) == 3
}

test "what a setting means is shown when the keys reach it" {
  tab = open_tab("/")
  tab.press_in("Base income", "tab")
  wait(1s)
  expect tab.texts(role(:tooltip))
    == ["This many turns from one discovery to the next, or more, is marked"]
}

import test_tabs { BrowserTab, becomes_true, css, open_tab, wait }
import ./helpers { card, enter, hold_over, open_board, start_from }

with test_tabs

const the_switch = "Weigh the cards"

fn progress(tab: BrowserTab) -> List<Text> { tab.texts(css(".weighed")) }

fn finish(tab: BrowserTab, cards: Int = 25) {
  expect becomes_true(30s, () => progress(tab) == ["{cards} of {cards} weighed"])
}

fn weigh_all(tab: BrowserTab, cards: Int = 25) {
  tab.click(the_switch)
  finish(tab, cards)
}

fn marks(tab: BrowserTab) -> List<Text> { tab.texts(css(".tech .mark")) }

fn mark(tab: BrowserTab, name: Str) -> Text {
  tab.texts(css("[data-name='{name}'] .mark")).join("")
}

fn paying(tab: BrowserTab) -> Int { tab.count(css(".mark[data-verdict=pays]")) }

test "the switch marks each card, and changes nothing else" {
  tab = open_board()
  games = css(".arrivals, .lane, .trouble, .impact")
  (played, boxes) = (tab.texts(games), tab.bounding_boxes(css(".tech, .arrivals")))
  expect not tab.is_checked(the_switch) and marks(tab).is_empty() and progress(tab).is_empty()
  weigh_all(tab)
  expect mark(tab, "Mining") == "Pays +2,935" and paying(tab) == 15
  expect mark(tab, "Astronomy") == "Pays if taken early +27"
  expect mark(tab, "Steel") == "Needed −126" and mark(tab, "Gunpowder") == "Needed −266"
  expect mark(tab, "Railways") == "Never worth taking −1,417"
  expect mark(tab, "War Elephants") == "Never worth taking"
  expect tab.texts(games) == played and tab.bounding_boxes(css(".tech, .arrivals")) == boxes
  expect tab.is_disabled("Undo") and tab.stored(:unsent, "design") is none

  at_the_end = marks(tab)
  tab.type("Turn", "7")
  expect marks(tab) == at_the_end
  tab.reload()
  expect not tab.is_checked(the_switch)
}

test "starting over from a sample weighs that" {
  tab = open_tab("/")
  weigh_all(tab)
  start_from(tab, "The Far Shore, with a locked era")
  finish(tab, 14)
  expect mark(tab, "Seed Ships") == "Out of reach" and mark(tab, "Warp Gate") == "Out of reach"
  expect mark(tab, "Foundries") == "Needed −9" and mark(tab, "Shipyards") == "Needed −192"
  expect mark(tab, "Terraforming") == "Never worth taking −182"
  expect mark(tab, "Weather Nets") == "Never worth taking −55" and paying(tab) == 8
  for name in ["Foundries", "Shipyards"] {
    tab.click("Edit {name}")
    expect tab.texts(css(".need")) == ["The Beeliner's goal needs it."]
  }
}

test "a drag hides the marks, even before the card has left its place" {
  tab = open_board()
  weigh_all(tab)
  resting = marks(tab)
  tab.press_in("Move Banking", "space")
  expect marks(tab).is_empty()
  tab.press("escape")
  expect marks(tab) == resting
  hold_over(tab, "Banking", "Philosophy")
  expect marks(tab).is_empty()
  tab.pointer_up()
  finish(tab)
  expect marks(tab).size == 25 and marks(tab) != resting
}

test "the switch and its count keep clear of the other tools" {
  tab = open_tab("/")
  weigh_all(tab)
  for width in [360, 650, 900] {
    tab.resize(width, 740)
    tools = tab.bounding_box(css(".tools"))
    expect tab.bounding_boxes(css(".weighing > *")).all(box => not box.overlaps(tools))
    expect not tab.overflows_horizontally(css("html, .weighing, .weighing > *"))
  }
}

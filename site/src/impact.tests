import test_tabs { BrowserTab, css, open_tab, role }
import ./helpers { column, enter, hold_over, open_board, turns_on }

with test_tabs

fn impact(tab: BrowserTab) -> List<Text> { tab.texts(css(".impact p")) }

fn all_turns(tab: BrowserTab) -> List<Text> {
  ["Guilds", "Universities", "Factories", "Sailing"].map(name => turns_on(tab, name))
}

test "a drag shows what the drop will do, and the drop does just that" {
  tab = open_board()
  settled = all_turns(tab)
  hold_over(tab, "Banking", "Philosophy")
  expect tab.texts(css(".tech:has(.bound) .name")) == ["Guilds"]
  expect tab.is_visible("Comes along to Classical")
  (previewed, promise) = (all_turns(tab), impact(tab)[0])
  expect previewed != settled and promise.starts_with("With Banking and Guilds in Classical: ")
  tab.pointer_up()
  expect all_turns(tab) == previewed and tab.count(css(".bound")) == 0
  expect impact(tab)
    == [promise.replace("With Banking and Guilds in", "Banking and Guilds moved to")]
}

test "a drag that's abandoned leaves no trace" {
  tab = open_board()
  settled = all_turns(tab)
  hold_over(tab, "Banking", "Philosophy")
  expect tab.count(css(".shift")) > 0
  tab.press("escape")
  tab.pointer_up()
  expect all_turns(tab) == settled and tab.count(css(".shift")) == 0
}

test "an edit's shifts are shown on the cards and the lanes, until they're hidden" {
  tab = open_tab("/")
  enter(tab, "Turns", "10")
  tab.click("Edit Pottery")
  enter(tab, "Cost", "9")

  // Thrifty and Rusher go from turns 3, 7 and 10 to 2, 6 and 9. The Investor goes from 3 and 8 to
  // 2 and 7, and gains Sailing, for which it has 26 points on turn 10.
  expect impact(tab) == ["After that change: 8 discoveries sooner and 1 gained."]
  expect tab.texts(css("[data-name=Mining] .shift")) == ["−1", "−1"]
  expect tab.texts(css("[data-name=Sailing] .shift")) == ["new"]
  expect tab.texts(css(".lane[data-player=thrifty] mark")) == ["−1"]
  expect tab.is_visible(role(:img, "Thrifty got it on turn 6, 1 turn sooner than before"))
  tab.click("Hide changes")
  expect tab.count(css(".shift, mark")) == 0
}

test "a change that doesn't matter says so, and Undo drops the comparison" {
  tab = open_tab("/")
  enter(tab, "Campaign title", "Six Ages")
  expect impact(tab) == ["After that change: every discovery keeps its turn."]
  tab.click("Undo")
  expect impact(tab)[0].starts_with("Drag a card") and tab.value("Campaign title") == "Five Ages"
}

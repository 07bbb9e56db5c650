import test_tabs { BrowserTab, css, open_tab, role }
import ./helpers { enter, open_file }
import ./rules/design_file
import ./rules/test_boards { busy_tree, campaign }
import ./rules/players { Run }

with test_tabs

fn first_rows(tab: BrowserTab, count: Int) -> List<Text> {
  tab.texts(css("dialog tbody tr:has(td + td) > *"))[..count * 5]
    .chunks(5)
    .map(cells => cells.join("|"))
}

test "a ledger shows each purchase, and a bonus from the turn after it" {
  tab = open_tab("/")
  tab.click("Investor's ledger")
  expect first_rows(tab, 3) == ["3|Pottery|5|15|0", "8|Writing|6|30|0", "12|Sailing|8|25|7"]
  tab.click(role(:tab, "Beeliner"))
  expect first_rows(tab, 1) == ["4|Mining|5|20|0"]
  tab.click(role(:tab, "Thrifty"))
  tab.click("Show the turns spent saving")
  expect first_rows(tab, 4) == ["1||5|0|5", "2||5|0|10", "3|Pottery|5|15|0", "4||6|0|6"]
  tab.press("escape")
  expect tab.count(css("dialog")) == 0
}

test "a ledger says when each era opened, even one that has no room on the timeline" {
  tab = open_tab("/")

  // Thrifty's third discovery comes on the last turn.
  enter(tab, "Turns", "10")
  tab.click("Thrifty's ledger")
  expect tab.texts(css(".openings")) == ["Opens Classical on turn 10."]
  tab.click(role(:tab, "Investor"))
  expect tab.texts(css(".openings")) == ["Opens no later era."]
}

test "each ledger gives every era that its player opened, with the turn" {
  set_time_limit(120s)
  design = campaign(busy_tree(each(0..4)), 3, 12)
  tab = open_tab("/")
  open_file(tab, design_file.write(design))
  tab.click("Thrifty's ledger")
  for Run { player, game } in players.play_all(design) {
    tab.click(role(:tab, player.label))
    told = tab.texts(css(".openings"))
      .join("")
      .split(' ')
      .filter_map(word => { word.replace(",", "").replace(".", "").to_int() })

    expect told == [1, 2, 3].filter_map(era => game.opened_on(era)).filter(turn => turn > 0)
  }
}

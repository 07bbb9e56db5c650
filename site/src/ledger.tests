import test_tabs { BrowserTab, css, open_tab, role }

with test_tabs

fn first_rows(tab: BrowserTab, count: Int) -> List<Text> {
  tab.texts(css("dialog tbody tr:has(td + td) > *"))[..count * 5]
    .chunks(5)
    .map(cells => cells.join("|"))
}

test "a ledger shows each purchase, and a bonus from the turn after it" {
  tab = open_tab("/")
  tab.click("Investor's ledger")
  expect first_rows(tab, 3) == ["3|Pottery|5|15|0", "8|Writing|6|30|0", "12|Sailing|8|25|7"]
  tab.click(role(:tab, "Beeliner"))
  expect first_rows(tab, 1) == ["4|Mining|5|20|0"]
  tab.click(role(:tab, "Thrifty"))
  tab.click("Show the turns spent saving")
  expect first_rows(tab, 4) == ["1||5|0|5", "2||5|0|10", "3|Pottery|5|15|0", "4||6|0|6"]
  tab.press("escape")
  expect tab.count(css("dialog")) == 0
}

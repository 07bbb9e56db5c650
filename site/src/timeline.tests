import test_tabs { BrowserTab, css, open_tab, role, wait }
import ./helpers { card, column, enter, largest_board, open_board, open_file, turns_on }

with test_tabs

fn in_lane(player: Str, selector: Str) -> Text { css(".lane[data-player={player}] {selector}") }

fn clock(tab: BrowserTab) -> Text { tab.texts(css(".clock")).join("") }

test "a lane shows when each era opened, and crosses out those that were skipped" {
  tab = open_tab("/")

  // These are the turns of Thrifty's 3rd, 7th, 10th and 15th discoveries.
  expect tab.texts(in_lane("thrifty", ".span"))
    == ["Ancient", "10 Classical", "28 Medieval", "42 Renaissance", "66 Industrial"]
  expect tab.texts(in_lane("thrifty", "s")) == ["Medieval", "Renaissance"]
  expect tab.count(in_lane("beeliner", ".span")) == 4
    and tab.count(in_lane("beeliner", ".dot")) == 14
}

test "discoveries and waits are drawn at their turns" {
  tab = open_board()
  track = tab.bounding_box(in_lane("beeliner", ".track"))
  steel = tab.bounding_box(in_lane("beeliner", ".dot[data-tip='Steel, turn 50']"))
  waited = tab.bounding_box(css(".wait[data-tip='Beeliner waits 17 turns for Steel']"))
  edges = [waited.x, waited.x + waited.width, steel.x + steel.width / 2.0]
  expect edges.map(x => ((x - track.x) / track.width * 90.0).round()) == [33.0, 50.0, 50.0]
}

test "winding back shows where each player stood" {
  tab = open_tab("/")
  tab.type("Turn", "5")

  // Thrifty spent its first 15 points on Pottery, and has since had two turns at 6.
  expect tab.texts(in_lane("thrifty", ".standing > *"))
    == ["1 found · 6 a turn", "12/20 for Mining"]
  tab.type("Turn", "3")
  expect tab.texts(in_lane("thrifty", ".standing > *")) == ["1 found · 5 a turn", "0 in hand"]
}

test "Play starts over, can be paused, and stops at the end" {
  tab = open_tab("/")
  tab.click("Play")
  expect clock(tab) == "Turn 0 of 90"
  wait(2100ms)
  tab.click("Pause")
  wait(5s)
  expect clock(tab) == "Turn 12 of 90"
  tab.click("Play")
  wait(20s)
  expect clock(tab) == "Turn 90 of 90" and tab.is_visible("Play")
}

test "the turn stays within a campaign whose length changes" {
  tab = open_tab("/")
  enter(tab, "Turns", "120")
  expect clock(tab) == "Turn 120 of 120" and tab.value("Turn") == "120"
  tab.type("Turn", "110")
  tab.click("Undo")
  expect clock(tab) == "Turn 90 of 90"
}

test "the cards show only what has happened by the chosen turn" {
  tab = open_tab("/")
  tab.type("Turn", "7")
  expect turns_on(tab, "Mining") == "7 7 · 4" and turns_on(tab, "Writing") == "· · … ·"
  expect tab.attribute(css("[data-name=Writing] [data-player=investor]"), "aria-label")
    == "Investor has saved 24 of 30"
  expect tab.count(css(".why-unchosen")) == 0 and tab.count(css(".waited")) == 0
  tab.type("Turn", "90")
  expect tab.texts(css(".why-unchosen"))
    == ["Nobody chose this", "Nobody chose this", "Still being saved for"]
  expect tab.texts(css(".tech:has(.waited) .name")) == ["Steel", "Gunpowder"]
}

test "an era's band and a player's savings are drawn to scale" {
  tab = open_board()
  track = tab.bounding_box(in_lane("thrifty", ".track"))
  band = tab.bounding_box(in_lane("thrifty", ".span[data-tip^=Medieval]"))
  edges = [band.x, band.x + band.width]
  expect edges.map(x => ((x - track.x) / track.width * 90.0).round()) == [28.0, 42.0]

  // The Investor has 24 of the 30 points.
  tab.type("Turn", "7")
  chip = tab.bounding_box(css("[data-name=Writing] [data-player=investor]"))
  saved = tab.bounding_box(css("[data-name=Writing] .savings"))
  expect (saved.width / chip.width * 30.0).round() == 24.0
}

fn whole_cards(tab: BrowserTab, era: Str) -> Int {
  board = tab.bounding_box(css(".scroller"))
  column(tab, era).count(name => {
    box = tab.bounding_box(card(name))
    board.y <= box.y and box.y + box.height <= board.y + board.height
  })
}

test "folding the timeline makes room for more cards, and isn't an edit" {
  tab = open_tab("/")
  tab.resize(1280, 720)
  expect whole_cards(tab, "Ancient") == 4
  tab.click("Fold the timeline")
  expect whole_cards(tab, "Ancient") == 6 and tab.count(css(".lane")) == 0
  tab.click("Play")
  wait(2100ms)
  tab.click("Pause")
  expect clock(tab) == "Turn 12 of 90"
  tab.type("Turn", "7")
  expect turns_on(tab, "Mining") == "7 7 · 4" and tab.is_disabled("Undo")
  tab.click("Unfold the timeline")
  expect tab.texts(css(".lane .player")) == ["Thrifty", "Rusher", "Investor", "Beeliner"]
}

test "the timeline folds and unfolds by the keys" {
  tab = open_tab("/")
  tab.press_in("Turn", "tab")
  expect tab.attribute(role(:button, "Fold the timeline"), "aria-expanded") == "true"
  tab.press("enter")
  expect tab.count(css(".lane")) == 0
  expect tab.attribute(role(:button, "Unfold the timeline"), "aria-expanded") == "false"
  tab.press("space")
  expect tab.count(css(".lane")) == 4
}

test "crowded discoveries are drawn thin enough to stay apart" {
  set_time_limit(120s)
  tab = open_board()
  expect tab.bounding_boxes(in_lane("thrifty", ".dot")).all(dot => dot.width.round() == 10.0)
  open_file(tab, largest_board())
  wait(1s)
  for player in ["thrifty", "rusher", "investor", "beeliner"] {
    dots = tab.bounding_boxes(in_lane(player, ".dot"))
    expect dots.size > 50 and dots.all(dot => dot.width > 0.99)
    for i in 1..dots.size { expect dots[i - 1].x + dots[i - 1].width < dots[i].x }
  }
}

test "an era's opening turn shows whole or not at all" {
  set_time_limit(120s)
  tab = open_board()
  open_file(tab, largest_board())

  // The first eras then last only 11 turns each.
  enter(tab, "Base income", "200")
  var whole = 0, hidden = 0
  for width in [1440, 1000, 360] {
    tab.resize(width, 900)
    wait(1s)
    bands = tab.bounding_boxes(css(".span:has(b)"))
    for i, turn in tab.bounding_boxes(css(".span b")) {
      if turn.overlaps(bands[i]) {
        expect turn.x + turn.width <= bands[i].x + bands[i].width
        whole += 1
      } else {
        hidden += 1
      }
    }
  }

  expect whole > 0 and hidden > 0
}

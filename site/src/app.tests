import test_tabs { becomes_true, css, open_tab, wait }
import ./helpers {
  card, column, enter, hold_over, largest_board, open_board, open_file, saved, start_from, turns_on,
}
import ./rules/design { Design }
import ./rules/design_file
import ./rules/tree { Era, Tree }

with test_tabs

test "the page fits a phone, and an open card comes into sight" {
  tab = open_tab("/")
  tab.resize(360, 740)
  expect not tab.overflows_horizontally(css("html"))
  tab.click("Edit Pottery")
  cost = tab.bounding_box("Cost")
  expect 0.0 < cost.y and cost.y + cost.height < 740.0
  expect not tab.overflows_horizontally(css("html"))
}

test "a card can be dropped anywhere in an era, even an empty one" {
  tab = open_board()
  start_from(tab, "The Far Shore, with a locked era")
  tab.click("Add an era")
  tab.point_at(card("Warp Gate"), 60.0, 30.0)
  tab.pointer_down()
  tab.point_at(css(".era[aria-label='Era 5']"), 100.0, 480.0)
  wait(500ms)
  tab.pointer_up()
  expect column(tab, "Era 5") == ["Warp Gate"]
}

test "clicking and typing at random breaks nothing" {
  set_time_limit(120s)
  open_tab("/").run_random_steps(60)
}

test "the largest board can be opened, edited, dragged and played" {
  set_time_limit(120s)
  tab = open_board()
  open_file(tab, largest_board())
  expect tab.count(css(".tech")) == 200
  tab.click("Edit Tech 1")
  expect tab.value("Cost") == "10"
  enter(tab, "Cost", "8")
  expect turns_on(tab, "Tech 1").starts_with("1 ")
  hold_over(tab, "Tech 18", "Tech 2")
  expect tab.has_text(css(".impact"), "With Tech 18 in Era 1")
  tab.pointer_up()
  expect column(tab, "Era 1").has("Tech 18")
  tab.type("Turn", "1")
  expect turns_on(tab, "Tech 1").starts_with("1 ") and turns_on(tab, "Tech 2").starts_with("· ")
}

test "a full board refuses another card, and that isn't a step to undo" {
  set_time_limit(120s)
  tab = open_tab("/")
  open_file(tab, largest_board())
  tab.click("Add a technology to Era 1")
  expect tab.is_visible("A board holds at most 200 technologies.")
  expect tab.count(css(".tech")) == 200 and tab.count(css(".inspector")) == 0
  tab.click("Undo")
  expect tab.value("Campaign title") == "Five Ages" and tab.count(css(".tech")) == 25
  expect tab.is_disabled("Undo")
}

test "an era is moved on the largest board, and one Undo puts it back" {
  set_time_limit(120s)
  var design = design_file.parse(largest_board())
  for tech in design.tree.columns()[11] {
    for need in tech.needs { design.tree.unlink(tech.id, need) }
  }

  tab = open_board()
  open_file(tab, design_file.write(design))
  (before, cards) = (saved(tab), column(tab, "Era 12"))
  tab.click("Move earlier: Era 12")
  expect tab.value("Name of era 11") == "Era 12" and column(tab, "Era 12") == cards
  expect tab.count(css(".tech")) == 200
  tab.click("Undo")
  expect saved(tab) == before
}

test "a control's tooltip is on the control itself, where the focus can open it" {
  tab = open_tab("/")
  wrapped = css("[data-tip] :is(input, select, button)")
  expect tab.count(wrapped) == 0 and tab.count(css("button[data-tip]")) > 0
  tab.click("Edit Pottery")
  expect tab.count(wrapped) == 0
}

test "the longest names and largest numbers stay in their places" {
  set_time_limit(120s)
  long = each("Word ".repeat(20) + "end", "W".repeat(80))
  var tree = Tree("{long} 1")
  tree.add_era(Era { name: "{long} 2", opens_at: 999 })
  for id in 0..3 { tree.add_tech(id, "{long} {id}", 0, 999_999, 9999) }
  tree.link(1, 0)
  tree.link(2, 1)
  tab = open_tab("/")
  tab.resize(each(360, 1000), 760)
  open_file(tab, design_file.write(Design {
    title: long,
    income: 9999,
    turns: 500,
    long_wait: 8,
    tree,
  }))

  boxes = css("html, .tech, .era, .timeline, #panel")
  expect not tab.overflows_horizontally(boxes)
  tab.press_in(css("#card-1"), "enter")
  expect not tab.overflows_horizontally(boxes)
  tab.press_in("Thrifty's ledger", "enter")
  expect not tab.overflows_horizontally(css("dialog"))
}

test "README.md's example runs as it's shown" {
  set_time_limit(120s)
  tab = open_board()
  before = column(tab, "Classical")
  expect column(tab, "Renaissance").has("Banking") and turns_on(tab, "Banking") == "70 53 50 –"
  hold_over(tab, "Banking", "Philosophy")
  tab.pointer_up()
  expect tab.texts(css(".impact p")) == [
    "Banking and Guilds moved to Classical: 20 discoveries sooner, 6 later, 3 gained and 4 lost.",
  ]
  expect tab.texts(css("[data-name=Banking] .arrival"))[1..3] == ["R – lost", "I 39 −11"]
  tab.click("Weigh the cards")
  expect becomes_true(30s, () => tab.texts(css(".weighed")) == ["25 of 25 weighed"])
  expect tab.texts(css("[data-name=Banking] .mark")) == ["Pays +1,460"]
  poor = tab.texts(css("[data-kind=never_worth] .subject"))
  expect poor.size == 7 and poor[0] == "War Elephants"
  tab.click("Undo")
  expect column(tab, "Classical") == before
}

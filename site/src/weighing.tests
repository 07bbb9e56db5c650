import random
import test_tabs { BrowserTab, becomes_true, css, open_tab, role, wait }
import ./helpers { enter, hold_over, largest_board, open_board, open_file, saved, start_from }
import ./rules/design_file
import ./rules/test_boards { busy_tree, campaign, land_sea_and_sky, mill_and_statue }
import ./rules/tree { Tree }
import ./words

with test_tabs

const the_switch = "Weigh the cards"

fn progress(tab: BrowserTab) -> List<Text> { tab.texts(css(".weighed")) }

fn finish(tab: BrowserTab, cards: Int = 25) {
  expect becomes_true(30s, () => progress(tab) == ["{cards} of {cards} weighed"])
}

fn weigh_all(tab: BrowserTab, cards: Int = 25) {
  tab.click(the_switch)
  finish(tab, cards)
}

fn marks(tab: BrowserTab) -> List<Text> { tab.texts(css(".tech .mark")) }

fn mark(tab: BrowserTab, name: Str) -> Text {
  tab.texts(css("[data-name='{name}'] .mark")).join("")
}

fn paying(tab: BrowserTab) -> Int { tab.count(css(".mark[data-verdict=pays]")) }

const both_lists = "[data-kind=never_worth], [data-kind=pays_early]"

fn cards_and_worths(tab: BrowserTab, kind: Str) -> List<Text> {
  tab.texts(css("[data-kind={kind}] li")).map(line => line.replace("Its best worth is ", ""))
}

fn shows_no_verdicts(tab: BrowserTab) -> Bool { tab.count(css(".mark, {both_lists}")) == 0 }

test "the switch marks each card, and changes nothing else" {
  tab = open_board()
  games = css(".arrivals, .lane, .trouble, .impact")
  (played, boxes) = (tab.texts(games), tab.bounding_boxes(css(".tech, .arrivals")))
  expect not tab.is_checked(the_switch) and shows_no_verdicts(tab) and progress(tab).is_empty()
  weigh_all(tab)
  expect mark(tab, "Mining") == "Pays +2,935" and paying(tab) == 15
  expect mark(tab, "Astronomy") == "Pays if taken early +27"
  expect mark(tab, "Steel") == "Needed −126" and mark(tab, "Gunpowder") == "Needed −266"
  expect mark(tab, "Railways") == "Never worth taking −1,417"
  expect mark(tab, "War Elephants") == "Never worth taking"
  expect tab.texts(games) == played and tab.bounding_boxes(css(".tech, .arrivals")) == boxes
  expect tab.is_disabled("Undo") and saved(tab) is none

  at_the_end = marks(tab)
  tab.type("Turn", "7")
  expect marks(tab) == at_the_end
  tab.reload()
  expect not tab.is_checked(the_switch)
}

test "starting over from a sample weighs that" {
  tab = open_tab("/")
  weigh_all(tab)
  start_from(tab, "The Far Shore, with a locked era")
  finish(tab, 14)
  expect mark(tab, "Seed Ships") == "Out of reach" and mark(tab, "Warp Gate") == "Out of reach"
  expect mark(tab, "Foundries") == "Needed −9" and mark(tab, "Shipyards") == "Needed −192"
  expect mark(tab, "Terraforming") == "Never worth taking −182"
  expect mark(tab, "Weather Nets") == "Never worth taking −55" and paying(tab) == 8
  for name in ["Foundries", "Shipyards"] {
    tab.click("Edit {name}")
    expect tab.texts(css(".need")) == ["The Beeliner's goal needs it."]
  }
}

test "a drag hides the marks and lists, even before the card has left its place" {
  tab = open_board()
  weigh_all(tab)
  resting = marks(tab)
  tab.press_in("Move Banking", "space")
  expect shows_no_verdicts(tab)
  tab.press("escape")
  expect marks(tab) == resting
  hold_over(tab, "Banking", "Philosophy")
  expect shows_no_verdicts(tab)
  tab.pointer_up()
  finish(tab)
  expect marks(tab).size == 25 and marks(tab) != resting
}

test "the switch and its count keep clear of the other tools" {
  tab = open_tab("/")
  weigh_all(tab)
  for width in [360, 650, 900] {
    tab.resize(width, 740)
    tools = tab.bounding_box(css(".tools"))
    expect tab.bounding_boxes(css(".weighing > *")).all(box => not box.overlaps(tools))
    expect not tab.overflows_horizontally(css("html, .weighing, .weighing > *"))
  }
}

test "a top card's tab stands apart from its era's label" {
  set_time_limit(120s)
  tab = open_board()
  weigh_all(tab)
  (label, verdict) = (css("[aria-label=Renaissance] .trouble"), css("[data-name=Astronomy] .mark"))
  above = tab.bounding_box(label)
  expect tab.bounding_box(verdict).y - (above.y + above.height) >= 6.0
}

fn expect_five_ages_lists(tab: BrowserTab) {
  expect cards_and_worths(tab, "never_worth") == [
    "War Elephants Nobody gets it in time, even by heading for it.",
    "Railways −1,417.",
    "Alchemy −1,236.",
    "Steam Engine −426.",
    "Electricity −356.",
    "Factories −267.",
    "Printing Press −61.",
  ]
  expect cards_and_worths(tab, "pays_early") == ["Astronomy +27."]
}

test "the findings gain two lists, whose cards can be opened" {
  tab = open_tab("/")
  old_findings = css(".findings details:not({both_lists})")
  before = tab.texts(old_findings)
  weigh_all(tab)
  expect_five_ages_lists(tab)
  expect tab.texts(old_findings) == before
  tab.type("Turn", "7")
  tab.click(role(:button, "Astronomy"))
  expect tab.value("Name") == "Astronomy"
  expect_five_ages_lists(tab)
}

test "an edit or an Undo takes the verdicts away at once, and brings new ones" {
  set_time_limit(120s)
  tab = open_tab("/")
  weigh_all(tab)
  tab.click("Edit Printing Press")
  enter(tab, "Cost", "200")
  expect shows_no_verdicts(tab) and progress(tab) == ["0 of 25 weighed"]
  finish(tab)
  expect mark(tab, "Printing Press") == "Pays +86"
  expect mark(tab, "Astronomy") == "Never worth taking −10"
  expect cards_and_worths(tab, "pays_early").is_empty()
  tab.click("Undo")
  expect shows_no_verdicts(tab)
  finish(tab)
  expect_five_ages_lists(tab)
  tab.click("Close card")
  enter(tab, "Turns", "110")
  finish(tab)
  expect cards_and_worths(tab, "never_worth")
    == ["Alchemy −827.", "War Elephants −700.", "Railways −533."]
  expect paying(tab) == 22
}

test "the all-clear shows only once weighing has found nothing" {
  var design = mill_and_statue(7)
  design.tree.set_cost(2, 1)
  (design.goal, design.long_wait, design.turns) = (2, 50, 20)
  tab = open_tab("/")
  all_clear = css(".findings .success")
  open_file(tab, design_file.write(design))
  tab.click(the_switch)
  expect not tab.is_visible(all_clear) and tab.is_visible("Still weighing, so there may be more.")
  finish(tab, 2)
  expect tab.is_visible(all_clear) and not tab.is_visible("Still weighing, so there may be more.")
  enter(tab, "Turns", "6")
  finish(tab, 2)
  expect cards_and_worths(tab, "never_worth") == ["Mill −2."] and not tab.is_visible(all_clear)
  tab.click(the_switch)
  expect tab.is_visible(all_clear)
}

type Step = edit_board | undo | open_another | flip | pause

// The marks that the saved board should get, in its order.
fn exact_marks(tab: BrowserTab) -> List<Text> {
  design = design_file.parse(saved(tab) else panic("a board was opened"))
  report = Report.of(design)
  design.tree.cards().map(tech => {
    weight = worth.weigh(report, tech.id)
    "{weight.verdict().label} {weight.best().map(words.worth) else ""}".trim()
  })
}

test "whatever two tabs do while they weigh, each mark on show is exact" {
  set_time_limit(120s)
  var dice = random.new(each(0..3))
  tabs = [open_tab("/"), open_tab("/")]
  open_file(tabs[0], design_file.write(campaign(busy_tree(0), 3, 20)))
  for tab in tabs { tab.click(the_switch) }
  for _ in 0..40 {
    tab = tabs[dice.below(2)]
    match Step.all[dice.below(Step.all.size)] {
      :edit_board => enter(tab, "Turns", "{10 + dice.below(30)}")
      :undo => tab.press_in("Play", "ctrl+z")
      :open_another => {
        open_file(tab, design_file.write(campaign(busy_tree(dice.below(99)), 3, 20)))
        if tab.is_visible("Replace") { tab.click("Replace") }
      }
      :flip => tab.click(the_switch)
      :pause => wait(10ms * dice.below(15))
    }

    exact = exact_marks(tab)
    for either in tabs {
      so_far = marks(either)
      expect so_far == exact[..so_far.size]
      if either.is_checked(the_switch) {
        expect progress(either) == ["{so_far.size} of 10 weighed"]
      } else {
        expect shows_no_verdicts(either) and progress(either).is_empty()
      }
    }
  }

  wait(1s)
  expect tabs.all(tab => not tab.is_checked(the_switch) or marks(tab) == exact_marks(tab))
}

test "the largest board can be edited and switched off while it's being weighed" {
  set_time_limit(10m)
  tab = open_board()
  open_file(tab, largest_board())
  tab.click(the_switch)
  wait(100ms)
  expect 0 < marks(tab).size < 200
  tab.click(the_switch)
  wait(100ms)
  expect shows_no_verdicts(tab) and progress(tab).is_empty()

  tab.click(the_switch)
  tab.click("Edit Tech 1")
  wait(100ms)
  expect 0 < marks(tab).size < 200
  enter(tab, "Cost", "80")
  expect tab.texts(css("[data-name='Tech 1'] .cost")) == ["80 pts"] and shows_no_verdicts(tab)
  finish(tab, 200)
  verdicts = css(".mark, {both_lists}")
  edited = tab.texts(verdicts)
  tab.reload()
  expect not tab.is_checked(the_switch)
  weigh_all(tab, 200)
  expect tab.texts(verdicts) == edited
}

test "a worth of nine digits shows whole, on its card and in the panel" {
  set_time_limit(120s)
  var tree = Tree("Only")
  for id in 0..200 {
    tree.add_tech(id, "Tech {id}", 0, 1, 9999)
    if id > 0 { tree.link(id, 0) }
  }

  tab = open_tab("/")
  open_file(tab, design_file.write(campaign(tree, 9999, 500)))
  for _ in 0..5 { tab.click("Add an era") }
  tab.click("Edit Tech 0")
  tab.click(the_switch)
  wait(50ms)

  // The bonuses are paid for 499 turns, 498 and so on down to 300, which is 79,900 in all.
  expect mark(tab, "Tech 0") == "Pays +798,920,099"
  expect tab.texts(css(".fates .worth")) == List.filled(8, "+798,920,099")
  expect not tab.overflows_horizontally(css(".mark, .fates td, #panel"))
}

test "an open card stays open when its era is moved, and the verdicts follow" {
  tab = open_tab("/")
  open_file(tab, design_file.write(land_sea_and_sky()))
  weigh_all(tab, 4)
  tab.click("Edit Sails")
  expect mark(tab, "Sails") == "Pays +28" and mark(tab, "Kites") == "Needed −30"
  tab.click("Move later: Sea")
  finish(tab, 4)
  expect tab.value("Name") == "Sails" and tab.value("Era") == "2"
  expect tab.texts(css(".inspector select option")) == ["Land", "Sky", "Sea"]
  expect mark(tab, "Sails") == "Pays +8" and mark(tab, "Kites") == "Needed −2"
  tab.click("Edit Kites")
  expect tab.texts(css(".need")) == ["Without it, Sea would have 1 discovery missing."]
}

import ./gates
import ./test_boards { Few, Several, Sketch, busy_tree, campaign, three_eras }
import ./model { Twist }
import ./tree { Era, Tree }

fn history(run: Run) -> Text {
  run.game.found.map(made => "{made.tech.name} {made.turn}").join(", ")
}

// Each player has a reason to take these in an order of its own.
fn crossroads() -> Tree {
  var tree = Tree("Early")
  tree.add_era(Era { name: "Late", opens_at: 1 })
  tree.add_tech(1, "Song", 0, 10, 0)
  tree.add_tech(2, "Nets", 0, 20, 0)
  tree.add_tech(3, "Seeds", 0, 30, 0)
  tree.add_tech(4, "Farms", 0, 30, 10)
  tree.add_tech(5, "Maps", 1, 40, 0)
  tree.add_tech(6, "Ships", 1, 50, 0)
  tree.link(4, 3)
  tree.link(6, 2)
  tree
}

test "each player follows its habit" {
  expect play_all(campaign(crossroads(), 10, 20)).map(history) == [
    "Song 1, Nets 3, Seeds 6, Farms 9, Maps 11, Ships 14",
    "Song 1, Maps 5, Nets 7, Ships 12, Seeds 15, Farms 18",
    "Seeds 3, Farms 6, Song 7, Nets 8, Maps 10, Ships 12",
    "Nets 2, Ships 7, Song 8, Seeds 11, Farms 14, Maps 16",
  ]
}

test "the Beeliner heads for the card that was chosen" {
  design = Design { ..campaign(crossroads(), 10, 6), goal: 4 }
  expect history(play_all(design)[3]) == "Seeds 3, Farms 6"
}

test "a tie goes to the card that's higher on the board" {
  var tree = Tree("Only")
  tree.add_tech(1, "Left", 0, 5, 1)
  tree.add_tech(2, "Right", 0, 5, 1)
  tree.reorder(2, 1)
  expect play_all(campaign(tree, 5, 2)).all(run => history(run) == "Right 1, Left 2")
}

test "with no cards, the points pile up" {
  expect play_all(campaign(Tree("Empty"), 3, 4)).all(run => run.game.turns[3].points == 12)
}

test "a player heads for a card once its era opens, and then returns to its habit" {
  expect play_early(campaign(crossroads(), 10, 20), 6).map(history) == [
    "Song 1, Nets 3, Ships 8, Seeds 11, Farms 14, Maps 16",
    "Song 1, Nets 3, Ships 8, Maps 12, Seeds 15, Farms 18",
    "Seeds 3, Nets 5, Ships 10, Farms 13, Song 14, Maps 16",
    "Nets 2, Ships 7, Song 8, Seeds 11, Farms 14, Maps 16",
  ]
}

test "the Beeliner keeps its goal without another card, and buys cheaply if the goal is gone" {
  design = Design { ..campaign(crossroads(), 10, 20), goal: each(none, some(6)) }
  expect history(play_without(design, 3)[3]) == "Nets 2, Ships 7, Song 8, Maps 12"
  expect history(play_without(design, 2)[3]) == "Song 1, Seeds 4, Farms 7, Maps 9"
}

test "the players agree with a slow model" (sketch: Sketch, extra_income: Few, goal: Several?) {
  expect_as_modeled(Design { ..campaign(sketch.tree(), 1 + extra_income, 30), goal })
}

test "they also agree on boards whose later eras open" (
  seed: Int,
  extra_income: Few,
  goal: Several?,
) {
  expect_as_modeled(Design { ..campaign(busy_tree(seed), 1 + extra_income, 30), goal })
}

fn expect_as_modeled(design: Design) {
  expect_games(play_all(design), design, :as_played)
  for id in [0, 3] {
    if not design.tree.techs.has(id) { continue }
    expect_games(play_without(design, id), design, :without(id))
    expect_games(play_early(design, id), design, :early(id))
  }
}

fn expect_games(runs: [Run], design: Design, twist: Twist) {
  for run in runs {
    modeled = model.play(design, run.player, twist)
    expect Map.of(run.game.found, made => (made.tech.id, made.turn)) == modeled.found
    expect run.game.turns.map(turn => turn.points) == modeled.points
  }
}

fn all_open(tree: Tree, new_cards: Int, era: Size) -> Bool {
  var grown = copy tree
  for _ in 0..new_cards { grown.add_tech(grown.unused_id(), "New", 0, 1, 0) }
  play_all(campaign(grown, 100, 25)).all(run => run.game.is_open(era))
}

test "adding the missing number of cards opens an era, and one fewer doesn't" (
  sketch: Sketch,
  era: Few,
) {
  tree = sketch.tree()
  missing = gates.missing(tree, era)
  expect all_open(tree, missing, era)
  if missing > 0 { expect not all_open(tree, missing - 1, era) }
}

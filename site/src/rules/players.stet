// The simulated players, and how each one picks what to research.
part proofs/players

import ./design { Design }
import ./game { Game, pace_opens_eras }
import ./tree { Group, Id, Tech, Tree }

pub table Player | label: Str | habit: Str {
  thrifty        | "Thrifty"  | "Always buys the cheapest card on offer."
  rusher         | "Rusher"   | "Goes for the cards of the newest open era, by the cheapest way."
  investor       | "Investor" | "Seeks the most income for its points, among the eras it has opened."
  beeliner       | "Beeliner" | "Heads for the starred card, and buys cheaply when it can't."
}

pub data Run { key player: Player, game: Game }

// The way to an undiscovered card. `cost` and `bonus` add up the card and all that it still needs.
data Route { id: Id, era: Size, cost: Int, bonus: Int }

// `goal` is the Beeliner's card, and `early` is one that every player heads for once its era opens.
data Targets { goal: Id?, early: Id? = none }

type Lineages = Map<Id, Set<Id>>

// There's one run for each player, in the players' order, and each is of this design's campaign.
pub spec fn are_runs_of(runs: [Run], design: Design) -> Bool {
  runs.size == Player.all.size
    and (every player: Player { runs[Int(player)].player == player })
    and every run in runs { is_game_of(run.game, design) }
}

// It was played on this tree, with this income, for all the turns, by a player who kept trying.
pub spec fn is_game_of(game: Game, design: Design) -> Bool {
  identical(game.tree, design.tree)
    and game.base_income == design.income
    and game.turns.size == design.turns
    and game.ends_trying()
    and game.opens_eras_in_time()
}

// Plays the whole campaign once for each player.
pub fn play_all(design: Design) -> List<Run> {
  claim are_runs_of(result, design)

  play_each(design, Targets { goal: design.goal_card()?.id })
}

// The same without a card and all that need it. No other card takes the place of a goal that's
// gone.
pub fn play_without(design: Design, id: Id) -> List<Run> {
  claim are_runs_of(result, Design { ..design, tree: design.tree.without(id) })

  rest = Design { ..design, tree: design.tree.without(id) }
  play_each(rest, Targets { goal: design.goal_in(rest.tree) })
}

// The same with each player heading for a card, from when its era opens until it has it.
pub fn play_early(design: Design, id: Id) -> List<Run> {
  claim are_runs_of(result, design)

  play_each(design, Targets { goal: design.goal_card()?.id, early: id })
}

fn play_each(design: Design, targets: Targets) -> List<Run> {
  claim are_runs_of(result, design)

  (routes, lineages) = (first_routes(design.tree), all_lineages(design.tree))
  var runs = List<Run>()
  for i, player in Player.all {
    invariant runs.size == i
      and every j, run in runs { run.player == Player.all[j] and is_game_of(run.game, design) }

    runs.push(Run { player, game: play(design, player, routes, lineages, targets) })
  }

  runs
}

fn all_lineages(tree: Tree) -> Lineages {
  claim are_lineages(result, tree)

  var lineages = Lineages()
  for id, _ in tree.techs { lineages[id] = Set.of(tree.lineage(id)) }
  lineages
}

fn first_routes(tree: Tree) -> List<Route> {
  claim every game: Game {
    if identical(game.tree, tree) and game.found.is_empty() { are_routes(result, game) }
  }

  tree.cards().map(tech => {
    steps = tree.lineage(tech.id)
    Route {
      id: tech.id,
      era: tech.era,
      cost: steps.sum(id => tree.techs[id].cost),
      bonus: steps.sum(id => tree.techs[id].bonus),
    }
  })
}

// A player makes up its mind after each discovery, and saves until it can pay.
fn play(
  design: Design,
  player: Player,
  take routes: List<Route>,
  lineages: Lineages,
  targets: Targets,
) -> Game {
  proved require are_lineages(lineages, design.tree)
    and are_routes(routes, Game(design.tree, design.income))
  claim is_game_of(result, design)

  var game = Game(design.tree, design.income)
  var aim = choose(player, game, routes, lineages, targets)
  for _ in 0..design.turns {
    invariant identical(game.tree, design.tree)
      and are_routes(routes, game)
      and game.is_sensible(aim)
    invariant game.ends_trying() and game.keeps_pace()

    spec before = game
    spec old_routes = routes
    game.take_turn(aim)
    if aim is some(id) and game.has(id) {
      shorten(edit routes, design.tree.techs[id], lineages)
      proof routes_follow(before, game, old_routes, routes, id, lineages)
      aim = choose(player, game, routes, lineages, targets)
    }
  }

  proof pace_opens_eras(game)
  game
}

// Takes a discovery off every route that it was on.
fn shorten(edit routes: List<Route>, found: Tech, lineages: Lineages) {
  claim is_shortened(old routes, routes, found, lineages)

  routes.retain(route => route.id != found.id)
  for edit route in routes {
    if lineages[route.id].has(found.id) {
      route.cost -= found.cost
      route.bonus -= found.bonus
    }
  }
}

// A player picks a target, and then the cheapest card on offer that leads there. With no target, or
// no way to make for it yet, it picks the cheapest of all. The routes are in the board's order, so
// a tie goes to the card that comes first.
fn choose(
  player: Player,
  game: Game,
  routes: [Route],
  lineages: Lineages,
  targets: Targets,
) -> Id? {
  proved require are_routes(routes, game)
  claim game.is_sensible(result)

  prove every route in routes {
    game.can_research(route.id)
      == (game.is_open(route.era) and route.cost == game.tree.techs[route.id].cost)
  } by {
    costs_only_itself(game, route.id, game.tree.lineage(route.id))
  }

  open = routes.filter(route => game.is_open(route.era))
  habit = match player {
    :thrifty => none
    :rusher => open.min_by(route => (-route.era, route.cost))?.id
    :investor => best_return(open)?.id
    :beeliner => targets.goal
  }

  target = if open.any(route => route.id == targets.early) { targets.early } else { habit }

  // A route that costs only what its own card does has nothing else left on it.
  on_offer = open.filter(route => route.cost == game.tree.techs[route.id].cost)
  on_the_way = on_offer.filter(route => target is some(end) and lineages[end].has(route.id))
  choices = if on_the_way.is_empty() { on_offer } else { on_the_way }
  choices.min_by(route => route.cost)?.id
}

// The route with the most bonus for its cost, or of two that are as good, the cheaper. The ratios
// are compared by cross-multiplying, so nothing is rounded.
fn best_return(routes: [Route]) -> Route? {
  var best = try routes.first()
  for route in routes {
    lead = route.bonus * best.cost - best.bonus * route.cost
    if lead > 0 or (lead == 0 and route.cost < best.cost) { best = route }
  }

  best
}

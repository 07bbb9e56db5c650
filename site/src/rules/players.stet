// The simulated players, and how each one picks what to research.
import ./design { Design }
import ./game { Game }
import ./tree { Id, Tech }

pub table Player | label: Str | habit: Str {
  thrifty        | "Thrifty"  | "Always buys the cheapest card on offer."
  rusher         | "Rusher"   | "Goes for the cards of the newest open era, by the cheapest way."
  investor       | "Investor" | "Seeks the most income for its points, among the eras it has opened."
  beeliner       | "Beeliner" | "Heads for the starred card, and buys cheaply when it can't."
}

pub data Run { key player: Player, game: Game }

// A card, with those of its lineage that are still to be discovered.
data Route { target: Tech, steps: List<Tech> }

fn Route.cost(self) -> Int { @steps.sum(tech => tech.cost) }

fn Route.bonus(self) -> Int { @steps.sum(tech => tech.bonus) }

// Plays the whole campaign once for each player.
pub fn play_all(design: Design) -> List<Run> {
  cards = design.tree.cards()
  routes = cards.map(target => {
    lineage = Set.of(design.tree.lineage(target.id))
    Route { target, steps: cards.filter(tech => lineage.has(tech.id)) }
  })

  Player.all.map(player => Run { player, game: play(design, player, routes) })
}

// A player makes up its mind after each discovery, and saves until it can pay.
fn play(design: Design, player: Player, take routes: List<Route>) -> Game {
  goal = design.goal_card()?.id
  var game = Game(design.tree, design.income)
  var aim = choose(player, game, routes, goal)
  for _ in 0..design.turns {
    game.take_turn(aim)
    if aim is some(id) and game.has(id) {
      routes.retain(route => route.target.id != id)
      for edit route in routes { route.steps.retain(tech => tech.id != id) }
      aim = choose(player, game, routes, goal)
    }
  }

  game
}

// The routes and their steps are in the board's order, so a tie goes to the card that comes first.
fn choose(player: Player, game: Game, routes: [Route], goal: Id?) -> Id? {
  open = routes.filter(route => game.is_open(route.target.era))
  cheapest = try open.min_by(route => route.cost())
  route = match player {
    :thrifty => cheapest
    :rusher => try open.min_by(route => (-route.target.era, route.cost()))
    :investor => best_return(open, cheapest)
    :beeliner => routes.first_where(route => route.target.id == goal) else cheapest
  }

  next_step(game, route) else next_step(game, cheapest)
}

fn next_step(game: Game, route: Route) -> Id? {
  route.steps.filter(tech => game.can_research(tech.id)).min_by(tech => tech.cost)?.id
}

// The route with the most bonus for its cost, or of two that are as good, the cheaper. The ratios
// are compared by cross-multiplying, so nothing is rounded.
fn best_return(routes: [Route], first: Route) -> Route {
  var best = first
  for route in routes {
    lead = route.bonus() * best.cost() - best.bonus() * route.cost()
    if lead > 0 or (lead == 0 and route.cost() < best.cost()) { best = route }
  }

  best
}

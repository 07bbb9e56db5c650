part of players

spec fn are_lineages(lineages: Lineages, tree: Tree) -> Bool {
  every id, _ in tree.techs {
    lineages.has(id) and every other: Id { lineages[id].has(other) == tree.lineage(id).has(other) }
  }
}

spec fn cost_left(game: Game, steps: [Id]) -> Int {
  steps.sum(id => if game.has(id) { 0 } else { game.tree.techs.get(id)?.cost else 0 })
}

// Just the undiscovered cards have routes, and each costs what's left to buy on the way.
spec fn are_routes(routes: [Route], game: Game) -> Bool {
  (every id, _ in game.tree.techs {
    game.has(id) or any route in routes { route.id == id }
  })
    and every route in routes {
      game.tree.techs.has(route.id)
        and not game.has(route.id)
        and route.era == game.tree.techs[route.id].era
        and route.cost == cost_left(game, game.tree.lineage(route.id))
    }
}

spec fn is_shortened(before: [Route], after: [Route], found: Tech, lineages: Lineages) -> Bool {
  kept = before.filter(route => route.id != found.id)
  after.size == kept.size and every i, route in after {
    is_on_it = lineages.has(route.id) and lineages[route.id].has(found.id)
    route.id == kept[i].id
      and route.era == kept[i].era
      and route.cost == kept[i].cost - if is_on_it { found.cost } else { 0 }
  }
}

proof fn routes_follow(
  before: Game,
  after: Game,
  old_routes: [Route],
  routes: [Route],
  id: Id,
  lineages: Lineages,
) {
  require identical(after.tree, before.tree) and before.can_research(id)
  require every other: Id { after.has(other) == (other == id or before.has(other)) }
  require are_lineages(lineages, before.tree) and are_routes(old_routes, before)
  require is_shortened(old_routes, routes, before.tree.techs[id], lineages)
  claim are_routes(routes, after)

  prove every other, _ in before.tree.techs {
    steps = before.tree.lineage(other)
    cost_left(after, steps)
      == cost_left(before, steps) - if steps.has(id) { before.tree.techs[id].cost } else { 0 }
  } by {
    one_step_less(before, after, before.tree.lineage(other), id)
  }

  kept = old_routes.filter(route => route.id != id)
  prove every i, route in routes {
    route.id == kept[i].id and old_routes.has(kept[i]) and route.id != id
  }

  prove every other, _ in before.tree.techs {
    after.has(other) or any route in kept { route.id == other }
  }

  prove every other, _ in before.tree.techs {
    after.has(other) or any route in routes { route.id == other }
  }
}

proof fn one_step_less(before: Game, after: Game, steps: [Id], id: Id) {
  require identical(after.tree, before.tree) and before.tree.techs.has(id) and not before.has(id)
  require every other: Id { after.has(other) == (other == id or before.has(other)) }
  require steps.all_distinct(step => step)
  claim cost_left(after, steps)
    == cost_left(before, steps) - if steps.has(id) { before.tree.techs[id].cost } else { 0 }

  if steps.size > 0 { one_step_less(before, after, steps[1..], id) }
}

// No card is free, so a route costs only what its own card does when the rest is discovered. That's
// so once the direct prerequisites are, since nothing is discovered before its own.
proof fn costs_only_itself(game: Game, id: Id, steps: [Id]) {
  require game.tree.techs.has(id) and not game.has(id)
  require steps.size > 0 and steps[0] == id and tree.is_traced(game.tree.techs, steps)
  require steps.all(step => game.tree.techs.has(step))
    and game.tree.techs[id].needs.all(need => steps.has(need))
  claim (cost_left(game, steps) == game.tree.techs[id].cost)
    == game.tree.techs[id].needs.all(need => game.has(need))

  prove cost_left(game, steps) == game.tree.techs[id].cost + cost_left(game, steps[1..])
  prove not tree.is_circle(game.tree.techs, Group { ids: [id] }.ids)

  if game.tree.techs[id].needs.all(need => game.has(need)) {
    prove every other, tech in game.tree.techs {
      if game.has(other) { tech.needs.all(need => game.has(need)) }
    }

    prove every i in 1..steps.size { game.has(steps[i]) }
  }
}

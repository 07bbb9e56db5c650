// A slow model of the players, which works everything out afresh on each turn.
import ./design { Design }
import ./players { Player }
import ./tree { Id, Tech, Tree }

pub type Twist = as_played | without(Id) | early(Id)

// The turn of each discovery, the points left after each turn, and all the income collected.
pub data Played { found: Map<Id, Int> = Map(), points: List<Int> = [], collected: Int = 0 }

pub fn play(design: Design, player: Player, twist: Twist) -> Played {
  var played = Played {}, points = 0, income: Int = design.income
  for turn in 1..=design.turns {
    points += income
    played.collected += income
    if aim(design, player, twist, played.found.keys()) is some(tech) and points >= tech.cost {
      points -= tech.cost
      income += tech.bonus
      played.found[tech.id] = turn
    }

    played.points.push(points)
  }

  played
}

fn lacking(tree: Tree, id: Id, owned: [Id]) -> List<Tech> {
  tree.cards().filter(tech => not owned.has(tech.id) and tree.lineage(id).has(tech.id))
}

fn aim(design: Design, player: Player, twist: Twist, owned: [Id]) -> Tech? {
  tree = design.tree
  cards = tree.cards().filter(tech => not (twist is :without(id) and tree.lineage(tech.id).has(id)))
  open = cards.filter(tech => {
    not owned.has(tech.id) and tree.eras[..tech.era + 1].all(era => owned.size >= era.opens_at)
  })

  on_offer = open.filter(tech => tech.needs.all(need => owned.has(need)))
  habit = match player {
    :thrifty => none
    :rusher => open.min_by(tech => (-tech.era, lacking(tree, tech.id, owned).sum(it => it.cost)))
    :investor => open.min_by(tech => {
      steps = lacking(tree, tech.id, owned)
      cost = steps.sum(it => it.cost)
      (-steps.sum(it => it.bonus) * 1_000_000 / cost, cost)
    })
    :beeliner => cards.first_where(tech => tech == design.goal_card())
  }

  target = open.first_where(tech => twist == :early(tech.id)) else habit
  on_the_way = on_offer.filter(tech => target is some(end) and tree.lineage(end.id).has(tech.id))
  on_the_way.min_by(tech => tech.cost) else on_offer.min_by(tech => tech.cost)
}

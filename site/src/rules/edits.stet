// Each thing that a designer can do to a design, as a value.
import ./design { Design, Turns }
import ./game { Income }
import ./tree { Bonus, Cost, Era, Gate, Id, Name, Tech, Tree }

pub type Edit =
  | move(id: Id, era: Size, above: Id?)
  | add_tech(id: Id, era: Size)
  | rename_tech(id: Id, name: Name)
  | set_cost(id: Id, cost: Cost)
  | set_bonus(id: Id, bonus: Bonus)
  | set_needs(id: Id, needs: List<Id>)
  | remove_tech(id: Id)
  | add_era
  | rename_era(era: Size, name: Name)
  | set_gate(era: Size, opens_at: Gate)
  | move_era(from: Size, to: Size)
  | remove_era(era: Size)
  | set_title(Name)
  | set_income(Income)
  | set_turns(Turns)
  | set_long_wait(Turns)
  | set_goal(Id)

// Returns the changed design, or fails with the tree's refusal, so an edit is never half made.
pub fn apply(take design: Design, change: Edit) -> Design {
  claim if change is :move(id, era, _) {
    succeeds == ((old design).tree.techs.has(id) and era < (old design).tree.eras.size)
  }

  claim if succeeds and change is :move(id, era, _) { is_move(old design, result, id, era) }

  // An era is kept from passing its neighbor only by a prerequisite.
  claim if change is :move_era(from, to) and (from - to).abs() == 1 {
    succeeds == (old design).tree.can_swap_with_next(min(from, to))
  }

  // An edit does to each card just what it says, and only deleting a card loses one.
  claim if succeeds {
    every id, was in (old design).tree.techs {
      match result.tree.techs.get(id) {
        some(now) => change != :remove_tech(id) and is_edited(was, now, change)
        none => change == :remove_tech(id)
      }
    }
  }

  claim if succeeds {
    every id, now in result.tree.techs {
      (old design).tree.techs.has(id) or change == :add_tech(id, now.era)
    }
  }

  claim if succeeds and change is :add_tech(id, era) {
    not (old design).tree.techs.has(id) and result.tree.techs.get(id)?.era == era
  }

  // The same goes for the gates, the campaign's numbers, the names and the goal.
  claim if succeeds { has_edited_numbers(old design, result, change) }
  claim if succeeds { has_edited_names(old design, result, change) }
  claim if succeeds { result.goal == edited_goal((old design).goal, change) }

  match change {
    :move(id, era, above) => {
      design.tree.move(id, era)
      design.tree.reorder(id, above)
    }
    :add_tech(id, era) => {
      design.tree.add_tech(id, "New technology", era, usual_cost(design.tree, era), 0)
    }
    :rename_tech(id, name) => design.tree.rename_tech(id, name)
    :set_cost(id, cost) => design.tree.set_cost(id, cost)
    :set_bonus(id, bonus) => design.tree.set_bonus(id, bonus)
    :set_needs(id, needs) => set_needs(edit design.tree, id, needs)
    :remove_tech(id) => {
      design.tree.remove_tech(id)
      if design.goal == id { design.goal = none }
    }
    :add_era => design.tree.add_era(next_era(design.tree))
    :rename_era(era, name) => design.tree.rename_era(era, name)
    :set_gate(era, opens_at) => design.tree.set_gate(era, opens_at)
    :move_era(from, to) => design.tree.swap_eras(from, to)
    :remove_era(era) => design.tree.remove_era(era)
    :set_title(title) => design.title = title
    :set_income(income) => design.income = income
    :set_turns(turns) => design.turns = turns
    :set_long_wait(turns) => design.long_wait = turns
    :set_goal(id) => design.goal = id
  }

  design
}

// The card is in the era that was asked for, and all that has changed is that some others have
// come there too, because they had to.
pub spec fn is_move(before: Design, after: Design, id: Id, era: Size) -> Bool {
  (was, now) = (before.tree, after.tree)
  now.techs.get(id)?.era == era
    and now.eras == was.eras
    and after.has_campaign_of(before)
    and (every other: Id { now.techs.has(other) == was.techs.has(other) })
    and (every other, card in was.techs {
      now.techs[other] == card or now.techs[other] == Tech { ..card, era }
    })
    and tree.moves_only_what_it_must(was.techs, now.techs, id, era)
}

spec fn is_edited(was: Tech, now: Tech, change: Edit) -> Bool {
  match change {
    :move(_, era, _) => now == was or now == Tech { ..was, era }
    :rename_tech(id, name) if id == was.id => now == Tech { ..was, name }
    :set_cost(id, cost) if id == was.id => now == Tech { ..was, cost }
    :set_bonus(id, bonus) if id == was.id => now == Tech { ..was, bonus }
    :set_needs(id, needs) if id == was.id => now == Tech { ..was, needs: now.needs }
      and every need: Id { now.needs.has(need) == needs.has(need) }
    :remove_tech(id) => now == Tech { ..was, needs: was.needs.filter(need => need != id) }
    :move_era(from, to) if was.era == from => now == Tech { ..was, era: to }
    :move_era(from, to) if was.era == to => now == Tech { ..was, era: from }
    :remove_era(era) => now == Tech { ..was, era: now.era }
      and now.era == if was.era < era { was.era } else { max(was.era - 1, 0) }
    else => now == was
  }
}

spec fn has_edited_numbers(was: Design, now: Design, change: Edit) -> Bool {
  now.income == (if change is :set_income(income) { income } else { was.income })
    and now.turns == (if change is :set_turns(turns) { turns } else { was.turns })
    and now.long_wait == (if change is :set_long_wait(turns) { turns } else { was.long_wait })
    and has_edited_gates(was.tree.eras, now.tree.eras, change)
}

spec fn has_edited_gates(was: [Era], now: [Era], change: Edit) -> Bool {
  if change is :remove_era(removed) {
    return now.size == was.size - 1 and every at in 1..now.size {
      now[at].opens_at == was[if at < removed { at } else { at + 1 }].opens_at
    }
  }

  now.size == was.size + (if change is :add_era { 1 } else { 0 }) and every at, era in was {
    now[at].opens_at
      == if change is :set_gate(gate, opens_at) and gate == at { opens_at } else { era.opens_at }
  }
}

spec fn has_edited_names(was: Design, now: Design, change: Edit) -> Bool {
  now.title == (if change is :set_title(title) { title } else { was.title })
    and every at, era in was.tree.eras {
      match change {
        :remove_era(removed) if removed == at => true
        :remove_era(removed) if removed < at => now.tree.eras[at - 1].name == era.name
        :rename_era(renamed, name) if renamed == at => now.tree.eras[at].name == name
        :move_era(from, to) if from == at => now.tree.eras[to].name == era.name
        :move_era(from, to) if to == at => now.tree.eras[from].name == era.name
        else => now.tree.eras[at].name == era.name
      }
    }
}

spec fn edited_goal(was: Id?, change: Edit) -> Id? {
  match change {
    :set_goal(id) => id
    :remove_tech(id) if was == id => none
    else => was
  }
}

fn set_needs(edit tree: Tree, id: Id, needs: [Id]) {
  claim tree.eras == old tree.eras and tree.techs.keys() == (old tree.techs).keys()
  claim every other, was in old tree.techs {
    tree.techs.get(other) is some(now)
      and now == Tech { ..was, needs: now.needs }
      and (other == id or now == was)
  }

  claim if succeeds and tree.techs.has(id) {
    every need: Id { tree.techs[id].needs.has(need) == needs.has(need) }
  }

  former = copy (tree.techs.get(id)?.needs else [])
  for at, need in former {
    invariant (tree.techs.get(id)?.needs else []).all(left => former[at..].has(left))

    tree.unlink(id, need)
  }

  for at, need in needs {
    invariant if tree.techs.has(id) {
      every other: Id { tree.techs[id].needs.has(other) == needs[..at].has(other) }
    }

    tree.link(id, need)
  }
}

// A new card starts at the median cost of its era, or of the nearest earlier one that has cards.
fn usual_cost(tree: Tree, era: Size) -> Cost {
  cards = tree.cards().filter(tech => tech.era <= era)
  nearest = cards.last()?.era else return 20
  costs = cards.filter(tech => tech.era == nearest).map(tech => tech.cost).sorted()
  costs[costs.size / 2]
}

// A new era asks for two thirds of the cards so far, so that it can be opened.
fn next_era(tree: Tree) -> Era {
  Era { name: "Era {tree.eras.size + 1}", opens_at: (tree.techs.size * 2).ceil_div(3) }
}

// Each thing that a designer can do to a design, as a value.
import ./design { Design, Turns }
import ./game { Income }
import ./tree { Bonus, Cost, Era, Gate, Id, Name, Tech, Tree }

pub type Edit =
  | move(id: Id, era: Size, above: Id?)
  | add_tech(id: Id, era: Size)
  | rename_tech(id: Id, name: Name)
  | set_cost(id: Id, cost: Cost)
  | set_bonus(id: Id, bonus: Bonus)
  | set_needs(id: Id, needs: List<Id>)
  | remove_tech(id: Id)
  | add_era
  | rename_era(era: Size, name: Name)
  | set_gate(era: Size, opens_at: Gate)
  | remove_era(era: Size)
  | set_title(Name)
  | set_income(Income)
  | set_turns(Turns)
  | set_long_wait(Turns)
  | set_goal(Id)

// Returns the changed design, or fails with the tree's refusal, so an edit is never half made.
pub fn apply(take design: Design, change: Edit) -> Design {
  claim if change is :move(id, era, _) {
    succeeds == ((old design).tree.techs.has(id) and era < (old design).tree.eras.size)
  }

  claim if succeeds and change is :move(id, era, _) { is_move(old design, result, id, era) }

  match change {
    :move(id, era, above) => {
      design.tree.move(id, era)
      design.tree.reorder(id, above)
    }
    :add_tech(id, era) => {
      design.tree.add_tech(id, "New technology", era, usual_cost(design.tree, era), 0)
    }
    :rename_tech(id, name) => design.tree.rename_tech(id, name)
    :set_cost(id, cost) => design.tree.set_cost(id, cost)
    :set_bonus(id, bonus) => design.tree.set_bonus(id, bonus)
    :set_needs(id, needs) => set_needs(edit design.tree, id, needs)
    :remove_tech(id) => {
      design.tree.remove_tech(id)
      if design.goal == id { design.goal = none }
    }
    :add_era => design.tree.add_era(next_era(design.tree))
    :rename_era(era, name) => design.tree.rename_era(era, name)
    :set_gate(era, opens_at) => design.tree.set_gate(era, opens_at)
    :remove_era(era) => design.tree.remove_era(era)
    :set_title(title) => design.title = title
    :set_income(income) => design.income = income
    :set_turns(turns) => design.turns = turns
    :set_long_wait(turns) => design.long_wait = turns
    :set_goal(id) => design.goal = id
  }

  design
}

// The card is in the era that was asked for, and all that has changed is that some others have
// come there too, because they had to.
pub spec fn is_move(before: Design, after: Design, id: Id, era: Size) -> Bool {
  (was, now) = (before.tree, after.tree)
  now.techs.get(id)?.era == era
    and now.eras == was.eras
    and after.has_campaign_of(before)
    and (every other: Id { now.techs.has(other) == was.techs.has(other) })
    and (every other, card in was.techs {
      now.techs[other] == card or now.techs[other] == Tech { ..card, era }
    })
    and tree.moves_only_what_it_must(was.techs, now.techs, id, era)
}

fn set_needs(edit tree: Tree, id: Id, needs: [Id]) {
  for need in copy (tree.techs.get(id)?.needs else []) { tree.unlink(id, need) }
  for need in needs { tree.link(id, need) }
}

// A new card starts at the median cost of its era, or of the nearest earlier one that has cards.
fn usual_cost(tree: Tree, era: Size) -> Cost {
  cards = tree.cards().filter(tech => tech.era <= era)
  nearest = cards.last()?.era else return 20
  costs = cards.filter(tech => tech.era == nearest).map(tech => tech.cost).sorted()
  costs[costs.size / 2]
}

// A new era asks for two thirds of the cards so far, so that it can be opened.
fn next_era(tree: Tree) -> Era {
  Era { name: "Era {tree.eras.size + 1}", opens_at: (tree.techs.size * 2).ceil_div(3) }
}

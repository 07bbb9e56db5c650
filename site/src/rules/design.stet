// All that a designer sets: the tree, and the campaign that it's tried in.
import ./game { Income }
import ./tree { Id, Name, Tech, Tree }

pub type Turns = Int where 1 <= it <= 500, "must be a whole number from 1 to 500"

pub data Design {
  title: Name,
  // What every player collects on each turn, before any bonus.
  income: Income,
  turns: Turns,
  // A wait of this many turns or more is marked.
  long_wait: Turns,
  // The card that the designer has chosen for the Beeliner to head for.
  goal: Id? = none,
  tree: Tree,
}

// Until a goal is chosen, it's the costliest card of the latest era that has any.
pub fn Design.goal_card(self) -> Tech? {
  if @goal is some(id) and @tree.techs.get(id) is some(chosen) { return chosen }
  @tree.cards().min_by(tech => (-tech.era, -tech.cost))
}

// The Beeliner's goal, unless it's gone from this part of the tree.
pub fn Design.goal_in(self, rest: Tree) -> Id? {
  goal = try @goal_card()
  if rest.techs.has(goal.id) { goal.id } else { none }
}

// The two differ in nothing but their trees.
pub spec fn Design.has_campaign_of(self, other: Design) -> Bool {
  (@title, @income, @turns, @long_wait, @goal)
    == (other.title, other.income, other.turns, other.long_wait, other.goal)
}

// The two look and play alike. A goal only counts if it's on the board.
pub spec fn Design.is_same_board(self, other: Design) -> Bool {
  (@title, @income, @turns, @long_wait) == (other.title, other.income, other.turns, other.long_wait)
    and @tree.eras == other.tree.eras
    and @tree.techs == other.tree.techs
    and @tree.cards() == other.tree.cards()
    and @goal == if other.goal is some(id) and other.tree.techs.has(id) { other.goal } else { none }
}

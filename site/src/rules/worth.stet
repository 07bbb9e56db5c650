// What a card is worth to each player, and the verdict on it.
import ./design { Design }
import ./game { Game }
import ./gates
import ./players { Player, Run }
import ./report { Report }
import ./tree { Id, Tech, Tree }

pub table Verdict | label: Str {
  out_of_reach    | "Out of reach"
  pays            | "Pays"
  pays_early      | "Pays if taken early"
  needed          | "Needed"
  never_worth     | "Never worth taking"
}

// The turn on which a game got the card, and the card's worth in that game.
pub data Purchase { turn: Int, worth: Int }

// An era that can open, and the discoveries that it would have missing without the card.
pub data Lock { key era: Size, missing: Int }

pub data Weight {
  tech: Tech,
  // These are in the players' order, with none for a game that didn't get the card.
  as_played: List<Purchase?>,
  early: List<Purchase?>,
  is_in_reach: Bool,
  // It's the Beeliner's goal, or the goal needs it.
  is_on_way_to_goal: Bool,
  locks: List<Lock>,
}

pub fn Weight.verdict(self) -> Verdict {
  if not @is_in_reach { return :out_of_reach }
  if @as_played.any(pays) { return :pays }
  if @early.any(pays) { return :pays_early }
  if @is_on_way_to_goal or not @locks.is_empty() { :needed } else { :never_worth }
}

fn pays(purchase: Purchase?) -> Bool { purchase is some(made) and made.worth >= 0 }

pub fn Weight.best(self) -> Int? {
  (@as_played + @early).filter_map(purchase => purchase?.worth).max()
}

// The cards that have a verdict. Those with no worth come first, and then the lowest. Ties keep
// their order.
pub fn ranked(weights: [Weight], verdict: Verdict) -> List<Weight> {
  weights.filter(weight => weight.verdict() == verdict).sorted_by(weight => match weight.best() {
    none => (0, 0)
    some(best) => (1, best)
  })
}

pub fn weigh(report: Report, id: Id) -> Weight {
  require report.design.tree.techs.has(id)

  design = report.design
  (tech, rest) = (design.tree.techs[id], design.tree.without(id))
  without = players.play_without(design, id)
  Weight {
    tech,
    as_played: purchases(tech, report.runs, without),
    early: purchases(tech, players.play_early(design, id), without),
    is_in_reach: report.runs.any(run => run.game.is_open(tech.era)),
    is_on_way_to_goal: design.goal_in(rest) is none,
    locks: new_locks(design.tree, rest),
  }
}

fn purchases(tech: Tech, runs: [Run], without: [Run]) -> List<Purchase?> {
  require runs.size == without.size

  List.filled_by(runs.size, i => purchase(tech, runs[i].game, without[i].game))
}

fn purchase(tech: Tech, game: Game, without: Game) -> Purchase? {
  turn = try game.turn_of(tech.id)
  Purchase { turn, worth: collected(game) - collected(without) - tech.cost }
}

fn collected(game: Game) -> Int { game.turns.sum(turn => turn.income) }

fn new_locks(whole: Tree, rest: Tree) -> List<Lock> {
  require rest.eras.size == whole.eras.size

  var locks = List<Lock>()
  for era in 0..whole.eras.size {
    missing = gates.missing(rest, era)
    if missing > 0 and gates.missing(whole, era) == 0 { locks.push(Lock { era, missing }) }
  }

  locks
}

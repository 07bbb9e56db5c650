// What a card is worth to each player, and the verdict on it.
import ./design { Design }
import ./game { Game }
import ./gates
import ./players { Player, Run }
import ./report { Report }
import ./tree { Id, Tech, Tree }

pub table Verdict | label: Str {
  out_of_reach    | "Out of reach"
  pays            | "Pays"
  pays_early      | "Pays if taken early"
  needed          | "Needed"
  never_worth     | "Never worth taking"
}

// The turn on which a game got the card, and the card's worth in that game.
pub data Purchase { turn: Int, worth: Int }

// An era that can open, and the discoveries that it would have missing without the card.
pub data Lock { key era: Size, missing: Int }

pub data Weight {
  tech: Tech,
  // These are in the players' order, with none for a game that didn't get the card.
  as_played: List<Purchase?>,
  early: List<Purchase?>,
  is_in_reach: Bool,
  // It's the Beeliner's goal, or the goal needs it.
  is_on_way_to_goal: Bool,
  locks: List<Lock>,
}

pub fn Weight.verdict(self) -> Verdict {
  // No card is written off while some game shows a gain, and none is said to pay unless one does.
  claim (result is :pays | :pays_early) == (@is_in_reach and @best() is some(best) and best >= 0)
  claim (result == :pays)
    == (@is_in_reach and any game in @as_played { game is some(made) and made.worth >= 0 })
  claim (result == :out_of_reach) == not @is_in_reach
  claim if result is :needed | :never_worth {
    (result == :needed) == (@is_on_way_to_goal or @locks.size > 0)
  }

  if not @is_in_reach { return :out_of_reach }
  if @as_played.any(pays) { return :pays }
  if @early.any(pays) { return :pays_early }
  if @is_on_way_to_goal or not @locks.is_empty() { :needed } else { :never_worth }
}

fn pays(purchase: Purchase?) -> Bool { purchase is some(made) and made.worth >= 0 }

pub fn Weight.best(self) -> Int? {
  claim every game in @as_played + @early {
    if game is some(made) { result is some(best) and made.worth <= best }
  }

  claim if result is some(best) {
    any game in @as_played + @early { game?.worth == best }
  }

  (@as_played + @early).filter_map(purchase => purchase?.worth).max()
}

// The cards that have a verdict. Those with no worth come first, and then the lowest. Ties keep
// their order.
pub fn ranked(weights: [Weight], verdict: Verdict) -> List<Weight> {
  claim is_permutation(result, weights.filter(weight => weight.verdict() == verdict))
  claim every i in 1..result.size {
    if result[i - 1].best() is some(lower) { result[i].best() is some(higher) and lower <= higher }
  }

  weights.filter(weight => weight.verdict() == verdict).sorted_by(weight => match weight.best() {
    none => (0, 0)
    some(best) => (1, best)
  })
}

pub fn weigh(report: Report, id: Id) -> Weight {
  require report.design.tree.techs.has(id)
  claim result.tech == report.design.tree.techs[id]

  // Each player's games are set against its own game without the card.
  claim are_purchases(
    result.as_played,
    result.tech,
    report.runs,
    players.play_without(report.design, id),
  )
  claim are_purchases(
    result.early,
    result.tech,
    players.play_early(report.design, id),
    players.play_without(report.design, id),
  )

  claim result.is_in_reach == any run in report.runs { run.game.is_open(result.tech.era) }
  claim result.is_on_way_to_goal
    == (report.design.goal_card() is some(goal)
      and not report.design.tree.without(id).techs.has(goal.id))
  claim are_new_locks(result.locks, report.design.tree, report.design.tree.without(id))

  design = report.design
  (tech, rest) = (design.tree.techs[id], design.tree.without(id))
  without = players.play_without(design, id)
  Weight {
    tech,
    as_played: purchases(tech, report.runs, without),
    early: purchases(tech, players.play_early(design, id), without),
    is_in_reach: report.runs.any(run => run.game.is_open(tech.era)),
    is_on_way_to_goal: design.goal_in(rest) is none,
    locks: new_locks(design.tree, rest),
  }
}

fn purchases(tech: Tech, runs: [Run], without: [Run]) -> List<Purchase?> {
  require runs.size == without.size
  claim are_purchases(result, tech, runs, without)

  List.filled_by(runs.size, i => purchase(tech, runs[i].game, without[i].game))
}

fn purchase(tech: Tech, game: Game, without: Game) -> Purchase? {
  turn = try game.turn_of(tech.id)
  Purchase { turn, worth: collected(game) - collected(without) - tech.cost }
}

fn collected(game: Game) -> Int { game.turns.sum(turn => turn.income) }

fn new_locks(whole: Tree, rest: Tree) -> List<Lock> {
  require rest.eras.size == whole.eras.size
  claim are_new_locks(result, whole, rest)

  var locks = List<Lock>()
  for era in 0..whole.eras.size {
    missing = gates.missing(rest, era)
    if missing > 0 and gates.missing(whole, era) == 0 { locks.push(Lock { era, missing }) }
  }

  locks
}

// Just the games that got the card have a purchase, which has the right turn and worth.
pub spec fn are_purchases(listed: [Purchase?], tech: Tech, runs: [Run], without: [Run]) -> Bool {
  listed.size == runs.size == without.size and every i, run in runs {
    listed[i]?.turn == run.game.turn_of(tech.id)
      and if listed[i] is some(made) {
        made.worth + tech.cost + without[i].game.turns.sum(turn => turn.income)
          == run.game.turns.sum(turn => turn.income)
      }
  }
}

// Just the eras that had none missing and now have some are listed, with their numbers.
pub spec fn are_new_locks(locks: [Lock], whole: Tree, rest: Tree) -> Bool {
  rest.eras.size == whole.eras.size and every lock: Lock {
    locks.has(lock)
      == (lock.era < whole.eras.size
        and gates.missing(whole, lock.era) == 0
        and lock.missing == gates.missing(rest, lock.era)
        and lock.missing > 0)
  }
}

// Deleting a card that's never worth taking, with all that need it, never locks an era or removes
// the goal. `after` is any board that keeps the gates, and the other cards in their eras.
pub proof fn deleting_is_safe(report: Report, id: Id, after: Tree) {
  require report.design.tree.techs.has(id) and weigh(report, id).verdict() == :never_worth
  require after.eras == report.design.tree.eras
  require every other, tech in report.design.tree.techs {
    report.design.tree.lineage(other).has(id) or after.techs.get(other)?.era == tech.era
  }

  claim if report.design.goal_card() is some(goal) { after.techs.has(goal.id) }
  claim every era in 0..after.eras.size {
    if gates.missing(report.design.tree, era) == 0 { gates.missing(after, era) == 0 }
  }

  (weight, rest) = (weigh(report, id), report.design.tree.without(id))

  // The card would otherwise be needed, so `rest` is safe, and `after` has at least its cards.
  prove not weight.is_on_way_to_goal and weight.locks.is_empty()
  prove every other, tech in rest.techs { after.techs.get(other)?.era == tech.era }
  prove every gate in 0..after.eras.size {
    gates.cards_before(rest, gate) <= gates.cards_before(after, gate)
  } by {
    gates.more_cards_count_for_more(rest, after, gate)
  }

  prove every era in 0..after.eras.size {
    if gates.missing(report.design.tree, era) == 0 { gates.missing(rest, era) == 0 }
  } by {
    prove not weight.locks.has(Lock { era, missing: gates.missing(rest, era) })
  }
}

// What a design's games show: long waits, skipped and unopened eras, and cards that nobody chose.
import ./design { Design }
import ./game { Game }
import ./gates
import ./players { Player, Run }
import ./tree { Id, Tech, Tree }

// A stretch without a discovery. It starts after turn `from`, and ends on turn `to` with the
// discovery of `aim`, or with the campaign. `aim` is none if there was nothing left to research.
pub data Wait { player: Player, from: Int, to: Int, aim: Tech?, is_rewarded: Bool }

pub fn Wait.turns(self) -> Int { @to - @from }

// Why nobody discovered a card.
pub type Reason =
  | era_shut
  | never_offered
  | passed_over(since: Int)
  | still_saving(player: Player, lacking: Int)

pub data Unchosen { tech: Tech, reason: Reason }

pub data EraReport {
  // The discoveries that are missing for anyone ever to open it.
  missing: Int,
  // Who ran out of turns before it opened, and how many discoveries short each was.
  fell_short: List<(Player, Int)>,
  skipped_by: List<Player>,
}

pub type Report {
  pub readonly design: Design,
  pub readonly runs: List<Run>,
  pub readonly eras: List<EraReport>,
  pub readonly long_waits: List<Wait>,
  pub readonly unchosen: List<Unchosen>,
}
  claim players.are_runs_of(@runs, @design)
  claim @eras.size == @design.tree.eras.size
  claim every era, report in @eras { report.tells_of(@design.tree, era, @runs) }
  // Each wait that's marked is a real one of at least the limit, and every such wait is marked.
  claim every wait in @long_waits {
    wait.to - wait.from >= @design.long_wait and any run in @runs { wait.happened_in(run) }
  }
  claim every run in @runs { lists_waits_of(@long_waits, run, @design.long_wait) }
  // The unchosen cards are those that no player got, and each has the right reason.
  claim every _, tech in @design.tree.techs {
    @unchosen.any(card => card.tech == tech) == not @runs.any(run => run.game.has(tech.id))
  }
  claim every card in @unchosen {
    @design.tree.techs.get(card.tech.id) == card.tech and card.is_explained_by(@runs)
  }

pub fn Report.of(design: Design) -> Report {
  claim identical(result.design, design)

  runs = players.play_all(design)
  Report {
    design,
    eras: List.filled_by(design.tree.eras.size, era => report_era(design, runs, era)),
    long_waits: long_waits(runs, design.long_wait),
    unchosen: unchosen(design.tree.cards(), runs),
    runs,
  }
}

pub fn Report.game_of(self, player: Player) -> read Game {
  claim every run in @runs {
    if run.player == player { identical(result, run.game) }
  }

  claim players.is_game_of(result, @design)
  claim never panics

  @runs[Int(player)].game
}

// The long wait that a player's discovery of this card ended, if there was one.
pub fn Report.wait_for(self, player: Player, id: Id) -> Wait? {
  claim if result is some(wait) {
    @long_waits.has(wait) and wait.player == player and wait.to == @game_of(player).turn_of(id)
  }

  @long_waits.first_where(wait => wait.player == player and wait.is_rewarded and wait.aim?.id == id)
}

pub fn Report.why_unchosen(self, id: Id) -> Reason? {
  claim if @design.tree.techs.get(id) is some(tech) {
    match result {
      some(reason) =>
        Unchosen { tech, reason }.is_explained_by(@runs) and not @runs.any(run => run.game.has(id))
      none => @runs.any(run => run.game.has(id))
    }
  }

  @unchosen.first_where(card => card.tech.id == id)?.reason
}

fn report_era(design: Design, runs: [Run], era: Size) -> EraReport {
  require era < design.tree.eras.size
  proved require players.are_runs_of(runs, design)
  claim result.tells_of(design.tree, era, runs)

  missing = gates.missing(design.tree, era)
  needed = gates.needed(design.tree, era)
  late = runs.filter(run => missing == 0 and run.game.found.size < needed)
  EraReport {
    missing,
    fell_short: late.map(run => (run.player, needed - run.game.found.size)),
    skipped_by: runs.filter(run => has_skipped(run.game, era)).map(run => run.player),
  }
}

// A player skips an era by opening the next one before it has discovered anything in this one.
fn has_skipped(game: Game, era: Size) -> Bool {
  claim result == was_skipped(game, era)
  claim never panics

  if era + 1 >= game.tree.eras.size { return false }
  left_on = game.opened_on(era + 1) else return false
  not game.found.any(made => made.tech.era == era and made.turn <= left_on)
}

fn long_waits(runs: [Run], limit: Int) -> List<Wait> {
  proved require every run in runs { run.game.ends_trying() }
  claim every wait in result {
    wait.to - wait.from >= limit and any run in runs { wait.happened_in(run) }
  }

  claim every run in runs { lists_waits_of(result, run, limit) }

  var long = List<Wait>()
  for at, run in runs {
    invariant every done in runs[..at] { lists_waits_of(long, done, limit) }
    invariant every wait in long {
      wait.to - wait.from >= limit and any other in runs { wait.happened_in(other) }
    }

    long.append(waits(run).filter(wait => wait.turns() >= limit))
  }

  long
}

fn waits(run: Run) -> List<Wait> {
  claim if run.game.ends_trying() {
    every wait in result { wait.happened_in(run) }
  }

  claim lists_waits_of(result, run, 1)

  Run { player, game } = run
  var all = List<Wait>(), from = 0
  for at, made in game.found {
    invariant all.size == at and from == if at == 0 { 0 } else { game.found[at - 1].turn }
    invariant every i, wait in all {
      wait == Wait {
        player,
        from: if i == 0 { 0 } else { game.found[i - 1].turn },
        to: game.found[i].turn,
        aim: game.found[i].tech,
        is_rewarded: true,
      }
    }

    all.push(Wait { player, from, to: made.turn, aim: made.tech, is_rewarded: true })
    from = made.turn
  }

  if from < game.turns.size {
    all.push(Wait { player, from, to: game.turns.size, aim: last_aim(game), is_rewarded: false })
  }

  all
}

fn last_aim(game: Game) -> Tech? { game.tree.techs.get(try game.turns.last()?.aim) }

fn unchosen(cards: [Tech], runs: [Run]) -> List<Unchosen> {
  proved require every run in runs {
    run.game.ends_trying() and every tech in cards { run.game.tree.techs.get(tech.id) == tech }
  }

  claim every card in result { cards.has(card.tech) and card.is_explained_by(runs) }
  claim every tech in cards {
    result.any(card => card.tech == tech) == not runs.any(run => run.game.has(tech.id))
  }

  ignored = cards.filter(tech => runs.all(run => not run.game.has(tech.id)))
  ignored.map(tech => Unchosen { tech, reason: explain(tech, runs) })
}

fn explain(tech: Tech, runs: [Run]) -> Reason {
  proved require every run in runs {
    run.game.ends_trying()
      and run.game.tree.techs.get(tech.id) == tech
      and not run.game.has(tech.id)
  }

  claim Unchosen { tech, reason: result }.is_explained_by(runs)

  savers = runs.filter(run => last_aim(run.game)?.id == tech.id)
  if savers.max_by(run => run.game.points()) is some(closest) {
    return :still_saving(closest.player, tech.cost - closest.game.points())
  }

  if runs.filter_map(run => offered_on(run.game, tech)).min() is some(turn) {
    return :passed_over(turn)
  }

  if runs.any(run => run.game.is_open(tech.era)) { :never_offered } else { :era_shut }
}

// The first turn on which a player had a card's era and all its prerequisites.
fn offered_on(game: Game, tech: Tech) -> Int? {
  require tech.era < game.tree.eras.size
  claim every turn: Int {
    was_on_offer(game, tech, turn) == (result is some(first) and first <= turn <= game.turns.size)
  }

  claim if result is some(first) { 1 <= first <= game.turns.size }
  claim never panics

  var ready = try game.opened_on(tech.era)
  for need in tech.needs { ready = max(ready, try game.turn_of(need)) }
  if ready < game.turns.size { ready + 1 } else { none }
}

// The rest of this file says what each finding means, for the claims above.

// It has the era's own missing number, and names just the players who skipped it or fell short.
pub spec fn EraReport.tells_of(self, tree: Tree, era: Size, runs: [Run]) -> Bool {
  era < tree.eras.size and @missing == gates.missing(tree, era) and every run in runs {
    @skipped_by.has(run.player) == was_skipped(run.game, era) and every short: Int {
      @fell_short.has((run.player, short))
        == (@missing == 0 and short > 0 and run.game.found.size + short == gates.needed(tree, era))
    }
  }
}

// It runs from a discovery or the start, to a discovery or the end, and has none in between.
pub spec fn is_wait(game: Game, from: Int, to: Int) -> Bool {
  from < to
    and (from == 0 or any made in game.found { made.turn == from })
    and (to == game.turns.size or any made in game.found { made.turn == to })
    and every made in game.found { not (from < made.turn < to) }
}

pub spec fn lists_waits_of(listed: [Wait], run: Run, limit: Int) -> Bool {
  every from: Int {
    every to: Int {
      if is_wait(run.game, from, to) and to - from >= limit {
        any wait in listed {
          wait.player == run.player and wait.from == from and wait.to == to
        }
      }
    }
  }
}

pub spec fn Wait.happened_in(self, run: Run) -> Bool {
  @player == run.player
    and is_wait(run.game, @from, @to)
    and if @is_rewarded {
      any made in run.game.found { made.turn == @to and made.tech == @aim }
    } else {
      (every made in run.game.found { made.turn < @to })
        and run.game.is_sensible(@aim?.id)
        and @aim?.id == run.game.turns.last()?.aim
    }
}

// There was a turn by which the next era had opened, and none of this one's cards had been bought.
pub spec fn was_skipped(game: Game, era: Int) -> Bool {
  any turn: Size {
    game.was_open(era + 1, turn)
      and every made in game.found { made.tech.era != era or made.turn > turn }
  }
}

// A player had the card's era and its prerequisites as this turn began.
pub spec fn was_on_offer(game: Game, tech: Tech, turn: Int) -> Bool {
  1 <= turn <= game.turns.size
    and game.was_open(tech.era, turn - 1)
    and every need in tech.needs { game.had(need, turn - 1) }
}

pub spec fn Unchosen.is_explained_by(self, runs: [Run]) -> Bool {
  savers = runs.filter(run => run.game.turns.last()?.aim == @tech.id)
  match @reason {
    :era_shut => every run in runs { not run.game.was_open(@tech.era, run.game.turns.size) }
    :never_offered => (any run in runs { run.game.was_open(@tech.era, run.game.turns.size) })
      and every run in runs {
        every turn: Int { not was_on_offer(run.game, @tech, turn) }
      }
    :passed_over(since) => savers.is_empty()
      and (any run in runs { was_on_offer(run.game, @tech, since) })
      and every run in runs {
        every turn: Int { turn >= since or not was_on_offer(run.game, @tech, turn) }
      }
    :still_saving(player, lacking) => lacking > 0
      and (any run in savers {
        run.player == player and run.game.points() + lacking == @tech.cost
      })
      and every run in savers { run.game.points() + lacking <= @tech.cost }
  }
}

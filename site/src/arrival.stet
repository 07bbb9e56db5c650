// A player's chip on a card, which shows the turn of its discovery once that turn has come.
import icons { Icon }
import ./outcome
import ./playback
import ./rules/comparison { Shift }
import ./rules/pace
import ./rules/players { Run }
import ./rules/tree { Tech }
import ./words

type Stage = found(turn: Int) | saving(points: Int) | not_yet | missed

fn stage_of(run: Run, tech: Tech, now: Int) -> Stage {
  if run.game.turn_of(tech.id) is some(turn) and turn <= now { return :found(turn) }
  if now >= run.game.turns.size { return :missed }
  standing = pace.standing(run.game, now)
  if standing.saving_for?.id == tech.id { :saving(standing.points) } else { :not_yet }
}

table describe(shift: Shift) -> Text {
  :same          => ""
  :sooner(turns) => ", {words.turns(turns)} sooner than before"
  :later(turns)  => ", {words.turns(turns)} later than before"
  :gained        => ", and didn't before"
  :lost          => ", but did before"
}

pub view Arrival(run: Run, tech: Tech) {
  live stage = stage_of(run, tech, playback.turn)
  live wait = if @stage is :found(_) { outcome.report.wait_for(run.player, tech.id) } else { none }

  live shift: Shift = if @stage is :found(_) | :missed and outcome.comparison is some(change) {
    change.of_card(run.player, tech.id)
  } else {
    :same
  }

  live story = match @stage {
    :found(turn) if @wait is some(long) =>
      "got it on turn {turn}, after {words.turns(long.turns())} of waiting"
    :found(turn) => "got it on turn {turn}"
    :saving(points) => "has saved {points} of {tech.cost}"
    :not_yet => "doesn't have it yet"
    :missed => "never got it"
  }

  live label = "{run.player.label} {@story}{describe(@shift)}"

  <span
    class="arrival"
    class.found={@stage is :found(_)}
    class.fresh={@stage == :found(playback.turn) and not playback.is_at_end}
    class.waited={@wait is not none}
    data-player={run.player.name}
    data-tip={@label}
    role="img"
    aria-label={@label}
  >
    if @stage is :saving(points) {
      <span class="savings" style.width="{points * 100 / tech.cost}%"></span>
    }
    <small class="letter">{run.player.label[..1]}</small>
    match @stage {
      :found(turn) => <b>"{turn}"</b>
      :saving(_) => <b>"…"</b>
      :not_yet => <b>"·"</b>
      :missed => <b>"–"</b>
    }
    if @shift != :same { <small class="shift">{words.sign(@shift)}</small> }
    if @wait is not none {
      <span class="hourglass"><Icon name={icons.hourglass}/></span>
    }
  </span>
}

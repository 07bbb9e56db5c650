// One player's row of the timeline: its eras, its discoveries and its long waits.
import ./outcome
import ./playback
import ./rules/pace { Span }
import ./rules/players { Run }
import ./selection
import ./words

pub fn percent(turn: Int, turns: Int) -> F64 { F64(turn) * 100.0 / F64(turns) }

pub view Lane(run: Run, on.open_ledger) {
  live turns = run.game.turns.size
  live waits = outcome.report.long_waits.filter(wait => wait.player == run.player)

  <div class="lane" data-player={run.player.name}>
    <button
      class="plain player"
      aria-label="{run.player.label}'s ledger"
      data-tip="Open the ledger"
      on.click={on.open_ledger()}
    >
      {run.player.label}
    </button>
    <div class="track">
      for span in pace.spans(run.game) if span.from < span.to { <EraSpan run={run} span={span}/> }
      for wait in @waits key wait.from {
        <span
          class="wait"
          data-tip={words.wait(wait)}
          style.left="{percent(wait.from, @turns)}%"
          style.width="{percent(wait.turns(), @turns)}%"
        ></span>
      }
      for at, made in run.game.found key made.tech.id {
        <span
          class="dot"
          role="presentation"
          class.lit={selection.in_focus == made.tech.id}
          data-tip="{made.tech.name}, turn {made.turn}"
          style.left="{percent(made.turn, @turns)}%"
          style.--room={percent(pace.room_around(run.game, at), @turns)}
          on.click={selection.select(made.tech.id)}
          on.pointerenter={selection.point_at(made.tech.id)}
          on.pointerleave={selection.point_at(none)}
        ></span>
      }
      if not playback.is_at_end {
        <span class="future" style.left="{percent(playback.turn, @turns)}%"></span>
      }
    </div>
    <Standing run={run}/>
  </div>
}

view EraSpan(run: Run, span: Span) {
  live name = run.game.tree.eras[span.era].name
  live is_skipped = outcome.report.eras.get(span.era)?.skipped_by.has(run.player) else false
  live opening = if span.from == 0 { "is open from the start" } else { "opens on turn {span.from}" }

  <span
    class="span"
    style.--era={span.era}
    style.left="{percent(span.from, run.game.turns.size)}%"
    style.width="{percent(span.to - span.from, run.game.turns.size)}%"
    data-tip="{@name} {@opening}{if @is_skipped { ", and is skipped" } else { "" }}"
  >
    if span.from > 0 { <b>"{span.from} "</b> }
    if outcome.comparison?.of_era(run.player, span.era) is some(shift) and shift != :same {
      <mark>{words.sign(shift)}</mark>
    }
    <span class="name">
      if @is_skipped { <s>{@name}</s> } else { {@name} }
    </span>
  </span>
}

view Standing(run: Run) {
  live now = pace.standing(run.game, playback.turn)

  <p class="standing">
    <span>"{@now.discoveries} found · {@now.income.with_commas()} a turn"</span>
    if @now.saving_for is some(tech) {
      <small>"{@now.points.with_commas()}/{tech.cost.with_commas()} for {tech.name}"</small>
    } else {
      <small>"{@now.points.with_commas()} in hand"</small>
    }
  </p>
}

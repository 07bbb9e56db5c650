// The campaign from left to right, with a lane for each player and the controls to play it.
import icons { Icon }
import ./lane { Lane, percent }
import ./ledger { Ledger }
import ./outcome
import ./playback
import ./rules/pace
import ./rules/players { Player }
import ./workspace

pub view Timeline() {
  var ledger_of: Player? = none
  var is_folded = false
  live turns = workspace.design.turns
  live fold_label = if @is_folded { "Unfold the timeline" } else { "Fold the timeline" }

  <section class="timeline" aria-label="Timeline">
    <div class="controls">
      <button class="primary small" on.click={playback.toggle()}>
        if playback.is_playing {
          <Icon name={icons.pause}/>"Pause"
        } else {
          <Icon name={icons.play}/>"Play"
        }
      </button>
    </div>
    <div class="axis">
      for tick in pace.ticks(@turns) {
        <span aria-hidden="true" style.left="{percent(tick, @turns)}%">"{tick}"</span>
      }
      <input
        type="range"
        aria-label="Turn"
        min="0"
        max={@turns}
        value={playback.turn}
        on.input={playback.go_to(value)}
      />
    </div>
    <div class="ending">
      <p class="clock">"Turn " <b>"{playback.turn}"</b> " of {@turns}"</p>
      <button
        class="ghost icon small"
        aria-label={@fold_label}
        aria-expanded={not @is_folded}
        data-tip={@fold_label}
        on.click={@is_folded = not @is_folded}
      >
        <Icon name={if @is_folded { icons.chevron_up } else { icons.chevron_down }}/>
      </button>
    </div>
    if not @is_folded {
      for run in outcome.report.runs {
        <Lane run={run} on.open_ledger={@ledger_of = run.player}/>
      }
    }
    if @ledger_of is some(player) { <Ledger first={player} on.close={@ledger_of = none}/> }
  </section>
}

// The top of an era's column: its name, its gate, and what went wrong there.
import icons { Icon }
import ./rules/report { EraReport }
import ./rules/tree { Era }
import ./words

pub view EraHeader(index: Size, era: Era, outcome: EraReport) {
  <header>
    <h2>{era.name}</h2>
    <p class="gate">
      if index == 0 { "Open from the start" } else { "Opens at {words.discoveries(era.opens_at)}" }
    </p>
    <p class="trouble">
      if outcome.missing > 0 {
        <span class="badge danger">
          <Icon name={icons.lock}/>"Can't open: {words.discoveries(outcome.missing)} missing"
        </span>
      } else if not outcome.skipped_by.is_empty() {
        <span class="badge warning">
          <Icon name={icons.fast_forward}/>"Skipped by {words.who(outcome.skipped_by)}"
        </span>
      }
    </p>
  </header>
}

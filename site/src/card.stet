// A technology's card, with the turn on which each player discovered it.
import icons { Icon }
import ./arrival { Arrival }
import ./outcome
import ./playback
import ./rules/tree { Tech }
import ./selection
import ./verdicts
import ./weighing
import ./words

pub view Card(tech: Tech) {
  // Nothing is known to be unchosen until the campaign is over.
  live reason = if playback.is_at_end { outcome.report.why_unchosen(tech.id) } else { none }
  live bound_for = outcome.brought_along_to(tech)
  live weight = weighing.weight_of(tech.id)

  <div
    class="tech"
    class.unchosen={@reason is not none}
    class.related={selection.family.has(tech.id)}
    class.selected={selection.tech?.id == tech.id}
    data-name={tech.name}
    on.click={selection.select(tech.id)}
    on.pointerenter={selection.point_at(tech.id)}
    on.pointerleave={selection.point_at(none)}
  >
    if @bound_for is some(era) { <span class="bound">"Comes along to {era}"</span> }
    <div class="title">
      <button id="card-{tech.id}" class="plain name" aria-label="Edit {tech.name}">
        {tech.name}
      </button>
      if outcome.goal == tech.id {
        <span
          class="goal"
          role="img"
          aria-label="The Beeliner's goal"
          data-tip="The Beeliner's goal"
        >
          <Icon name={icons.star}/>
        </span>
      }
    </div>
    <div class="figures">
      <span class="cost">"{tech.cost.with_commas()} pts"</span>
      if tech.bonus > 0 {
        <span class="bonus">"+{tech.bonus.with_commas()} a turn"</span>
      }
    </div>
    <div class="arrivals">
      if @reason is some(why) {
        <span class="why-unchosen" data-tip={words.reason(why)}>{words.short_reason(why)}</span>
      } else {
        for run in outcome.report.runs { <Arrival run={run} tech={tech}/> }
      }
    </div>
    if @weight is some(weight) {
      <span class="mark" data-verdict={weight.verdict().name}>
        <Icon name={verdicts.icon_for(weight.verdict())}/>
        <span>{weight.verdict().label}</span>
        if weight.best() is some(best) { <b>{words.worth(best)}</b> }
      </span>
    }
  </div>
}

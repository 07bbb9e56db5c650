// A technology's card, with the turn on which each player discovered it.
import icons { Icon }
import ./rules/players { Run }
import ./rules/tree { Tech }
import ./selection
import ./words
import ./workspace

pub view Card(tech: Tech) {
  live reason = workspace.report.why_unchosen(tech.id)

  <div
    class="tech"
    class.unchosen={@reason is not none}
    class.related={selection.family.has(tech.id)}
    class.selected={selection.tech?.id == tech.id}
    data-name={tech.name}
    on.click={selection.select(tech.id)}
    on.pointerenter={selection.point_at(tech.id)}
    on.pointerleave={selection.point_at(none)}
  >
    <div class="title">
      <button class="plain name" aria-label="Edit {tech.name}">{tech.name}</button>
      if workspace.report.design.goal_card()?.id == tech.id {
        <span
          class="goal"
          role="img"
          aria-label="The Beeliner's goal"
          data-tip="The Beeliner's goal"
        >
          <Icon name={icons.star}/>
        </span>
      }
    </div>
    <div class="figures">
      <span class="cost">"{tech.cost.with_commas()} pts"</span>
      if tech.bonus > 0 {
        <span class="bonus">"+{tech.bonus.with_commas()} a turn"</span>
      }
    </div>
    <div class="arrivals">
      match @reason {
        none => for run in workspace.report.runs { <Arrival run={run} tech={tech}/> }
        some(:era_shut | :never_offered) => <span class="verdict">"Never on offer"</span>
        some(_) => <span class="verdict">"Nobody chose this"</span>
      }
    </div>
  </div>
}

view Arrival(run: Run, tech: Tech) {
  live turn = run.game.turn_of(tech.id)
  live wait = workspace.report.wait_for(run.player, tech.id)
  live story = match (@turn, @wait) {
    (none, _) => "{run.player.label} never got it"
    (some(found_on), none) => "{run.player.label} got it on turn {found_on}"
    (some(found_on), some(long)) =>
      "{run.player.label} got it on turn {found_on}, after waiting {words.turns(long.turns())}"
  }

  <span
    class="arrival"
    class.missed={@turn is none}
    class.waited={@wait is not none}
    data-player={run.player.name}
    data-tip={@story}
    role="img"
    aria-label={@story}
  >
    <small>{run.player.label[..1]}</small>
    <b>
      if @turn is some(found_on) { "{found_on}" } else { "–" }
    </b>
    if @wait is not none { <Icon name={icons.hourglass}/> }
  </span>
}

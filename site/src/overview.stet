// What the side panel shows while no card is open: the settings, the findings and the players.
// The findings also show under an open card.
import icons { Icon }
import ./fates
import ./findings { Finding, Kind }
import ./outcome
import ./rules/players { Player }
import ./selection
import ./settings { Settings }
import ./weighing
import ./workspace

pub view Overview() {
  <section class="overview" aria-label="Overview">
    <h2>"The campaign"</h2>
    <Settings/>
    <Findings/>
    <h2>"The players"</h2>
    <dl>
      for player in Player.all {
        <div data-player={player.name}><dt>{player.label}</dt> <dd>{player.habit}</dd></div>
      }
    </dl>
  </section>
}

pub view Findings() {
  live groups = Kind.all.map(kind => (kind, findings.of_kind(outcome.report, weighing.shown, kind)))

  <section class="findings" aria-label="Findings">
    <h2>"What the players found"</h2>
    if workspace.design.tree.techs.is_empty() {
      <p class="muted">"There's nothing to research yet. Add a technology to an era."</p>
    } else {
      if not weighing.is_pending and @groups.all(((_, found)) => found.is_empty()) {
        <p class="alert success">
          "No long waits and no skipped eras, and every card finds a taker."
        </p>
      }
      for (kind, found) in @groups if not found.is_empty() key kind {
        <Group kind={kind} found={found}/>
      }
      if weighing.is_on and weighing.done < weighing.total {
        <p class="muted">"Still weighing, so there may be more."</p>
      }
    }
  </section>
}

table icon_for(kind: Kind) -> icons.Drawing {
  :locked      => icons.lock
  :late        => icons.flag
  :skipped     => icons.fast_forward
  :long_wait   => icons.hourglass
  :unchosen    => icons.ban
  :never_worth => fates.icon_for(:never_worth)
  :pays_early  => fates.icon_for(:pays_early)
}

view Group(kind: Kind, found: List<Finding>) {
  <details open data-kind={kind.name}>
    <summary>
      <Icon name={icon_for(kind)}/>{kind.title}<span class="badge">"{found.size}"</span>
    </summary>
    <ul>
      // An entry can change the list as a row is clicked, so each row stays with its own card.
      for i, finding in found key (finding.card, found[..i].count(it => it.card == finding.card)) {
        <li>
          if finding.card is some(id) {
            <button class="link subject" on.click={selection.select(id)}>{finding.subject}</button>
          } else {
            <span class="subject">{finding.subject}</span>
          }
          <small>{finding.detail}</small>
        </li>
      }
    </ul>
  </details>
}

// What the side panel shows while no card is open: the settings, the findings and the players.
import ./findings { Findings }
import ./rules/players { Player }
import ./settings { Settings }

pub view Overview() {
  <section class="overview" aria-label="Overview">
    <h2>"The campaign"</h2>
    <Settings/>
    <Findings/>
    <h2>"The players"</h2>
    <dl>
      for player in Player.all {
        <div data-player={player.name}><dt>{player.label}</dt> <dd>{player.habit}</dd></div>
      }
    </dl>
  </section>
}

// A player's accounts, turn by turn, for checking where each point came from and went.
import fields
import icons { Icon }
import extra/data_table
import widgets/dialog
import widgets/tabs
import ./outcome
import ./rules/game { Game }
import ./rules/pace
import ./rules/players { Player }
import ./rules/prose

data Line { turn: Int, income: Int, discovery: Text, spent: Int, left: Int }
Line is fields.Fields

fn lines(game: Game) -> List<Line> {
  List.filled_by(game.turns.size, i => Line {
    turn: i + 1,
    income: game.turns[i].income,
    discovery: game.found.first_where(made => made.turn == i + 1)?.tech.name else "",
    spent: game.turns[i].spent,
    left: game.turns[i].points,
  })
}

// The timeline shows these too, but only where an era's band is wide enough.
fn openings(game: Game) -> Text {
  opened = pace.spans(game).filter(span => span.from > 0)
  if opened.is_empty() { return "Opens no later era." }
  phrases = opened.map(span => "{game.tree.eras[span.era].name} on turn {span.from}")
  "Opens {prose.listed(phrases)}."
}

pub view Ledger(first: Player, on.close) {
  var player = first
  var shows_every_turn = false

  live rows =
    lines(outcome.report.game_of(@player)).filter(line => @shows_every_turn or line.spent > 0)
  live columns = [
    data_table.column("turn", "Turn", width: 72, numeric: true),
    data_table.column("discovery", "Discovery", width: 220),
    data_table.column("income", "Income", width: 104, numeric: true),
    data_table.column("spent", "Spent", width: 104, numeric: true),
    data_table.column("left", "Left", width: 104, numeric: true),
  ]
  live table = data_table.table(@rows, line => "{line.turn}", @columns, is_paged: false)

  <dialog.Dialog class="ledger" aria-label="Ledger" on.close={on.close()}>
    <header>
      <h2>"Ledger"</h2>
      <button class="ghost icon" aria-label="Close ledger" on.click={on.close()}>
        <Icon name={icons.x}/>
      </button>
    </header>
    <tabs.Tabs
      id="ledgers"
      aria-label="Players"
      items={Player.all}
      selected={@player}
      on.select={@player = value}
    >
      view label(each) { {each.label} }
    </tabs.Tabs>
    <tabs.Panel id="ledgers" class="stack">
      <p class="muted">{@player.habit}</p>
      <p class="openings">{openings(outcome.report.game_of(@player))}</p>
      <label>
        <input type="checkbox" checked={edit @shows_every_turn}/>"Show the turns spent saving"
      </label>
      <data_table.Table
        table={@table}
        label="{@player.label}'s ledger"
        empty="{@player.label} discovered nothing."
        style.height="55dvh"
      />
    </tabs.Panel>
  </dialog.Dialog>
}

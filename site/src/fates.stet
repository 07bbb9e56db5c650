// The part of an open card that says who gets it, what it's worth to them, and what needs it.
import fields
import icons { Icon }
import extra/data_table
import ./outcome
import ./rules/players { Player }
import ./rules/tree { Id }
import ./rules/worth { Purchase, Weight }
import ./verdicts
import ./words

pub view Fates(id: Id) {
  live tree = outcome.report.design.tree
  live weighed: Weight? = if @tree.techs.has(id) { worth.weigh(outcome.report, id) } else { none }

  weight = @weighed else return

  <div class="fates">
    <p class="ruling" data-verdict={weight.verdict().name}>
      <Icon name={verdicts.icon_for(weight.verdict())}/>{weight.verdict().label}
    </p>
    <h3>"Who gets it, and what it's worth"</h3>
    if outcome.report.why_unchosen(id) is some(reason) {
      <p class="reason">"Nobody, as played. {words.reason(reason)}"</p>
    }
    <Games weight={weight}/>
    if outcome.goal == id {
      <p class="need">"It's the Beeliner's goal."</p>
    } else if weight.is_on_way_to_goal {
      <p class="need">"The Beeliner's goal needs it."</p>
    }
    for lock in weight.locks {
      <p class="need">
        "Without it, {@tree.eras[lock.era].name} would have {words.discoveries(lock.missing)} missing."
      </p>
    }
  </div>
}

data Line { player: Player }
Line is fields.Fields

view Games(weight: Weight) {
  live columns = [
    data_table.column("player", "Player", sortable: false),
    data_table.column("as_played", "As played", sortable: false, has_data: false),
    data_table.column("early", "Taken early", sortable: false, has_data: false),
  ]
  live rows = Player.all.map(player => Line { player })
  live table = data_table.table(@rows, line => line.player.name, @columns, is_paged: false)

  <data_table.Table table={@table} label="Turn and worth" cards={false}>
    view cell(line, field) {
      player = line.player
      match field {
        "player" => <b data-player={player.name}>{player.label}</b>
        "early" => <Fate purchase={weight.early[Int(player)]}/>
        else => <Fate
          purchase={weight.as_played[Int(player)]}
          wait={outcome.report.wait_for(player, weight.tech.id)?.turns()}
        />
      }
    }
  </data_table.Table>
}

view Fate(purchase: Purchase?, wait: Int? = none) {
  if purchase is some(made) {
    <span class="turn">"Turn {made.turn}"</span>
    " "
    <span class="worth" class.success={made.worth >= 0}>{words.worth(made.worth)}</span>
    if wait is some(turns) { <small>"after a wait of {turns}"</small> }
  } else {
    <span class="turn muted">"Never"</span>
  }
}

// What the players found, in sentences for the designer. It shows in the overview, and under an
// open card.
import icons { Icon }
import ./outcome
import ./rules/gates
import ./rules/report { Report }
import ./rules/tree { Id }
import ./rules/worth { Verdict, Weight }
import ./selection
import ./verdicts
import ./weighing
import ./words
import ./workspace

table Kind    | title: Str                  | icon: icons.Drawing {
  locked      | "Eras that can't be opened" | icons.lock
  late        | "Eras not reached in time"  | icons.flag
  skipped     | "Skipped eras"              | icons.fast_forward
  long_wait   | "Long waits"                | icons.hourglass
  unchosen    | "Cards that nobody got"     | icons.ban
  never_worth | Verdict.never_worth.label   | verdicts.icon_for(:never_worth)
  pays_early  | Verdict.pays_early.label    | verdicts.icon_for(:pays_early)
}

// `card` is the one to open, if the finding is about one.
data Finding { subject: Text, detail: Text, card: Id? = none }

pub view Findings() {
  live groups = Kind.all.map(kind => (kind, of_kind(outcome.report, weighing.shown, kind)))

  <section class="findings" aria-label="Findings">
    <h2>"What the players found"</h2>
    if workspace.design.tree.techs.is_empty() {
      <p class="muted">"There's nothing to research yet. Add a technology to an era."</p>
    } else {
      if not weighing.is_pending and @groups.all(((_, found)) => found.is_empty()) {
        <p class="alert success">
          "No long waits and no skipped eras, and every card finds a taker."
        </p>
      }
      for (kind, found) in @groups if not found.is_empty() key kind {
        <Group kind={kind} found={found}/>
      }
      if weighing.is_on and weighing.done < weighing.total {
        <p class="muted">"Still weighing, so there may be more."</p>
      }
    }
  </section>
}

view Group(kind: Kind, found: List<Finding>) {
  <details open data-kind={kind.name}>
    <summary>
      <Icon name={kind.icon}/>{kind.title}<span class="badge">"{found.size}"</span>
    </summary>
    <ul>
      // An entry can change the list as a row is clicked, so each row stays with its own card.
      for i, finding in found key (finding.card, found[..i].count(it => it.card == finding.card)) {
        <li>
          if finding.card is some(id) {
            <button class="link subject" on.click={selection.select(id)}>{finding.subject}</button>
          } else {
            <span class="subject">{finding.subject}</span>
          }
          <small>{finding.detail}</small>
        </li>
      }
    </ul>
  </details>
}

fn of_kind(report: Report, weights: [Weight], kind: Kind) -> List<Finding> {
  match kind {
    :locked => about_eras(report, era => locked(report, era))
    :late => about_eras(report, era => late(report, era))
    :skipped => about_eras(report, era => skipped(report, era))
    :long_wait => long_waits(report)
    :unchosen => unchosen(report)
    :never_worth => weighed(weights, :never_worth)
    :pays_early => weighed(weights, :pays_early)
  }
}

fn about_eras(report: Report, detail: fn(Size) -> Text?) -> List<Finding> {
  var found = List<Finding>()
  for index, era in report.design.tree.eras {
    if detail(index) is some(text) { found.push(Finding { subject: era.name, detail: text }) }
  }

  found
}

fn locked(report: Report, era: Size) -> Text? {
  (tree, missing) = (report.design.tree, report.eras[era].missing)
  if missing == 0 { return none }
  (opens_at, earlier) = (tree.eras[era].opens_at, gates.cards_before(tree, era))
  cause = if opens_at - earlier == missing {
    "It opens at {opens_at}, and the eras before it hold {earlier}."
  } else {
    "It's held up by an earlier era."
  }

  "{words.discoveries(missing)} missing. {cause}"
}

fn late(report: Report, era: Size) -> Text? {
  players = report.eras[era].fell_short
  if players.is_empty() { return none }
  endings =
    players.map(((player, short)) => "{player.label} ends {words.discoveries(short)} short.")
  endings.join(" ")
}

fn skipped(report: Report, era: Size) -> Text? {
  players = report.eras[era].skipped_by
  if players.is_empty() { return none }
  next = report.design.tree.eras[era + 1]
  "Skipped by {words.who(players)}, who opened {next.name} without any of its cards."
}

// The longest come first.
fn long_waits(report: Report) -> List<Finding> {
  report.long_waits.sorted_by(wait => -wait.turns()).map(wait => Finding {
    subject: words.wait(wait),
    detail: "From turn {wait.from} to turn {wait.to}.",
    card: wait.aim?.id,
  })
}

fn unchosen(report: Report) -> List<Finding> {
  report.unchosen.map(card => Finding {
    subject: card.tech.name,
    detail: words.reason(card.reason),
    card: card.tech.id,
  })
}

fn weighed(weights: [Weight], verdict: Verdict) -> List<Finding> {
  worth.ranked(weights, verdict).map(weight => Finding {
    subject: weight.tech.name,
    detail: match weight.best() {
      some(best) => "Its best worth is {words.worth(best)}."
      none => "Nobody gets it in time, even by heading for it."
    },
    card: weight.tech.id,
  })
}

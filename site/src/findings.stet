// A report, put into sentences for the designer.
import ./rules/gates
import ./rules/report { Report }
import ./rules/tree { Id, Tree }
import ./rules/worth { Verdict, Weight }
import ./words

pub table Kind | title: Str {
  locked       | "Eras that can't be opened"
  late         | "Eras not reached in time"
  skipped      | "Skipped eras"
  long_wait    | "Long waits"
  unchosen     | "Cards that nobody got"
  never_worth  | "Never worth taking"
  pays_early   | "Pays if taken early"
}

// `card` is the one to open, if the finding is about one.
pub data Finding { subject: Text, detail: Text, card: Id? = none }

pub fn of_kind(report: Report, weights: [Weight], kind: Kind) -> List<Finding> {
  match kind {
    :locked => about_eras(report, era => locked(report, era))
    :late => about_eras(report, era => late(report, era))
    :skipped => about_eras(report, era => skipped(report, era))
    :long_wait => long_waits(report)
    :unchosen => unchosen(report)
    :never_worth => weighed(weights, :never_worth)
    :pays_early => weighed(weights, :pays_early)
  }
}

fn about_eras(report: Report, detail: fn(Size) -> Text?) -> List<Finding> {
  var found = List<Finding>()
  for index, era in report.design.tree.eras {
    if detail(index) is some(text) { found.push(Finding { subject: era.name, detail: text }) }
  }

  found
}

fn locked(report: Report, era: Size) -> Text? {
  (tree, missing) = (report.design.tree, report.eras[era].missing)
  if missing == 0 { return none }
  (opens_at, earlier) = (tree.eras[era].opens_at, gates.cards_before(tree, era))
  cause = if opens_at - earlier == missing {
    "It opens at {opens_at}, and the eras before it hold {earlier}."
  } else {
    "It's held up by an earlier era."
  }

  "{words.discoveries(missing)} missing. {cause}"
}

fn late(report: Report, era: Size) -> Text? {
  players = report.eras[era].fell_short
  if players.is_empty() { return none }
  endings =
    players.map(((player, short)) => "{player.label} ends {words.discoveries(short)} short.")
  endings.join(" ")
}

fn skipped(report: Report, era: Size) -> Text? {
  players = report.eras[era].skipped_by
  if players.is_empty() { return none }
  next = report.design.tree.eras[era + 1]
  "Skipped by {words.who(players)}, who opened {next.name} without any of its cards."
}

// The longest come first.
fn long_waits(report: Report) -> List<Finding> {
  report.long_waits.sorted_by(wait => -wait.turns()).map(wait => Finding {
    subject: words.wait(wait),
    detail: "From turn {wait.from} to turn {wait.to}.",
    card: wait.aim?.id,
  })
}

fn unchosen(report: Report) -> List<Finding> {
  report.unchosen.map(card => Finding {
    subject: card.tech.name,
    detail: words.reason(card.reason),
    card: card.tech.id,
  })
}

fn weighed(weights: [Weight], verdict: Verdict) -> List<Finding> {
  worth.ranked(weights, verdict).map(weight => Finding {
    subject: weight.tech.name,
    detail: match weight.best() {
      some(best) => "Its best worth is {words.worth(best)}."
      none => "Nobody gets it in time, even by heading for it."
    },
    card: weight.tech.id,
  })
}

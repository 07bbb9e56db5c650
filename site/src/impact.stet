// The line under the board, which says what a drag would do or what the last edit did.
import ./history
import ./outcome
import ./rules/comparison { Comparison, Tally }
import ./rules/prose
import ./store
import ./unread
import ./words

pub view Impact() {
  <div class="impact" class.preview={outcome.is_preview}>
    <p role="status">
      if outcome.comparison is some(change) {
        <b>"{cause(change, outcome.is_preview)}: "</b>
        {effect(change.tally())}
      } else if store.is_unreadable {
        <b>"The board that was saved in this browser couldn't be read, so this isn't it."</b>
      } else {
        "Drag a card to another era to see what that does to the pace, or click it to edit it. Its four numbers are the turns on which the players got it."
      }
    </p>
    if outcome.comparison is not none and not outcome.is_preview {
      <button class="ghost small" on.click={history.forget_last_edit()}>"Hide changes"</button>
    } else if outcome.comparison is none and store.is_unreadable {
      <button class="small" on.click={unread.download()}>"Download its text"</button>
    }
  </div>
}

fn cause(change: Comparison, is_preview: Bool) -> Text {
  if change.era_move() is some((from, to)) {
    name = change.after.design.tree.eras[to].name
    return "{name} moved {if to < from { "earlier" } else { "later" }}"
  }

  moved = change.moved()
  first = moved.first()
    else return if is_preview { "If it's dropped here" } else { "After that change" }
  era = change.after.design.tree.eras[first.era].name
  cards = if moved.size > 3 {
    "{moved.size} cards"
  } else {
    prose.listed(moved.map(tech => tech.name))
  }

  if is_preview { "With {cards} in {era}" } else { "{cards} moved to {era}" }
}

fn effect(tally: Tally) -> Text {
  counts = [
    (tally.sooner, "sooner"),
    (tally.later, "later"),
    (tally.gained, "gained"),
    (tally.lost, "lost"),
  ]
  var parts = List<Text>()
  for (count, word) in counts {
    if count == 0 { continue }
    parts.push(
      if parts.is_empty() { "{words.discoveries(count)} {word}" } else { "{count} {word}" }
    )
  }

  if parts.is_empty() { "every discovery keeps its turn." } else { "{prose.listed(parts)}." }
}

expect effect(Tally { later: 1, lost: 2 }) == "1 discovery later and 2 lost."

// The text of a saved board that couldn't be read, which is kept until the designer discards it.
// It stays under the board's key until the next save. A slot then copies it to "design.unread",
// or to "design.unread.2" and so on if that's taken, and won't save unless it can.
import browser
import page { StorageArea }
import widgets/dialog
import ./workspace

const board_key = "design"
const copy_key = "design.unread"

data Kept { area: StorageArea, key: Text, text: Text }

// The oldest come first, and those are the ones that earlier versions of the page left in :local.
fn all_kept() -> List<Kept> { kept_in(:local) + kept_in(:unsent) }

fn kept_in(area: StorageArea) -> List<Kept> {
  var kept = List<Kept>()
  for key in copy_numbers(area).map(key_of) {
    if Storage.get(area, key) is some(text) { kept.push(Kept { area, key, text }) }
  }

  if Storage.get(area, board_key) is some(text) and not workspace.can_read(text) {
    kept.push(Kept { area, key: board_key, text })
  }

  kept
}

fn copy_numbers(area: StorageArea) -> List<Int> {
  Storage.keys(area).filter_map(number_of).sorted()
}

fn number_of(key: Str) -> Int? {
  if key == copy_key { 1 } else { (try key.strip_prefix("{copy_key}.")).to_int() }
}

fn key_of(number: Int) -> Text {
  if number == 1 { copy_key } else { "{copy_key}.{number}" }
}

// Makes a save leave the same texts as it found, with the same one as the latest. By itself, a slot
// skips a text that it has copied before, and brings back one that has gone since a save failed.
pub fn keeping_texts<R, E>(save: fn() -> R fails E) -> R fails E {
  texts = kept_in(:unsent).map(kept => kept.text)
  answer = save()
  for kept in kept_in(:unsent) {
    if kept.key != board_key and not texts.has(kept.text) {
      _ = Storage.set(:unsent, kept.key, none)
    }
  }

  if texts.last() is some(latest) and kept_in(:unsent).last()?.text != latest {
    _ = Storage.set(:unsent, key_of((copy_numbers(:unsent).last() else 0) + 1), latest)
  }

  answer
}

pub fn exists() -> Bool { not all_kept().is_empty() }

pub fn download() {
  latest = all_kept().last() else return
  Files.download(File([latest.text], "Unreadable board.json"))
}

pub action ask_to_discard() {
  skip if running

  // A text that turns up while the question is open isn't one that was asked about.
  texts = all_kept().map(kept => kept.text)
  is_sure = await dialog.confirm(
    "Discard the unreadable board?",
    detail: "Its text will be gone for good, along with any earlier one's. The board that's showing stays as it is.",
    accept: "Discard",
    is_destructive: true,
  )

  if is_sure { erase(texts) }
}

fn erase(texts: [Text]) {
  for kept in all_kept() {
    if not texts.has(kept.text) { continue }
    _ = Storage.set(kept.area, kept.key, none)

    // The board that's showing may have edits that couldn't be saved while this was in their way.
    if kept.area == :unsent and kept.key == board_key { workspace.save_again() }
  }
}

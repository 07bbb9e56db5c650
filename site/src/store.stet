// The board as it's saved in the browser, and the texts of saved boards that couldn't be read. No
// other file knows where they're kept.
import json
import page { StorageArea }
import router
import storage
import ./history
import ./rules/design_file { DesignFile }
import ./rules/saved
import ./samples/samples { Sample }

const board_key = "design"

// An unreadable text stays under the board's key until the next save. A slot then copies it to this
// key, or to this with ".2" and so on if that's taken, and won't save unless it can.
const copy_key = "{board_key}.unread"

// This area outlasts a crash.
const current_area = StorageArea.unsent

// Earlier versions of the page kept the board here. It's only read, and stands in until an edit.
const former_area = StorageArea.local

live former = storage.slot(
  board_key,
  DesignFile.of(Sample.five_ages.design()),
  from_text: saved.from_text,
  area: former_area,
)

// Undo would erase what another tab has done, so a change from there ends the history.
live current = storage.slot(
  board_key,
  @former.value,
  from_text: saved.from_text,
  area: current_area,
  on.outside_change: history.clear(),
)

pub live file = @current.value

// The saved board couldn't be read, so `file` is another.
pub live is_unreadable =
  @current.is_unreadable or (@current.found is none and @former.is_unreadable)

task guard_unsaved_work {
  run while @current.has_failed

  await router.ask_before_leaving("This board couldn't be saved. Leave without downloading it?")
}

// Takes in another tab's save, if this one has missed it.
pub fn catch_up() { @current.read_again() }

// Changes the newest saved board.
pub fn save<R: Owned, E>(change: pure fn(edit DesignFile) -> R fails E) -> R fails E {
  keeping_unread(() => @current.change(change))
}

// Makes a save leave the same unreadable texts as it found, with the same one as the latest. By
// itself, a slot skips a text that it has copied before, and brings back one that has gone since a
// save failed.
fn keeping_unread<R, E>(write: fn() -> R fails E) -> R fails E {
  texts = unread_in(current_area).map(unread => unread.text)
  answer = write()
  for unread in unread_in(current_area) {
    if unread.key != board_key and not texts.has(unread.text) {
      _ = Storage.set(current_area, unread.key, none)
    }
  }

  if texts.last() is some(latest) and unread_in(current_area).last()?.text != latest {
    _ = Storage.set(current_area, key_of((copy_numbers(current_area).last() else 0) + 1), latest)
  }

  answer
}

// The texts that couldn't be read, with the oldest first.
pub fn unread_texts() -> List<Text> { all_unread().map(unread => unread.text) }

pub fn discard_unread(texts: [Text]) {
  for unread in all_unread() {
    if not texts.has(unread.text) { continue }
    _ = Storage.set(unread.area, unread.key, none)

    // The board that's showing may have edits that couldn't be saved while this was in their way.
    if unread.area == current_area and unread.key == board_key {
      keeping_unread(() => @current.set(copy @file))
    }
  }
}

data Unread { area: StorageArea, key: Text, text: Text }

fn all_unread() -> List<Unread> { unread_in(former_area) + unread_in(current_area) }

fn unread_in(area: StorageArea) -> List<Unread> {
  var found = List<Unread>()
  for key in copy_numbers(area).map(key_of) {
    if Storage.get(area, key) is some(text) { found.push(Unread { area, key, text }) }
  }

  if Storage.get(area, board_key) is some(text) and not can_read(text) {
    found.push(Unread { area, key: board_key, text })
  }

  found
}

// Reading a large board is slow, so the text of one that's been read already is known by sight.
fn can_read(text: Str) -> Bool {
  text == json.encode(@current.value)
    or text == json.encode(@former.value)
    or saved.from_text(text) is not none
}

fn copy_numbers(area: StorageArea) -> List<Int> {
  Storage.keys(area).filter_map(number_of).sorted()
}

fn number_of(key: Str) -> Int? {
  if key == copy_key { 1 } else { (try key.strip_prefix("{copy_key}.")).to_int() }
}

fn key_of(number: Int) -> Text {
  if number == 1 { copy_key } else { "{copy_key}.{number}" }
}

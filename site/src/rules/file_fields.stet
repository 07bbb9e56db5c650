// The fields that each part of a file may have, and what to tell a designer who gets one wrong.
import json { Node }
import scan
import ./design { Turns }
import ./game { Income }
import ./prose
import ./tree { Bonus, Cost, Gate, Id, Name }

pub type Part = board | era | card

table Field    | is_needed: Bool | rule: Text {
  title        | true            | "text that isn't blank"
  income       | true            | range_of<Income>()
  turns        | true            | range_of<Turns>()
  long_wait    | true            | range_of<Turns>()
  goal         | false           | "a card's id, or null"
  eras         | true            | "a list of eras"
  technologies | true            | "a list of cards"
  id           | true            | "a whole number of up to 18 digits"
  name         | true            | "text that isn't blank"
  opens_at     | false           | range_of<Gate>()
  era          | true            | "an era's number, counted from 0"
  cost         | true            | range_of<Cost>()
  bonus        | true            | range_of<Bonus>()
  needs        | false           | "a list of cards' ids"
}

// A number's type has its range in words, but gives them only in refusing a number. This runs as
// the page is built.
fn range_of<T: json.Json + Owned>() -> Text {
  _ = json.decode<T>("-1") catch refusal {
    return refusal.reason.strip_prefix("must be ") else panic("a range begins with those words")
  }

  panic("no range goes below 0")
}

table fields_of(part: Part) -> List<Field> {
  :board => [:title, :income, :turns, :long_wait, :goal, :eras, :technologies]
  :era   => [:name, :opens_at]
  :card  => [:id, :name, :era, :cost, :bonus, :needs]
}

fn Field.accepts(self, value: Node) -> Bool {
  match self {
    :title | :name => reads_as<Name>(value)
    :income => reads_as<Income>(value)
    :turns | :long_wait => reads_as<Turns>(value)
    :goal => reads_as<Id?>(value)
    :eras | :technologies => value.value() is :list(_)
    :id => reads_as<Id>(value)
    :opens_at => reads_as<Gate>(value)
    :era => reads_as<Size>(value)
    :cost => reads_as<Cost>(value)
    :bonus => reads_as<Bonus>(value)
    :needs => value.value() is :null or reads_as<List<Id>>(value)
  }
}

fn reads_as<T: json.Json + Owned>(value: Node) -> Bool {
  _ = value.decode<T>() catch _ { return false }
  true
}

// The first thing that's wrong with the file's JSON or its fields, in whole sentences.
pub fn mistake_in(text: Str) -> Text? {
  if text.is_blank() { return "The file is empty." }
  options = json.Options { allow_duplicates: true, keep_deeper_raw: true }
  file = json.parse_with(text, options) catch error { return broken_json(text, error.offset) }
  if complaint(:board, file.root()) is some(wrong) { return "The board {wrong}" }
  mistake_in_list(:era, file.at("eras")) else mistake_in_list(:card, file.at("technologies"))
}

fn broken_json(text: Str, offset: Size?) -> Text {
  at = offset else return "The file isn't valid JSON."
  if at >= text.size { return "The file isn't valid JSON, since it ends too soon." }
  scan.Position { line, column } = scan.position(text, at)
  "The file isn't valid JSON. It goes wrong on line {line}, at column {column}."
}

fn mistake_in_list(part: Part, list: Node) -> Text? {
  items = (try list.as_list()).list()
  for at, item in items {
    wrong = complaint(part, item) else continue
    names = items.map(other => Name.of(try other.at("name").as_text()))
    return "{subject(part, names, at)} {wrong}"
  }

  none
}

// What's wrong with one part, as the rest of a sentence that begins with its name.
fn complaint(part: Part, object: Node) -> Text? {
  members = object.as_object()?.list()
    else return "is {shown(object)}, but must be an object, with its fields between \{ and }."

  fields = fields_of(part)
  if members.first_where(member => fields.all(field => field.name != member.name))
      is some(unknown) {
    allowed = prose.listed(fields.map(field => quoted(field.name)))
    return "has an unknown field, {quoted(unknown.name)}. The fields allowed there are {allowed}."
  }

  for field in fields {
    name = quoted(field.name)
    match members.filter(member => member.name == field.name) {
      [] => if field.is_needed { return "has no {name}. That must be {field.rule}." }
      [only] => if not field.accepts(only.value) {
        return "has {culprit(field, only.value)} its {name}. That must be {field.rule}."
      }
      else => return "has {name} more than once."
    }
  }

  none
}

fn culprit(field: Field, value: Node) -> Text {
  if field == :needs and value.as_list()?.list() is some(needs) {
    if needs.first_where(need => not reads_as<Id>(need)) is some(wrong) {
      return "{shown(wrong)} in"
    }
  }

  "{shown(value)} for"
}

fn shown(value: Node) -> Text {
  match value.value() {
    :list(_) => "a list"
    :object(_) => "an object"
    :text(text) => quoted(text)
    else => shortened(value.json())
  }
}

// An era or a card at the start of a sentence. Its place is given if its name doesn't pick it out.
pub fn subject(part: Part, names: [Name?], at: Size) -> Text {
  called = mention(part, names, at)
  called[..1].upper_ascii() + called[1..]
}

// The same in the middle of a sentence.
pub fn mention(part: Part, names: [Name?], at: Size) -> Text {
  place = "{part.name} {at + 1} in the list"
  name = quoted(names[at] else return place)
  is_shared = names.count(other => other.map(text => quoted(text)) == name) > 1
  if is_shared { "{place}, {name}," } else { "the {part.name} {name}" }
}

fn quoted(text: Str) -> Text { json.quote(shortened(text)) }

// A file can hold text of any length, and a message has to fit the window.
fn shortened(text: Str) -> Text {
  if text.size <= 120 { text } else { "{text.first_bytes(120)}…" }
}

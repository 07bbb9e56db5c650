import ./test_boards { Several, Sketch, busy_tree, campaign, pair, three_eras }
import ./report { Report }

test "a design reads back as it was written" (sketch: Sketch) {
  var design = campaign(sketch.tree(), 7, 30)
  if design.tree.techs.has(0) {
    design.goal = 0
    design.tree.reorder(0, none)
  }

  read_back = parse(write(design))
  expect read_back.tree.columns() == design.tree.columns()
  expect read_back.tree.eras == design.tree.eras
  expect Design { ..read_back, tree: design.tree } == design
}

// The fields of every part of a file, and some of none.
const field_names: List<Text> = [
  "title", "income", "turns", "long_wait", "goal", "eras", "technologies", "name", "opens_at", "id",
  "era", "cost", "bonus", "needs", "Needs", "needs ", "prerequisites", "opensAt", "",
  "eras[0].name",
]

const values: List<Text> = ["0", "1", "3", "99", "-1", "1.5", "true", `"word"`, "[]", "[1]", "[99]"]

// The paths to Pair's board, to Late and to Steam.
const parts: List<List<Str>> = [[], ["eras", "1"], ["technologies", "2"]]

fn pair_with(path: [Str], value: Str) -> Text {
  var file = json.parse(pair).tree()
  if not file.put_at(path, json.parse(value).tree()) { panic("Pair has that part") }
  file.json()
}

test "whatever a file says in whichever field, it opens with that or is refused" {
  (part, name, value) = (each(parts), each(field_names), each(values))
  design = parse(pair_with(part + [name], value)) catch Unreadable(_) { return }
  var shown = json.parse(write(design)).tree()
  expect shown.remove_at(part + [name])?.json() == value
}

// Each part of Pair, as a refusal should call it with a name and without, and the fields it may
// have.
fn described(part: [Str]) -> (Text, Text, List<Str>) {
  match part {
    ["eras", _] => (`The era "Late"`, "Era 2 in the list", ["name", "opens_at"])
    ["technologies", _] =>
      (`The card "Steam"`, "Card 3 in the list", ["id", "name", "era", "cost", "bonus", "needs"])
    else => ("The board", "The board", field_names[..7].map(name => name[..]))
  }
}

fn refusal_of(text: Str) -> Text? {
  _ = parse(text) catch problem { return problem.why }
  none
}

test "a refusal names the part and the field at fault, and a wrong number or the fields allowed" {
  (part, name, value) = (each(parts), each(field_names), each(values + ["null", `" "`]))
  why = refusal_of(pair_with(part + [name], value)) else return
  (named, unnamed, allowed) = described(part)
  expect why.ends_with(".")
  if not allowed.has(name) {
    expect why.starts_with("{named} has ") and why.contains(json.quote(name))
    expect allowed.all(field => why.contains(json.quote(field)))
  } else if name is "eras" | "technologies" and value is "[1]" | "[99]" {
    expect why.starts_with("{if name == "eras" { "Era" } else { "Card" }} 1 in the list is ")
  } else {
    expect why.starts_with("{if name == "name" { unnamed } else { named }} has ")
    expect why.contains(json.quote(name))
    wrong = if name == "needs" { value.replace("[", "").replace("]", "") } else { value }
    if wrong.to_int() is some(number) { expect why.contains(" {number} ") }
  }
}

test "a field that's needed is named if it's left out, and any field if it's there twice" {
  (part, name) = (each(parts), each(field_names))
  (named, unnamed, allowed) = described(part)
  if not allowed.has(name) { return }
  var file = json.parse(pair).tree()
  value = file.remove_at(part + [name])?.json() else "null"
  if name is "goal" | "opens_at" | "needs" {
    expect refusal_of(file.json()) is none
  } else {
    subject = if name == "name" { unnamed } else { named }
    expect refusal_of(file.json()) is some(why)
      and why.starts_with("{subject} has no {json.quote(name)}. ")
  }

  field = "{json.quote(name)}:{value}"
  _ = file.put_at(part + ["here"], :null)
  expect refusal_of(file.json().replace(`"here":null`, "{field},{field}"))
    == "{named} has {json.quote(name)} more than once."
}

type Slip = unknown_need | later_need | own_need | unknown_era | taken_id

test "whichever card breaks a rule of the board, it's named with the field and the number" (
  seed: Int,
  slip: Slip,
  at: Several,
) {
  var file = DesignFile.of(campaign(busy_tree(seed), 5, 20))
  (card, first, last) =
    (copy file.technologies[at], copy file.technologies[0], copy file.technologies[9])
  if (slip == :later_need and last.era == card.era) or (slip == :taken_id and at == 0) { return }
  (field, number) = match slip {
    :unknown_need => ("needs", 77)
    :later_need => ("needs", last.id)
    :own_need => ("needs", card.id)
    :unknown_era => ("era", 4)
    :taken_id => ("id", first.id)
  }

  match slip {
    :unknown_era => file.technologies[at].era = 4
    :taken_id => file.technologies[at].id = number
    else => file.technologies[at].needs.push(number)
  }

  why = refusal_of(json.encode(file)) else panic("it's refused")
  expect why.starts_with("The card {json.quote(card.name)} has {number} ")
  expect why.contains(json.quote(field)) and why.ends_with(".")
}

test "a whole number may have a point, and no prerequisites may be null, but no field is unknown" {
  loose = pair.replace(`"cost": 20`, `"needs": null, "cost": 20.0`)
  expect parse(loose) == parse(pair)
  expect parse(loose.replace("opens_at", "opensAt")) fails Unreadable { .. }
}

fn complaint(tamper: fn(edit DesignFile)) -> Text {
  var file = DesignFile.of(campaign(three_eras(), 5, 20))
  tamper(edit file)
  _ = parse(json.encode(file)) catch problem { return problem.why }
  "It was read."
}

// The file lists Fire, Song, Kilns and Bronze.
test "a file that breaks a rule is refused, with the reason" {
  expect complaint(file => file.technologies[0].era = 2)
    == `The card "Kilns" has 1 in its "needs", but the card "Fire" is in a later era.`
  expect complaint(file => file.technologies[0].needs = [1])
    == `The card "Fire" has 1 in its "needs", but a card can't need itself.`
  expect complaint(file => {
    file.technologies[0].needs = [4]
    file.technologies[1].needs = [1]
  })
    == `The card "Song" has 1 in its "needs", but the card "Fire" needs it in turn, directly or through others.`
  expect complaint(file => file.technologies[1].needs = [77])
    == `The card "Song" has 77 in its "needs", but no card has that id.`
  expect complaint(file => file.technologies[1].id = 1)
    == `The card "Song" has 1 for its "id", but the card "Fire" has that id too.`
  expect complaint(file => file.technologies[3].era = 3)
    == `The card "Bronze" has 3 for its "era", but the last era's number is 2. Eras are counted from 0 there.`
  expect complaint(file => file.eras = [])
    == `The board has nothing in its "eras". It needs at least one.`
  expect complaint(file => file.eras[0].opens_at = 1)
    == `The era "Stone" has 1 for its "opens_at". That must be 0, since the first era is open from the start.`
  expect complaint(file => file.goal = 77)
    == `The board has 77 for its "goal", but no card has that id.`
}

test "a file with too much in it names the first era or card that doesn't fit" {
  expect complaint(file => for at in 4..=14 { file.eras.push(Era { name: "Age {at}" }) })
    == `The era "Age 13" is one too many, since "eras" can list only 12.`
  expect complaint(
    file => for id in 5..=202 {
      file.technologies.push(Tech { id, name: "Tech {id}", era: 0, cost: 1, bonus: 0 })
    }
  ) == `The card "Tech 201" is one too many, since "technologies" can list only 200.`
}

test "a card is given its place if another has the same name" {
  expect complaint(file => file.technologies[1] = file.technologies[0])
    == `Card 2 in the list, "Fire", has 1 for its "id", but card 1 in the list, "Fire", has that id too.`
}

test "a number that's out of range is refused, with its place" {
  text =
    json.encode(DesignFile.of(campaign(three_eras(), 5, 20))).replace(`"cost":15`, `"cost":-15`)
  expect refusal_of(text)
    == `The card "Song" has -15 for its "cost". That must be a whole number from 1 to 999,999.`
}

test "the range that a refusal gives is just what's accepted" {
  (path, low, high) = each(
    ("income", 1, 9999),
    ("turns", 1, 500),
    ("long_wait", 1, 500),
    ("eras/1/opens_at", 0, 999),
    ("technologies/2/cost", 1, 999_999),
    ("technologies/2/bonus", 0, 9999),
  )

  number = each(low - 1, low, high, high + 1)
  why = refusal_of(pair_with(path.split('/').list(), "{number}"))
  expect (why is none) == (low <= number <= high)
  if why is some(text) { expect text.ends_with("from {low} to {high.with_commas()}.") }
}

expect refusal_of(pair.replace("[1]", `[1, "Pottery"]`))
  == `The card "Writing" has "Pottery" in its "needs". That must be a list of cards' ids.`

expect refusal_of(pair.replace(`"Late",`, `"Late"`))
  == "The file isn't valid JSON. It goes wrong on line 2, at column 46."

expect refusal_of(pair[..40]) == "The file isn't valid JSON, since it ends too soon."

expect refusal_of("[".repeat(5000) + "]".repeat(5000))
  == "The board is a list, but must be an object, with its fields between \{ and }."

const readme: [u8] = embed "../../../README.md"

// So the file that it shows is the one that these tests open.
expect readme.contains(pair)

const sample_file: [u8] = embed "../samples/far_shore.json"

// A thorough run damages this file, and whatever still opens has to be playable.
test "a real file is read and played" {
  design = parse(sample_file.utf8_lossy())
  expect Report.of(design).eras.map(era => era.missing) == [0, 0, 0, 2]
}

test "a board on which every card needs all those before it is read and played" {
  set_time_limit(120s)
  var file = DesignFile.of(campaign(Tree("Only"), 1, 500))
  file.technologies = List.filled_by(tree.max_techs, id => {
    Tech { id, name: "Tech", era: 0, cost: 1, bonus: 0, needs: List.filled_by(id, need => need) }
  })

  expect Report.of(file.design()).runs.all(run => run.game.turn_of(199) == 200)
}

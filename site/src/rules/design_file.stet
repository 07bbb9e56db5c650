// A design as JSON, for the browser's storage and for files. A design is read by making the same
// changes that a designer would, so no file can bring in a tree that breaks the rules.
import json { Json }
import ./design { Design, Turns }
import ./game { Income }
import ./tree { Era, Id, Name, Tech, Tree }

pub data DesignFile is Json {
  title: Name,
  income: Income,
  turns: Turns,
  long_wait: Turns,
  goal: Id? = none,
  eras: List<Era>,
  technologies: List<Tech>,
}

pub data Unreadable { why: Text }

pub fn DesignFile.of(design: Design) -> DesignFile {
  Design { title, income, turns, long_wait, goal, tree } = design
  DesignFile { title, income, turns, long_wait, goal, eras: tree.eras, technologies: tree.cards() }
}

pub fn DesignFile.design(self) -> Design {
  first = @eras.first() else fail Unreadable { why: "It has no eras." }
  if first.opens_at > 0 {
    fail Unreadable { why: "Its first era has to be open from the start." }
  }

  tree = @grow(first.name) catch refusal { fail Unreadable { why: refusal.message() } }
  goal = if @goal is some(id) and tree.techs.has(id) { @goal } else { none }
  Design { title: @title, income: @income, turns: @turns, long_wait: @long_wait, goal, tree }
}

fn DesignFile.grow(self, first_era: Name) -> Tree {
  var tree = Tree(first_era)
  for era in @eras[1..] { tree.add_era(era) }
  for tech in @technologies {
    tree.add_tech(tech.id, tech.name, tech.era, tech.cost, tech.bonus)
  }

  for tech in @technologies {
    for need in tech.needs { tree.link(tech.id, need) }
  }

  tree
}

pub fn write(design: Design) -> Text { json.pretty(json.encode(DesignFile.of(design))) }

pub fn parse(text: Str) -> Design {
  file = json.decode<DesignFile>(text) catch error { fail Unreadable { why: "{error}" } }
  file.design()
}

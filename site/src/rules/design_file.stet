// A design as JSON, for the browser's storage and for files. A design is read by making the same
// changes that a designer would, so no file can bring in a tree that breaks the rules.
part proofs/design_file

import json { Json }
import ./design { Design, Turns }
import ./file_faults { Fault }
import ./file_fields
import ./game { Income }
import ./tree { Era, Id, Name, Tech, Tree }

pub data DesignFile is Json {
  title: Name,
  income: Income,
  turns: Turns,
  long_wait: Turns,
  goal: Id? = none,
  eras: List<Era>,
  technologies: List<Tech>,
}

// `why` says what to correct, in whole sentences.
pub data Unreadable { why: Text }

// The file has this tree's eras, and each of its cards once.
pub spec fn DesignFile.lists(self, tree: Tree) -> Bool {
  @eras == tree.eras
    and @technologies.size == tree.techs.size
    and @technologies.all_distinct(tech => tech.id)
    and (every tech in @technologies { tree.techs.get(tech.id) == tech })
    and every id, _ in tree.techs {
      any tech in @technologies { tech.id == id }
    }
}

// It lists a tree that keeps the rules.
pub spec fn DesignFile.has_sound_tree(self) -> Bool {
  any tree: Tree { @lists(tree) }
}

// Any goal is one of that tree's cards, too.
pub spec fn DesignFile.is_sound(self) -> Bool {
  @has_sound_tree()
    and if @goal is some(id) {
      any tech in @technologies { tech.id == id }
    }
}

// The text stands for this file, to one or other of `decode`'s readers.
spec fn DesignFile.is_written_as(self, text: [u8]) -> Bool {
  json.means_as_saved(text, self) or json.means(text, self)
}

// The board has all that the file says, and no more. A prerequisite that's listed twice counts
// once.
spec fn DesignFile.is_shown_by(self, design: Design) -> Bool {
  (@title, @income, @turns, @long_wait, @goal)
      == (design.title, design.income, design.turns, design.long_wait, design.goal)
    and @has_built(design.tree)
}

spec fn DesignFile.has_built(self, tree: Tree) -> Bool {
  @has_cards_up_to(tree, @technologies.size) and every card in @technologies {
    tree.techs.get(card.id) is some(made)
      and made == Tech { ..card, needs: made.needs }
      and every need: Id { made.needs.has(need) == card.needs.has(need) }
  }
}

pub fn DesignFile.of(design: Design) -> DesignFile {
  claim result.lists(design.tree) and result.is_sound()

  Design { title, income, turns, long_wait, goal, tree } = design
  DesignFile {
    title,
    income,
    turns,
    long_wait,
    goal,
    eras: tree.eras,
    technologies: tree.cards(),
  }.without_stray_goal()
}

// A tab can star a card that another has just deleted, and a file with that goal wouldn't open.
pub fn DesignFile.without_stray_goal(take self) -> DesignFile {
  if not @technologies.any(tech => @goal == tech.id) { @goal = none }
  self
}

pub fn DesignFile.design(self) -> Design {
  claim if @is_sound() {
    succeeds and result.tree.eras == @eras and result.tree.was_built_from(@technologies)
  }

  claim if succeeds { @is_shown_by(result) }
  claim never panics
  claim terminates

  first = @eras.first() else fail Fault.no_eras
  if first.opens_at > 0 { fail Fault.first_era_shut }
  tree = @grow(first.name)
  if @goal is some(id) and not tree.techs.has(id) { fail Fault.stray_goal(id) }
  Design { title: @title, income: @income, turns: @turns, long_wait: @long_wait, goal: @goal, tree }
}

fn DesignFile.grow(self, first_era: Name) -> Tree {
  proved require @eras.size > 0 and @eras[0] == Era { name: first_era }
  claim if @has_sound_tree() {
    succeeds and result.eras == @eras and result.was_built_from(@technologies)
  }

  claim if succeeds { @has_built(result) }

  var tree = Tree(first_era)
  for at, era in @eras[1..] {
    invariant tree.eras == @eras[..at + 1] and tree.techs.is_empty() and tree.is_in_order_added()

    tree.add_era(era) catch _ { fail Fault.too_many_eras }
  }

  for at, tech in @technologies {
    invariant @has_cards_up_to(tree, at)
    invariant every card in @technologies[..at] {
      tree.techs.get(card.id) == Tech { ..card, needs: [] }
    }

    tree.add_tech(tech.id, tech.name, tech.era, tech.cost, tech.bonus) catch why {
      fail Fault.card_refused(at, why)
    }
  }

  for at, tech in @technologies {
    invariant @has_cards_up_to(tree, @technologies.size)
    invariant if @has_sound_tree() { @has_links_up_to(tree, at, 0) }
    invariant @has_needs_up_to(tree, at, 0)

    for linked, need in tech.needs {
      invariant @has_cards_up_to(tree, @technologies.size)
      invariant if @has_sound_tree() { @has_links_up_to(tree, at, linked) }
      invariant @has_needs_up_to(tree, at, linked)

      proof @next_link_is_allowed(tree, at, linked)
      tree.link(tech.id, need) catch why { fail Fault.link_refused(at, need, why) }
    }
  }

  tree
}

// Whatever the design, it's read back with the same eras, cards, order and settings.
pub proof fn reads_back(design: Design) {
  claim DesignFile.of(design).design().is_same_board(design)
}

pub fn write(design: Design) -> Text {
  claim json.means(result, DesignFile.of(design))
  claim json.means_as_saved(result, DesignFile.of(design))

  json.pretty(json.encode(DesignFile.of(design)))
}

// Reads a file that a designer has chosen.
pub fn parse(text: Str) -> Design {
  // A file opens with everything that it says.
  claim if succeeds {
    any file: DesignFile {
      file.is_written_as(json.unmarked(text)) and file.is_shown_by(result)
    }
  }

  // What `write` gave is read as the same board.
  claim every design: Design {
    if json.means_as_saved(text, DesignFile.of(design)) {
      succeeds and result.is_same_board(design)
    }
  }

  file = decode(text)
  file.design() catch fault { fail Unreadable { why: fault.message(file) } }
}

// The first reader refuses an unknown field, but also a harmless 20.0 for 20, or a null for no
// prerequisites. The second takes all three, so the fields are checked before it.
fn decode(text: Str) -> DesignFile {
  json.decode_saved<DesignFile>(text) catch _ {
    if file_fields.mistake_in(text) is some(why) { fail Unreadable { why } }
    json.decode<DesignFile>(text) catch error {
      fail Unreadable { why: "The file can't be read: {error}." }
    }
  }
}

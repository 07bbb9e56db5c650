// A technology tree, and every change that a designer can make to one.
part proofs/tree

// These limits keep a board quick enough to play out again while a card is being dragged.
pub const max_eras = 12
pub const max_techs = 200

pub type Id = Int
pub type Name = Text where not it.is_blank(), "can't be blank"
pub type Cost = Int where 1 <= it <= 999_999, "must be a whole number from 1 to 999,999"
pub type Bonus = Int where 0 <= it <= 9999, "must be a whole number from 0 to 9,999"
pub type Gate = Int where 0 <= it <= 999, "must be a whole number from 0 to 999"

// An era opens once the one before it is open, and a player has made `opens_at` discoveries in all.
pub data Era { name: Name, opens_at: Gate = 0 }

// `bonus` is added to a player's income, and `needs` lists the direct prerequisites.
pub data Tech { key id: Id, name: Name, era: Size, cost: Cost, bonus: Bonus, needs: List<Id> = [] }

pub type Refusal =
  | no_such_tech
  | no_such_era
  | id_taken
  | too_many_techs
  | too_many_eras
  | only_era
  | later_era(tech: Text, need: Text)
  | circular(tech: Text, need: Text)
  | linked_eras(era: Text, earlier: Text, tech: Text, need: Text)

pub fn Refusal.message(self) -> Text {
  match self {
    :no_such_tech => "A technology is named that isn't on the board."
    :no_such_era => "An era is named that isn't on the board."
    :id_taken => "Two technologies have the same id."
    :too_many_techs => "A board holds at most {max_techs} technologies."
    :too_many_eras => "A board holds at most {max_eras} eras."
    :only_era => "A board needs at least one era."
    :later_era(tech, need) => "{tech} can't need {need}, which is in a later era."
    :circular(tech, need) => "{tech} can't need {need}, since it would end up needing itself."
    :linked_eras(era, earlier, tech, need) =>
      "{era} can't come before {earlier}, since {tech} needs {need}."
  }
}

pub type Tree {
  pub readonly eras: List<Era>,
  pub readonly techs: Map<Id, Tech>,
  // The order in which a column shows its cards.
  order: List<Id>,
}
  claim @eras.size > 0 and @eras[0].opens_at == 0
  claim every id, tech in @techs { tech.id == id and tech.era < @eras.size }
  // A technology never sits in an earlier era than its prerequisites.
  claim every _, tech in @techs {
    every need in tech.needs { @techs.has(need) and @techs[need].era <= tech.era }
  }
  // Prerequisites never form a circle.
  claim every group: Group { not is_circle(@techs, group.ids) }
  claim every _, tech in @techs { tech.needs.all_distinct(need => need) }
  claim @eras.size <= max_eras and @techs.size <= max_techs

// Any cards at all, for a claim to range over.
pub spec data Group { ids: List<Id> }

// Each of these cards needs one of them, so none of them could ever be discovered first.
pub spec fn is_circle(techs: Map<Id, Tech>, ids: [Id]) -> Bool {
  ids.size > 0 and every id in ids {
    techs.has(id) and any need in techs[id].needs { ids.has(need) }
  }
}

pub fn Tree.new(first_era: Name) -> Tree {
  Tree { eras: [Era { name: first_era }], techs: Map(), order: [] }
}

// All the technologies as the board shows them, era by era and from top to bottom.
pub fn Tree.cards(self) -> List<Tech> {
  claim is_permutation(result, @techs.values())
  claim every i in 1..result.size { result[i - 1].era <= result[i].era }

  // Cards that were added in this order stay in it, which is how a file keeps their places.
  claim if @is_in_order_added()
      and (every i in 1..@techs.size { @techs.values()[i - 1].era <= @techs.values()[i].era }) {
    result == @techs.values()
  }

  claim never panics

  @techs.values().sorted_by(tech => (tech.era, @order.find(tech.id) else 0))
}

// No card has been put above one that was added before it.
pub spec fn Tree.is_in_order_added(self) -> Bool { @order == @techs.keys() }

pub spec fn Tree.was_built_from(self, cards: [Tech]) -> Bool {
  @techs.values() == cards and @is_in_order_added()
}

pub fn Tree.columns(self) -> List<List<Tech>> {
  // A column shows each card of its era once, and no other.
  claim result.size == @eras.size
  claim every era, column in result {
    is_permutation(column, @techs.values().filter(tech => tech.era == era))
  }

  cards = @cards()
  List.filled_by(@eras.size, era => cards.filter(tech => tech.era == era))
}

pub fn Tree.unused_id(self) -> Id {
  claim not @techs.has(result)

  var id = 1
  while @techs.has(id) { id += 1 }
  id
}

pub fn Tree.add_tech(edit self, id: Id, name: Name, era: Size, cost: Cost, bonus: Bonus) {
  claim succeeds == (era < @eras.size and not (old @techs).has(id) and old @techs.size < max_techs)
  claim @eras == old @eras
  claim if succeeds {
    @techs.values() == (old @techs).values() + [Tech { id, name, era, cost, bonus }]
  }

  if era >= @eras.size { fail Refusal.no_such_era }
  if @techs.has(id) { fail Refusal.id_taken }
  if @techs.size >= max_techs { fail Refusal.too_many_techs }
  @techs[id] = Tech { id, name, era, cost, bonus }
  @order.push(id)
}

pub fn Tree.rename_tech(edit self, id: Id, name: Name) {
  if not @techs.has(id) { fail Refusal.no_such_tech }
  @techs[id].name = name
}

pub fn Tree.set_cost(edit self, id: Id, cost: Cost) {
  if not @techs.has(id) { fail Refusal.no_such_tech }
  @techs[id].cost = cost
}

pub fn Tree.set_bonus(edit self, id: Id, bonus: Bonus) {
  if not @techs.has(id) { fail Refusal.no_such_tech }
  @techs[id].bonus = bonus
}

fn Tech.without_need(self, need: Id) -> Tech {
  Tech { ..self, needs: @needs.filter(other => other != need) }
}

// Whatever needed this technology no longer does.
pub fn Tree.remove_tech(edit self, id: Id) {
  claim @eras == old @eras
  claim every other: Id {
    @techs.has(other) == (other != id and (old @techs).has(other))
  }

  claim every other, now in @techs {
    was = (old @techs)[other]
    now == Tech { ..was, needs: was.needs.filter(need => need != id) }
  }

  var kept = Map<Id, Tech>()
  for other, tech in @techs {
    invariant every each: Id {
      is_kept = @techs.has(each) and each != id and not _rest.has(each)
      kept.get(each) == if is_kept { some(@techs[each].without_need(id)) } else { none }
    }

    if other != id { kept[other] = tech.without_need(id) }
  }

  @techs = kept
  @order.retain(other => other != id)
}

// What's left when a technology is gone, along with all that need it, directly or not.
pub fn Tree.without(self, id: Id) -> Tree {
  claim result.is_left_of(self, id)
  claim every other, _ in @techs { result.techs.has(other) == not @lineage(other).has(id) }

  var techs = copy @techs
  techs.retain((other, _) => not @lineage(other).has(id))
  prove every other, _ in @techs { techs.has(other) == not @lineage(other).has(id) }
  prove every other, tech in @techs {
    techs.has(other) == (other != id and every need in tech.needs { techs.has(need) })
  } by {
    lineage_unfolds(self, other, id)
    prove every need in tech.needs { techs.has(need) == not @lineage(need).has(id) }
  }

  Tree { eras: @eras, order: @order.filter(other => techs.has(other)), techs }
}

// The gates and the cards that stay are as they were, so none of them needs one that's gone. A card
// is gone only if it's `id`, or needs another that's gone.
pub spec fn Tree.is_left_of(self, whole: Tree, id: Id) -> Bool {
  @eras == whole.eras
    and not @techs.has(id)
    and (every other, tech in @techs { whole.techs.get(other) == tech })
    and every other, tech in whole.techs {
      @techs.has(other) or other == id or any need in tech.needs { not @techs.has(need) }
    }
}

// A technology, its prerequisites, their prerequisites, and so on.
pub fn Tree.lineage(self, id: Id) -> List<Id> {
  require @techs.has(id)
  claim result.has(id) and result.size <= max_techs
  claim every member in result {
    @techs.has(member) and @techs[member].needs.all(need => result.has(need))
  }

  // It has nothing else, since each card after the first is needed by an earlier one.
  claim result[0] == id and is_traced(@techs, result) and result.all_distinct(member => member)
  claim never panics
  claim terminates

  // The first `visited` cards have had their own prerequisites added. `seen` has the same cards as
  // `found`, and is quick to search, since reading a board comes here for each of its links. With a
  // Set in its place, the prover can't tell that this returns.
  var found: List<Id> = [id], seen = Map<Id, Bool>(), visited = 0
  seen[id] = true
  while visited < found.size {
    invariant found.size > 0 and found[0] == id and is_traced(@techs, found)
    invariant found.all_distinct(member => member) and found.all(member => @techs.has(member))
    invariant 0 <= visited <= found.size <= max_techs and seen.size <= found.size
    invariant every i in 0..visited { @techs[found[i]].needs.all(need => found.has(need)) }
    invariant every member: Id { seen.has(member) == found.has(member) }
    decreases max_techs - visited

    proof pigeonhole(@techs[found[visited]].needs, need => need, @techs.keys())
    fresh = @techs[found[visited]].needs.filter(need => not seen.has(need))
    for at, need in fresh {
      invariant seen.size <= max_techs + at and fresh.size <= max_techs
      invariant every member: Id {
        seen.has(member) == (found.has(member) or fresh[..at].has(member))
      }

      seen[need] = true
    }

    found.append(fresh)
    proof pigeonhole(found, member => member, @techs.keys())
    visited += 1
  }

  found
}

// Each card after the first is a prerequisite of an earlier one.
pub spec fn is_traced(techs: Map<Id, Tech>, ids: [Id]) -> Bool {
  every i in 1..ids.size {
    any j in 0..i { techs.has(ids[j]) and techs[ids[j]].needs.has(ids[i]) }
  }
}

// Makes `need` a prerequisite of `id`.
pub fn Tree.link(edit self, id: Id, need: Id) {
  claim succeeds == old @can_link(id, need)
  claim if succeeds { @techs[id].needs.has(need) } else { identical(self, old self) }
  claim @eras == old @eras and @order == old @order and @techs.keys() == (old @techs).keys()
  claim every other, was in old @techs {
    is_new = succeeds and other == id and not was.needs.has(need)
    @techs[other] == if is_new { Tech { ..was, needs: was.needs + [need] } } else { was }
  }

  if not @techs.has(id) or not @techs.has(need) { fail Refusal.no_such_tech }
  (name, need_name) = (@techs[id].name, @techs[need].name)
  if @lineage(need).has(id) { fail Refusal.circular(name, need_name) }
  if @techs[need].era > @techs[id].era { fail Refusal.later_era(name, need_name) }
  spec ancestors = @lineage(need)
  if not @techs[id].needs.has(need) { @techs[id].needs.push(need) }

  // A circle either lies within `need`'s lineage or stays out of it, so it can't use the new link.
  prove every group: Group { not is_circle(@techs, group.ids) } by {
    within = Group { ids: group.ids.filter(member => ancestors.has(member)) }
    prove not is_circle(old @techs, within.ids)
    prove if is_circle(@techs, group.ids) { not group.ids.has(need) }
  }
}

pub fn Tree.can_link(self, id: Id, need: Id) -> Bool {
  // A link between two cards is refused only if it would break one of the tree's rules.
  claim result
    or not @techs.has(id)
    or not @techs.has(need)
    or @techs[need].era > @techs[id].era
    or any group: Group { would_be_circle(@techs, group.ids, id, need) }

  if not @techs.has(id) or not @techs.has(need) { return false }
  proof closes_a_circle(@techs, @lineage(need), id)
  @techs[need].era <= @techs[id].era and not @lineage(need).has(id)
}

// These cards would be a circle if `id` needed `need`.
pub spec fn would_be_circle(techs: Map<Id, Tech>, ids: [Id], id: Id, need: Id) -> Bool {
  ids.size > 0 and every member in ids {
    techs.has(member)
      and ((member == id and ids.has(need)) or techs[member].needs.any(other => ids.has(other)))
  }
}

// Each of this tree's cards is in the same era of the other, and has at least the same links there.
pub spec fn Tree.is_part_of(self, whole: Tree) -> Bool {
  every id, tech in @techs {
    whole.techs.get(id) is some(full)
      and full.era == tech.era
      and tech.needs.all(need => full.needs.has(need))
  }
}

// A tree's links can be made one at a time, in any order.
pub proof fn Tree.can_be_linked_as(self, whole: Tree, id: Id, need: Id) {
  require @is_part_of(whole) and @techs.has(id) and @techs.has(need)
  require whole.techs[id].needs.has(need)
  claim @can_link(id, need)

  prove every group: Group { not would_be_circle(@techs, group.ids, id, need) } by {
    // A circle in the part would be one in the whole.
    prove not is_circle(whole.techs, group.ids)
  }
}

pub fn Tree.unlink(edit self, id: Id, need: Id) {
  if not @techs.has(id) { fail Refusal.no_such_tech }
  @techs[id] = @techs[id].without_need(need)
}

// A technology and a prerequisite of it that's in a later era, if there's such a pair.
fn misplaced(techs: Map<Id, Tech>) -> (Id, Id)? {
  require techs.all((_, tech) => tech.needs.all(need => techs.has(need)))
  claim match result {
    some((id, need)) =>
      techs.has(id) and techs[id].needs.has(need) and techs[need].era > techs[id].era
    none => every _, tech in techs { tech.needs.all(need => techs[need].era <= tech.era) }
  }

  for id, tech in techs {
    if tech.needs.first_where(need => techs[need].era > tech.era) is some(need) {
      return (id, need)
    }
  }

  none
}

// Moves a technology to an era. Going back, it brings the prerequisites that would be left ahead of
// it, and going forward, it brings what depends on it and would be left behind.
pub fn Tree.move(edit self, id: Id, era: Size) {
  claim succeeds == (old @techs.has(id) and era < @eras.size)
  claim if succeeds { @techs[id].era == era } else { identical(self, old self) }
  claim @eras == old @eras and every other: Id { @techs.has(other) == (old @techs).has(other) }
  claim every other, was in old @techs {
    @techs[other] == was or @techs[other] == Tech { ..was, era }
  }

  claim if succeeds { moves_only_what_it_must(old @techs, @techs, id, era) }
  claim never panics
  claim terminates

  if not @techs.has(id) { fail Refusal.no_such_tech }
  if era >= @eras.size { fail Refusal.no_such_era }
  @techs[id].era = era

  // One end of a broken link has always just arrived in `era`, so this fetches the other.
  while misplaced(@techs) is some((dependent, need)) {
    invariant @eras == old @eras and @techs.has(id) and @techs[id].era == era
    invariant every other: Id { @techs.has(other) == (old @techs).has(other) }
    invariant every other, was in old @techs {
      @techs[other] == was or @techs[other] == Tech { ..was, era }
    }

    // A card that has come back could be no later on any board, and one that has gone on no
    // earlier.
    invariant every rival: Tree {
      if has_links_and_card(rival, old @techs, id, era) {
        every other, was in old @techs {
          if @techs[other].era < was.era { rival.techs[other].era <= era }
            and if @techs[other].era > was.era { rival.techs[other].era >= era }
        }
      }
    }

    decreases @techs.values().count(tech => tech.era != era)

    prove (old @techs)[dependent].needs.has(need)
    prove (old @techs)[need].era <= (old @techs)[dependent].era
    prove (@techs[dependent].era == era) != (@techs[need].era == era)
    prove every rival: Tree {
      if has_links_and_card(rival, old @techs, id, era) {
        rival.techs[need].era <= rival.techs[dependent].era
          and if @techs[dependent].era == era {
            rival.techs[dependent].era <= era
          } else {
            rival.techs[need].era >= era
          }
      }
    }

    @techs[dependent].era = era
    @techs[need].era = era
  }
}

// A card stays where it was if it could on any board that has the same links, and `id` in `era`.
pub spec fn moves_only_what_it_must(
  before: Map<Id, Tech>,
  after: Map<Id, Tech>,
  id: Id,
  era: Int,
) -> Bool {
  every rival: Tree {
    if has_links_and_card(rival, before, id, era) {
      every other, was in before {
        if rival.techs[other].era == was.era { after.get(other)?.era == was.era }
      }
    }
  }
}

spec fn has_links_and_card(board: Tree, links: Map<Id, Tech>, id: Id, era: Int) -> Bool {
  board.techs.get(id)?.era == era and every other, tech in links {
    board.techs.has(other) and board.techs[other].needs == tech.needs
  }
}

// Puts a card just above another in its column, or at the bottom.
pub fn Tree.reorder(edit self, id: Id, above: Id?) {
  if not @techs.has(id) { fail Refusal.no_such_tech }
  @order.retain(other => other != id)
  @order.insert(@order.find_where(other => other == above) else @order.size, id)
}

pub fn Tree.add_era(edit self, era: Era) {
  if @eras.size >= max_eras { fail Refusal.too_many_eras }
  @eras.push(era)
}

pub fn Tree.rename_era(edit self, era: Size, name: Name) {
  if era >= @eras.size { fail Refusal.no_such_era }
  @eras[era].name = name
}

// The first era is open from the start, so it has no gate to set.
pub fn Tree.set_gate(edit self, era: Size, opens_at: Gate) {
  if era == 0 or era >= @eras.size { fail Refusal.no_such_era }
  @eras[era].opens_at = opens_at
}

// Where the era in this place is once two have been swapped, and also where it was before.
pub fn swapped_place(place: Size, one: Size, other: Size) -> Size {
  if place == one { other } else if place == other { one } else { place }
}

// Two eras change places, each with its name and its cards. The gates stay with the columns.
pub fn Tree.swap_eras(edit self, one: Size, other: Size) {
  claim if (one - other).abs() == 1 { succeeds == old @can_swap_with_next(min(one, other)) }
  claim if succeeds { max(one, other) < @eras.size } else { identical(self, old self) }
  claim @order == old @order and @eras.size == old @eras.size
  claim if succeeds {
    @eras[one].name == (old @eras)[other].name and @eras[other].name == (old @eras)[one].name
  }

  claim every at, was in old @eras {
    @eras[at].opens_at == was.opens_at and (at == one or at == other or @eras[at] == was)
  }

  // No card is lost, and each keeps its cost, bonus and prerequisites, and stays with its era.
  claim every id: Id { @techs.has(id) == (old @techs).has(id) }
  claim if succeeds {
    every id, was in old @techs {
      now = @techs[id]
      now == Tech { ..was, era: now.era }
        and if was.era == one { now.era == other }
        and if was.era == other { now.era == one }
        and if was.era != one and was.era != other { now.era == was.era }
    }
  }

  if one >= @eras.size or other >= @eras.size { fail Refusal.no_such_era }
  var techs = copy @techs
  for _, edit tech in techs { tech.era = swapped_place(tech.era, one, other) }
  if misplaced(techs) is some((dependent, need)) {
    (late, early) = (@techs[dependent], @techs[need])
    fail Refusal.linked_eras(@eras[late.era].name, @eras[early.era].name, late.name, early.name)
  }

  @techs = techs
  (@eras[one].name, @eras[other].name) = (@eras[other].name, @eras[one].name)
}

// There's a next era, and none of its cards needs one of this era's.
pub spec fn Tree.can_swap_with_next(self, era: Int) -> Bool {
  era + 1 < @eras.size and every _, tech in @techs {
    tech.era != era + 1 or every need in tech.needs { @techs[need].era != era }
  }
}

// The era's cards join the one before it, or the one after if it's the first.
pub fn Tree.remove_era(edit self, era: Size) {
  claim succeeds == (era < old @eras.size and old @eras.size > 1)
  claim if fails { identical(self, old self) }

  // The other eras keep their names and gates, except that the first never has a gate.
  claim if succeeds {
    @eras.size == old @eras.size - 1 and every at, now in @eras {
      was = (old @eras)[if at < era { at } else { at + 1 }]
      now.name == was.name and now.opens_at == if at == 0 { 0 } else { was.opens_at }
    }
  }

  // No card is lost, and each keeps its prerequisites and all else but its era's number.
  claim every id: Id { @techs.has(id) == (old @techs).has(id) }
  claim if succeeds {
    every id, was in old @techs {
      now = @techs[id]
      now == Tech { ..was, era: now.era }
        and if was.era < era { now.era == was.era }
        and if was.era == era { now.era == max(era - 1, 0) }
        and if was.era > era { now.era == was.era - 1 }
    }
  }

  if era >= @eras.size { fail Refusal.no_such_era }
  if @eras.size == 1 { fail Refusal.only_era }
  @order = @cards().map(tech => tech.id)
  @eras.remove(era)
  @eras[0].opens_at = 0
  for _, edit tech in @techs {
    if tech.era >= max(era, 1) { tech.era -= 1 }
  }
}

part of tree

// A card that's in another's lineage would close a circle by needing it.
proof fn closes_a_circle(techs: Map<Id, Tech>, lineage: [Id], id: Id) {
  require techs.has(id) and is_traced(techs, lineage)
  claim if lineage.has(id) {
    any group: Group { would_be_circle(techs, group.ids, id, lineage[0]) }
  }

  if lineage.find(id) is some(at) { trace_back(techs, lineage, at, Group { ids: [id] }, id) }
}

// A trail leads from `lineage[at]` through prerequisites to `id`. Following the lineage back to its
// first card makes the trail into the circle that `id` would close by needing that card.
proof fn trace_back(techs: Map<Id, Tech>, lineage: [Id], at: Int, trail: Group, id: Id) {
  require 0 <= at < lineage.size and is_traced(techs, lineage) and trail.ids.has(lineage[at])
  require every member in trail.ids {
    techs.has(member) and (member == id or techs[member].needs.any(need => trail.ids.has(need)))
  }

  claim any group: Group { would_be_circle(techs, group.ids, id, lineage[0]) }
  decreases at

  if at == 0 {
    // The trail has reached the first card, so the new link closes it.
    prove would_be_circle(techs, trail.ids, id, lineage[0])
  } else if lineage[..at].find_where(
    other => techs.has(other) and techs[other].needs.has(lineage[at])
  ) is some(earlier) {
    trace_back(techs, lineage, earlier, Group { ids: trail.ids + [lineage[earlier]] }, id)
  }
}

// A card's lineage is the card itself, and the lineages of its prerequisites.
proof fn lineage_unfolds(tree: Tree, card: Id, id: Id) {
  require tree.techs.has(card)
  claim tree.lineage(card).has(id)
    == (card == id or any need in tree.techs[card].needs { tree.lineage(need).has(id) })

  prove every need in tree.techs[card].needs {
    if tree.lineage(need).has(id) { tree.lineage(card).has(id) }
  } by {
    if tree.lineage(need).find(id) is some(at) {
      stays_within(tree.techs, tree.lineage(need), at, tree.lineage(card))
    }
  }

  if tree.lineage(card).find(id) is some(at) and at > 0 {
    comes_through_a_need(tree, tree.lineage(card), at)
  }
}

// Prerequisites never lead out of a group that has all of its own.
proof fn stays_within(techs: Map<Id, Tech>, lineage: [Id], at: Int, group: [Id]) {
  require 0 <= at < lineage.size and is_traced(techs, lineage) and group.has(lineage[0])
  require every member in group {
    techs.has(member) and techs[member].needs.all(need => group.has(need))
  }

  claim group.has(lineage[at])
  decreases at

  if lineage[..at].find_where(other => techs.has(other) and techs[other].needs.has(lineage[at]))
      is some(earlier) {
    stays_within(techs, lineage, earlier, group)
  }
}

proof fn comes_through_a_need(tree: Tree, lineage: [Id], at: Int) {
  require 0 < at < lineage.size and is_traced(tree.techs, lineage) and tree.techs.has(lineage[0])
  claim any need in tree.techs[lineage[0]].needs { tree.lineage(need).has(lineage[at]) }
  decreases at

  if lineage[..at].find_where(
    other => tree.techs.has(other) and tree.techs[other].needs.has(lineage[at])
  ) is some(earlier) and earlier > 0 {
    comes_through_a_need(tree, lineage, earlier)
  }
}

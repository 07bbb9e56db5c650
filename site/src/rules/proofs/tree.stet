part of tree

// A card that's in another's lineage would close a circle by needing it.
proof fn closes_a_circle(techs: Map<Id, Tech>, lineage: [Id], id: Id) {
  require techs.has(id) and is_traced(techs, lineage)
  claim if lineage.has(id) {
    any group: Group { would_be_circle(techs, group.ids, id, lineage[0]) }
  }

  if lineage.find(id) is some(at) { trace_back(techs, lineage, at, Group { ids: [id] }, id) }
}

// A trail leads from `lineage[at]` through prerequisites to `id`. Following the lineage back to its
// first card makes the trail into the circle that `id` would close by needing that card.
proof fn trace_back(techs: Map<Id, Tech>, lineage: [Id], at: Int, trail: Group, id: Id) {
  require 0 <= at < lineage.size and is_traced(techs, lineage) and trail.ids.has(lineage[at])
  require every member in trail.ids {
    techs.has(member) and (member == id or techs[member].needs.any(need => trail.ids.has(need)))
  }

  claim any group: Group { would_be_circle(techs, group.ids, id, lineage[0]) }
  decreases at

  if at == 0 {
    // The trail has reached the first card, so the new link closes it.
    prove would_be_circle(techs, trail.ids, id, lineage[0])
  } else if lineage[..at].find_where(
    other => techs.has(other) and techs[other].needs.has(lineage[at])
  ) is some(earlier) {
    trace_back(techs, lineage, earlier, Group { ids: trail.ids + [lineage[earlier]] }, id)
  }
}

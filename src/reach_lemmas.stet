// Why a search from the sources finds just the nodes that are reached.
part of reach

// A set that has the sources, and all that its members lead to, has everything that's reached.
proof fn closed_set_has_all(map: SiteMap, sources: Sources, ids: Set<NodeId>) {
  require is_closed(map, sources, ids)
  claim every id in 0..map.nodes.size {
    if is_reached(map, sources, id) { ids.has(id) }
  }

  prove every presses: Presses {
    every id in 0..map.nodes.size {
      if is_reached_within(map, sources, id, presses.count) { ids.has(id) }
    }
  } by {
    closed_set_has_all_within(map, sources, ids, presses.count)
  }
}

spec fn is_closed(map: SiteMap, sources: Sources, ids: Set<NodeId>) -> Bool {
  every id in 0..map.nodes.size {
    (ids.has(id) or not is_source(map.nodes[id], sources)) and every from in 0..map.nodes.size {
      if ids.has(from) and leads_to(map, from, id) { ids.has(id) }
    }
  }
}

proof fn closed_set_has_all_within(map: SiteMap, sources: Sources, ids: Set<NodeId>, presses: Int) {
  require is_closed(map, sources, ids)
  claim every id in 0..map.nodes.size {
    if is_reached_within(map, sources, id, presses) { ids.has(id) }
  }

  decreases max(presses, 0)

  if presses > 0 { closed_set_has_all_within(map, sources, ids, presses - 1) }
}

// If each is a source, or is led to from an earlier one, they're all reached.
proof fn search_order_is_reached(map: SiteMap, sources: Sources, ids: [NodeId], count: Int) {
  require 0 <= count <= ids.size
  require every at, id in ids {
    id < map.nodes.size
      and (is_source(map.nodes[id], sources)
        or any earlier in 0..at { leads_to(map, ids[earlier], id) })
  }

  claim every at in 0..count { is_reached(map, sources, ids[at]) }
  decreases count

  if count > 0 {
    search_order_is_reached(map, sources, ids, count - 1)
    last = ids[count - 1]

    // A source takes no presses, and any other takes one more than an earlier node.
    if is_source(map.nodes[last], sources) { reached_by(map, sources, last, Presses { count: 0 }) }
    prove every earlier in 0..count - 1 {
      if leads_to(map, ids[earlier], last) { is_reached(map, sources, last) }
    } by {
      one_more_press(map, sources, ids[earlier], last)
    }
  }
}

proof fn reached_by(map: SiteMap, sources: Sources, id: Int, presses: Presses) {
  require is_reached_within(map, sources, id, presses.count)
  claim is_reached(map, sources, id)
}

proof fn one_more_press(map: SiteMap, sources: Sources, from: Int, to: Int) {
  require is_reached(map, sources, from), leads_to(map, from, to)
  claim is_reached(map, sources, to)

  prove every presses: Presses {
    if is_reached_within(map, sources, from, presses.count) { is_reached(map, sources, to) }
  } by {
    if presses.count <= 0 { prove is_reached_within(map, sources, from, 0) }
    reached_by(map, sources, to, Presses { count: max(presses.count, 0) + 1 })
  }
}

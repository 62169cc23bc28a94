// Why the stops that a search finds get to an end, and why that gets out of a loop.
part of escapes

proof fn way_out_fixes(way: WayOut, earlier: SiteMap, found: Loop, here: SiteMap) {
  require way.would_fix(earlier, found, here)
  require every own in way.starts { gets_to_end(here, way.ends, own) }
  claim was_escaped(earlier, found, here)
}

proof fn below_is_clear(earlier: SiteMap, found: Loop, below: PageState) {
  require any stop in found.members {
    earlier.nodes.get(stop.node) is some(member) and member.place.state.is_inside(below)
  }

  require every stop in found.members {
    earlier.nodes.get(stop.node) is some(member) and not below.is_within(member.place.state)
  }

  claim are_clear_from(earlier, found, below)
}

// If each is at an end, or leads to an earlier one, they all get to an end.
proof fn search_order_gets_to_end(map: SiteMap, ends: Ends, found: [Stop], count: Int) {
  require 0 <= count <= found.size
  require every at, stop in found {
    is_at_end(map, ends, stop) or any earlier in 0..at { leads_to(map, stop, found[earlier]) }
  }

  claim every at in 0..count { gets_to_end(map, ends, found[at]) }
  decreases count

  if count > 0 {
    search_order_gets_to_end(map, ends, found, count - 1)
    last = found[count - 1]
    prove every earlier in 0..count - 1 {
      if leads_to(map, last, found[earlier]) { gets_to_end(map, ends, last) }
    } by {
      gets_to_end_by(map, ends, last, found[earlier])
    }
  }
}

proof fn chain_of(map: SiteMap, from: Stop, to: Stop, presses: Presses) {
  require has_chain_within(map, from, to, presses.count)
  claim has_chain(map, from, to)
}

proof fn gets_to_end_by(map: SiteMap, ends: Ends, from: Stop, next: Stop) {
  require leads_to(map, from, next), gets_to_end(map, ends, next)
  claim gets_to_end(map, ends, from)

  prove every to: Stop {
    if has_chain(map, next, to) { has_chain(map, from, to) }
  } by {
    one_more_press(map, from, next, to)
  }
}

proof fn one_more_press(map: SiteMap, from: Stop, next: Stop, to: Stop) {
  require leads_to(map, from, next), has_chain(map, next, to)
  claim has_chain(map, from, to)

  prove every presses: Presses {
    if has_chain_within(map, next, to, presses.count) { has_chain(map, from, to) }
  } by {
    if presses.count <= 0 { prove has_chain_within(map, next, to, 0) }
    chain_of(map, from, to, Presses { count: max(presses.count, 0) + 1 })
  }
}

// Tells which of an earlier site's loops can be got out of on this one ("here"). A way out is a
// chain of moves, with no side trip, that ends clear of the loop's states.
part escapes_lemmas, escapes_search

import graph
import ./findings { Finding }
import ./loops { leads_to, Loop }
import ./removals { was_node_removed, was_removed, Removals }
import ./side_trips { SideTrips }
import ./site { PageState }
import ./site_map { SiteMap }
import ./stops { Stop, StopName }

// ## What it means to get out

spec fn has_chain_within(map: SiteMap, from: Stop, to: Stop, presses: Int) -> Bool {
  decreases max(presses, 0)

  from == to
    or (presses > 0 and any next: Stop {
      leads_to(map, from, next) and has_chain_within(map, next, to, presses - 1)
    })
}

spec data Presses { count: Int }

spec fn has_chain(map: SiteMap, from: Stop, to: Stop) -> Bool {
  any presses: Presses { has_chain_within(map, from, to, presses.count) }
}

// Whether `end` is none of the loop's states, nor a dialog on top of one. It may only be a dialog
// at all if one of those states is on top of it.
spec fn is_clear_of(earlier: SiteMap, found: Loop, end: PageState) -> Bool {
  (every stop in found.members {
    earlier.nodes.get(stop.node) is some(member) and not end.is_within(member.place.state)
  })
    and (end.dialog == site.nothing or any stop in found.members {
      earlier.nodes.get(stop.node) is some(member) and member.place.state.is_inside(end)
    })
}

spec fn is_same_stop(earlier: SiteMap, stop: Stop, here: SiteMap, own: Stop) -> Bool {
  any name: StopName { stop.is_named(earlier, name) and own.is_named(here, name) }
}

pub spec fn was_escaped(earlier: SiteMap, found: Loop, here: SiteMap) -> Bool {
  every stop in found.members {
    if found.has_start(earlier, stop) and not was_node_removed(earlier, stop.node, here) {
      any own: Stop {
        is_same_stop(earlier, stop, here, own) and any end: Stop {
          has_chain(here, own, end)
            and here.nodes.get(end.node) is some(node)
            and is_clear_of(earlier, found, node.place.state)
        }
      }
    }
  }
}

// ## Judging the loops

// Takes the positions of some earlier findings, and returns those of the loops that have a way out
// from each of their starts that isn't removed.
pub fn find(removed: Removals, before: [Finding], unmatched: [Size]) -> Set<Size> {
  claim every at in result {
    before.get(at) is some(:closed_loop(found))
      and was_escaped(removed.earlier, found, removed.here)
  }

  // A page may have thousands of loops, so those with the same ends share one search.
  named = stops_by_name(removed.here)
  var groups = Map<Ends, List<(Size, WayOut)>>()
  for at in unmatched {
    invariant every ends, group in groups {
      every (i, way) in group {
        way.ends == ends
          and before.get(i) is some(:closed_loop(found))
          and way.would_fix(removed.earlier, found, removed.here)
      }
    }

    :closed_loop(found) = before[at] else continue
    way = way_out(removed, named, found) else continue
    groups.get_or_insert(way.ends, []).push((at, way))
  }

  trips = SideTrips(removed.here)
  var escaped = Set<Size>()
  for ends, group in groups {
    free = find_chains(trips, ends, group.flat_map(((_, way)) => way.starts))
    for (at, way) in group {
      if way.starts.all(stop => free.has(stop)) {
        proof if before[at] is :closed_loop(found) {
          way_out_fixes(way, removed.earlier, found, removed.here)
        }

        escaped.add(at)
      }
    }
  }

  escaped
}

// A loop is fixed if a chain gets to one of `ends` from each of `starts`, which are stops here.
data WayOut { ends: Ends, starts: List<Stop> }

spec fn WayOut.would_fix(self, earlier: SiteMap, found: Loop, here: SiteMap) -> Bool {
  (every end: PageState {
    if @ends.has(end) { is_clear_of(earlier, found, end) }
  })
    and (every own in @starts { own.is_on(here) })
    and every stop in found.members {
      earlier.nodes.get(stop.node) is some(node)
        and if found.has_start(earlier, stop) and not was_removed(earlier, here, node.place) {
          any own in @starts { is_same_stop(earlier, stop, here, own) }
        }
    }
}

// Returns none if focus has never been at one of the stops that it needs.
fn way_out(removed: Removals, named: Map<StopName, Stop>, found: Loop) -> WayOut? {
  proved require is_index_of(named, removed.here)
  claim if result is some(way) { way.would_fix(removed.earlier, found, removed.here) }

  var starts = List<Stop>()
  needed = found.starts(removed.earlier)
  for at, stop in needed {
    invariant every done in needed[..at] {
      was_node_removed(removed.earlier, done.node, removed.here)
        or any own in starts { is_same_stop(removed.earlier, done, removed.here, own) }
    }

    name = stop.name(removed.earlier)
    if not removed.has(name.place) { starts.push(try named.get(name)) }
  }

  WayOut { ends: Ends(removed.earlier, found), starts }
}

spec fn is_index_of(named: Map<StopName, Stop>, map: SiteMap) -> Bool {
  every name, stop in named { stop.is_on(map) and stop.is_named(map, name) }
}

fn stops_by_name(map: SiteMap) -> Map<StopName, Stop> {
  claim is_index_of(result, map)

  var named = Map<StopName, Stop>()
  for stop in stops.all(map) { named[stop.name(map)] = stop }
  named
}

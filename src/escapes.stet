// Finds the stops from which a chain of moves gets out of some page states, without a side trip.
import graph
import ./loops { leads_to }
import ./side_trips { SideTrips }
import ./site { PageState }
import ./site_map { SiteMap }
import ./stops { Stop }

// ## What it means to get out

spec fn has_chain_within(map: SiteMap, from: Stop, to: Stop, presses: Int) -> Bool {
  decreases max(presses, 0)

  from == to
    or (presses > 0 and any next: Stop {
      leads_to(map, from, next) and has_chain_within(map, next, to, presses - 1)
    })
}

spec data Presses { count: Int }

pub spec fn has_chain(map: SiteMap, from: Stop, to: Stop) -> Bool {
  any presses: Presses { has_chain_within(map, from, to, presses.count) }
}

// Whether a stop is in none of these states, nor in a dialog on top of one.
pub spec fn is_outside(map: SiteMap, states: [PageState], stop: Stop) -> Bool {
  map.nodes.get(stop.node) is some(node)
    and every state in states { not node.place.state.is_within(state) }
}

pub spec fn gets_out(map: SiteMap, states: [PageState], from: Stop) -> Bool {
  any to: Stop { has_chain(map, from, to) and is_outside(map, states, to) }
}

// ## Searching

// Returns the outermost of `states` that this one is, or is on top of.
fn encloser(state: PageState, states: Set<PageState>) -> PageState? {
  claim if result is some(outer) {
    state.is_within(outer)
  } else {
    every outer in states { not state.is_within(outer) }
  }

  page = PageState { ..state, dialog: site.nothing }
  if states.has(page) { return page }
  state.open_dialogs().filter(it => states.has(it)).min_by(it => it.dialog.size)
}

// Leaves out each dialog that's on top of another of these states, since it encloses nothing more.
pub fn outermost(states: [PageState]) -> List<PageState> {
  claim every state in states {
    any outer in result { state.is_within(outer) }
  }

  all = Set.of(states)
  var found = Set<PageState>()
  for at, state in states {
    invariant every done in states[..at] {
      any outer in found { done.is_within(outer) }
    }

    found.add(encloser(state, all) else panic("it's one of them"))
  }

  found.keys().sorted()
}

// Returns those that get out, among `starts` and the stops that they lead to.
pub fn find(trips: SideTrips, states: [PageState], starts: [Stop]) -> Set<Stop> {
  proved require every stop in starts { stop.is_on(trips.map) }
  claim every stop in result { gets_out(trips.map, states, stop) }

  map = trips.map
  enclosing = Set.of(states)
  var sources = Map.of(starts, stop => (stop, List<Stop>()))
  var pending = sources.keys(), outside = List<Stop>()
  while pending.pop() is some(stop) {
    invariant every it in pending { it.is_on(map) }
    invariant every it in outside { is_outside(map, states, it) }
    invariant are_sources(map, sources)

    if encloser(map.place(stop.node).state, enclosing) is none {
      outside.push(stop)
      continue
    }

    for next in loops.next_stops(trips, stop) {
      invariant every it in pending { it.is_on(map) }
      invariant are_sources(map, sources)

      if not sources.has(next) { pending.push(next) }
      sources.get_or_insert(next, []).push(stop)
    }
  }

  found = graph.reachable(outside, stop => sources.get(stop) else [])
  proof search_order_gets_out(map, states, found.keys(), found.size)
  found
}

spec fn are_sources(map: SiteMap, sources: Map<Stop, List<Stop>>) -> Bool {
  every to, list in sources {
    every from in list { leads_to(map, from, to) }
  }
}

// ## Lemmas

// If each is outside, or leads to an earlier one, they all get out.
proof fn search_order_gets_out(map: SiteMap, states: [PageState], found: [Stop], count: Int) {
  require 0 <= count <= found.size
  require every at, stop in found {
    is_outside(map, states, stop) or any earlier in 0..at { leads_to(map, stop, found[earlier]) }
  }

  claim every at in 0..count { gets_out(map, states, found[at]) }
  decreases count

  if count > 0 {
    search_order_gets_out(map, states, found, count - 1)
    last = found[count - 1]
    prove every earlier in 0..count - 1 {
      if leads_to(map, last, found[earlier]) { gets_out(map, states, last) }
    } by {
      gets_out_by(map, states, last, found[earlier])
    }
  }
}

proof fn chain_of(map: SiteMap, from: Stop, to: Stop, presses: Presses) {
  require has_chain_within(map, from, to, presses.count)
  claim has_chain(map, from, to)
}

proof fn gets_out_by(map: SiteMap, states: [PageState], from: Stop, next: Stop) {
  require leads_to(map, from, next), gets_out(map, states, next)
  claim gets_out(map, states, from)

  prove every to: Stop {
    if has_chain(map, next, to) { has_chain(map, from, to) }
  } by {
    one_more_press(map, from, next, to)
  }
}

proof fn one_more_press(map: SiteMap, from: Stop, next: Stop, to: Stop) {
  require leads_to(map, from, next), has_chain(map, next, to)
  claim has_chain(map, from, to)

  prove every presses: Presses {
    if has_chain_within(map, next, to, presses.count) { has_chain(map, from, to) }
  } by {
    if presses.count <= 0 { prove has_chain_within(map, next, to, 0) }
    chain_of(map, from, to, Presses { count: max(presses.count, 0) + 1 })
  }
}

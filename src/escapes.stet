// Finds the stops from which a chain of moves gets out of some page states, without a side trip.
import graph
import ./loops { leads_to }
import ./side_trips { SideTrips }
import ./site { PageState }
import ./site_map { SiteMap }
import ./stops { Stop }

// ## What it means to get out

spec fn has_chain_within(map: SiteMap, from: Stop, to: Stop, presses: Int) -> Bool {
  decreases max(presses, 0)

  from == to
    or (presses > 0 and any next: Stop {
      leads_to(map, from, next) and has_chain_within(map, next, to, presses - 1)
    })
}

spec data Presses { count: Int }

pub spec fn has_chain(map: SiteMap, from: Stop, to: Stop) -> Bool {
  any presses: Presses { has_chain_within(map, from, to, presses.count) }
}

// Whether `end` is none of these states, nor a dialog on top of one, and is only a dialog at all if
// one of them is on top of it.
pub spec fn is_clear_of(states: [PageState], end: PageState) -> Bool {
  (every state in states { not end.is_within(state) })
    and (end.dialog == site.nothing or any state in states { state.is_inside(end) })
}

// The states where a chain may end. Loops in dialogs that are side by side have the same.
pub data Ends {
  barred_pages: List<PageState>,  // Any other state with no dialog will do, as will the browser.
  dialogs: List<PageState>,       // These will do, and so will the dialogs below them.
}

pub spec fn Ends.has(self, state: PageState) -> Bool {
  if state.dialog == site.nothing { return not @barred_pages.has(state) }
  any dialog in @dialogs { dialog.is_within(state) }
}

pub spec fn is_outside(map: SiteMap, ends: Ends, stop: Stop) -> Bool {
  map.nodes.get(stop.node) is some(node) and ends.has(node.place.state)
}

pub spec fn gets_out(map: SiteMap, ends: Ends, from: Stop) -> Bool {
  any to: Stop { has_chain(map, from, to) and is_outside(map, ends, to) }
}

// ## Searching

// Whether this dialog is one of `states`, or is on top of one.
fn is_enclosed(dialog: PageState, states: Set<PageState>) -> Bool {
  claim result or every outer in states { not dialog.is_within(outer) }

  states.has(PageState { ..dialog, dialog: site.nothing })
    or dialog.open_dialogs().any(it => states.has(it))
}

// Returns the dialog that this one is directly on top of.
fn dialog_below(state: PageState) -> PageState? {
  claim if result is some(below) { state.is_inside(below) }

  state.open_dialogs().filter(it => state.is_inside(it)).max_by(it => it.dialog.size)
}

// Whether this dialog and each below it is clear of these states.
spec fn are_clear_from(states: [PageState], dialog: PageState) -> Bool {
  every end: PageState {
    if end.dialog != site.nothing and dialog.is_within(end) { is_clear_of(states, end) }
  }
}

// Takes a loop's states.
pub fn Ends.new(states: [PageState]) -> Ends {
  claim every end: PageState {
    if result.has(end) { is_clear_of(states, end) }
  }

  all = Set.of(states)
  var dialogs = Set<PageState>()
  for state in all {
    invariant every dialog in dialogs { are_clear_from(states, dialog) }

    if dialog_below(state) is some(below) and not is_enclosed(below, all) {
      proof below_is_clear(states, state, below)
      dialogs.add(below)
    }
  }

  Ends {
    barred_pages: all.keys().filter(it => it.dialog == site.nothing).sorted(),
    dialogs: dialogs.keys().sorted(),
  }
}

// Returns those that get out, among `starts` and the stops that they lead to.
pub fn find(trips: SideTrips, ends: Ends, starts: [Stop]) -> Set<Stop> {
  proved require every stop in starts { stop.is_on(trips.map) }
  claim every stop in result { gets_out(trips.map, ends, stop) }

  map = trips.map
  barred_pages = Set.of(ends.barred_pages)
  dialogs = Set.of(ends.dialogs.flat_map(it => it.open_dialogs()))
  var sources = Map.of(starts, stop => (stop, List<Stop>()))
  var pending = sources.keys(), outside = List<Stop>()
  while pending.pop() is some(stop) {
    invariant every it in pending { it.is_on(map) }
    invariant every it in outside { is_outside(map, ends, it) }
    invariant are_sources(map, sources)

    state = map.place(stop.node).state
    is_end = if state.dialog == site.nothing {
      not barred_pages.has(state)
    } else {
      dialogs.has(state)
    }

    if is_end {
      outside.push(stop)
      continue
    }

    for next in loops.next_stops(trips, stop) {
      invariant every it in pending { it.is_on(map) }
      invariant are_sources(map, sources)

      if not sources.has(next) { pending.push(next) }
      sources.get_or_insert(next, []).push(stop)
    }
  }

  found = graph.reachable(outside, stop => sources.get(stop) else [])
  proof search_order_gets_out(map, ends, found.keys(), found.size)
  found
}

spec fn are_sources(map: SiteMap, sources: Map<Stop, List<Stop>>) -> Bool {
  every to, list in sources {
    every from in list { leads_to(map, from, to) }
  }
}

// ## Lemmas

proof fn below_is_clear(states: [PageState], state: PageState, below: PageState) {
  require states.has(state), state.is_inside(below)
  require every outer in states { not below.is_within(outer) }
  claim are_clear_from(states, below)
}

// If each is outside, or leads to an earlier one, they all get out.
proof fn search_order_gets_out(map: SiteMap, ends: Ends, found: [Stop], count: Int) {
  require 0 <= count <= found.size
  require every at, stop in found {
    is_outside(map, ends, stop) or any earlier in 0..at { leads_to(map, stop, found[earlier]) }
  }

  claim every at in 0..count { gets_out(map, ends, found[at]) }
  decreases count

  if count > 0 {
    search_order_gets_out(map, ends, found, count - 1)
    last = found[count - 1]
    prove every earlier in 0..count - 1 {
      if leads_to(map, last, found[earlier]) { gets_out(map, ends, last) }
    } by {
      gets_out_by(map, ends, last, found[earlier])
    }
  }
}

proof fn chain_of(map: SiteMap, from: Stop, to: Stop, presses: Presses) {
  require has_chain_within(map, from, to, presses.count)
  claim has_chain(map, from, to)
}

proof fn gets_out_by(map: SiteMap, ends: Ends, from: Stop, next: Stop) {
  require leads_to(map, from, next), gets_out(map, ends, next)
  claim gets_out(map, ends, from)

  prove every to: Stop {
    if has_chain(map, next, to) { has_chain(map, from, to) }
  } by {
    one_more_press(map, from, next, to)
  }
}

proof fn one_more_press(map: SiteMap, from: Stop, next: Stop, to: Stop) {
  require leads_to(map, from, next), has_chain(map, next, to)
  claim has_chain(map, from, to)

  prove every presses: Presses {
    if has_chain_within(map, next, to, presses.count) { has_chain(map, from, to) }
  } by {
    if presses.count <= 0 { prove has_chain_within(map, next, to, 0) }
    chain_of(map, from, to, Presses { count: max(presses.count, 0) + 1 })
  }
}

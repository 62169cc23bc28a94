// Works out where a way out of a loop may end, and searches for the chains that get there.
part of escapes

// ## Where a chain may end

// The states where a chain may end. Loops in dialogs that are side by side have the same.
data Ends {
  barred_pages: List<PageState>,  // Any other state with no dialog will do, as will the browser.
  dialogs: List<PageState>,       // These will do, and so will the dialogs below them.
}

spec fn Ends.has(self, state: PageState) -> Bool {
  if state.dialog == site.nothing { return not @barred_pages.has(state) }
  any dialog in @dialogs { dialog.is_within(state) }
}

fn Ends.new(earlier: SiteMap, found: Loop) -> Ends {
  claim every end: PageState {
    if result.has(end) { is_clear_of(earlier, found, end) }
  }

  all = Set.of(found.members.map(stop => earlier.place(stop.node).state))
  var dialogs = Set<PageState>()
  for state in all {
    invariant every dialog in dialogs { are_clear_from(earlier, found, dialog) }

    if dialog_below(state) is some(below) and not is_enclosed(below, all) {
      proof below_is_clear(earlier, found, below)
      dialogs.add(below)
    }
  }

  Ends {
    barred_pages: all.keys().filter(it => it.dialog == site.nothing).sorted(),
    dialogs: dialogs.keys().sorted(),
  }
}

// Whether this dialog and each below it is clear of the loop.
spec fn are_clear_from(earlier: SiteMap, found: Loop, dialog: PageState) -> Bool {
  every end: PageState {
    if end.dialog != site.nothing and dialog.is_within(end) { is_clear_of(earlier, found, end) }
  }
}

// Returns the dialog that this one is directly on top of.
fn dialog_below(state: PageState) -> PageState? {
  claim if result is some(below) { state.is_inside(below) }

  state.open_dialogs().filter(it => state.is_inside(it)).max_by(it => it.dialog.size)
}

// Whether this dialog is one of `states`, or is on top of one.
fn is_enclosed(dialog: PageState, states: Set<PageState>) -> Bool {
  claim result or every outer in states { not dialog.is_within(outer) }

  states.has(PageState { ..dialog, dialog: site.nothing })
    or dialog.open_dialogs().any(it => states.has(it))
}

// ## Searching

spec fn is_at_end(map: SiteMap, ends: Ends, stop: Stop) -> Bool {
  map.nodes.get(stop.node) is some(node) and ends.has(node.place.state)
}

spec fn gets_to_end(map: SiteMap, ends: Ends, from: Stop) -> Bool {
  any to: Stop { has_chain(map, from, to) and is_at_end(map, ends, to) }
}

// Returns those that a chain leads from to one of `ends`, among `starts` and the stops that they
// lead to.
fn find_chains(trips: SideTrips, ends: Ends, starts: [Stop]) -> Set<Stop> {
  proved require every stop in starts { stop.is_on(trips.map) }
  claim every stop in result { gets_to_end(trips.map, ends, stop) }

  map = trips.map
  barred_pages = Set.of(ends.barred_pages)
  dialogs = Set.of(ends.dialogs.flat_map(it => it.open_dialogs()))
  var sources = Map.of(starts, stop => (stop, List<Stop>()))
  var pending = sources.keys(), at_ends = List<Stop>()
  while pending.pop() is some(stop) {
    invariant every it in pending { it.is_on(map) }
    invariant every it in at_ends { is_at_end(map, ends, it) }
    invariant are_sources(map, sources)

    state = map.place(stop.node).state
    is_end = if state.dialog == site.nothing {
      not barred_pages.has(state)
    } else {
      dialogs.has(state)
    }

    if is_end {
      at_ends.push(stop)
      continue
    }

    for next in loops.next_stops(trips, stop) {
      invariant every it in pending { it.is_on(map) }
      invariant are_sources(map, sources)

      if not sources.has(next) { pending.push(next) }
      sources.get_or_insert(next, []).push(stop)
    }
  }

  found = graph.reachable(at_ends, stop => sources.get(stop) else [])
  proof search_order_gets_to_end(map, ends, found.keys(), found.size)
  found
}

spec fn are_sources(map: SiteMap, sources: Map<Stop, List<Stop>>) -> Bool {
  every to, list in sources {
    every from in list { leads_to(map, from, to) }
  }
}

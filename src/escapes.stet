// Finds the stops from which a chain of moves gets out of some page states, without a side trip.
import graph
import ./loops
import ./side_trips { SideTrips }
import ./site { PageState }
import ./stops { Stop }

// Whether a state is one of these, or a dialog on top of one.
fn is_within_any(state: PageState, states: Set<PageState>) -> Bool {
  states.has(PageState { ..state, dialog: site.nothing })
    or state.open_dialogs().any(dialog => states.has(dialog))
}

// Leaves out each dialog that's on top of another of these states, since it encloses nothing more.
pub fn outermost(states: Set<PageState>) -> List<PageState> {
  states.keys().filter(state => {
    below = state.open_dialogs() + [PageState { ..state, dialog: site.nothing }]
    not below.any(other => other != state and states.has(other))
  })
}

// Returns those that get out, among `starts` and the stops that they lead to.
pub fn find(trips: SideTrips, states: Set<PageState>, starts: [Stop]) -> Set<Stop> {
  map = trips.map
  around = graph.reachable(starts, stop => {
    if is_within_any(map.place(stop.node).state, states) {
      loops.next_stops(trips, stop)
    } else {
      []
    }
  })

  var outside = List<Stop>(), sources = Map<Stop, List<Stop>>()
  for stop in around {
    if is_within_any(map.place(stop.node).state, states) {
      for next in loops.next_stops(trips, stop) { sources.get_or_insert(next, []).push(stop) }
    } else {
      outside.push(stop)
    }
  }

  graph.reachable(outside, stop => sources.get(stop) else [])
}

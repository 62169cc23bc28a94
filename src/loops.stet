// Finds the loops that no observed move leaves, and decides which of them are traps. It goes on as
// if side trips weren't there.
import graph
import ./older_data { OldMoves }
import ./side_trips { is_side_trip, SideTrips }
import ./site_map { SiteMap }
import ./stops { Stop }

pub type Verdict =
  | has_exit
  | unconfirmed  // Nobody has got out, but an exit key is untried, or they aren't declared.
  | trap

// Whether someone went from one stop to the other, other than on a side trip.
pub spec fn leads_to(map: SiteMap, from: Stop, to: Stop) -> Bool {
  map.nodes.get(from.node) is some(node) and any index in 0..node.edges.size {
    from.has_taken(map, index)
      and not is_side_trip(map, node, node.edges[index])
      and from.after(map, index) == to
  }
}

pub fn next_stops(trips: SideTrips, from: Stop) -> List<Stop> {
  claim if from.is_on(trips.map) {
    every to: Stop { result.has(to) == leads_to(trips.map, from, to) }
  }

  node = trips.map.nodes[from.node]
  from.moves(trips.map)
    .filter(index => not trips.has(node, node.edges[index]))
    .map(index => from.after(trips.map, index))
}

spec fn is_closed(map: SiteMap, members: Set<Stop>) -> Bool {
  every from in members {
    every to: Stop { members.has(to) or not leads_to(map, from, to) }
  }
}

fn has_tried_all(map: SiteMap, stop: Stop) -> Bool {
  claim if stop.is_on(map) { result == stop.is_exhausted(map) }

  map.declarations.has(map.place(stop.node).state) and stop.untried_keys(map).is_empty()
}

pub fn judge(trips: SideTrips, members: Set<Stop>) -> Verdict {
  proved require every stop in members { stop.is_on(trips.map) }

  // **Traps.** It's a trap exactly when every exit key was tried throughout, and no move leads out.
  claim (result is :trap)
    == (is_closed(trips.map, members) and every stop in members { stop.is_exhausted(trips.map) })
  claim (result is :has_exit) == not is_closed(trips.map, members)

  if members.any(stop => next_stops(trips, stop).any(next => not members.has(next))) {
    return :has_exit
  }

  if members.all(stop => has_tried_all(trips.map, stop)) { :trap } else { :unconfirmed }
}

// The harm is to blame a site for a trap that people get out of. No chain of observed moves, from
// any sessions, leads from a trap to anywhere outside it without a side trip.
pub proof fn nobody_has_escaped(trips: SideTrips, members: Set<Stop>, walk: [Stop]) {
  require every stop in members { stop.is_on(trips.map) }
  require judge(trips, members) is :trap, walk.size > 0, members.has(walk[0])
  require every i in 1..walk.size { leads_to(trips.map, walk[i - 1], walk[i]) }
  claim members.has(walk[walk.size - 1])

  if walk.size > 1 { nobody_has_escaped(trips, members, walk[..walk.size - 1]) }
}

// Each member leads to all the others. They're in the order of their places.
pub type Loop { pub readonly members: List<Stop>, pub readonly is_trap: Bool }

// These are on the map, and no move leads from one of them to anywhere else.
pub spec fn Loop.is_closed_on(self, map: SiteMap) -> Bool {
  @members.size > 0 and every from in @members {
    from.is_on(map) and every to: Stop { @members.has(to) or not leads_to(map, from, to) }
  }
}

pub spec fn Loop.is_tried_throughout(self, map: SiteMap) -> Bool {
  every stop in @members { stop.is_exhausted(map) }
}

pub spec fn Loop.is_true_of(self, map: SiteMap) -> Bool {
  @is_closed_on(map) and @is_trap == @is_tried_throughout(map)
}

// Whether a retest judges it from this stop. A loop that's wholly at a body is judged from its own
// stops, and any other from its controls.
pub spec fn Loop.has_start(self, map: SiteMap, stop: Stop) -> Bool {
  @members.has(stop)
    and (stop.is_control(map) or every other in @members { not other.is_control(map) })
}

pub fn Loop.starts(self, map: SiteMap) -> List<Stop> {
  claim every stop: Stop { result.has(stop) == @has_start(map, stop) }

  var controls = List<Stop>()
  for member in @members {
    if not map.place(member.node).is_body() { controls.push(member) }
  }

  if controls.is_empty() { @members } else { controls }
}

pub fn find(map: SiteMap) -> List<Loop> {
  claim every found in result { found.is_true_of(map) }

  trips = SideTrips(map)
  all = stops.all(map)
  numbers = Map.of_pairs(List.filled_by(all.size, i => (all[i], i)))
  moves = graph.Graph.of(all, (edges, stop) => {
    for next in next_stops(trips, stop) { edges.add(numbers[next]) }
  })

  old_moves = OldMoves(trips, all)
  var found = List<Loop>()
  components = moves.strongly_connected_components().to_lists().map(it => it.sorted())
  for component in components.sorted_by(it => it[0]) {
    // A stop with no moves is the browser, or just where exploring stopped.
    if moves.successors(component[0]).is_empty() { continue }
    members = component.map(number => all[number])
    inside = Set.of(members)
    verdict = judge(trips, inside)
    if verdict is :has_exit { continue }
    if verdict is :trap and members.any(stop => old_moves.may_leave(map, stop, inside)) { continue }

    found.push(Loop { members, is_trap: verdict is :trap })
  }

  found
}

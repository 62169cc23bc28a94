// What each older version of this server left unsaved. Their rows still open, and are never
// converted. Comments elsewhere use these numbers, and saved/ has the layouts.
//
// Version 1 (layout 0001) didn't save how focus had come to a body. It has no passages, and its
//   tallies have only `times` and `returns`.
// Version 2 (layout 0002) saved that, but took a press that stayed at a body for an arrival. Like
//   version 1, it has no `after_others` in a tally, and no `has_focused` for a clicked place.
// Version 3 (layout 0003) saved all that stops need. Like the two before it, it stored a typed
//   character by name, as a move like any other.
// Version 4 (layout 0003 too) hid typed characters. Like all before it, it saved neither whose a
//   declaration was, nor a session's `last_position`. It stored the browser's presses as moves, and
//   a press that came back to a session's last place as a landing.
//
// So a move from a body that version 1 or 2 saved may belong to no stop. This module finds the
// loops that such a move may have left.
import ./side_trips { SideTrips }
import ./site_map { NodeId, SiteMap }
import ./stops { Stop }

// A move from a body, other than a side trip, that was at least once saved without its stop.
data OldMove { is_also_from_known_stop: Bool = false }

// Each body's are by their positions among its edges.
pub type OldMoves { by_body: Map<NodeId, Map<Size, OldMove>> }

// `all` has each of the map's stops.
pub fn OldMoves.new(trips: SideTrips, all: [Stop]) -> OldMoves {
  var by_body = Map<NodeId, Map<Size, OldMove>>()
  for id, node in trips.map.nodes {
    if not node.place.is_body() { continue }
    for index, edge in node.edges {
      if edge.lacks_arrival() and not trips.has(node, edge) {
        by_body.get_or_insert(id, Map())[index] = OldMove {}
      }
    }
  }

  for stop in all {
    edit moves = by_body.get(stop.node) else continue
    for index in stop.moves(trips.map) {
      if edit moves.get(index) is some(move) { move.is_also_from_known_stop = true }
    }
  }

  OldMoves { by_body }
}

// Whether one of them may be how someone got out of a loop from this stop. That's ruled out once
// the move has been made from another stop, and its key has been tried at this one.
pub fn OldMoves.may_leave(self, map: SiteMap, stop: Stop, members: Set<Stop>) -> Bool {
  moves = @by_body.get(stop.node) else return false
  edges = map.nodes[stop.node].edges
  tried = Set.of(stop.moves(map).map(index => edges[index].key))
  moves.any((index, move) => {
    not members.has(stop.after(map, index))
      and not (move.is_also_from_known_stop and tried.has(edges[index].key))
  })
}

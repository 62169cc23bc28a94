// Finds the declared controls that the keyboard hasn't reached.
part reach_lemmas

import graph
import ./site { Name, PageState, Place }
import ./site_map { EdgeId, Node, NodeId, SiteMap }
import ./stops { Stop }
import ./ways { Ways }

// Why a missed control might yet be reached.
pub type Doubt = untried_moves | undeclared_state

pub data Missed {
  place: Place,
  doubt: Doubt?,  // With none, it's unreachable.
  near: NodeId,   // Where to look from, which is before it in reading order if possible.
}

// ## What it means to be reached

// Where keys are followed from. A landing is an unjoined press that gets the benefit of the doubt,
// as presses.stet decides. One that only comes back to its session's last place doesn't get it, and
// nor does a click, or the moves that follow either.
type Sources = loads | loads_and_landings

spec fn is_source(node: Node, sources: Sources) -> Bool {
  node.arrivals.has_loaded or (sources is :loads_and_landings and node.arrivals.has_landed)
}

// Whether a move goes from one to the other that wasn't always a dialog's return to its opener.
spec fn leads_to(map: SiteMap, from: Int, to: Int) -> Bool {
  map.nodes.get(from) is some(node)
    and any edge in node.edges { edge.to == to and edge.tally.times > edge.tally.returns }
}

spec data Presses { count: Int }

spec fn is_reached_within(map: SiteMap, sources: Sources, id: Int, presses: Int) -> Bool {
  decreases max(presses, 0)

  node = map.nodes.get(id) else return false
  is_source(node, sources)
    or (presses > 0 and any from in 0..map.nodes.size {
      leads_to(map, from, id) and is_reached_within(map, sources, from, presses - 1)
    })
}

spec fn is_reached(map: SiteMap, sources: Sources, id: Int) -> Bool {
  any presses: Presses { is_reached_within(map, sources, id, presses.count) }
}

// Keys from a load get into this place's state, but no keys are known to get to the place.
pub spec fn is_missed(map: SiteMap, place: Place) -> Bool {
  (any id in 0..map.nodes.size {
    map.nodes[id].place.state == place.state and is_reached(map, :loads, id)
  })
    and every id in 0..map.nodes.size {
      map.nodes[id].place != place or not is_reached(map, :loads_and_landings, id)
    }
}

// Whether the keyboard is at this stop when it's at this node, or after one move from it. Being at
// a body only counts for its shared stop, and only after a load or a landing.
spec fn gives_stop(map: SiteMap, id: Int, stop: Stop) -> Bool {
  node = map.nodes.get(id) else return false
  (stop.node == id
      and stop.drop is none
      and (node.place.control != "body" or is_source(node, :loads_and_landings)))
    or any index in 0..node.edges.size {
      to = node.edges[index].to
      to != id
        and map.nodes[to].place.control == "body"
        and stop == stops.reached_by(map, EdgeId { from: id, index })
    }
}

spec fn is_stop_reached(map: SiteMap, stop: Stop) -> Bool {
  any id in 0..map.nodes.size {
    is_reached(map, :loads_and_landings, id) and gives_stop(map, id, stop)
  }
}

// Exit keys are declared, and none is left to try, at any stop that the keyboard reaches on this
// page.
pub spec fn is_explored(map: SiteMap, page: Name) -> Bool {
  every stop: Stop {
    if is_stop_reached(map, stop) and map.nodes.get(stop.node)?.place.state.page == page {
      stop.is_exhausted(map)
    }
  }
}

pub spec fn is_declared(map: SiteMap, place: Place) -> Bool {
  map.declarations.get(place.state) is some(declaration) and declaration.controls.has(place.control)
}

pub spec fn Missed.is_true_of(self, map: SiteMap) -> Bool {
  is_declared(map, @place)
    and is_missed(map, @place)
    and (@doubt is none) == is_explored(map, @place.state.page)
}

// ## Finding them

// A page state that keys haven't entered from a load is left out, since nothing shows where its
// visitors would start.
pub fn find(map: SiteMap, ways: Ways) -> List<Missed> {
  // **Unreachable controls.** It lists just the missed ones, and leaves none out.
  claim every missed in result { missed.is_true_of(map) }
  claim every place: Place {
    if is_declared(map, place) and is_missed(map, place) {
      any missed in result { missed.place == place }
    }
  }

  reached = reached_from(map, :loads_and_landings)
  from_loads = reached_from(map, :loads)
  entered = by_state(map, from_loads)
  doubts = doubts_by_page(map, reached_stops(map, reached))

  var found = List<Missed>()
  for state, declaration in map.declarations {
    invariant every missed in found { missed.is_true_of(map) }
    invariant every place: Place {
      if is_declared(map, place) and is_missed(map, place) and not _rest.has(place.state) {
        any missed in found { missed.place == place }
      }
    }

    ids = entered.get(state) else continue
    spec earlier = found
    var near = ways.nearest(ids) else ids[0]
    for at, control in declaration.controls {
      invariant earlier.is_prefix_of(found)
      invariant every missed in found { missed.is_true_of(map) }
      invariant every done in declaration.controls[..at] {
        place = Place { state, control: done }
        if is_missed(map, place) {
          any missed in found { missed.place == place }
        }
      }

      place = Place { state, control }
      if map.find(place) is some(id) and reached.has(id) {
        if from_loads.has(id) { near = id }
      } else {
        found.push(Missed { place, doubt: doubts.get(state.page), near })
      }
    }
  }

  found
}

fn by_state(map: SiteMap, ids: Set<NodeId>) -> Map<PageState, List<NodeId>> {
  claim every state: PageState {
    result.has(state)
      == any id in 0..map.nodes.size { ids.has(id) and map.nodes[id].place.state == state }
  }

  var groups = Map<PageState, List<NodeId>>()
  for id in ids {
    invariant every state: PageState {
      groups.has(state) == any done in 0..map.nodes.size {
        ids.has(done) and not _rest.has(done) and map.nodes[done].place.state == state
      }
    }

    groups.get_or_insert(map.place(id).state, []).push(id)
  }

  groups
}

fn reached_stops(map: SiteMap, reached: Set<NodeId>) -> Set<Stop> {
  claim every stop in result { stop.is_on(map) }
  claim every stop: Stop {
    result.has(stop)
      == any id in 0..map.nodes.size { reached.has(id) and gives_stop(map, id, stop) }
  }

  var found = Set<Stop>()
  for id in 0..map.nodes.size {
    if reached.has(id) { found.extend(stops_given_by(map, id)) }
  }

  found
}

fn stops_given_by(map: SiteMap, id: NodeId) -> List<Stop> {
  claim every stop in result { stop.is_on(map) }
  claim every stop: Stop { result.has(stop) == gives_stop(map, id, stop) }

  node = map.nodes[id]
  var found = List<Stop>()
  if not node.place.is_body() or node.arrivals.has_loaded or node.arrivals.has_landed {
    found.push(Stop { node: id })
  }

  for index, edge in node.edges {
    if edge.to != id and map.place(edge.to).is_body() {
      found.push(stops.reached_by(map, EdgeId { from: id, index }))
    }
  }

  found
}

fn doubts_by_page(map: SiteMap, reached: Set<Stop>) -> Map<Name, Doubt> {
  proved require every stop in reached { stop.is_on(map) }
  claim every page: Name {
    result.has(page) == any stop in reached {
      map.nodes[stop.node].place.state.page == page and not stop.is_exhausted(map)
    }
  }

  var doubts = Map<Name, Doubt>()
  for stop in reached {
    state = map.place(stop.node).state
    if not stop.untried_keys(map).is_empty() {
      doubts[state.page] = :untried_moves
    } else if not map.declarations.has(state) and not doubts.has(state.page) {
      doubts[state.page] = :undeclared_state
    }
  }

  doubts
}

fn next_nodes(map: SiteMap, id: NodeId) -> List<NodeId> {
  claim every to: NodeId { result.has(to) == leads_to(map, id, to) }

  map.nodes[id].edges.filter(edge => edge.leads_on()).map(edge => edge.to)
}

// Returns the nearest first. These go by the map, so they include places that steps can't get to.
fn reached_from(map: SiteMap, sources: Sources) -> Set<NodeId> {
  claim every id in 0..map.nodes.size { result.has(id) == is_reached(map, sources, id) }

  starts = map.ids_where(node => {
    node.arrivals.has_loaded or (sources is :loads_and_landings and node.arrivals.has_landed)
  })

  found = graph.reachable(starts, id => next_nodes(map, id))
  proof closed_set_has_all(map, sources, found)
  proof search_order_is_reached(map, sources, found.keys(), found.size)
  found
}

// Finds the declared controls that the keyboard hasn't reached.
part reach_lemmas

import graph
import ./site { Name, PageState, Place }
import ./site_map { Node, NodeId, SiteMap }
import ./wayfinder { Ways }

// Why a missed control might yet be reached.
pub type Doubt = untried_moves | undeclared_state

pub data Missed {
  place: Place,
  doubt: Doubt?,  // With none, it's unreachable.
  near: NodeId,   // Where to look from, which is before it in reading order if possible.
}

// ## What it means to be reached

// Where keys are followed from. A key press after a gap gets the benefit of the doubt. A click
// doesn't, and nor do the moves that follow one.
type Sources = loads | loads_and_landings

spec fn is_source(node: Node, sources: Sources) -> Bool {
  node.arrivals.has_loaded or (sources is :loads_and_landings and node.arrivals.has_landed)
}

// Whether a move goes from one to the other that wasn't always a dialog's return to its opener.
spec fn leads_to(map: SiteMap, from: Int, to: Int) -> Bool {
  map.nodes.get(from) is some(node)
    and any link in node.links { link.to == to and link.tally.times > link.tally.returns }
}

spec data Presses { count: Int }

spec fn is_reached_within(map: SiteMap, sources: Sources, id: Int, presses: Int) -> Bool {
  decreases max(presses, 0)

  node = map.nodes.get(id) else return false
  is_source(node, sources)
    or (presses > 0 and any from in 0..map.nodes.size {
      leads_to(map, from, id) and is_reached_within(map, sources, from, presses - 1)
    })
}

spec fn is_reached(map: SiteMap, sources: Sources, id: Int) -> Bool {
  any presses: Presses { is_reached_within(map, sources, id, presses.count) }
}

// Keys from a load get into this place's state, but no keys are known to get to the place.
pub spec fn is_missed(map: SiteMap, place: Place) -> Bool {
  (any id in 0..map.nodes.size {
    map.nodes[id].place.state == place.state and is_reached(map, :loads, id)
  })
    and every id in 0..map.nodes.size {
      map.nodes[id].place != place or not is_reached(map, :loads_and_landings, id)
    }
}

// Exit keys are declared, and none is left to try, wherever the keyboard reaches on this page.
pub spec fn is_explored(map: SiteMap, page: Name) -> Bool {
  every id in 0..map.nodes.size {
    if map.nodes[id].place.state.page == page and is_reached(map, :loads_and_landings, id) {
      map.declarations.has(map.nodes[id].place.state) and map.has_nothing_to_try(map.nodes[id])
    }
  }
}

pub spec fn is_declared(map: SiteMap, place: Place) -> Bool {
  map.declarations.get(place.state) is some(declaration) and declaration.controls.has(place.control)
}

pub spec fn Missed.is_true_of(self, map: SiteMap) -> Bool {
  is_declared(map, @place)
    and is_missed(map, @place)
    and (@doubt is none) == is_explored(map, @place.state.page)
}

// ## Finding them

// A page state that keys haven't entered from a load is left out, since nothing shows where its
// visitors would start.
pub fn find(map: SiteMap, ways: Ways) -> List<Missed> {
  // **Unreachable controls.** It lists just the missed ones, and leaves none out.
  claim every missed in result { missed.is_true_of(map) }
  claim every place: Place {
    if is_declared(map, place) and is_missed(map, place) {
      any missed in result { missed.place == place }
    }
  }

  reached = reached_from(map, :loads_and_landings)
  from_loads = reached_from(map, :loads)
  entered = by_state(map, from_loads)
  doubts = doubts_by_page(map, reached)

  var found = List<Missed>()
  for state, declaration in map.declarations {
    invariant every missed in found { missed.is_true_of(map) }
    invariant every place: Place {
      if is_declared(map, place) and is_missed(map, place) and not _rest.has(place.state) {
        any missed in found { missed.place == place }
      }
    }

    ids = entered.get(state) else continue
    spec earlier = found
    var near = ways.nearest(ids) else ids[0]
    for at, control in declaration.controls {
      invariant earlier.is_prefix_of(found)
      invariant every missed in found { missed.is_true_of(map) }
      invariant every done in declaration.controls[..at] {
        place = Place { state, control: done }
        if is_missed(map, place) {
          any missed in found { missed.place == place }
        }
      }

      place = Place { state, control }
      if map.find(place) is some(id) and reached.has(id) {
        if from_loads.has(id) { near = id }
      } else {
        found.push(Missed { place, doubt: doubts.get(state.page), near })
      }
    }
  }

  found
}

fn by_state(map: SiteMap, ids: Set<NodeId>) -> Map<PageState, List<NodeId>> {
  claim every state: PageState {
    result.has(state)
      == any id in 0..map.nodes.size { ids.has(id) and map.nodes[id].place.state == state }
  }

  var groups = Map<PageState, List<NodeId>>()
  for id in ids {
    invariant every state: PageState {
      groups.has(state) == any done in 0..map.nodes.size {
        ids.has(done) and not _rest.has(done) and map.nodes[done].place.state == state
      }
    }

    groups.get_or_insert(map.place(id).state, []).push(id)
  }

  groups
}

fn doubts_by_page(map: SiteMap, reached: Set<NodeId>) -> Map<Name, Doubt> {
  claim every page: Name {
    result.has(page) == any id in 0..map.nodes.size {
      node = map.nodes[id]
      reached.has(id)
        and node.place.state.page == page
        and not (map.declarations.has(node.place.state) and map.has_nothing_to_try(node))
    }
  }

  var doubts = Map<Name, Doubt>()
  for id, node in map.nodes {
    if not reached.has(id) { continue }
    state = node.place.state
    if not map.untried_keys(node).is_empty() {
      doubts[state.page] = :untried_moves
    } else if not map.declarations.has(state) and not doubts.has(state.page) {
      doubts[state.page] = :undeclared_state
    }
  }

  doubts
}

fn next_nodes(map: SiteMap, id: NodeId) -> List<NodeId> {
  claim every to: NodeId { result.has(to) == leads_to(map, id, to) }

  map.nodes[id].links.filter(link => link.leads_on()).map(link => link.to)
}

// Returns the nearest first. These go by the map, so they include places that steps can't get to.
fn reached_from(map: SiteMap, sources: Sources) -> Set<NodeId> {
  claim every id in 0..map.nodes.size { result.has(id) == is_reached(map, sources, id) }

  starts = map.ids_where(node => {
    node.arrivals.has_loaded or (sources is :loads_and_landings and node.arrivals.has_landed)
  })

  found = graph.reachable(starts, id => next_nodes(map, id))
  proof closed_set_has_all(map, sources, found)
  proof search_order_is_reached(map, sources, found.keys(), found.size)
  found
}

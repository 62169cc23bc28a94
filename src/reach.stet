// Finds the declared controls that the keyboard hasn't reached.
import graph
import ./site { Name, PageState, Place }
import ./site_map { NodeId, SiteMap }
import ./wayfinder { Wayfinder }

pub data Missed {
  place: Place,
  is_unreachable: Bool,  // There's no exit key left to try on its page.
  near: NodeId,          // Where to look from, which is before it in reading order if possible.
}

// `ways` has the routes from the page loads. A page state that keys haven't entered from a load is
// left out, since nothing shows where its visitors would start.
pub fn find(map: SiteMap, ways: Wayfinder) -> List<Missed> {
  is_reached = reached_by_keyboard(map)

  from_loads = reached_from_loads(map)
  var entered = Map<PageState, List<NodeId>>()
  for id in from_loads { entered.get_or_insert(map.place(id).state, []).push(id) }

  var unexplored_pages = Set<Name>()
  for id, node in map.nodes {
    if is_reached[id] and not map.untried_keys(node).is_empty() {
      unexplored_pages.add(node.place.state.page)
    }
  }

  var found = List<Missed>()
  for state, declaration in map.declarations {
    ids = entered.get(state) else continue
    var near = ways.nearest(ids) else ids[0]
    for control in declaration.controls {
      place = Place { state, control }
      if map.find(place) is some(id) and is_reached[id] {
        if from_loads.has(id) { near = id }
      } else {
        found.push(Missed { place, is_unreachable: not unexplored_pages.has(state.page), near })
      }
    }
  }

  found
}

// Returns the nearest first. These go by the map, so they include places that steps can't get to.
fn reached_from_loads(map: SiteMap) -> Set<NodeId> {
  graph.reachable(
    map.ids_where(node => node.arrivals.has_loaded),
    id => map.nodes[id].links.filter(link => link.leads_on()).map(link => link.to),
  )
}

// A key press after a gap gets the benefit of the doubt. A click doesn't, and nor do the moves that
// follow one.
fn reached_by_keyboard(map: SiteMap) -> List<Bool> {
  moves = graph.Graph.of(map.nodes, (edges, node) => {
    for link in node.links {
      if link.leads_on() { edges.add(link.to) }
    }
  })

  moves.descendants(map.nodes.map(node => node.arrivals.has_loaded or node.arrivals.has_landed))
}

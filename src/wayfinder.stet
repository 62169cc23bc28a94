// Searches a map for the shortest routes.
import graph
import ./routes { Route }
import ./site_map { NodeId, SiteMap }

// It keeps its memory between searches, so that each costs only as much as it visits.
pub type Wayfinder { map: read SiteMap, search: graph.Search }

pub fn Wayfinder.new(map: SiteMap) -> Wayfinder {
  Wayfinder { map, search: graph.Search(map.nodes.size) }
}

// Finds the way to every node from the nearest page load.
pub fn from_loads(map: SiteMap) -> Wayfinder {
  var finder = Wayfinder(map)
  loads = map.ids_where(node => node.arrivals.has_loaded)
  finder.search.start(loads.map(id => graph.Step { to: id, cost: 0 }))
  while finder.search.next() is some((at, _)) { finder.explore(at) }
  finder
}

fn Wayfinder.explore(edit self, at: NodeId) {
  for index, link in @map.nodes[at].links {
    _ = @search.relax(graph.Step { to: link.to, cost: 1, edge: u32(index) })
  }
}

// If no way to the goal is known, the auditor has to put focus there, so the route starts there.
pub fn Wayfinder.route_to(self, goal: NodeId) -> Route {
  path = @search.paths.path(goal) else return Route(@map, goal)
  var route = Route(@map, path.nodes[0])
  for index in path.edges { route.follow(index) }
  if route.end != goal { panic("a search's path ends at its goal") }
  route
}

// Returns none if no way to any of them is known.
pub fn Wayfinder.nearest(self, ids: [NodeId]) -> NodeId? {
  (_, id) = try ids.filter_map(id => @search.paths.cost(id).map(cost => (cost, id))).min()
  id
}

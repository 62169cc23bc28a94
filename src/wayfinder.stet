// Searches a map for the shortest routes.
import graph
import ./routes { Route }
import ./site { PageState }
import ./site_map { NodeId, SiteMap }

// Where a dialog's closing leads may depend on how it was opened, so a route closes as few as it
// can. This is more than the length of any route that's searched for.
const closing_cost = 1 << 24

// It keeps its memory between searches, so that each costs only as much as it visits.
pub type Wayfinder { map: read SiteMap, search: graph.Search }

pub fn Wayfinder.new(map: SiteMap) -> Wayfinder {
  Wayfinder { map, search: graph.Search(map.nodes.size) }
}

// Finds the way to every node from the nearest page load.
pub fn from_loads(map: SiteMap) -> Wayfinder {
  var finder = Wayfinder(map)
  loads = map.ids_where(node => node.arrivals.has_loaded)
  finder.search.start(loads.map(id => graph.Step { to: id, cost: 0 }))
  while finder.search.next() is some((at, _)) { finder.explore(at, _ => true) }
  finder
}

fn Wayfinder.explore(edit self, at: NodeId, may_enter: fn(PageState) -> Bool) {
  node = @map.nodes[at]
  for index, link in node.links {
    state = @map.place(link.to).state
    if not (link.leads_on() and may_enter(state)) { continue }
    cost: u32 = if node.place.state.is_inside(state) { closing_cost } else { 1 }
    _ = @search.relax(graph.Step { to: link.to, cost, edge: u32(index) })
  }
}

// Extends a route to the goal, through the page states that `may_enter` allows. Returns false, and
// leaves the route alone, if no such way is known.
pub fn Wayfinder.extend(
  edit self,
  edit route: Route,
  goal: NodeId,
  may_enter: fn(PageState) -> Bool,
) -> Bool {
  from constants

  @search.start([graph.Step { to: route.end, cost: 0 }])
  while @search.next() is some((at, _)) and at != goal { @explore(at, may_enter) }
  follow_path(edit route, @search.paths.path(goal) else return false, goal)
  true
}

// If no way to the goal is known, the auditor has to put focus there, so the route starts there.
pub fn Wayfinder.route_to(self, goal: NodeId) -> Route {
  path = @search.paths.path(goal) else return Route(@map, goal)
  var route = Route(@map, path.nodes[0])
  follow_path(edit route, path, goal)
  route
}

fn follow_path(edit route: Route, path: graph.ShortestPath, goal: NodeId) {
  for index in path.edges { route.follow(index) }
  if route.end != goal { panic("a search's path ends at its goal") }
}

pub fn Wayfinder.has_reached(self, id: NodeId) -> Bool { @search.paths.cost(id) is not none }

// Returns none if no way to any of them is known.
pub fn Wayfinder.nearest(self, ids: [NodeId]) -> NodeId? {
  (_, id) = try ids.filter_map(id => @search.paths.cost(id).map(cost => (cost, id))).min()
  id
}

// Searches a map for the shortest routes.
import graph
import ./routes { Origin, Route }
import ./site { PageState }
import ./site_map { Link, LinkId, NodeId, SiteMap }

// Where a dialog's closing leads may depend on how it was opened, so a route closes as few as it
// can. This is more than the length of any route that's searched for.
const closing_cost = 1 << 24

// A search goes from spot to spot, and each node has one. A body's is a dead end. It's followed by
// a spot for each of the body's links, which only the arrivals that allow that link lead to. So
// spots are in the order of nodes and links, which is what breaks a tie.
type Spot = Size

// It keeps its memory between searches, so that each costs only as much as it visits.
pub type Wayfinder {
  map: read SiteMap,
  spots: List<Spot>,     // Each node's own.
  owners: List<NodeId>,  // Each spot's node.
  search: graph.Search,
}

pub fn Wayfinder.new(map: SiteMap) -> Wayfinder {
  var spots = List<Spot>(), owners = List<NodeId>()
  for id, node in map.nodes {
    spots.push(owners.size)
    owners.grow_by(if node.place.is_body() { 1 + node.links.size } else { 1 }, id)
  }

  search = graph.Search(owners.size)
  Wayfinder { map, spots, owners, search }
}

// Returns the spot from which this link can be taken.
fn Wayfinder.spot_before(self, link: LinkId) -> Spot {
  @spots[link.from] + if @map.place(link.from).is_body() { 1 + link.index } else { 0 }
}

// Returns the spots from which a route can go on, and the one where it ends.
fn Wayfinder.spots_after(self, route: Route) -> List<Spot> {
  var spots: List<Spot> = [@spots[route.end]]
  if @map.place(route.end).is_body() {
    spots.extend(route.exits().map(index => @spot_before(LinkId { from: route.end, index })))
  }

  spots
}

fn Wayfinder.spots_from(self, origin: Origin) -> List<Spot> {
  @map
    .ids_where(node => origin is :focus or node.arrivals.has_loaded)
    .flat_map(id => @spots_after(Route(@map, origin, id)))
}

// Searches until it gets to the goal, or else everywhere.
fn Wayfinder.run(edit self, starts: [Spot], goal: Spot?, may_take: fn(Link) -> Bool) {
  @search.start(starts.map(spot => graph.Step { to: spot, cost: 0 }))
  while @search.next() is some((at, _)) and goal != some(at) { @explore(at, may_take) }
}

fn Wayfinder.explore(edit self, at: Spot, may_take: fn(Link) -> Bool) {
  id = @owners[at]
  node = @map.nodes[id]

  // A control's spot has all of its links. A body's own has none, and each after it has one.
  offset = at - @spots[id]
  (first, end) = if node.place.is_body() {
    (max(offset - 1, 0), offset)
  } else {
    (0, node.links.size)
  }

  for index in first..end {
    link = node.links[index]
    if not may_take(link) { continue }
    cost: u32 = if link.closes_dialog { closing_cost } else { 1 }
    step = graph.Step { to: @spots[link.to], cost, edge: u32(index) }
    _ = @search.relax(step)
    for next in link.onward {
      spot = @spot_before(LinkId { from: link.to, index: next })
      _ = @search.relax(graph.Step { ..step, to: spot })
    }
  }
}

// Returns the positions of the links to follow, in the page states that `may_enter` allows.
fn Wayfinder.find_way(
  edit self,
  starts: [Spot],
  goal: Spot,
  may_enter: fn(PageState) -> Bool,
) -> List<u32>? {
  map = @map
  @run(starts, goal, link => link.leads_on() and may_enter(map.place(link.to).state))
  (try @search.paths.path(goal)).edges
}

// Finds the way to every node from the nearest page load.
pub fn from_loads(map: SiteMap) -> Wayfinder {
  var finder = Wayfinder(map)
  finder.run(finder.spots_from(:load), none, link => link.leads_on())
  finder
}

// Returns the positions of the links on the shortest way that stays in one page state. If it starts
// at a body, that may be after any arrival.
pub fn Wayfinder.way_between(edit self, from: NodeId, to: NodeId) -> List<u32>? {
  map = @map
  node = map.nodes[from]
  starts = List.filled_by(node.links.size, index => @spot_before(LinkId { from, index }))
  @find_way(starts, @spots[to], it => it == node.place.state)
}

// Extends a route to end with this link, through the page states that `may_enter` allows. Returns
// false, and leaves the route alone, if no such way is known.
pub fn Wayfinder.extend(
  edit self,
  edit route: Route,
  last: LinkId,
  may_enter: fn(PageState) -> Bool,
) -> Bool {
  way = @find_way(@spots_after(route), @spot_before(last), may_enter) else return false
  follow_way(edit route, way, last.from)
  route.follow(last.index)
  true
}

// Takes what a search from the loads found.
fn Wayfinder.route_to_spot(self, goal: Spot) -> Route? {
  path = try @search.paths.path(goal)
  var route = Route(@map, :load, @owners[path.nodes[0]])
  follow_way(edit route, path.edges, @owners[goal])
  route
}

// If no way to the goal is known, the auditor has to put focus there, so the route starts there.
pub fn Wayfinder.route_to(self, goal: NodeId) -> Route {
  @route_to_spot(@spots[goal]) else Route(@map, :focus, goal)
}

// Returns a route that ends with this link.
pub fn Wayfinder.route_through(self, last: LinkId) -> Route {
  var route = @route_to_spot(@spot_before(last)) else return focus_through(@map, last)
  route.follow(last.index)
  route
}

// Returns a route that ends with this link, and starts as near to it as it can. That's further back
// if the link leaves a body, and was only seen after other moves.
pub fn focus_through(map: SiteMap, last: LinkId) -> Route {
  var route = Route(map, :focus, last.from)
  if not route.can_follow(last.index) {
    var finder = Wayfinder(map)
    goal = finder.spot_before(last)

    // A dialog's return may be the only arrival that allows the link.
    finder.run(finder.spots_from(:focus) + finder.spots_from(:load), goal, _ => true)
    path = finder.search.paths.path(goal) else panic("someone's session led up to this move")
    start = finder.owners[path.nodes[0]]
    route = Route(map, :focus, start)
    if not finder.spots_after(route).has(path.nodes[0]) { route = Route(map, :load, start) }
    follow_way(edit route, path.edges, last.from)
  }

  route.follow(last.index)
  route
}

fn follow_way(edit route: Route, way: [u32], goal: NodeId) {
  for index in way { route.follow(index) }
  if route.end != goal { panic("a search's path ends at its goal") }
}

// Returns none if no way to any of them is known.
pub fn Wayfinder.nearest(self, ids: [NodeId]) -> NodeId? {
  claim if result is some(id) { ids.has(id) }

  (_, id) = try ids.filter_map(id => @search.paths.cost(@spots[id]).map(cost => (cost, id))).min()
  id
}

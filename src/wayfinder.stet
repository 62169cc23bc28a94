// Searches a map for the shortest routes.
import graph
import ./routes { is_way, Origin, Route }
import ./site { typed_key, PageState }
import ./site_map { Edge, EdgeId, Node, NodeId, SiteMap }

// What a search has as few of as it can. A route's doubts are its closings of dialogs, which may
// depend on how they were opened, and its typed characters, since steps can't say which to type.
type Measure =
  | doubts   // Ties go to the fewest presses.
  | presses  // Ties go to the fewest typed characters.

// This is more than the length of any route that's searched for.
const high_cost = 1 << 24

fn cost_of(edge: Edge, measure: Measure = :doubts) -> u32 {
  closings: u32 = if edge.closes_dialog { 1 } else { 0 }
  typed: u32 = if edge.key == typed_key { 1 } else { 0 }
  match measure {
    :doubts => (closings + typed) * high_cost + 1
    :presses => high_cost + typed
  }
}

// A dialog's return to its opener takes steps nowhere new, unless that's the body, where the next
// key depends on how focus arrived.
fn is_worth_taking(map: SiteMap, edge: Edge) -> Bool {
  edge.leads_on() or map.place(edge.to).is_body()
}

// A search goes from spot to spot, and each node has one. A body's is a dead end. It's followed by
// a spot for each of the body's edges, which only the arrivals that allow that edge lead to. So
// spots are in the order of nodes and edges, which is what breaks a tie.
type Spot = Size

// It keeps its memory between searches, so that each costs only as much as it visits.
pub type Wayfinder {
  pub readonly map: read SiteMap,
  spots: List<Spot>,     // Each node's own.
  owners: List<NodeId>,  // Each spot's node.
  trail: List<EdgeId?>,  // The edge by which a search last came to each spot.
  starts: List<Spot>,    // Where the last search began.
  search: graph.Search,
} where trail.size == search.paths.node_count
  claim is_layout(@map, @spots, @owners, @map.nodes.size) and @trail.size == @owners.size
  // **The body.** A search only comes to a spot by an edge that allows going on from there.
  claim every spot in 0..@trail.size {
    if @trail[spot] is some(edge) { leads_to_spot(@map, @spots, @owners, edge, spot) }
  }

spec fn spot_count(node: Node) -> Int {
  if node.place.control == "body" { 1 + node.edges.size } else { 1 }
}

// Whether the first `count` nodes each have their own run of spots.
spec fn is_layout(map: SiteMap, spots: [Spot], owners: [NodeId], count: Int) -> Bool {
  spots.size == count
    and count <= map.nodes.size
    and (every id in 0..count {
      spots[id] + spot_count(map.nodes[id]) <= owners.size
        and every spot in spots[id]..spots[id] + spot_count(map.nodes[id]) { owners[spot] == id }
    })
    and every spot, id in owners {
      id < count and spots[id] <= spot < spots[id] + spot_count(map.nodes[id])
    }
}

spec fn leads_to_spot(
  map: SiteMap,
  spots: [Spot],
  owners: [NodeId],
  edge: EdgeId,
  spot: Int,
) -> Bool {
  if not map.has_edge(edge) { return false }
  Edge { to, onward, .. } = map.nodes[edge.from].edges[edge.index]
  owners.get(spot) == to
    and spots.get(to) is some(own)
    and (spot == own or any next in onward { spot == own + 1 + next })
}

// Whether this edge can be taken from this spot.
spec fn Wayfinder.is_before(self, spot: Int, edge: EdgeId) -> Bool {
  @map.has_edge(edge)
    and @owners.get(spot) == edge.from
    and (@map.nodes[edge.from].place.control != "body"
      or spot == @spots[edge.from] + 1 + edge.index)
}

// Whether a route ends at this spot's node, and may take whatever can be taken from the spot.
spec fn Wayfinder.is_after(self, spot: Int, route: Route) -> Bool {
  identical(route.map, @map)
    and @owners.get(spot) == route.end
    and (spot == @spots[route.end] or route.may_follow(spot - @spots[route.end] - 1))
}

// The same, for a route that has no steps yet.
spec fn Wayfinder.is_start(self, spot: Int, origin: Origin) -> Bool {
  id = @owners.get(spot) else return false
  node = @map.nodes[id]
  (origin is :focus or node.arrivals.has_loaded)
    and (spot == @spots[id]
      or (node.edges.get(spot - @spots[id] - 1) is some(edge) and origin.suits(edge)))
}

spec fn Wayfinder.has_layout_of(self, other: Wayfinder) -> Bool {
  identical(@map, other.map) and @spots == other.spots and @owners == other.owners
}

pub fn Wayfinder.new(map: SiteMap) -> Wayfinder {
  claim identical(result.map, map)

  var spots = List<Spot>(), owners = List<NodeId>()
  for id, node in map.nodes {
    invariant is_layout(map, spots, owners, id)

    spots.push(owners.size)
    owners.grow_by(if node.place.is_body() { 1 + node.edges.size } else { 1 }, id)
  }

  trail: List<EdgeId?> = List.filled(owners.size, none)
  search = graph.Search(owners.size)
  Wayfinder { map, spots, owners, trail, starts: [], search }
}

// Returns the spot from which this edge can be taken.
fn Wayfinder.spot_before(self, edge: EdgeId) -> Spot {
  claim if @map.has_edge(edge) { @is_before(result, edge) }

  @spots[edge.from] + if @map.place(edge.from).is_body() { 1 + edge.index } else { 0 }
}

// Returns the spots from which a route can go on, and the one where it ends.
fn Wayfinder.spots_after(self, route: Route) -> List<Spot> {
  proved require identical(route.map, @map)
  claim every spot in result { @is_after(spot, route) }

  var spots: List<Spot> = [@spots[route.end]]
  if @map.place(route.end).is_body() {
    spots.extend(route.exits().map(index => @spot_before(EdgeId { from: route.end, index })))
  }

  spots
}

fn Wayfinder.spots_from(self, origin: Origin) -> List<Spot> {
  claim every spot in result { @is_start(spot, origin) }

  var spots = List<Spot>()
  for id, node in @map.nodes {
    if origin is :focus or node.arrivals.has_loaded {
      spots.extend(@spots_after(Route(@map, origin, id)))
    }
  }

  spots
}

// ## Searching, and reading the result

// Searches until it gets to the goal, or else everywhere.
fn Wayfinder.run(
  edit self,
  starts: [Spot],
  goal: Spot?,
  measure: Measure,
  may_take: fn(Edge) -> Bool,
) {
  claim @has_layout_of(old self) and @starts == starts

  @starts = starts

  // One loop does both, so that checking a spot against the trail also checks it for the search.
  var steps = List<graph.Step>()
  for spot in starts {
    @trail[spot] = none
    steps.push(graph.Step { to: spot, cost: 0 })
  }

  @search.start(steps)
  while @search.next() is some((at, cost)) and goal != some(at) {
    @explore(at, cost, measure, may_take)
  }
}

fn Wayfinder.explore(
  edit self,
  at: Spot,
  so_far: Int,
  measure: Measure,
  may_take: fn(Edge) -> Bool,
) {
  claim @has_layout_of(old self) and @starts == old @starts

  id = @owners[at]
  map = @map
  node = map.nodes[id]

  // A control's spot has all of its edges. A body's own has none, and each after it has one.
  offset = at - @spots[id]
  (first, end) = if node.place.is_body() {
    (max(offset - 1, 0), offset)
  } else {
    (0, node.edges.size)
  }

  for index in first..end {
    edge = node.edges[index]
    cost = cost_of(edge, measure)

    // Most edges are no better than a known way, and `may_take` may have long names to compare.
    known = @search.paths.cost(@spots[edge.to])
    if edge.onward.is_empty() and known is some(best) and best <= so_far + cost { continue }
    if not may_take(edge) { continue }

    by = EdgeId { from: id, index }
    prove @is_before(at, by)  // So the trail goes back the way that the search came.
    @relax(by, @spots[edge.to], cost)
    for next in edge.onward {
      @relax(by, @spot_before(EdgeId { from: edge.to, index: next }), cost)
    }
  }
}

inline fn Wayfinder.relax(edit self, edge: EdgeId, to: Spot, cost: u32) {
  proved require leads_to_spot(@map, @spots, @owners, edge, to)
  claim @has_layout_of(old self) and @starts == old @starts

  if @search.relax(graph.Step { to, cost }) { @trail[to] = edge }
}

// Returns the spot from which the last search got to the goal, and the edges that it took.
fn Wayfinder.trace_back(self, goal: Spot) -> (Spot, List<EdgeId>)? {
  claim if result is some((start, way)) {
    @starts.has(start)
      and is_way(@map, way)
      and if way.is_empty() {
        start == goal
      } else {
        @is_before(start, way[0]) and leads_to_spot(@map, @spots, @owners, way[way.size - 1], goal)
      }
  }

  if @search.paths.cost(goal) is none { return none }
  var way = List<EdgeId>(), at = goal
  while @trail[at] is some(edge) {
    invariant every i in 0..way.size {
      @map.has_edge(way[i]) and (i == 0 or routes.may_come_after(@map, way[i], way[i - 1]))
    }

    invariant if way.is_empty() {
      at == goal
    } else {
      @is_before(at, way[way.size - 1]) and leads_to_spot(@map, @spots, @owners, way[0], goal)
    }

    way.push(edge)
    at = @spot_before(edge)
  }

  if not @starts.has(at) {
    panic("graph.Search only goes on from the spots that it was led to")
  }

  way.reverse()
  (at, way)
}

// The same, for a way that ends with this edge.
fn Wayfinder.trace_through(self, last: EdgeId) -> (Spot, List<EdgeId>)? {
  proved require @map.has_edge(last)
  claim if result is some((start, way)) {
    @starts.has(start) and is_way(@map, way) and way.last() == last and @is_before(start, way[0])
  }

  var (start, way) = try @trace_back(@spot_before(last))
  way.push(last)
  (start, way)
}

// Returns what the last search's way to this node costs, or none if it didn't get there.
pub fn Wayfinder.cost_to(self, goal: NodeId) -> Int? { @search.paths.cost(@spots[goal]) }

// The same, for a way that ends with this edge.
pub fn Wayfinder.cost_through(self, last: EdgeId) -> Int? {
  before = try @search.paths.cost(@spot_before(last))
  before + cost_of(@map.nodes[last.from].edges[last.index])
}

// ## Searches towards one goal

// Searches the page states that `may_enter` allows.
fn Wayfinder.run_within(
  edit self,
  starts: [Spot],
  goal: Spot?,
  measure: Measure,
  may_enter: fn(PageState) -> Bool,
) {
  claim @has_layout_of(old self) and @starts == starts

  map = @map
  @run(
    starts,
    goal,
    measure,
    edge => is_worth_taking(map, edge) and may_enter(map.place(edge.to).state),
  )
}

// Returns the shortest way that stays in one page state. If it starts at a body, that may be after
// any arrival.
pub fn Wayfinder.way_between(edit self, from: NodeId, to: NodeId) -> List<EdgeId>? {
  claim identical(@map, old @map)
  claim if result is some(way) { is_way(@map, way) }

  map = @map
  node = map.nodes[from]
  starts = List.filled_by(node.edges.size, index => @spot_before(EdgeId { from, index }))
  @run_within(starts, @spots[to], :presses, it => it == node.place.state)
  (_, way) = try @trace_back(@spots[to])
  way
}

// Extends a route to end with this edge, through the page states that `may_enter` allows. Returns
// false, and leaves the route alone, if no such way is known.
pub fn Wayfinder.extend(
  edit self,
  edit route: Route,
  last: EdgeId,
  may_enter: fn(PageState) -> Bool,
) -> Bool {
  proved require identical(route.map, @map) and @map.has_edge(last)
  claim route.extends(old route) and (route.ends_with(last) or not result)

  @run_within(@spots_after(route), @spot_before(last), :doubts, may_enter)
  (_, way) = @trace_through(last) else return false
  route.follow_way(way)
  true
}

// Returns what the whole route would cost if `extend` were given each of these edges, or none for
// one that it can't get to. Less is better.
pub fn Wayfinder.costs_to_extend(
  edit self,
  route: Route,
  lasts: [EdgeId],
  may_enter: fn(PageState) -> Bool,
) -> List<Int?> {
  proved require identical(route.map, @map)
  claim identical(@map, old @map)

  map = @map
  so_far = route.steps.sum(step => Int(cost_of(map.nodes[step.from].edges[step.index])))
  @run_within(@spots_after(route), none, :doubts, may_enter)
  lasts.map(last => so_far + try @cost_through(last))
}

// Returns a route that ends with this edge, and starts as near to it as it can. That's further back
// if the edge leaves a body, and was only seen after other moves.
pub fn focus_through(map: SiteMap, last: EdgeId) -> Route {
  proved require map.has_edge(last)
  claim identical(result.map, map) and result.ends_with(last)

  var route = Route(map, :focus, last.from)
  if route.can_follow(last.index) {
    route.follow_way([last])
    return route
  }

  var finder = Wayfinder(map)
  by_focus = finder.spots_from(:focus)
  finder.run(by_focus + finder.spots_from(:load), finder.spot_before(last), :doubts, _ => true)
  (start, way) = finder.trace_through(last) else panic("someone's session led up to this move")
  Route.along(map, if by_focus.has(start) { :focus } else { :load }, finder.owners[start], way)
}

// ## One search from all of the page loads

pub spec fn Wayfinder.began_at_loads(self) -> Bool {
  every spot in @starts { @is_start(spot, :load) }
}

pub fn from_loads(map: SiteMap) -> Wayfinder {
  claim identical(result.map, map) and result.began_at_loads()

  var finder = Wayfinder(map)
  finder.run(finder.spots_from(:load), none, :doubts, edge => is_worth_taking(map, edge))
  finder
}

// Returns none if that search didn't get there.
pub fn Wayfinder.load_to(self, goal: NodeId) -> Route? {
  proved require @began_at_loads()
  claim if result is some(route) { identical(route.map, @map) and route.end == goal }

  (start, way) = try @trace_back(@spots[goal])
  Route.along(@map, :load, @owners[start], way)
}

// The same, for a route that ends with this edge.
pub fn Wayfinder.load_through(self, last: EdgeId) -> Route? {
  proved require @began_at_loads() and @map.has_edge(last)
  claim if result is some(route) { identical(route.map, @map) and route.ends_with(last) }

  (start, way) = try @trace_through(last)
  Route.along(@map, :load, @owners[start], way)
}

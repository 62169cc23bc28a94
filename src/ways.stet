// The way to every node and stop from the nearest page load.
import ./routes { Route }
import ./site_map { EdgeId, NodeId, SiteMap }
import ./stops { Stop }
import ./wayfinder { Wayfinder }

pub type Ways {
  finder: Wayfinder,
  entrances: Map<NodeId, EdgeId>,  // The best move to each body from another page.
}
  claim @finder.began_at_loads() and are_entrances(@entrances, @finder.map)

spec fn are_entrances(entrances: Map<NodeId, EdgeId>, map: SiteMap) -> Bool {
  every id, edge in entrances {
    map.has_edge(edge) and map.nodes[edge.from].edges[edge.index].to == id
  }
}

pub spec fn Ways.are_on(self, map: SiteMap) -> Bool { identical(@finder.map, map) }

pub fn Ways.new(map: SiteMap) -> Ways {
  claim result.are_on(map)

  finder = wayfinder.from_loads(map)
  entrances = best_entrances(finder)
  Ways { finder, entrances }
}

fn best_entrances(finder: Wayfinder) -> Map<NodeId, EdgeId> {
  claim are_entrances(result, finder.map)

  map = finder.map
  var best = Map<NodeId, EdgeId>()
  for from, node in map.nodes {
    for index, edge in node.edges {
      id = EdgeId { from, index }
      if not map.place(edge.to).is_body() or stops.reached_by(map, id).drop is not none { continue }

      cost = finder.cost_through(id) else continue
      if best.get(edge.to) is some(rival)
          and finder.cost_through(rival) is some(least)
          and least <= cost {
        continue
      }

      best[edge.to] = id
    }
  }

  best
}

// If no way to the goal is known, the auditor has to put focus there, so the route starts there.
// A body may be reached by any arrival.
pub fn Ways.route_to(self, goal: NodeId) -> Route {
  claim @are_on(result.map) and result.end == goal

  @finder.load_to(goal) else Route(@finder.map, :focus, goal)
}

// Returns a route that ends with this edge.
pub fn Ways.route_through(self, last: EdgeId) -> Route {
  proved require @finder.map.has_edge(last)
  claim @are_on(result.map) and result.ends_with(last)

  @finder.load_through(last) else wayfinder.focus_through(@finder.map, last)
}

// Returns none if no way to any of them is known.
pub fn Ways.nearest(self, ids: [NodeId]) -> NodeId? {
  claim if result is some(id) { ids.has(id) }

  (_, id) = try ids.filter_map(id => @finder.cost_to(id).map(cost => (cost, id))).min()
  id
}

// ## Stops

// A node's own way may end at any of its stops. It will do for a control, or a body that's loaded.
fn Ways.has_own_way(self, stop: Stop) -> Bool {
  node = @finder.map.nodes[stop.node]
  stop.drop is none and (node.arrivals.has_loaded or not node.place.is_body())
}

pub fn Ways.route_to_stop(self, stop: Stop) -> Route {
  proved require stop.is_on(@finder.map)
  claim @are_on(result.map) and result.end == stop.node

  // **Drops.** A drop's steps end with that drop.
  claim if stop.drop is some(drop) { result.ends_with(drop) }

  if @has_own_way(stop) { return @route_to(stop.node) }
  last = stop.drop else @entrances.get(stop.node) else return Route(@finder.map, :focus, stop.node)
  @route_through(last)
}

// Returns the first of the nearest, or none if no way to any of them is known.
pub fn Ways.nearest_stop(self, goals: [Stop]) -> Stop? {
  claim if result is some(stop) { goals.has(stop) }

  (_, at) = try List
    .filled_by(goals.size, at => @cost_to(goals[at]).map(cost => (cost, at)))
    .filter_map(it => it)
    .min()
  goals[at]
}

fn Ways.cost_to(self, stop: Stop) -> Int? {
  if @has_own_way(stop) { return @finder.cost_to(stop.node) }
  @finder.cost_through(try (stop.drop else @entrances.get(stop.node)))
}

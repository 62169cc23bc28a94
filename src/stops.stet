// Tells apart the ways of being at a body, since the browser goes on from wherever focus had been.
// A drop is a move to a body from another place on the same page. Each drop is its own stop there,
// and all other arrivals share one. Any other place is one stop.
import ./site { KeyName, Place }
import ./site_map { EdgeId, NodeId, SiteMap }

pub data Stop { node: NodeId, drop: EdgeId? = none }

pub spec fn Stop.is_on(self, map: SiteMap) -> Bool {
  @node < map.nodes.size
    and if @drop is some(drop) {
      map.has_edge(drop) and map.nodes[drop.from].edges[drop.index].to == @node
    }
}

pub spec fn Stop.is_control(self, map: SiteMap) -> Bool {
  map.nodes.get(@node) is some(node) and node.place.control != "body"
}

// A stop in terms that mean the same on any site. A drop is known by its place and key.
pub data StopName { place: Place, drop: (Place, KeyName)? }

pub spec fn Stop.is_named(self, map: SiteMap, name: StopName) -> Bool {
  map.nodes.get(@node)?.place == name.place
    and if @drop is some(drop) {
      name.drop is some((place, key))
        and map.nodes.get(drop.from) is some(from)
        and from.place == place
        and from.edges.get(drop.index)?.key == key
    } else {
      name.drop is none
    }
}

pub fn Stop.name(self, map: SiteMap) -> StopName {
  claim every name: StopName { @is_named(map, name) == (name == result) }

  place = map.place(@node)
  drop = @drop else return StopName { place, drop: none }
  from = map.nodes[drop.from]
  StopName { place, drop: (from.place, from.edges[drop.index].key) }
}

// Returns the stop that a move arrives at, if it comes from another place.
pub fn reached_by(map: SiteMap, edge: EdgeId) -> Stop {
  require edge.from < map.nodes.size and edge.index < map.nodes[edge.from].edges.size
  spec target = map.nodes[edge.from].edges[edge.index].to
  spec end = map.nodes[target].place
  spec is_from_same_page = map.nodes[edge.from].place.state.page == end.state.page
  claim result.node == target
  claim result.drop == if end.control == "body" and is_from_same_page { some(edge) } else { none }

  node = map.nodes[edge.from].edges[edge.index].to
  to = map.place(node)
  is_drop = to.is_body() and to.state.page == map.place(edge.from).state.page
  Stop { node, drop: if is_drop { edge } else { none } }
}

// Returns where one of its node's edges leads. A press that stays is no new arrival.
pub fn Stop.after(self, map: SiteMap, index: Size) -> Stop {
  require @node < map.nodes.size and index < map.nodes[@node].edges.size
  claim result.node == map.nodes[@node].edges[index].to
  claim result
    == if result.node == @node { self } else { reached_by(map, EdgeId { from: @node, index }) }

  if map.nodes[@node].edges[index].to == @node { return self }
  reached_by(map, EdgeId { from: @node, index })
}

// Returns them in the order of their places. At a body the shared stop is first, if focus has been
// there, and then come the drops by their place and key.
pub fn all(map: SiteMap) -> List<Stop> {
  claim every stop in result { stop.is_on(map) }

  var drops = List.filled(map.nodes.size, List<Stop>()), entered = Set<NodeId>()
  for from, node in map.nodes {
    invariant are_on(drops, map)

    for index, edge in node.edges {
      if edge.to == from or not map.place(edge.to).is_body() { continue }
      stop = reached_by(map, EdgeId { from, index })
      if stop.drop is none { _ = entered.add(edge.to) } else { drops[edge.to].push(stop) }
    }
  }

  var found = List<Stop>()
  for id, node in map.nodes {
    // Versions 1 and 2 didn't record clicks (see older_data.stet), so a place may have no known
    // arrival at all.
    if node.arrivals.has_any() or entered.has(id) or drops[id].is_empty() {
      found.push(Stop { node: id })
    }

    found.extend(drops[id].sorted_by(stop => drop_order(map, stop)))
  }

  found
}

spec fn are_on(groups: [List<Stop>], map: SiteMap) -> Bool {
  every group in groups {
    every stop in group { stop.is_on(map) }
  }
}

fn drop_order(map: SiteMap, stop: Stop) -> (NodeId, KeyName) {
  drop = stop.drop else panic("it's a drop")
  (drop.from, map.nodes[drop.from].edges[drop.index].key)
}

// ## What has been tried

// Whether someone took this edge of its node from this stop.
pub spec fn Stop.has_taken(self, map: SiteMap, index: Int) -> Bool {
  if not @is_on(map) { return false }
  node = map.nodes[@node]
  edge = node.edges.get(index) else return false
  if @drop is some(drop) {
    return any next in map.nodes[drop.from].edges[drop.index].onward { next == index }
  }

  node.place.control != "body"
    or edge.tally.after_loads > 0
    or edge.tally.after_others > 0
    or map.after_page_changes.has(EdgeId { from: @node, index })
}

// Returns the positions, among its node's edges, of the moves that were made from this stop.
pub fn Stop.moves(self, map: SiteMap) -> List<Size> {
  claim if @is_on(map) {
    every index: Size { result.has(index) == @has_taken(map, index) }
  }

  if @drop is some(drop) { return map.nodes[drop.from].edges[drop.index].onward }
  node = map.nodes[@node]
  is_body = node.place.is_body()
  List.filled_by(node.edges.size, index => Size(index)).filter(index => {
    edge = node.edges[index]
    not is_body
      or edge.tally.after_loads > 0
      or edge.tally.after_others > 0
      or map.after_page_changes.has(EdgeId { from: @node, index })
  })
}

spec fn Stop.has_pressed(self, map: SiteMap, key: KeyName) -> Bool {
  map.nodes.get(@node) is some(node)
    and any index in 0..node.edges.size { node.edges[index].key == key and @has_taken(map, index) }
}

// Whether Tab, Shift+Tab and every exit key that's declared for its state have been pressed here.
pub spec fn Stop.has_nothing_to_try(self, map: SiteMap) -> Bool {
  map.nodes.get(@node) is some(node) and every key: KeyName {
    if map.is_exit_key(node.place.state, key) { @has_pressed(map, key) }
  }
}

// Returns the exit keys that nobody has been seen to press here.
pub fn Stop.untried_keys(self, map: SiteMap) -> List<KeyName> {
  claim if @is_on(map) { result.is_empty() == @has_nothing_to_try(map) }

  node = map.nodes[@node]
  moves = @moves(map)
  prove if @is_on(map) {
    every key: KeyName {
      @has_pressed(map, key) == moves.any(index => node.edges[index].key == key)
    }
  }

  map.exit_keys(node.place.state)
    .filter(key => not moves.any(index => node.edges[index].key == key))
}

// Whether its exit keys are declared, and each has been pressed here.
pub spec fn Stop.is_exhausted(self, map: SiteMap) -> Bool {
  @has_nothing_to_try(map) and map.declarations.has(map.nodes[@node].place.state)
}

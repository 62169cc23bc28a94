// Finds the loops that no observed move leaves, and decides which of them are traps.
import graph
import ./site_map { Node, NodeId, SiteMap }

pub type Verdict =
  | has_exit
  | unconfirmed  // Nobody has got out, but an exit key is untried, or they aren't declared.
  | trap

spec fn every_exit_was_pressed(map: SiteMap, node: Node) -> Bool {
  map.declarations.has(node.place.state) and map.has_nothing_to_try(node)
}

spec fn is_closed(map: SiteMap, members: Set<NodeId>) -> Bool {
  every id in members {
    every link in map.nodes[id].links { members.has(link.to) }
  }
}

fn is_exhausted(map: SiteMap, node: Node) -> Bool {
  claim result == every_exit_was_pressed(map, node)

  state = node.place.state
  map.declarations.has(state) and map.exit_keys(state).all(key => node.has_tried(key))
}

pub fn judge(map: SiteMap, members: Set<NodeId>) -> Verdict {
  require members.all(id => id < map.nodes.size)

  // **Traps.** It's a trap exactly when every exit key was tried throughout, and no move leads out.
  claim (result is :trap)
    == (is_closed(map, members)
      and every id in members { every_exit_was_pressed(map, map.nodes[id]) })
  claim (result is :has_exit) == not is_closed(map, members)

  if members.any(id => map.nodes[id].links.any(link => not members.has(link.to))) {
    return :has_exit
  }

  if members.all(id => is_exhausted(map, map.nodes[id])) { :trap } else { :unconfirmed }
}

// The harm is to blame a site for a trap that people get out of. No chain of observed moves, by any
// keys and from any sessions, leads from a trap to anywhere outside it.
pub proof fn nobody_has_escaped(map: SiteMap, members: Set<NodeId>, walk: [NodeId]) {
  require members.all(id => id < map.nodes.size), walk.all(id => id < map.nodes.size)
  require judge(map, members) is :trap, walk.size > 0, members.has(walk[0])
  require every i in 1..walk.size {
    any link in map.nodes[walk[i - 1]].links { link.to == walk[i] }
  }

  claim members.has(walk[walk.size - 1])

  if walk.size > 1 { nobody_has_escaped(map, members, walk[..walk.size - 1]) }
}

// Each member leads to all the others. They're in the order of their places.
pub type Loop { pub readonly members: List<NodeId>, pub readonly is_trap: Bool }

// These are on the map, and no move leads from one of them to anywhere else.
pub spec fn Loop.is_closed_on(self, map: SiteMap) -> Bool {
  @members.size > 0 and every id in @members {
    id < map.nodes.size and every link in map.nodes[id].links { @members.has(link.to) }
  }
}

pub spec fn Loop.is_tried_throughout(self, map: SiteMap) -> Bool {
  every id in @members {
    map.nodes.get(id) is some(node) and every_exit_was_pressed(map, node)
  }
}

pub spec fn Loop.is_true_of(self, map: SiteMap) -> Bool {
  @is_closed_on(map) and @is_trap == @is_tried_throughout(map)
}

pub fn find(map: SiteMap) -> List<Loop> {
  claim every found in result { found.is_true_of(map) }

  moves = graph.Graph.of(map.nodes, (edges, node) => {
    for link in node.links { edges.add(link.to) }
  })

  var found = List<Loop>()
  for component in moves.strongly_connected_components().to_lists() {
    members = component.map(id => NodeId(id)).sorted()

    // A place with no moves is the browser, or just where exploring stopped.
    if map.nodes[members[0]].links.is_empty() { continue }
    verdict = judge(map, Set.of(members))
    if verdict is not :has_exit { found.push(Loop { members, is_trap: verdict is :trap }) }
  }

  found.sorted_by(it => it.members[0])
}

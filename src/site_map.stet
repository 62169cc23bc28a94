// A site's stored places and moves, as a graph to search. It covers all of the site's page states,
// since a loop or a route can pass through several.
part site_map_reading

import ./dialogs { Visit }
import ./site { shift_tab, tab, Declaration, KeyName, Move, Name, PageState, Passage, Place }
import ./state { Arrivals, State, Tally }

// An index into a SiteMap's nodes.
pub type NodeId = Size

// An observed move, from the node that holds it. Only a move to another page is called a link.
pub data Edge {
  key: KeyName,
  to: NodeId,
  tally: Tally,
  closes_dialog: Bool,
  onward: List<Size> = [],  // If it arrives at a body, which of its edges were taken after this.
  // Version 2 saved it as following a press that stayed, so its arrival there isn't known.
  follows_stay: Bool = false,
}

// An edge, by its position among those of the node where it starts.
pub data EdgeId { from: NodeId, index: Size }

// A dialog that returns people to its opener takes them nowhere new. If it has several openers, it
// only looks on the map like a way from one to another.
pub fn Edge.leads_on(self) -> Bool { @tally.times > @tally.returns }

// Whether version 1 or 2 saved a press of it without its arrival (see older_data.stet).
pub fn Edge.lacks_arrival(self) -> Bool {
  @follows_stay or @tally.times > @tally.after_loads + @tally.after_moves + @tally.after_others
}

pub data Node { place: Place, arrivals: Arrivals, edges: List<Edge> = [] }

pub fn Node.has_tried(self, key: KeyName) -> Bool { @edges.any(edge => edge.key == key) }

pub type SiteMap {
  pub readonly nodes: List<Node>,  // These are in the order of their places.
  pub readonly declarations: Map<PageState, Declaration>,
  pub readonly wrong_returns: List<Visit>,
  // The edges that have left a body after a move there from another page.
  pub readonly after_page_changes: Set<EdgeId>,
  ids: Map<Place, NodeId>,
}
  claim every next: EdgeId {
    @after_page_changes.has(next)
      == any node in @nodes { comes_from_other_page(@nodes, node, next) }
  }
  claim is_index_of(@ids, @nodes)
  claim every node in @nodes {
    every edge in node.edges {
      edge.to < @nodes.size and every next in edge.onward { next < @nodes[edge.to].edges.size }
    }
  }

// Whether someone went from this node to another page's body, and then took `next`.
spec fn comes_from_other_page(nodes: [Node], node: Node, next: EdgeId) -> Bool {
  any edge in node.edges { enters_before(nodes, node, edge, next) }
}

spec fn enters_before(nodes: [Node], node: Node, edge: Edge, next: EdgeId) -> Bool {
  edge.to == next.from
    and edge.onward.has(next.index)
    and nodes.get(edge.to)?.place.state.page != node.place.state.page
}

// Each place has one node.
spec fn is_index_of(ids: Map<Place, NodeId>, nodes: [Node]) -> Bool {
  (every place, id in ids { id < nodes.size and nodes[id].place == place })
    and every id in 0..nodes.size { ids.get(nodes[id].place) is some(found) and found == id }
}

fn id_in(ids: Map<Place, NodeId>, place: Place) -> NodeId {
  ids.get(place) else panic("State.rules keeps both ends of every move")
}

// Returns none if focus has never been seen there.
pub fn SiteMap.find(self, place: Place) -> NodeId? { @ids.get(place) }

pub fn SiteMap.id_of(self, place: Place) -> NodeId { id_in(@ids, place) }

pub spec fn SiteMap.has_edge(self, edge: EdgeId) -> Bool {
  edge.from < @nodes.size and edge.index < @nodes[edge.from].edges.size
}

pub fn SiteMap.edge_id(self, move: Move) -> EdgeId {
  claim @has_edge(result)
  claim move_of(@nodes, @nodes[result.from], @nodes[result.from].edges[result.index]) == move

  from = @id_of(move.from)
  to = @id_of(move.to)
  index = @nodes[from].edges.find_where(edge => edge.key == move.key and edge.to == to)
    else panic("the move is on the map")
  EdgeId { from, index }
}

pub fn SiteMap.place(self, id: NodeId) -> read Place { @nodes[id].place }

pub fn SiteMap.ids_where(self, test: fn(Node) -> Bool) -> List<NodeId> {
  claim every id: NodeId { result.has(id) == (id < @nodes.size and test(@nodes[id])) }

  var ids = List<NodeId>()
  for id, node in @nodes {
    if test(node) { ids.push(id) }
  }

  ids
}

// Tab and Shift+Tab are exit keys everywhere, whether or not they're declared.
pub spec fn SiteMap.is_exit_key(self, state: PageState, key: KeyName) -> Bool {
  key == "Tab"
    or key == "Shift+Tab"
    or (@declarations.get(state) is some(declaration) and declaration.exit_keys.has(key))
}

pub fn SiteMap.exit_keys(self, state: PageState) -> List<KeyName> {
  claim every key: KeyName { result.has(key) == @is_exit_key(state, key) }

  everywhere: List<KeyName> = [tab, shift_tab]
  declaration = @declarations.get(state) else return everywhere
  everywhere + declaration.exit_keys.filter(key => key != tab and key != shift_tab)
}

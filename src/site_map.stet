// A site's stored places and moves, as a graph to search. It covers all of the site's page states,
// since a loop or a route can pass through several.
import ./dialogs { Visit }
import ./site { shift_tab, tab, Declaration, KeyName, Move, Name, PageState, Place }
import ./state { Arrivals, State, Tally }

// An index into a SiteMap's nodes.
pub type NodeId = Size

// An observed move, from the node that holds it.
pub data Link { key: KeyName, to: NodeId, tally: Tally }

// A dialog that returns people to its opener takes them nowhere new. If it has several openers, it
// only looks on the map like a way from one to another.
pub fn Link.leads_on(self) -> Bool { @tally.times > @tally.returns }

pub data Node { place: Place, arrivals: Arrivals, links: List<Link> = [] }

pub fn Node.has_tried(self, key: KeyName) -> Bool { @links.any(link => link.key == key) }

// Returns the position of a link for Tab, or none if Tab is untried.
pub fn Node.find_tab(self) -> Size? { @links.find_where(link => link.key == tab) }

pub type SiteMap {
  pub readonly nodes: List<Node> = [],  // These are in the order of their places.
  pub readonly declarations: Map<PageState, Declaration> = Map(),
  pub readonly wrong_returns: List<Visit> = [],
  ids: Map<Place, NodeId> = Map(),
}

pub fn SiteMap.new(state: State, site_name: Name) -> SiteMap {
  var map = SiteMap {}
  for row in state.declarations.all().under(site_name) {
    map.declarations[row.key().1] = row.value()
  }

  for row in state.places.all().under(site_name) {
    (_, place) = row.key()
    map.ids[place] = map.nodes.size
    map.nodes.push(Node { place, arrivals: row.value() })
  }

  for row in state.moves.all().under(site_name) {
    (_, move) = row.key()
    from = map.id_of(move.from)
    to = map.id_of(move.to)
    map.nodes[from].links.push(Link { key: move.key, to, tally: row.value() })
  }

  // With Tab first, a route uses it where another key would do as well.
  for edit node in map.nodes { node.links.sort_by(link => link.key != tab) }

  map.wrong_returns = state.wrong_returns.all().under(site_name).map(row => row.key().1)
  map
}

// Returns none if focus has never been seen there.
pub fn SiteMap.find(self, place: Place) -> NodeId? { @ids.get(place) }

pub fn SiteMap.id_of(self, place: Place) -> NodeId {
  @find(place) else panic("State.rules keeps both ends of every move")
}

// Returns a stored move's position among the links of the node where it starts.
pub fn SiteMap.link_index(self, move: Move) -> Size {
  to = @id_of(move.to)
  @nodes[@id_of(move.from)].links.find_where(link => link.key == move.key and link.to == to)
    else panic("the move is on the map")
}

pub fn SiteMap.place(self, id: NodeId) -> read Place { @nodes[id].place }

pub fn SiteMap.ids_where(self, test: fn(Node) -> Bool) -> List<NodeId> {
  var ids = List<NodeId>()
  for id, node in @nodes {
    if test(node) { ids.push(id) }
  }

  ids
}

// Tab and Shift+Tab are exit keys everywhere, whether or not they're declared.
pub fn SiteMap.exit_keys(self, state: PageState) -> List<KeyName> {
  everywhere: List<KeyName> = [tab, shift_tab]
  declaration = @declarations.get(state) else return everywhere
  everywhere + declaration.exit_keys.filter(key => key != tab and key != shift_tab)
}

// Returns the exit keys that nobody has been seen to press here.
pub fn SiteMap.untried_keys(self, node: Node) -> List<KeyName> {
  @exit_keys(node.place.state).filter(key => not node.has_tried(key))
}

// A site's stored places and moves, as a graph to search. It covers all of the site's page states,
// since a loop or a route can pass through several.
import ./dialogs { Visit }
import ./site { shift_tab, tab, Declaration, KeyName, Move, Name, PageState, Passage, Place }
import ./state { Arrivals, State, Tally }

// An index into a SiteMap's nodes.
pub type NodeId = Size

// An observed move, from the node that holds it.
pub data Link {
  key: KeyName,
  to: NodeId,
  tally: Tally,
  closes_dialog: Bool,
  onward: List<Size> = [],  // If `to` is a body, which of its links were taken straight after this.
}

// A link, by its position among those of the node where it starts.
pub data LinkId { from: NodeId, index: Size }

// A dialog that returns people to its opener takes them nowhere new. If it has several openers, it
// only looks on the map like a way from one to another.
pub fn Link.leads_on(self) -> Bool { @tally.times > @tally.returns }

pub data Node { place: Place, arrivals: Arrivals, links: List<Link> = [] }

pub fn Node.has_tried(self, key: KeyName) -> Bool { @links.any(link => link.key == key) }

pub type SiteMap {
  pub readonly nodes: List<Node> = [],  // These are in the order of their places.
  pub readonly declarations: Map<PageState, Declaration> = Map(),
  pub readonly wrong_returns: List<Visit> = [],
  ids: Map<Place, NodeId> = Map(),
}

pub fn SiteMap.new(state: State, site_name: Name) -> SiteMap {
  var map = SiteMap {}
  for row in state.declarations.all().under(site_name) {
    map.declarations[row.key().1] = row.value()
  }

  for row in state.places.all().under(site_name) {
    (_, place) = row.key()
    map.ids[place] = map.nodes.size
    map.nodes.push(Node { place, arrivals: row.value() })
  }

  for row in state.moves.all().under(site_name) {
    (_, move) = row.key()
    from = map.id_of(move.from)
    to = map.id_of(move.to)
    closes_dialog = move.from.state.is_inside(move.to.state)
    map.nodes[from].links.push(Link { key: move.key, to, tally: row.value(), closes_dialog })
  }

  // With Tab first, a route uses it where another key would do as well.
  for edit node in map.nodes { node.links.sort_by(link => link.key != tab) }

  map.add_passages(state, site_name)
  map.wrong_returns = state.wrong_returns.all().under(site_name).map(row => row.key().1)
  map
}

fn SiteMap.add_passages(edit self, state: State, site_name: Name) {
  // `link_id` looks through a node's links, and one body may have most of the site's.
  var indexes = Map<(NodeId, KeyName, NodeId), Size>()
  for from, node in @nodes {
    for index, link in node.links {
      if node.place.is_body() or @place(link.to).is_body() {
        indexes[(from, link.key, link.to)] = index
      }
    }
  }

  for row in state.passages.all().under(site_name) {
    Passage { arriving, leaving } = row.key().1
    from = @id_of(arriving.from)
    body = @id_of(arriving.to)
    next = indexes[(body, leaving.key, @id_of(leaving.to))]
    @nodes[from].links[indexes[(from, arriving.key, body)]].onward.push(next)
  }
}

// Returns none if focus has never been seen there.
pub fn SiteMap.find(self, place: Place) -> NodeId? { @ids.get(place) }

pub fn SiteMap.id_of(self, place: Place) -> NodeId {
  @find(place) else panic("State.rules keeps both ends of every move")
}

pub fn SiteMap.link_id(self, move: Move) -> LinkId {
  from = @id_of(move.from)
  to = @id_of(move.to)
  index = @nodes[from].links.find_where(link => link.key == move.key and link.to == to)
    else panic("the move is on the map")
  LinkId { from, index }
}

pub fn SiteMap.place(self, id: NodeId) -> read Place { @nodes[id].place }

pub fn SiteMap.ids_where(self, test: fn(Node) -> Bool) -> List<NodeId> {
  var ids = List<NodeId>()
  for id, node in @nodes {
    if test(node) { ids.push(id) }
  }

  ids
}

// Tab and Shift+Tab are exit keys everywhere, whether or not they're declared.
pub fn SiteMap.exit_keys(self, state: PageState) -> List<KeyName> {
  everywhere: List<KeyName> = [tab, shift_tab]
  declaration = @declarations.get(state) else return everywhere
  everywhere + declaration.exit_keys.filter(key => key != tab and key != shift_tab)
}

// Returns the exit keys that nobody has been seen to press here.
pub fn SiteMap.untried_keys(self, node: Node) -> List<KeyName> {
  @exit_keys(node.place.state).filter(key => not node.has_tried(key))
}

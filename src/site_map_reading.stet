// Reads a site's map from the store.
part of site_map

pub fn SiteMap.new(state: State, site_name: Name) -> SiteMap {
  // **Reading back.** The map has all that's stored for this site, and nothing else.
  claim has_declarations(result.declarations, state, site_name)
  claim has_places(result.nodes, state, site_name)
  claim has_only_moves(result.nodes, state, site_name)
  claim has_all_moves(result.nodes, state, site_name)
  claim has_only_passages(result.nodes, state, site_name)
  claim has_all_passages(result.nodes, state, site_name)
  claim has_wrong_returns(result.wrong_returns, state, site_name)

  var nodes = List<Node>(), ids = Map<Place, NodeId>()
  add_places(edit nodes, edit ids, state, site_name)
  add_moves(edit nodes, ids, state, site_name)
  put_tab_first(edit nodes)
  add_passages(edit nodes, ids, state, site_name)

  declarations = read_declarations(state, site_name)
  wrong_returns = read_wrong_returns(state, site_name)
  after_page_changes = edges_after_page_changes(nodes)
  SiteMap { nodes, declarations, wrong_returns, after_page_changes, ids }
}

// ## What it means for a map to agree with the store

spec fn has_declarations(
  found: Map<PageState, Declaration>,
  state: State,
  site_name: Name,
) -> Bool {
  every key: PageState { found.get(key) == state.declarations.row((site_name, key)) }
}

spec fn has_wrong_returns(found: [Visit], state: State, site_name: Name) -> Bool {
  every visit: Visit {
    found.has(visit) == (state.wrong_returns.row((site_name, visit)) is not none)
  }
}

spec fn has_places(nodes: [Node], state: State, site_name: Name) -> Bool {
  (every node in nodes { state.places.row((site_name, node.place)) == node.arrivals })
    and every place: Place {
      state.places.row((site_name, place)) is none or any node in nodes { node.place == place }
    }
}

spec fn move_of(nodes: [Node], node: Node, edge: Edge) -> Move {
  Move { from: node.place, key: edge.key, to: nodes.get(edge.to)?.place else site.browser }
}

spec fn has_only_moves(nodes: [Node], state: State, site_name: Name) -> Bool {
  every node in nodes {
    every edge in node.edges {
      edge.to < nodes.size
        and state.moves.row((site_name, move_of(nodes, node, edge))) == edge.tally
    }
  }
}

spec fn has_move(nodes: [Node], move: Move) -> Bool {
  any node in nodes {
    any edge in node.edges { move_of(nodes, node, edge) == move }
  }
}

spec fn has_all_moves(nodes: [Node], state: State, site_name: Name) -> Bool {
  every move: Move {
    state.moves.row((site_name, move)) is none or has_move(nodes, move)
  }
}

spec fn passage_of(nodes: [Node], node: Node, edge: Edge, next: Int) -> Passage? {
  body = try nodes.get(edge.to)
  Passage {
    arriving: move_of(nodes, node, edge),
    leaving: move_of(nodes, body, try body.edges.get(next)),
  }
}

spec fn has_only_passages(nodes: [Node], state: State, site_name: Name) -> Bool {
  every node in nodes {
    every edge in node.edges {
      every next in edge.onward {
        passage_of(nodes, node, edge, next) is some(passage)
          and passage.arriving.from != passage.arriving.to
          and state.passages.row((site_name, passage)) is not none
      }
    }
  }
}

spec fn has_passage(nodes: [Node], passage: Passage) -> Bool {
  any node in nodes {
    any edge in node.edges {
      any next in edge.onward { passage_of(nodes, node, edge, next) == passage }
    }
  }
}

spec fn has_all_passages(nodes: [Node], state: State, site_name: Name) -> Bool {
  every passage: Passage {
    state.passages.row((site_name, passage)) is none
      or passage.arriving.from == passage.arriving.to
      or has_passage(nodes, passage)
  }
}

// ## Reading each table

spec fn has_same_places(nodes: [Node], before: [Node]) -> Bool {
  nodes.size == before.size and every id in 0..nodes.size {
    nodes[id].place == before[id].place and nodes[id].arrivals == before[id].arrivals
  }
}

spec fn has_same_moves(nodes: [Node], before: [Node]) -> Bool {
  has_same_places(nodes, before) and every id in 0..nodes.size {
    edges = nodes[id].edges
    edges.size == before[id].edges.size and every index in 0..edges.size {
      was = before[id].edges[index]
      edges[index].key == was.key and edges[index].to == was.to and edges[index].tally == was.tally
    }
  }
}

spec fn has_no_passages(nodes: [Node]) -> Bool {
  every node in nodes {
    every edge in node.edges { edge.onward.is_empty() }
  }
}

fn read_declarations(state: State, site_name: Name) -> Map<PageState, Declaration> {
  claim has_declarations(result, state, site_name)

  var found = Map<PageState, Declaration>()
  for row in state.declarations.all().under(site_name) {
    invariant every key: PageState {
      found.get(key)
        == if _rest.rows_left().has((site_name, key)) {
          none
        } else {
          state.declarations.row((site_name, key))
        }
    }

    found[row.key().1] = row.value()
  }

  found
}

fn read_wrong_returns(state: State, site_name: Name) -> List<Visit> {
  claim has_wrong_returns(result, state, site_name)

  var found = List<Visit>()
  for row in state.wrong_returns.all().under(site_name) {
    invariant every visit: Visit {
      found.has(visit)
        == (state.wrong_returns.row((site_name, visit)) is not none
          and not _rest.rows_left().has((site_name, visit)))
    }

    found.push(row.key().1)
  }

  found
}

fn add_places(edit nodes: List<Node>, edit ids: Map<Place, NodeId>, state: State, site_name: Name) {
  proved require nodes.is_empty() and ids.is_empty()
  claim is_index_of(ids, nodes)
  claim has_places(nodes, state, site_name)
  claim every node in nodes { node.edges.is_empty() }

  for row in state.places.all().under(site_name) {
    invariant is_index_of(ids, nodes)
    invariant every node in nodes {
      node.edges.is_empty() and state.places.row((site_name, node.place)) == node.arrivals
    }

    invariant every place: Place {
      ids.has(place)
        == (state.places.row((site_name, place)) is not none
          and not _rest.rows_left().has((site_name, place)))
    }

    (_, place) = row.key()
    ids[place] = nodes.size
    nodes.push(Node { place, arrivals: row.value() })
  }
}

fn add_moves(edit nodes: List<Node>, ids: Map<Place, NodeId>, state: State, site_name: Name) {
  proved require is_index_of(ids, nodes) and every node in nodes { node.edges.is_empty() }
  claim has_same_places(nodes, old nodes) and has_no_passages(nodes)
  claim has_only_moves(nodes, state, site_name)
  claim has_all_moves(nodes, state, site_name)

  for row in state.moves.all().under(site_name) {
    invariant has_same_places(nodes, old nodes) and has_no_passages(nodes)
    invariant has_only_moves(nodes, state, site_name)
    invariant every move: Move {
      state.moves.row((site_name, move)) is none
        or _rest.rows_left().has((site_name, move))
        or has_move(nodes, move)
    }

    (_, move) = row.key()
    from = id_in(ids, move.from)
    to = id_in(ids, move.to)
    closes_dialog = move.from.state.is_inside(move.to.state)
    nodes[from].edges.push(Edge { key: move.key, to, tally: row.value(), closes_dialog })
  }
}

// With Tab first, a route uses it where another key would do as well.
fn put_tab_first(edit nodes: List<Node>) {
  claim has_same_places(nodes, old nodes)
  claim every id in 0..nodes.size { is_permutation(nodes[id].edges, (old nodes)[id].edges) }

  for edit node in nodes { node.edges.sort_by(edge => edge.key != tab) }
}

type EdgeIndexes = Map<(NodeId, KeyName, NodeId), Size>

spec fn are_indexes_of(indexes: EdgeIndexes, nodes: [Node]) -> Bool {
  every (from, key, to), index in indexes {
    from < nodes.size
      and nodes[from].edges.get(index) is some(edge)
      and edge.key == key
      and edge.to == to
  }
}

// `edge_id` looks through a node's edges, and one body may have most of the site's.
fn index_body_edges(nodes: [Node]) -> EdgeIndexes {
  claim are_indexes_of(result, nodes)

  var indexes: EdgeIndexes = Map()
  for from, node in nodes {
    for index, edge in node.edges {
      if node.place.is_body() or nodes[edge.to].place.is_body() {
        indexes[(from, edge.key, edge.to)] = index
      }
    }
  }

  indexes
}

fn add_passages(edit nodes: List<Node>, ids: Map<Place, NodeId>, state: State, site_name: Name) {
  proved require is_index_of(ids, nodes) and has_no_passages(nodes)
  claim has_same_moves(nodes, old nodes)
  claim has_only_passages(nodes, state, site_name)
  claim has_all_passages(nodes, state, site_name)

  spec first = nodes
  indexes = index_body_edges(nodes)
  for row in state.passages.all().under(site_name) {
    invariant has_same_moves(nodes, first)
    invariant every id in 0..nodes.size {
      every i in 0..nodes[id].edges.size {
        every j in nodes[id].edges[i].onward {
          passage_of(first, first[id], first[id].edges[i], j) is some(passage)
            and passage.arriving.from != passage.arriving.to
            and state.passages.row((site_name, passage)) is not none
        }
      }
    }

    invariant every passage: Passage {
      state.passages.row((site_name, passage)) is none
        or _rest.rows_left().has((site_name, passage))
        or passage.arriving.from == passage.arriving.to
        or (position_of(ids, indexes, passage.arriving) is some((id, i))
          and position_of(ids, indexes, passage.leaving) is some((_, j))
          and passage.arriving.to == passage.leaving.from
          and nodes[id].edges[i].onward.has(j))
    }

    Passage { arriving, leaving } = row.key().1
    if leaving.from != arriving.to { panic("State.rules keeps only passages whose moves meet") }
    from = id_in(ids, arriving.from)
    body = id_in(ids, arriving.to)
    next = indexes[(body, leaving.key, id_in(ids, leaving.to))]
    if arriving.stays() {
      nodes[body].edges[next].follows_stay = true
      continue
    }

    index = indexes[(from, arriving.key, body)]
    prove passage_of(first, first[from], first[from].edges[index], next)
      == Passage { arriving, leaving }
    nodes[from].edges[index].onward.push(next)
  }

  prove every id in 0..nodes.size {
    every i in 0..nodes[id].edges.size {
      every j in nodes[id].edges[i].onward {
        passage_of(first, first[id], first[id].edges[i], j)
          == passage_of(nodes, nodes[id], nodes[id].edges[i], j)
      }
    }
  }
}

spec fn position_of(ids: Map<Place, NodeId>, indexes: EdgeIndexes, move: Move) -> (NodeId, Size)? {
  from = try ids.get(move.from)
  (from, try indexes.get((from, move.key, try ids.get(move.to))))
}

fn edges_after_page_changes(nodes: [Node]) -> Set<EdgeId> {
  claim every next: EdgeId {
    result.has(next) == any node in nodes { comes_from_other_page(nodes, node, next) }
  }

  var found = Set<EdgeId>()
  for at, node in nodes {
    invariant every next: EdgeId {
      found.has(next) == any done in nodes[..at] { comes_from_other_page(nodes, done, next) }
    }

    spec earlier = found
    for index, edge in node.edges {
      invariant every next: EdgeId {
        found.has(next)
          == (earlier.has(next)
            or any done in node.edges[..index] { enters_before(nodes, node, done, next) })
      }

      if edge.onward.is_empty() or nodes[edge.to].place.state.page == node.place.state.page {
        continue
      }

      found.extend(edge.onward.map(next => EdgeId { from: edge.to, index: next }))
    }
  }

  found
}

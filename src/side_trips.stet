// Tells which moves are side trips, and so no way out of a loop: following a link, and opening a
// dialog that nobody has left except by a link or by returning to its opener.
import ./site { browser, PageState, Place }
import ./site_map { Edge, Node, NodeId, SiteMap }

// ## What a side trip is

// A move by an exit key is never one.
pub spec fn is_side_trip(map: SiteMap, node: Node, edge: Edge) -> Bool {
  to = map.nodes.get(edge.to)?.place else return false
  not map.is_exit_key(node.place.state, edge.key)
    and (goes_to_other_page(node.place, to)
      or (to.state.is_inside(node.place.state) and not has_been_left(map, to.state)))
}

spec fn goes_to_other_page(from: Place, to: Place) -> Bool {
  to != browser and to.state.page != from.state.page
}

spec fn has_been_left(map: SiteMap, dialog: PageState) -> Bool {
  any node in map.nodes { is_left_from(map, node, dialog) }
}

spec fn is_left_from(map: SiteMap, node: Node, dialog: PageState) -> Bool {
  node.place.state.is_within(dialog) and any edge in node.edges { leaves(map, node, edge, dialog) }
}

// Whether this move from within a dialog has left it, other than as a link or as its own return.
spec fn leaves(map: SiteMap, node: Node, edge: Edge, dialog: PageState) -> Bool {
  to = map.nodes.get(edge.to)?.place else return false
  not to.state.is_within(dialog)
    and not goes_to_other_page(node.place, to)
    and (edge.tally.times > edge.tally.returns or may_close_another(map, dialog, edge.to))
}

// A return that closes two dialogs goes to the opener of the outer one, and gets out of the inner.
// It may have, if this one opens from a dialog above that opener, and the opener opens any other.
spec fn may_close_another(map: SiteMap, dialog: PageState, opener: NodeId) -> Bool {
  below = map.nodes.get(opener)?.place.state else return false
  (any id in 0..map.nodes.size {
    opens(map, id, dialog) and map.nodes[id].place.state.is_inside(below)
  }) and any other: PageState { opens(map, opener, other) and other != dialog }
}

spec fn opens(map: SiteMap, id: Int, dialog: PageState) -> Bool {
  map.nodes.get(id) is some(node)
    and dialog.is_inside(node.place.state)
    and any edge in node.edges { map.nodes.get(edge.to)?.place.state == dialog }
}

// ## Finding them

pub type SideTrips { pub readonly map: read SiteMap, unleft: Set<PageState> }
  claim every node in @map.nodes {
    state = node.place.state
    state.dialog == site.nothing or @unleft.has(state) == not has_been_left(@map, state)
  }

pub fn SideTrips.new(map: SiteMap) -> SideTrips {
  claim identical(result.map, map)

  var unleft = Set.of(map.nodes.map(node => node.place.state))
  spec states = unleft
  openers = Openers(map)
  for at, node in map.nodes {
    invariant every dialog: PageState {
      dialog.dialog == site.nothing
        or unleft.has(dialog)
          == (states.has(dialog)
            and not any done in map.nodes[..at] { is_left_from(map, done, dialog) })
    }

    for dialog in openers.dialogs_left_from(node) { unleft.swap_remove(dialog) }
  }

  SideTrips { map, unleft }
}

pub fn SideTrips.has(self, node: Node, edge: Edge) -> Bool {
  claim result == is_side_trip(@map, node, edge)

  from = node.place
  to = @map.place(edge.to)
  (is_link(from, to) or (to.state.is_inside(from.state) and @unleft.has(to.state)))
    and not @map.exit_keys(from.state).has(edge.key)
}

// A link is a move to another page.
fn is_link(from: Place, to: Place) -> Bool { to.state.page != from.state.page and to != browser }

type Openers {
  map: read SiteMap,
  dialogs: List<Set<PageState>>,           // The dialogs that each node opens.
  states: Map<PageState, Set<PageState>>,  // The states that each dialog opens from.
}
  claim @dialogs.size == @map.nodes.size and every id in 0..@dialogs.size {
    every dialog: PageState { @dialogs[id].has(dialog) == opens(@map, id, dialog) }
  }
  claim are_states_of(@states, @map, @map.nodes.size)

spec fn has_pair(
  states: Map<PageState, Set<PageState>>,
  dialog: PageState,
  state: PageState,
) -> Bool {
  states.get(dialog) is some(found) and found.has(state)
}

// Whether these are the states of the openers among the first `count` nodes.
spec fn are_states_of(states: Map<PageState, Set<PageState>>, map: SiteMap, count: Int) -> Bool {
  every dialog: PageState {
    every state: PageState {
      has_pair(states, dialog, state) == any id in 0..count {
        opens(map, id, dialog) and map.nodes.get(id)?.place.state == state
      }
    }
  }
}

fn Openers.new(map: SiteMap) -> Openers {
  claim identical(result.map, map)

  dialogs = List.filled_by(map.nodes.size, id => opened_from(map, id))
  var states = Map<PageState, Set<PageState>>()
  for id, opened in dialogs {
    invariant are_states_of(states, map, id)

    spec earlier = states
    for dialog in opened {
      invariant every other: PageState {
        every state: PageState {
          has_pair(states, other, state)
            == (has_pair(earlier, other, state)
              or (opened.has(other)
                and not _rest.has(other)
                and state == map.nodes[id].place.state))
        }
      }

      states.get_or_insert(dialog, Set()).add(map.place(id).state)
    }
  }

  Openers { map, dialogs, states }
}

fn opened_from(map: SiteMap, id: NodeId) -> Set<PageState> {
  claim every dialog: PageState { result.has(dialog) == opens(map, id, dialog) }

  node = map.nodes[id]
  var dialogs = Set<PageState>()
  for edge in node.edges {
    state = map.place(edge.to).state
    if state.is_inside(node.place.state) { dialogs.add(state) }
  }

  dialogs
}

fn Openers.dialogs_left_from(self, node: Node) -> List<PageState> {
  claim every dialog: PageState {
    dialog.dialog == site.nothing or result.has(dialog) == is_left_from(@map, node, dialog)
  }

  node.place.state.open_dialogs()
    .filter(dialog => node.edges.any(edge => @is_leaving(node, edge, dialog)))
}

fn Openers.is_leaving(self, node: Node, edge: Edge, dialog: PageState) -> Bool {
  claim result == leaves(@map, node, edge, dialog)

  to = @map.place(edge.to)
  if to.state.is_within(dialog) or is_link(node.place, to) { return false }
  edge.leads_on()
    or (@states.get(dialog) is some(states)
      and states.any(state => state.is_inside(to.state))
      and @dialogs[edge.to].any(other => other != dialog))
}

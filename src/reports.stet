// Answers the queries about a site's map.
import ./findings
import ./listing
import ./loops
import ./protocol { Query, Scope }
import ./site { browser, PageState }
import ./site_map { Edge, NodeId, SiteMap }
import ./stops
import ./ways { Ways }

pub fn run(map: SiteMap, query: Query, skip: Size) -> Text {
  match query {
    :states => list_states(map, skip)
    :map(state) => list_moves(map, state, skip)
    :findings(scope) => list_findings(map, scope, skip)
    :untried(scope) => list_untried(map, scope, skip)
  }
}

data Coverage { controls: Int = 0, moves: Int = 0 }

fn list_states(map: SiteMap, skip: Size) -> Text {
  var seen = Map.of(map.declarations.keys(), state => (state, Coverage {}))
  for node in map.nodes {
    if node.place == browser { continue }
    edit coverage = seen.get_or_insert(node.place.state, Coverage {})
    coverage.controls += 1
    coverage.moves += node.edges.size
  }

  listing.reply(seen.keys().sorted(), skip, state => {
    declared =
      map.declarations.get(state).map(it => "{it.controls.size} declared") else "undeclared"
    coverage = seen[state]
    "{state.text()} | {declared} | {coverage.controls} seen | {coverage.moves.with_noun("move", "moves")}"
  })
}

fn list_moves(map: SiteMap, state: PageState, skip: Size) -> Text {
  var moves = List<(NodeId, Edge)>()
  for id, node in map.nodes {
    if node.place.state == state { moves.extend(node.edges.map(edge => (id, edge))) }
  }

  listing.reply(moves, skip, ((from, edge)) => {
    times = edge.tally.times.with_noun("time", "times")
    "{map.place(from).control} | {edge.key} | {map.place(edge.to).text()} | {times}"
  })
}

fn list_findings(map: SiteMap, scope: Scope, skip: Size) -> Text {
  ways = Ways(map)
  listing.reply(
    findings.find(map, ways, scope),
    skip,
    finding => findings.describe(map, ways, finding),
  )
}

// The moves that would settle whether a loop is a trap come first.
fn list_untried(map: SiteMap, scope: Scope, skip: Size) -> Text {
  ways = Ways(map)
  open = stops.all(map).filter(stop => {
    place = map.place(stop.node)
    place != browser and scope.has(place.state) and not stop.untried_keys(map).is_empty()
  })

  in_loops = Set.of(loops.find(map).flat_map(it => it.members))
  listed = open.sorted_by(stop => not in_loops.has(stop))
  prove every stop in listed { stop.is_on(map) }  // So there are steps to each.
  listing.reply(listed, skip, stop => {
    keys = stop.untried_keys(map).join(" ")
    "{map.place(stop.node).text()} | {keys} | {ways.route_to_stop(stop).text()}"
  })
}

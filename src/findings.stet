// Gathers a site's findings, and words each one for an auditor.
import ./loops { Loop }
import ./protocol { Scope }
import ./routes { Route }
import ./site { tab, Place }
import ./site_map { NodeId, SiteMap }
import ./wayfinder { Wayfinder }

const max_named_controls = 10

pub type Finding = trap(Loop) | unconfirmed_loop(Loop)

// The confirmed findings come first.
pub fn find(map: SiteMap, scope: Scope) -> List<Finding> {
  closed = loops.find(map).filter(it => it.members.any(id => scope.has(map.place(id).state)))

  var found = List<Finding>()
  found.append(closed.filter(it => it.is_trap).map(it => Finding.trap(it)))
  found.append(closed.filter(it => not it.is_trap).map(it => Finding.unconfirmed_loop(it)))
  found
}

// `ways` has the routes from the page loads.
pub fn describe(map: SiteMap, ways: Wayfinder, finding: Finding) -> Text {
  match finding {
    :trap(found) => describe_loop(map, ways, found)
    :unconfirmed_loop(found) => describe_loop(map, ways, found)
  }
}

fn line(kind: Str, place: Place, message: Str, route: Route) -> Text {
  "{kind} | {place.text()} | {message} | {route.text()}"
}

// A control on the same page state as the finding needs only its own name.
fn name_from(here: Place, place: Place) -> Text {
  if place.state == here.state { place.control } else { "({place.text()})" }
}

// ## Loops

fn describe_loop(map: SiteMap, ways: Wayfinder, found: Loop) -> Text {
  entrance = ways.nearest(found.members) else found.members[0]
  place = map.place(entrance)
  var route = ways.route_to(entrance)
  tab_around(map, edit route)

  var names = found.members.first_items(max_named_controls)
    .map(id => name_from(place, map.place(id)))
    .join(", ")
  if found.members.size > max_named_controls {
    names.add(" and {found.members.size - max_named_controls} more")
  }

  if found.is_trap {
    return line("trap", place, "no exit key leads out of {names}", route)
  }

  untried = found.members.sum(id => map.untried_keys(map.nodes[id]).size)
  doubt = if untried > 0 {
    untried.with_noun("move is untried", "moves are untried")
  } else {
    "its exit keys aren't declared"
  }

  line("loop", place, "nobody has got out of {names}, but {doubt}", route)
}

// Presses Tab until focus is back at a place where it has been, or Tab is untried.
fn tab_around(map: SiteMap, edit route: Route) {
  var visited = Set<NodeId>()
  while visited.add(route.end) {
    route.follow(map.nodes[route.end].links.find_where(link => link.key == tab) else return)
  }
}

// Gathers a site's findings, and words each one for an auditor.
import ./dialogs { Visit }
import ./loops { Loop }
import ./protocol { Scope }
import ./routes { Route }
import ./site { tab, PageState, Place }
import ./site_map { NodeId, SiteMap }
import ./wayfinder { Wayfinder }

const max_named_controls = 10

pub type Finding = trap(Loop) | wrong_return(Visit) | unconfirmed_loop(Loop)

// The confirmed findings come first.
pub fn find(map: SiteMap, scope: Scope) -> List<Finding> {
  closed = loops.find(map).filter(it => it.members.any(id => scope.has(map.place(id).state)))

  var found = List<Finding>()
  found.append(closed.filter(it => it.is_trap).map(it => Finding.trap(it)))
  found.append(wrong_returns(map, scope).map(it => Finding.wrong_return(it)))
  found.append(closed.filter(it => not it.is_trap).map(it => Finding.unconfirmed_loop(it)))
  found
}

// `ways` has the routes from the page loads.
pub fn describe(map: SiteMap, ways: Wayfinder, finding: Finding) -> Text {
  match finding {
    :trap(found) => describe_loop(map, ways, found)
    :wrong_return(visit) => describe_wrong_return(map, ways, visit)
    :unconfirmed_loop(found) => describe_loop(map, ways, found)
  }
}

fn line(kind: Str, place: Place, message: Str, route: Route) -> Text {
  "{kind} | {place.text()} | {message} | {route.text()}"
}

// A control on the same page state as the finding needs only its own name.
fn name_from(here: Place, place: Place) -> Text {
  if place.state == here.state { place.control } else { "({place.text()})" }
}

// ## Loops

fn describe_loop(map: SiteMap, ways: Wayfinder, found: Loop) -> Text {
  entrance = ways.nearest(found.members) else found.members[0]
  place = map.place(entrance)
  var route = ways.route_to(entrance)
  tab_around(map, edit route)

  var names = found.members.first_items(max_named_controls)
    .map(id => name_from(place, map.place(id)))
    .join(", ")
  if found.members.size > max_named_controls {
    names.add(" and {found.members.size - max_named_controls} more")
  }

  if found.is_trap {
    return line("trap", place, "no exit key leads out of {names}", route)
  }

  untried = found.members.sum(id => map.untried_keys(map.nodes[id]).size)
  doubt = if untried > 0 {
    untried.with_noun("move is untried", "moves are untried")
  } else {
    "its exit keys aren't declared"
  }

  line("loop", place, "nobody has got out of {names}, but {doubt}", route)
}

// Presses Tab until focus is back at a place where it has been, or Tab is untried.
fn tab_around(map: SiteMap, edit route: Route) {
  var visited = Set<NodeId>()
  while visited.add(route.end) {
    route.follow(map.nodes[route.end].links.find_where(link => link.key == tab) else return)
  }
}

// ## Dialogs

// The ways of closing a dialog that all go to the same wrong place are one finding.
fn wrong_returns(map: SiteMap, scope: Scope) -> List<Visit> {
  var seen = Set<(Place, PageState, Place)>(), found = List<Visit>()
  for visit in map.wrong_returns {
    Visit { opening, closing } = visit
    if scope.has(opening.from.state) and seen.add((opening.from, closing.from.state, closing.to)) {
      found.push(visit)
    }
  }

  found
}

fn describe_wrong_return(map: SiteMap, ways: Wayfinder, visit: Visit) -> Text {
  Visit { opening, closing } = visit
  var route = ways.route_to(map.id_of(opening.from)), finder = Wayfinder(map)
  route.follow(map.link_index(opening))
  if not finder.extend(
    edit route,
    map.id_of(closing.from),
    it => it.is_inside(opening.from.state),
  ) {
    panic("a visit is one unbroken run of moves")
  }

  route.follow(map.link_index(closing))
  message = "{closing.key} closes it and goes to {closing.to.control}, but it was opened from {opening.from.control}"
  line("return", closing.from, message, route)
}

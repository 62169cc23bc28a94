// Gathers a site's findings, and words each one for an auditor.
import ./dialogs { Visit }
import ./loops { Loop }
import ./order { Detour }
import ./protocol { Scope }
import ./reach { Missed }
import ./routes { Route }
import ./site { tab, Move, PageState, Place }
import ./site_map { SiteMap }
import ./stops { Stop }
import ./wayfinder { Wayfinder }
import ./ways { Ways }

const max_named_controls = 10

// Each of a wrong return's openings that's compared takes a search.
const max_compared_openings = 8

pub type Finding =
  | closed_loop(Loop)
  | missed(Missed)
  | wrong_return(List<Size>)  // These are positions in the map's `wrong_returns`.
  | jump(Move)
  | detour(Detour)

pub spec fn Finding.is_true_of(self, map: SiteMap) -> Bool {
  match self {
    :closed_loop(found) => found.is_true_of(map)
    :missed(missed) => missed.is_true_of(map)
    :wrong_return(_) | :jump(_) | :detour(_) => true
  }
}

spec fn has_every_missed(found: [Finding], map: SiteMap, scope: Scope) -> Bool {
  every place: Place {
    if scope.has(place.state) and reach.is_declared(map, place) and reach.is_missed(map, place) {
      any finding in found { finding is :missed(missed) and missed.place == place }
    }
  }
}

// Returns the findings that stop people first, and those that aren't confirmed last.
pub fn find(map: SiteMap, ways: Ways, scope: Scope) -> List<Finding> {
  claim every finding in result { finding.is_true_of(map) }

  // No missed control is left off the list.
  claim has_every_missed(result, map, scope)

  var found = List<Finding>()
  for item in loops.find(map) {
    finding = Finding.closed_loop(item)
    if finding.is_in(map, scope) { found.push(finding) }
  }

  all_missed = reach.find(map, ways)
  for at, item in all_missed {
    invariant every done in all_missed[..at] {
      if scope.has(done.place.state) { found.has(:missed(done)) }
    }

    if scope.has(item.place.state) { found.push(:missed(item)) }
  }

  prove has_every_missed(found, map, scope)
  spec so_far = found

  for item in wrong_returns(map, scope) { found.push(:wrong_return(item)) }

  var finder = Wayfinder(map)
  for state, declaration in map.declarations {
    if not scope.has(state) { continue }
    for item in order.find_jumps(map, state, declaration) { found.push(:jump(item)) }
    for item in order.find_detours(map, edit finder, state, declaration) {
      found.push(:detour(item))
    }
  }

  prove so_far.is_prefix_of(found)
  prove has_every_missed(found, map, scope)  // Later findings were only added to the end.
  found.sorted_by(finding => not finding.is_confirmed())
}

// Whether `find` lists it for this scope.
pub fn Finding.is_in(self, map: SiteMap, scope: Scope) -> Bool {
  match self {
    :closed_loop(found) => found.members.any(stop => scope.has(map.place(stop.node).state))
    :missed(missed) => scope.has(missed.place.state)
    :wrong_return(group) => scope.has(map.wrong_returns[group[0]].opening.from.state)
    :jump(move) => scope.has(move.from.state)
    :detour(detour) => scope.has(map.place(detour.from).state)
  }
}

pub fn Finding.is_confirmed(self) -> Bool {
  match self {
    :closed_loop(found) => found.is_trap
    :missed(missed) => missed.doubt is none
    :wrong_return(_) | :jump(_) | :detour(_) => true
  }
}

pub fn describe(map: SiteMap, ways: Ways, finding: Finding) -> Text {
  proved require ways.are_on(map) and finding.is_true_of(map)

  // **Traps.** A line says `trap` exactly when it's about a loop that no move leaves, and in which
  // every exit key was tried throughout. The place that it names is in that loop.
  claim result.starts_with("trap |")
    == (finding is :closed_loop(found)
      and found.is_closed_on(map)
      and found.is_tried_throughout(map))
  claim if finding is :closed_loop(found) {
    any stop in found.members {
      place = map.nodes[stop.node].place
      is_headed(result, "trap", place) or is_headed(result, "loop", place)
    }
  }

  // **Unreachable controls.** A line says `unreachable` exactly when it names a missed control, on
  // a page that has nothing left to try or declare.
  claim result.starts_with("unreachable |")
    == (finding is :missed(missed)
      and reach.is_missed(map, missed.place)
      and reach.is_explored(map, missed.place.state.page))
  claim if finding is :missed(missed) {
    is_headed(result, "unreachable", missed.place) or is_headed(result, "unreached", missed.place)
  }

  match finding {
    :closed_loop(found) => describe_loop(map, ways, found)
    :missed(missed) => describe_missed(ways, missed)
    :wrong_return(group) => describe_wrong_return(map, ways, easiest_visit(map, ways, group))
    :jump(move) => describe_jump(map, ways, move)
    :detour(detour) => describe_detour(map, ways, detour)
  }
}

spec fn is_headed(text: [u8], kind: [u8], place: Place) -> Bool {
  text.starts_with(kind + " | {place.state.page} {place.state.dialog} {place.control} | ".bytes)
}

spec fn ends_with_move(route: Route, map: SiteMap, move: Move) -> Bool {
  identical(route.map, map)
    and route.steps.last() is some(step)
    and map.nodes.get(step.from)?.place == move.from
    and step.key == move.key
    and map.nodes.get(step.to)?.place == move.to
}

fn line(kind: Str, place: Place, message: Str, route: Route) -> Text {
  claim is_headed(result, kind, place)
  claim result.ends_with(" | {route.text()}")

  "{kind} | {place.text()} | {message} | {route.text()}"
}

// A control on the same page state as the finding needs only its own name.
fn name_from(here: Place, place: Place) -> Text {
  if place.state == here.state { place.control } else { "({place.text()})" }
}

// ## Loops

fn describe_loop(map: SiteMap, ways: Ways, found: Loop) -> Text {
  proved require ways.are_on(map) and found.is_true_of(map)

  // **Steps.** They end inside the loop.
  claim before line(_, _, _, route) { identical(route.map, map) and ends_inside(route, found) }

  entrance = ways.nearest_stop(found.members) else found.members[0]
  place = map.place(entrance.node)
  var route = ways.route_to_stop(entrance)
  tab_around(edit route, entrance, proof_only(found))

  var ids = found.members.map(stop => stop.node)
  ids.dedup()
  var names =
    ids.first_items(max_named_controls).map(id => name_from(place, map.place(id))).join(", ")
  if ids.size > max_named_controls { names.add(" and {ids.size - max_named_controls} more") }

  if found.is_trap {
    return line("trap", place, "no exit key leads out of {names}", route)
  }

  untried = found.members.sum(stop => stop.untried_keys(map).size)
  doubt = if untried > 0 {
    untried.with_noun("move is untried", "moves are untried")
  } else {
    "its exit keys aren't declared"
  }

  line("loop", place, "nobody has got out of {names}, but {doubt}", route)
}

spec fn ends_inside(route: Route, found: Loop) -> Bool {
  any stop in found.members { stop.node == route.end }
}

// Presses Tab until focus is back at a stop where it has been, or it can't go on by Tab.
fn tab_around(edit route: Route, entrance: Stop, within: ProofOnly<Loop>) {
  proved require within.is_closed_on(route.map)
  proved require within.members.has(entrance) and entrance.node == route.end
  claim route.extends(old route) and ends_inside(route, within)

  map = route.map
  var at = entrance, visited = Set<Stop>()
  while visited.add(at) {
    invariant route.extends(old route) and within.members.has(at) and at.node == route.end

    edges = map.nodes[at.node].edges
    index =
      at.moves(map).first_where(it => edges[it].key == tab and route.can_follow(it)) else return
    route.follow(index)
    at = at.after(map, index)
  }
}

// ## Unreachable controls

// The route ends with the Tab that passes the control by, if it can go on by Tab.
fn describe_missed(ways: Ways, missed: Missed) -> Text {
  var route = ways.route_to(missed.near)
  route.press_tab()

  doubt = match missed.doubt {
    none => {
      message = "every exit key was tried on this page, and no move gets here"
      return line("unreachable", missed.place, message, route)
    }
    some(:untried_moves) => "untried moves"
    some(:undeclared_state) => "an undeclared state"
  }

  line("unreached", missed.place, "no move gets here yet, but this page has {doubt}", route)
}

// ## Dialogs

// The ways of closing a dialog that all go to the same wrong place are one finding.
fn wrong_returns(map: SiteMap, scope: Scope) -> List<List<Size>> {
  var groups = Map<(Place, PageState, Place), List<Size>>()
  for at, visit in map.wrong_returns {
    Visit { opening, closing } = visit
    if scope.has(opening.from.state) {
      groups.get_or_insert((opening.from, closing.from.state, closing.to), []).push(at)
    }
  }

  groups.values()
}

// Returns the visit that has the best steps, or the first if steps can't follow any.
fn easiest_visit(map: SiteMap, ways: Ways, group: [Size]) -> Visit {
  proved require ways.are_on(map)

  visits = group.map(at => map.wrong_returns[at])
  var finder = Wayfinder(map), ranked = List<(Bool, Int, Visit)>()
  for alike in visits.chunks_by(it => it.opening).first_items(max_compared_openings) {
    opening = alike[0].opening
    route = ways.route_through(map.edge_id(opening))
    closings = alike.map(it => map.edge_id(it.closing))
    costs = finder.costs_to_extend(route, closings, it => it.is_inside(opening.from.state))
    for i, visit in alike {
      if costs[i] is some(cost) { ranked.push((route.origin is :focus, cost, visit)) }
    }
  }

  ranked.min().map(it => it.2) else visits[0]
}

fn describe_wrong_return(map: SiteMap, ways: Ways, visit: Visit) -> Text {
  proved require ways.are_on(map)

  // **Steps.** They end with the move that closes the dialog.
  claim before line(_, _, _, route) { ends_with_move(route, map, visit.closing) }

  Visit { opening, closing } = visit
  last = map.edge_id(closing)
  var route = ways.route_through(map.edge_id(opening)), finder = Wayfinder(map)

  // A visit is one unbroken run, but steps may not be able to follow it through a dialog's body.
  if not finder.extend(edit route, last, it => it.is_inside(opening.from.state)) {
    route = wayfinder.focus_through(map, last)
  }

  message = "{closing.key} closes it and goes to {closing.to.control}, but it was opened from {opening.from.control}"
  line("return", closing.from, message, route)
}

// ## Reading order

fn describe_jump(map: SiteMap, ways: Ways, move: Move) -> Text {
  proved require ways.are_on(map)

  // **Steps.** They end with the jump itself.
  claim before line(_, _, _, route) { ends_with_move(route, map, move) }

  route = ways.route_through(map.edge_id(move))
  line("jump", move.from, "{move.key} goes against reading order, to {move.to.control}", route)
}

fn describe_detour(map: SiteMap, ways: Ways, detour: Detour) -> Text {
  proved require ways.are_on(map)

  place = map.place(detour.from)
  var finder = Wayfinder(map)
  way = finder.way_between(detour.from, detour.to) else panic("the same search found the detour")
  var route = ways.route_through(way[0])
  route.follow_way(way[1..])

  next = map.place(detour.to).control
  message = "{next} is read next, but the shortest known way is {detour.presses} presses"
  line("detour", place, message, route)
}

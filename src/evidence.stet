// Judges an earlier audit's finding by what has been declared and seen on this site ("here").
import ./dialogs { Visit }
import ./escapes
import ./findings { Finding }
import ./loops { Loop }
import ./order
import ./side_trips { SideTrips }
import ./site { browser, tab, KeyName, Name, PageState, Place }
import ./site_map { NodeId, SiteMap }
import ./stops { Stop }
import ./wayfinder { Wayfinder, Ways }

pub type Evidence {
  pub readonly here: read SiteMap,
  declared: Map<Place, Name?>,  // Each declared control, with the one that's read next.
  onward_keys: Set<(NodeId, KeyName)>,  // These went to another declared control, or the browser.
  returns: Set<(NodeId, KeyName, NodeId)>,  // These moves have closed a dialog back to its opener.
}

pub fn Evidence.new(here: SiteMap) -> Evidence {
  declared = declared_controls(here)
  Evidence { here, declared, onward_keys: onward_keys(here, declared), returns: returns(here) }
}

fn declared_controls(map: SiteMap) -> Map<Place, Name?> {
  var found = Map<Place, Name?>()
  for state, declaration in map.declarations {
    for at, control in declaration.controls {
      found[Place { state, control }] = declaration.controls.get(at + 1)
    }
  }

  found
}

fn onward_keys(map: SiteMap, declared: Map<Place, Name?>) -> Set<(NodeId, KeyName)> {
  var found = Set<(NodeId, KeyName)>()
  for from, node in map.nodes {
    for link in node.links {
      to = map.place(link.to)
      if link.to != from and (to == browser or declared.has(to)) { found.add((from, link.key)) }
    }
  }

  found
}

fn returns(map: SiteMap) -> Set<(NodeId, KeyName, NodeId)> {
  var found = Set<(NodeId, KeyName, NodeId)>()
  for from, node in map.nodes {
    for link in node.links {
      if link.tally.returns > 0 { found.add((from, link.key, link.to)) }
    }
  }

  found
}

// ## Gone

fn Evidence.is_removed(self, place: Place) -> Bool {
  not place.is_body()
    and @here.declarations.has(place.state)
    and not @declared.has(place)
    and @here.find(place) is none
}

// A loop that's wholly at a body is judged from its own stops, and any other from its controls.
fn starts_of(map: SiteMap, found: Loop) -> List<Stop> {
  controls = found.members.filter(stop => not map.place(stop.node).is_body())
  if controls.is_empty() { found.members } else { controls }
}

pub fn Evidence.is_gone(self, earlier: SiteMap, finding: Finding) -> Bool {
  match finding {
    :closed_loop(found) => starts_of(earlier, found).all(it => @is_removed(earlier.place(it.node)))
    :missed(missed) => @is_removed(missed.place)
    :wrong_return(group) => @is_removed(earlier.wrong_returns[group[0]].opening.from)
      or group.all(at => @is_removed(earlier.wrong_returns[at].closing.from))
    :jump(move) => @is_removed(move.from)
    :detour(detour) => @is_removed(earlier.place(detour.from))
  }
}

// ## Fixed

// Returns those of the positions in `open` whose findings are fixed. Each has to be one that isn't
// gone, and that matches none here. `ways` is for here.
pub fn Evidence.fixed_among(
  self,
  ways: Ways,
  earlier: SiteMap,
  before: [Finding],
  open: [Size],
) -> Set<Size> {
  var fixed = Set<Size>(), finder = Wayfinder(@here)
  escaped = @escaped_among(earlier, before, open)
  for at in open {
    is_fixed = match before[at] {
      :closed_loop(_) => escaped.has(at)
      :missed(missed) => @here.find(missed.place) is some(id) and ways.nearest([id]) is not none
      :wrong_return(group) => @left_to_try(earlier, group).is_empty()
      :jump(move) => @find_declared(move.from) is some(id) and @onward_keys.has((id, move.key))
      :detour(detour) => @has_short_way_on(edit finder, earlier.place(detour.from))
    }

    if is_fixed { fixed.add(at) }
  }

  fixed
}

fn Evidence.find_declared(self, place: Place) -> NodeId? {
  if @declared.has(place) { @here.find(place) } else { none }
}

// Returns those of a wrong return's visits whose closing may still be wrong.
pub fn Evidence.left_to_try(self, earlier: SiteMap, group: [Size]) -> List<Size> {
  group.filter(at => {
    visit = earlier.wrong_returns[at]
    not @is_removed(visit.closing.from) and not @has_returned(visit)
  })
}

fn Evidence.has_returned(self, visit: Visit) -> Bool {
  @here.find(visit.closing.from) is some(from)
    and @here.find(visit.opening.from) is some(opener)
    and @returns.has((from, visit.closing.key, opener))
}

fn Evidence.has_short_way_on(self, edit finder: Wayfinder, place: Place) -> Bool {
  from = @find_declared(place) else return false
  if not @here.nodes[from].has_tried(tab) { return false }
  control = @declared[place] else return true
  @here.find(Place { state: place.state, control }) is some(to)
    and finder.way_between(from, to) is some(way)
    and way.size <= order.max_presses
}

// ## Getting out of a loop

// The stops here from which chains have to get out, if the loop at this position is to be fixed.
data Attempt { at: Size, starts: List<Stop> }

// Returns the positions of the loops that have a way out from each of their starts.
fn Evidence.escaped_among(self, earlier: SiteMap, before: [Finding], open: [Size]) -> Set<Size> {
  stops_here = Map.of(stops.all(@here), stop => (stop.name(@here), stop))

  // A page may have thousands of loops, so those in the same states share one search.
  var groups = Map<List<PageState>, List<Attempt>>()
  for at in open {
    :closed_loop(found) = before[at] else continue
    names =
      starts_of(earlier, found).map(it => it.name(earlier)).filter(it => not @is_removed(it.place))
    if not names.all(name => stops_here.has(name)) { continue }
    states = escapes.outermost(Set.of(found.members.map(stop => earlier.place(stop.node).state)))
    groups.get_or_insert(states, [])
      .push(Attempt { at, starts: names.map(name => stops_here[name]) })
  }

  trips = SideTrips(@here)
  var escaped = Set<Size>()
  for states, attempts in groups {
    free = escapes.find(trips, Set.of(states), attempts.flat_map(it => it.starts))
    for attempt in attempts {
      if attempt.starts.all(stop => free.has(stop)) { escaped.add(attempt.at) }
    }
  }

  escaped
}

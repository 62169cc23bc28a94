// Tells which of an earlier audit's findings are fixed, by what has been seen on this site
// ("here").
import ./dialogs { Visit }
import ./escapes
import ./findings { Finding }
import ./order
import ./reach { is_declared }
import ./removals { has_gone, was_removed, Removals }
import ./site { browser, tab, KeyName, Name, Place }
import ./site_map { NodeId, SiteMap }
import ./wayfinder { Wayfinder }
import ./ways { Ways }

// ## What it means to be fixed

spec fn goes_onward(map: SiteMap, from: Int, key: KeyName) -> Bool {
  map.nodes.get(from) is some(node) and any edge in node.edges {
    to = map.nodes[edge.to].place
    edge.key == key and to != node.place and (to == browser or is_declared(map, to))
  }
}

spec fn is_return(map: SiteMap, from: Int, key: KeyName, to: Int) -> Bool {
  map.nodes.get(from) is some(node)
    and any edge in node.edges { edge.key == key and edge.to == to and edge.tally.returns > 0 }
}

spec fn was_returned(here: SiteMap, visit: Visit) -> Bool {
  any from in 0..here.nodes.size {
    here.nodes[from].place == visit.closing.from and any to in 0..here.nodes.size {
      here.nodes[to].place == visit.opening.from and is_return(here, from, visit.closing.key, to)
    }
  }
}

spec fn was_tabbed_from(here: SiteMap, place: Place) -> Bool {
  any node in here.nodes {
    node.place == place and any edge in node.edges { edge.key == "Tab" }
  }
}

// What has been seen here, if a finding is fixed. It leaves out the steps to a missed control and
// the length of a detour, which come from a search that's only tested.
pub spec fn was_seen_fixed(earlier: SiteMap, finding: Finding, here: SiteMap) -> Bool {
  match finding {
    :closed_loop(found) => escapes.was_escaped(earlier, found, here)
    :missed(missed) => any node in here.nodes { node.place == missed.place }
    :wrong_return(group) => every at in group {
      earlier.wrong_returns.get(at) is some(visit)
        and (was_removed(earlier, here, visit.closing.from) or was_returned(here, visit))
    }
    :jump(move) => is_declared(here, move.from) and any id in 0..here.nodes.size {
      here.nodes[id].place == move.from and goes_onward(here, id, move.key)
    }
    :detour(detour) => earlier.nodes.get(detour.from) is some(node)
      and is_declared(here, node.place)
      and was_tabbed_from(here, node.place)
  }
}

// The harm is to call something fixed because nobody has been back to it. With no moves here,
// nothing is, except perhaps a missed control that a page now loads at.
pub proof fn nothing_is_fixed_without_a_move(earlier: SiteMap, finding: Finding, here: SiteMap) {
  require every node in here.nodes { node.edges.is_empty() }
  require finding is not :missed(_), not has_gone(earlier, finding, here)
  claim not was_seen_fixed(earlier, finding, here)
}

// ## What has been seen

pub type Evidence {
  pub readonly earlier: read SiteMap,
  pub readonly here: read SiteMap,
  pub readonly removed: Removals,
  declared: Map<Place, Name?>,  // Each declared control, with the one that's read next.
  onward_keys: Set<(NodeId, KeyName)>,  // These went to another declared control, or the browser.
  returns: Set<(NodeId, KeyName, NodeId)>,  // These moves have closed a dialog back to its opener.
}
  claim identical(@removed.earlier, @earlier) and identical(@removed.here, @here)
  claim every place: Place { @declared.has(place) == is_declared(@here, place) }
  claim every (from, key) in @onward_keys { goes_onward(@here, from, key) }
  claim every (from, key, to) in @returns { is_return(@here, from, key, to) }

pub fn Evidence.new(earlier: SiteMap, here: SiteMap) -> Evidence {
  claim identical(result.earlier, earlier) and identical(result.here, here)

  declared = order.declared_controls(here)
  removed = Removals(earlier, here, declared)
  Evidence {
    earlier,
    here,
    removed,
    declared,
    onward_keys: onward_keys(here, declared),
    returns: returns(here),
  }
}

fn onward_keys(map: SiteMap, declared: Map<Place, Name?>) -> Set<(NodeId, KeyName)> {
  proved require every place: Place { declared.has(place) == is_declared(map, place) }
  claim every (from, key) in result { goes_onward(map, from, key) }

  var found = Set<(NodeId, KeyName)>()
  for from, node in map.nodes {
    for edge in node.edges {
      to = map.place(edge.to)
      if edge.to != from and (to == browser or declared.has(to)) { found.add((from, edge.key)) }
    }
  }

  found
}

fn returns(map: SiteMap) -> Set<(NodeId, KeyName, NodeId)> {
  claim every (from, key, to) in result { is_return(map, from, key, to) }

  var found = Set<(NodeId, KeyName, NodeId)>()
  for from, node in map.nodes {
    for edge in node.edges {
      if edge.tally.returns > 0 { found.add((from, edge.key, edge.to)) }
    }
  }

  found
}

// ## Fixed

// Takes the positions of findings that match none here, and returns those that are fixed, unless
// they're gone. `ways` is for here.
pub fn Evidence.fixed_among(self, ways: Ways, before: [Finding], unmatched: [Size]) -> Set<Size> {
  claim every at in result {
    at < before.size and was_seen_fixed(@earlier, before[at], @here)
  }

  var fixed = Set<Size>(), finder = Wayfinder(@here)
  escaped = escapes.find(@removed, before, unmatched)
  for at in unmatched {
    is_fixed = match before[at] {
      :closed_loop(_) => escaped.has(at)
      :missed(missed) => @here.find(missed.place) is some(id) and ways.nearest([id]) is not none
      :wrong_return(group) => @left_to_try(group).is_empty()
      :jump(move) => @find_declared(move.from) is some(id) and @onward_keys.has((id, move.key))
      :detour(detour) => @has_short_way_on(edit finder, @earlier.place(detour.from))
    }

    if is_fixed { fixed.add(at) }
  }

  fixed
}

fn Evidence.find_declared(self, place: Place) -> NodeId? {
  if @declared.has(place) { @here.find(place) } else { none }
}

// Returns those of a wrong return's visits whose closing may still be wrong.
pub fn Evidence.left_to_try(self, group: [Size]) -> List<Size> {
  group.filter(at => {
    visit = @earlier.wrong_returns[at]
    not @removed.has(visit.closing.from) and not @has_returned(visit)
  })
}

fn Evidence.has_returned(self, visit: Visit) -> Bool {
  claim if result { was_returned(@here, visit) }

  @here.find(visit.closing.from) is some(from)
    and @here.find(visit.opening.from) is some(opener)
    and @returns.has((from, visit.closing.key, opener))
}

fn Evidence.has_short_way_on(self, edit finder: Wayfinder, place: Place) -> Bool {
  claim if result { is_declared(@here, place) and was_tabbed_from(@here, place) }

  from = @find_declared(place) else return false
  if not @here.nodes[from].has_tried(tab) { return false }
  control = @declared[place] else return true
  @here.find(Place { state: place.state, control }) is some(to)
    and finder.way_between(from, to) is some(way)
    and way.size <= order.max_presses
}

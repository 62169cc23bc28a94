// A plain model of what a site's events come to. It's written from SPEC.md, README.md and NOTES.md,
// and shares no code with the server.
import ./drawing { Sent }
import ./sites {
  characters, control_of, declared_places, is_above, is_body, is_link, is_within, out, page_of,
  reloads, state_of, Site,
}

const tab: Text = "Tab"
const shift_tab: Text = "Shift+Tab"
const typed = "(typed,hidden)"

// ## Events

// Returns the event that this one is joined to, if it makes a move.
pub fn joined_to(events: [Sent], event: Sent) -> Sent? {
  before =
    try events.first_where(it => it.session == event.session and it.number == event.number - 1)
  if event.is_key() and before.place != out { before } else { none }
}

// Whether this event is at the last place on a page that its session had been to.
fn comes_back(events: [Sent], event: Sent) -> Bool {
  earlier = events.filter(it => it.session == event.session and it.number < event.number)
  earlier.filter(it => it.place != out).max_by(it => it.number)?.place == event.place
}

// Returns the events as if typing in a field hadn't happened and had used no numbers, with no other
// typed character named, and with FOCUS for each press that's the browser's or only comes back.
pub fn as_taken(site: Site, events: [Sent]) -> List<Sent> {
  var kept = List<Sent>(), typing = List<Sent>()
  for i, event in events {
    if events[..i].has(event) { continue }
    from = joined_to(events, event)?.place else out
    is_declared = site.exit_keys(from).has(event.action)
    is_typed =
      characters.has(event.action) and not (is_declared and event.auditor_on(site) == "ann")
    is_exit_key = is_declared and not is_typed
    if is_typed and from != out and from == event.place {
      typing.push(event)
      continue
    }

    is_focus = if from == out {
      event.is_key() and event.action is not "Tab" | "Shift+Tab" and comes_back(events, event)
    } else {
      not is_exit_key and (event.place == out or reloads.has(event.action))
    }

    action = if is_focus { "FOCUS" } else if is_typed { typed } else { event.action }
    number = event.number - typing.count(it => it.session == event.session)
    kept.push(Sent { ..event, number, action })
  }

  kept
}

// A place, and if it's a body, how focus came there: "load", a move, or else "focus".
pub data Position { place: Text, arrival: Text }

pub fn position(place: Str, arrival: Str) -> Position {
  Position { place, arrival: if is_body(place) { arrival } else { "" } }
}

pub fn position_after(events: [Sent], event: Sent) -> Position {
  if joined_to(events, event) is some(before) {
    if is_body(event.place) and event.place == before.place {
      return position_after(events, before)
    }

    return position(event.place, "{before.place} {event.action}")
  }

  position(event.place, if event.action == "LOAD" { "load" } else { "focus" })
}

// `drop` is the place and key of a move to a body from the same page, and is otherwise empty.
pub data Stop { place: Text, drop: Text }
pub Stop is Ordered

pub fn Position.stop(self) -> Stop {
  Stop { place: @place, drop: if page_of(@arrival) == page_of(@place) { @arrival } else { "" } }
}

// A dialog was opened by a key at `opener`, and closed by another, in one run of keys.
pub data Visit { opener: Text, opening_key: Text, inside: Text, from: Text, key: Text, to: Text }

// Returns none unless this event closes a dialog, and goes to the state that it was opened from.
fn visit_ended_by(events: [Sent], event: Sent) -> Visit? {
  last = try joined_to(events, event)
  if not is_above(last.place, event.place) { return none }

  var opening = last, before = try joined_to(events, last)
  while is_above(before.place, event.place) {
    opening = before
    before = try joined_to(events, before)
  }

  if state_of(before.place) != state_of(event.place) { return none }
  Visit {
    opener: before.place,
    opening_key: opening.action,
    inside: opening.place,
    from: last.place,
    key: event.action,
    to: event.place,
  }
}

// ## The map

pub data Model {
  site: Site,
  moves: Map<(Text, Text, Text), Int> = Map(),  // These are by start, key and end.
  leading_on: Set<(Text, Text, Text)> = Set(),  // The moves that weren't always a return.
  presses: Set<(Position, Text, Position)> = Set(),
  stops: Set<Stop> = Set(),
  hops: Set<(Stop, Text, Stop)> = Set(),  // The same presses, from stop to stop.
  loads: Set<Position> = Set(),
  landings: Set<Text> = Set(),  // Where a key press has ended that made no move.
  visits: Set<Visit> = Set(),
}

pub fn Model.new(site: Site, events: [Sent]) -> Model {
  var model = Model { site }
  for i, event in events {
    if events[..i].has(event) { continue }
    to = position_after(events, event)
    if event.place != out { model.stops.add(to.stop()) }
    if event.action == "LOAD" { model.loads.add(to) }
    before = joined_to(events, event) else {
      if event.is_key() { model.landings.add(event.place) }
      continue
    }

    move = (before.place, event.action, event.place)
    model.moves.increment(move)
    visit = visit_ended_by(events, event)
    if visit is some(it) { model.visits.add(it) }
    if visit?.opener != event.place { model.leading_on.add(move) }
    from = position_after(events, before)
    model.presses.add((from, event.action, to))
    model.hops.add((from.stop(), event.action, to.stop()))
  }

  model
}

pub fn Model.untried(self, stop: Stop) -> List<Text> {
  @site.exit_keys(stop.place).filter(key => not @hops.any(it => it.0 == stop and it.1 == key))
}

// Whether its exit keys are declared, and each has been pressed there.
pub fn Model.is_exhausted(self, stop: Stop) -> Bool {
  @site.declaration(stop.place) is not none and @untried(stop).is_empty()
}

pub fn one_if_typed(key: Str) -> Int {
  if key == typed { 1 } else { 0 }
}

// Returns the doubts and presses in the best way to each position, through the allowed places. A
// closing is a doubt, and so is a typed character, except in a detour.
pub fn Model.costs(
  self,
  starts: [Position],
  may_enter: fn(Str) -> Bool,
  is_detour: Bool = false,
) -> Map<Position, (Int, Int)> {
  var best = Map.of(starts, start => (start, (0, 0))), has_improved = true
  while has_improved {
    has_improved = false
    for (from, key, to) in @presses {
      is_allowed = is_body(to.place) or @leading_on.has((from.place, key, to.place))
      if not (is_allowed and may_enter(to.place)) { continue }

      (doubts, presses) = best.get(from) else continue
      closings = if is_above(from.place, to.place) { 1 } else { 0 }
      cost = (doubts + closings + if is_detour { 0 } else { one_if_typed(key) }, presses + 1)
      if best.get(to) is some(known) and known <= cost { continue }
      best[to] = cost
      has_improved = true
    }
  }

  best
}

// Returns the presses in the best of these ways that gets to a goal.
pub fn fewest_presses(ways: Map<Position, (Int, Int)>, is_goal: fn(Position) -> Bool) -> Int? {
  (try ways.entry_list().filter(it => is_goal(it.key)).map(it => it.value).min()).1
}

// ## Loops

// Whether anyone has left the dialog that this place is in, except by a link or by returning to the
// control that opened it.
fn Model.has_been_left(self, dialog: Str) -> Bool {
  @moves.any(((from, key, to), _) => {
    is_within(from, dialog)
      and not (is_within(to, dialog) or is_link(from, to))
      and (@leading_on.has((from, key, to)) or not @is_opener(to, dialog))
  })
}

// Whether a return to this place is known to be this dialog's, and not that of one below it.
fn Model.is_opener(self, place: Str, dialog: Str) -> Bool {
  openings = @moves.keys().filter(it => is_above(it.2, it.0))
  openings.all(it => it.0 != place or state_of(it.2) == state_of(dialog))
    or openings.all(it => state_of(it.2) != state_of(dialog) or not is_above(it.0, place))
}

pub fn Model.counts_for_loops(self, from: Str, key: Text, to: Str) -> Bool {
  if @site.exit_keys(from).has(key) { return true }
  not is_link(from, to) and (not is_above(to, from) or @has_been_left(to))
}

pub fn reachable(hops: [(Stop, Text, Stop)], start: Stop) -> Set<Stop> {
  var seen = Set.of([start]), size = 0
  while size < seen.size {
    size = seen.size
    for (from, _, to) in hops {
      if seen.has(from) { seen.add(to) }
    }
  }

  seen
}

fn Model.is_trap(self, members: [Stop]) -> Bool { members.all(it => @is_exhausted(it)) }

// Returns the members of each loop that nobody has left, in order, and the traps first.
pub fn Model.loops(self) -> List<List<Stop>> {
  hops = @hops.keys().filter(it => @counts_for_loops(it.0.place, it.1, it.2.place))
  onward = Map.of(hops, it => (it.0, reachable(hops, it.0)))
  closed = onward.filter_map((stop, reached) => {
    is_closed = reached.all(it => onward.get(it) is some(back) and back.has(stop))
    if is_closed { reached.keys().sorted() } else { none }
  })

  Set.of(closed).keys().sorted().sorted_by(members => not @is_trap(members))
}

// Returns a loop's kind and message, as seen from one of its places.
pub fn Model.describe_loop(self, members: [Stop], here: Str) -> (Text, Text) {
  places = Set.of(members.map(it => it.place)).keys()
  var names = places.first_items(10)
    .map(it => if state_of(it) == state_of(here) { copy control_of(it) } else { "({it})" })
    .join(", ")
  if places.size > 10 { names.add(" and {places.size - 10} more") }

  if @is_trap(members) { return ("trap", "no exit key leads out of {names}") }
  doubt = match members.sum(it => @untried(it).size) {
    0 => "its exit keys aren't declared"
    1 => "1 move is untried"
    count => "{count} moves are untried"
  }

  ("loop", "nobody has got out of {names}, but {doubt}")
}

// ## Missed controls

// Returns these places, and those that keys lead on to.
pub fn Model.led_to(self, starts: [Text]) -> Set<Text> {
  var seen = Set.of(starts), size = 0
  while size < seen.size {
    size = seen.size
    seen.extend(@leading_on.keys().filter(it => seen.has(it.0)).map(it => it.2))
  }

  seen
}

pub fn Model.loaded(self) -> List<Text> { @loads.map(it => it.place) }

// Returns the controls that the keyboard reaches, and each stop at a body that a load, a landing or
// a move from a reached place arrives at.
fn Model.reached_stops(self) -> List<Stop> {
  starts = @loaded() + @landings.keys()
  reached = @led_to(starts)
  @stops.keys().filter(stop => {
    if not is_body(stop.place) { return reached.has(stop.place) }
    (stop.drop == "" and starts.has(stop.place))
      or @hops.any(it => it.2 == stop and it.0.place != stop.place and reached.has(it.0.place))
  })
}

// Returns the kind and the message of a missed control on this page.
fn Model.describe_missed(self, page: Str) -> (Text, Text) {
  reached = @reached_stops().filter(it => page_of(it.place) == page)
  if reached.any(it => not @untried(it).is_empty()) {
    ("unreached", "no move gets here yet, but this page has untried moves")
  } else if reached.any(it => @site.declaration(it.place) is none) {
    ("unreached", "no move gets here yet, but this page has an undeclared state")
  } else {
    ("unreachable", "every exit key was tried on this page, and no move gets here")
  }
}

// Returns the kind, the place and the message of each of a declaration's missed controls.
pub fn Model.missed(self, declaration: Str) -> List<(Text, Text, Text)> {
  reached = @led_to(@loaded() + @landings.keys())
  (kind, message) = @describe_missed(page_of(declaration))
  declared_places(declaration)
    .filter(place => @led_to(@loaded()).any(it => state_of(it) == state_of(place)))
    .filter(place => not reached.has(place))
    .map(place => (kind, place, message))
}

// ## Wrong returns

pub fn Model.wrong_returns(self) -> List<Visit> {
  @visits.keys().filter(it => {
    it.to != it.opener and not it.opening_key.ends_with("Tab") and not it.key.ends_with("Tab")
  })
}

pub fn Visit.message(self) -> Text {
  "{@key} closes it and goes to {control_of(@to)}, but it was opened from {control_of(@opener)}"
}

// The visits that share this are one finding.
pub fn Visit.fault(self) -> (Text, Text, Text) { (@opener, state_of(@from), @to) }

// ## Reading order

// Returns where each of a declaration's jumps starts, and its message.
pub fn Model.jumps(self, declaration: Str) -> List<(Text, Text)> {
  places = declared_places(declaration)
  is_dialog = declaration.words().get(1) != "-"
  var found = List<(Text, Text)>()
  for i, earlier in places {
    for later in places[i + 1..] {
      if is_dialog and i == 0 and later == places.last() { continue }
      for (from, key, to) in [(later, tab, earlier), (earlier, shift_tab, later)] {
        if @moves.has((from, key, to)) {
          found.push((from, "{key} goes against reading order, to {control_of(to)}"))
        }
      }
    }
  }

  found
}

// Returns where each of a declaration's detours starts, and its message.
pub fn Model.detours(self, declaration: Str) -> List<(Text, Text)> {
  words = declaration.words().list()
  state = "{words[0]} {words[1]} "
  var found = List<(Text, Text)>()
  for i in 4..words.size {
    from = "{state}{words[i - 1]}"
    starts = @presses.map(it => it.0).filter(it => it.place == from)
    ways = @costs(starts, place => place.starts_with(state), is_detour: true)
    presses = fewest_presses(ways, at => at.place == "{state}{words[i]}") else continue
    if presses > 5 and @moves.any((move, _) => move.0 == from and move.1 == "Tab") {
      found.push((from, "{words[i]} is read next, but the shortest known way is {presses} presses"))
    }
  }

  found
}

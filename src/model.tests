// Sends random sessions, with gaps and repeats, and checks the printed reports against a plain
// model. The model is written from SPEC.md and NOTES.md, and knows places only by their text.
import random
import ./audits { Audit }
import ./site { Name }

const keys: List<Text> = ["Tab", "Shift+Tab", "Escape", "Enter"]
const characters: List<Text> = ["q", "Shift+%7C"]
const reloads: List<Text> = ["F5", "Ctrl+F5", "Ctrl+r", "Meta+r"]
const typed = "(typed,hidden)"
const out = "- - -"

// A page loads at one of the first `entrances` places. Tab often goes `stride` places on, and other
// keys often stay put. With `returns`, closing a dialog nearly always goes back to its opener. With
// `has_guest`, the second session is that of another auditor, who has declared nothing.
data Site {
  places: List<Text>,
  declarations: List<Text>,
  stride: Size,
  entrances: Size = 1,
  returns: Bool = false,
  keys: List<Text> = keys,
  has_guest: Bool = false,
}

const small_site: Site = Site {
  places: ["/ - a", "/ - b", "/ - c", "/ - d", "/ m x", "/ m y", "/ m/n z", out],
  declarations: ["/ - - a b c d", "/ m Escape x y", "/ m/n Escape,Enter z"],
  stride: 0,
}

// Focus can drop to the body in each state, and the page is long enough for a detour.
const dropping_site: Site = Site {
  places: [
    "/ - body",
    "/ - a",
    "/ - b",
    "/ - c",
    "/ - d",
    "/ - e",
    "/ - f",
    "/ - g",
    "/ m body",
    "/ m x",
    "/ m/n body",
    "/ m/n z",
    out,
  ],
  declarations: ["/ - - body g a f", "/ m Escape x body", "/ m/n Escape,Enter z"],
  stride: 1,
}

// It's small enough that every key is often tried at every stop.
const editor_site: Site = Site {
  places: ["/ - body", "/ - a", "/ - b"],
  declarations: ["/ - Escape a b ghost"],
  stride: 1,
}

// It has two pages, two dialogs side by side, a state that isn't declared, and a control that's
// never seen. One page loads with a dialog open.
const wide_site: Site = Site {
  places: ["/ - a", "/p m x", "/ - body", "/ m x", "/ m y", "/ m z", "/ mn x", "/p - a", out],
  declarations: ["/ - - ghost a body", "/ m Tab,Escape x y z", "/p - - a ghost", "/p m Enter x"],
  stride: 0,
  entrances: 3,
}

// Its dialogs have several openers, and any key may be a link.
const helpful_site: Site = Site {
  places: ["/ - a", "/ - b", "/ - c", "/ m x", "/ m/n z", "/ help x", "/p - a"],
  declarations: ["/ - - a b c", "/ m - x", "/ m/n Escape z", "/ help Enter x"],
  stride: 0,
  entrances: 3,
  returns: true,
}

// Characters are pressed too, and each is an exit key in one state.
const typing_site: Site = Site {
  places: ["/ - a", "/ - b", "/ - body", "/ m x", "/ m body", "/p - a", out],
  declarations: ["/ - - a b ghost", "/ m q x", "/p - Shift+%7C a"],
  stride: 0,
  entrances: 3,
  keys: keys + characters,
}

const guest_site: Site = Site { ..typing_site, has_guest: true }

// It's reloaded too, by two keys that are each an exit key in one state.
const reloading_site: Site = Site {
  places: ["/ - a", "/ - b", "/ - body", "/ m x", "/p - a", out],
  declarations: ["/ - - a b ghost", "/ m F5 x", "/p - Meta+r a"],
  stride: 0,
  entrances: 3,
  keys: keys + ["F5", "Meta+r"],
}

fn is_body(place: Str) -> Bool { place.ends_with(" body") }

fn page_of(place: Str) -> Str { place.cut(' ').0 }

fn state_of(place: Str) -> Str { place.cut_last(' ').0 }

fn control_of(place: Str) -> Str { place.cut_last(' ').1 else panic("it's a place") }

// Whether `inner` is in a dialog that's open on top of the state that `outer` is in.
fn is_above(inner: Str, outer: Str) -> Bool {
  if page_of(inner) != page_of(outer) or state_of(inner).ends_with(" -") { return false }
  state_of(outer).ends_with(" -") or inner.starts_with("{state_of(outer)}/")
}

// Whether a place is in the state that `dialog` is in, or in a dialog on top of that.
fn is_within(place: Str, dialog: Str) -> Bool {
  state_of(place) == state_of(dialog) or is_above(place, dialog)
}

fn is_link(from: Str, to: Str) -> Bool { to != out and page_of(to) != page_of(from) }

// Returns the words of the declaration of a place's state.
fn Site.declaration(self, place: Str) -> List<Str>? {
  (try @declarations.first_where(it => it.starts_with("{state_of(place)} "))).words().list()
}

fn Site.exit_keys(self, place: Str) -> List<Text> {
  declared = @declaration(place).map(words => words[2]) else "-"
  @keys.filter(key => key.ends_with("Tab") or declared.split(',').has(key))
}

// Returns a declaration's places, in reading order.
fn declared_places(declaration: Str) -> List<Text> {
  words = declaration.words().list()
  words[3..].map(control => "{words[0]} {words[1]} {control}")
}

// `action` is LOAD, FOCUS or a key.
data Sent { session: Int, number: Int, action: Text, place: Text }

fn Sent.is_key(self) -> Bool { @action != "LOAD" and @action != "FOCUS" }

fn Sent.line(self) -> Text {
  if @is_key() {
    "KEY s{@session} {@number} {@action} {@place}"
  } else {
    "{@action} s{@session} {@number} {@place}"
  }
}

fn Site.auditor_of(self, event: Sent) -> Str {
  if @has_guest and event.session == 1 { "guest" } else { "ann" }
}

// Makes up a site, and two sessions on it whose events are mixed, and now and then lost or
// repeated.
fn random_events(site: Site, seed: Int) -> List<Sent> {
  places = site.places
  var rng = random.new(u64(seed))
  targets = List.filled_by(places.size * site.keys.size, i => {
    stride = if site.keys[i % site.keys.size] == "Tab" { site.stride } else { 0 }
    if rng.below(2) == 0 {
      (i / site.keys.size + stride) % places.size
    } else {
      rng.below(places.size)
    }
  })

  var events = List<Sent>(), at = [0, 0], numbers = [0, 0]
  var last_in_state = Map<(Int, Text), Int>()
  for _ in 0..rng.below(120) {
    session = rng.below(2)
    numbers[session] += 1
    key = rng.below(site.keys.size)
    var action = site.keys[key]
    if numbers[session] == 1 or rng.below(12) == 0 {
      action = if rng.below(2) == 0 { "LOAD" } else { "FOCUS" }
      choices = if action == "LOAD" { site.entrances } else { places.size }
      at[session] = if choices == 1 { 0 } else { rng.below(choices) }
    } else if is_body(places[at[session]]) and rng.below(2) == 0 {
      at[session] = rng.below(places.size)  // The browser goes on from wherever it had been.
    } else {
      target = targets[at[session] * site.keys.size + key]
      returns = site.returns and is_above(places[at[session]], places[target]) and rng.below(20) > 0
      opener = last_in_state.get((session, copy state_of(places[target]))) else target
      at[session] = if returns { opener } else { target }
    }

    last_in_state[(session, copy state_of(places[at[session]]))] = at[session]
    if rng.below(20) == 0 { continue }
    events.push(Sent { session, number: numbers[session], action, place: places[at[session]] })
    if rng.below(20) == 0 { events.push(events[rng.below(events.size)]) }
  }

  events
}

// Returns the event that this one is joined to, if it makes a move.
fn joined_to(events: [Sent], event: Sent) -> Sent? {
  before =
    try events.first_where(it => it.session == event.session and it.number == event.number - 1)
  if event.is_key() and before.place != out { before } else { none }
}

// Whether this event is at the last place on a page that its session had been to.
fn comes_back(events: [Sent], event: Sent) -> Bool {
  earlier = events.filter(it => it.session == event.session and it.number < event.number)
  earlier.filter(it => it.place != out).max_by(it => it.number)?.place == event.place
}

// Returns the events as if typing in a field hadn't happened and had used no numbers, with no other
// typed character named, and with FOCUS for each press that's the browser's or only comes back.
fn as_taken(site: Site, events: [Sent]) -> List<Sent> {
  var kept = List<Sent>(), typing = List<Sent>()
  for i, event in events {
    if events[..i].has(event) { continue }
    from = joined_to(events, event)?.place else out
    is_declared = site.exit_keys(from).has(event.action)
    is_typed =
      characters.has(event.action) and not (is_declared and site.auditor_of(event) == "ann")
    is_exit_key = is_declared and not is_typed
    if is_typed and from != out and from == event.place {
      typing.push(event)
      continue
    }

    is_focus = if from == out {
      event.is_key() and event.action is not "Tab" | "Shift+Tab" and comes_back(events, event)
    } else {
      not is_exit_key and (event.place == out or reloads.has(event.action))
    }

    action = if is_focus { "FOCUS" } else if is_typed { typed } else { event.action }
    number = event.number - typing.count(it => it.session == event.session)
    kept.push(Sent { ..event, number, action })
  }

  kept
}

// A place, and if it's a body, how focus came there: "load", a move, or else "focus".
data Position { place: Text, arrival: Text }

fn position(place: Str, arrival: Str) -> Position {
  Position { place, arrival: if is_body(place) { arrival } else { "" } }
}

fn position_after(events: [Sent], event: Sent) -> Position {
  if joined_to(events, event) is some(before) {
    if is_body(event.place) and event.place == before.place {
      return position_after(events, before)
    }

    return position(event.place, "{before.place} {event.action}")
  }

  position(event.place, if event.action == "LOAD" { "load" } else { "focus" })
}

// `drop` is the place and key of a move to a body from the same page, and is otherwise empty.
data Stop { place: Text, drop: Text }
Stop is Ordered

fn Position.stop(self) -> Stop {
  Stop { place: @place, drop: if page_of(@arrival) == page_of(@place) { @arrival } else { "" } }
}

// A dialog was opened by a key at `opener`, and closed by another, in one run of keys.
data Visit { opener: Text, opening_key: Text, inside: Text, from: Text, key: Text, to: Text }

// Returns none unless this event closes a dialog, and goes to the state that it was opened from.
fn visit_ended_by(events: [Sent], event: Sent) -> Visit? {
  last = try joined_to(events, event)
  if not is_above(last.place, event.place) { return none }

  var opening = last, before = try joined_to(events, last)
  while is_above(before.place, event.place) {
    opening = before
    before = try joined_to(events, before)
  }

  if state_of(before.place) != state_of(event.place) { return none }
  Visit {
    opener: before.place,
    opening_key: opening.action,
    inside: opening.place,
    from: last.place,
    key: event.action,
    to: event.place,
  }
}

type Model {
  site: Site,
  moves: Map<(Text, Text, Text), Int> = Map(),  // These are by start, key and end.
  leading_on: Set<(Text, Text, Text)> = Set(),  // The moves that weren't always a return.
  presses: Set<(Position, Text, Position)> = Set(),
  stops: Set<Stop> = Set(),
  hops: Set<(Stop, Text, Stop)> = Set(),  // The same presses, from stop to stop.
  loads: Set<Position> = Set(),
  landings: Set<Text> = Set(),  // Where a key press has ended that made no move.
  visits: Set<Visit> = Set(),
}

fn Model.new(site: Site, events: [Sent]) -> Model {
  var model = Model { site }
  for i, event in events {
    if events[..i].has(event) { continue }
    to = position_after(events, event)
    if event.place != out { model.stops.add(to.stop()) }
    if event.action == "LOAD" { model.loads.add(to) }
    before = joined_to(events, event) else {
      if event.is_key() { model.landings.add(event.place) }
      continue
    }

    move = (before.place, event.action, event.place)
    model.moves.increment(move)
    visit = visit_ended_by(events, event)
    if visit is some(it) { model.visits.add(it) }
    if visit?.opener != event.place { model.leading_on.add(move) }
    from = position_after(events, before)
    model.presses.add((from, event.action, to))
    model.hops.add((from.stop(), event.action, to.stop()))
  }

  model
}

// Whether anyone has left the dialog that this place is in, except by a link or by returning to the
// control that opened it.
fn Model.has_been_left(self, dialog: Str) -> Bool {
  @moves.any(((from, key, to), _) => {
    is_within(from, dialog)
      and not (is_within(to, dialog) or is_link(from, to))
      and (@leading_on.has((from, key, to)) or not @is_opener(to, dialog))
  })
}

// Whether a return to this place is known to be this dialog's, and not that of one below it.
fn Model.is_opener(self, place: Str, dialog: Str) -> Bool {
  openings = @moves.keys().filter(it => is_above(it.2, it.0))
  openings.all(it => it.0 != place or state_of(it.2) == state_of(dialog))
    or openings.all(it => state_of(it.2) != state_of(dialog) or not is_above(it.0, place))
}

fn Model.counts_for_loops(self, from: Str, key: Text, to: Str) -> Bool {
  if @site.exit_keys(from).has(key) { return true }
  not is_link(from, to) and (not is_above(to, from) or @has_been_left(to))
}

fn reachable(hops: [(Stop, Text, Stop)], start: Stop) -> Set<Stop> {
  var seen = Set.of([start]), size = 0
  while size < seen.size {
    size = seen.size
    for (from, _, to) in hops {
      if seen.has(from) { seen.add(to) }
    }
  }

  seen
}

fn Model.untried(self, stop: Stop) -> List<Text> {
  @site.exit_keys(stop.place).filter(key => not @hops.any(it => it.0 == stop and it.1 == key))
}

// Whether its exit keys are declared, and each has been pressed there.
fn Model.is_exhausted(self, stop: Stop) -> Bool {
  @site.declaration(stop.place) is not none and @untried(stop).is_empty()
}

fn Model.is_trap(self, members: [Stop]) -> Bool { members.all(it => @is_exhausted(it)) }

// Returns each key that's pressed in directions such as "load / - a then Tab*2 Enter".
fn keys_in(directions: Str) -> List<Text> {
  words = directions.words().list()
  words[min(5, words.size)..].flat_map(word => {
    (key, times) = word.cut('*')
    List.filled((times else "1").to_int() else panic("it's a count"), copy key)
  })
}

fn start_of(directions: Str) -> Position {
  words = directions.words().list()
  position(words[1..4].join(" "), words[0])
}

// Returns where these keys can end, by presses that someone made from the same position.
fn Model.press(self, starts: [Position], pressed: [Text]) -> List<Position> {
  var at = Set.of(starts)
  for key in pressed {
    at = Set.of(@presses.keys().filter(it => at.has(it.0) and it.1 == key).map(it => it.2))
  }

  at.keys()
}

// Follows directions, and returns where they can end.
fn Model.replay(self, directions: Str) -> Set<Stop> {
  start = start_of(directions)
  expect directions.starts_with("focus ") or @loads.has(start)
  Set.of(@press([start], keys_in(directions)).map(it => it.stop()))
}

// Returns how directions can be at this place after their first `count` keys.
fn Model.passing(self, directions: Str, count: Int, place: Str) -> List<Position> {
  pressed = keys_in(directions)
  if not (0 <= count <= pressed.size) { return [] }
  @press([start_of(directions)], pressed[..count]).filter(it => it.place == place)
}

fn one_if_typed(key: Str) -> Int {
  if key == typed { 1 } else { 0 }
}

// Returns the doubts and presses in the best way to each position, through the allowed places. A
// closing is a doubt, and so is a typed character, except in a detour.
fn Model.costs(
  self,
  starts: [Position],
  may_enter: fn(Str) -> Bool,
  is_detour: Bool = false,
) -> Map<Position, (Int, Int)> {
  var best = Map.of(starts, start => (start, (0, 0))), has_improved = true
  while has_improved {
    has_improved = false
    for (from, key, to) in @presses {
      is_allowed = is_body(to.place) or @leading_on.has((from.place, key, to.place))
      if not (is_allowed and may_enter(to.place)) { continue }

      (doubts, presses) = best.get(from) else continue
      closings = if is_above(from.place, to.place) { 1 } else { 0 }
      cost = (doubts + closings + if is_detour { 0 } else { one_if_typed(key) }, presses + 1)
      if best.get(to) is some(known) and known <= cost { continue }
      best[to] = cost
      has_improved = true
    }
  }

  best
}

// Returns the presses in the best of these ways that gets to a goal.
fn fewest_presses(ways: Map<Position, (Int, Int)>, is_goal: fn(Position) -> Bool) -> Int? {
  (try ways.entry_list().filter(it => is_goal(it.key)).map(it => it.value).min()).1
}

// Returns the members of each loop that nobody has left, in order, and the traps first.
fn Model.loops(self) -> List<List<Stop>> {
  hops = @hops.keys().filter(it => @counts_for_loops(it.0.place, it.1, it.2.place))
  onward = Map.of(hops, it => (it.0, reachable(hops, it.0)))
  closed = onward.filter_map((stop, reached) => {
    is_closed = reached.all(it => onward.get(it) is some(back) and back.has(stop))
    if is_closed { reached.keys().sorted() } else { none }
  })

  Set.of(closed).keys().sorted().sorted_by(members => not @is_trap(members))
}

// Returns a loop's kind and message, as seen from one of its places.
fn Model.describe_loop(self, members: [Stop], here: Str) -> (Text, Text) {
  places = Set.of(members.map(it => it.place)).keys()
  var names = places.first_items(10)
    .map(it => if state_of(it) == state_of(here) { copy control_of(it) } else { "({it})" })
    .join(", ")
  if places.size > 10 { names.add(" and {places.size - 10} more") }

  if @is_trap(members) { return ("trap", "no exit key leads out of {names}") }
  doubt = match members.sum(it => @untried(it).size) {
    0 => "its exit keys aren't declared"
    1 => "1 move is untried"
    count => "{count} moves are untried"
  }

  ("loop", "nobody has got out of {names}, but {doubt}")
}

// Returns these places, and those that keys lead on to.
fn Model.led_to(self, starts: [Text]) -> Set<Text> {
  var seen = Set.of(starts), size = 0
  while size < seen.size {
    size = seen.size
    seen.extend(@leading_on.keys().filter(it => seen.has(it.0)).map(it => it.2))
  }

  seen
}

fn Model.loaded(self) -> List<Text> { @loads.map(it => it.place) }

// Returns the controls that the keyboard reaches, and each stop at a body that a load, a landing or
// a move from a reached place arrives at.
fn Model.reached_stops(self) -> List<Stop> {
  starts = @loaded() + @landings.keys()
  reached = @led_to(starts)
  @stops.keys().filter(stop => {
    if not is_body(stop.place) { return reached.has(stop.place) }
    (stop.drop == "" and starts.has(stop.place))
      or @hops.any(it => it.2 == stop and it.0.place != stop.place and reached.has(it.0.place))
  })
}

// Returns the kind and the message of a missed control on this page.
fn Model.describe_missed(self, page: Str) -> (Text, Text) {
  reached = @reached_stops().filter(it => page_of(it.place) == page)
  if reached.any(it => not @untried(it).is_empty()) {
    ("unreached", "no move gets here yet, but this page has untried moves")
  } else if reached.any(it => @site.declaration(it.place) is none) {
    ("unreached", "no move gets here yet, but this page has an undeclared state")
  } else {
    ("unreachable", "every exit key was tried on this page, and no move gets here")
  }
}

// Returns the kind, the place and the message of each of a declaration's missed controls.
fn Model.missed(self, declaration: Str) -> List<(Text, Text, Text)> {
  reached = @led_to(@loaded() + @landings.keys())
  (kind, message) = @describe_missed(page_of(declaration))
  declared_places(declaration)
    .filter(place => @led_to(@loaded()).any(it => state_of(it) == state_of(place)))
    .filter(place => not reached.has(place))
    .map(place => (kind, place, message))
}

// Returns where each of a declaration's jumps starts, and its message.
fn Model.jumps(self, declaration: Str) -> List<(Text, Text)> {
  places = declared_places(declaration)
  is_dialog = declaration.words().get(1) != "-"
  var found = List<(Text, Text)>()
  for i, earlier in places {
    for later in places[i + 1..] {
      if is_dialog and i == 0 and later == places.last() { continue }
      for (from, key, to) in [(later, keys[0], earlier), (earlier, keys[1], later)] {
        if @moves.has((from, key, to)) {
          found.push((from, "{key} goes against reading order, to {control_of(to)}"))
        }
      }
    }
  }

  found
}

fn Model.wrong_returns(self) -> List<Visit> {
  @visits.keys().filter(it => {
    it.to != it.opener and not it.opening_key.ends_with("Tab") and not it.key.ends_with("Tab")
  })
}

fn Visit.message(self) -> Text {
  "{@key} closes it and goes to {control_of(@to)}, but it was opened from {control_of(@opener)}"
}

// The visits that share this are one finding.
fn Visit.fault(self) -> (Text, Text, Text) { (@opener, state_of(@from), @to) }

// Returns where each of a declaration's detours starts, and its message.
fn Model.detours(self, declaration: Str) -> List<(Text, Text)> {
  words = declaration.words().list()
  state = "{words[0]} {words[1]} "
  var found = List<(Text, Text)>()
  for i in 4..words.size {
    from = "{state}{words[i - 1]}"
    starts = @presses.map(it => it.0).filter(it => it.place == from)
    ways = @costs(starts, place => place.starts_with(state), is_detour: true)
    presses = fewest_presses(ways, at => at.place == "{state}{words[i]}") else continue
    if presses > 5 and @moves.any((move, _) => move.0 == from and move.1 == "Tab") {
      found.push((from, "{words[i]} is read next, but the shortest known way is {presses} presses"))
    }
  }

  found
}

// An audit of some events, beside the model of them.
type Survey {
  audit: Audit,
  events: List<Sent>,  // These are as the model takes them.
  model: Model,
  rows: List<List<Text>>,  // The columns of each line of FINDINGS, for the whole site.
}

fn Survey.new(site: Site, sent: [Sent]) -> Survey {
  var audit = Audit()
  for declaration in site.declarations { audit.declare(declaration) }
  for event in sent { audit.send(event.line(), site.auditor_of(event)) }
  rows = audit.rows("FINDINGS -")
  events = as_taken(site, sent)
  model = Model(site, events)
  Survey { audit, events, model, rows }
}

fn Survey.of_kinds(self, kinds: [Str]) -> List<List<Text>> {
  @rows.filter(row => kinds.has(row[0]))
}

// Returns the members of the loop that a line is about, or none for any other line.
fn Survey.loop_in(self, row: [Text]) -> List<Stop>? {
  @model.loops()[try @of_kinds(["trap", "loop"]).find_where(it => it == row)]
}

// Returns the visits of the wrong return that a line is about.
fn Survey.visits_in(self, row: [Text]) -> List<Visit> {
  visits = @model.wrong_returns()
  shown = visits.first_where(it => it.from == row[1] and it.message() == row[2])
    else panic("it's a return's line")
  visits.filter(it => it.fault() == shown.fault())
}

// A loop is on each page that it passes through.
fn Survey.is_on_page(self, row: [Text], page: Str) -> Bool {
  members = @loop_in(row) else return page_of(row[1]) == page
  members.any(it => page_of(it.place) == page)
}

fn check_map(audit: Audit, model: Model) {
  var listed = Map<(Text, Text, Text), Int>()
  for state in Set.of(model.site.places.filter(it => it != out).map(it => copy state_of(it))) {
    for row in audit.rows("MAP {state}") {
      listed[("{state} {row[0]}", row[1], row[2])] =
        row[3].cut(' ').0.to_int() else panic("it's a count")
    }
  }

  expect listed == model.moves
}

fn check_untried(audit: Audit, model: Model) {
  in_loops = model.loops().flat_map(it => it)
  stops = model.stops.keys()
    .filter(it => not model.untried(it).is_empty())
    .sorted()
    .sorted_by(it => not in_loops.has(it))
  rows = audit.rows("UNTRIED -")
  expect rows.map(it => (it[0], it[1])) == stops.map(it => (it.place, model.untried(it).join(" ")))

  ways = model.costs(model.loads.keys(), _ => true)
  for i, stop in stops {
    directions = rows[i][2]
    expect model.replay(directions).has(stop)
    if fewest_presses(ways, at => at.stop() == stop) is some(presses) {
      expect directions.starts_with("load") and keys_in(directions).size == presses
    } else if stop.drop == "" {
      expect directions == "focus {stop.place}"
    }

    if stop.drop != "" {
      expect model.ends_between(directions, 1, stop.drop.cut_last(' ').0, stop.place)
    }
  }
}

// Returns the stops that some session reached by keys alone, since a page load.
fn walked_to(events: [Sent]) -> Set<Stop> {
  var walked = List<Sent>()
  for event in events {
    follows = walked.any(it => it.session == event.session and it.number == event.number - 1)
    if event.action == "LOAD" or (follows and event.is_key()) { walked.push(event) }
  }

  Set.of(walked.map(it => position_after(events, it).stop()))
}

// Each finding is listed once, and nothing else is.
fn check_listed(survey: Survey) {
  model = survey.model
  declarations = model.site.declarations
  expect survey.of_kinds(["unreachable", "unreached"]).map(it => (it[0], it[1], it[2])).sorted()
    == declarations.flat_map(it => model.missed(it)).sorted()
  expect survey.of_kinds(["jump"]).map(it => (it[1], it[2])).sorted()
    == declarations.flat_map(it => model.jumps(it)).sorted()
  expect survey.of_kinds(["detour"]).map(it => (it[1], it[2]))
    == declarations.flat_map(it => model.detours(it))

  loop_rows = survey.of_kinds(["trap", "loop"])
  loops = model.loops()
  expect loop_rows.size == loops.size
  for i, row in loop_rows {
    expect (row[0], row[2]) == model.describe_loop(loops[i], row[1])
  }

  visits = model.wrong_returns()
  faults = survey.of_kinds(["return"]).map(row => {
    visits.first_where(it => it.from == row[1] and it.message() == row[2]).map(it => it.fault())
  })

  expected = Set.of(visits.map(it => it.fault()))
  expect faults.size == expected.size and expected.all(it => faults.has(it))

  expect survey.rows.map(row => row[0] == "loop" or row[0] == "unreached").is_sorted()
}

// A page's findings are the site's that are on it.
fn check_pages(survey: Survey) {
  for page in ["/", "/p"] {
    expect survey.audit.rows("FINDINGS {page}")
      == survey.rows.filter(row => survey.is_on_page(row, page))
  }
}

// Returns each way that directions can begin by going to the nearest of these stops, with the keys
// that are then left. If no steps from a load get to any, they have to start at one, or else lead
// up to a drop.
fn Model.arrivals(self, directions: Str, goals: [Stop]) -> List<(Position, List<Text>)> {
  pressed = keys_in(directions)
  start = start_of(directions)
  ways = @costs(@loads.keys(), _ => true).entry_list().filter(it => goals.has(it.key.stop()))
  least = ways.map(it => it.value).min() else {
    expect directions.starts_with("focus ")
    most = if goals.any(it => it.drop != "") { pressed.size } else { 0 }
    return List.filled_by(most + 1, count => count).flat_map(count => {
      @press([start], pressed[..count])
        .filter(it => goals.has(it.stop()))
        .map(at => (at, copy pressed[count..]))
    })
  }

  expect directions.starts_with("load ")
  @press([start], pressed.first_items(least.1))
    .filter(at => ways.any(it => it.key == at and it.value == least))
    .map(at => (at, copy pressed[least.1..]))
}

// Whether these keys are Tabs that go on until focus is at a stop where it has been, or can't go
// on.
fn Model.tabs_around(self, at: Position, pressed: [Text], visited: [Stop]) -> Bool {
  if visited.has(at.stop()) { return pressed.is_empty() }
  nexts = @press([at], ["Tab"])
  if nexts.is_empty() { return pressed.is_empty() }
  pressed.first() == "Tab"
    and nexts.any(next => @tabs_around(next, pressed[1..], visited + [at.stop()]))
}

// They go to the loop's nearest member, which is the one that the line names, and then around.
fn check_loop_steps(model: Model, members: [Stop], place: Text, directions: Str) {
  expect model.arrivals(directions, members)
    .any(((at, rest)) => at.place == place and model.tabs_around(at, rest, []))
}

// They go to the last control before it that keys reach from a load, or else into its state, and
// then press Tab if anyone has.
fn check_missed_steps(model: Model, place: Text, directions: Str) {
  entered = model.led_to(model.loaded()).keys().filter(it => state_of(it) == state_of(place))
  order = model.site.declarations.flat_map(it => declared_places(it))
  earlier = order[..order.find(place) else panic("it's declared")].filter(it => entered.has(it))
  places = if earlier.is_empty() { entered[..] } else { earlier.last_items(1) }

  // `focus` can put it at a body, however others came there.
  goals = places.map(it => Stop { place: it, drop: "" })
    + model.stops.keys().filter(it => places.has(it.place) and directions.starts_with("load "))
  expect model.arrivals(directions, goals).any(((at, rest)) => {
    if model.press([at], ["Tab"]).is_empty() { rest.is_empty() } else { rest == ["Tab"] }
  })
}

// Whether directions end with `count` presses that go from one place to another.
fn Model.ends_between(self, directions: Str, count: Int, from: Str, to: Str) -> Bool {
  pressed = keys_in(directions)
  @press(@passing(directions, pressed.size - count, from), pressed.last_items(count))
    .any(it => it.place == to)
}

// Whether directions open the dialog as this visit did, stay in it, and close it as the visit did.
// If no steps get from the opening to the closing, they needn't open it.
fn Model.repeats(self, directions: Str, visit: Visit) -> Bool {
  pressed = keys_in(directions)
  if pressed.last() != visit.key or not @ends_between(directions, 1, visit.from, visit.to) {
    return false
  }

  for i in 0..pressed.size - 1 {
    if pressed[i] != visit.opening_key { continue }
    var at = @passing(directions, i, visit.opener)
    for key in pressed[i..pressed.size - 1] {
      at = @press(at, [key]).filter(it => is_above(it.place, visit.opener))
    }

    if at.any(it => @can_close(it, visit)) { return true }
  }

  @cost_inside(visit) is none
}

// Returns the doubts and presses in the best way from a visit's opening to its closing.
fn Model.cost_inside(self, visit: Visit) -> (Int, Int)? {
  opened = position(visit.inside, "{visit.opener} {visit.opening_key}")
  @costs([opened], place => is_above(place, visit.opener))
    .filter_map((at, cost) => if @can_close(at, visit) { cost } else { none })
    .min()
}

// The same, from a load to where its opening key is pressed.
fn Model.cost_before(self, visit: Visit) -> (Int, Int)? {
  @costs(@loads.keys(), _ => true)
    .filter_map((at, cost) => if @can_open(at, visit) { cost } else { none })
    .min()
}

fn Model.can_open(self, at: Position, visit: Visit) -> Bool {
  at.place == visit.opener and @press([at], [visit.opening_key]).any(it => it.place == visit.inside)
}

fn Model.can_close(self, at: Position, visit: Visit) -> Bool {
  at.place == visit.from and @press([at], [visit.key]).any(it => it.place == visit.to)
}

// They repeat a visit that the line describes, and no other visit of that finding has better ones.
fn check_return_steps(model: Model, place: Text, message: Str, directions: Str) {
  shown = model.wrong_returns().filter(visit => {
    visit.from == place and visit.message() == message and model.repeats(directions, visit)
  })

  expect not shown.is_empty()

  followable = model.wrong_returns()
    .filter(it => it.fault() == shown[0].fault() and model.cost_inside(it) is not none)
  expect followable.is_empty() or shown.any(it => followable.has(it))

  costs = followable.filter_map(visit => {
    before = try model.cost_before(visit)
    inside = try model.cost_inside(visit)
    doubts = before.0 + one_if_typed(visit.opening_key) + inside.0 + one_if_typed(visit.key)
    (doubts, before.1 + 1 + inside.1 + 1)
  })

  if costs.min() is some((_, presses)) {
    expect directions.starts_with("load ") and keys_in(directions).size == presses
  }
}

// A finding's steps can be followed, and show what its line says.
fn check_steps(survey: Survey, row: [Text]) {
  [kind, place, message, directions] = row else panic("a finding has four columns")
  model = survey.model
  expect not model.replay(directions).is_empty()

  words = message.words().list()
  match kind {
    "trap" | "loop" => {
      members = survey.loop_in(row) else panic("it's a loop's line")
      check_loop_steps(model, members, place, directions)
    }
    "unreachable" | "unreached" => check_missed_steps(model, place, directions)
    "return" => check_return_steps(model, place, message, directions)
    "jump" => {
      expect keys_in(directions).last() == words[0]
      expect model.ends_between(directions, 1, place, "{state_of(place)} {words[6]}")
    }
    "detour" => {
      count = words[words.size - 2].to_int() else panic("it's a count")
      expect model.ends_between(directions, count, place, "{state_of(place)} {words[0]}")
    }
    else => panic("there's no such kind of finding")
  }
}

// This goes by the sessions, and not by the map. Whoever stepped out of a trap followed a link, or
// opened a dialog that they left by a link, left for where they had been, or weren't seen to leave.
fn check_nobody_escaped(site: Site, events: [Sent], trap: [Stop]) {
  for event in events {
    before = joined_to(events, event) else continue
    if not trap.has(position_after(events, before).stop()) { continue }
    if trap.has(position_after(events, event).stop()) { continue }

    expect not site.exit_keys(before.place).has(event.action)
    if is_link(before.place, event.place) { continue }
    expect is_above(event.place, before.place)
    var at = event
    while is_within(at.place, event.place) {
      at = events.first_where(it => joined_to(events, it) == at) else break
    }

    expect is_within(at.place, event.place)
      or is_link(event.place, at.place)
      or at.place == before.place
  }
}

// This goes by the sessions too. Nobody walked to an unreachable control, or to a stop on its page
// that has more to try.
fn check_nobody_reached(model: Model, events: [Sent], place: Text) {
  for stop in walked_to(events) {
    expect stop.place != place
    expect page_of(stop.place) != page_of(place) or model.is_exhausted(stop)
  }
}

fn check_findings(survey: Survey) {
  check_listed(survey)
  check_pages(survey)
  for row in survey.rows {
    check_steps(survey, row)
    if row[0] == "trap" and survey.loop_in(row) is some(members) {
      check_nobody_escaped(survey.model.site, survey.events, members)
    }

    if row[0] == "unreachable" { check_nobody_reached(survey.model, survey.events, row[1]) }
  }
}

// Returns the kind of each finding.
fn check_sessions(site: Site, seed: Int) -> List<Text> {
  survey = Survey(site, random_events(site, seed))
  check_map(survey.audit, survey.model)
  check_untried(survey.audit, survey.model)
  check_findings(survey)
  survey.rows.map(it => it[0])
}

const all_kinds: List<Text> = [
  "detour", "jump", "loop", "return", "trap", "unreachable", "unreached",
]

// Each comes with the kinds of finding that its first 500 seeds don't give.
const reported_sites: List<(Site, List<Text>)> = [
  (small_site, ["detour"]),
  (dropping_site, ["unreachable"]),
  (editor_site, ["detour", "return"]),
  (wide_site, ["detour"]),
  (helpful_site, ["detour"]),
  (typing_site, ["detour"]),
  (guest_site, ["detour"]),
  (reloading_site, ["detour"]),
]

test "the reports on random sessions agree with a plain model" {
  set_time_limit(120s)
  (site, absent) = reported_sites[each(0..reported_sites.size)]
  var kinds = Set<Text>()
  for seed in 0..500 { kinds.extend(check_sessions(site, seed)) }
  expect kinds.keys().sorted() == all_kinds.filter(it => not absent.has(it))
}

// That site has so many stops that they're seldom all tried.
test "the reports agree with the model on an unreachable control, where focus drops to the body" {
  expect check_sessions(dropping_site, 2789).has("unreachable")
}

// The seeds above never change, so this is the test that `stet test --for` takes further.
test "the reports agree with the model from any seed" (seed: u32) {
  set_time_limit(120s)
  for (site, _) in reported_sites { _ = check_sessions(site, seed) }
}

// ## Retests

// Two findings match if they have one of these in common.
fn Survey.marks(self, row: [Text]) -> List<Text> {
  if @loop_in(row) is some(members) { return members.map(it => "stop {it.place} {it.drop}") }

  match row[0] {
    "return" => @visits_in(row).map(it => "return {it.opener} {state_of(it.from)}")
    "jump" => ["jump {row[1]} {row[2].cut(' ').0}"]
    "detour" => ["detour {row[1]}"]
    else => ["missed {row[1]}"]
  }
}

fn Model.is_declared(self, place: Text) -> Bool {
  @site.declarations.any(it => declared_places(it).has(place))
}

fn Model.is_removed(self, earlier: Model, place: Text) -> Bool {
  earlier.is_declared(place)
    and @site.declaration(place) is not none
    and not (is_body(place) or @is_declared(place) or @stops.any(it => it.place == place))
}

fn Model.judge_loop(self, earlier: Model, members: [Stop]) -> Text {
  controls = members.filter(it => not is_body(it.place))
  if not controls.is_empty() and controls.all(it => @is_removed(earlier, it.place)) {
    return "gone"
  }

  hops = @hops.keys().filter(it => @counts_for_loops(it.0.place, it.1, it.2.place))
  starts = if controls.is_empty() { members[..] } else { controls[..] }
  is_fixed = starts.filter(it => not @is_removed(earlier, it.place)).all(start => {
    reachable(hops, start).any(end => {
      members.all(it => not is_within(end.place, it.place))
        and (state_of(end.place).ends_with(" -")
          or members.any(it => is_above(it.place, end.place)))
    })
  })

  if is_fixed { "fixed" } else { "retry" }
}

fn Model.left_to_try(self, earlier: Model, wrong: [Visit]) -> List<Visit> {
  wrong.filter(was => {
    not @is_removed(earlier, was.from) and not @visits.any(now => {
      (now.opener, now.from, now.key, now.to) == (was.opener, was.from, was.key, was.opener)
    })
  })
}

fn Model.has_fixed_detour(self, place: Text) -> Bool {
  if not (@is_declared(place) and @moves.any((move, _) => move.0 == place and move.1 == "Tab")) {
    return false
  }

  order = @site.declarations
    .flat_map(it => declared_places(it))
    .filter(it => state_of(it) == state_of(place))
  next = order.get((order.find(place) else panic("it's declared")) + 1) else return true
  starts = @presses.map(it => it.0).filter(it => it.place == place)
  ways = @costs(starts, it => state_of(it) == state_of(place), is_detour: true)
  fewest_presses(ways, at => at.place == next) is some(presses) and presses <= 5
}

// Returns the verdict on an earlier line that matches none here.
fn Model.judge(self, earlier: Survey, row: [Text]) -> Text {
  if earlier.loop_in(row) is some(members) { return @judge_loop(earlier.model, members) }

  place = row[1]
  is_gone = if row[0] == "return" {
    visits = earlier.visits_in(row)
    @is_removed(earlier.model, visits[0].opener)
      or visits.all(it => @is_removed(earlier.model, it.from))
  } else {
    @is_removed(earlier.model, place)
  }

  is_fixed = match row[0] {
    "return" => @left_to_try(earlier.model, earlier.visits_in(row)).is_empty()
    "jump" => @is_declared(place) and @moves.keys().any(((from, key, to)) => {
      from == place
        and row[2].starts_with("{key} ")
        and to != from
        and (to == out or @is_declared(to))
    })
    "detour" => @has_fixed_detour(place)
    else => @costs(@loads.keys(), _ => true).any((at, _) => at.place == place)
  }

  if is_gone { "gone" } else if is_fixed { "fixed" } else { "retry" }
}

const verdicts: List<Text> = ["new", "still", "unsure", "retry", "gone", "fixed"]

// Returns each line's verdict, and its line of FINDINGS.
fn plain_retest(earlier: Survey, here: Survey, page: Str?) -> List<(Text, List<Text>)> {
  marks_before = earlier.rows.flat_map(row => earlier.marks(row))
  marks_now = here.rows.flat_map(row => here.marks(row))
  var lines = List<(Text, List<Text>)>()
  for row in here.rows {
    if page is some(name) and not here.is_on_page(row, name) { continue }
    has_match = here.marks(row).any(it => marks_before.has(it))
    if row[0] == "loop" or row[0] == "unreached" {
      if has_match { lines.push(("unsure", row)) }
    } else {
      lines.push((if has_match { "still" } else { "new" }, row))
    }
  }

  for row in earlier.rows {
    if page is some(name) and not earlier.is_on_page(row, name) { continue }
    if earlier.marks(row).any(it => marks_now.has(it)) { continue }
    lines.push((here.model.judge(earlier, row), row))
  }

  verdicts.flat_map(verdict => lines.filter(it => it.0 == verdict))
}

// Returns a later version of a site, in which a control may be renamed, and declarations may be
// dropped, lose controls or have another order or other exit keys. Its dialogs may now return.
fn changed(site: Site, edit rng: random.Rng) -> Site {
  var places = copy site.places, declarations = List<Text>()
  renamed = rng.below(places.size)
  if places[renamed] != out and not is_body(places[renamed]) { places[renamed].add("2") }
  for declaration in site.declarations {
    if rng.below(6) == 0 { continue }
    words = declaration.words().list()
    var controls = words[3..].filter(_ => rng.below(5) > 0)
    if rng.below(4) == 0 { rng.shuffle(edit controls) }
    exit_keys = if rng.below(4) == 0 { "Enter" } else { words[2] }
    declarations.push("{words[0]} {words[1]} {exit_keys} {controls.join(" ")}")
  }

  Site { ..site, places, declarations, returns: rng.below(2) == 0 }
}

// Returns each line's verdict and kind.
fn check_retest(site: Site, seed: Int) -> List<Text> {
  var rng = random.new(u64(seed))
  earlier = Survey(site, random_events(site, seed))

  // With the same seed, keys lead where they did.
  later = changed(site, edit rng)
  events = random_events(later, if rng.below(2) == 0 { seed } else { seed + 1 })
  here = Survey(later, events.first_items(rng.below(160)))

  pages: List<Text?> = [none, "/", "/p"]
  for page in pages {
    expected = plain_retest(earlier, here, page)
    lines =
      here.audit.retest(earlier.audit, if page is some(it) { :page(Name(it)) } else { :whole_site })
    expect lines.size == expected.size
    for i, (verdict, row) in expected {
      if verdict == "retry" and row[0] == "return" {
        ["retry", "return", place, message, directions] =
          audits.columns(lines[i]) else panic("it should be a return to retry")
        left = here.model.left_to_try(earlier.model, earlier.visits_in(row))
        check_return_steps(
          Model { ..earlier.model, visits: Set.of(left) },
          place,
          message,
          directions,
        )
      } else {
        expect lines[i] == "{verdict} | {row.join(" | ")}"
      }
    }
  }

  plain_retest(earlier, here, none).map(((verdict, row)) => "{verdict} {row[0]}")
}

// It's long and out of order, so it often has a detour.
const long_site: Site = Site {
  places: List.filled_by(16, i => "/ - c{i}"),
  declarations: ["/ - - {List.filled_by(16, i => "c{i * 7 % 16}").join(" ")}"],
  stride: 1,
}

// Its dialogs are beside and on top of each other, and seldom lead back to a page.
const wizard_site: Site = Site {
  places: ["/ m/n/o x", "/ m/n x", "/ m/k x", "/ m x", "/ mn x", "/ s/n x", "/p m x", "/ - a"],
  declarations: ["/ m/n/o - x", "/ m/n - x", "/ m/k Escape x", "/p m - x"],
  stride: 0,
  entrances: 7,
}

const retested_sites: List<Site> = [
  small_site,
  dropping_site,
  editor_site,
  wide_site,
  helpful_site,
  long_site,
  typing_site,
  reloading_site,
  wizard_site,
  Site { ..long_site, keys: keys + characters },
]

test "retests of random sites agree with a plain model" {
  set_time_limit(120s)
  var seen = Set<Text>()
  for site in retested_sites {
    for seed in 0..200 { seen.extend(check_retest(site, seed)) }
  }

  for kind in ["trap", "unreachable", "return", "jump", "detour"] {
    for verdict in ["new", "still", "retry", "gone", "fixed"] {
      expect seen.has("{verdict} {kind}")
    }
  }

  for kind in ["loop", "unreached"] {
    for verdict in ["unsure", "retry", "gone", "fixed"] { expect seen.has("{verdict} {kind}") }
  }
}

test "retests agree with the model from any seed" (seed: u32) {
  set_time_limit(120s)
  for site in retested_sites { _ = check_retest(site, seed) }
}

// ## Giving up

// This goes by the harm, and not by the model. The earlier audit is the same as this one was.
test "wherever an auditor gives up, and however, every trap stays and none is fixed" {
  set_time_limit(120s)
  var trap_count = 0
  for site in retested_sites {
    for seed in 0..40 {
      earlier = Survey(site, random_events(site, seed)).audit
      var here = copy earlier, rng = random.new(u64(seed))
      for i, from in site.places {
        for key in reloads + characters + ["Ctrl+l", "Alt+Tab", "Escape", "Enter"] {
          if site.exit_keys(from).has(key) { continue }
          to = if reloads.has(key) { site.places[rng.below(site.places.size)] } else { out }
          here.send("FOCUS {i}-{key} 1 {from}")
          here.send("KEY {i}-{key} 2 {key} {to}")
        }
      }

      expect here.found("trap") == earlier.found("trap")
      expect not here.retest(earlier).any(it => it.starts_with("fixed |"))
      trap_count += earlier.found("trap").size
    }
  }

  expect trap_count > 0
}

// Sends random sessions, with gaps and repeats, and checks the printed reports against a plain
// model. The model is written from SPEC.md and NOTES.md, and knows places only by their text.
import random
import ./audits { Audit }

const keys: List<Text> = ["Tab", "Shift+Tab", "Escape", "Enter"]
const out = "- - -"

// A page loads at one of the first `entrances` places. Tab often goes `stride` places on, and other
// keys often stay put.
data Site { places: List<Text>, declarations: List<Text>, stride: Size, entrances: Size = 1 }

const small_site: Site = Site {
  places: ["/ - a", "/ - b", "/ - c", "/ - d", "/ m x", "/ m y", "/ m/n z", out],
  declarations: ["/ - - a b c d", "/ m Escape x y", "/ m/n Escape,Enter z"],
  stride: 0,
}

// Focus can drop to the body in each state, and the page is long enough for a detour.
const dropping_site: Site = Site {
  places: [
    "/ - body",
    "/ - a",
    "/ - b",
    "/ - c",
    "/ - d",
    "/ - e",
    "/ - f",
    "/ - g",
    "/ m body",
    "/ m x",
    "/ m/n body",
    "/ m/n z",
    out,
  ],
  declarations: ["/ - - body g a f", "/ m Escape x body", "/ m/n Escape,Enter z"],
  stride: 1,
}

// It has two pages, two dialogs side by side, a state that isn't declared, and a control that's
// never seen. One page loads with a dialog open.
const wide_site: Site = Site {
  places: ["/ - a", "/p m x", "/ - body", "/ m x", "/ m y", "/ m z", "/ mn x", "/p - a", out],
  declarations: ["/ - - ghost a body", "/ m Tab,Escape x y z", "/p - - a ghost", "/p m Enter x"],
  stride: 0,
  entrances: 3,
}

fn is_body(place: Str) -> Bool { place.ends_with(" body") }

fn page_of(place: Str) -> Str { place.cut(' ').0 }

fn state_of(place: Str) -> Str { place.cut_last(' ').0 }

fn control_of(place: Str) -> Str { place.cut_last(' ').1 else panic("it's a place") }

// Whether `inner` is in a dialog that's open on top of the state that `outer` is in.
fn is_above(inner: Str, outer: Str) -> Bool {
  if page_of(inner) != page_of(outer) or state_of(inner).ends_with(" -") { return false }
  state_of(outer).ends_with(" -") or inner.starts_with("{state_of(outer)}/")
}

// Returns the words of the declaration of a place's state.
fn Site.declaration(self, place: Str) -> List<Str>? {
  (try @declarations.first_where(it => it.starts_with("{state_of(place)} "))).words().list()
}

fn Site.exit_keys(self, place: Str) -> List<Text> {
  declared = @declaration(place).map(words => words[2]) else "-"
  keys.filter(key => key.ends_with("Tab") or declared.split(',').has(key))
}

// Returns a declaration's places, in reading order.
fn declared_places(declaration: Str) -> List<Text> {
  words = declaration.words().list()
  words[3..].map(control => "{words[0]} {words[1]} {control}")
}

// `action` is LOAD, FOCUS or a key.
data Sent { session: Int, number: Int, action: Text, place: Text }

fn Sent.line(self) -> Text {
  if keys.has(@action) {
    "KEY s{@session} {@number} {@action} {@place}"
  } else {
    "{@action} s{@session} {@number} {@place}"
  }
}

// Makes up a site, and two sessions on it whose events are mixed, and now and then lost or
// repeated.
fn random_events(site: Site, seed: Int) -> List<Sent> {
  places = site.places
  var rng = random.new(u64(seed))
  targets = List.filled_by(places.size * keys.size, i => {
    stride = if keys[i % keys.size] == "Tab" { site.stride } else { 0 }
    if rng.below(2) == 0 { (i / keys.size + stride) % places.size } else { rng.below(places.size) }
  })

  var events = List<Sent>(), at = [0, 0], numbers = [0, 0]
  for _ in 0..rng.below(120) {
    session = rng.below(2)
    numbers[session] += 1
    key = rng.below(keys.size)
    var action = keys[key]
    if numbers[session] == 1 or rng.below(12) == 0 {
      action = if rng.below(2) == 0 { "LOAD" } else { "FOCUS" }
      choices = if action == "LOAD" { site.entrances } else { places.size }
      at[session] = if choices == 1 { 0 } else { rng.below(choices) }
    } else if is_body(places[at[session]]) and rng.below(2) == 0 {
      at[session] = rng.below(places.size)  // The browser goes on from wherever it had been.
    } else {
      at[session] = targets[at[session] * keys.size + key]
    }

    if rng.below(20) == 0 { continue }
    events.push(Sent { session, number: numbers[session], action, place: places[at[session]] })
    if rng.below(20) == 0 { events.push(events[rng.below(events.size)]) }
  }

  events
}

// Returns the event that this one is joined to, if it makes a move.
fn joined_to(events: [Sent], event: Sent) -> Sent? {
  before =
    try events.first_where(it => it.session == event.session and it.number == event.number - 1)
  if keys.has(event.action) and before.place != out { before } else { none }
}

// A place, and if it's a body, how focus came there: "load", a move, or else "focus".
data Position { place: Text, arrival: Text }

fn position(place: Str, arrival: Str) -> Position {
  Position { place, arrival: if is_body(place) { arrival } else { "" } }
}

fn position_after(events: [Sent], event: Sent) -> Position {
  if joined_to(events, event) is some(before) {
    return position(event.place, "{before.place} {event.action}")
  }

  position(event.place, if event.action == "LOAD" { "load" } else { "focus" })
}

// A dialog was opened by a key at `opener`, and closed by another, in one run of keys.
data Visit { opener: Text, opening_key: Text, inside: Text, from: Text, key: Text, to: Text }

// Returns none unless this event closes a dialog, and goes to the state that it was opened from.
fn visit_ended_by(events: [Sent], event: Sent) -> Visit? {
  last = try joined_to(events, event)
  if not is_above(last.place, event.place) { return none }

  var opening = last, before = try joined_to(events, last)
  while is_above(before.place, event.place) {
    opening = before
    before = try joined_to(events, before)
  }

  if state_of(before.place) != state_of(event.place) { return none }
  Visit {
    opener: before.place,
    opening_key: opening.action,
    inside: opening.place,
    from: last.place,
    key: event.action,
    to: event.place,
  }
}

type Model {
  site: Site,
  moves: Map<(Text, Text, Text), Int> = Map(),  // These are by start, key and end.
  leading_on: Set<(Text, Text, Text)> = Set(),  // The moves that weren't always a return.
  presses: Set<(Position, Text, Position)> = Set(),
  loads: Set<Position> = Set(),
  landings: Set<Text> = Set(),  // Where a key press has ended that made no move.
  visits: Set<Visit> = Set(),
}

fn Model.new(site: Site, events: [Sent]) -> Model {
  var model = Model { site }
  for i, event in events {
    if events[..i].has(event) { continue }
    if event.action == "LOAD" { model.loads.add(position_after(events, event)) }
    before = joined_to(events, event) else {
      if keys.has(event.action) { model.landings.add(event.place) }
      continue
    }

    move = (before.place, event.action, event.place)
    model.moves.increment(move)
    visit = visit_ended_by(events, event)
    if visit is some(it) { model.visits.add(it) }
    if visit?.opener != event.place { model.leading_on.add(move) }
    model.presses.add((position_after(events, before), event.action, position_after(events, event)))
  }

  model
}

fn Model.after(self, froms: Set<Text>, key: Str) -> Set<Text> {
  Set.of(@moves.keys().filter(it => froms.has(it.0) and it.1 == key).map(it => it.2))
}

fn Model.reachable(self, start: Text) -> Set<Text> {
  var seen = Set.of([start]), size = 0
  while size < seen.size {
    size = seen.size
    for key in keys { seen.add_all(@after(seen, key)) }
  }

  seen
}

fn Model.untried(self, place: Text) -> List<Text> {
  @site.exit_keys(place).filter(key => @after(Set.of([place]), key).is_empty())
}

fn Model.is_in_trap(self, place: Text) -> Bool {
  @reachable(place).all(it => {
    @site.declaration(it) is not none and @untried(it).is_empty() and @reachable(it).has(place)
  })
}

// Returns each key that's pressed in directions such as "load / - a then Tab*2 Enter".
fn keys_in(directions: Str) -> List<Text> {
  words = directions.words().list()
  words[min(5, words.size)..].flat_map(word => {
    (key, times) = word.cut('*')
    List.filled((times else "1").to_int() else panic("it's a count"), copy key)
  })
}

fn start_of(directions: Str) -> Position {
  words = directions.words().list()
  position(words[1..4].join(" "), words[0])
}

// Returns where these keys can end, by presses that someone made from the same position.
fn Model.press(self, starts: [Position], pressed: [Text]) -> List<Position> {
  var at = Set.of(starts)
  for key in pressed {
    at = Set.of(@presses.keys().filter(it => at.has(it.0) and it.1 == key).map(it => it.2))
  }

  at.keys()
}

// Follows directions, and returns where they can end.
fn Model.replay(self, directions: Str) -> Set<Text> {
  start = start_of(directions)
  expect directions.starts_with("focus ") or @loads.has(start)
  Set.of(@press([start], keys_in(directions)).map(it => it.place))
}

// Returns how directions can be at this place after their first `count` keys.
fn Model.passing(self, directions: Str, count: Int, place: Str) -> List<Position> {
  pressed = keys_in(directions)
  if not (0 <= count <= pressed.size) { return [] }
  @press([start_of(directions)], pressed[..count]).filter(it => it.place == place)
}

// Returns the closings and presses in the best way to each position, through the allowed places.
fn Model.costs(self, starts: [Position], may_enter: fn(Str) -> Bool) -> Map<Position, (Int, Int)> {
  var best = Map.of(starts, start => (start, (0, 0))), has_improved = true
  while has_improved {
    has_improved = false
    for (from, key, to) in @presses {
      is_allowed = is_body(to.place) or @leading_on.has((from.place, key, to.place))
      if not (is_allowed and may_enter(to.place)) { continue }

      (closings, presses) = best.get(from) else continue
      cost = (closings + if is_above(from.place, to.place) { 1 } else { 0 }, presses + 1)
      if best.get(to) is some(known) and known <= cost { continue }
      best[to] = cost
      has_improved = true
    }
  }

  best
}

// Returns the presses in the best way to the goal, through the places that begin with `prefix`.
fn Model.fewest_presses(self, starts: [Position], goal: Str, prefix: Str = "") -> Int? {
  best = @costs(starts, place => place.starts_with(prefix))
  (try best.entry_list().filter(it => it.key.place == goal).map(it => it.value).min()).1
}

// Returns the members of each loop that nobody has left, in order.
fn Model.loops(self) -> Set<List<Text>> {
  members = @moves.keys()
    .map(it => it.0)
    .filter(place => @reachable(place).all(it => @reachable(it).has(place)))
  Set.of(members.map(place => @reachable(place).keys().sorted()))
}

// Returns a loop's kind and message, as seen from one of its members.
fn Model.describe_loop(self, members: [Text], here: Str) -> (Text, Text) {
  var names = members.first_items(10)
    .map(it => if state_of(it) == state_of(here) { copy control_of(it) } else { "({it})" })
    .join(", ")
  if members.size > 10 { names.add(" and {members.size - 10} more") }

  if @is_in_trap(members[0]) { return ("trap", "no exit key leads out of {names}") }
  doubt = match members.sum(it => @untried(it).size) {
    0 => "its exit keys aren't declared"
    1 => "1 move is untried"
    count => "{count} moves are untried"
  }

  ("loop", "nobody has got out of {names}, but {doubt}")
}

// Returns these places, and those that keys lead on to.
fn Model.led_to(self, starts: [Text]) -> Set<Text> {
  var seen = Set.of(starts), size = 0
  while size < seen.size {
    size = seen.size
    seen.extend(@leading_on.keys().filter(it => seen.has(it.0)).map(it => it.2))
  }

  seen
}

fn Model.loaded(self) -> List<Text> { @loads.map(it => it.place) }

// Returns the kind and the message of a missed control on this page.
fn Model.describe_missed(self, page: Str) -> (Text, Text) {
  reached = @led_to(@loaded() + @landings.keys()).keys().filter(it => page_of(it) == page)
  if reached.any(it => not @untried(it).is_empty()) {
    ("unreached", "no move gets here yet, but this page has untried moves")
  } else if reached.any(it => @site.declaration(it) is none) {
    ("unreached", "no move gets here yet, but this page has an undeclared state")
  } else {
    ("unreachable", "every exit key was tried on this page, and no move gets here")
  }
}

// Returns the kind, the place and the message of each of a declaration's missed controls.
fn Model.missed(self, declaration: Str) -> List<(Text, Text, Text)> {
  reached = @led_to(@loaded() + @landings.keys())
  (kind, message) = @describe_missed(page_of(declaration))
  declared_places(declaration)
    .filter(place => @led_to(@loaded()).any(it => state_of(it) == state_of(place)))
    .filter(place => not reached.has(place))
    .map(place => (kind, place, message))
}

// Returns where each of a declaration's jumps starts, and its message.
fn Model.jumps(self, declaration: Str) -> List<(Text, Text)> {
  places = declared_places(declaration)
  is_dialog = declaration.words().get(1) != "-"
  var found = List<(Text, Text)>()
  for i, earlier in places {
    for later in places[i + 1..] {
      if is_dialog and i == 0 and later == places.last() { continue }
      for (from, key, to) in [(later, keys[0], earlier), (earlier, keys[1], later)] {
        if @moves.has((from, key, to)) {
          found.push((from, "{key} goes against reading order, to {control_of(to)}"))
        }
      }
    }
  }

  found
}

fn Model.wrong_returns(self) -> List<Visit> {
  @visits.keys().filter(it => {
    it.to != it.opener and not it.opening_key.ends_with("Tab") and not it.key.ends_with("Tab")
  })
}

fn Visit.message(self) -> Text {
  "{@key} closes it and goes to {control_of(@to)}, but it was opened from {control_of(@opener)}"
}

// The visits that share this are one finding.
fn Visit.fault(self) -> (Text, Text, Text) { (@opener, state_of(@from), @to) }

// Returns where each of a declaration's detours starts, and its message.
fn Model.detours(self, declaration: Str) -> List<(Text, Text)> {
  words = declaration.words().list()
  state = "{words[0]} {words[1]} "
  var found = List<(Text, Text)>()
  for i in 4..words.size {
    from = "{state}{words[i - 1]}"
    starts = @presses.map(it => it.0).filter(it => it.place == from)
    presses = @fewest_presses(starts, "{state}{words[i]}", state) else continue
    if presses > 5 and not @untried(from).has("Tab") {
      found.push((from, "{words[i]} is read next, but the shortest known way is {presses} presses"))
    }
  }

  found
}

fn Audit.rows(self, query: Str) -> List<List<Text>> {
  @ask(query).map(line => line.split_text(" | ").map(column => copy column))
}

fn check_map(audit: Audit, model: Model) {
  var listed = Map<(Text, Text, Text), Int>()
  for state in Set.of(model.site.places.filter(it => it != out).map(it => copy state_of(it))) {
    for row in audit.rows("MAP {state}") {
      listed[("{state} {row[0]}", row[1], row[2])] =
        row[3].cut(' ').0.to_int() else panic("it's a count")
    }
  }

  expect listed == model.moves
}

fn check_untried(audit: Audit, model: Model, events: [Sent]) {
  rows = audit.rows("UNTRIED -")
  seen = Set.of(events.map(it => it.place))
  expect Set.of(rows.map(it => it[0]))
    == Set.of(seen.keys().filter(it => it != out and not model.untried(it).is_empty()))
  for row in rows {
    expect row[1] == model.untried(row[0]).join(" ")
    expect model.replay(row[2]).has(row[0])
    if model.fewest_presses(model.loads.keys(), row[0]) is some(presses) {
      expect row[2].starts_with("load") and keys_in(row[2]).size == presses
    } else {
      expect row[2] == "focus {row[0]}"
    }
  }
}

// Returns the places that some session reached by keys alone, since a page load.
fn walked_to(events: [Sent]) -> Set<Text> {
  var walked = List<Sent>()
  for event in events {
    follows = walked.any(it => it.session == event.session and it.number == event.number - 1)
    if event.action == "LOAD" or (follows and keys.has(event.action)) { walked.push(event) }
  }

  Set.of(walked.map(it => it.place))
}

fn of_kinds(rows: [List<Text>], kinds: [Str]) -> List<List<Text>> {
  rows.filter(row => kinds.has(row[0]))
}

// Each finding is listed once, and nothing else is.
fn check_listed(rows: [List<Text>], model: Model) {
  declarations = model.site.declarations
  expect of_kinds(rows, ["unreachable", "unreached"]).map(it => (it[0], it[1], it[2])).sorted()
    == declarations.flat_map(it => model.missed(it)).sorted()
  expect of_kinds(rows, ["jump"]).map(it => (it[1], it[2])).sorted()
    == declarations.flat_map(it => model.jumps(it)).sorted()

  loop_rows = of_kinds(rows, ["trap", "loop"])
  loops = loop_rows.map(row => model.reachable(row[1]).keys().sorted())
  expect loops.sorted() == model.loops().keys().sorted()
  for i, row in loop_rows {
    expect (row[0], row[2]) == model.describe_loop(loops[i], row[1])
  }

  visits = model.wrong_returns()
  faults = of_kinds(rows, ["return"]).map(row => {
    visits.first_where(it => it.from == row[1] and it.message() == row[2]).map(it => it.fault())
  })

  expected = Set.of(visits.map(it => it.fault()))
  expect faults.size == expected.size and expected.all(it => faults.has(it))

  expect rows.map(row => row[0] == "loop" or row[0] == "unreached").is_sorted()
}

// A page's findings are the site's that are on it. A loop is on each page that it passes through.
fn check_pages(audit: Audit, rows: [List<Text>], model: Model) {
  for page in ["/", "/p"] {
    expect audit.rows("FINDINGS {page}") == rows.filter(row => {
      is_loop = row[0] == "trap" or row[0] == "loop"
      page_of(row[1]) == page
        or (is_loop and model.reachable(row[1]).any(it => page_of(it) == page))
    })
  }
}

// Returns each way that directions can begin by going to the nearest of these places, with the keys
// that are then left. If no steps from a load get to any, they have to start at one.
fn Model.arrivals(self, directions: Str, places: [Text]) -> List<(Position, List<Text>)> {
  pressed = keys_in(directions)
  ways = @costs(@loads.keys(), _ => true).entry_list().filter(it => places.has(it.key.place))
  least = ways.map(it => it.value).min() else {
    start = start_of(directions)
    expect directions.starts_with("focus ") and places.has(start.place)
    return [(start, pressed)]
  }

  expect directions.starts_with("load ")
  ways
    .filter(it => it.value == least)
    .flat_map(it => @passing(directions, least.1, it.key.place))
    .map(at => (at, copy pressed[least.1..]))
}

// Whether these keys are Tabs that go on until focus is somewhere that it has been, or can't go on.
fn Model.tabs_around(self, at: Position, pressed: [Text], visited: [Text]) -> Bool {
  if visited.has(at.place) { return pressed.is_empty() }
  nexts = @press([at], ["Tab"])
  if nexts.is_empty() { return pressed.is_empty() }
  pressed.first() == "Tab"
    and nexts.any(next => @tabs_around(next, pressed[1..], visited + [at.place]))
}

// They go to the loop's nearest member, which is the one that the line names, and then around.
fn check_loop_steps(model: Model, place: Text, directions: Str) {
  expect model.arrivals(directions, model.reachable(place).keys())
    .any(((at, rest)) => at.place == place and model.tabs_around(at, rest, []))
}

// They go to the last control before it that keys reach from a load, or else into its state, and
// then press Tab if anyone has.
fn check_missed_steps(model: Model, place: Text, directions: Str) {
  entered = model.led_to(model.loaded()).keys().filter(it => state_of(it) == state_of(place))
  order = model.site.declarations.flat_map(it => declared_places(it))
  earlier = order[..order.find(place) else panic("it's declared")].filter(it => entered.has(it))
  goals = if earlier.is_empty() { entered[..] } else { earlier.last_items(1) }
  expect model.arrivals(directions, goals).any(((at, rest)) => {
    if model.press([at], ["Tab"]).is_empty() { rest.is_empty() } else { rest == ["Tab"] }
  })
}

// Whether directions end with `count` presses that go from one place to another.
fn Model.ends_between(self, directions: Str, count: Int, from: Str, to: Str) -> Bool {
  pressed = keys_in(directions)
  @press(@passing(directions, pressed.size - count, from), pressed.last_items(count))
    .any(it => it.place == to)
}

// Whether directions open the dialog as this visit did, stay in it, and close it as the visit did.
// If no steps get from the opening to the closing, they needn't open it.
fn Model.repeats(self, directions: Str, visit: Visit) -> Bool {
  pressed = keys_in(directions)
  if pressed.last() != visit.key or not @ends_between(directions, 1, visit.from, visit.to) {
    return false
  }

  for i in 0..pressed.size - 1 {
    if pressed[i] != visit.opening_key { continue }
    var at = @passing(directions, i, visit.opener)
    for key in pressed[i..pressed.size - 1] {
      at = @press(at, [key]).filter(it => is_above(it.place, visit.opener))
    }

    if at.any(it => @can_close(it, visit)) { return true }
  }

  @cost_inside(visit) is none
}

// Returns the closings and presses in the best way from a visit's opening to its closing.
fn Model.cost_inside(self, visit: Visit) -> (Int, Int)? {
  opened = position(visit.inside, "{visit.opener} {visit.opening_key}")
  @costs([opened], place => is_above(place, visit.opener))
    .filter_map((at, cost) => if @can_close(at, visit) { cost } else { none })
    .min()
}

// The same, from a load to where its opening key is pressed.
fn Model.cost_before(self, visit: Visit) -> (Int, Int)? {
  @costs(@loads.keys(), _ => true)
    .filter_map((at, cost) => if @can_open(at, visit) { cost } else { none })
    .min()
}

fn Model.can_open(self, at: Position, visit: Visit) -> Bool {
  at.place == visit.opener and @press([at], [visit.opening_key]).any(it => it.place == visit.inside)
}

fn Model.can_close(self, at: Position, visit: Visit) -> Bool {
  at.place == visit.from and @press([at], [visit.key]).any(it => it.place == visit.to)
}

// They repeat a visit that the line describes, and no other visit of that finding has better ones.
fn check_return_steps(model: Model, place: Text, message: Str, directions: Str) {
  shown = model.wrong_returns().filter(visit => {
    visit.from == place and visit.message() == message and model.repeats(directions, visit)
  })

  expect not shown.is_empty()

  followable = model.wrong_returns()
    .filter(it => it.fault() == shown[0].fault() and model.cost_inside(it) is not none)
  expect followable.is_empty() or shown.any(it => followable.has(it))

  costs = followable.filter_map(visit => {
    before = try model.cost_before(visit)
    inside = try model.cost_inside(visit)
    (before.0 + inside.0, before.1 + 1 + inside.1 + 1)
  })

  if costs.min() is some((_, presses)) {
    expect directions.starts_with("load ") and keys_in(directions).size == presses
  }
}

// A finding's steps show what its line says.
fn check_steps(model: Model, row: [Text]) {
  [kind, place, message, directions] = row else panic("a finding has four columns")
  words = message.words().list()
  match kind {
    "trap" | "loop" => check_loop_steps(model, place, directions)
    "unreachable" | "unreached" => check_missed_steps(model, place, directions)
    "return" => check_return_steps(model, place, message, directions)
    "jump" => {
      expect keys_in(directions).last() == words[0]
      expect model.ends_between(directions, 1, place, "{state_of(place)} {words[6]}")
    }
    "detour" => {
      count = words[words.size - 2].to_int() else panic("it's a count")
      expect model.ends_between(directions, count, place, "{state_of(place)} {words[0]}")
    }
    else => panic("there's no such kind of finding")
  }
}

// Returns the kind of each finding.
fn check_findings(audit: Audit, model: Model, site: Site, events: [Sent]) -> List<Text> {
  rows = audit.rows("FINDINGS -")
  check_listed(rows, model)
  check_pages(audit, rows, model)

  var trapped = Set<Text>()
  for row in rows {
    ends = model.replay(row[3])
    expect not ends.is_empty()
    check_steps(model, row)

    // The steps of these end at a control that the message names.
    for (kind, word) in [("return", 6), ("jump", 6), ("detour", 0)] {
      if row[0] != kind { continue }
      control = row[2].words().list()[word].trim_suffix(",")
      expect ends.any(it => it.ends_with(" {control}"))
    }

    if row[0] == "trap" { trapped.add_all(model.reachable(row[1])) }
    if row[0] == "unreachable" {
      walked = walked_to(events)
      expect not walked.has(row[1])
      for place in walked.keys().filter(it => page_of(it) == page_of(row[1])) {
        expect site.declaration(place) is not none and model.untried(place).is_empty()
      }
    }
  }

  expect trapped == Set.of(site.places.filter(it => model.is_in_trap(it)))
  expect rows.filter(it => it[0] == "detour").map(it => (it[1], it[2]))
    == site.declarations.flat_map(it => model.detours(it))
  rows.map(it => it[0])
}

// Returns the kind of each finding.
fn check_sessions(site: Site, seed: Int) -> List<Text> {
  events = random_events(site, seed)
  var audit = Audit()
  for declaration in site.declarations { audit.declare(declaration) }
  for event in events { audit.send(event.line()) }

  model = Model(site, events)
  check_map(audit, model)
  check_untried(audit, model, events)
  check_findings(audit, model, site, events)
}

// Returns the kinds of finding that came up.
fn check_random_sessions(site: Site) -> List<Text> {
  var kinds = Set<Text>()
  for seed in 0..500 { kinds.extend(check_sessions(site, seed)) }
  kinds.keys().sorted()
}

test "the reports on random sessions agree with a plain model" {
  set_time_limit(120s)

  // The site is too small for a detour.
  expect check_random_sessions(small_site)
    == ["jump", "loop", "return", "trap", "unreachable", "unreached"]
}

test "the reports agree with the model when focus drops to the body" {
  set_time_limit(120s)
  expect check_random_sessions(dropping_site)
    == ["detour", "jump", "loop", "return", "trap", "unreachable", "unreached"]
}

test "the reports agree with the model across pages, and where a state isn't declared" {
  set_time_limit(120s)
  expect check_random_sessions(wide_site)
    == ["jump", "loop", "return", "trap", "unreachable", "unreached"]
}

// The seeds above never change, so this is the test that `stet test --for` takes further.
test "the reports agree with the model from any seed" (seed: u32) {
  set_time_limit(120s)
  for site in [small_site, dropping_site, wide_site] { _ = check_sessions(site, seed) }
}

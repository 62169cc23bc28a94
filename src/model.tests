// Sends random sessions, with gaps and repeats, and checks the printed reports against a plain
// model. The model is written from SPEC.md and NOTES.md, and knows places only by their text.
import random
import ./audits { Audit }

const keys: List<Text> = ["Tab", "Shift+Tab", "Escape", "Enter"]
const out = "- - -"

// A page loads at the first place. Tab often goes `stride` places on, and other keys often stay
// put.
data Site { places: List<Text>, declarations: List<Text>, stride: Size }

const small_site: Site = Site {
  places: ["/ - a", "/ - b", "/ - c", "/ - d", "/ m x", "/ m y", "/ m/n z", out],
  declarations: ["/ - - a b c d", "/ m Escape x y", "/ m/n Escape,Enter z"],
  stride: 0,
}

// Focus can drop to the body in each state, and the page is long enough for a detour.
const dropping_site: Site = Site {
  places: [
    "/ - body",
    "/ - a",
    "/ - b",
    "/ - c",
    "/ - d",
    "/ - e",
    "/ - f",
    "/ - g",
    "/ m body",
    "/ m x",
    "/ m/n body",
    "/ m/n z",
    out,
  ],
  declarations: ["/ - - body g a f", "/ m Escape x body", "/ m/n Escape,Enter z"],
  stride: 1,
}

fn is_body(place: Str) -> Bool { place.ends_with(" body") }

// How many dialogs are open. The browser is in none of the page's states.
fn depth(place: Str) -> Int? {
  ["/ - ", "/ m ", "/ m/n "].find_where(it => place.starts_with(it))
}

fn exit_keys(place: Str) -> [Text] {
  keys[..if place.starts_with("/ - ") { 2 } else if place.starts_with("/ m ") { 3 } else { 4 }]
}

// `action` is LOAD, FOCUS or a key.
data Sent { session: Int, number: Int, action: Text, place: Text }

fn Sent.line(self) -> Text {
  if keys.has(@action) {
    "KEY s{@session} {@number} {@action} {@place}"
  } else {
    "{@action} s{@session} {@number} {@place}"
  }
}

// Makes up a site, and two sessions on it whose events are mixed, and now and then lost or
// repeated.
fn random_events(site: Site, seed: Int) -> List<Sent> {
  places = site.places
  var rng = random.new(u64(seed))
  targets = List.filled_by(places.size * keys.size, i => {
    stride = if keys[i % keys.size] == "Tab" { site.stride } else { 0 }
    if rng.below(2) == 0 { (i / keys.size + stride) % places.size } else { rng.below(places.size) }
  })

  var events = List<Sent>(), at = [0, 0], numbers = [0, 0]
  for _ in 0..rng.below(120) {
    session = rng.below(2)
    numbers[session] += 1
    key = rng.below(keys.size)
    var action = keys[key]
    if numbers[session] == 1 or rng.below(12) == 0 {
      action = if rng.below(2) == 0 { "LOAD" } else { "FOCUS" }
      at[session] = if action == "LOAD" { 0 } else { rng.below(places.size) }
    } else if is_body(places[at[session]]) and rng.below(2) == 0 {
      at[session] = rng.below(places.size)  // The browser goes on from wherever it had been.
    } else {
      at[session] = targets[at[session] * keys.size + key]
    }

    if rng.below(20) == 0 { continue }
    events.push(Sent { session, number: numbers[session], action, place: places[at[session]] })
    if rng.below(20) == 0 { events.push(events[rng.below(events.size)]) }
  }

  events
}

// Returns the event that this one is joined to, if it makes a move.
fn joined_to(events: [Sent], event: Sent) -> Sent? {
  before =
    try events.first_where(it => it.session == event.session and it.number == event.number - 1)
  if keys.has(event.action) and before.place != out { before } else { none }
}

// A place, and if it's a body, how focus came there: "load", a move, or else "focus".
data Position { place: Text, arrival: Text }

fn position(place: Str, arrival: Str) -> Position {
  Position { place, arrival: if is_body(place) { arrival } else { "" } }
}

fn position_after(events: [Sent], event: Sent) -> Position {
  if joined_to(events, event) is some(before) {
    return position(event.place, "{before.place} {event.action}")
  }

  position(event.place, if event.action == "LOAD" { "load" } else { "focus" })
}

fn closes_dialog(from: Str, to: Str) -> Bool {
  depth(from) is some(inner) and depth(to) is some(outer) and inner > outer
}

// Whether this event closes a dialog, and goes back to where its run of keys opened that from.
fn is_return(events: [Sent], event: Sent) -> Bool {
  var before = joined_to(events, event) else return false
  if not closes_dialog(before.place, event.place) { return false }
  while closes_dialog(before.place, event.place) {
    before = joined_to(events, before) else return false
  }

  before.place == event.place
}

type Model {
  moves: Map<(Text, Text, Text), Int> = Map(),  // These are by start, key and end.
  leading_on: Set<(Text, Text, Text)> = Set(),  // The moves that weren't always a return.
  presses: Set<(Position, Text, Position)> = Set(),
  loads: Set<Position> = Set(),
}

fn Model.new(events: [Sent]) -> Model {
  var model = Model {}
  for i, event in events {
    if events[..i].has(event) { continue }
    if event.action == "LOAD" { model.loads.add(position_after(events, event)) }
    before = joined_to(events, event) else continue
    move = (before.place, event.action, event.place)
    model.moves.increment(move)
    if not is_return(events, event) { model.leading_on.add(move) }
    model.presses.add((position_after(events, before), event.action, position_after(events, event)))
  }

  model
}

fn Model.after(self, froms: Set<Text>, key: Str) -> Set<Text> {
  Set.of(@moves.keys().filter(it => froms.has(it.0) and it.1 == key).map(it => it.2))
}

fn Model.reachable(self, start: Text) -> Set<Text> {
  var seen = Set.of([start]), size = 0
  while size < seen.size {
    size = seen.size
    for key in keys { seen.add_all(@after(seen, key)) }
  }

  seen
}

fn Model.untried(self, place: Text) -> List<Text> {
  exit_keys(place).filter(key => @after(Set.of([place]), key).is_empty())
}

fn Model.is_in_trap(self, place: Text) -> Bool {
  @reachable(place).all(it => it != out and @untried(it).is_empty() and @reachable(it).has(place))
}

// Returns each key that's pressed in directions such as "load / - a then Tab*2 Enter".
fn keys_in(directions: Str) -> List<Text> {
  words = directions.words().list()
  words[min(5, words.size)..].flat_map(word => {
    (key, times) = word.cut('*')
    List.filled((times else "1").to_int() else panic("it's a count"), copy key)
  })
}

// Follows directions by presses that someone made from the same position, and returns where they
// can end.
fn Model.replay(self, directions: Str) -> Set<Text> {
  words = directions.words().list()
  start = position(words[1..4].join(" "), words[0])
  expect words[0] == "focus" or @loads.has(start)

  var at = Set.of([start])
  for key in keys_in(directions) {
    at = Set.of(@presses.keys().filter(it => at.has(it.0) and it.1 == key).map(it => it.2))
  }

  Set.of(at.map(it => it.place))
}

// Returns the presses in the best way to the goal, through the places that begin with `prefix`.
fn Model.fewest_presses(self, starts: [Position], goal: Str, prefix: Str = "") -> Int? {
  var best = Map.of(starts, start => (start, (0, 0))), has_improved = true
  while has_improved {
    has_improved = false
    for (from, key, to) in @presses {
      if not (to.place.starts_with(prefix) and @leading_on.has((from.place, key, to.place))) {
        continue
      }

      (closings, presses) = best.get(from) else continue
      cost = (closings + if closes_dialog(from.place, to.place) { 1 } else { 0 }, presses + 1)
      if best.get(to) is some(known) and known <= cost { continue }
      best[to] = cost
      has_improved = true
    }
  }

  (try best.entry_list().filter(it => it.key.place == goal).map(it => it.value).min()).1
}

// Returns where each of a declaration's detours starts, and its message.
fn Model.detours(self, declaration: Str) -> List<(Text, Text)> {
  words = declaration.words().list()
  state = "{words[0]} {words[1]} "
  var found = List<(Text, Text)>()
  for i in 4..words.size {
    from = "{state}{words[i - 1]}"
    starts = @presses.map(it => it.0).filter(it => it.place == from)
    presses = @fewest_presses(starts, "{state}{words[i]}", state) else continue
    if presses > 5 and not @untried(from).has("Tab") {
      found.push((from, "{words[i]} is read next, but the shortest known way is {presses} presses"))
    }
  }

  found
}

fn Audit.rows(self, query: Str) -> List<List<Text>> {
  @ask(query).map(line => line.split_text(" | ").map(column => copy column))
}

fn check_map(audit: Audit, model: Model) {
  var listed = Map<(Text, Text, Text), Int>()
  for state in ["/ -", "/ m", "/ m/n"] {
    for row in audit.rows("MAP {state}") {
      listed[("{state} {row[0]}", row[1], row[2])] =
        row[3].cut(' ').0.to_int() else panic("it's a count")
    }
  }

  expect listed == model.moves
}

fn check_untried(audit: Audit, model: Model, events: [Sent]) {
  rows = audit.rows("UNTRIED -")
  seen = Set.of(events.map(it => it.place))
  expect Set.of(rows.map(it => it[0]))
    == Set.of(seen.keys().filter(it => it != out and not model.untried(it).is_empty()))
  for row in rows {
    expect row[1] == model.untried(row[0]).join(" ")
    expect model.replay(row[2]).has(row[0])
    if model.fewest_presses(model.loads.keys(), row[0]) is some(presses) {
      expect row[2].starts_with("load") and keys_in(row[2]).size == presses
    } else {
      expect row[2] == "focus {row[0]}"
    }
  }
}

// Returns the places that some session reached by keys alone, since a page load.
fn walked_to(events: [Sent]) -> Set<Text> {
  var walked = List<Sent>()
  for event in events {
    follows = walked.any(it => it.session == event.session and it.number == event.number - 1)
    if event.action == "LOAD" or (follows and keys.has(event.action)) { walked.push(event) }
  }

  Set.of(walked.map(it => it.place))
}

// Returns the kind of each finding.
fn check_findings(audit: Audit, model: Model, site: Site, events: [Sent]) -> List<Text> {
  rows = audit.rows("FINDINGS -")
  var trapped = Set<Text>()
  for row in rows {
    ends = model.replay(row[3])
    expect not ends.is_empty()

    // The steps of these end at a control that the message names.
    for (kind, word) in [("return", 6), ("jump", 6), ("detour", 0)] {
      if row[0] != kind { continue }
      control = row[2].words().list()[word].trim_suffix(",")
      expect ends.any(it => it.ends_with(" {control}"))
    }

    if row[0] == "trap" { trapped.add_all(model.reachable(row[1])) }
    if row[0] == "unreachable" {
      walked = walked_to(events)
      expect not walked.has(row[1]) and walked.all(it => it == out or model.untried(it).is_empty())
    }
  }

  expect trapped == Set.of(site.places.filter(it => model.is_in_trap(it)))
  expect rows.filter(it => it[0] == "detour").map(it => (it[1], it[2]))
    == site.declarations.flat_map(it => model.detours(it))
  rows.map(it => it[0])
}

// Returns the kinds of finding that came up.
fn check_random_sessions(site: Site) -> List<Text> {
  var kinds = Set<Text>()
  for seed in 0..500 {
    events = random_events(site, seed)
    var audit = Audit()
    for declaration in site.declarations { audit.declare(declaration) }
    for event in events { audit.send(event.line()) }

    model = Model(events)
    check_map(audit, model)
    check_untried(audit, model, events)
    kinds.extend(check_findings(audit, model, site, events))
  }

  kinds.keys().sorted()
}

test "the reports on random sessions agree with a plain model" {
  set_time_limit(120s)

  // The site is too small for a detour.
  expect check_random_sessions(small_site)
    == ["jump", "loop", "return", "trap", "unreachable", "unreached"]
}

test "the reports agree with the model when focus drops to the body" {
  set_time_limit(120s)
  expect check_random_sessions(dropping_site)
    == ["detour", "jump", "loop", "return", "trap", "unreachable", "unreached"]
}

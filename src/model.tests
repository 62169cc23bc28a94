// Sends random sessions, with gaps and repeats, and checks the printed reports against a plain
// model. The model is written from SPEC.md, and knows places only by their text.
import random
import ./audits { Audit }

const keys: List<Text> = ["Tab", "Shift+Tab", "Escape", "Enter"]
const out = "- - -"
const places: List<Text> = ["/ - a", "/ - b", "/ - c", "/ - d", "/ m x", "/ m y", "/ m/n z", out]
const declarations: List<Text> = ["/ - - a b c d", "/ m Escape x y", "/ m/n Escape,Enter z"]

fn exit_keys(place: Str) -> [Text] {
  keys[..if place.starts_with("/ - ") { 2 } else if place.starts_with("/ m ") { 3 } else { 4 }]
}

// `action` is LOAD, FOCUS or a key.
data Sent { session: Int, number: Int, action: Text, place: Text }

fn Sent.line(self) -> Text {
  if keys.has(@action) {
    "KEY s{@session} {@number} {@action} {@place}"
  } else {
    "{@action} s{@session} {@number} {@place}"
  }
}

// Makes up a site, and two sessions on it whose events are mixed, and now and then lost or
// repeated.
fn random_events(seed: Int) -> List<Sent> {
  var rng = random.new(u64(seed))
  targets = List.filled_by(places.size * keys.size, i => {
    if rng.below(2) == 0 { i / keys.size } else { rng.below(places.size) }
  })

  var events = List<Sent>(), at = [0, 0], numbers = [0, 0]
  for _ in 0..rng.below(120) {
    session = rng.below(2)
    numbers[session] += 1
    key = rng.below(keys.size)
    var action = keys[key]
    if numbers[session] == 1 or rng.below(12) == 0 {
      action = if rng.below(2) == 0 { "LOAD" } else { "FOCUS" }
      at[session] = if action == "LOAD" { 0 } else { rng.below(places.size) }
    } else {
      at[session] = targets[at[session] * keys.size + key]
    }

    if rng.below(20) == 0 { continue }
    events.push(Sent { session, number: numbers[session], action, place: places[at[session]] })
    if rng.below(20) == 0 { events.push(events[rng.below(events.size)]) }
  }

  events
}

// Counts each move, by where it starts, its key and where it ends.
type Model { moves: Map<(Text, Text, Text), Int> = Map() }

fn Model.new(events: [Sent]) -> Model {
  var model = Model {}
  for i, event in events {
    if not keys.has(event.action) or events[..i].has(event) { continue }
    before = events.first_where(it => it.session == event.session and it.number == event.number - 1)
      else continue
    if before.place != out {
      model.moves.increment((before.place, event.action, event.place))
    }
  }

  model
}

fn Model.after(self, froms: Set<Text>, key: Str) -> Set<Text> {
  Set.of(@moves.keys().filter(it => froms.has(it.0) and it.1 == key).map(it => it.2))
}

fn Model.reachable(self, start: Text) -> Set<Text> {
  var seen = Set.of([start])
  for _ in places {
    for key in keys { seen.add_all(@after(seen, key)) }
  }

  seen
}

fn Model.untried(self, place: Text) -> List<Text> {
  exit_keys(place).filter(key => @after(Set.of([place]), key).is_empty())
}

fn Model.is_in_trap(self, place: Text) -> Bool {
  @reachable(place).all(it => it != out and @untried(it).is_empty() and @reachable(it).has(place))
}

// Follows directions such as "load / - a then Tab*2 Enter", and returns where they can end.
fn Model.replay(self, directions: Str) -> Set<Text> {
  words = directions.words().list()
  var at = Set.of([words[1..4].join(" ")])
  for word in words[min(5, words.size)..] {
    (key, times) = word.cut('*')
    for _ in 0..((times else "1").to_int() else panic("it's a count")) { at = @after(at, key) }
  }

  at
}

fn Audit.rows(self, query: Str) -> List<List<Text>> {
  @ask(query).map(line => line.split_text(" | ").map(column => copy column))
}

fn check_map(audit: Audit, model: Model) {
  var listed = Map<(Text, Text, Text), Int>()
  for state in ["/ -", "/ m", "/ m/n"] {
    for row in audit.rows("MAP {state}") {
      listed[("{state} {row[0]}", row[1], row[2])] =
        row[3].cut(' ').0.to_int() else panic("it's a count")
    }
  }

  expect listed == model.moves
}

fn check_untried(audit: Audit, model: Model, events: [Sent]) {
  rows = audit.rows("UNTRIED -")
  seen = Set.of(events.map(it => it.place))
  expect Set.of(rows.map(it => it[0]))
    == Set.of(seen.keys().filter(it => it != out and not model.untried(it).is_empty()))
  for row in rows {
    expect row[1] == model.untried(row[0]).join(" ")
    expect model.replay(row[2]).has(row[0])
  }
}

// Returns the places that some session reached by keys alone, since a page load.
fn walked_to(events: [Sent]) -> Set<Text> {
  var walked = List<Sent>()
  for event in events {
    follows = walked.any(it => it.session == event.session and it.number == event.number - 1)
    if event.action == "LOAD" or (follows and keys.has(event.action)) { walked.push(event) }
  }

  Set.of(walked.map(it => it.place))
}

// Returns the kind of each finding.
fn check_findings(audit: Audit, model: Model, events: [Sent]) -> List<Text> {
  rows = audit.rows("FINDINGS -")
  var trapped = Set<Text>()
  for row in rows {
    expect not model.replay(row[3]).is_empty()
    if row[0] == "trap" { trapped.add_all(model.reachable(row[1])) }
    if row[0] == "unreachable" {
      walked = walked_to(events)
      expect not walked.has(row[1]) and walked.all(it => it == out or model.untried(it).is_empty())
    }
  }

  expect trapped == Set.of(places.filter(it => model.is_in_trap(it)))
  rows.map(it => it[0])
}

test "the reports on random sessions agree with a plain model" {
  set_time_limit(120s)
  var kinds = Set<Text>()
  for seed in 0..500 {
    events = random_events(seed)
    var audit = Audit()
    for declaration in declarations { audit.declare(declaration) }
    for event in events { audit.send(event.line()) }

    model = Model(events)
    check_map(audit, model)
    check_untried(audit, model, events)
    kinds.extend(check_findings(audit, model, events))
  }

  // The site is too small for a detour.
  expect kinds.keys().sorted() == ["jump", "loop", "return", "trap", "unreachable", "unreached"]
}

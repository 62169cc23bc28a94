import ./audits { place, Audit }
import ./site { KeyName }

const session_key: SessionKey = ("shop", "ann", "s")

fn tab(number: sessions.EventNumber, to: Str) -> Event {
  Event { number, action: :press("Tab"), place: place(to) }
}

// ## Quotas

test "a site at its quota can still replace a declaration, and doesn't hold up other sites" {
  var state = State {}
  quotas = Quotas { declarations: 1 }
  cart = PageState { page: "/cart", dialog: "-" }
  empty = Declaration { exit_keys: [], controls: [] }
  state.declare("shop", "ann", cart, empty, quotas)
  state.declare("shop", "ann", cart, empty, quotas)
  state.declare("shop2", "ann", cart, empty, quotas)
  expect state.declare(
    "shop",
    "ann",
    PageState { ..cart, dialog: "help" },
    empty,
    quotas,
  ) fails :full
}

test "the quota of declared controls is for all of a site's page states together" {
  var state = State {}
  quotas = Quotas { declared_controls: 3 }
  cart = PageState { page: "/cart", dialog: "-" }
  two = Declaration { exit_keys: [], controls: ["a", "b"] }
  state.declare("shop", "ann", cart, two, quotas)
  state.declare("shop", "ann", cart, two, quotas)
  expect state.declare("shop", "ann", PageState { ..cart, dialog: "help" }, two, quotas) fails :full
}

test "a new session, place or move is refused at its quota, and a known one isn't" {
  var state = State {}
  quotas = Quotas { sessions: 1, places: 2, moves: 2 }
  for i, control in ["a", "b", "a", "b"] {
    _ = state.record(session_key, tab(i + 1, control), quotas)
  }

  other_key: SessionKey = ("shop", "bo", "s")
  (key, event) =
    each((other_key, tab(1, "a")), (session_key, tab(9, "c")), (session_key, tab(5, "b")))
  expect state.record(key, event, quotas) fails :full
}

test "a wrong return is refused at its quota" {
  var state = State {}
  quotas = Quotas { wrong_returns: 0 }
  opening = Event { number: 2, action: :press("Enter"), place: place("help:close") }
  _ = state.record(session_key, tab(1, "a"), quotas)
  _ = state.record(session_key, opening, quotas)
  closing = Event { number: 3, action: :press("Escape"), place: place("b") }
  expect state.record(session_key, closing, quotas) fails :full
}

test "a new passage through the body is refused at its quota, and a known one isn't" {
  var state = State {}
  quotas = Quotas { passages: 1 }
  for i, control in ["a", "body", "a", "body", "a", "body"] {
    _ = state.record(session_key, tab(i + 1, control), quotas)
  }

  expect state.record(session_key, tab(7, "b"), quotas) fails :full
}

test "typing is accepted on a site that has no room for another move" {
  var state = State {}
  quotas = Quotas { moves: 0 }
  _ = state.record(session_key, tab(1, "a"), quotas)
  expect state.record(session_key, Event { ..tab(2, "a"), action: :press("x") }, quotas)
    == :typed_in_place
}

// ## Rules

// Returns whether the rules allow this edit, after one event.
fn is_allowed(make_edit: fn(edit State) fails Rejection) -> Bool {
  var before = State {}
  _ = before.record(session_key, tab(1, "a"))

  var after = copy before, tx = saved_state.fake_tx("", Moment.epoch())
  make_edit(edit after)
  saved_state.run_rules(before, after, edit tx)
  tx.broken_rule is none
}

test "the rules refuse to forget a session, or to save a move to an unknown place" {
  expect is_allowed(state => { _ = state.record(session_key, tab(2, "b")) })
  expect not is_allowed(state => state.sessions.remove(session_key))
  stray = Move { from: place("a"), key: "Tab", to: place("x") }
  expect not is_allowed(state => state.moves.put(("shop", stray), Tally { times: 1 }))
}

test "the rules refuse a passage whose moves aren't on the map, or don't meet" {
  arriving = Move { from: place("a"), key: "Tab", to: place("body") }
  leaving = Move { from: place("body"), key: "Tab", to: place("a") }
  (passage, is_valid) = each(
    (Passage { arriving, leaving }, true),
    (Passage { arriving, leaving: Move { ..leaving, key: "End" } }, false),
    (Passage { arriving: Move { ..arriving, key: "End" }, leaving }, false),
    (Passage { arriving, leaving: arriving }, false),
  )

  expect is_valid == is_allowed(state => {
    _ = state.record(session_key, tab(2, "body"))
    _ = state.record(session_key, tab(3, "a"))
    state.passages.put(("shop", passage), Seen {})
  })
}

// ## Typed characters, and the browser's presses

test "a character goes by the exit keys of the state that it's pressed in, on its own site" {
  var audit = Audit()
  audit.state.declare("blog", "ann", place("a").state, Declaration {
    exit_keys: ["q"],
    controls: [],
  })

  audit.declare("/ m q x")
  audit.load("a q m:x Q m:x Shift+q m:x %71 m:x q a")
  expect audit.ask("MAP / -") == ["a | (typed,hidden) | / m x | 1 time"]
  expect audit.ask("MAP / m") == ["x | q | / - a | 1 time"]

  audit.declare("/ m - x")
  audit.load("m:x q m:x")
  expect audit.ask("MAP / m") == ["x | q | / - a | 1 time"]
}

test "no declaration makes a typed move count as trying an exit key" {
  var audit = Audit()
  audit.declare("/ - {typed_key} a")
  audit.load("a q b")
  expect audit.ask("UNTRIED /")[0] == "/ - a | Tab Shift+Tab (typed hidden) | load / - a"
}

// Returns its places, its moves and its first session.
fn Audit.stored(self) -> (List<((Name, Place), Arrivals)>, List<((Name, Move), Tally)>, Session) {
  (
    @state.places.all().to_list(),
    @state.moves.all().to_list(),
    @state.session(("shop", "ann", "s1")),
  )
}

test "a press that's the browser's is stored just as a click at its place would be" {
  (key, to) = each(("F5", "m:x"), ("Ctrl+r", "body"), ("Alt+Tab", "out"), ("q", "out"))
  var pressed = Audit()
  pressed.declare("/ - {key} a")  // It isn't pressed in this state.
  pressed.load("a Enter m:x")

  var clicked = copy pressed
  reached = place(to).text()
  pressed.send("KEY s1 3 {key} {reached}")
  clicked.send("FOCUS s1 3 {reached}")
  expect pressed.stored() == clicked.stored()
}

test "a reload that isn't joined is no click, and another key that reloads is a move" {
  var audit = Audit()
  audit.declare("/ - - a z")
  audit.load("a Shift+F5 a Ctrl+R a")
  expect audit.ask("MAP / -") == ["a | Ctrl+R | / - a | 1 time", "a | Shift+F5 | / - a | 1 time"]
  expect audit.ask("FINDINGS -").any(it => it.starts_with("unreached | / - z |"))

  audit.send("KEY s1 9 F5 / - z")
  expect not audit.ask("FINDINGS -").any(it => it.contains("| / - z |"))
}

// ## Data from older versions, which older_data.stet numbers

// Sends a session's events as version 2 did, which took a press that stays at the body for an
// arrival, and every key for a move by that name.
fn Audit.load_as_version_2(edit self, walk: Str) {
  words = walk.words().list()
  var from = place(words[0]), approach = Approach.by_load
  @load(words[0])
  for i in 1..words.size by 2 {
    move = Move { from, key: KeyName(words[i]), to: place(words[i + 1]) }
    @state.add_move("shop", move, none, if from.is_body() { approach } else { :unknown })
    from = move.to
    approach = :by_move(move)
  }
}

// Leaves the moves as version 1 saved them.
fn Audit.forget_arrivals(edit self) {
  for key in @state.passages.all().keys() { @state.passages.remove(key) }
  for (key, tally) in @state.moves.all().to_list() {
    @state.moves.put(key, Tally { times: tally.times, returns: tally.returns })
  }
}

// Adds a session as version 1 or version 2 saved it.
fn saved_without_stops(walk: Str) -> Audit {
  var audit = Audit()
  audit.load_as_version_2(walk)
  if each(false, true) { audit.forget_arrivals() }
  audit
}

test "moves that were saved without their arrivals have steps that begin with focus" {
  var audit = Audit()
  audit.load("body Tab a Enter m:body Tab m:x Escape b")
  audit.forget_arrivals()

  finding = "return | / m x | Escape closes it and goes to b, but it was opened from a"
  expect audit.ask("FINDINGS /") == ["{finding} | focus / m x then Escape"]
  expect audit.ask("UNTRIED /").has("/ - a | Tab Shift+Tab | focus / - a")

  audit.load("body Tab a Enter m:body Tab m:x")
  expect audit.ask("FINDINGS /") == ["{finding} | load / - body then Tab Enter Tab Escape"]
}

test "steps don't take a press that stayed at the body for an arrival, even if it was saved as one" {
  var audit = Audit()
  walk = "body Escape body Tab editor Escape body Escape body Tab pay"
  audit.load_as_version_2(walk)
  expect audit.ask("UNTRIED /").has("/ - pay | Tab Shift+Tab | focus / - pay")

  audit.load(walk)
  expect audit.ask("UNTRIED /").has("/ - pay | Tab Shift+Tab | load / - body then Tab Escape Tab")
}

test "a finding has steps even if its press at the body was only saved after one that stayed" {
  var audit = Audit()
  audit.declare("/ - - a body")
  audit.load_as_version_2("body Escape body Tab a")
  expect audit.ask("FINDINGS /") == [
    "jump | / - body | Tab goes against reading order, to a | focus / - body then Tab",
    "loop | / - body | nobody has got out of body, but 2 moves are untried | load / - body",
  ]
}

test "a key that was saved without its stop has to be tried again" {
  audit = saved_without_stops("body Escape body Tab a Enter body Escape body Shift+Tab a")
  expect audit.ask("UNTRIED /").filter(it => it.starts_with("/ - body | Tab Shift+Tab |")).size == 2
}

// F6 only makes a move to the browser while it's an exit key.
fn Audit.load_with_f6(edit self, walk: Str) {
  @declare("/ - F6")
  @load(walk)
  @declare("/ - -")
}

test "a way out that was saved without its stop keeps a trap off the list until it's explained" {
  var audit = saved_without_stops("a Tab body Escape body F6 out")
  audit.declare("/ - -")
  audit.load("a Shift+Tab a Tab body Shift+Tab a Tab body Tab a")
  expect audit.ask("FINDINGS /").is_empty()

  explanations = ["a Tab body F6 body", "body F6 out"]
  first = each(0, 1)
  audit.load_with_f6(explanations[first])
  expect audit.ask("FINDINGS /").is_empty()

  audit.load_with_f6(explanations[1 - first])
  expect audit.ask("FINDINGS /")
    == ["trap | / - a | no exit key leads out of a, body | load / - a then Tab*2"]
}

test "a key that stayed at the body, and then got out, isn't forgotten in old data" {
  var audit = saved_without_stops("body Tab body Tab a")
  audit.declare("/ - -")
  audit.load("body Shift+Tab body Tab body")
  expect audit.ask("FINDINGS /").is_empty()
}

test "a visit that was saved so that steps can't follow it doesn't displace one that they can" {
  var audit = Audit()
  audit.load("a Enter m:x Enter m:body Tab m:close Enter b")
  audit.forget_arrivals()
  audit.load("a Enter m:x Escape b")
  expect audit.ask("FINDINGS /") is [only] and only.ends_with("| load / - a then Enter Escape")
}

test "characters that an older version stored stay as they are" {
  var audit = Audit()
  audit.load_as_version_2("a x a y b")
  audit.load("a x a y b")
  expect audit.ask("MAP / -")
    == ["a | (typed,hidden) | / - b | 1 time", "a | x | / - a | 1 time", "a | y | / - b | 1 time"]
}

test "the browser's presses that an older version stored are still moves" {
  var audit = Audit()
  audit.declare("/ - - a")
  audit.load_as_version_2("a Tab a Shift+Tab a Alt+Tab out")
  expect audit.ask("MAP / -").has("a | Alt+Tab | - - - | 1 time")
  expect audit.ask("FINDINGS -").is_empty()
}

test "a declaration that an older version stored is nobody's own" {
  var audit = Audit()
  declaration = Declaration { exit_keys: ["q", "F6"], controls: ["a"] }
  audit.state.declarations.put(("shop", place("a").state), declaration)
  audit.load("a q a F6 out")
  expect audit.ask("MAP / -") == ["a | F6 | - - - | 1 time"]
  expect audit.ask("UNTRIED /") == ["/ - a | Tab Shift+Tab q | load / - a"]

  audit.declare("/ - q,F6 a")
  audit.load("a q a")
  expect audit.ask("UNTRIED /") == ["/ - a | Tab Shift+Tab | load / - a"]
}

// Checks printed steps by following them on the plain model.
import ./plain { fewest_presses, one_if_typed, position, Model, Position, Stop, Visit }
import ./sites { declared_places, is_above, state_of }
import ./surveys { Survey }

// ## Following steps

// Returns each key that's pressed in directions such as "load / - a then Tab*2 Enter".
fn keys_in(directions: Str) -> List<Text> {
  words = directions.words().list()
  words[min(5, words.size)..].flat_map(word => {
    (key, times) = word.cut('*')
    List.filled((times else "1").to_int() else panic("it's a count"), copy key)
  })
}

fn start_of(directions: Str) -> Position {
  words = directions.words().list()
  position(words[1..4].join(" "), words[0])
}

// Returns where these keys can end, by presses that someone made from the same position.
fn Model.press(self, starts: [Position], pressed: [Text]) -> List<Position> {
  var at = Set.of(starts)
  for key in pressed {
    at = Set.of(@presses.keys().filter(it => at.has(it.0) and it.1 == key).map(it => it.2))
  }

  at.keys()
}

// Follows directions, and returns where they can end.
fn Model.replay(self, directions: Str) -> Set<Stop> {
  start = start_of(directions)
  expect directions.starts_with("focus ") or @loads.has(start)
  Set.of(@press([start], keys_in(directions)).map(it => it.stop()))
}

// Returns how directions can be at this place after their first `count` keys.
fn Model.passing(self, directions: Str, count: Int, place: Str) -> List<Position> {
  pressed = keys_in(directions)
  if not (0 <= count <= pressed.size) { return [] }
  @press([start_of(directions)], pressed[..count]).filter(it => it.place == place)
}

// Whether directions end with `count` presses that go from one place to another.
fn Model.ends_between(self, directions: Str, count: Int, from: Str, to: Str) -> Bool {
  pressed = keys_in(directions)
  @press(@passing(directions, pressed.size - count, from), pressed.last_items(count))
    .any(it => it.place == to)
}

// Returns each way that directions can begin by going to the nearest of these stops, with the keys
// that are then left. If no steps from a load get to any, they have to start at one, or else lead
// up to a drop.
fn Model.arrivals(self, directions: Str, goals: [Stop]) -> List<(Position, List<Text>)> {
  pressed = keys_in(directions)
  start = start_of(directions)
  ways = @costs(@loads.keys(), _ => true).entry_list().filter(it => goals.has(it.key.stop()))
  least = ways.map(it => it.value).min() else {
    expect directions.starts_with("focus ")
    most = if goals.any(it => it.drop != "") { pressed.size } else { 0 }
    return List.filled_by(most + 1, count => count).flat_map(count => {
      @press([start], pressed[..count])
        .filter(it => goals.has(it.stop()))
        .map(at => (at, copy pressed[count..]))
    })
  }

  expect directions.starts_with("load ")
  @press([start], pressed.first_items(least.1))
    .filter(at => ways.any(it => it.key == at and it.value == least))
    .map(at => (at, copy pressed[least.1..]))
}

// ## Stops

// They're the best way to the stop, and a drop's end with that drop. `ways` are from the loads.
pub fn check_stop_steps(
  model: Model,
  ways: Map<Position, (Int, Int)>,
  stop: Stop,
  directions: Str,
) {
  expect model.replay(directions).has(stop)
  if fewest_presses(ways, at => at.stop() == stop) is some(presses) {
    expect directions.starts_with("load") and keys_in(directions).size == presses
  } else if stop.drop == "" {
    expect directions == "focus {stop.place}"
  }

  if stop.drop != "" {
    expect model.ends_between(directions, 1, stop.drop.cut_last(' ').0, stop.place)
  }
}

// ## Findings

// A finding's steps can be followed, and show what its line says.
pub fn check_steps(survey: Survey, row: [Text]) {
  [kind, place, message, directions] = row else panic("a finding has four columns")
  model = survey.model
  expect not model.replay(directions).is_empty()

  words = message.words().list()
  match kind {
    "trap" | "loop" => {
      members = survey.loop_in(row) else panic("it's a loop's line")
      check_loop_steps(model, members, place, directions)
    }
    "unreachable" | "unreached" => check_missed_steps(model, place, directions)
    "return" => check_return_steps(model, place, message, directions)
    "jump" => {
      expect keys_in(directions).last() == words[0]
      expect model.ends_between(directions, 1, place, "{state_of(place)} {words[6]}")
    }
    "detour" => {
      count = words[words.size - 2].to_int() else panic("it's a count")
      expect model.ends_between(directions, count, place, "{state_of(place)} {words[0]}")
    }
    else => panic("there's no such kind of finding")
  }
}

// Whether these keys are Tabs that go on until focus is at a stop where it has been, or can't go
// on.
fn Model.tabs_around(self, at: Position, pressed: [Text], visited: [Stop]) -> Bool {
  if visited.has(at.stop()) { return pressed.is_empty() }
  nexts = @press([at], ["Tab"])
  if nexts.is_empty() { return pressed.is_empty() }
  pressed.first() == "Tab"
    and nexts.any(next => @tabs_around(next, pressed[1..], visited + [at.stop()]))
}

// They go to the loop's nearest member, which is the one that the line names, and then around.
fn check_loop_steps(model: Model, members: [Stop], place: Text, directions: Str) {
  expect model.arrivals(directions, members)
    .any(((at, rest)) => at.place == place and model.tabs_around(at, rest, []))
}

// They go to the last control before it that keys reach from a load, or else into its state, and
// then press Tab if anyone has.
fn check_missed_steps(model: Model, place: Text, directions: Str) {
  entered = model.led_to(model.loaded()).keys().filter(it => state_of(it) == state_of(place))
  order = model.site.declarations.flat_map(it => declared_places(it))
  earlier = order[..order.find(place) else panic("it's declared")].filter(it => entered.has(it))
  places = if earlier.is_empty() { entered[..] } else { earlier.last_items(1) }

  // `focus` can put it at a body, however others came there.
  goals = places.map(it => Stop { place: it, drop: "" })
    + model.stops.keys().filter(it => places.has(it.place) and directions.starts_with("load "))
  expect model.arrivals(directions, goals).any(((at, rest)) => {
    if model.press([at], ["Tab"]).is_empty() { rest.is_empty() } else { rest == ["Tab"] }
  })
}

// ## Wrong returns

// Whether directions open the dialog as this visit did, stay in it, and close it as the visit did.
// If no steps get from the opening to the closing, they needn't open it.
fn Model.repeats(self, directions: Str, visit: Visit) -> Bool {
  pressed = keys_in(directions)
  if pressed.last() != visit.key or not @ends_between(directions, 1, visit.from, visit.to) {
    return false
  }

  for i in 0..pressed.size - 1 {
    if pressed[i] != visit.opening_key { continue }
    var at = @passing(directions, i, visit.opener)
    for key in pressed[i..pressed.size - 1] {
      at = @press(at, [key]).filter(it => is_above(it.place, visit.opener))
    }

    if at.any(it => @can_close(it, visit)) { return true }
  }

  @cost_inside(visit) is none
}

// Returns the doubts and presses in the best way from a visit's opening to its closing.
fn Model.cost_inside(self, visit: Visit) -> (Int, Int)? {
  opened = position(visit.inside, "{visit.opener} {visit.opening_key}")
  @costs([opened], place => is_above(place, visit.opener))
    .filter_map((at, cost) => if @can_close(at, visit) { cost } else { none })
    .min()
}

// The same, from a load to where its opening key is pressed.
fn Model.cost_before(self, visit: Visit) -> (Int, Int)? {
  @costs(@loads.keys(), _ => true)
    .filter_map((at, cost) => if @can_open(at, visit) { cost } else { none })
    .min()
}

fn Model.can_open(self, at: Position, visit: Visit) -> Bool {
  at.place == visit.opener and @press([at], [visit.opening_key]).any(it => it.place == visit.inside)
}

fn Model.can_close(self, at: Position, visit: Visit) -> Bool {
  at.place == visit.from and @press([at], [visit.key]).any(it => it.place == visit.to)
}

// They repeat a visit that the line describes, and no other visit of that finding has better ones.
pub fn check_return_steps(model: Model, place: Text, message: Str, directions: Str) {
  shown = model.wrong_returns().filter(visit => {
    visit.from == place and visit.message() == message and model.repeats(directions, visit)
  })

  expect not shown.is_empty()

  followable = model.wrong_returns()
    .filter(it => it.fault() == shown[0].fault() and model.cost_inside(it) is not none)
  expect followable.is_empty() or shown.any(it => followable.has(it))

  costs = followable.filter_map(visit => {
    before = try model.cost_before(visit)
    inside = try model.cost_inside(visit)
    doubts = before.0 + one_if_typed(visit.opening_key) + inside.0 + one_if_typed(visit.key)
    (doubts, before.1 + 1 + inside.1 + 1)
  })

  if costs.min() is some((_, presses)) {
    expect directions.starts_with("load ") and keys_in(directions).size == presses
  }
}

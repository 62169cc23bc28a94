import ./audits { columns, Audit }

// Takes the arguments of each DECLARE, and sessions that each begin with a load.
fn audited(declarations: [Str], walks: [Str]) -> Audit {
  var audit = Audit()
  for declaration in declarations { audit.declare(declaration) }
  for walk in walks { audit.load(walk) }
  audit
}

// Returns each line's verdict, kind and place.
fn verdicts(earlier: Audit, here: Audit, scope: Scope = :whole_site) -> List<Text> {
  here.retest(earlier, scope).map(line => columns(line)[..3].join(" | "))
}

test "a trap is new if nothing matches it, and a loop or an unreached control isn't listed" {
  earlier = audited([], ["a Tab b"])
  var here = audited(["/ - - a z"], ["a Tab a"])
  expect verdicts(earlier, here).is_empty()

  here.load("a Shift+Tab a")
  expect verdicts(earlier, here) == ["new | trap | / - a", "new | unreachable | / - z"]
}

test "loops at a body only match if they share its stop, however the two maps are numbered" {
  earlier = audited([], ["m Enter body Tab body"])
  expect verdicts(earlier, audited([], ["a Tab m Tab z", "m Enter body Tab body"]))
    == ["unsure | loop | / - body"]

  other_stop = each("body Tab body", "m Escape body Tab body", "a Enter body Tab body")
  expect verdicts(earlier, audited([], [other_stop])) == ["retry | loop | / - body"]
}

test "a page picks lines, and doesn't hide a match on another page" {
  earlier = audited([], ["a Tab /p::b Tab a"])
  expect verdicts(earlier, Audit(), :page(each("/", "/p"))) == ["retry | loop | / - a"]

  here = audited([], ["/p::b Tab /p::b"])
  expect verdicts(earlier, here, :page("/p")) == ["unsure | loop | /p - b"]
  expect verdicts(earlier, here, :page("/")).is_empty()
}

test "returns match by opener and dialog, wherever they go" {
  earlier = audited([], ["a Enter m:x Escape b", "a Enter n:x Escape b", "c Enter m:x Escape b"])
  expect verdicts(earlier, audited([], ["a F1 m:y Enter d"]))
    == ["still | return | / m y", "retry | return | / n x", "retry | return | / m x"]
}

// ## Gone

test "a control is removed once its state is declared without it, unless focus has been on it" {
  earlier = audited(["/ - - a z"], ["a Tab out"])
  var here = audited(["/ m - a"], [])
  expect verdicts(earlier, here) == ["retry | unreached | / - z"]

  here.declare("/ - - a renamed")
  expect verdicts(earlier, here) == ["gone | unreached | / - z"]

  here.click("z")
  expect verdicts(earlier, here) == ["retry | unreached | / - z"]
}

test "a loop is gone once all its controls are, whatever its body" {
  earlier = audited(["/ - - a b"], ["a Tab b Tab body Tab a"])
  expect verdicts(earlier, audited(["/ - - b"], [])) == ["retry | loop | / - a"]
  expect verdicts(earlier, audited(["/ - - c"], [])) == ["gone | loop | / - a"]
}

test "the body is never removed" {
  earlier = audited(
    ["/ - - a body", "/ m - body"],
    ["body Tab a Enter body Tab body", "body F1 m:body Escape a"],
  )
  expect verdicts(earlier, audited(["/ - -", "/ m -"], []))
    == ["retry | return | / m body", "retry | jump | / - body", "retry | loop | / - body"]
}

const two_closings: List<Str> = ["a Enter m:x Escape b", "a Enter m:x Tab m:y Enter b"]

test "a return is gone with its opener, or with every control that closed it wrongly" {
  earlier = audited(["/ - - a b", "/ m - x y"], two_closings)
  expect verdicts(earlier, audited(["/ - - a", "/ m - y"], [])) is [only]
    and only.starts_with("retry |")
  expect verdicts(earlier, audited([each("/ - - b", "/ m -")], [])) == ["gone | return | / m x"]
}

test "a control that the earlier site doesn't declare is neither gone nor left aside" {
  var earlier = audited(["/ m - y", "/ n - v"], two_closings)
  earlier.load("n:v Tab n:w Tab n:v")
  here = audited(["/ - - a", "/ m - y", "/ n - v"], ["a Enter m:y Enter a", "n:v Tab out"])
  deleted = audited(["/ - -", "/ m -", "/ n -"], [])
  lines = ["return | / m x", "loop | / n v"]
  expect verdicts(earlier, here) == lines.map(it => "retry | {it}")
  expect verdicts(earlier, deleted) == lines.map(it => "retry | {it}")

  earlier.declare("/ m - x y")
  earlier.declare("/ n - v w")
  expect verdicts(earlier, here) == lines.map(it => "fixed | {it}")
  expect verdicts(earlier, deleted) == lines.map(it => "gone | {it}")
}

const seven_controls = "/ - - a b c d e f g"
const long_way = "a Tab c Tab d Tab e Tab f Tab g Tab b"

test "a jump or a detour is gone with the control where it starts" {
  earlier = audited([seven_controls], [long_way])
  expect verdicts(earlier, audited(["/ - - a g"], []))
    == ["retry | jump | / - g", "retry | detour | / - a"]
  expect verdicts(earlier, audited(["/ - - b"], []))
    == ["gone | jump | / - g", "gone | detour | / - a"]
}

// ## Fixed

// Returns the verdict on the only line of this kind.
fn verdict_on(kind: Str, earlier: Audit, here: Audit) -> Text {
  rows = here.retest(earlier).map(line => columns(line))
  [row] = rows.filter(it => it[1] == kind) else panic("there's one")
  row[0]
}

test "a missed control is fixed by a load there, and not by keys that steps couldn't follow" {
  earlier = audited(["/ - - a z"], ["a Tab out"])
  expect verdict_on("unreached", earlier, audited([], ["z"])) == "fixed"

  var here = audited(["/ - - a z"], ["a Enter body"])
  here.click("body Tab z")
  expect verdict_on("unreached", earlier, here) == "retry"
}

test "a return isn't fixed by another key or opener, or by a closing whose opening wasn't seen" {
  earlier = audited([], ["a Enter m:x Escape b"])
  var here = audited([], ["a Enter m:x Enter a", "b Enter m:x Escape b"])
  here.click("m:x Escape a")
  expect verdict_on("return", earlier, here) == "retry"

  here.load("a F1 m:x Escape a")
  expect verdict_on("return", earlier, here) == "fixed"
}

test "a return leaves a removed control's closing aside" {
  earlier = audited(["/ m - x y"], two_closings)
  var here = audited(["/ m - y"], [])
  expect verdicts(earlier, here) == ["retry | return | / m y"]

  here.load("a Enter m:y Enter a")
  expect verdicts(earlier, here) == ["fixed | return | / m x"]
}

test "a jump is only fixed by its own key, going to another declared control or the browser" {
  earlier = audited(["/ - - a b"], ["b Tab a"])
  declarations = ["/ - - a b c", "/ m - x"]
  not_yet = each("b Tab b", "b Tab body", "b Tab unknown", "b Down c", "b Tab /p::c")
  expect verdict_on("jump", earlier, audited(declarations, [not_yet])) == "retry"

  onward = each("b Tab c", "b Tab out", "b Tab m:x")
  expect verdict_on("jump", earlier, audited(declarations, [not_yet, onward])) == "fixed"
}

test "a detour is fixed once Tab is tried, and whatever is now read next is five presses away" {
  (controls, walk, verdict) = each(
    ("a b", "a Tab c Tab d Tab e Tab f Tab b", "fixed"),
    ("a b", "a Tab c Tab d Tab e Tab f Tab g Tab b", "still"),
    ("a b", "a Down b", "retry"),
    ("a b", "a Tab c", "retry"),
    ("a b", "a Tab m:x Tab b", "retry"),
    ("a c b", "a Tab c", "fixed"),
    ("b a", "a Tab out", "fixed"),
    ("b a", "a", "retry"),
  )
  earlier = audited([seven_controls], [long_way])
  expect verdict_on("detour", earlier, audited(["/ - - {controls}"], [walk])) == verdict
}

test "a way out of a loop isn't joined across a gap" {
  earlier = audited([], ["a Tab a"])
  var here = audited([], ["a Tab b"])
  here.send("KEY s1 4 Tab - - -")
  expect verdict_on("loop", earlier, here) == "retry"

  here.click("b Tab out")
  expect verdict_on("loop", earlier, here) == "fixed"
}

test "a way out of a loop has to leave all of its states, and may pass through other dialogs" {
  (walk, verdict) = each(
    ("m:x Tab m/sure:yes", "retry"),
    ("m:x Tab n:z", "retry"),
    ("m:x Tab n/more:z", "retry"),
    ("m:x Tab mn:z", "retry"),
    ("m:x Tab mn:z Enter a", "fixed"),
    ("m:x Tab m/sure:yes Enter a", "fixed"),
    ("m:x Tab /p:m:x", "retry"),
    ("m:x Tab /p:m:x Escape /p::a", "fixed"),
  )

  // Its only stop in the dialog n is a body.
  earlier = audited([], ["m:x Tab n:body Tab m:x"])
  expect verdict_on("loop", earlier, audited([], [walk])) == verdict
}

test "a way out may end in a dialog below any of a loop's states, unless it's within another" {
  (earlier_walk, end, verdict) = each(
    ("m/n/o:x Tab m/n/o:x", "m/n:y", "fixed"),
    ("m/n/o:x Tab m/n/o:x", "m:y", "fixed"),
    ("m/n/o:x Tab m/n/o:x", "m/k:y", "retry"),
    ("m/n/o:x Tab m/n/o:x", "/p:m:y", "retry"),
    ("m/n/o:x Tab k/j:body Tab m/n/o:x", "k:y", "fixed"),
    ("m/n/o:x Tab m:body Tab m/n/o:x", "m/n:y", "retry"),
    ("m/n/o:x Tab body Tab m/n/o:x", "m:y", "retry"),
  )
  expect verdict_on("loop", audited([], [earlier_walk]), audited([], ["m/n/o:x Tab {end}"]))
    == verdict
}

test "a link gets out of a loop if its key is declared here, whatever was declared earlier" {
  earlier = audited(["/ - F6 a"], ["a Tab a"])
  var here = audited([], ["a F6 /p::b"])
  expect verdict_on("loop", earlier, here) == "retry"

  here.declare("/ - F6 a")
  expect verdict_on("loop", earlier, here) == "fixed"
}

test "a way out of a loop goes by stops" {
  earlier = audited([], ["a Tab a"])
  var here = audited([], ["a Escape body", "body Tab out", "b Escape body Tab out"])
  expect verdict_on("loop", earlier, here) == "retry"

  here.load("a Escape body Escape body Tab out")
  expect verdict_on("loop", earlier, here) == "fixed"
}

test "a loop that's wholly at a body is judged from its own stops" {
  earlier = audited([], ["a Enter body Tab body"])
  var here = audited([], ["body Tab out", "a Escape body Tab out", "a Tab out"])
  expect verdict_on("loop", earlier, here) == "retry"

  here.load("a Enter body Tab out")
  expect verdict_on("loop", earlier, here) == "fixed"
}

test "loops in the same states are each judged from their own controls" {
  earlier = audited([], ["a Tab a", "b Tab m:x Tab b", "c Tab c", "n:x Tab n:x"])
  here = audited([], ["b Tab a Tab out", "m:x Escape c", "n:x Escape c"])
  expect verdicts(earlier, here) == [
    "retry | loop | / - b",
    "retry | loop | / - c",
    "fixed | loop | / - a",
    "fixed | loop | / n x",
  ]
}

test "a return by a typed character is fixed by any typed character, but not by a declared one" {
  earlier = audited([], ["a Enter m:x 1 m:x 2 b"])
  var here = audited(["/ m 2 x"], ["a Enter m:x 2 a"])
  expect verdict_on("return", earlier, here) == "retry"

  here.load("a Enter m:x 3 m:x 4 a")
  expect verdict_on("return", earlier, here) == "fixed"
}

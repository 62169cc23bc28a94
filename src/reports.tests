import ./audits { Audit }

test "sessions are combined into a map for each page state" {
  var audit = Audit()
  audit.declare("/ - - search help")
  audit.declare("/about - -")
  audit.load("body Tab search Tab help Enter help:close")
  audit.load("body Tab search Tab out")

  expect audit.ask("STATES") == [
    "/ - | 2 declared | 3 seen | 4 moves",
    "/ help | undeclared | 1 seen | 0 moves",
    "/about - | 0 declared | 0 seen | 0 moves",
  ]
  expect audit.ask("MAP / -") == [
    "body | Tab | / - search | 2 times",
    "help | Enter | / help close | 1 time",
    "search | Tab | - - - | 1 time",
    "search | Tab | / - help | 1 time",
  ]
  expect audit.ask("MAP / - 3") == ["search | Tab | / - help | 1 time"]
  expect audit.ask("MAP / help").is_empty()
}

test "untried moves come with the shortest observed way to where they start" {
  var audit = Audit()
  audit.declare("/ - Escape,Tab a b c")
  audit.load("body Tab a Tab b Tab c Tab out")
  audit.load("body Tab a Enter c Enter /cart::pay")
  audit.click("a Escape a Shift+Tab out")
  audit.click("hidden Tab hidden")

  expect audit.ask("UNTRIED /") == [
    "/ - hidden | Shift+Tab Escape | focus / - hidden",  // It's in a loop, so it comes first.
    "/ - b | Shift+Tab Escape | load / - body then Tab*2",
    "/ - body | Shift+Tab Escape | load / - body",
    "/ - c | Shift+Tab Escape | load / - body then Tab Enter",
  ]
  expect audit.ask("UNTRIED - 4")
    == ["/cart - pay | Tab Shift+Tab | load / - body then Tab Enter*2"]
}

test "a key that was pressed across a gap hasn't been tried, and isn't in a route" {
  var audit = Audit()
  audit.load("body")
  audit.land("a Tab b")
  expect audit.ask("UNTRIED /") == [
    "/ - a | Shift+Tab | focus / - a",
    "/ - b | Tab Shift+Tab | focus / - b",
    "/ - body | Tab Shift+Tab | load / - body",
  ]
}

test "a route doesn't go into a dialog by one opener and out by another" {
  var audit = Audit()
  audit.load("a Enter edit:ok Escape a Tab b Tab c Tab d Enter edit:ok Escape d")
  audit.land("edit:ok Escape c")
  audit.click("e Enter edit:ok Escape e")
  expect audit.ask("UNTRIED /").has("/ - c | Shift+Tab | load / - a then Tab*2")
  expect audit.ask("UNTRIED /").has("/ - d | Tab Shift+Tab | load / - a then Tab*3")
  expect audit.ask("UNTRIED /").has("/ - e | Tab Shift+Tab | focus / - e")
}

test "a route closes a dialog that the page loads with" {
  var audit = Audit()
  audit.load("cookies:accept Enter a")
  expect audit.ask("UNTRIED /").has("/ - a | Tab Shift+Tab | load / cookies accept then Enter")
}

test "a route uses Tab where another key goes to the same place" {
  var audit = Audit()
  audit.load("a Shift+Tab b Tab a Tab b Tab a")
  expect audit.ask("UNTRIED /") == ["/ - b | Shift+Tab | load / - a then Tab"]
}

test "steps go on from the body as someone did who had come there the same way" {
  var audit = Audit()
  audit.declare("/cart - - logo search size pay")
  audit.send("LOAD s 1 /cart - body")
  audit.send("KEY s 2 Tab /cart - logo")
  audit.send("KEY s 3 Tab /cart - search")
  audit.send("KEY s 4 Tab /cart - size")
  audit.send("KEY s 5 Enter /cart guide close")
  audit.send("KEY s 6 Escape /cart - body")
  audit.send("KEY s 7 Shift+Tab /cart - size")
  expect audit.ask("FINDINGS /cart")[0]
    == "return | /cart guide close | Escape closes it and goes to body, but it was opened from size | load /cart - body then Tab*3 Enter Escape"

  audit.send("KEY s 8 Enter /cart guide close")
  audit.send("KEY s 9 Escape /cart - body")
  audit.send("KEY s 10 Tab /cart - pay")
  expect audit.ask("UNTRIED /cart")
    .has("/cart - pay | Tab Shift+Tab | load /cart - body then Tab*3 Enter Escape Tab")
  expect audit.ask("MAP /cart -").has("body | Tab | /cart - logo | 1 time")
  expect audit.ask("MAP /cart -").has("body | Tab | /cart - pay | 1 time")

  audit.send("KEY s 11 Shift+Tab /cart - size")
  audit.send("KEY s 12 Tab /cart - pay")
  expect audit.ask("UNTRIED /cart").has("/cart - pay | Tab | load /cart - body then Tab*4")
}

test "a move from the body after a gap or a click isn't one after a load" {
  var audit = Audit()
  audit.send("LOAD s 1 / - body")
  audit.send("KEY s 3 Enter / - body")
  audit.send("KEY s 4 Tab / - c")
  audit.click("body Tab d")
  expect audit.steps_to("c") == "focus / - c"
  expect audit.steps_to("d") == "focus / - d"

  audit.load("body Tab c")
  expect audit.steps_to("c") == "load / - body then Tab"
  expect audit.steps_to("d") == "focus / - d"
}

test "steps may close a dialog back to the body that opened it" {
  var audit = Audit()
  audit.load("body Tab cookies:accept Enter body Tab a")
  expect audit.steps_to("a") == "load / - body then Tab Enter Tab"
}

// Returns the keys and the steps of each of UNTRIED's lines for the body of the page "/".
fn Audit.untried_at_body(self) -> List<Text> {
  @ask("UNTRIED /").filter_map(line => line.strip_prefix("/ - body | ").map(rest => copy rest))
}

test "each drop has a line, after the shared stop and in the order of their places and keys" {
  var audit = Audit()
  audit.load("b Tab body")
  audit.load("b Escape body")
  audit.click("a Tab body")
  drops: List<Text> = [
    "Tab Shift+Tab | focus / - a then Tab",
    "Tab Shift+Tab | load / - b then Escape",
    "Tab Shift+Tab | load / - b then Tab",
  ]
  expect audit.untried_at_body() == drops

  audit.click("body")
  expect audit.untried_at_body()[0] == "Tab Shift+Tab | focus / - body"
  expect audit.untried_at_body()[1..] == drops
}

test "a load, a click, a gap and a move from another page all share a stop at the body" {
  var audit = Audit()
  audit.declare("/ - Escape,F6,End")
  audit.load("a Escape body End out")
  audit.click("body Tab a")
  audit.land("body Escape body")
  audit.load("/p::x Tab /p::y Enter body Shift+Tab a")
  expect audit.untried_at_body()[0] == "F6 End | load /p - x then Tab Enter"

  audit.load("body F6 a")
  expect audit.untried_at_body()
    == ["End | load / - body", "Tab Shift+Tab Escape F6 | load / - a then Escape"]
}

test "steps combine sessions at a control" {
  var audit = Audit()
  audit.load("body Tab a Tab b")
  audit.click("b Tab c")
  expect audit.steps_to("c") == "load / - body then Tab*3"
}

test "a key whose name looks like a repeat isn't printed as one" {
  var audit = Audit()
  audit.declare("/ - *")
  audit.load("a Tab*2 b Tab*2 c * d * e")
  expect audit.steps_to("b") == "load / - a then Tab*2*1"
  expect audit.steps_to("d") == "load / - a then Tab*2*2 *"
  expect audit.steps_to("e") == "load / - a then Tab*2*2 **2"
}

test "steps only have a typed character where they can't do without" {
  var audit = Audit()
  audit.load("a c c 1 d 2 e")
  expect audit.steps_to("e") == "load / - a then (typed,hidden)*3"

  audit.load("a Down b Down c")
  expect audit.steps_to("e") == "load / - a then Down*2 (typed,hidden)*2"
}

test "a closing and a typed character count alike in steps, so the fewest presses decide" {
  var audit = Audit()
  audit.load("a Enter m:x Tab m:y Escape c")
  audit.load("a b b Tab c")
  expect audit.steps_to("c") == "load / - a then (typed,hidden) Tab"

  audit.load("a Enter m:x Enter d")
  audit.load("a b b Tab c Tab d")
  expect audit.steps_to("d") == "load / - a then Enter*2"
}

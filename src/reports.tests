import ./audits { Audit }

test "sessions are combined into a map for each page state" {
  var audit = Audit()
  audit.declare("/ - - search help")
  audit.declare("/about - -")
  audit.load("body Tab search Tab help Enter help:close")
  audit.load("body Tab search Tab out")

  expect audit.ask("STATES") == [
    "/ - | 2 declared | 3 seen | 4 moves",
    "/ help | undeclared | 1 seen | 0 moves",
    "/about - | 0 declared | 0 seen | 0 moves",
  ]
  expect audit.ask("MAP / -") == [
    "body | Tab | / - search | 2 times",
    "help | Enter | / help close | 1 time",
    "search | Tab | - - - | 1 time",
    "search | Tab | / - help | 1 time",
  ]
  expect audit.ask("MAP / - 3") == ["search | Tab | / - help | 1 time"]
  expect audit.ask("MAP / help").is_empty()
}

test "untried moves come with the shortest observed way to where they start" {
  var audit = Audit()
  audit.declare("/ - Escape,Tab a b c")
  audit.load("body Tab a Tab b Tab c Tab out")
  audit.load("body Tab a Enter c Enter /cart::pay")
  audit.click("a Escape a Shift+Tab out")
  audit.click("hidden Tab hidden")

  expect audit.ask("UNTRIED /") == [
    "/ - hidden | Shift+Tab Escape | focus / - hidden",  // It's in a loop, so it comes first.
    "/ - b | Shift+Tab Escape | load / - body then Tab*2",
    "/ - body | Shift+Tab Escape | load / - body",
    "/ - c | Shift+Tab Escape | load / - body then Tab Enter",
  ]
  expect audit.ask("UNTRIED - 4")
    == ["/cart - pay | Tab Shift+Tab | load / - body then Tab Enter*2"]
}

test "a key that was pressed across a gap hasn't been tried, and isn't in a route" {
  var audit = Audit()
  audit.load("body")
  audit.land("a Tab b")
  expect audit.ask("UNTRIED /") == [
    "/ - a | Shift+Tab | focus / - a",
    "/ - b | Tab Shift+Tab | focus / - b",
    "/ - body | Tab Shift+Tab | load / - body",
  ]
}

test "a route doesn't go into a dialog by one opener and out by another" {
  var audit = Audit()
  audit.load("a Enter edit:ok Escape a Tab b Tab c Tab d Enter edit:ok Escape d")
  audit.land("edit:ok Escape c")
  audit.click("e Enter edit:ok Escape e")
  expect audit.ask("UNTRIED /").has("/ - c | Shift+Tab | load / - a then Tab*2")
  expect audit.ask("UNTRIED /").has("/ - d | Tab Shift+Tab | load / - a then Tab*3")
  expect audit.ask("UNTRIED /").has("/ - e | Tab Shift+Tab | focus / - e")
}

test "a route closes a dialog that the page loads with" {
  var audit = Audit()
  audit.load("cookies:accept Enter a")
  expect audit.ask("UNTRIED /").has("/ - a | Tab Shift+Tab | load / cookies accept then Enter")
}

test "a route uses Tab where another key goes to the same place" {
  var audit = Audit()
  audit.load("a Shift+Tab b Tab a Tab b Tab a")
  expect audit.ask("UNTRIED /") == ["/ - b | Shift+Tab | load / - a then Tab"]
}

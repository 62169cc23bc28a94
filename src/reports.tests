import ./audits { Audit }

test "sessions are combined into a map for each page state" {
  var audit = Audit()
  audit.declare("/ - - search help")
  audit.declare("/about - -")
  audit.load("body Tab search Tab help Enter help:close")
  audit.load("body Tab search Tab out")

  expect audit.ask("STATES") == [
    "/ - | 2 declared | 3 seen | 4 moves",
    "/ help | undeclared | 1 seen | 0 moves",
    "/about - | 0 declared | 0 seen | 0 moves",
  ]
  expect audit.ask("MAP / -") == [
    "body | Tab | / - search | 2 times",
    "help | Enter | / help close | 1 time",
    "search | Tab | - - - | 1 time",
    "search | Tab | / - help | 1 time",
  ]
  expect audit.ask("MAP / - 3") == ["search | Tab | / - help | 1 time"]
  expect audit.ask("MAP / help").is_empty()
}

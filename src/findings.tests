import ./audits { Audit }

// Tab and Shift+Tab go around bold and text, and Escape has only been tried on bold.
fn stuck_in_editor() -> Audit {
  var audit = Audit()
  audit.load("body Tab title Tab text Tab bold Tab text Shift+Tab bold Escape bold Shift+Tab text")
  audit
}

test "a loop becomes a trap when the last exit key is tried, in any session" {
  var audit = stuck_in_editor()
  audit.declare("/ - Escape title text")
  expect audit.ask("FINDINGS /") == [
    "loop | / - text | nobody has got out of bold, text, but 1 move is untried | load / - body then Tab*4",
  ]

  audit.click("text Escape text")
  expect audit.ask("FINDINGS /")
    == ["trap | / - text | no exit key leads out of bold, text | load / - body then Tab*4"]
  expect audit.ask("FINDINGS /cart").is_empty()
}

test "a trap is withdrawn when another exit key is declared, or any key leads out" {
  var audit = stuck_in_editor()
  audit.click("text Escape text")
  audit.declare("/ - Escape,F6")
  expect audit.ask("FINDINGS -") is [only] and only.starts_with("loop")

  audit.declare("/ - Escape")
  expect audit.ask("FINDINGS -") is [again] and again.starts_with("trap")
  audit.click("bold Ctrl+M out")
  expect audit.ask("FINDINGS -").is_empty()
}

test "a loop isn't a trap while its exit keys aren't declared" {
  expect stuck_in_editor().ask("FINDINGS -") == [
    "loop | / - text | nobody has got out of bold, text, but its exit keys aren't declared | load / - body then Tab*4",
  ]
}

test "a loop isn't a trap until Tab has been tried, whatever is declared" {
  var audit = Audit()
  audit.declare("/ - Escape")
  audit.load("a Escape a")
  expect audit.ask("FINDINGS -")
    == ["loop | / - a | nobody has got out of a, but 2 moves are untried | load / - a"]
}

test "a trap can span page states, and each has its own exit keys" {
  var audit = Audit()
  audit.declare("/ - -")
  audit.declare("/ tip Escape")
  audit.load("a Tab tip:ok Tab a Shift+Tab tip:ok Shift+Tab a")
  expect audit.ask("FINDINGS -") is [only] and only.starts_with("loop")

  audit.click("tip:ok Escape a")
  expect audit.ask("FINDINGS -")
    == ["trap | / - a | no exit key leads out of a, (/ tip ok) | load / - a then Tab*2"]
}

test "a large loop names only its first controls" {
  var audit = Audit()
  audit.load("a Tab b Tab c Tab d Tab e Tab f Tab g Tab h Tab i Tab j Tab k Tab l Tab a")
  expect audit.ask("FINDINGS -") is [only] and only.contains("h, i, j and 2 more, but")
}

import ./audits { place }

fn Session.tab(edit self, number: EventNumber, to: Str) -> Observation {
  @observe(Event { number, action: :press("Tab"), place: place(to) })
}

fn tabbed(from: Str, to: Str) -> Observation {
  :moved(Move { from: place(from), key: "Tab", to: place(to) }, none, :unknown)
}

test "a key press is joined to the event before it" {
  var session = Session()
  expect session.observe(Event { number: 1, action: :load, place: place("a") })
    == :loaded(place("a"))
  expect session.tab(2, "b") == tabbed("a", "b")
  expect session.observe(Event { number: 3, action: :focus, place: place("x") })
    == :focused(place("x"))
  expect session.tab(4, "y") == tabbed("x", "y")
}

test "no move crosses a gap, even if the missing event comes late" {
  var session = Session()
  expect session.tab(1, "a") == :landed(place("a"))
  expect session.tab(3, "c") == :landed(place("c"))
  expect session.tab(2, "b") == :ignored
  expect session.tab(4, "d") == tabbed("c", "d")
  expect session.tab(Int.max_value(), "e") == :landed(place("e"))
  expect session.tab(Int.max_value(), "e") == :ignored
}

test "a move can end in the browser, but can't start there" {
  var session = Session()
  _ = session.tab(1, "a")
  expect session.tab(2, "out")
    == :moved(Move { from: place("a"), key: "Tab", to: browser }, none, :unknown)
  expect session.tab(2, "out") == :ignored
  expect session.tab(3, "a") == :landed(place("a"))
}

test "a repeat changes nothing, unless it disagrees, and then the next press isn't joined" {
  var session = Session()
  _ = session.tab(1, "a")
  expect session.tab(1, "a") == :ignored
  expect session.tab(2, "b") == tabbed("a", "b")
  expect session.tab(2, "x") == :conflict
  expect session.tab(3, "y") == :landed(place("y"))
}

test "a dialog's closing is only matched with its opening in an unbroken run" {
  var session = Session()
  _ = session.tab(1, "a")
  _ = session.tab(2, "help:close")

  (number, action) = each((3, Action.press("Tab")), (4, Action.press("Tab")), (3, Action.focus))
  _ = session.observe(Event { number, action, place: place("help:close") })
  :moved(_, closed, _) = session.tab(number + 1, "b") else panic("it follows the last event")
  expect (closed is not none) == (number == 3 and action is :press(_))
}

test "a move from the body says how focus came there, unless that was by a click or a gap" {
  drop = Move { from: place("x"), key: "Enter", to: place("body") }
  (number, action, expected) = each(
    (2, Action.load, Approach.by_load),
    (2, Action.press("Enter"), Approach.by_move(drop)),
    (3, Action.press("Enter"), Approach.unknown),
    (2, Action.focus, Approach.unknown),
  )

  var session = Session()
  _ = session.observe(Event { number: 1, action: :load, place: place("x") })
  for _ in 0..2 {
    _ = session.observe(Event { number, action, place: place("body") })
  }

  // Presses that stay at the body make no difference.
  stays = each(0..3)
  for i in 1..=stays {
    expect session.tab(number + i, "body") is :moved(_, _, after) and after == expected
  }

  expect session.tab(number + stays + 1, "a") is :moved(_, _, after) and after == expected
  expect session.tab(number + stays + 2, "b") == tabbed("a", "b")
}

test "a session that an older version saved has a last place only if it's still there" {
  back = Event { number: 3, action: :press("Alt+Tab"), place: place("a") }
  var on_page = Session { last_number: 1, position: place("a") }
  expect on_page.observe(back) == :came_back(place("a"))

  var in_browser = Session { last_number: 2 }
  expect in_browser.observe(back) == :landed(place("a"))
}

test "a place that was only sent in a conflict, or late, isn't a session's last" {
  var session = Session()
  _ = session.tab(2, "a")
  _ = session.tab(each(1, 2), "b")
  expect session.observe(Event { number: 4, action: :press("Down"), place: place("b") })
    == :landed(place("b"))
}

import ./site { Name, PageState }

fn at(control: Name) -> Place {
  Place { state: PageState { page: "/", dialog: "-" }, control }
}

fn Session.tab(edit self, number: EventNumber, place: Place) -> Observation {
  @observe(Event { number, action: :press("Tab"), place })
}

fn tabbed(from: Name, to: Name) -> Observation {
  :moved(Move { from: at(from), key: "Tab", to: at(to) }, none, :unknown)
}

test "a key press is joined to the event before it" {
  var session = Session()
  expect session.observe(Event { number: 1, action: :load, place: at("a") }) == :loaded(at("a"))
  expect session.tab(2, at("b")) == tabbed("a", "b")
  expect session.observe(Event { number: 3, action: :focus, place: at("x") }) == :focused(at("x"))
  expect session.tab(4, at("y")) == tabbed("x", "y")
}

test "no move crosses a gap, even if the missing event comes late" {
  var session = Session()
  expect session.tab(1, at("a")) == :landed(at("a"))
  expect session.tab(3, at("c")) == :landed(at("c"))
  expect session.tab(2, at("b")) == :ignored
  expect session.tab(4, at("d")) == tabbed("c", "d")
  expect session.tab(Int.max_value(), at("e")) == :landed(at("e"))
  expect session.tab(Int.max_value(), at("e")) == :ignored
}

test "a move can end in the browser, but can't start there" {
  var session = Session()
  _ = session.tab(1, at("a"))
  expect session.tab(2, browser)
    == :moved(Move { from: at("a"), key: "Tab", to: browser }, none, :unknown)
  expect session.tab(2, browser) == :ignored
  expect session.tab(3, at("a")) == :landed(at("a"))
}

test "a repeat changes nothing, unless it disagrees, and then the next press isn't joined" {
  var session = Session()
  _ = session.tab(1, at("a"))
  expect session.tab(1, at("a")) == :ignored
  expect session.tab(2, at("b")) == tabbed("a", "b")
  expect session.tab(2, at("x")) == :conflict
  expect session.tab(3, at("y")) == :landed(at("y"))
}

test "a dialog's closing is only matched with its opening in an unbroken run" {
  help = Place { state: PageState { page: "/", dialog: "help" }, control: "close" }
  var session = Session()
  _ = session.tab(1, at("a"))
  _ = session.tab(2, help)

  (number, action) = each((3, Action.press("Tab")), (4, Action.press("Tab")), (3, Action.focus))
  _ = session.observe(Event { number, action, place: help })
  :moved(_, closed, _) = session.tab(number + 1, at("b")) else panic("it follows the last event")
  expect (closed is not none) == (number == 3 and action is :press(_))
}

test "a move from the body says how focus came there, unless that was by a click or a gap" {
  drop = Move { from: at("x"), key: "Enter", to: at("body") }
  (number, action, expected) = each(
    (2, Action.load, Approach.by_load),
    (2, Action.press("Enter"), Approach.by_move(drop)),
    (3, Action.press("Enter"), Approach.unknown),
    (2, Action.focus, Approach.unknown),
  )

  var session = Session()
  _ = session.observe(Event { number: 1, action: :load, place: at("x") })
  for _ in 0..2 {
    _ = session.observe(Event { number, action, place: at("body") })
  }

  // Presses that stay at the body make no difference.
  stays = each(0..3)
  for i in 1..=stays {
    expect session.tab(number + i, at("body")) is :moved(_, _, after) and after == expected
  }

  expect session.tab(number + stays + 1, at("a")) is :moved(_, _, after) and after == expected
  expect session.tab(number + stays + 2, at("b")) == tabbed("a", "b")
}

test "a session that an older version saved has a last place only if it's still there" {
  back = Event { number: 3, action: :press("Alt+Tab"), place: at("a") }
  var on_page = Session { last_number: 1, position: at("a") }
  expect on_page.observe(back) == :came_back(at("a"))

  var in_browser = Session { last_number: 2 }
  expect in_browser.observe(back) == :landed(at("a"))
}

test "a place that was only sent in a conflict, or late, isn't a session's last" {
  var session = Session()
  _ = session.tab(2, at("a"))
  _ = session.tab(each(1, 2), at("b"))
  expect session.observe(Event { number: 4, action: :press("Down"), place: at("b") })
    == :landed(at("b"))
}

// Joins one session's events into moves. This is the only place where a move is made from events.
import server/store
import ./dialogs { Openings, Visit }
import ./site { browser, typed_key, KeyName, Move, Place }

// A helper numbers each session's events 1, 2, 3 and so on.
pub type EventNumber = Int where it >= 1

pub type Action =
  | load   // A page was loaded.
  | focus  // Focus moved without a key press, as by a click or a timer.
  | press(KeyName)

// `place` is where focus was after the action.
pub data Event { number: EventNumber, action: Action, place: Place }

// How a key press is taken, if it's joined to the event before it.
pub type PressKind =
  | named     // It's a move by its own key.
  | typed     // It's a typed character, and nothing that's kept or returned says which.
  | browsers  // It's the browser's, such as a reload, and so is like a click.

// How focus came to a body. A press that stays there doesn't change it.
pub type Approach =
  | by_load
  | by_move(Move)
  | unknown  // Steps can't repeat it, as with a click or a gap. It's also this at any control.

// What an event adds to the map.
pub type Observation =
  | ignored   // Its number isn't above the session's last.
  | conflict  // It has the session's last number, but another place.
  | loaded(Place)
  | focused(Place)
  | landed(Place)     // A key press reached this place, but it isn't known from where.
  | came_back(Place)  // The same, but focus may never have left it, so it's like a click.
  | typed             // A typed character left focus where it was, which adds nothing.
  | moved(move: Move, closed: Visit?, after: Approach)

pub type Session {
  pub readonly last_number: Int = 0,
  // Where the last event left focus. It's none if that was outside the page, where the helper can't
  // see which of the browser's controls has focus, or if it's in doubt.
  pub readonly position: Place? = none,
  pub readonly approach: Approach = :unknown,  // How focus came to `position`.
  openings: Openings = Openings(),
  last_position: Place? = none,  // What `position` last was, while it's none.
} where position != some(browser)

pub Session is store.Row

pub fn Session.new() -> Session { Session {} }

// The moves that opened the dialogs that are still open.
pub spec fn Session.openers(self) -> [Move] { @openings.pending() }

// The last place on a page that an event was stored with.
pub fn Session.last_place(self) -> Place? { @position else @last_position }

fn Session.set_position(edit self, place: Place?) {
  @last_position = if place is none { @last_place() } else { none }
  @position = place
}

pub fn Session.observe(edit self, event: Event, kind: PressKind = :named) -> Observation {
  // **Gaps.** There's a move exactly when a key press directly follows an event on the page, unless
  // it's the browser's, or a typed character that stays.
  spec is_next = event.number == old @last_number + 1
  spec is_joined = is_next and event.action is :press(_) and old @position is not none
  spec is_typing = is_joined and kind is :typed and old @position == event.place

  claim (result is :moved(_, _, _)) == (is_joined and kind is not :browsers and not is_typing)
  claim if result is :moved(move, _, _) {
    old @position == move.from
      and move.to == event.place
      and if kind is :typed { move.key == typed_key } else { event.action == :press(move.key) }
  }

  claim if is_joined and kind is :browsers { result == :focused(event.place) }

  // **Typing.** It uses up a number, and the session goes on as if it hadn't happened.
  claim (result is :typed) == is_typing
  claim if is_typing {
    identical(self, Session { ..old self, last_number: event.number })
  }

  // A new event on the page can always be joined to, until a repeat disagrees with it.
  claim if event.number > old @last_number and event.place != browser { @position == event.place }
  claim if result is :ignored { @position == old @position }
  claim if result is :conflict {
    event.number == old @last_number and old @position != event.place
  }

  // Its last place outlasts a gap, a conflict and a trip to the browser.
  claim @last_place()
    == if event.number > old @last_number and event.place != browser {
      some(event.place)
    } else {
      (old self).last_place()
    }

  // **Repeats.** Only an event with a new number adds anything, and its number is then used up.
  claim (result is :ignored | :conflict) == (event.number <= old @last_number)
  claim @last_number == max(old @last_number, event.number)

  // **Dialogs.** A visit only has moves that this session made.
  claim if result is :moved(move, some(visit), _) {
    visit.closing == move and (old self).openers().has(visit.opening)
  }

  claim every kept in @openers() {
    (old self).openers().has(kept) or (result is :moved(move, _, _) and kept == move)
  }

  place: Place? = if event.place == browser { none } else { event.place }
  if event.number < @last_number { return :ignored }
  if event.number == @last_number {
    if place == @position { return :ignored }

    // Two helpers may be using one session's name, so the next event could follow either's.
    @set_position(none)
    return :conflict
  }

  origin = if event.number - 1 == @last_number { @position } else { none }
  @last_number = event.number
  if kind is :typed and event.action is :press(_) and origin == event.place { return :typed }

  is_back = @last_place() == event.place
  @set_position(place)
  after = replace(edit @approach, :unknown)
  if event.action is :press(key) and origin is some(from) and kind is not :browsers {
    move = Move { from, key: if kind is :typed { typed_key } else { key }, to: event.place }
    if move.to.is_body() {
      @approach = if move.stays() { after } else { :by_move(move) }
    }

    return :moved(move, @openings.track(move), after)
  }

  if event.action is :load and event.place.is_body() { @approach = :by_load }

  // The run of key presses is broken, and any dialog may have been closed and opened again.
  @openings = Openings()
  match event.action {
    :load => :loaded(event.place)
    :focus => :focused(event.place)
    :press(_) if origin is not none => :focused(event.place)  // It's the browser's.
    :press(key) if is_back and not site.is_tab(key) => :came_back(event.place)
    :press(_) => :landed(event.place)
  }
}

fn observe_both(
  take session: Session,
  first: Event,
  second: Event,
  kinds: (PressKind, PressKind),
) -> Observation {
  _ = session.observe(first, kinds.0)
  session.observe(second, kinds.1)
}

// The harm that the gap rule prevents is a move that nobody made. Whatever came before, a move that
// follows an event starts where that event ended, and no number lies between the two.
pub proof fn no_move_is_invented(
  session: Session,
  first: Event,
  second: Event,
  kinds: (PressKind, PressKind),
) {
  require first.number >= session.last_number
  claim if observe_both(session, first, second, kinds) is :moved(move, _, _) {
    second.number == first.number + 1 and move.from == first.place and move.from != browser
  }
}

fn observe_one(take session: Session, event: Event, kind: PressKind) -> Observation {
  session.observe(event, kind)
}

// A move from a body is put down to just what the event before it was, and to nothing earlier,
// unless that event was a press that stayed there.
pub proof fn no_approach_is_invented(
  session: Session,
  first: Event,
  second: Event,
  kinds: (PressKind, PressKind),
) {
  require first.number >= session.last_number + 1, first.place.control == "body"
  claim if observe_both(session, first, second, kinds) is :moved(_, _, after) {
    match observe_one(session, first, kinds.0) {
      :loaded(_) => after is :by_load
      :moved(move, _, earlier) => after
        == if move.from == move.to { earlier } else { :by_move(move) }
      :typed => after == session.approach
      else => after is :unknown
    }
  }
}

// Joins one session's events into moves. This is the only place where a move is made from events.
import server/store
import ./dialogs { Openings, Visit }
import ./presses { Declared, Press }
import ./site { browser, typed_key, KeyName, Move, Place }

// A helper numbers each session's events 1, 2, 3 and so on.
pub type EventNumber = Int where it >= 1

pub type Action =
  | load   // A page was loaded.
  | focus  // Focus moved without a key press, as by a click or a timer.
  | press(KeyName)

// `place` is where focus was after the action.
pub data Event { number: EventNumber, action: Action, place: Place }

// How focus came to a body. A press that stays there doesn't change it.
pub type Approach =
  | by_load
  | by_move(Move)
  | unknown  // Steps can't repeat it, as with a click or a gap. It's also this at any control.

// What an event adds to the map.
pub type Observation =
  | ignored   // Its number isn't above the session's last.
  | conflict  // It has the session's last number, but another place.
  | loaded(Place)
  | focused(Place)  // It was a click, or a press that's the browser's.
  // The rest are key presses, as `Press` describes them.
  | landed(Place)
  | came_back(Place)
  | typed_in_place
  | moved(move: Move, closed: Visit?, after: Approach)

// Its last place is in `position` if the next press can be joined to it, and otherwise in
// `last_position`. One field and a flag would do, but stored sessions would need converting, since
// versions 1 to 4 saved only `position` (see older_data.stet).
pub type Session {
  pub readonly last_number: Int = 0,
  // Where the last event left focus. It's none if that was outside the page, where the helper can't
  // see which of the browser's controls has focus, or if it's in doubt.
  pub readonly position: Place? = none,
  pub readonly approach: Approach = :unknown,  // How focus came to `position`.
  openings: Openings = Openings(),
  last_position: Place? = none,  // What `position` last was, while it's none.
} where position != some(browser)

pub Session is store.Row

pub fn Session.new() -> Session { Session {} }

// The moves that opened the dialogs that are still open.
pub spec fn Session.openers(self) -> [Move] { @openings.pending() }

// The last place on a page that an event was stored with.
pub fn Session.last_place(self) -> Place? { @position else @last_position }

fn Session.lose_position(edit self) {
  if @position is not none { @last_position = @position.take() }
}

fn Session.set_position(edit self, place: Place) {
  if place == browser { return @lose_position() }
  @position = place
  @last_position = none
}

// `declared` is about the event's key, in the state that `position` is in.
pub fn Session.observe(edit self, event: Event, declared: Declared = :no) -> Observation {
  // **Gaps.** There's a move exactly when a key press directly follows an event on the page, unless
  // it's the browser's, or a typed character that stays.
  spec is_next = event.number == old @last_number + 1
  spec is_joined = is_next and event.action is :press(_) and old @position is not none
  spec is_typed = event.action is :press(key) and presses.is_typed(key, declared)
  spec is_browsers = event.action is :press(key) and presses.is_browsers(key, event.place, declared)
  spec is_typing = is_joined and is_typed and old @position == event.place

  claim (result is :moved(_, _, _)) == (is_joined and not is_browsers and not is_typing)
  claim if result is :moved(move, _, _) {
    old @position == move.from
      and move.to == event.place
      and if is_typed { move.key == typed_key } else { event.action == :press(move.key) }
  }

  claim if is_joined and is_browsers { result == :focused(event.place) }

  // **Typing.** It uses up a number, and the session goes on as if it hadn't happened.
  claim (result is :typed_in_place) == is_typing
  claim if is_typing {
    identical(self, Session { ..old self, last_number: event.number })
  }

  // A new event on the page can always be joined to, until a repeat disagrees with it.
  claim if event.number > old @last_number and event.place != browser { @position == event.place }
  claim if result is :ignored { @position == old @position }
  claim if result is :conflict {
    event.number == old @last_number and old @position != event.place
  }

  // Its last place outlasts a gap, a conflict and a trip to the browser.
  claim @last_place()
    == if event.number > old @last_number and event.place != browser {
      some(event.place)
    } else {
      (old self).last_place()
    }

  // **Repeats.** Only an event with a new number adds anything, and its number is then used up.
  claim (result is :ignored | :conflict) == (event.number <= old @last_number)
  claim @last_number == max(old @last_number, event.number)

  // **Dialogs.** A visit only has moves that this session made.
  claim if result is :moved(move, some(visit), _) {
    visit.closing == move and (old self).openers().has(visit.opening)
  }

  claim every kept in @openers() {
    (old self).openers().has(kept) or (result is :moved(move, _, _) and kept == move)
  }

  if event.number < @last_number { return :ignored }
  if event.number == @last_number {
    if event.place == (@position else browser) { return :ignored }

    // Two helpers may be using one session's name, so the next event could follow either's.
    @lose_position()
    return :conflict
  }

  follows_gap = event.number - 1 > @last_number
  @last_number = event.number
  observation: Observation = match event.action {
    :load => :loaded(event.place)
    :focus => :focused(event.place)
    :press(key) => match @take_press(key, event.place, follows_gap, declared) {
      :move(move) => return @follow(move)
      :typed_in_place => return :typed_in_place
      :browsers => :focused(event.place)
      :landed => :landed(event.place)
      :came_back => :came_back(event.place)
    }
  }

  // The run of key presses is broken, and any dialog may have been closed and opened again.
  @set_position(event.place)
  @approach = if event.action is :load and event.place.is_body() { :by_load } else { :unknown }
  @openings = Openings()
  observation
}

fn Session.take_press(
  self,
  key: KeyName,
  to: Place,
  follows_gap: Bool,
  declared: Declared,
) -> Press {
  if not follows_gap and @position is some(from) {
    presses.take_joined(Move { from, key, to }, declared)
  } else {
    presses.take_unjoined(key, is_at_last_place: @last_place() == to)
  }
}

fn Session.follow(edit self, move: Move) -> Observation {
  @set_position(move.to)
  after = replace(edit @approach, :unknown)
  if move.to.is_body() {
    @approach = if move.stays() { after } else { :by_move(move) }
  }

  :moved(move, @openings.track(move), after)
}

// ## Two events in a row

fn observe_both(
  take session: Session,
  first: Event,
  second: Event,
  declared: (Declared, Declared),
) -> Observation {
  _ = session.observe(first, declared.0)
  session.observe(second, declared.1)
}

// The harm that the gap rule prevents is a move that nobody made. Whatever came before, a move that
// follows an event starts where that event ended, and no number lies between the two.
pub proof fn no_move_is_invented(
  session: Session,
  first: Event,
  second: Event,
  declared: (Declared, Declared),
) {
  require first.number >= session.last_number
  claim if observe_both(session, first, second, declared) is :moved(move, _, _) {
    second.number == first.number + 1 and move.from == first.place and move.from != browser
  }
}

fn observe_one(take session: Session, event: Event, declared: Declared) -> Observation {
  session.observe(event, declared)
}

// A move from a body is put down to just what the event before it was, and to nothing earlier,
// unless that event was a press that stayed there.
pub proof fn no_approach_is_invented(
  session: Session,
  first: Event,
  second: Event,
  declared: (Declared, Declared),
) {
  require first.number >= session.last_number + 1, first.place.control == "body"
  claim if observe_both(session, first, second, declared) is :moved(_, _, after) {
    match observe_one(session, first, declared.0) {
      :loaded(_) => after is :by_load
      :moved(move, _, earlier) => after
        == if move.from == move.to { earlier } else { :by_move(move) }
      :typed_in_place => after == session.approach
      else => after is :unknown
    }
  }
}

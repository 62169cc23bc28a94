// The stored data. Each key begins with a site's name, so a site's rows are read together.
part state_rules

import server/saved_state
import server/store
import ./dialogs { Visit }
import ./presses { Declared }
import ./rejection { Rejection }
import ./sessions { Approach, Event, Observation, Session }
import ./site { typed_key, Declaration, KeyName, Move, Name, PageState, Passage, Place }

// These are for each site. A report reads a whole site, so they bound its time and memory.
pub data Quotas {
  declarations: Size = 1_000,
  declared_controls: Size = 50_000,
  places: Size = 50_000,
  moves: Size = 150_000,
  passages: Size = 150_000,
  wrong_returns: Size = 50_000,
  sessions: Size = 100_000,
}

// The ways that focus has come to a place, other than by a move.
pub data Arrivals { has_loaded: Bool = false, has_landed: Bool = false, has_focused: Bool = false }

pub fn Arrivals.has_any(self) -> Bool { @has_loaded or @has_landed or @has_focused }

pub data Tally {
  times: Int = 0,
  returns: Int = 0,       // The times that it closed a dialog and went back to its opener.
  after_loads: Int = 0,   // The times that it left a body after a load there.
  after_moves: Int = 0,   // The same after a move, which is kept as a Passage.
  after_others: Int = 0,  // The rest of its times, except those that an older version saved.
}

pub data Seen {}

// A site, an auditor, and that auditor's name for the session.
pub type SessionKey = (Name, Text, Name)

// A site, an auditor, and a state that they have declared there.
type OwnKey = (Name, Text, PageState)

// What's kept of an auditor's latest declaration of a state, even once another has replaced it.
pub data OwnDeclaration { exit_keys: List<KeyName> }

pub data DeclarationIndexes { controls: store.Index<Name> }

pub DeclarationIndexes is store.Indexes<(Name, PageState), Declaration> {
  fn add_keys(edit self, key: (Name, PageState), declaration: Declaration) {
    @controls.add_amount(key.0, declaration.controls.size)
  }
}

pub type State {
  pub readonly declarations: store.Table<(
    Name,
    PageState,
  ), Declaration, store.InMemory, DeclarationIndexes> = store.Table(),
  pub readonly places: store.Table<(Name, Place), Arrivals> = store.Table(),
  pub readonly moves: store.Table<(Name, Move), Tally> = store.Table(),
  pub readonly passages: store.Table<(Name, Passage), Seen> = store.Table(),
  pub readonly wrong_returns: store.Table<(Name, Visit), Seen> = store.Table(),
  sessions: store.Table<SessionKey, Session> = store.Table(),
  own_declarations: store.Table<OwnKey, OwnDeclaration> = store.Table(),
}

pub State is store.Tables

pub const database = saved_state.Database<State>.new()

pub State is saved_state.Stored {
  // This runs after every change, and nothing is saved if a rule is broken.
  fn rules(before: State, after: State, edit tx: saved_state.Tx) {
    numbers_rise = after.sessions.all_changes(before.sessions, (_, earlier, later) => {
      (later?.last_number else 0) >= (earlier?.last_number else 0)
    })

    kept_numbers_rise = tx.keeps_rule("a session's last number never goes back", numbers_rise)
    proved require kept_numbers_rise

    ends_are_known = after.moves.all_changes(before.moves, ((site_name, move), _, _) => {
      after.places.has((site_name, move.from)) and after.places.has((site_name, move.to))
    })

    tx.guard_rule("both ends of a move are places on its site", ends_are_known)

    moves_are_known = after.passages.all_changes(before.passages, ((site_name, passage), _, _) => {
      passage.arriving.to == passage.leaving.from
        and after.moves.has((site_name, passage.arriving))
        and after.moves.has((site_name, passage.leaving))
    })

    tx.guard_rule("a passage is two moves on its site that meet", moves_are_known)

    // These never run. They're proved for every change, including any that's added later.
    if not tx.skips_proof {
      proved require forgets_nothing(before, after)
      proved require invents_no_move(before, after)
      proved require invents_no_passage(before, after)
      proved require names_no_typed_character(before, after)
      proved require takes_no_browser_press(before, after)
      proved require if before.is_valid() { after.is_valid() }
      proved require if before.is_valid() { ends_are_known and moves_are_known }
    }
  }
}

pub fn State.new() -> State { State {} }

// Replaces any earlier declaration of this page state. If this fails, discard the State.
pub fn State.declare(
  edit self,
  site_name: Name,
  auditor: Text,
  page_state: PageState,
  declaration: Declaration,
  quotas: Quotas = Quotas {},
) {
  // **Declarations.** It's stored as it was given, and nothing else changes.
  claim @declarations.row((site_name, page_state)) == declaration
  claim @declarations.differs_only_at(old @declarations, (site_name, page_state))
  claim identical(self, State {
    ..old self,
    declarations: @declarations,
    own_declarations: @own_declarations,
  })

  // It becomes this auditor's own, and nobody else's.
  claim @own_declarations.row((site_name, auditor, page_state))?.exit_keys == declaration.exit_keys
  claim @own_declarations.differs_only_at(old @own_declarations, (site_name, auditor, page_state))

  @declarations.put((site_name, page_state), declaration)
  @own_declarations.put((site_name, auditor, page_state), OwnDeclaration {
    exit_keys: declaration.exit_keys,
  })

  if @declarations.count_under(site_name) > quotas.declarations
      or @declarations.sum_by(it => it.controls, site_name) > quotas.declared_controls {
    fail Rejection.full
  }
}

// Whether any state is declared or has been seen. The browser isn't one.
pub fn State.has_states(self, site_name: Name) -> Bool {
  @declarations.count_under(site_name) > 0
    or @places.count_under(site_name) > if @places.has((site_name, site.browser)) { 1 } else { 0 }
}

// A session that hasn't begun has no events.
pub fn State.session(self, key: SessionKey) -> Session { @sessions.get(key) else Session() }

// Whether this key is a typed character, if this session presses it at this place.
spec fn State.is_typed_at(self, key: SessionKey, place: Place, pressed: KeyName) -> Bool {
  site.is_character(pressed)
    and not (@declarations.row((key.0, place.state)) is some(latest)
      and latest.exit_keys.has(pressed)
      and @own_declarations.row((key.0, key.1, place.state)) is some(own)
      and own.exit_keys.has(pressed))
}

// Whether this move would be a reload, or a way to the browser, by a key that's no exit key there.
spec fn State.is_browser_press(self, site_name: Name, move: Move) -> Bool {
  is_exit_key = move.key is "Tab" | "Shift+Tab"
    or (@declarations.row((site_name, move.from.state)) is some(it) and it.exit_keys.has(move.key))
  not is_exit_key
    and (move.to == site.browser or move.key is "F5" | "Ctrl+F5" | "Ctrl+r" | "Meta+r")
}

// Whether this event is a key press that makes this move, straight after its session's last event.
// A typed character only makes one if it moves focus, and then not by its own name. A press that's
// the browser's makes none.
spec fn State.makes_move(self, key: SessionKey, event: Event, move: Move) -> Bool {
  session = @sessions.row(key) else Session()
  event.number == session.last_number + 1
    and session.position == move.from
    and event.place == move.to
    and event.action is :press(pressed)
    and if @is_typed_at(key, move.from, pressed) {
      move.key == typed_key and move.from != move.to and move.to != site.browser
    } else {
      move.key == pressed and not @is_browser_press(key.0, move)
    }
}

// Whether it's a typed character that leaves focus where the event just before it did.
spec fn State.is_typing(self, key: SessionKey, event: Event) -> Bool {
  @sessions.row(key) is some(session)
    and event.number == session.last_number + 1
    and session.position == event.place
    and event.action is :press(pressed)
    and @is_typed_at(key, event.place, pressed)
}

spec fn State.tally(self, site_name: Name, move: Move) -> Tally {
  @moves.row((site_name, move)) else Tally {}
}

spec fn State.arrivals(self, site_name: Name, place: Place) -> Arrivals {
  @places.row((site_name, place)) else Arrivals {}
}

spec fn one_if(is_true: Bool) -> Int {
  if is_true { 1 } else { 0 }
}

// Adds an event to its session, and what it shows to the site's map. If this fails, discard the
// State.
pub fn State.record(
  edit self,
  key: SessionKey,
  event: Event,
  quotas: Quotas = Quotas {},
) -> Observation {
  spec was = old @sessions.row(key) else Session()
  spec is_new = event.number > was.last_number

  // **Sessions.** An event uses up its number in its own session, and touches no other.
  claim if is_new {
    @sessions.row(key) is some(now)
      and now.last_number == event.number
      and (now.position else site.browser) == event.place
  }

  claim @session(key).last_place()
    == if is_new and event.place != site.browser { some(event.place) } else { was.last_place() }

  claim every other: SessionKey {
    other == key or @sessions.row(other) == (old @sessions).row(other)
  }

  // **Moves.** It counts the move that it makes, once and on its own site, and changes no other.
  claim every site_name: Name {
    every move: Move {
      before = (old self).tally(site_name, move)
      if site_name == key.0 and (old self).makes_move(key, event, move) {
        @moves.row((site_name, move)) is some(now)
          and now.times == before.times + 1
          and now.after_loads == before.after_loads + one_if(was.approach is :by_load)
          and now.after_moves == before.after_moves + one_if(was.approach is :by_move(_))
          and now.after_others == before.after_others + one_if(was.approach is :unknown)
          and (now.returns == before.returns
            or (now.returns == before.returns + 1
              and any opening in was.openers() { opening.from == move.to }))
      } else {
        @moves.row((site_name, move)) == (old @moves).row((site_name, move))
      }
    }
  }

  // **The body.** A pair is only added for the move that it makes, and the one that came before.
  claim every site_name: Name {
    every passage: Passage {
      (@passages.row((site_name, passage)) is not none)
        == ((old @passages).row((site_name, passage)) is not none
          or (site_name == key.0
            and (old self).makes_move(key, event, passage.leaving)
            and was.approach == :by_move(passage.arriving)))
    }
  }

  // What a session will put its next move down to is this event, unless it's a press that stayed.
  claim if is_new and event.place.control == "body" {
    stayed = any move: Move {
      (old self).makes_move(key, event, move) and move.from == move.to
    }

    @sessions.row(key) is some(now)
      and if stayed or (old self).is_typing(key, event) {
        now.approach == was.approach
      } else {
        match now.approach {
          :by_load => event.action is :load
          :by_move(move) => (old self).makes_move(key, event, move)
          :unknown => event.action is not :load
            and every move: Move { not (old self).makes_move(key, event, move) }
        }
      }
  }

  // **Loads.** A place is only marked as loaded by a load there.
  claim every site_name: Name {
    every place: Place {
      @arrivals(site_name, place).has_loaded
        == ((old self).arrivals(site_name, place).has_loaded
          or (site_name == key.0 and is_new and event.action is :load and event.place == place))
    }
  }

  // A key press that isn't joined still counts as reaching its place, and nothing else does. At the
  // session's last place, only Tab and Shift+Tab do.
  claim every site_name: Name {
    every place: Place {
      @arrivals(site_name, place).has_landed
        == ((old self).arrivals(site_name, place).has_landed
          or (site_name == key.0
            and is_new
            and event.action is :press(pressed)
            and event.place == place
            and (pressed is "Tab" | "Shift+Tab" or was.last_place() != place)
            and (event.number != was.last_number + 1 or was.position is none)))
    }
  }

  // **Typing.** It adds nothing to the map, and its session keeps all but its number.
  claim if (old self).is_typing(key, event) {
    identical(self, State { ..old self, sessions: @sessions })
      and @sessions.row(key) is some(now)
      and now.position == was.position
      and now.approach == was.approach
      and now.openers() == was.openers()
  }

  // **Repeats.** One that's sent again leaves the whole map alone.
  claim if not is_new { identical(self, State { ..old self, sessions: @sessions }) }

  claim if not is_new and @sessions.row(key) is some(now) {
    now.last_number == was.last_number
      and (now.position is none or (now.position == was.position and now.approach == was.approach))
  }

  claim identical(@declarations, old @declarations)
  claim identical(@own_declarations, old @own_declarations)

  // It's only refused for a quota.
  claim if fails { @is_over_quota(key.0, quotas) }

  site_name = key.0
  var session = @session(key)
  observation = session.observe(event, @who_declared(key, session, event))
  if observation is :ignored { return observation }

  @sessions.put(key, session)
  match observation {
    :ignored | :conflict | :typed_in_place => {}
    :loaded(place) => @add_place(site_name, place, Arrivals { has_loaded: true })
    :landed(place) => @add_place(site_name, place, Arrivals { has_landed: true })
    :focused(place) | :came_back(place) =>
      @add_place(site_name, place, Arrivals { has_focused: true })
    :moved(move, closed, after) => @add_move(site_name, move, closed, after)
  }

  if @is_over_quota(site_name, quotas) { fail Rejection.full }
  observation
}

// Looks an event's key up for the state where its session's last event left focus.
fn State.who_declared(self, key: SessionKey, session: Session, event: Event) -> Declared {
  :press(pressed) = event.action else return :no
  from = session.position else return :no
  (site_name, auditor, _) = key
  if @declarations.read((site_name, from.state), it => it.exit_keys.has(pressed)) != true {
    return :no
  }

  own = @own_declarations.read((site_name, auditor, from.state), it => it.exit_keys.has(pressed))
  if own == true { :latest_and_own } else { :latest }
}

fn after_recording(take state: State, key: SessionKey, event: Event) -> (State, Observation)? {
  observation = state.record(key, event) catch _ { return none }
  (state, observation)
}

// The harm is that someone works out a password. Whichever of two characters is typed, the same is
// stored and the same is observed, so neither the data nor any later reply can tell them apart.
// Where it isn't known where a key was pressed, that's so of any two keys but Tab and Shift+Tab.
pub proof fn typed_characters_look_alike(
  state: State,
  key: SessionKey,
  event: Event,
  first: KeyName,
  second: KeyName,
) {
  require not site.is_tab(first), not site.is_tab(second)
  require if state.sessions.row(key) is some(session) and session.position is some(from) {
    event.number != session.last_number + 1
      or (state.is_typed_at(key, from, first) and state.is_typed_at(key, from, second))
  }

  claim identical(
    after_recording(state, key, Event { ..event, action: :press(first) }),
    after_recording(state, key, Event { ..event, action: :press(second) }),
  )
}

fn State.is_over_quota(self, site_name: Name, quotas: Quotas) -> Bool {
  @sessions.count_under(site_name) > quotas.sessions
    or @places.count_under(site_name) > quotas.places
    or @moves.count_under(site_name) > quotas.moves
    or @passages.count_under(site_name) > quotas.passages
    or @wrong_returns.count_under(site_name) > quotas.wrong_returns
}

fn State.add_move(edit self, site_name: Name, move: Move, closed: Visit?, after: Approach) {
  var tally = @moves.get((site_name, move)) else Tally {}
  tally.times += 1
  if closed is some(visit) {
    if visit.returns_to_opener() { tally.returns += 1 }
    if visit.is_wrong_return() { @wrong_returns.put((site_name, visit), Seen {}) }
  }

  match after {
    :by_load => tally.after_loads += 1
    :by_move(arriving) => {
      tally.after_moves += 1
      @passages.put((site_name, Passage { arriving, leaving: move }), Seen {})
    }
    :unknown => tally.after_others += 1
  }

  @add_place(site_name, move.to, Arrivals {})
  @moves.put((site_name, move), tally)
}

fn State.add_place(edit self, site_name: Name, place: Place, arrivals: Arrivals) {
  earlier = @places.get((site_name, place)) else Arrivals {}
  @places.put((site_name, place), Arrivals {
    has_loaded: earlier.has_loaded or arrivals.has_loaded,
    has_landed: earlier.has_landed or arrivals.has_landed,
    has_focused: earlier.has_focused or arrivals.has_focused,
  })
}

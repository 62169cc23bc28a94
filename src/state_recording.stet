// Stores an event: in its session, and on its site's map. presses.stet decides how a press is
// taken.
part of state

// Adds an event to its session, and what it shows to the site's map. If this fails, discard the
// State.
pub fn State.record(
  edit self,
  key: SessionKey,
  event: Event,
  quotas: Quotas = Quotas {},
) -> Observation {
  spec was = old @sessions.row(key) else Session()
  spec is_new = event.number > was.last_number

  // **Sessions.** An event uses up its number in its own session, and touches no other.
  claim if is_new {
    @sessions.row(key) is some(now)
      and now.last_number == event.number
      and (now.position else site.browser) == event.place
  }

  claim @session(key).last_place()
    == if is_new and event.place != site.browser { some(event.place) } else { was.last_place() }

  claim every other: SessionKey {
    other == key or @sessions.row(other) == (old @sessions).row(other)
  }

  // **Moves.** It counts the move that it makes, once and on its own site, and changes no other.
  claim every site_name: Name {
    every move: Move {
      before = (old self).tally(site_name, move)
      if site_name == key.0 and (old self).makes_move(key, event, move) {
        @moves.row((site_name, move)) is some(now)
          and now.times == before.times + 1
          and now.after_loads == before.after_loads + one_if(was.approach is :by_load)
          and now.after_moves == before.after_moves + one_if(was.approach is :by_move(_))
          and now.after_others == before.after_others + one_if(was.approach is :unknown)
          and (now.returns == before.returns
            or (now.returns == before.returns + 1
              and any opening in was.openers() { opening.from == move.to }))
      } else {
        @moves.row((site_name, move)) == (old @moves).row((site_name, move))
      }
    }
  }

  // **The body.** A pair is only added for the move that it makes, and the one that came before.
  claim every site_name: Name {
    every passage: Passage {
      (@passages.row((site_name, passage)) is not none)
        == ((old @passages).row((site_name, passage)) is not none
          or (site_name == key.0
            and (old self).makes_move(key, event, passage.leaving)
            and was.approach == :by_move(passage.arriving)))
    }
  }

  // What a session will put its next move down to is this event, unless it's a press that stayed.
  claim if is_new and event.place.control == "body" {
    stayed = any move: Move {
      (old self).makes_move(key, event, move) and move.from == move.to
    }

    @sessions.row(key) is some(now)
      and if stayed or (old self).is_typing(key, event) {
        now.approach == was.approach
      } else {
        match now.approach {
          :by_load => event.action is :load
          :by_move(move) => (old self).makes_move(key, event, move)
          :unknown => event.action is not :load
            and every move: Move { not (old self).makes_move(key, event, move) }
        }
      }
  }

  // **Loads.** A place is only marked as loaded by a load there.
  claim every site_name: Name {
    every place: Place {
      @arrivals(site_name, place).has_loaded
        == ((old self).arrivals(site_name, place).has_loaded
          or (site_name == key.0 and is_new and event.action is :load and event.place == place))
    }
  }

  // A key press that isn't joined still counts as reaching its place, and nothing else does. At the
  // session's last place, only Tab and Shift+Tab do.
  claim every site_name: Name {
    every place: Place {
      @arrivals(site_name, place).has_landed
        == ((old self).arrivals(site_name, place).has_landed
          or (site_name == key.0
            and is_new
            and event.action is :press(pressed)
            and event.place == place
            and (pressed is "Tab" | "Shift+Tab" or was.last_place() != place)
            and (event.number != was.last_number + 1 or was.position is none)))
    }
  }

  // **Typing.** It adds nothing to the map, and its session keeps all but its number.
  claim if (old self).is_typing(key, event) {
    identical(self, State { ..old self, sessions: @sessions })
      and @sessions.row(key) is some(now)
      and now.position == was.position
      and now.approach == was.approach
      and now.openers() == was.openers()
  }

  // **Repeats.** One that's sent again leaves the whole map alone.
  claim if not is_new { identical(self, State { ..old self, sessions: @sessions }) }

  claim if not is_new and @sessions.row(key) is some(now) {
    now.last_number == was.last_number
      and (now.position is none or (now.position == was.position and now.approach == was.approach))
  }

  claim identical(@declarations, old @declarations)
  claim identical(@own_declarations, old @own_declarations)

  // It's only refused for a quota.
  claim if fails { @is_over_quota(key.0, quotas) }

  site_name = key.0
  var session = @session(key)
  observation = session.observe(event, @who_declared(key, session, event))
  if observation is :ignored { return observation }

  @sessions.put(key, session)
  match observation {
    :ignored | :conflict | :typed_in_place => {}
    :loaded(place) => @add_place(site_name, place, Arrivals { has_loaded: true })
    :landed(place) => @add_place(site_name, place, Arrivals { has_landed: true })
    :focused(place) | :came_back(place) =>
      @add_place(site_name, place, Arrivals { has_focused: true })
    :moved(move, closed, after) => @add_move(site_name, move, closed, after)
  }

  if @is_over_quota(site_name, quotas) { fail Rejection.full }
  observation
}

// Looks an event's key up for the state where its session's last event left focus. A lookup is a
// good part of an event's cost, so it skips those that can't change how the press is taken.
fn State.who_declared(self, key: SessionKey, session: Session, event: Event) -> Declared {
  :press(pressed) = event.action else return :no
  if site.is_tab(pressed) { return :no }
  from = session.position else return :no
  (site_name, auditor, _) = key
  if @declarations.read((site_name, from.state), it => it.exit_keys.has(pressed)) != true {
    return :no
  }

  if not site.is_character(pressed) { return :latest }
  own = @own_declarations.read((site_name, auditor, from.state), it => it.exit_keys.has(pressed))
  if own == true { :latest_and_own } else { :latest }
}

fn State.add_move(edit self, site_name: Name, move: Move, closed: Visit?, after: Approach) {
  var tally = @moves.get((site_name, move)) else Tally {}
  tally.times += 1
  if closed is some(visit) {
    if visit.returns_to_opener() { tally.returns += 1 }
    if visit.is_wrong_return() { @wrong_returns.put((site_name, visit), Seen {}) }
  }

  match after {
    :by_load => tally.after_loads += 1
    :by_move(arriving) => {
      tally.after_moves += 1
      @passages.put((site_name, Passage { arriving, leaving: move }), Seen {})
    }
    :unknown => tally.after_others += 1
  }

  @add_place(site_name, move.to, Arrivals {})
  @moves.put((site_name, move), tally)
}

fn State.add_place(edit self, site_name: Name, place: Place, arrivals: Arrivals) {
  earlier = @places.get((site_name, place)) else Arrivals {}
  @places.put((site_name, place), Arrivals {
    has_loaded: earlier.has_loaded or arrivals.has_loaded,
    has_landed: earlier.has_landed or arrivals.has_landed,
    has_focused: earlier.has_focused or arrivals.has_focused,
  })
}

// ## The terms of the claims

// Whether this key is a typed character, if this session presses it at this place.
spec fn State.is_typed_at(self, key: SessionKey, place: Place, pressed: KeyName) -> Bool {
  site.is_character(pressed)
    and not (@declarations.row((key.0, place.state)) is some(latest)
      and latest.exit_keys.has(pressed)
      and @own_declarations.row((key.0, key.1, place.state)) is some(own)
      and own.exit_keys.has(pressed))
}

// Whether this move would be a reload, or a way to the browser, by a key that's no exit key there.
spec fn State.is_browser_press(self, site_name: Name, move: Move) -> Bool {
  is_exit_key = move.key is "Tab" | "Shift+Tab"
    or (@declarations.row((site_name, move.from.state)) is some(it) and it.exit_keys.has(move.key))
  not is_exit_key
    and (move.to == site.browser or move.key is "F5" | "Ctrl+F5" | "Ctrl+r" | "Meta+r")
}

// Whether this event is a key press that makes this move, straight after its session's last event.
// A typed character only makes one if it moves focus, and then not by its own name. A press that's
// the browser's makes none.
spec fn State.makes_move(self, key: SessionKey, event: Event, move: Move) -> Bool {
  session = @sessions.row(key) else Session()
  event.number == session.last_number + 1
    and session.position == move.from
    and event.place == move.to
    and event.action is :press(pressed)
    and if @is_typed_at(key, move.from, pressed) {
      move.key == typed_key and move.from != move.to and move.to != site.browser
    } else {
      move.key == pressed and not @is_browser_press(key.0, move)
    }
}

// Whether it's a typed character that leaves focus where the event just before it did.
spec fn State.is_typing(self, key: SessionKey, event: Event) -> Bool {
  @sessions.row(key) is some(session)
    and event.number == session.last_number + 1
    and session.position == event.place
    and event.action is :press(pressed)
    and @is_typed_at(key, event.place, pressed)
}

spec fn State.tally(self, site_name: Name, move: Move) -> Tally {
  @moves.row((site_name, move)) else Tally {}
}

spec fn State.arrivals(self, site_name: Name, place: Place) -> Arrivals {
  @places.row((site_name, place)) else Arrivals {}
}

spec fn one_if(is_true: Bool) -> Int {
  if is_true { 1 } else { 0 }
}

// ## Passwords

fn after_recording(take state: State, key: SessionKey, event: Event) -> (State, Observation)? {
  observation = state.record(key, event) catch _ { return none }
  (state, observation)
}

// The harm is that someone works out a password. Whichever of two characters is typed, the same is
// stored and the same is observed, so neither the data nor any later reply can tell them apart.
// Where it isn't known where a key was pressed, that's so of any two keys but Tab and Shift+Tab.
pub proof fn typed_characters_look_alike(
  state: State,
  key: SessionKey,
  event: Event,
  first: KeyName,
  second: KeyName,
) {
  require not site.is_tab(first), not site.is_tab(second)
  require if state.sessions.row(key) is some(session) and session.position is some(from) {
    event.number != session.last_number + 1
      or (state.is_typed_at(key, from, first) and state.is_typed_at(key, from, second))
  }

  claim identical(
    after_recording(state, key, Event { ..event, action: :press(first) }),
    after_recording(state, key, Event { ..event, action: :press(second) }),
  )
}

// What every change to the stored data is proved to keep. `State.rules` names these.
part of state

// Whatever was on a map stays there, and a move's count never falls.
spec fn forgets_nothing(before: State, after: State) -> Bool {
  (every key: (Name, Move) {
    if before.moves.row(key) is some(was) {
      after.moves.row(key) is some(now) and now.times >= was.times
    }
  })
    and (every key: (Name, Place) {
      if before.places.row(key) is some(was) {
        after.places.row(key) is some(now)
          and (now.has_loaded or not was.has_loaded)
          and (now.has_landed or not was.has_landed)
          and (now.has_focused or not was.has_focused)
      }
    })
    and (every key: (Name, Passage) {
      before.passages.row(key) is none or after.passages.row(key) is not none
    })
    and (every key: (Name, Visit) {
      before.wrong_returns.row(key) is none or after.wrong_returns.row(key) is not none
    })
}

// Whether this session went on by exactly one number, from the start of the move to its end.
spec fn took_move(before: State, after: State, key: SessionKey, move: Move) -> Bool {
  before.sessions.row(key) is some(was)
    and after.sessions.row(key) is some(now)
    and now.last_number == was.last_number + 1
    and was.position == move.from
    and (now.position else site.browser) == move.to
}

// Whether a change added this move, or did anything to its counts.
spec fn counts_move(before: State, after: State, site_name: Name, move: Move) -> Bool {
  after.moves.row((site_name, move)) != before.moves.row((site_name, move))
}

// A move is only added or counted as one session on its site takes it, so never across a gap.
spec fn invents_no_move(before: State, after: State) -> Bool {
  every site_name: Name {
    every move: Move {
      if counts_move(before, after, site_name, move) {
        any key: SessionKey { key.0 == site_name and took_move(before, after, key, move) }
      }
    }
  }
}

// No move is added or counted by a character, unless that's an exit key where the move starts, both
// in the latest declaration and in that of the auditor who pressed it.
spec fn names_no_typed_character(before: State, after: State) -> Bool {
  every key: SessionKey {
    every move: Move {
      if counts_move(before, after, key.0, move) and took_move(before, after, key, move) {
        not before.is_typed_at(key, move.from, move.key)
      }
    }
  }
}

// No move is added or counted by a press that's the browser's, so none is ever a way out.
spec fn takes_no_browser_press(before: State, after: State) -> Bool {
  every site_name: Name {
    every move: Move {
      if counts_move(before, after, site_name, move) {
        not before.is_browser_press(site_name, move)
      }
    }
  }
}

// A pair is only added as a session that came by its first move takes its second.
spec fn invents_no_passage(before: State, after: State) -> Bool {
  every site_name: Name {
    every passage: Passage {
      after.passages.row((site_name, passage)) == before.passages.row((site_name, passage))
        or any key: SessionKey {
          key.0 == site_name
            and took_move(before, after, key, passage.leaving)
            and before.sessions.row(key)?.approach == Approach.by_move(passage.arriving)
        }
    }
  }
}

spec fn State.has_place(self, site_name: Name, place: Place) -> Bool {
  @places.row((site_name, place)) is not none
}

spec fn State.has_move(self, site_name: Name, move: Move) -> Bool {
  @moves.row((site_name, move)) is not none
}

// All that a row refers to is on its site's map, so a report can look it up.
spec fn State.is_valid(self) -> Bool {
  (every key: (Name, Move) {
    if @moves.row(key) is not none {
      @has_place(key.0, key.1.from) and @has_place(key.0, key.1.to)
    }
  })
    and (every key: (Name, Passage) {
      Passage { arriving, leaving } = key.1
      if @passages.row(key) is not none {
        @has_move(key.0, arriving)
          and @has_move(key.0, leaving)
          and arriving.to == leaving.from
          and arriving.to.control == "body"
      }
    })
    and (every key: (Name, Visit) {
      if @wrong_returns.row(key) is not none {
        @has_move(key.0, key.1.opening) and @has_move(key.0, key.1.closing)
      }
    })
    and (every key: SessionKey {
      if @sessions.row(key) is some(session) { @is_on_map(key.0, session) }
    })
}

spec fn State.is_on_map(self, site_name: Name, session: Session) -> Bool {
  (every move in session.openers() { @has_move(site_name, move) })
    and if session.position is some(place) {
      @has_place(site_name, place) and match session.approach {
        :by_load => @arrivals(site_name, place).has_loaded
        :by_move(move) =>
          @has_move(site_name, move) and move.to == place and place.control == "body"
        :unknown => true
      }
    }
}

pub proof fn new_state_is_valid() { claim State {}.is_valid() }

// The stored data. Each key begins with a site's name, so a site's rows are read together.
// older_data.stet lists the versions before this one, and what their rows lack.
part state_recording, state_rules

import server/saved_state
import server/store
import ./dialogs { Visit }
import ./presses { Declared }
import ./rejection { Rejection }
import ./sessions { Approach, Event, Observation, Session }
import ./site { typed_key, Declaration, KeyName, Move, Name, PageState, Passage, Place }

// These are for each site. A report reads a whole site, so they bound its time and memory.
pub data Quotas {
  declarations: Size = 1_000,
  declared_controls: Size = 50_000,
  places: Size = 50_000,
  moves: Size = 150_000,
  passages: Size = 150_000,
  wrong_returns: Size = 50_000,
  sessions: Size = 100_000,
}

// The ways that focus has come to a place, other than by a move.
pub data Arrivals { has_loaded: Bool = false, has_landed: Bool = false, has_focused: Bool = false }

pub fn Arrivals.has_any(self) -> Bool { @has_loaded or @has_landed or @has_focused }

pub data Tally {
  times: Int = 0,
  returns: Int = 0,       // The times that it closed a dialog and went back to its opener.
  after_loads: Int = 0,   // The times that it left a body after a load there.
  after_moves: Int = 0,   // The same after a move, which is kept as a Passage.
  after_others: Int = 0,  // The rest of its times, except those that version 1 or 2 saved.
}

pub data Seen {}

// A site, an auditor, and that auditor's name for the session.
pub type SessionKey = (Name, Text, Name)

// A site, an auditor, and a state that they have declared there.
type OwnKey = (Name, Text, PageState)

// What's kept of an auditor's latest declaration of a state, even once another has replaced it.
pub data OwnDeclaration { exit_keys: List<KeyName> }

pub data DeclarationIndexes { controls: store.Index<Name> }

pub DeclarationIndexes is store.Indexes<(Name, PageState), Declaration> {
  fn add_keys(edit self, key: (Name, PageState), declaration: Declaration) {
    @controls.add_amount(key.0, declaration.controls.size)
  }
}

pub type State {
  pub readonly declarations: store.Table<(
    Name,
    PageState,
  ), Declaration, store.InMemory, DeclarationIndexes> = store.Table(),
  pub readonly places: store.Table<(Name, Place), Arrivals> = store.Table(),
  pub readonly moves: store.Table<(Name, Move), Tally> = store.Table(),
  pub readonly passages: store.Table<(Name, Passage), Seen> = store.Table(),
  pub readonly wrong_returns: store.Table<(Name, Visit), Seen> = store.Table(),
  sessions: store.Table<SessionKey, Session> = store.Table(),
  own_declarations: store.Table<OwnKey, OwnDeclaration> = store.Table(),
}

pub State is store.Tables

pub const database = saved_state.Database<State>.new()

pub State is saved_state.Stored {
  // This runs after every change, and nothing is saved if a rule is broken.
  fn rules(before: State, after: State, edit tx: saved_state.Tx) {
    numbers_rise = after.sessions.all_changes(before.sessions, (_, earlier, later) => {
      (later?.last_number else 0) >= (earlier?.last_number else 0)
    })

    kept_numbers_rise = tx.keeps_rule("a session's last number never goes back", numbers_rise)
    proved require kept_numbers_rise

    ends_are_known = after.moves.all_changes(before.moves, ((site_name, move), _, _) => {
      after.places.has((site_name, move.from)) and after.places.has((site_name, move.to))
    })

    tx.guard_rule("both ends of a move are places on its site", ends_are_known)

    moves_are_known = after.passages.all_changes(before.passages, ((site_name, passage), _, _) => {
      passage.arriving.to == passage.leaving.from
        and after.moves.has((site_name, passage.arriving))
        and after.moves.has((site_name, passage.leaving))
    })

    tx.guard_rule("a passage is two moves on its site that meet", moves_are_known)

    // These never run. They're proved for every change, including any that's added later.
    if not tx.skips_proof {
      proved require forgets_nothing(before, after)
      proved require invents_no_move(before, after)
      proved require invents_no_passage(before, after)
      proved require names_no_typed_character(before, after)
      proved require takes_no_browser_press(before, after)
      proved require if before.is_valid() { after.is_valid() }
      proved require if before.is_valid() { ends_are_known and moves_are_known }
    }
  }
}

pub fn State.new() -> State { State {} }

// Replaces any earlier declaration of this page state. If this fails, discard the State.
pub fn State.declare(
  edit self,
  site_name: Name,
  auditor: Text,
  page_state: PageState,
  declaration: Declaration,
  quotas: Quotas = Quotas {},
) {
  // **Declarations.** It's stored as it was given, and nothing else changes.
  claim @declarations.row((site_name, page_state)) == declaration
  claim @declarations.differs_only_at(old @declarations, (site_name, page_state))
  claim identical(self, State {
    ..old self,
    declarations: @declarations,
    own_declarations: @own_declarations,
  })

  // It becomes this auditor's own, and nobody else's.
  claim @own_declarations.row((site_name, auditor, page_state))?.exit_keys == declaration.exit_keys
  claim @own_declarations.differs_only_at(old @own_declarations, (site_name, auditor, page_state))

  @declarations.put((site_name, page_state), declaration)
  @own_declarations.put((site_name, auditor, page_state), OwnDeclaration {
    exit_keys: declaration.exit_keys,
  })

  if @declarations.count_under(site_name) > quotas.declarations
      or @declarations.sum_by(it => it.controls, site_name) > quotas.declared_controls {
    fail Rejection.full
  }
}

// Whether any state is declared or has been seen. The browser isn't one.
pub fn State.has_states(self, site_name: Name) -> Bool {
  @declarations.count_under(site_name) > 0
    or @places.count_under(site_name) > if @places.has((site_name, site.browser)) { 1 } else { 0 }
}

// A session that hasn't begun has no events.
pub fn State.session(self, key: SessionKey) -> Session { @sessions.get(key) else Session() }

fn State.is_over_quota(self, site_name: Name, quotas: Quotas) -> Bool {
  @sessions.count_under(site_name) > quotas.sessions
    or @places.count_under(site_name) > quotas.places
    or @moves.count_under(site_name) > quotas.moves
    or @passages.count_under(site_name) > quotas.passages
    or @wrong_returns.count_under(site_name) > quotas.wrong_returns
}

// Parses a line into a request. README.md describes the commands.
import ./rejection { Rejection }
import ./sessions { Action, Event, EventNumber }
import ./site { Declaration, KeyName, Name, PageState, Place }

pub type Scope = whole_site | page(Name)
pub type Query = states | map(PageState) | findings(Scope) | untried(Scope)

pub fn Scope.has(self, state: PageState) -> Bool {
  match self {
    :whole_site => true
    :page(page) => state.page == page
  }
}

pub type Request =
  | declare(PageState, Declaration)
  | record(session: Name, event: Event)
  | resume(session: Name)
  | query(query: Query, skip: Size)
  | retest(earlier: Name, scope: Scope, skip: Size)

// A connection's first line. The token borrows from it.
pub data Greeting { token: Str, site_name: Name }

pub fn parse_greeting(line: [u8]) -> Greeting {
  ["HELLO", token, site_name] = words_of(line) else fail Rejection.unknown
  Greeting { token, site_name: parse_name(site_name) }
}

pub fn parse(line: [u8]) -> Request {
  words = words_of(line)
  match words {
    ["DECLARE", page, dialog, keys, ..] =>
      :declare(parse_state(page, dialog), parse_declaration(keys, words[4..]))
    ["LOAD", session, number, _, _, _] => parse_event(session, number, :load, words[3..])
    ["FOCUS", session, number, _, _, _] => parse_event(session, number, :focus, words[3..])
    ["KEY", session, number, key, _, _, _] =>
      parse_event(session, number, :press(parse_key(key)), words[4..])
    ["RESUME", session] => :resume(parse_name(session))
    ["STATES", ..] => :query(:states, parse_skip(words[1..]))
    ["MAP", page, dialog, ..] => :query(:map(parse_state(page, dialog)), parse_skip(words[3..]))
    ["FINDINGS", page, ..] => :query(:findings(parse_scope(page)), parse_skip(words[2..]))
    ["UNTRIED", page, ..] => :query(:untried(parse_scope(page)), parse_skip(words[2..]))
    ["RETEST", earlier, page, ..] =>
      :retest(parse_name(earlier), parse_scope(page), parse_skip(words[3..]))
    else => fail Rejection.unknown
  }
}

fn words_of(line: [u8]) -> List<Str> { (line.utf8() else fail Rejection.unknown).words().list() }

fn parse_name(word: Str) -> Name { Name.of(word) else fail Rejection.bad }

fn parse_key(word: Str) -> KeyName { KeyName.of(word) else fail Rejection.bad }

fn parse_state(page: Str, dialog: Str) -> PageState {
  if page == site.nothing { fail Rejection.bad }
  PageState { page: parse_name(page), dialog: parse_name(dialog) }
}

fn parse_declaration(keys: Str, control_words: [Str]) -> Declaration {
  key_words: List<Str> = if keys == site.nothing { [] } else { keys.split(',').list() }
  if key_words.size > site.max_exit_keys or control_words.size > site.max_controls {
    fail Rejection.bad
  }

  declaration = Declaration {
    exit_keys: key_words.map(word => parse_key(word)),
    controls: control_words.map(word => parse_name(word)),
  }

  if has_repeats(key_words) or has_repeats(control_words) { fail Rejection.bad }
  declaration
}

fn has_repeats(words: [Str]) -> Bool { Set.of(words.map(word => copy word)).size != words.size }

fn parse_place(words: [Str]) -> Place {
  [page, dialog, control] = words else fail Rejection.unknown
  if words.all(word => word == site.nothing) { return site.browser }
  Place { state: parse_state(page, dialog), control: parse_name(control) }
}

fn parse_event(session: Str, number_word: Str, action: Action, place_words: [Str]) -> Request {
  digits = number_word.parse_digits(10) else fail Rejection.bad
  number = EventNumber.of(digits) else fail Rejection.bad
  place = parse_place(place_words)
  if action is :load and place == site.browser { fail Rejection.bad }
  :record(parse_name(session), Event { number, action, place })
}

fn parse_scope(word: Str) -> Scope {
  if word == site.nothing { :whole_site } else { :page(parse_name(word)) }
}

// A query may end with the number of lines to skip.
fn parse_skip(words: [Str]) -> Size {
  match words {
    [] => 0
    [word] => Size.of(word.parse_digits(10) else fail Rejection.bad) else fail Rejection.bad
    else => fail Rejection.unknown
  }
}

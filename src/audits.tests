// Builds a site's map for a test, from sessions that are written as "body Tab search Tab out".
// A control is on the page "/", "help:close" is in its dialog "help", "/cart::pay" is on another
// page, and "out" is the browser.
import ./protocol
import ./reports
import ./retest
import ./sessions { Action, Event }
import ./site { KeyName, Name, PageState, Place }
import ./site_map { SiteMap }
import ./state { State }

pub type Audit { pub state: State = State(), sessions: Int = 0 }

pub fn Audit.new() -> Audit { Audit {} }

pub fn place(word: Str) -> Place {
  (page, dialog, control) = match word.split(':').list() {
    ["out"] => return site.browser
    [control] => ("/", "", control)
    [dialog, control] => ("/", dialog, control)
    [page, dialog, control] => (page, dialog, control)
    else => panic("a place has at most three parts")
  }

  state = PageState {
    page: Name(page),
    dialog: if dialog == "" { site.nothing } else { Name(dialog) },
  }

  Place { state, control: Name(control) }
}

// Takes the arguments of DECLARE.
pub fn Audit.declare(edit self, arguments: Str) {
  :declare(state, declaration) = protocol.parse("DECLARE {arguments}") else panic("it's a DECLARE")
  @state.declare("shop", "ann", state, declaration)
}

// Takes a LOAD, FOCUS or KEY line.
pub fn Audit.send(edit self, line: Str, auditor: Str = "ann") {
  :record(session, event) = protocol.parse(line) else panic("it's an event")
  _ = @state.record(("shop", auditor, session), event)
}

// These each add a session, which begins with a page load, a click or a gap.
pub fn Audit.load(edit self, walk: Str) { @add_session(:load, walk) }
pub fn Audit.click(edit self, walk: Str) { @add_session(:focus, walk) }
pub fn Audit.land(edit self, walk: Str) { @add_session(:press("Tab"), walk) }

fn Audit.add_session(edit self, first: Action, walk: Str) {
  @sessions += 1
  words = walk.words().list()
  for i in 0..words.size by 2 {
    action: Action = if i == 0 { first } else { :press(KeyName(words[i - 1])) }
    event = Event { number: i / 2 + 1, action, place: place(words[i]) }
    _ = @state.record(("shop", "ann", Name("s{@sessions}")), event)
  }
}

pub fn Audit.map(self) -> SiteMap { SiteMap(@state, "shop") }

// Returns the lines of a listing, without its heading.
pub fn Audit.ask(self, line: Str) -> List<Text> {
  :query(query, skip) = protocol.parse(line) else panic("it's a query")
  reports.run(@map(), query, skip).lines()[1..].map(it => copy it)
}

// The same, for a retest of this site against an earlier one.
pub fn Audit.retest(self, earlier: Audit, scope: protocol.Scope = :whole_site) -> List<Text> {
  retest.run(earlier.map(), @map(), scope, 0).lines()[1..].map(it => copy it)
}

// ## Reading a listing

pub fn columns(line: Str) -> List<Text> { line.split_text(" | ").map(column => copy column) }

// Returns the columns of each of a listing's lines.
pub fn Audit.rows(self, query: Str) -> List<List<Text>> { @ask(query).map(line => columns(line)) }

// Returns the findings of one kind.
pub fn Audit.found(self, kind: Str) -> List<Text> {
  @ask("FINDINGS -").filter(line => columns(line)[0] == kind)
}

// Returns the steps of the findings of one kind.
pub fn Audit.steps_of(self, kind: Str) -> List<Text> { @found(kind).map(line => columns(line)[3]) }

// Returns the steps of UNTRIED's first line for a place.
pub fn Audit.steps_to(self, word: Str) -> Text {
  rows = @rows("UNTRIED -")
  row = rows.first_where(it => it[0] == place(word).text()) else panic("it has an untried key")
  row[2]
}

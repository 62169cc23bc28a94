// Gives the same events to the server's code and to the plain model.
import ../audits { Audit }
import ./drawing { Sent }
import ./plain { as_taken, Model, Stop, Visit }
import ./sites { page_of, Site }

pub data Survey {
  audit: Audit,
  events: List<Sent>,  // These are as the model takes them.
  model: Model,
  rows: List<List<Text>>,  // The columns of each line of FINDINGS, for the whole site.
}

pub fn Survey.new(site: Site, sent: [Sent]) -> Survey {
  var audit = Audit()
  for declaration in site.declarations { audit.declare(declaration) }
  for event in sent { audit.send(event.line(), event.auditor_on(site)) }
  rows = audit.rows("FINDINGS -")
  events = as_taken(site, sent)
  model = Model(site, events)
  Survey { audit, events, model, rows }
}

pub fn Survey.of_kinds(self, kinds: [Str]) -> List<List<Text>> {
  @rows.filter(row => kinds.has(row[0]))
}

// Returns the members of the loop that a line is about, or none for any other line.
pub fn Survey.loop_in(self, row: [Text]) -> List<Stop>? {
  @model.loops()[try @of_kinds(["trap", "loop"]).find_where(it => it == row)]
}

// Returns the visits of the wrong return that a line is about.
pub fn Survey.visits_in(self, row: [Text]) -> List<Visit> {
  visits = @model.wrong_returns()
  shown = visits.first_where(it => it.from == row[1] and it.message() == row[2])
    else panic("it's a return's line")
  visits.filter(it => it.fault() == shown.fault())
}

// A loop is on each page that it passes through.
pub fn Survey.is_on_page(self, row: [Text], page: Str) -> Bool {
  members = @loop_in(row) else return page_of(row[1]) == page
  members.any(it => page_of(it.place) == page)
}

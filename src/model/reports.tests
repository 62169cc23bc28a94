// Checks MAP, UNTRIED and FINDINGS against the plain model, on random sessions with gaps and
// repeats.
import ../audits { Audit }
import ./drawing { random_events, Sent }
import ./plain { joined_to, position_after, Model, Stop }
import ./sites { is_above, is_link, is_within, out, page_of, state_of, Site }
import ./steps { check_steps, check_stop_steps }
import ./surveys { Survey }

fn check_map(audit: Audit, model: Model) {
  var listed = Map<(Text, Text, Text), Int>()
  for state in Set.of(model.site.places.filter(it => it != out).map(it => copy state_of(it))) {
    for row in audit.rows("MAP {state}") {
      listed[("{state} {row[0]}", row[1], row[2])] =
        row[3].cut(' ').0.to_int() else panic("it's a count")
    }
  }

  expect listed == model.moves
}

fn check_untried(audit: Audit, model: Model) {
  in_loops = model.loops().flat_map(it => it)
  stops = model.stops.keys()
    .filter(it => not model.untried(it).is_empty())
    .sorted()
    .sorted_by(it => not in_loops.has(it))
  rows = audit.rows("UNTRIED -")
  expect rows.map(it => (it[0], it[1])) == stops.map(it => (it.place, model.untried(it).join(" ")))

  ways = model.costs(model.loads.keys(), _ => true)
  for i, stop in stops { check_stop_steps(model, ways, stop, rows[i][2]) }
}

// Each finding is listed once, and nothing else is.
fn check_listed(survey: Survey) {
  model = survey.model
  declarations = model.site.declarations
  expect survey.of_kinds(["unreachable", "unreached"]).map(it => (it[0], it[1], it[2])).sorted()
    == declarations.flat_map(it => model.missed(it)).sorted()
  expect survey.of_kinds(["jump"]).map(it => (it[1], it[2])).sorted()
    == declarations.flat_map(it => model.jumps(it)).sorted()
  expect survey.of_kinds(["detour"]).map(it => (it[1], it[2]))
    == declarations.flat_map(it => model.detours(it))

  loop_rows = survey.of_kinds(["trap", "loop"])
  loops = model.loops()
  expect loop_rows.size == loops.size
  for i, row in loop_rows {
    expect (row[0], row[2]) == model.describe_loop(loops[i], row[1])
  }

  visits = model.wrong_returns()
  faults = survey.of_kinds(["return"]).map(row => {
    visits.first_where(it => it.from == row[1] and it.message() == row[2]).map(it => it.fault())
  })

  expected = Set.of(visits.map(it => it.fault()))
  expect faults.size == expected.size and expected.all(it => faults.has(it))

  expect survey.rows.map(row => row[0] == "loop" or row[0] == "unreached").is_sorted()
}

// A page's findings are the site's that are on it.
fn check_pages(survey: Survey) {
  for page in ["/", "/p"] {
    expect survey.audit.rows("FINDINGS {page}")
      == survey.rows.filter(row => survey.is_on_page(row, page))
  }
}

// This goes by the sessions, and not by the map. Whoever stepped out of a trap followed a link, or
// opened a dialog that they left by a link, left for where they had been, or weren't seen to leave.
fn check_nobody_escaped(site: Site, events: [Sent], trap: [Stop]) {
  for event in events {
    before = joined_to(events, event) else continue
    if not trap.has(position_after(events, before).stop()) { continue }
    if trap.has(position_after(events, event).stop()) { continue }

    expect not site.exit_keys(before.place).has(event.action)
    if is_link(before.place, event.place) { continue }
    expect is_above(event.place, before.place)
    var at = event
    while is_within(at.place, event.place) {
      at = events.first_where(it => joined_to(events, it) == at) else break
    }

    expect is_within(at.place, event.place)
      or is_link(event.place, at.place)
      or at.place == before.place
  }
}

// Returns the stops that some session reached by keys alone, since a page load.
fn walked_to(events: [Sent]) -> Set<Stop> {
  var walked = List<Sent>()
  for event in events {
    follows = walked.any(it => it.session == event.session and it.number == event.number - 1)
    if event.action == "LOAD" or (follows and event.is_key()) { walked.push(event) }
  }

  Set.of(walked.map(it => position_after(events, it).stop()))
}

// This goes by the sessions too. Nobody walked to an unreachable control, or to a stop on its page
// that has more to try.
fn check_nobody_reached(model: Model, events: [Sent], place: Text) {
  for stop in walked_to(events) {
    expect stop.place != place
    expect page_of(stop.place) != page_of(place) or model.is_exhausted(stop)
  }
}

fn check_findings(survey: Survey) {
  check_listed(survey)
  check_pages(survey)
  for row in survey.rows {
    check_steps(survey, row)
    if row[0] == "trap" and survey.loop_in(row) is some(members) {
      check_nobody_escaped(survey.model.site, survey.events, members)
    }

    if row[0] == "unreachable" { check_nobody_reached(survey.model, survey.events, row[1]) }
  }
}

// Returns the kind of each finding.
fn check_sessions(site: Site, seed: Int) -> List<Text> {
  survey = Survey(site, random_events(site, seed))
  check_map(survey.audit, survey.model)
  check_untried(survey.audit, survey.model)
  check_findings(survey)
  survey.rows.map(it => it[0])
}

const all_kinds: List<Text> = [
  "detour", "jump", "loop", "return", "trap", "unreachable", "unreached",
]

// Each comes with the kinds of finding that its first 500 seeds don't give.
const reported_sites: List<(Site, List<Text>)> = [
  (sites.small_site, ["detour"]),
  (sites.dropping_site, ["unreachable"]),
  (sites.editor_site, ["detour", "return"]),
  (sites.wide_site, ["detour"]),
  (sites.helpful_site, ["detour"]),
  (sites.typing_site, ["detour"]),
  (sites.guest_site, ["detour"]),
  (sites.reloading_site, ["detour"]),
]

test "the reports on random sessions agree with a plain model" {
  set_time_limit(120s)
  (site, absent) = reported_sites[each(0..reported_sites.size)]
  var kinds = Set<Text>()
  for seed in 0..500 { kinds.extend(check_sessions(site, seed)) }
  expect kinds.keys().sorted() == all_kinds.filter(it => not absent.has(it))
}

// That site has so many stops that they're seldom all tried.
test "the reports agree with the model on an unreachable control, where focus drops to the body" {
  expect check_sessions(sites.dropping_site, 2789).has("unreachable")
}

// The seeds above never change, so this is the test that `stet test --for` takes further.
test "the reports agree with the model from any seed" (seed: u32) {
  set_time_limit(120s)
  for (site, _) in reported_sites { _ = check_sessions(site, seed) }
}

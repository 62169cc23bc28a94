// Compares the findings on a site ("here") with those of an earlier audit.
import ./evidence { Evidence }
import ./findings { Finding }
import ./listing
import ./protocol { Scope }
import ./site { KeyName, PageState, Place }
import ./site_map { SiteMap }
import ./stops { StopName }
import ./wayfinder { Ways }

// They're listed in this order.
type Verdict = new | still | unsure | retry | gone | fixed

// `at` is a position among the findings of the site that the verdict is about.
data Row { verdict: Verdict, at: Size }

fn Row.is_here(self) -> Bool { @verdict is :new | :still | :unsure }

// What a finding is about. Two findings match if they have one of these in common.
type Subject =
  | stop(StopName)
  | missed(Place)
  | wrong_return(opener: Place, dialog: PageState)
  | jump(Place, KeyName)
  | detour(Place)

fn subjects(map: SiteMap, finding: Finding) -> List<Subject> {
  match finding {
    :closed_loop(found) => found.members.map(stop => Subject.stop(stop.name(map)))
    :missed(missed) => [:missed(missed.place)]
    :wrong_return(group) => {
      visit = map.wrong_returns[group[0]]
      [:wrong_return(visit.opening.from, visit.closing.from.state)]
    }
    :jump(move) => [:jump(move.from, move.key)]
    :detour(detour) => [:detour(map.place(detour.from))]
  }
}

// Returns whether each of a site's findings matches any of the other's.
fn matches(map: SiteMap, found: [Finding], other: SiteMap, others: [Finding]) -> List<Bool> {
  var known = Set<Subject>()
  for finding in others { known.extend(subjects(other, finding)) }
  found.map(finding => subjects(map, finding).any(subject => known.has(subject)))
}

// A finding here isn't listed if it's neither confirmed nor a match.
table verdict_here(is_confirmed: Bool, has_match: Bool) -> Verdict? {
  true  | false => :new
  true  | true  => :still
  false | true  => :unsure
  false | false => none
}

fn compare(
  earlier: SiteMap,
  before: [Finding],
  seen: Evidence,
  ways: Ways,
  now: [Finding],
) -> List<Row> {
  here = seen.here
  var rows = List<Row>()
  for at, has_match in matches(here, now, earlier, before) {
    if verdict_here(now[at].is_confirmed(), has_match) is some(verdict) {
      rows.push(Row { verdict, at })
    }
  }

  var open = List<Size>()
  for at, has_match in matches(earlier, before, here, now) {
    if has_match { continue }
    if seen.is_gone(earlier, before[at]) {
      rows.push(Row { verdict: :gone, at })
    } else {
      open.push(at)
    }
  }

  fixed = seen.fixed_among(ways, earlier, before, open)
  for at in open {
    rows.push(Row { verdict: if fixed.has(at) { :fixed } else { :retry }, at })
  }

  rows.sorted_by(row => Int(row.verdict))
}

// Whole sites are compared, since a loop can match one on another page.
pub fn run(earlier: SiteMap, here: SiteMap, scope: Scope, skip: Size) -> Text {
  earlier_ways = wayfinder.from_loads(earlier)
  before = findings.find(earlier, earlier_ways, :whole_site)
  ways = wayfinder.from_loads(here)
  now = findings.find(here, ways, :whole_site)

  seen = Evidence(here)
  rows = compare(earlier, before, seen, ways, now).filter(row => {
    if row.is_here() {
      now[row.at].is_in(here, scope)
    } else {
      before[row.at].is_in(earlier, scope)
    }
  })

  listing.reply(rows, skip, row => {
    line = if row.is_here() {
      findings.describe(here, ways, now[row.at])
    } else if row.verdict is :retry and before[row.at] is :wrong_return(group) {
      findings.describe(earlier, earlier_ways, :wrong_return(seen.left_to_try(earlier, group)))
    } else {
      findings.describe(earlier, earlier_ways, before[row.at])
    }

    "{row.verdict.name} | {line}"
  })
}

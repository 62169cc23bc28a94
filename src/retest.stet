// Compares the findings on a site ("here") with those of an earlier audit.
import ./evidence { Evidence }
import ./findings { Finding }
import ./listing
import ./protocol { Scope }
import ./removals
import ./site { KeyName, PageState, Place }
import ./site_map { SiteMap }
import ./stops { StopName }
import ./ways { Ways }

// They're listed in this order.
type Verdict = new | still | unsure | retry | gone | fixed

// `at` is a position among the findings of the site that the verdict is about.
data Row { verdict: Verdict, at: Size }

fn Row.is_here(self) -> Bool { @verdict is :new | :still | :unsure }

// What a finding is about. Two findings match if they have one of these in common.
type Subject =
  | stop(StopName)
  | missed(Place)
  | wrong_return(opener: Place, dialog: PageState)
  | jump(Place, KeyName)
  | detour(Place)

spec fn is_about(map: SiteMap, finding: Finding, subject: Subject) -> Bool {
  match subject {
    :stop(name) => finding is :closed_loop(found)
      and any stop in found.members { stop.is_named(map, name) }
    :missed(place) => finding is :missed(missed) and missed.place == place
    :wrong_return(opener, dialog) => finding is :wrong_return(group)
      and group.first() is some(at)
      and map.wrong_returns.get(at) is some(visit)
      and visit.opening.from == opener
      and visit.closing.from.state == dialog
    :jump(place, key) => finding is :jump(move) and move.from == place and move.key == key
    :detour(place) => finding is :detour(detour) and map.nodes.get(detour.from)?.place == place
  }
}

spec fn is_match(map: SiteMap, finding: Finding, other_map: SiteMap, other: Finding) -> Bool {
  any subject: Subject {
    is_about(map, finding, subject) and is_about(other_map, other, subject)
  }
}

spec fn is_matched(map: SiteMap, finding: Finding, other_map: SiteMap, others: [Finding]) -> Bool {
  any other in others { is_match(map, finding, other_map, other) }
}

fn subjects(map: SiteMap, finding: Finding) -> List<Subject> {
  claim every subject: Subject { result.has(subject) == is_about(map, finding, subject) }

  match finding {
    :closed_loop(found) => found.members.map(stop => Subject.stop(stop.name(map)))
    :missed(missed) => [:missed(missed.place)]
    :wrong_return(group) => {
      visit = map.wrong_returns[group[0]]
      [:wrong_return(visit.opening.from, visit.closing.from.state)]
    }
    :jump(move) => [:jump(move.from, move.key)]
    :detour(detour) => [:detour(map.place(detour.from))]
  }
}

// Returns whether each of a site's findings matches any of the other's.
fn matches(map: SiteMap, found: [Finding], other: SiteMap, others: [Finding]) -> List<Bool> {
  claim result.size == found.size
  claim every at in 0..found.size { result[at] == is_matched(map, found[at], other, others) }

  var known = Set<Subject>()
  for at, finding in others {
    invariant every subject: Subject {
      known.has(subject) == any done in others[..at] { is_about(other, done, subject) }
    }

    known.extend(subjects(other, finding))
  }

  found.map(finding => subjects(map, finding).any(subject => known.has(subject)))
}

// A finding here isn't listed if it's neither confirmed nor a match.
table verdict_here(is_confirmed: Bool, has_match: Bool) -> Verdict? {
  true  | false => :new
  true  | true  => :still
  false | true  => :unsure
  false | false => none
}

table earlier_verdict(is_gone: Bool, is_fixed: Bool) -> Verdict {
  true  | _     => :gone
  false | true  => :fixed
  false | false => :retry
}

spec fn Row.is_true_of(
  self,
  earlier: SiteMap,
  before: [Finding],
  here: SiteMap,
  now: [Finding],
) -> Bool {
  if @verdict is :new | :still | :unsure {
    finding = now.get(@at) else return false
    return is_matched(here, finding, earlier, before) == (@verdict is not :new)
      and finding.is_confirmed() == (@verdict is not :unsure)
  }

  finding = before.get(@at) else return false
  not is_matched(earlier, finding, here, now)
    and (@verdict is :gone) == removals.has_gone(earlier, finding, here)
    and (@verdict is not :fixed or evidence.was_seen_fixed(earlier, finding, here))
}

fn compare(before: [Finding], seen: Evidence, ways: Ways, now: [Finding]) -> List<Row> {
  // **Verdicts.** Each is true of its finding.
  claim every row in result { row.is_true_of(seen.earlier, before, seen.here, now) }

  // **Nothing is lost.** Each earlier finding has its own row, or matches one that's listed.
  claim every at in 0..before.size {
    any row in result {
      if row.is_here() {
        now.get(row.at) is some(finding) and is_match(seen.earlier, before[at], seen.here, finding)
      } else {
        row.at == at
      }
    }
  }

  rows = rows_here(seen.earlier, before, seen.here, now) + earlier_rows(before, seen, ways, now)
  rows.sorted_by(row => Int(row.verdict))
}

fn rows_here(earlier: SiteMap, before: [Finding], here: SiteMap, now: [Finding]) -> List<Row> {
  claim every row in result { row.is_here() and row.is_true_of(earlier, before, here, now) }
  claim every at in 0..now.size {
    if now[at].is_confirmed() or is_matched(here, now[at], earlier, before) { has_row(result, at) }
  }

  var rows = List<Row>()
  has_match = matches(here, now, earlier, before)
  for at, finding in now {
    verdict = verdict_here(finding.is_confirmed(), has_match[at]) else continue
    rows.push(Row { verdict, at })
  }

  rows
}

spec fn has_row(rows: [Row], at: Int) -> Bool {
  any row in rows { row.at == at }
}

fn earlier_rows(before: [Finding], seen: Evidence, ways: Ways, now: [Finding]) -> List<Row> {
  claim every row in result {
    not row.is_here() and row.is_true_of(seen.earlier, before, seen.here, now)
  }

  claim every at in 0..before.size {
    has_row(result, at) or is_matched(seen.earlier, before[at], seen.here, now)
  }

  has_match = matches(seen.earlier, before, seen.here, now)
  unmatched = List.filled_by(before.size, at => Size(at)).filter(at => not has_match[at])
  fixed = seen.fixed_among(ways, before, unmatched)

  var rows = List<Row>()
  for i, at in unmatched {
    invariant every done in unmatched[..i] { has_row(rows, done) }

    rows.push(Row { verdict: earlier_verdict(seen.removed.is_gone(before[at]), fixed.has(at)), at })
  }

  rows
}

// Whole sites are compared, since a loop can match one on another page.
pub fn run(earlier: SiteMap, here: SiteMap, scope: Scope, skip: Size) -> Text {
  earlier_ways = Ways(earlier)
  before = findings.find(earlier, earlier_ways, :whole_site)
  ways = Ways(here)
  now = findings.find(here, ways, :whole_site)

  seen = Evidence(earlier, here)
  rows = compare(before, seen, ways, now).filter(row => {
    if row.is_here() {
      now[row.at].is_in(here, scope)
    } else {
      before[row.at].is_in(earlier, scope)
    }
  })

  listing.reply(rows, skip, row => {
    line = if row.is_here() {
      findings.describe(here, ways, now[row.at])
    } else if row.verdict is :retry and before[row.at] is :wrong_return(group) {
      findings.describe(earlier, earlier_ways, :wrong_return(seen.left_to_try(group)))
    } else {
      findings.describe(earlier, earlier_ways, before[row.at])
    }

    "{row.verdict.name} | {line}"
  })
}

// Checks RETEST against the plain model, on pairs of random audits. It takes each site's lines of
// FINDINGS as they're printed, since reports.tests checks those.
import random
import ../audits
import ../site { Name }
import ./drawing { changed, random_events }
import ./plain { fewest_presses, reachable, Model, Stop, Visit }
import ./sites {
  characters, declared_places, is_above, is_body, is_within, out, reloads, state_of, Site,
}
import ./steps { check_return_steps }
import ./surveys { Survey }

// Two findings match if they have one of these in common.
fn Survey.marks(self, row: [Text]) -> List<Text> {
  if @loop_in(row) is some(members) { return members.map(it => "stop {it.place} {it.drop}") }

  match row[0] {
    "return" => @visits_in(row).map(it => "return {it.opener} {state_of(it.from)}")
    "jump" => ["jump {row[1]} {row[2].cut(' ').0}"]
    "detour" => ["detour {row[1]}"]
    else => ["missed {row[1]}"]
  }
}

// ## Verdicts, on the model

fn Model.is_declared(self, place: Text) -> Bool {
  @site.declarations.any(it => declared_places(it).has(place))
}

fn Model.is_removed(self, earlier: Model, place: Text) -> Bool {
  earlier.is_declared(place)
    and @site.declaration(place) is not none
    and not (is_body(place) or @is_declared(place) or @stops.any(it => it.place == place))
}

fn Model.judge_loop(self, earlier: Model, members: [Stop]) -> Text {
  controls = members.filter(it => not is_body(it.place))
  if not controls.is_empty() and controls.all(it => @is_removed(earlier, it.place)) {
    return "gone"
  }

  hops = @hops.keys().filter(it => @counts_for_loops(it.0.place, it.1, it.2.place))
  starts = if controls.is_empty() { members[..] } else { controls[..] }
  is_fixed = starts.filter(it => not @is_removed(earlier, it.place)).all(start => {
    reachable(hops, start).any(end => {
      members.all(it => not is_within(end.place, it.place))
        and (state_of(end.place).ends_with(" -")
          or members.any(it => is_above(it.place, end.place)))
    })
  })

  if is_fixed { "fixed" } else { "retry" }
}

fn Model.left_to_try(self, earlier: Model, wrong: [Visit]) -> List<Visit> {
  wrong.filter(was => {
    not @is_removed(earlier, was.from) and not @visits.any(now => {
      (now.opener, now.from, now.key, now.to) == (was.opener, was.from, was.key, was.opener)
    })
  })
}

fn Model.has_fixed_detour(self, place: Text) -> Bool {
  if not (@is_declared(place) and @moves.any((move, _) => move.0 == place and move.1 == "Tab")) {
    return false
  }

  order = @site.declarations
    .flat_map(it => declared_places(it))
    .filter(it => state_of(it) == state_of(place))
  next = order.get((order.find(place) else panic("it's declared")) + 1) else return true
  starts = @presses.map(it => it.0).filter(it => it.place == place)
  ways = @costs(starts, it => state_of(it) == state_of(place), is_detour: true)
  fewest_presses(ways, at => at.place == next) is some(presses) and presses <= 5
}

// Returns the verdict on an earlier line that matches none here.
fn Model.judge(self, earlier: Survey, row: [Text]) -> Text {
  if earlier.loop_in(row) is some(members) { return @judge_loop(earlier.model, members) }

  place = row[1]
  is_gone = if row[0] == "return" {
    visits = earlier.visits_in(row)
    @is_removed(earlier.model, visits[0].opener)
      or visits.all(it => @is_removed(earlier.model, it.from))
  } else {
    @is_removed(earlier.model, place)
  }

  is_fixed = match row[0] {
    "return" => @left_to_try(earlier.model, earlier.visits_in(row)).is_empty()
    "jump" => @is_declared(place) and @moves.keys().any(((from, key, to)) => {
      from == place
        and row[2].starts_with("{key} ")
        and to != from
        and (to == out or @is_declared(to))
    })
    "detour" => @has_fixed_detour(place)
    else => @costs(@loads.keys(), _ => true).any((at, _) => at.place == place)
  }

  if is_gone { "gone" } else if is_fixed { "fixed" } else { "retry" }
}

const verdicts: List<Text> = ["new", "still", "unsure", "retry", "gone", "fixed"]

// Returns each line's verdict, and its line of FINDINGS.
fn plain_retest(earlier: Survey, here: Survey, page: Str?) -> List<(Text, List<Text>)> {
  marks_before = earlier.rows.flat_map(row => earlier.marks(row))
  marks_now = here.rows.flat_map(row => here.marks(row))
  var lines = List<(Text, List<Text>)>()
  for row in here.rows {
    if page is some(name) and not here.is_on_page(row, name) { continue }
    has_match = here.marks(row).any(it => marks_before.has(it))
    if row[0] == "loop" or row[0] == "unreached" {
      if has_match { lines.push(("unsure", row)) }
    } else {
      lines.push((if has_match { "still" } else { "new" }, row))
    }
  }

  for row in earlier.rows {
    if page is some(name) and not earlier.is_on_page(row, name) { continue }
    if earlier.marks(row).any(it => marks_now.has(it)) { continue }
    lines.push((here.model.judge(earlier, row), row))
  }

  verdicts.flat_map(verdict => lines.filter(it => it.0 == verdict))
}

// ## Checks

// Returns each line's verdict and kind.
fn check_retest(site: Site, seed: Int) -> List<Text> {
  var rng = random.new(u64(seed))
  earlier = Survey(site, random_events(site, seed))

  // With the same seed, keys lead where they did.
  later = changed(site, edit rng)
  events = random_events(later, if rng.below(2) == 0 { seed } else { seed + 1 })
  here = Survey(later, events.first_items(rng.below(160)))

  pages: List<Text?> = [none, "/", "/p"]
  for page in pages {
    expected = plain_retest(earlier, here, page)
    lines =
      here.audit.retest(earlier.audit, if page is some(it) { :page(Name(it)) } else { :whole_site })
    expect lines.size == expected.size
    for i, (verdict, row) in expected {
      if verdict == "retry" and row[0] == "return" {
        ["retry", "return", place, message, directions] =
          audits.columns(lines[i]) else panic("it should be a return to retry")
        left = here.model.left_to_try(earlier.model, earlier.visits_in(row))
        check_return_steps(
          Model { ..earlier.model, visits: Set.of(left) },
          place,
          message,
          directions,
        )
      } else {
        expect lines[i] == "{verdict} | {row.join(" | ")}"
      }
    }
  }

  plain_retest(earlier, here, none).map(((verdict, row)) => "{verdict} {row[0]}")
}

const retested_sites: List<Site> = [
  sites.small_site,
  sites.dropping_site,
  sites.editor_site,
  sites.wide_site,
  sites.helpful_site,
  sites.long_site,
  sites.typing_site,
  sites.reloading_site,
  sites.wizard_site,
  sites.long_typing_site,
]

test "retests of random sites agree with a plain model" {
  set_time_limit(120s)
  var seen = Set<Text>()
  for site in retested_sites {
    for seed in 0..200 { seen.extend(check_retest(site, seed)) }
  }

  for kind in ["trap", "unreachable", "return", "jump", "detour"] {
    for verdict in ["new", "still", "retry", "gone", "fixed"] {
      expect seen.has("{verdict} {kind}")
    }
  }

  for kind in ["loop", "unreached"] {
    for verdict in ["unsure", "retry", "gone", "fixed"] { expect seen.has("{verdict} {kind}") }
  }
}

test "retests agree with the model from any seed" (seed: u32) {
  set_time_limit(120s)
  for site in retested_sites { _ = check_retest(site, seed) }
}

// This goes by the harm, and not by the model. The earlier audit is the same as this one was.
test "wherever an auditor gives up, and however, every trap stays and none is fixed" {
  set_time_limit(120s)
  var trap_count = 0
  for site in retested_sites {
    for seed in 0..40 {
      earlier = Survey(site, random_events(site, seed)).audit
      var here = copy earlier, rng = random.new(u64(seed))
      for i, from in site.places {
        for key in reloads + characters + ["Ctrl+l", "Alt+Tab", "Escape", "Enter"] {
          if site.exit_keys(from).has(key) { continue }
          to = if reloads.has(key) { site.places[rng.below(site.places.size)] } else { out }
          here.send("FOCUS {i}-{key} 1 {from}")
          here.send("KEY {i}-{key} 2 {key} {to}")
        }
      }

      expect here.found("trap") == earlier.found("trap")
      expect not here.retest(earlier).any(it => it.starts_with("fixed |"))
      trap_count += earlier.found("trap").size
    }
  }

  expect trap_count > 0
}

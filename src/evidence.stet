// Judges an earlier audit's finding by what has been declared and seen on this site ("here").
import ./findings { Finding }
import ./loops { Loop }
import ./site { Name, Place }
import ./site_map { SiteMap }
import ./stops { Stop }

pub type Evidence {
  pub readonly here: read SiteMap,
  declared: Map<Place, Name?>,  // Each declared control, with the one that's read next.
}

pub fn Evidence.new(here: SiteMap) -> Evidence {
  Evidence { here, declared: declared_controls(here) }
}

fn declared_controls(map: SiteMap) -> Map<Place, Name?> {
  var found = Map<Place, Name?>()
  for state, declaration in map.declarations {
    for at, control in declaration.controls {
      found[Place { state, control }] = declaration.controls.get(at + 1)
    }
  }

  found
}

// ## Gone

fn Evidence.is_removed(self, place: Place) -> Bool {
  not place.is_body()
    and @here.declarations.has(place.state)
    and not @declared.has(place)
    and @here.find(place) is none
}

// A loop that's wholly at a body is judged from its own stops, and any other from its controls.
fn starts_of(map: SiteMap, found: Loop) -> List<Stop> {
  controls = found.members.filter(stop => not map.place(stop.node).is_body())
  if controls.is_empty() { found.members } else { controls }
}

pub fn Evidence.is_gone(self, earlier: SiteMap, finding: Finding) -> Bool {
  match finding {
    :closed_loop(found) => starts_of(earlier, found).all(it => @is_removed(earlier.place(it.node)))
    :missed(missed) => @is_removed(missed.place)
    :wrong_return(group) => @is_removed(earlier.wrong_returns[group[0]].opening.from)
      or group.all(at => @is_removed(earlier.wrong_returns[at].closing.from))
    :jump(move) => @is_removed(move.from)
    :detour(detour) => @is_removed(earlier.place(detour.from))
  }
}

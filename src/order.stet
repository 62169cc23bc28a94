// Compares the observed moves with each page state's reading order.
import ./reach { is_declared }
import ./site { shift_tab, tab, Declaration, Move, Name, PageState, Place }
import ./site_map { NodeId, SiteMap }
import ./wayfinder { Wayfinder }

// It's a detour if the next control in reading order takes more key presses than this.
pub const max_presses = 5

// Returns each declared control, with the one that's read next.
pub fn declared_controls(map: SiteMap) -> Map<Place, Name?> {
  claim every place: Place { result.has(place) == is_declared(map, place) }

  var found = Map<Place, Name?>()
  for state, declaration in map.declarations {
    invariant every place: Place {
      found.has(place) == (is_declared(map, place) and not _rest.has(place.state))
    }

    spec earlier = found
    for at, control in declaration.controls {
      invariant every place: Place {
        found.has(place)
          == (earlier.has(place)
            or (place.state == state and declaration.controls[..at].has(place.control)))
      }

      found[Place { state, control }] = declaration.controls.get(at + 1)
    }
  }

  found
}

// Returns the moves in which Tab goes back in reading order, or Shift+Tab goes on.
pub fn find_jumps(map: SiteMap, state: PageState, declaration: Declaration) -> List<Move> {
  controls = declaration.controls
  positions = Map.of_pairs(List.filled_by(controls.size, i => (controls[i], i)))

  var jumps = List<Move>()
  for from, control in controls {
    place = Place { state, control }
    id = map.find(place) else continue
    for edge in map.nodes[id].edges {
      target = map.place(edge.to)
      if target.state != state { continue }
      to = positions.get(target.control) else continue

      // A dialog is meant to wrap around from one end to the other.
      wraps = state.dialog != site.nothing and (from - to).abs() == controls.size - 1
      is_against = (edge.key == tab and to < from) or (edge.key == shift_tab and to > from)
      if is_against and not wraps { jumps.push(Move { from: place, key: edge.key, to: target }) }
    }
  }

  jumps
}

// `to` follows `from` in reading order.
pub data Detour { from: NodeId, to: NodeId, presses: Size }

pub fn find_detours(
  map: SiteMap,
  edit finder: Wayfinder,
  state: PageState,
  declaration: Declaration,
) -> List<Detour> {
  ids = declaration.controls.map(control => map.find(Place { state, control }))

  var detours = List<Detour>()
  for i in 1..ids.size {
    from = ids[i - 1] else continue
    to = ids[i] else continue

    // Until someone presses Tab here, the next control may well be one press away.
    if not map.nodes[from].has_tried(tab) { continue }
    way = finder.way_between(from, to) else continue
    if way.size > max_presses { detours.push(Detour { from, to, presses: way.size }) }
  }

  detours
}

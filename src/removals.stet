// Tells which of an earlier site's controls have been removed from this one ("here"), and so which
// of its findings are gone.
import ./findings { Finding }
import ./order
import ./reach { is_declared }
import ./site { Name, Place }
import ./site_map { SiteMap }

// ## What it means to be gone

pub spec fn was_removed(earlier: SiteMap, here: SiteMap, place: Place) -> Bool {
  place.control != "body"
    and is_declared(earlier, place)
    and here.declarations.has(place.state)
    and not is_declared(here, place)
    and every node in here.nodes { node.place != place }
}

pub spec fn was_node_removed(earlier: SiteMap, id: Int, here: SiteMap) -> Bool {
  earlier.nodes.get(id) is some(node) and was_removed(earlier, here, node.place)
}

pub spec fn has_gone(earlier: SiteMap, finding: Finding, here: SiteMap) -> Bool {
  visits = earlier.wrong_returns
  match finding {
    :closed_loop(found) => every stop in found.members {
      if found.has_start(earlier, stop) { was_node_removed(earlier, stop.node, here) }
    }
    :missed(missed) => was_removed(earlier, here, missed.place)
    :wrong_return(group) => (group.first() is some(at)
        and visits.get(at) is some(first)
        and was_removed(earlier, here, first.opening.from))
      or every at in group {
        visits.get(at) is some(visit) and was_removed(earlier, here, visit.closing.from)
      }
    :jump(move) => was_removed(earlier, here, move.from)
    :detour(detour) => was_node_removed(earlier, detour.from, here)
  }
}

// The harm is that nobody is sent back to a control that was just never declared. Whatever is
// declared here, a control that the earlier site doesn't declare can't make a finding gone.
pub proof fn nothing_undeclared_is_gone(earlier: SiteMap, finding: Finding, here: SiteMap) {
  require has_gone(earlier, finding, here)

  spec visits = earlier.wrong_returns
  claim match finding {
    :closed_loop(found) => every stop in found.members {
      if stop.is_control(earlier) { is_declared(earlier, earlier.nodes[stop.node].place) }
    }
    :missed(missed) => is_declared(earlier, missed.place)
    :wrong_return(group) => (any at in group {
      visits.get(at) is some(visit) and is_declared(earlier, visit.opening.from)
    })
      or every at in group {
        visits.get(at) is some(visit) and is_declared(earlier, visit.closing.from)
      }
    :jump(move) => is_declared(earlier, move.from)
    :detour(detour) =>
      earlier.nodes.get(detour.from) is some(node) and is_declared(earlier, node.place)
  }
}

// ## Finding what's gone

pub type Removals {
  pub readonly earlier: read SiteMap,
  pub readonly here: read SiteMap,
  places: Set<Place>,
}
  claim every place: Place { @places.has(place) == was_removed(@earlier, @here, place) }

// `declared` has the controls that are declared here.
pub fn Removals.new(earlier: SiteMap, here: SiteMap, declared: Map<Place, Name?>) -> Removals {
  from earlier, here
  proved require every place: Place { declared.has(place) == is_declared(here, place) }
  claim identical(result.earlier, earlier) and identical(result.here, here)

  Removals { earlier, here, places: removed_controls(earlier, here, declared) }
}

fn removed_controls(earlier: SiteMap, here: SiteMap, declared: Map<Place, Name?>) -> Set<Place> {
  proved require every place: Place { declared.has(place) == is_declared(here, place) }
  claim every place: Place { result.has(place) == was_removed(earlier, here, place) }

  var found = Set<Place>()
  for place, _ in order.declared_controls(earlier) {
    if not place.is_body()
        and here.declarations.has(place.state)
        and not declared.has(place)
        and here.find(place) is none {
      found.add(place)
    }
  }

  found
}

pub fn Removals.has(self, place: Place) -> Bool {
  claim result == was_removed(@earlier, @here, place)

  @places.has(place)
}

pub fn Removals.is_gone(self, finding: Finding) -> Bool {
  claim result == has_gone(@earlier, finding, @here)

  match finding {
    :closed_loop(found) => found.starts(@earlier).all(it => @has(@earlier.place(it.node)))
    :missed(missed) => @has(missed.place)
    :wrong_return(group) => @has(@earlier.wrong_returns[group[0]].opening.from)
      or group.all(at => @has(@earlier.wrong_returns[at].closing.from))
    :jump(move) => @has(move.from)
    :detour(detour) => @has(@earlier.place(detour.from))
  }
}

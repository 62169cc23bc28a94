// The key sequences that reproduce a finding. A route's fields are private to this module, and it
// only grows by a move that was observed from where it ends.
import ./site { KeyName }
import ./site_map { NodeId, SiteMap }

pub data Step { from: NodeId, key: KeyName, to: NodeId }

spec fn was_observed(map: SiteMap, step: Step) -> Bool {
  step.from < map.nodes.size
    and any link in map.nodes[step.from].links { link.key == step.key and link.to == step.to }
}

pub type Route {
  map: read SiteMap,
  pub readonly start: NodeId,
  pub readonly steps: List<Step>,
  pub readonly end: NodeId,
}
  // **Reproduction.** Every step is on the map, and starts where the one before it ended.
  claim every step in @steps { was_observed(@map, step) }
  claim every i in 0..@steps.size {
    @steps[i].from == if i == 0 { @start } else { @steps[i - 1].to }
  }
  claim @end == if @steps.is_empty() { @start } else { @steps[@steps.size - 1].to }

pub fn Route.new(map: SiteMap, start: NodeId) -> Route {
  Route { map, start, steps: [], end: start }
}

// Adds a move, given its position among the links of the node where the route ends.
pub fn Route.follow(edit self, link_index: Size) {
  link = @map.nodes[@end].links[link_index]
  @steps.push(Step { from: @end, key: link.key, to: link.to })
  @end = link.to
}

// Tells an auditor what to do, as in "load /cart - body then Tab*3 Enter".
pub fn Route.text(self) -> Text {
  node = @map.nodes[@start]
  verb = if node.arrivals.has_loaded { "load" } else { "focus" }
  var text = "{verb} {node.place.text()}"
  if not @steps.is_empty() { text.add(" then") }
  for run in @steps.chunks_by(step => step.key[..]) {
    text.add(if run.size == 1 { " {run[0].key}" } else { " {run[0].key}*{run.size}" })
  }

  text
}

// The key sequences that reproduce a finding. A route's fields are private to this module, and it
// only grows by a move that was observed from where it ends, and at a body, after the same arrival.
import ./site { tab, KeyName }
import ./site_map { Edge, EdgeId, NodeId, SiteMap }

// How an auditor gets to a route's start.
pub type Origin = load | focus

// Whether a route may begin by leaving a body by this edge. `focus` stands for any arrival that
// steps can't repeat: a click, one across a gap, or one in data that was saved without it.
pub fn Origin.allows(self, edge: Edge) -> Bool {
  match self {
    :load => edge.tally.after_loads > 0
    :focus =>
      edge.tally.times > edge.tally.after_loads + edge.tally.after_moves or edge.follows_stay
  }
}

// `index` is its position among the edges of `from`.
pub data Step { from: NodeId, index: Size, key: KeyName, to: NodeId }

spec fn was_observed(map: SiteMap, step: Step) -> Bool {
  step.from < map.nodes.size
    and map.nodes[step.from].edges.get(step.index) is some(edge)
    and edge.key == step.key
    and edge.to == step.to
}

// Whether this step leaves a control, or was seen straight after the arrival that comes before it.
spec fn suits_arrival(map: SiteMap, origin: Origin, before: Step?, step: Step) -> Bool {
  node = map.nodes.get(step.from) else return false
  if node.place.control != "body" { return true }
  if before is some(arriving) {
    return was_observed(map, arriving)
      and map.nodes[arriving.from].edges[arriving.index].onward.has(step.index)
  }

  node.edges.get(step.index) is some(edge) and origin.suits(edge)
}

// Whether this move from a body was seen after a load, or after something that isn't known to be a
// load or a move there.
pub spec fn Origin.suits(self, edge: Edge) -> Bool {
  tally = edge.tally
  if self is :load {
    tally.after_loads > 0
  } else {
    tally.times - tally.after_loads > tally.after_moves or edge.follows_stay
  }
}

pub type Route {
  pub readonly map: read SiteMap,
  pub readonly origin: Origin,
  pub readonly start: NodeId,
  pub readonly steps: List<Step>,
  pub readonly end: NodeId,
}
  claim @start < @map.nodes.size and @end < @map.nodes.size
  // Steps only begin with a load where someone has loaded the page.
  claim @origin is :focus or @map.nodes[@start].arrivals.has_loaded
  // **Reproduction.** Every step is on the map, and starts where the one before it ended.
  claim every step in @steps { was_observed(@map, step) }
  claim every i in 0..@steps.size {
    @steps[i].from == if i == 0 { @start } else { @steps[i - 1].to }
  }
  claim @end == if @steps.is_empty() { @start } else { @steps[@steps.size - 1].to }
  // **The body.** No step leaves it by a move that was only seen after arriving some other way.
  claim every i in 0..@steps.size {
    suits_arrival(@map, @origin, if i == 0 { none } else { @steps[i - 1] }, @steps[i])
  }

pub fn Route.new(map: SiteMap, origin: Origin, start: NodeId) -> Route {
  require start < map.nodes.size
  proved require origin is :focus or map.nodes[start].arrivals.has_loaded

  Route { map, origin, start, steps: [], end: start }
}

// Takes an edge's position among those of the node where the route ends.
pub spec fn Route.may_follow(self, index: Int) -> Bool {
  edges = @map.nodes[@end].edges
  0 <= index < edges.size and suits_arrival(@map, @origin, @steps.last(), Step {
    from: @end,
    index,
    key: edges[index].key,
    to: edges[index].to,
  })
}

pub fn Route.can_follow(self, index: Size) -> Bool {
  claim if index < @map.nodes[@end].edges.size { result == @may_follow(index) }

  node = @map.nodes[@end]
  if not node.place.is_body() { return true }
  last = @steps.last() else return @origin.allows(node.edges[index])
  @map.nodes[last.from].edges[last.index].onward.has(index)
}

pub spec fn Route.ends_with(self, edge: EdgeId) -> Bool {
  @steps.last() is some(last) and last.from == edge.from and last.index == edge.index
}

// Whether this route is `earlier`, perhaps with more steps.
pub spec fn Route.extends(self, earlier: Route) -> Bool {
  identical(@map, earlier.map)
    and @origin == earlier.origin
    and @start == earlier.start
    and earlier.steps.is_prefix_of(@steps)
}

// Adds a move, given the same position.
pub fn Route.follow(edit self, index: Size) {
  proved require @may_follow(index)
  claim @extends(old self) and @ends_with(EdgeId { from: old @end, index })

  edge = @map.nodes[@end].edges[index]
  @steps.push(Step { from: @end, index, key: edge.key, to: edge.to })
  @end = edge.to
}

// Whether steps may take `next` straight after `edge`.
pub spec fn may_come_after(map: SiteMap, edge: EdgeId, next: EdgeId) -> Bool {
  map.has_edge(edge)
    and map.nodes[edge.from].edges[edge.index].to == next.from
    and (map.nodes[next.from].place.control != "body"
      or map.nodes[edge.from].edges[edge.index].onward.has(next.index))
}

pub spec fn is_way(map: SiteMap, way: [EdgeId]) -> Bool {
  every i in 0..way.size {
    map.has_edge(way[i]) and (i == 0 or may_come_after(map, way[i - 1], way[i]))
  }
}

pub fn Route.follow_way(edit self, way: [EdgeId]) {
  proved require is_way(@map, way)
  proved require if way.first() is some(first) { first.from == @end and @may_follow(first.index) }
  claim @extends(old self)
  claim if way.last() is some(last) { @ends_with(last) } else { @steps == old @steps }

  for at, edge in way {
    invariant if at == 0 { @steps == old @steps } else { @ends_with(way[at - 1]) }

    @follow(edge.index)
  }
}

// Returns the route that begins at `start`, and takes a way that a search has found.
pub fn Route.along(map: SiteMap, origin: Origin, start: NodeId, way: [EdgeId]) -> Route {
  from map
  require start < map.nodes.size
  proved require (origin is :focus or map.nodes[start].arrivals.has_loaded) and is_way(map, way)
  proved require if way.first() is some(first) {
    node = map.nodes[start]
    first.from == start and (node.place.control != "body" or origin.suits(node.edges[first.index]))
  }

  claim identical(result.map, map)
  claim if way.last() is some(last) { result.ends_with(last) } else { result.end == start }

  var route = Route(map, origin, start)
  route.follow_way(way)
  route
}

// Returns the positions of all the edges that it can follow.
pub fn Route.exits(self) -> List<Size> {
  claim every index: Size { result.has(index) == @may_follow(index) }

  node = @map.nodes[@end]
  if node.place.is_body() and @steps.last() is some(last) {
    return @map.nodes[last.from].edges[last.index].onward
  }

  List.filled_by(node.edges.size, index => Size(index)).filter(index => @can_follow(index))
}

// It leaves the route alone if that can't go on by Tab.
pub fn Route.press_tab(edit self) {
  claim @extends(old self)

  edges = @map.nodes[@end].edges
  if @exits().first_where(it => edges[it].key == tab) is some(index) { @follow(index) }
}

// ## Printing

// How README.md says to read a word of the steps: as a key, and a number of presses.
spec fn read_word(word: [u8]) -> ([u8], Int) {
  if word.last() is some(last) and last.is_digit() and word.find_last('*') is some(star) {
    return (word[..star], parsed_int(word[star + 1..]) else 0)
  }

  (word, 1)
}

spec fn keys_in(word: [u8]) -> [[u8]] {
  (key, count) = read_word(word)
  range_list(0, max(count, 0)).map(_ => key)
}

// A key whose own name would be read as a repeat, such as "F*2", has its count even if that's 1.
fn word_for(key: Str, count: Size) -> Text {
  claim read_word(result) == (key.bytes, count)

  looks_repeated = key.has('*') and key.bytes[key.size - 1].is_digit()
  if count == 1 and not looks_repeated { key } else { "{key}*{count}" }
}

fn words_for(steps: [Step]) -> List<Text> {
  // **Printing.** Reading the words gives each step's key, in order, and no other.
  claim result.flat_map(word => keys_in(word)) == steps.map(step => step.key.bytes)

  var words = List<Text>(), done = 0
  while done < steps.size {
    invariant 0 <= done <= steps.size  // Without this, the proof takes a long search.

    // The words so far read back as the steps that are done.
    invariant words.flat_map(word => keys_in(word)) == steps[..done].map(step => step.key.bytes)

    key = steps[done].key
    count = steps[done..].find_where(step => step.key != key) else steps.size - done
    word = word_for(key, count)
    words.push(word)
    done += count
  }

  words
}

// Tells an auditor what to do, as in "load /cart - body then Tab*3 Enter".
pub fn Route.text(self) -> Text {
  spec place = @map.nodes[@start].place
  spec beginning = "{if @origin is :load { "load" } else { "focus" }} {place.state.page} {place.state.dialog} {place.control}"
  claim result
    == if @steps.is_empty() {
      beginning
    } else {
      beginning + " then " + words_for(@steps).join(" ")
    }

  start = "{@origin.name} {@map.place(@start).text()}"
  if @steps.is_empty() { start } else { "{start} then {words_for(@steps).join(" ")}" }
}

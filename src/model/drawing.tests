// Draws random sessions on a site, and random changes to it.
import random
import ./sites { is_above, is_body, out, state_of, Site }

// `action` is LOAD, FOCUS or a key.
pub data Sent { session: Int, number: Int, action: Text, place: Text }

pub fn Sent.is_key(self) -> Bool { @action != "LOAD" and @action != "FOCUS" }

pub fn Sent.line(self) -> Text {
  if @is_key() {
    "KEY s{@session} {@number} {@action} {@place}"
  } else {
    "{@action} s{@session} {@number} {@place}"
  }
}

pub fn Sent.auditor_on(self, site: Site) -> Str {
  if site.has_guest and @session == 1 { "guest" } else { "ann" }
}

// Makes up a site, and two sessions on it whose events are mixed, and now and then lost or
// repeated.
pub fn random_events(site: Site, seed: Int) -> List<Sent> {
  places = site.places
  var rng = random.new(u64(seed))
  targets = List.filled_by(places.size * site.keys.size, i => {
    stride = if site.keys[i % site.keys.size] == "Tab" { site.stride } else { 0 }
    if rng.below(2) == 0 {
      (i / site.keys.size + stride) % places.size
    } else {
      rng.below(places.size)
    }
  })

  var events = List<Sent>(), at = [0, 0], numbers = [0, 0]
  var last_in_state = Map<(Int, Text), Int>()
  for _ in 0..rng.below(120) {
    session = rng.below(2)
    numbers[session] += 1
    key = rng.below(site.keys.size)
    var action = site.keys[key]
    if numbers[session] == 1 or rng.below(12) == 0 {
      action = if rng.below(2) == 0 { "LOAD" } else { "FOCUS" }
      choices = if action == "LOAD" { site.entrances } else { places.size }
      at[session] = if choices == 1 { 0 } else { rng.below(choices) }
    } else if is_body(places[at[session]]) and rng.below(2) == 0 {
      at[session] = rng.below(places.size)  // The browser goes on from wherever it had been.
    } else {
      target = targets[at[session] * site.keys.size + key]
      returns = site.returns and is_above(places[at[session]], places[target]) and rng.below(20) > 0
      opener = last_in_state.get((session, copy state_of(places[target]))) else target
      at[session] = if returns { opener } else { target }
    }

    last_in_state[(session, copy state_of(places[at[session]]))] = at[session]
    if rng.below(20) == 0 { continue }
    events.push(Sent { session, number: numbers[session], action, place: places[at[session]] })
    if rng.below(20) == 0 { events.push(events[rng.below(events.size)]) }
  }

  events
}

// Returns a later version of a site, in which a control may be renamed, and declarations may be
// dropped, lose controls or have another order or other exit keys. Its dialogs may now return.
pub fn changed(site: Site, edit rng: random.Rng) -> Site {
  var places = copy site.places, declarations = List<Text>()
  renamed = rng.below(places.size)
  if places[renamed] != out and not is_body(places[renamed]) { places[renamed].add("2") }
  for declaration in site.declarations {
    if rng.below(6) == 0 { continue }
    words = declaration.words().list()
    var controls = words[3..].filter(_ => rng.below(5) > 0)
    if rng.below(4) == 0 { rng.shuffle(edit controls) }
    exit_keys = if rng.below(4) == 0 { "Enter" } else { words[2] }
    declarations.push("{words[0]} {words[1]} {exit_keys} {controls.join(" ")}")
  }

  Site { ..site, places, declarations, returns: rng.below(2) == 0 }
}

// The sites that random sessions are drawn on. The tests in this folder know a place only by its
// text, as in "/ m x".

const keys: List<Text> = ["Tab", "Shift+Tab", "Escape", "Enter"]
pub const characters: List<Text> = ["q", "Shift+%7C"]
pub const reloads: List<Text> = ["F5", "Ctrl+F5", "Ctrl+r", "Meta+r"]

// ## Places

pub const out = "- - -"

pub fn is_body(place: Str) -> Bool { place.ends_with(" body") }

pub fn page_of(place: Str) -> Str { place.cut(' ').0 }

pub fn state_of(place: Str) -> Str { place.cut_last(' ').0 }

pub fn control_of(place: Str) -> Str { place.cut_last(' ').1 else panic("it's a place") }

// Whether `inner` is in a dialog that's open on top of the state that `outer` is in.
pub fn is_above(inner: Str, outer: Str) -> Bool {
  if page_of(inner) != page_of(outer) or state_of(inner).ends_with(" -") { return false }
  state_of(outer).ends_with(" -") or inner.starts_with("{state_of(outer)}/")
}

// Whether a place is in the state that `dialog` is in, or in a dialog on top of that.
pub fn is_within(place: Str, dialog: Str) -> Bool {
  state_of(place) == state_of(dialog) or is_above(place, dialog)
}

pub fn is_link(from: Str, to: Str) -> Bool { to != out and page_of(to) != page_of(from) }

// ## Sites

// A page loads at one of the first `entrances` places. Tab often goes `stride` places on, and other
// keys often stay put. With `returns`, closing a dialog nearly always goes back to its opener. With
// `has_guest`, the second session is that of another auditor, who has declared nothing.
pub data Site {
  places: List<Text>,
  declarations: List<Text>,
  stride: Size,
  entrances: Size = 1,
  returns: Bool = false,
  keys: List<Text> = keys,
  has_guest: Bool = false,
}

// Returns the words of the declaration of a place's state.
pub fn Site.declaration(self, place: Str) -> List<Str>? {
  (try @declarations.first_where(it => it.starts_with("{state_of(place)} "))).words().list()
}

pub fn Site.exit_keys(self, place: Str) -> List<Text> {
  declared = @declaration(place).map(words => words[2]) else "-"
  @keys.filter(key => key.ends_with("Tab") or declared.split(',').has(key))
}

// Returns a declaration's places, in reading order.
pub fn declared_places(declaration: Str) -> List<Text> {
  words = declaration.words().list()
  words[3..].map(control => "{words[0]} {words[1]} {control}")
}

pub const small_site: Site = Site {
  places: ["/ - a", "/ - b", "/ - c", "/ - d", "/ m x", "/ m y", "/ m/n z", out],
  declarations: ["/ - - a b c d", "/ m Escape x y", "/ m/n Escape,Enter z"],
  stride: 0,
}

// Focus can drop to the body in each state, and the page is long enough for a detour.
pub const dropping_site: Site = Site {
  places: [
    "/ - body",
    "/ - a",
    "/ - b",
    "/ - c",
    "/ - d",
    "/ - e",
    "/ - f",
    "/ - g",
    "/ m body",
    "/ m x",
    "/ m/n body",
    "/ m/n z",
    out,
  ],
  declarations: ["/ - - body g a f", "/ m Escape x body", "/ m/n Escape,Enter z"],
  stride: 1,
}

// It's small enough that every key is often tried at every stop.
pub const editor_site: Site = Site {
  places: ["/ - body", "/ - a", "/ - b"],
  declarations: ["/ - Escape a b ghost"],
  stride: 1,
}

// It has two pages, two dialogs side by side, a state that isn't declared, and a control that's
// never seen. One page loads with a dialog open.
pub const wide_site: Site = Site {
  places: ["/ - a", "/p m x", "/ - body", "/ m x", "/ m y", "/ m z", "/ mn x", "/p - a", out],
  declarations: ["/ - - ghost a body", "/ m Tab,Escape x y z", "/p - - a ghost", "/p m Enter x"],
  stride: 0,
  entrances: 3,
}

// Its dialogs have several openers, and any key may be a link.
pub const helpful_site: Site = Site {
  places: ["/ - a", "/ - b", "/ - c", "/ m x", "/ m/n z", "/ help x", "/p - a"],
  declarations: ["/ - - a b c", "/ m - x", "/ m/n Escape z", "/ help Enter x"],
  stride: 0,
  entrances: 3,
  returns: true,
}

// Characters are pressed too, and each is an exit key in one state.
pub const typing_site: Site = Site {
  places: ["/ - a", "/ - b", "/ - body", "/ m x", "/ m body", "/p - a", out],
  declarations: ["/ - - a b ghost", "/ m q x", "/p - Shift+%7C a"],
  stride: 0,
  entrances: 3,
  keys: keys + characters,
}

pub const guest_site: Site = Site { ..typing_site, has_guest: true }

// It's reloaded too, by two keys that are each an exit key in one state.
pub const reloading_site: Site = Site {
  places: ["/ - a", "/ - b", "/ - body", "/ m x", "/p - a", out],
  declarations: ["/ - - a b ghost", "/ m F5 x", "/p - Meta+r a"],
  stride: 0,
  entrances: 3,
  keys: keys + ["F5", "Meta+r"],
}

// It's long and out of order, so it often has a detour.
pub const long_site: Site = Site {
  places: List.filled_by(16, i => "/ - c{i}"),
  declarations: ["/ - - {List.filled_by(16, i => "c{i * 7 % 16}").join(" ")}"],
  stride: 1,
}

// Its dialogs are beside and on top of each other, and seldom lead back to a page.
pub const wizard_site: Site = Site {
  places: ["/ m/n/o x", "/ m/n x", "/ m/k x", "/ m x", "/ mn x", "/ s/n x", "/p m x", "/ - a"],
  declarations: ["/ m/n/o - x", "/ m/n - x", "/ m/k Escape x", "/p m - x"],
  stride: 0,
  entrances: 7,
}

pub const long_typing_site: Site = Site { ..long_site, keys: keys + characters }

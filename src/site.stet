// The terms in which a site is described: its page states, their controls, and keys.

pub const max_name_size = 256
pub const max_controls = 1_000
const max_key_size = 32
pub const max_exit_keys = 16

// The name of a site, page, dialog, control or session.
pub type Name = Text where 1 <= it.size <= max_name_size and is_word(it)

// A key with its modifiers, such as "Shift+Tab". Keys are compared by their spelling.
pub type KeyName = Text where 1 <= it.size <= max_key_size and is_word(it)

// Replies separate words by spaces and columns by bars, and are read in terminals.
fn is_word(text: Str) -> Bool {
  text.chars.all(c => not (c.is_space() or c.is_unsafe_to_print() or c == '|'))
}

pub const tab: KeyName = "Tab"
pub const shift_tab: KeyName = "Shift+Tab"

// These are exit keys everywhere, whether or not they're declared.
pub fn is_tab(key: KeyName) -> Bool { key == tab or key == shift_tab }

pub fn is_reload(key: KeyName) -> Bool { key is "F5" | "Ctrl+F5" | "Ctrl+r" | "Meta+r" }

// The key of a move that a typed character made. A declaration's keys are split at commas, so this
// one can't be an exit key.
pub const typed_key: KeyName = "(typed,hidden)"

// Whether a key's name is one code point, or a percent-encoded byte other than a space, either
// alone or after "Shift+".
pub fn is_character(key: KeyName) -> Bool {
  name = key.trim_prefix("Shift+")
  name.char_count() == 1
    or (name != "%20" and name.bytes is ['%', high, low] and is_hex(high) and is_hex(low))
}

fn is_hex(byte: u8) -> Bool { byte is '0'..='9' | 'a'..='f' | 'A'..='F' }

// Stands in for a name where there's none, as for the dialog of a page that has none open.
pub const nothing: Name = "-"

// A dialog that's open on top of another is named by both, as in "address/confirm".
pub data PageState { page: Name, dialog: Name }
pub PageState is Ordered

pub fn PageState.text(self) -> Text { "{@page} {@dialog}" }

// Whether this is a dialog that's open on top of `outer`, directly or not.
pub fn PageState.is_inside(self, outer: PageState) -> Bool {
  if @page != outer.page or @dialog == nothing { return false }
  outer.dialog == nothing
    or (@dialog.strip_prefix(outer.dialog) is some(rest) and rest.starts_with("/"))
}

pub fn PageState.is_within(self, outer: PageState) -> Bool { self == outer or @is_inside(outer) }

spec fn PageState.is_on_top_of(self, outer: PageState) -> Bool {
  size = outer.dialog.size
  @page == outer.page
    and size < @dialog.size
    and @dialog.bytes[size] == '/'
    and @dialog.bytes[..size] == outer.dialog.bytes
}

// Returns this dialog, and each that it's open on top of.
pub fn PageState.open_dialogs(self) -> List<PageState> {
  claim every other: PageState {
    other.dialog == nothing or result.has(other) == @is_within(other)
  }

  if @dialog == nothing { return [] }
  var found: List<PageState> = [self]
  for end in 1..@dialog.size {
    invariant every other: PageState {
      found.has(other) == (other == self or (other.dialog.size < end and @is_on_top_of(other)))
    }

    if @dialog.bytes[end] == '/' {
      found.push(PageState { ..self, dialog: Name(@dialog[..end]) })
    }
  }

  found
}

// What a page state is meant to offer. Its controls are in reading order.
pub data Declaration { exit_keys: List<KeyName>, controls: List<Name> }
  where exit_keys.size <= max_exit_keys and controls.size <= max_controls

// Somewhere that focus can be.
pub data Place { state: PageState, control: Name }
pub Place is Ordered

pub fn Place.text(self) -> Text { "{@state.text()} {@control}" }

// No control has focus. Where a key goes from here depends on how focus arrived, since the browser
// goes on from where it had been.
pub fn Place.is_body(self) -> Bool { @control == "body" }

// Focus has left the page, as for the address bar.
pub const browser: Place = Place {
  state: PageState { page: nothing, dialog: nothing },
  control: nothing,
}

// A key press, with where focus was before and after it.
pub data Move { from: Place, key: KeyName, to: Place }
pub Move is Ordered

pub fn Move.stays(self) -> Bool { @from == @to }

// A move to a body, and one that someone then made from there, with none between them but presses
// that stayed. In data from version 2 (see older_data.stet), `arriving` may itself be such a press.
pub data Passage { arriving: Move, leaving: Move }
pub Passage is Ordered

// Decides how a key press is taken. The store only looks up who has declared its key, and a session
// only says what came before it.
import ./site { browser, typed_key, KeyName, Move, Place }

// Where a key is declared as an exit key of the state in which it's pressed.
pub type Declared =
  | no              // It's not in the latest declaration, or it's a Tab, which needn't be.
  | latest          // It's in the latest declaration.
  | latest_and_own  // It's also in that of the auditor who pressed it, and it's a character.

pub type Press =
  | move(Move)      // If it was a typed character, the move doesn't say which.
  | typed_in_place  // It was a typed character that left focus where it was.
  | browsers        // It was the browser's, such as a reload, and so is like a click.
  | landed          // It reached its place, but it isn't known from where.
  | came_back       // The same, but focus may never have left that place, so it's like a click.

// Takes a press that directly follows an event on the page, as the move that it seems to be.
pub fn take_joined(move: Move, declared: Declared) -> Press {
  // Without its own auditor's word, anyone could collect a password by declaring its letters.
  if site.is_character(move.key) and declared is not :latest_and_own {
    if move.to == browser { return :browsers }
    return if move.stays() { :typed_in_place } else { :move(Move { ..move, key: typed_key }) }
  }

  if site.is_tab(move.key) or declared is not :no { return :move(move) }
  if move.to == browser or site.is_reload(move.key) { :browsers } else { :move(move) }
}

// Takes a press that follows a gap, a conflict or an event in the browser.
pub fn take_unjoined(key: KeyName, is_at_last_place: Bool) -> Press {
  if is_at_last_place and not site.is_tab(key) { :came_back } else { :landed }
}

// ## The terms of a session's claims

pub spec fn is_typed(key: KeyName, declared: Declared) -> Bool {
  site.is_character(key) and declared is :no | :latest
}

pub spec fn is_browsers(key: KeyName, to: Place, declared: Declared) -> Bool {
  (is_typed(key, declared) or (declared is :no and key is not "Tab" | "Shift+Tab"))
    and (to == browser or key is "F5" | "Ctrl+F5" | "Ctrl+r" | "Meta+r")
}

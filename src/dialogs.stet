// Matches the move that closes a dialog with the one that opened it.
import server/store
import ./site { shift_tab, tab, Move }

// A dialog's opening and closing, in one unbroken run of key presses.
pub data Visit { opening: Move, closing: Move }
pub Visit is Ordered

pub fn Visit.returns_to_opener(self) -> Bool { @closing.to == @opening.from }

// Tabbing into or out of a popup is meant to move on, so focus needn't go back then.
pub fn Visit.is_wrong_return(self) -> Bool {
  not @returns_to_opener()
    and [@opening, @closing].all(move => move.key != tab and move.key != shift_tab)
}

// The moves that opened the dialogs that are still open, outermost first.
pub type Openings { moves: List<Move> = [] }
pub Openings is store.Row

pub fn Openings.new() -> Openings { Openings {} }

pub spec fn Openings.pending(self) -> [Move] { @moves }

// Takes a run's next move. Returns a visit if it goes back to where a dialog was opened from.
pub fn Openings.track(edit self, move: Move) -> Visit? {
  // A visit is made of this move and an earlier one of the run.
  claim if result is some(visit) { visit.closing == move and (old @moves).has(visit.opening) }
  claim every kept in @moves { kept == move or (old @moves).has(kept) }

  var visit: Visit? = none
  while @moves.last() is some(opening) and not move.to.state.is_inside(opening.from.state) {
    if move.to.state == opening.from.state { visit = Visit { opening, closing: move } }
    _ = @moves.pop()
  }

  if move.to.state.is_inside(move.from.state) { @moves.push(move) }
  visit
}

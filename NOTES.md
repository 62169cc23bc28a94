# Notes

## Open questions
SPEC.md is a brief, so these are decisions that the owner may want to change.

- **What is a page state?** Here it's a page, as the helper names it, with the dialog that's open on it. A helper that wants to tell more states apart, such as an expanded menu, gives them different page names.
- **Who declares the exit keys?** The helper or an auditor does, for each page state. Tab and Shift+Tab always count as exit keys too, or a dialog that declared only Escape would be called a trap before anyone had pressed Tab in it.
- **What is a long detour?** Here it's more than five key presses from a control to the next one in reading order. A control that is merely far down a long page isn't one.
- **Who may connect?** Anyone with a token, and they share every site. There are no separate teams.

## Rules that must always hold
1. A loop is called a trap only after every declared exit key has been tried at every control in it, and never if someone has been seen to get out.
2. The steps that reproduce a finding are moves that someone really made, and each starts where the one before it ended.
3. Events on either side of a sequence gap are never joined into a move, and nor are events of different sessions.
4. A control isn't called unreachable if the keyboard has reached it from a page load, or while there's an exit key left to try anywhere that the keyboard reaches on its page.
5. An event that was acknowledged is never lost, and one that's sent again is never counted twice.
6. Nobody without a token reads or changes anything.

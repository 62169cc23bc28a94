# Notes

## Rules that must always hold
1. A loop is called a trap only after every declared exit key has been tried at every stop in it, and never if someone has been seen to get out, other than by a side trip. A press that's the browser's is no way out, so it never takes a trap off the list, or makes it `fixed`.
2. The steps that reproduce a finding are moves that someone really made. Each starts where the one before it ended, and none leaves the body by a move that was only seen after arriving there some other way.
3. Events on either side of a sequence gap are never joined into a move, and nor are events of different sessions.
4. A control isn't called unreachable if the keyboard has reached it from a page load, other than by a press that's the browser's, or while exit keys are untried or undeclared at any stop that the keyboard reaches on its page.
5. An event that was acknowledged is never lost, and keeps the meaning that it was stored with. One that's sent again is never counted twice.
6. Nobody without a token reads or changes anything.
7. Nobody can read a typed character back, from a reply or from the server's data. So nothing that another auditor sends lets anyone read a character that its own auditor hasn't declared.
8. A retest drops no earlier finding without evidence. Each has its own line, or matches one that's listed for the whole site. It's only `fixed` by moves that were observed on the connection's site, or for a missed control, by a page that now loads with focus on it. It's never `gone` because of a control that the earlier site doesn't declare.
9. A retest changes neither site.

## Other rules
README.md has the terms, and the rules that aren't here.

### Sites and sessions
- Everyone with a token shares every site.
- An auditor is a name in `TOKENS`, so a new token under the same name keeps their sessions and their own declarations. A session's name is its auditor's own, on one site.
- A helper that wants to tell more states apart, such as an expanded menu, gives them different page names.
- An event that comes late doesn't fill its gap, and any rejected event leaves one. One that gets `ERR conflict` or `OK old` doesn't change its session's last place.
- A load, a click, a gap and a press that's the browser's each break a run of key presses.
- A key is pressed in the state where focus was before it. No key is stored for an unjoined press.
- A character's hex digits may be in either case. Declaring `q` doesn't declare `Q`, `Shift+q` or `%71`.
- Typed characters that go from one place to the same body are one drop.
- Each part of a listing is worked out afresh, so lines may shift if events arrive between two parts.

### Findings
- A state that isn't declared has no jumps, detours or missed controls, and a loop through it is never a trap.
- A dialog has been left, for all of its openers, once a move has gone from it to the browser, to a dialog that replaces it, or back to the page after an opening that wasn't seen. A link doesn't leave it, even by one of its exit keys.
- If `edit/sure` opens from `edit`, a return from it to the page is taken to close both, and so leaves it, unless the control that it returns to opens no other dialog.
- Closing a dialog back to the body that opened it is a proper return. So if F1 opens a dialog from a drop in a trap, and Escape and then Tab get past the trap, it's still a trap until F1 is declared.
- Which states keys enter, and which controls they reach, goes by the map, however focus came to the body on the way.
- The keyboard reaches a drop if it reaches the place that it drops from. It reaches a body's shared stop by a load, an unjoined press that counts as reaching it, or a move from a place that it reaches on another page.
- A return is only judged if the dialog was opened and closed in one unbroken run, on the same page, and neither by Tab nor Shift+Tab. All the visits from one opener that close one dialog to the same wrong place are one finding.
- A dialog's wrapping between its first and last controls isn't a jump.
- A detour is measured within one state, and only once Tab has been tried where it starts. It counts only a way that steps could take, in which a typed character is a press like any other.

### Steps
- Steps have as few closings of dialogs and typed characters as they can, counted together, and then take the fewest presses. They don't get somewhere by a move that has always been a dialog's return to its opener, unless that opener is the body.
- If a key has led to different places from one control, the map keeps each, and steps may use any of them. At the body, they may use any that followed the same arrival. There they tell a load, a click and each move from another page apart, though those share a stop.
- If a finding needs a press at the body, and no steps from a load allow it, the steps begin with `focus` at the body if that press has followed a click or a gap, or was saved without its arrival. Otherwise they begin further back, and take in the move that it followed.
- The Tabs that go around a loop end at a stop where they've been. They, and the Tab past a missed control, end at the body if nobody has pressed Tab there after the same arrival.
- A wrong return shows the visit with the best steps. If its visits opened the dialog in more than eight ways, by key and place reached, only eight are compared. If steps can't get from the opening to the closing in any, they needn't open the dialog, and usually begin with `focus` inside it.
- A key whose own name has a `*` and ends in a digit is always printed with its count, as in `F*2*1`.

### Retests
- A retest compares whole sites, and the page then picks each line by its own finding. So an earlier loop through two pages may be answered by a line that's only on one of them.
- Two sites share a drop if it's from the same place, by the same key, to the same body.
- A wrong return's dialog, for matching, is the one that the closing key was pressed in.
- Side trips go by the connection's site and its exit keys. A loop's states are those of all its stops, including bodies and removed controls.
- The declared control that shows a jump to be fixed may be in any state. For jumps and detours, `body` is a declared control where a declaration names it.

### Older data
- A session that an older version left in the browser, or after `ERR conflict`, has no last place until its next event on a page.
- A move from the body that was saved without its stop belongs to none, so a `loop` may be listed there until its keys are tried again.
- If such a move may have left a trap, the trap isn't listed until someone has made that move again, and has tried its key at the trap's own stops there. A key that's now the browser's has to be declared while they do. If the key has led to different places from one stop, this can still miss a way out.

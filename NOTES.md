# Notes

## Open questions
- **Should a key count as tried at the body after each way of arriving there?** Here one press counts for all of them, as the owner asked when steps began to tell arrivals apart. That can give a false `trap` and `unreachable`. Say that Escape in an editor drops focus to the body, and Tab would then go on past it. If Tab has been pressed at the body after a load, and no exit key there has left the loop, it's a trap, and `UNTRIED` never asks for Escape and then Tab. It can also hide a real trap through the body, since Shift+Tab from a load to the browser counts as a way out of it. Going by arrivals would mend both, but give auditors more to try.
- **Should a shared dialog hide a trap?** Here it does. If a control in a trap opens a dialog that also opens from outside it, the dialog's return to that other opener counts as a way out. The `trap` line then disappears, and there's no `loop` line either. Following a link from the trap to another page hides it too. The alternative is to count a dialog's closing only for the opener that it followed, which means storing that for every closing.
- **Should steps open a shared dialog by one control and close it as if from another?** Here they can, unless that closing has always been seen to return to its opener. If a dialog returns properly to `a`, but goes to `z` when it's opened from `c`, the steps to `z` may open it from `a`, and don't get there. And if a click opens it from a control that only a mouse reaches, Escape back to that control counts as reaching it, so its `unreachable` line disappears. The same alternative would mend these.
- **May steps use a dialog's return to the body that it was opened from?** Here they don't, as with any other opener. So if Tab goes from a load into a banner, and closing that drops focus to the body, the steps to what follows begin with `focus`. Allowing it would give steps from the load, but they might then enter a dialog by one opener and leave as if by another.
- **What if a finding needs a press at the body, and no steps from a load allow it?** Here the steps begin with `focus` at the body if that press has followed a click or a gap, or was saved without its arrival. Otherwise they begin further back, and take in the move that it followed, even a dialog's return.
- **Should an undeclared state keep a control from being called unreachable?** Here it doesn't, once Tab and Shift+Tab have been tried throughout it, since those are its only known exit keys. So a control that only Escape from an undeclared dialog would reach can be called `unreachable`. A loop through such a state is never a trap, and the same caution could apply here. One report can say both that every exit key was tried on a page, and that the exit keys of a dialog on it aren't declared.
- **Should one auditor's use of the server be limited?** Here only each site is. Anyone with a token can add sites until memory is full, and then nobody can add an event, and nothing can be removed. Two slow reports also hold up everyone's, which get `ERR busy` after 30 seconds.

## Rules that must always hold
1. A loop is called a trap only after every declared exit key has been tried at every control in it, and never if someone has been seen to get out.
2. The steps that reproduce a finding are moves that someone really made, and each starts where the one before it ended.
3. Events on either side of a sequence gap are never joined into a move, and nor are events of different sessions.
4. A control isn't called unreachable if the keyboard has reached it from a page load, or while there's an exit key left to try anywhere that the keyboard reaches on its page.
5. An event that was acknowledged is never lost, and one that's sent again is never counted twice.
6. Nobody without a token reads or changes anything.
7. Steps never leave the body by a move that was only seen after arriving there some other way.

## Other rules
- A page state is a page, as the helper names it, with the dialog that's open on it. A helper that wants to tell more states apart, such as an expanded menu, gives them different page names.
- Everyone with a token shares every site.
- Nothing is ever forgotten, so a finding can outlive its fix. Audit a new version of a site under a new name.
- An event that comes late doesn't fill its gap, and a rejected event leaves one.
- A session's name is its auditor's own, on one site.
- If a key has led to different places from one control, the map keeps each, and steps may use any of them. At the body, they may use any that followed the same arrival.
- Any observed move out of a loop is an exit, whatever its key, even one that follows a link.
- A dialog is one page state, whichever control opened it. So a loop that opens a dialog counts as having that dialog's other ways out. A helper can prevent that by naming the dialog after its opener.
- A state that isn't declared has no jumps, detours or missed controls, and a loop through it is never a trap.
- A key press after a gap, or from the browser, counts as reaching its control. A click doesn't, and nor do the keys pressed after one.
- Controls are only missed in a state that keys have entered from a page load. That goes by the map, as traps do, however focus came to the body on the way.
- A return is only judged if the dialog was opened and closed in one unbroken run of key presses, on the same page, and neither by Tab nor Shift+Tab.
- Skipping forward in reading order isn't a jump, and nor is a dialog's wrapping between its first and last controls.
- A detour is measured within one state, and only once Tab has been tried where it starts. It counts only a way that steps could take.
- Steps close as few dialogs as they can, and then take the fewest presses. They don't get somewhere by a move that has always been a dialog's return to its opener, except to lead up to a press at the body that nothing else allows.
- The Tabs that go around a loop, or past a missed control, stop at the body if nobody has pressed Tab there after the same arrival.
- All the visits from one opener that close one dialog to the same wrong place are one finding, which shows the visit with the best steps. If they opened it in more than eight ways, by key and place reached, only eight are compared.
- If steps can't get from the opening to the closing in any of those visits, a wrong return's steps needn't open the dialog, and usually begin with `focus` inside it.
- Each part of a listing is worked out afresh, so lines may shift if events arrive between two parts.

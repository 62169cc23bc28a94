# Reviews

The owner has decided all of the cases below. Cases 1, 2, 9, 10 and 13 were faults, and have been fixed. The rest are settled as the program stands.

## 2027-01-09, at 16a375c
**No bug found.** The cases under "For the owner to decide" all follow the written rules, but could hurt a user. The first matters most.

### What was tried
All of it went through the built server.
- **Random sites.** On about 7,300 simulated sites, with drops, nested dialogs, links, gaps and typing, `MAP` matched the events, the steps of `FINDINGS` and `UNTRIED` replayed, and no trap had a way out by an exit key. Each was retested against a copy of its audit, and against part of it, which turned up case 7.
- **Typed text.** The edges of what counts as a character, and over 11,000 code points as keys. No typed `𝄞` was in the data folder after the random audits.
- **Callers.** A wrong token, another auditor's session name, repeats, conflicts, the largest event number, the largest declaration, and a line cut off by a disconnect.
- **Storage.** Eight helpers, two to a session, through eight stops and kills: nothing acknowledged was lost or counted twice. Also each data file cut short, changed or deleted, the folder replaced while in use, a second server through a link, and a file that couldn't grow. Each kept the data or refused loudly.
- **Older data.** 1,500 random sessions that ran on across two older builds and this one. Every report answered.
- **Size.** On sites of about 50,000 places, the slowest reply took under 5 seconds. Reading all 49,500 lines of one `UNTRIED -` took 46 seconds.

### For the owner to decide
Each has a new site. Events are written short, as in the tickets: `Tab a` is `KEY s n Tab / - a`, and `Tab m x` is `KEY s n Tab / m x`.

1. **Giving up on a trap erases it, and a retest calls it `fixed`.** Send `DECLARE / m Escape x`, `LOAD m x`, `Tab m x`, `Shift+Tab m x`, `Escape m x`, and `FINDINGS -` has a `trap`. Then reload with `F5 body`, or go to the address bar with `Ctrl+l - - -`, as an auditor who is stuck would. `FINDINGS -` is now empty for good, and `RETEST` against a site with just the first five lines says `fixed | trap | / m x | …`, though nothing was mended. NOTES.md says that any key is an exit, and README.md doesn't warn helpers. F5 also gives a false return: `LOAD o`, `Enter m x`, `F5 body` lists `F5 closes it and goes to body`. Should the browser's own keys count?
2. **Any auditor can collect a password's characters by declaring them.** Bob sends `DECLARE / - a,b,c,1,2,3 pass`. Ann then sends `LOAD pass`, `c pass`, `a pass`, `x pass`, `1 pass`. Bob's `MAP / -` has a line each for `1`, `a` and `c`. He can declare 16 at a time, and read `MAP` as she types. Only a helper that sends `•` is safe from it. Is that enough?
3. **Some text still reaches the map.** In a field, `Space`, `%C3%A9` and `AltGr+q` each get a line in `MAP`. `LOAD list`, `g germany` gives the letter away by its place. `LOAD d1`, `4 d2`, `8 d3`, `1 d4` adds three lines by `(typed,hidden)`, where the ticket says that typing in a field adds none. That's the first open question in NOTES.md.
4. **A code that submits itself is no way out of a trap.** `DECLARE / m - p`, `LOAD m p`, `Tab m p`, `Shift+Tab m p`, `1 m p`, `2 /home - body` lists a `trap`, since the last digit is a link. README.md's cure is to declare the link's key, which here would store the code's digits.
5. **A wrong return by one character is `fixed` by another.** The earlier site has `LOAD o`, `Enter m x`, `y body`, and this one has `LOAD o`, `Enter m x`, `n o`. The verdict is `fixed`, though nobody has pressed `y` again. That's the second open question.
6. **One closing of a shared dialog hides a trap.** Send `DECLARE / - - help note`, `LOAD help`, `Shift+Tab - - -`, `LOAD help`, `Enter faq close`, `Escape help`, `Tab note`, `Tab note`, `Shift+Tab note`, `F1 faq close`, `Escape note`, and `note` is a `trap`. After `FOCUS faq close`, `Escape help`, `FINDINGS -` is empty, though nobody got out. README.md names this gap.
7. **A jump from a declared `body` is `fixed` from another stop.** Both sites have `DECLARE / - - a b body c`. The earlier has `LOAD b`, `Enter body`, `Tab a`, and this one just `LOAD body`, `Tab c`. The jump is `fixed`, though nobody has made that drop again.
8. **Typing a character that no name may hold breaks the run.** In `LOAD open`, `Enter m name`, `| m name`, `Escape body`, the `|` gets `ERR bad`, so the wrong return isn't listed. A right-to-left mark (U+200F) does the same, and a no-break space is refused too. A helper has to send `•` for these.

### Also noticed
- Counts of 1,000 or more have a comma in `MAP`, as in `4,544 times`. README.md doesn't say so, and a script that reads them may trip.
- NOTES.md says that "a key press that made no move" reaches a body's shared stop. It means one that got `OK unjoined`, since a typed character that stays makes no move either.

## 2027-01-09, a second review, at c577eb9
**No bug found.** The code is the same as above, and this review looked where that one didn't. Cases 9 to 17 follow the written rules too, but could hurt a user. The first three matter most.

### What was tried
All of it went through the built server.
- **What's only tested.** A separate model of the rules, in Python, worked out every finding, every stop in `UNTRIED` and every verdict for 10,000 pairs of random audits, with the site changed between the two. The server agreed on all of them, for the whole site and for one page. Steps to untried controls and to jumps were the best that the rules allow, and each detour's ended at its next control. Only 15 of the verdicts were a `fixed` return.
- **Connections.** 20,000 events sent before reading any reply and then a half-close, CRLF, a blank line among requests, odd names and numbers, 900 connections at once, and bad values of `TOKENS`. An idle connection still worked after 29 minutes, and closed at 30. A line that stalled for 40 seconds wasn't stored.
- **Storage.** Eight kills while the log was being rewritten, with eight helpers sending: nothing acknowledged was lost or counted twice. Also a stop during a retest, and filling the server's memory and then restarting it.
- **Size.** 40,000 rows that share a dialog, 49,000 drops, 1,000 linked pages, dialogs 128 deep, and steps through 24,000 dialogs: each reply took under 3 seconds. With 100 dialogs that open from a drop in eight ways, `FINDINGS` took 10. With 1,000 mouse-only controls in a state of 49,000 places it took 8, or 19 with the longest page and dialog names. Events were answered promptly meanwhile.

### For the owner to decide
Each has a new site, and events are written as above.

9. **Switching windows erases an unreachable control for good.** Send `DECLARE / - - a pay`, `LOAD a`, `Tab - - -`, `LOAD a`, `Shift+Tab - - -`, and `pay` is `unreachable`. The auditor clicks it, looks at their notes and comes back: `FOCUS pay`, `Alt+Tab - - -`, `Alt+Tab pay`. `FINDINGS -` is now empty, though no key leads to `pay`. Typing in it does the same after any gap, as in `FOCUS pay`, `| pay` (`ERR bad`), `4 pay`. Should a press from nowhere count, where focus was last put there by a click?
10. **A trap at a control that was never declared is `gone` before anyone has looked.** That's likely for a third party's widget. The earlier site has `DECLARE / - - a b`, `LOAD a`, `Tab w`, `Tab w`, `Shift+Tab w`. The new one has just the same `DECLARE`, and no events. `RETEST` says `gone | trap | / - w | …`, so nobody is sent back to it. Should a control have to be declared earlier to count as removed?
11. **An ordinary radio group is `unreachable`.** Send `DECLARE / - - r1 r2`, `LOAD r1`, `Tab - - -`, `LOAD r1`, `Shift+Tab - - -`. `r2` is `unreachable` and `UNTRIED -` is empty, though nobody has pressed an arrow key. Tabs and menus would be the same. README.md doesn't say to declare the keys that move within them.
12. **A mouse-only control is `fixed` by a shared dialog.** Both sites have `DECLARE / - - a pay`, `LOAD a`, `Enter faq x`, `Escape a`. The new one also has two clicks and a closing: `FOCUS pay`, `FOCUS faq x`, `Escape pay`. `RETEST` calls `pay` `fixed`, and `UNTRIED` gives `load / - a then Enter Escape` for it, which goes back to `a`. README.md names this gap.
13. **A trap is `fixed` by a way into another dialog that nobody has left.** Both sites have `DECLARE / s1 Escape x`, `LOAD o`, `Enter s1 x`. The earlier goes on with `Tab s1 x`, `Shift+Tab s1 x`, `Escape s1 x`, and the new one with just `Enter s2 y`, a wizard's next step. The one line is `fixed | trap`, though nobody has tried an exit key or got back to the page.
14. **One unexplored drop takes a trap off the list.** After `DECLARE / m Escape x`, `LOAD m x`, `Tab m x`, `Shift+Tab m x`, `Escape m x`, send `Enter m body`. `FINDINGS -` is empty, without even a `loop`, though focus never left the dialog. Only `UNTRIED` shows that there's more to do.
15. **A wrong return is `fixed` by a visit that opened it another way.** The earlier site has `LOAD o`, `Space m x`, `Escape body`, and this one has `LOAD o`, `Enter m x`, `Escape o`. Nobody has followed the finding's own steps again.
16. **Steps leave out presses that stayed, even where they were needed.** `LOAD agree`, `Space agree`, `Tab go`, `Enter m x`, `Escape body` gives `load / - agree then Tab Enter Escape`, which never ticks the box. Steps don't say to type in a search field either. README.md only warns of this at `body`.
17. **A large site's reports can shut out the rest, or stop working.** Six retests of the slowest site above, whose callers had hung up, still ran, so `STATES` on a site of one place got `ERR busy`. And once events had filled a server with 200 MB, every report on a site of 28,000 places reset its connection, even after a restart. A small site still answered. README.md only says that a full server takes no more events.

### Also noticed
- After `ERR conflict`, sending the session's real last event again gets `ERR conflict` too, and `FOCUS` at `- - -` with that number gets `OK old`. README.md's table suggests the reverse of each. Nothing is lost by it.

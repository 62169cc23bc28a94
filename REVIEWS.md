# Reviews

## 2027-01-09, at 16a375c
**No bug found.** The cases under "For the owner to decide" all follow the written rules, but could hurt a user. The first matters most.

### What was tried
All of it went through the built server.
- **Random sites.** On about 7,300 simulated sites, with drops, nested dialogs, links, gaps and typing, `MAP` matched the events, the steps of `FINDINGS` and `UNTRIED` replayed, and no trap had a way out by an exit key. Each was retested against a copy of its audit, and against part of it, which turned up case 7.
- **Typed text.** The edges of what counts as a character, and over 11,000 code points as keys. No typed `𝄞` was in the data folder after the random audits.
- **Callers.** A wrong token, another auditor's session name, repeats, conflicts, the largest event number, the largest declaration, and a line cut off by a disconnect.
- **Storage.** Eight helpers, two to a session, through eight stops and kills: nothing acknowledged was lost or counted twice. Also each data file cut short, changed or deleted, the folder replaced while in use, a second server through a link, and a file that couldn't grow. Each kept the data or refused loudly.
- **Older data.** 1,500 random sessions that ran on across two older builds and this one. Every report answered.
- **Size.** On sites of about 50,000 places, the slowest reply took under 5 seconds. Reading all 49,500 lines of one `UNTRIED -` took 46 seconds.

### For the owner to decide
Each has a new site. Events are written short, as in the tickets: `Tab a` is `KEY s n Tab / - a`, and `Tab m x` is `KEY s n Tab / m x`.

1. **Giving up on a trap erases it, and a retest calls it `fixed`.** Send `DECLARE / m Escape x`, `LOAD m x`, `Tab m x`, `Shift+Tab m x`, `Escape m x`, and `FINDINGS -` has a `trap`. Then reload with `F5 body`, or go to the address bar with `Ctrl+l - - -`, as an auditor who is stuck would. `FINDINGS -` is now empty for good, and `RETEST` against a site with just the first five lines says `fixed | trap | / m x | …`, though nothing was mended. NOTES.md says that any key is an exit, and README.md doesn't warn helpers. F5 also gives a false return: `LOAD o`, `Enter m x`, `F5 body` lists `F5 closes it and goes to body`. Should the browser's own keys count?
2. **Any auditor can collect a password's characters by declaring them.** Bob sends `DECLARE / - a,b,c,1,2,3 pass`. Ann then sends `LOAD pass`, `c pass`, `a pass`, `x pass`, `1 pass`. Bob's `MAP / -` has a line each for `1`, `a` and `c`. He can declare 16 at a time, and read `MAP` as she types. Only a helper that sends `•` is safe from it. Is that enough?
3. **Some text still reaches the map.** In a field, `Space`, `%C3%A9` and `AltGr+q` each get a line in `MAP`. `LOAD list`, `g germany` gives the letter away by its place. `LOAD d1`, `4 d2`, `8 d3`, `1 d4` adds three lines by `(typed,hidden)`, where the ticket says that typing in a field adds none. That's the first open question in NOTES.md.
4. **A code that submits itself is no way out of a trap.** `DECLARE / m - p`, `LOAD m p`, `Tab m p`, `Shift+Tab m p`, `1 m p`, `2 /home - body` lists a `trap`, since the last digit is a link. README.md's cure is to declare the link's key, which here would store the code's digits.
5. **A wrong return by one character is `fixed` by another.** The earlier site has `LOAD o`, `Enter m x`, `y body`, and this one has `LOAD o`, `Enter m x`, `n o`. The verdict is `fixed`, though nobody has pressed `y` again. That's the second open question.
6. **One closing of a shared dialog hides a trap.** Send `DECLARE / - - help note`, `LOAD help`, `Shift+Tab - - -`, `LOAD help`, `Enter faq close`, `Escape help`, `Tab note`, `Tab note`, `Shift+Tab note`, `F1 faq close`, `Escape note`, and `note` is a `trap`. After `FOCUS faq close`, `Escape help`, `FINDINGS -` is empty, though nobody got out. README.md names this gap.
7. **A jump from a declared `body` is `fixed` from another stop.** Both sites have `DECLARE / - - a b body c`. The earlier has `LOAD b`, `Enter body`, `Tab a`, and this one just `LOAD body`, `Tab c`. The jump is `fixed`, though nobody has made that drop again.
8. **Typing a character that no name may hold breaks the run.** In `LOAD open`, `Enter m name`, `| m name`, `Escape body`, the `|` gets `ERR bad`, so the wrong return isn't listed. A right-to-left mark (U+200F) does the same, and a no-break space is refused too. A helper has to send `•` for these.

### Also noticed
- Counts of 1,000 or more have a comma in `MAP`, as in `4,544 times`. README.md doesn't say so, and a script that reads them may trip.
- NOTES.md says that "a key press that made no move" reaches a body's shared stop. It means one that got `OK unjoined`, since a typed character that stays makes no move either.

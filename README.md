# focusmap
A TCP server for keyboard accessibility audits. A browser helper streams each key press and the control that it reached. The server combines the sessions into a map for each page state, and reports traps, unreachable controls, long detours, jumps against reading order and dialogs that return people to the wrong place. Each finding comes with the keys that reproduce it, and a retest says which of them a fix has dealt with. The helper isn't part of this project.

## Running it
    stet build
    TOKENS=ann:8f2c41d07be95a63 tmp/main --listen 127.0.0.1:7400 --data data

`TOKENS` is a comma-separated list of `auditor:token`. Make up your own, from 16 random bytes each. Connections aren't encrypted, so use a tunnel between machines.

Connect with any line-based client, and send this:

    HELLO 8f2c41d07be95a63 shop
    DECLARE /cart - Escape help coupon note bold pay
    LOAD s1 1 /cart - body
    KEY s1 2 Tab /cart - help
    KEY s1 3 Enter /cart faq close
    KEY s1 4 Escape /cart - body
    KEY s1 5 Tab /cart - help
    KEY s1 6 Tab /cart - note
    KEY s1 7 Tab /cart - bold
    KEY s1 8 Escape /cart - bold
    KEY s1 9 Shift+Tab /cart - note
    KEY s1 10 Shift+Tab /cart - bold
    KEY s1 11 Tab /cart - note

Each line gets `OK`. Focus is going round `note` and `bold`, but that isn't a trap yet. `UNTRIED /cart` begins with the move that would settle it:

    OK 5 of 5
    /cart - note | Escape | load /cart - body then Tab*2

After `KEY s1 12 Escape /cart - note`, the reply to `FINDINGS /cart` is:

    OK 6 of 6
    trap | /cart - note | no exit key leads out of bold, note | load /cart - body then Tab*4
    return | /cart faq close | Escape closes it and goes to body, but it was opened from help | load /cart - body then Tab Enter Escape
    jump | /cart - note | Shift+Tab goes against reading order, to bold | load /cart - body then Tab*2 Shift+Tab
    jump | /cart - bold | Tab goes against reading order, to note | load /cart - body then Tab*4
    unreached | /cart - coupon | no move gets here yet, but this page has untried moves | load /cart - body then Tab*2
    unreached | /cart - pay | no move gets here yet, but this page has untried moves | load /cart - body then Tab*4

Once the site has been mended, audit it under a new name, on another connection:

    HELLO 8f2c41d07be95a63 shop-2
    DECLARE /cart - Escape help note bold pay
    LOAD s1 1 /cart - body
    KEY s1 2 Tab /cart - help
    KEY s1 3 Enter /cart faq close
    KEY s1 4 Escape /cart - help
    KEY s1 5 Tab /cart - note
    KEY s1 6 Tab /cart - bold
    KEY s1 7 Tab /cart - pay
    KEY s1 8 Tab - - -

`FINDINGS /cart` is now empty, but `RETEST shop /cart` shows that nobody has been back to one jump:

    OK 6 of 6
    retry | jump | /cart - note | Shift+Tab goes against reading order, to bold | load /cart - body then Tab*2 Shift+Tab
    gone | unreached | /cart - coupon | no move gets here yet, but this page has untried moves | load /cart - body then Tab*2
    fixed | trap | /cart - note | no exit key leads out of bold, note | load /cart - body then Tab*4
    fixed | return | /cart faq close | Escape closes it and goes to body, but it was opened from help | load /cart - body then Tab Enter Escape
    fixed | jump | /cart - bold | Tab goes against reading order, to note | load /cart - body then Tab*4
    fixed | unreached | /cart - pay | no move gets here yet, but this page has untried moves | load /cart - body then Tab*4

## The protocol
A request is a line of UTF-8 words, and requests may be pipelined. A name has up to 256 bytes and a key up to 32, with no spaces, control characters or `|`, so percent-encode those.

- A **state** is `PAGE DIALOG`. The dialog is `-` if none is open, and `outer/inner` if one is open on top of another.
- A **place** is `PAGE DIALOG CONTROL`. `- - -` means that focus left the page, for the browser's own controls.
- The control **`body`** means that no control has focus, in any state. A helper should use that name whenever that's so, and for nothing else.
- A **drop** is a move to `body` from another place on the same page. From `body`, a browser goes on from wherever focus had been, so each drop is its own **stop** there, and all other arrivals share one. A press that stays at `body` is no new arrival. Any other place is one stop. A key only counts as tried at the stop where it was pressed.

| Request | Meaning |
|-|-|
| `HELLO token site` | Comes first. The rest of the connection is about this site. |
| `DECLARE state keys control…` | Gives a state's exit keys, as `Escape,F6` or `-`, and its controls in reading order. Tab and Shift+Tab are always exit keys. It replaces any earlier declaration, from anyone, but see "Typed text" for keys that are characters. |
| `LOAD session n place` | A page was loaded, and focus is here. |
| `KEY session n key place` | A key was pressed, and focus is now here, even if it didn't move. |
| `FOCUS session n place` | Focus moved some other way, such as by a click. |
| `RESUME session` | Replies `OK n` with the session's last number, or 0. |
| `STATES [skip]` | Lists the site's states, and how much of each has been seen. |
| `MAP state [skip]` | Lists a state's moves: control, key, place reached, and how often. |
| `FINDINGS page [skip]` | Lists findings: kind, place, what's wrong, and steps. The page `-` is the whole site. |
| `UNTRIED page [skip]` | Lists stops: place, untried exit keys, and steps to get there. A drop's steps end with that drop. |
| `RETEST earlier page [skip]` | Compares this site with the site named `earlier`, and stores nothing. Lists a verdict and a line of `FINDINGS`. It's `ERR bad` if `earlier` is this site, or has no states. |

A listing is `OK n of total` and then n lines, at most 100. To read on, ask again and skip the lines that you have.

### Events
A helper numbers each session's events from 1, and gives each new session a new name. It should report a key once focus has settled, including a key that loads another page, but see "The browser's presses" for reloads. After it reconnects, it sends the events that follow `RESUME`'s number again, with the numbers that they had. If it has lost any, it starts a new session, since the server can only see a gap in the numbers. For characters, see "Typed text" below.

| Reply | Meaning |
|-|-|
| `OK` | The event is on disk. |
| `OK unjoined` | It's on disk, but made no move, because it follows a gap or focus was outside the page. |
| `OK old` | Its number isn't new, so it was ignored. It's always safe to send an event again. |
| `ERR conflict` | It has the session's last number but another place, so the next key won't be joined to either. |

Any request may get `ERR bad` for a malformed argument, `ERR full` if the site is at a quota, or `ERR busy`. The connection is closed after a refused `HELLO` (`ERR denied` for a wrong token), `ERR unknown`, `ERR long`, `ERR down`, or 30 idle minutes. After `ERR down` or no reply, a write may or may not have been saved, so send it again.

A press that gets `OK unjoined` is taken as `FOCUS` if its place is the last one on a page that its session had stored. So clicking a control, switching windows and coming back doesn't count as reaching it. **Tab and Shift+Tab still count as reaching their control, and so does an unjoined press that lands anywhere else,** even if it was a lost click that put focus there. That control's `unreachable` line then goes for good.

### The browser's presses
A press is **the browser's** if it takes focus to `- - -`, or its key is `F5`, `Ctrl+F5`, `Ctrl+r` or `Meta+r`. It isn't if it's an exit key where it's pressed, as declared when the event arrives, so Tab and Shift+Tab never are.

Where such a press would have made a move, it's taken as `FOCUS` at its place. It gets `OK`, makes no move, and is no way out. So an auditor who is stuck can reload, go to the address bar or switch windows, and the trap stays.
- **A helper should send any other reload as `LOAD`.** Keys are compared by their spelling, so `Shift+F5` and `Ctrl+R` would be moves like any other.
- **Where a key such as F6 is the intended way to the browser, declare it before it's pressed.**

### Typed text
A key is a **character** if its name is one Unicode code point, or `%` and two hex digits other than `%20`, either alone or after `Shift+`. So `a`, `é`, `Shift+N` and `%7C` are, and `Space`, `Ctrl+a` and `F1` aren't. A character is **typed** unless it's an exit key of the state where it's pressed, both in the latest declaration from anyone and in its own auditor's latest on that site, when the event arrives. So nobody else's declaration can reveal it. A typed character never counts as an exit key.

Which character was typed is never stored, logged or shown, and declaring it later doesn't bring it back. The event uses its number, and gets the reply that any key would.
- If focus stays where it was, it adds nothing to the map, and the audit goes on as if it hadn't happened.
- If it takes focus to `- - -`, it's the browser's.
- If focus moves anywhere else, as from a field that's full or by a shortcut, it's a move by the key `(typed,hidden)`. That can get out of a loop, reach a control, and open or close a dialog. Steps avoid it as they do closing a dialog, and where they have it you'll need to work out what to type. All such characters count as that one key, so a wrong return by one is `fixed` by a proper return by any.

**Characters that an older version stored stay as they are,** and every auditor can still read them. Change any password that was typed in such an audit.

A helper needs to:
- **Send each typed character, or at least each that moves focus.** If it leaves one of those out, the next move seems to start from the wrong place. One that stays may still be left out, without using up a number.
- **Send any text whose key isn't a character as one that is,** such as `•`. `Space`, `%20`, `AltGr+q`, `%C3%A9`, `Digit7` and a letter with a combining accent are all stored and shown like any other key. Sending `•` for all text also keeps it off the connection, which isn't encrypted.
- **Declare a character that's a shortcut before it's pressed,** if it should be on the map by name or count as tried. Each auditor has to declare it for themselves. It's then stored wherever they press it in that state, even in a password, so send `•` for it in a field.
- **Keep text out of the names of places,** which are always stored. Where focus goes can give a character away too, as in a list that jumps to its first letter.

### Findings
| Kind | Meaning |
|-|-|
| `trap` | No observed move leaves this loop, except a side trip, and every exit key has been tried at every stop in it. |
| `unreachable` | No keys are known to reach this declared control without a click first, and every exit key has been declared and tried at every stop that the keyboard reaches on its page. |
| `return` | A dialog closed, and focus didn't go back to the control that opened it. |
| `jump` | Tab went back in reading order, or Shift+Tab went on. |
| `detour` | The shortest known way to the next control in reading order takes more than five presses. |
| `loop`, `unreached` | These would be a `trap` or `unreachable`, but there's more to try or to declare. They come last. |

Loops are found as if two kinds of **side trip** weren't there, unless the key is an exit key where it's pressed:
- A link, which is a move to another page (`- - -` isn't one). **Where a link is the intended way out, declare its key.**
- Opening a dialog that nobody has left, except by a link or by returning to the control that opened it.

Steps begin with `load` and a place, or with `focus` if no keys are known to get there from a page load. `Tab*4` is four presses. A key whose own name has a `*` and ends in a digit always has its count, as in `F*2*1`.

Steps that arrive at `body` by a load or a move leave only by a move that someone made after arriving the same way: after a load at that place, or after that same move. They skip presses that stayed there. Where a key has led to different places even so, steps may not reproduce a finding.

### Retests
Lines come in the order of these verdicts, and then in the order of `FINDINGS`. The page picks lines as it does there, and never changes a verdict. "Here" is the connection's site.

| Verdict | Whose line | Meaning |
|-|-|-|
| `new` | This site's | It matches no earlier finding. **It may be something that the earlier audit missed.** A `loop` or `unreached` that matches none isn't listed. |
| `still` | This site's | It matches an earlier finding. |
| `unsure` | This site's | The same, but it's a `loop` or `unreached`. |
| `retry` | The earlier site's | It matches none here, but is neither `gone` nor `fixed`, so go back to it. A return shows the best visit among the closings that are left to try. |
| `gone` | The earlier site's | It matches none here, and its control is removed. |
| `fixed` | The earlier site's | It matches none here and isn't `gone`, and what's in the table below has been seen here. |

A control is **removed** if the earlier site declares it, its state is declared here without it, and focus has never been on it here. `body` never is. A trap or loop is `gone` if all its controls are removed, and a return if its opener is, or every control from which it closed wrongly. So **a renamed control is `gone`,** whether or not it was mended. **Declare a deleted dialog with no controls,** as in `DECLARE /cart faq -`, or its findings stay `retry`. **To have any other control counted as removed, including one in a deleted dialog, declare it on the earlier site.** That can be done after the audit.

| Kind | Two match if they have | It's `fixed` if, leaving removed controls aside |
|-|-|-|
| `trap`, `loop` | A stop in common | From each of its controls, a chain of moves without a side trip leads to a place that's in none of its states, nor in a dialog on top of one. It may pass through any dialog, but only end in one that one of those states is on top of. `- - -` will do. Chains go by stops. `body` isn't one of its controls, but a loop wholly at `body` is judged from its own stops, and is never `gone`. |
| `unreachable`, `unreached` | The same place | Steps from a load get to it. |
| `return` | The same opener and dialog | Each control and key that closed it wrongly has closed it back to that opener, in the unbroken run that opened it. |
| `jump` | The same place and key | Its control is declared, and its key has gone from there to another declared control, or to `- - -`. |
| `detour` | The same start | Its control is declared, and Tab has been tried there. The control that's now read next, if any, is at most five presses away. |

**Check a loop that's wholly at `body` by hand** once nothing drops there any more. Nobody can come to its stop again, so it stays `retry`. A missed control is `fixed` if a page now loads with focus on it, which is the only `fixed` that takes no key press.

### A dialog with several openers
A dialog is one state, whichever control opened it, so its closings are pooled:
- Once anyone has left it other than by a link or a return, or if it opens by an exit key, all of its closings count as ways out for each opener. That can hide a trap. It's enough to close it after opening it with a click, or after switching windows while it was open.
- Steps may open it by one control and close it as if from another, or from `body`, and then they don't reproduce the finding.
- If a click opens it from a control that only a mouse reaches, closing it counts as reaching that control, whose `unreachable` line disappears.
- It can mislead `fixed`. A chain out of a trap, or the steps to a missed control, may open it by one control and close it as if from another. A trap inside it is `fixed` by a way out that only works for one opener.

**A helper avoids all of these by naming the dialog after its opener,** as in `faq@note`. Don't join the two with `/`, which means nesting.

### Data from older versions
It still opens, but an older version can't open what this one has written.

**Events that are already stored keep their meaning.** A press of the browser's that was stored as a move is still one, and may still hide a trap or make it `fixed`. One that came back to a clicked control still counts as reaching it. Audit such a site again under a new name.

A session that an older version left in the browser, or after `ERR conflict`, has no last place until its next event on a page.

Declarations that an older version stored are nobody's own, so a character in one is typed until its auditor declares it again.

Older versions didn't always save how focus came to `body`, so `UNTRIED` may ask for keys there again, a `loop` may be listed there meanwhile, and steps that need those moves may begin with `focus`. If such a move may have left a trap, the trap isn't listed until someone has made that move again, and has tried its key at the trap's own stops there. If the key has led to different places from one stop, that can still miss a way out. If the move was by a press that's now the browser's, its key has to be declared while it's made again.

### Limits
Nothing limits the number of sites, so anyone with a token can fill the server. Then nobody can add an event, and nothing can be removed.

A site may have 1,000 declared states, 50,000 declared controls, 50,000 places, 150,000 different moves, 150,000 different pairs of a move to `body` and a move made after it, 50,000 different wrong returns and 100,000 sessions. A declaration may have 1,000 controls and 16 keys. With that many places and moves, and the longest names, `FINDINGS` took under 4 seconds, and the server used about 500 MB (slow/full_site.py). With that many pairs too, it used about 900 MB. On one page with 75,000 different moves from `body`, `FINDINGS` took 12 seconds, and 34 if those led to 20,000 different places.

With two sites that each have that many places and moves, `RETEST` took 5 to 9 seconds, and the server used about 1.1 GB, or 2.1 GB with that many pairs too. It works out all of both sites' findings, whatever the page, so it takes at least as long as `FINDINGS -` on each. Earlier loops share a search if their chains may end in the same states, so 50,000 in a wizard's dialogs took 3 seconds. Loops that are on top of different dialogs, or on different pages with no dialog open, each take their own. With 5,000 of those, whose way out led through 5,000 dialogs with short names, it took over a second, and that grows with the product of the two numbers.

Two reports run at a time, including retests, and another gets `ERR busy` if it has waited 30 seconds. A report that runs out of memory ends its connection with no reply.

## What's proved, and what's tested
The proofs start from a parsed request, and end at a line of a listing. They take the word of Stet's libraries for how the store keeps rows and how a token is checked, and say nothing of a request that panics.

Several of the rules below rest on three things that are only tested: telling which keys are characters, which dialog is inside which, and which closings were returns to an opener.

### Proved
Collecting:
- A connection reads and changes nothing stored until its token has been found valid.
- An event is recorded as it was sent, in that auditor's session on the connection's site. A declaration is stored as it was sent, on that site, and becomes that auditor's own and nobody else's. Neither request succeeds until the store has taken it. That a failure is then answered with `ERR` is only tested.
- A key press makes a move exactly when the event numbered just before it left focus at a known place on the page, unless it's the browser's, or a typed character that stays there. The move starts at that place and is counted once. No other move or session changes.
- Nothing adds or counts a move by a press that's the browser's. That traps and their verdicts then stay as they were is only tested.
- A press that isn't joined counts as reaching its place exactly when it's Tab or Shift+Tab, or that place isn't the last one on a page that its session had stored.
- An event whose number isn't new leaves the map alone.
- A move from `body` is stored with the load or the move that brought focus there, and with neither after a click or a gap. A press that stays at `body` doesn't change which that is.
- Two typed characters that take focus to the same place are stored just alike, whatever other auditors have declared. **The place is stored, and can give a character away.** That no character is logged or put in an event's reply is only tested.
- A move by a character only has its name if it's an exit key where the move starts, both in the latest declaration and in that of the auditor who pressed it. A move by any other key has that key's name.
- A typed character that stays where the event just before it left focus adds nothing to the map. Its session keeps its place, its open dialogs and how it came to `body`.
- Nothing lowers a session's last number or a move's count, or removes a place, a move, a pair of moves or a wrong return. Nothing adds a move or a pair unless a session on that site takes it with its next number.
- Every place and move that a stored move, pair or wrong return refers to is on the map. That's so if the server started with an empty store, or with data of which it was true.

Reporting:
- A report reads only the connection's site, and a retest also the site that it names. It reads all the declarations, places, moves, pairs and wrong returns that are stored there, except for an older version's pairs that begin with a press that stayed at `body`.
- A listed loop is called a `trap` exactly when its states are declared and every exit key has been tried at each of its stops.
- No chain of moves gets out of a listed loop without a side trip. A move that an older version saved without its stop is in no chain, and holding back a trap for one is only tested.
- The place on a loop's line is in the loop, and its steps end in the loop.
- A declared control is listed as missed (`unreachable` or `unreached`) exactly when keys from a load enter its state, but no chain of moves gets to it. A chain begins at a load or at a key press that counts as reaching its place, and leaves out any move that has always been a dialog's return to its opener.
- A missed control is called `unreachable` exactly when exit keys are declared, and all have been tried, at each stop on its page that those chains reach. That includes each drop from a place that they reach.
- Each step is a move on the map, and starts where the one before it ended. The printed steps read back as just those keys.
- Steps begin with `load` only where a page has been loaded. They leave `body` only by a move that was made after the same arrival, where `focus` stands for a click, a gap or an arrival that an older version didn't save.
- A jump's steps end with the jump, and a wrong return's with the closing.

Retesting, given the two sites' findings:
- A retest stores nothing.
- Each earlier finding gets its own verdict, or matches a finding here that gets one.
- A finding here is only `new` if it matches no earlier one, and only `still` or `unsure` if it matches one.
- An earlier finding only gets a verdict if it matches none here. It's then `gone` exactly when the rule for removed controls says so.
- Nothing is `gone` because of a control that the earlier site doesn't declare.
- A trap, loop, return or jump is only `fixed` if this site has the moves that the table under "Retests" asks for.
- A detour is only `fixed` if its control is declared and Tab was tried there, and a missed control only if focus has been on it. The detour's five presses, and the steps from a load to the missed control, are only tested.
- With no moves on this site, nothing but a missed control can be `fixed`.

### Checked as the server runs
- A session's last number never goes back, and both ends of a stored move are on the map, as are both moves of a stored pair. These are proved too, but are still checked at each write, and a change that broke one wouldn't be saved.
- A report finds each place and move that it looks up, a search's trail leads back to where the search began, and there are some steps for each jump, wrong return, detour and drop. A report that broke one of these would end its connection with no reply.

### Only tested
- **Requests:** parsing, quotas, which reply an event or `RESUME` gets, and that acknowledged events survive crashes.
- **Findings:** that every trap and loop is found, and that a loop's stops all lead to each other. Also which jumps, detours and wrong returns are listed, each finding's message, and which page it's on.
- **Steps:** that they're short, that a wrong return's open its dialog, where a detour's and a missed control's end, and telling which of an older version's moves followed a press that stayed at `body`.
- **Retests:** that every `new` finding is listed, telling `still` from `unsure`, and that a finding does become `fixed` once the moves are made. Also which site is taken as the earlier one, `ERR bad`, the order and page of the lines, and the visit that a return shows.
- **Listings:** the lines of `STATES`, `MAP` and `UNTRIED`, and cutting a listing into replies.

`MAP`, `UNTRIED` and `FINDINGS` are also compared with a plain model, on random sessions with gaps, repeats, drops to `body`, links, shared dialogs, reloads and typed characters. The model works out every finding for itself, and follows each one's steps to see that they lead to it. It also checks that no visit of a wrong return has better steps, and that no session stepped out of a trap except on a side trip.

`RETEST` is compared with the model too, on pairs of random audits between which controls are renamed and declarations change.

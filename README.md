# focusmap
focusmap is a TCP server for keyboard accessibility audits. An auditor explores a site without a mouse, while a helper in their browser sends each key press and the control that it reached. The server combines everyone's sessions into a map, and reports traps, unreachable controls, long detours, jumps against reading order and dialogs that return people to the wrong place. Each finding comes with the keys that reproduce it. After the site has been mended, a retest says which findings are fixed.

The helper isn't part of this project, so the example below sends its lines by hand.

## Running an audit
Build the server and start it:

```sh
stet build
TOKENS=ann:8f2c41d07be95a63 tmp/main --listen 127.0.0.1:7400 --data data
```

`TOKENS` is a comma-separated list of `auditor:token`. For real use, make each token from 16 random bytes. Connections aren't encrypted, so use a tunnel between machines.

Any line-based client can talk to it. In another terminal, define this one, which signs in to the site that you name, sends its input and prints the replies:

```sh
send() {
  { echo "HELLO 8f2c41d07be95a63 $1"; cat; } | python3 -c 'import socket, sys
server = socket.create_connection(("127.0.0.1", 7400))
server.sendall(sys.stdin.buffer.read())
server.shutdown(socket.SHUT_WR)
sys.stdout.buffer.write(server.makefile("rb").read())'
}
```

An audit begins by declaring what a page is meant to offer. Here Escape should lead out of any of the cart's five controls, which are listed in reading order. The numbered lines are one session. Every line gets `OK`.

```sh
send shop <<END
DECLARE /cart - Escape help coupon note bold pay
LOAD s1 1 /cart - body
KEY s1 2 Tab /cart - help
KEY s1 3 Enter /cart faq close
KEY s1 4 Escape /cart - body
KEY s1 5 Tab /cart - help
KEY s1 6 Tab /cart - note
KEY s1 7 Tab /cart - bold
KEY s1 8 Escape /cart - bold
KEY s1 9 Shift+Tab /cart - note
KEY s1 10 Shift+Tab /cart - bold
KEY s1 11 Tab /cart - note
END
```

Focus is going round `note` and `bold`, but that isn't a trap until every exit key has been tried on both. `UNTRIED` lists what's left to try, and how to get there. The first `OK` answers `HELLO`.

```sh
echo 'UNTRIED /cart' | send shop
```
```text
OK
OK 5 of 5
/cart - note | Escape | load /cart - body then Tab*2
/cart - body | Shift+Tab Escape | load /cart - body
/cart - body | Shift+Tab Escape | load /cart - body then Tab Enter Escape
/cart - help | Shift+Tab Escape | load /cart - body then Tab
/cart faq close | Tab Shift+Tab | load /cart - body then Tab Enter
```

The auditor presses Escape on `note`, focus stays there, and the loop becomes a trap.

```sh
send shop <<END
KEY s1 12 Escape /cart - note
FINDINGS /cart
END
```
```text
OK
OK
OK 6 of 6
trap | /cart - note | no exit key leads out of bold, note | load /cart - body then Tab*4
return | /cart faq close | Escape closes it and goes to body, but it was opened from help | load /cart - body then Tab Enter Escape
jump | /cart - note | Shift+Tab goes against reading order, to bold | load /cart - body then Tab*2 Shift+Tab
jump | /cart - bold | Tab goes against reading order, to note | load /cart - body then Tab*4
unreached | /cart - coupon | no move gets here yet, but this page has untried moves | load /cart - body then Tab*2
unreached | /cart - pay | no move gets here yet, but this page has untried moves | load /cart - body then Tab*4
```

In a real audit, do these things too:
- **Finish `UNTRIED` before you trust `FINDINGS`.** A loop isn't listed at all while it leads to a stop that nobody has explored.
- **Declare the arrow keys of a radio group, tabs or a menu** as exit keys. Otherwise nobody is asked to try them, and the controls that they lead to are called `unreachable`.
- **Declare any other key that's an intended way out** before it's pressed, such as F6 to the browser, or Enter on a link.

## Running a retest
Nothing is ever forgotten, so audit the mended site under a new name. Every line gets `OK` again.

```sh
send shop-2 <<END
DECLARE /cart - Escape help note bold pay
LOAD s1 1 /cart - body
KEY s1 2 Tab /cart - help
KEY s1 3 Enter /cart faq close
KEY s1 4 Escape /cart - help
KEY s1 5 Tab /cart - note
KEY s1 6 Tab /cart - bold
KEY s1 7 Tab /cart - pay
KEY s1 8 Tab - - -
END
```

The new site has no findings, but that could be because nobody has looked. `RETEST` compares it with the earlier site, and shows that nobody has been back to one jump.

```sh
echo 'RETEST shop /cart' | send shop-2
```
```text
OK
OK 6 of 6
retry | jump | /cart - note | Shift+Tab goes against reading order, to bold | load /cart - body then Tab*2 Shift+Tab
gone | unreached | /cart - coupon | no move gets here yet, but this page has untried moves | load /cart - body then Tab*2
fixed | trap | /cart - note | no exit key leads out of bold, note | load /cart - body then Tab*4
fixed | return | /cart faq close | Escape closes it and goes to body, but it was opened from help | load /cart - body then Tab Enter Escape
fixed | jump | /cart - bold | Tab goes against reading order, to note | load /cart - body then Tab*4
fixed | unreached | /cart - pay | no move gets here yet, but this page has untried moves | load /cart - body then Tab*4
```

## Terms
- A **state** is written `PAGE DIALOG`. The dialog is `-` if none is open, and `outer/inner` if one is open on top of another.
- A **place** is written `PAGE DIALOG CONTROL`. The place `- - -` is the browser's own controls, and the control `body` means that no control has focus.
- An **exit key** is one that has to be tried before a loop is called a trap. Tab and Shift+Tab always are, and a state's declaration can add more.
- A **move** is a key press, with the places before and after it. A **link** is a move to another page, and `- - -` isn't a page.
- A **drop** is a move to `body` from another place on the same page.
- A **stop** is somewhere that keys are tried, and a key only counts as tried at the stop where it was pressed. A control is one stop. At `body`, a browser goes on from wherever focus had been, so each drop is its own stop, and all other arrivals share one. A press that stays at `body` is no new arrival.

## Requests
A request is a line of UTF-8 words, and requests may be pipelined. A name has up to 256 bytes and a key up to 32, with no spaces, control characters or `|`.

| Request | Meaning |
|-|-|
| `HELLO token site` | Comes first. The rest of the connection is about this site. |
| `DECLARE state keys control…` | Gives a state's exit keys, as `Escape,F6` or `-`, and its controls in reading order. Tab and Shift+Tab are always exit keys. It replaces any earlier declaration, from anyone. |
| `LOAD session n place` | A page was loaded, and focus is here. |
| `KEY session n key place` | A key was pressed, and focus is now here, even if it didn't move. |
| `FOCUS session n place` | Focus moved some other way, such as by a click. |
| `RESUME session` | Replies `OK n` with the session's last number, or 0. |
| `STATES [skip]` | Lists the site's states, and how much of each has been seen. |
| `MAP state [skip]` | Lists a state's moves: control, key, place reached, and how often. |
| `FINDINGS page [skip]` | Lists findings: kind, place, what's wrong, and steps. The page `-` is the whole site. |
| `UNTRIED page [skip]` | Lists stops: place, untried exit keys, and steps to get there. A drop's steps end with that drop. |
| `RETEST earlier page [skip]` | Compares this site with the site named `earlier`, and stores nothing. Lists a verdict and a line of `FINDINGS`. It's `ERR bad` if `earlier` is this site, or has no states. |

A listing is `OK n of total` and then n lines, at most 100. To read on, ask again and skip the lines that you have. Counts of times and of moves have commas, as in `1,000 times`, and other numbers don't.

`LOAD`, `KEY` and `FOCUS` are **events**, and get one of these replies.

| Reply | Meaning |
|-|-|
| `OK` | The event is on disk. |
| `OK unjoined` | The press is on disk, but made no move, because it follows a gap in the numbers, a conflict or an event outside the page. |
| `OK old` | Its number isn't new, so it was ignored. It's always safe to send an event again. |
| `ERR conflict` | It has the session's last number but another place, so the next key won't be joined to either. Until its next event, the session's real last event gets this reply too. |

Any request may get `ERR bad` for a malformed argument, `ERR full` if the site is at a quota, or `ERR busy`. The connection is closed after a refused `HELLO` (`ERR denied` for a wrong token), `ERR unknown`, `ERR long`, `ERR down`, or 30 idle minutes.

## How a key press is taken
Most presses are moves, under the key's own name. Keys are compared by their spelling. There are three exceptions.

**A press is the browser's** if it takes focus to `- - -`, or its key is `F5`, `Ctrl+F5`, `Ctrl+r` or `Meta+r`, unless it's an exit key where it's pressed. Where it would have been a move, it's taken as `FOCUS`, and is no way out. So an auditor who is stuck can reload, go to the address bar or switch windows, and the trap stays.

**Which character was typed is never stored, logged or shown.** A key is a character if its name is one Unicode code point, or `%` and two hex digits other than `%20`, either alone or after `Shift+`. So `a`, `é`, `Shift+N` and `%7C` are, and `Space`, `Ctrl+a` and `F1` aren't. A character is typed unless it's an exit key of the state where it's pressed, both in the latest declaration and in its own auditor's latest on that site. It uses its number, gets the reply that any key would, and never counts as an exit key.
- If focus stays where it was, the audit goes on as if the character hadn't been typed.
- If focus goes to `- - -`, the press is the browser's.
- If focus goes anywhere else, it's a move by the key `(typed,hidden)`, which all such characters share. That can get out of a loop, reach a control, and open or close a dialog.

Both of those rules go by the declarations when the event arrives, so declaring a key later changes nothing that's stored.

**An unjoined press counts as reaching its place,** though it makes no move. But if that's the last place on a page that its session had stored, it's taken as `FOCUS`, unless its key is Tab or Shift+Tab. So clicking a control, switching windows and coming back doesn't reach that control.

## What a helper must do
A helper must keep its sessions whole:
- Give each session a new name, and number its events from 1.
- After `ERR down` or no reply, send the request again, since it may or may not have been saved.
- After reconnecting, send the events that follow `RESUME`'s number, with the numbers that they had. If any are lost, start a new session, since the server can only see a gap in the numbers.

It must report keys and places as the server expects them:
- Report a key once focus has settled, even if it didn't move or it loaded another page.
- Send a reload as `LOAD`, unless it's by one of the four keys above. `Shift+F5` and `Ctrl+R` would be moves like any other.
- Percent-encode spaces, control characters and `|`. A key such as `|` is refused with `ERR bad`, and leaves a gap.
- Name the control `body` whenever no control has focus, in any state, and use that name for nothing else.
- Name a dialog after its opener, as in `faq@note`, if several controls open it. Don't join the two with `/`, which means nesting.

It must keep typed text private:
- Send each typed character that moves focus, or the next move will seem to start from the wrong place. One that stays may be left out, without using up a number.
- Send `•` for any text whose key isn't a character. `Space`, `%20`, `AltGr+q`, `%C3%A9`, `Digit7` and a letter with a combining accent would all be stored and shown. Sending `•` for all text also keeps it off the connection.
- Declare a shortcut's character before it's pressed, once for each auditor, if it should be on the map by name or count as tried. It's then stored wherever they press it in that state, even in a password, so send `•` for it in a field.
- Keep text out of the names of places, which are always stored.

## Findings
| Kind | Meaning |
|-|-|
| `trap` | No observed move leaves this loop, except a side trip, and every exit key has been tried at every stop in it. |
| `unreachable` | No keys are known to reach this declared control without a click first, and every exit key has been declared and tried at every stop that the keyboard reaches on its page. |
| `return` | A dialog closed, and focus didn't go back to the control that opened it. |
| `jump` | Tab went back in reading order, or Shift+Tab went on. |
| `detour` | The shortest known way to the next control in reading order takes more than five presses. |
| `loop`, `unreached` | These would be a `trap` or `unreachable`, but there's more to try or to declare. They come last. |

Loops are found as if **side trips** weren't there. A side trip is a link, or the opening of a dialog that nobody has left except by a link or by returning to the control that opened it. A move by an exit key is never a side trip.

Steps begin with `load` and a place, or with `focus` if no keys are known to get there from a page load. `Tab*4` is four presses. Where steps have `(typed,hidden)`, you'll need to work out what to type.

## Verdicts of a retest
Lines come in the order of these verdicts, and then in the order of `FINDINGS`. The page picks lines as it does there, and never changes a verdict. "Here" is the connection's site.

| Verdict | Whose line | Meaning |
|-|-|-|
| `new` | This site's | It matches no earlier finding. The earlier audit may just have missed it. A `loop` or `unreached` that matches none isn't listed. |
| `still` | This site's | It matches an earlier finding. |
| `unsure` | This site's | The same, but it's a `loop` or `unreached`. |
| `retry` | The earlier site's | It matches none here, but is neither `gone` nor `fixed`, so go back to it. A return shows the best visit among the closings that are left to try. |
| `gone` | The earlier site's | It matches none here, and its control is removed. |
| `fixed` | The earlier site's | It matches none here and isn't `gone`, and what's in the table below has been seen here. |

A control is **removed** if the earlier site declares it, its state is declared here without it, and focus has never been on it here. `body` never is. A trap or loop is `gone` if all its controls are removed. A return is `gone` if its opener is removed, or every control from which it closed wrongly.

So declare a deleted dialog here with no controls, as in `DECLARE /cart faq -`, or its findings stay `retry`. A removed control also has to be declared on the earlier site, which can be done after that audit.

| Kind | Two match if they have | It's `fixed` if, leaving removed controls aside |
|-|-|-|
| `trap`, `loop` | A stop in common | From each of its controls, a chain of moves without a side trip leads to a place that's in none of its states, nor in a dialog on top of one. It may pass through any dialog, but only end in one that one of those states is on top of. `- - -` will do. Chains go by stops. `body` isn't one of its controls, but a loop wholly at `body` is judged from its own stops, and is never `gone`. |
| `unreachable`, `unreached` | The same place | Steps from a load get to it. |
| `return` | The same opener and dialog | Each control and key that closed it wrongly has closed it back to that opener, in the unbroken run that opened it. |
| `jump` | The same place and key | Its control is declared, and its key has gone from there to another declared control, or to `- - -`. |
| `detour` | The same start | Its control is declared, and Tab has been tried there. The control that's now read next, if any, is at most five presses away. |

## Limits
### What an audit can get wrong
- Steps leave out presses that stayed, at any control. So they won't tick a box or fill in a field, even where that was needed.
- Steps may not reproduce a finding where one key has led to different places.
- An exit key that's pressed at `body` after a click counts as tried after a load, since the two share a stop.
- A code that submits itself is a link, and so no way out of a trap.
- An unjoined press can count as reaching a control even if it was a lost click that put focus there. That control's `unreachable` line then goes for good.
- Where focus goes can give a typed character away, as in a list that jumps to its first letter.

### What a retest can get wrong
- A renamed control is `gone`, whether or not it was mended.
- A wrong return is `fixed` whichever key opened the dialog. One that a typed character closed is `fixed` by a proper return by any typed character.
- A jump from a declared `body` is `fixed` by a move from any stop there.
- A missed control is `fixed` if a page now loads with focus on it. That's the only `fixed` that takes no key press.
- A loop that's wholly at `body` stays `retry` once nothing drops there any more, so check it by hand.

### A dialog with several openers
A dialog is one state, whichever control opened it, so its closings are pooled. A helper avoids all of these by naming it after its opener.
- If anyone has left it other than by a link or a return, or it opens by an exit key, all of its closings count as ways out for each opener. That can hide a trap. It's enough to close it after a click or a switch of windows, since either breaks the run of key presses that opened it.
- Steps may open it by one control and close it as if from another, or from `body`. They then don't reproduce the finding.
- If a click opens it from a control that only a mouse reaches, closing it counts as reaching that control.
- A trap or a missed control may be `fixed` by a way that opens it by one control and closes it as if from another. A trap inside it is `fixed` by a way out that only works for one opener.

### Data from older versions
Older data still opens, but an older version can't open what this one has written. Stored events keep their meaning, so audit a site again under a new name if any of these matter.
- **Characters that an older version stored can still be read by every auditor.** Change any password that was typed in such an audit.
- A press of the browser's that was stored as a move may still hide a trap, or make it `fixed`. One that came back to a clicked control still counts as reaching it.
- A character in an older declaration is typed until its auditor declares it again.
- The first two versions didn't always save how focus came to `body`. So `UNTRIED` may ask for keys there again, and a trap may stay off the list until those moves have been made again.

### Size, time and memory
A site may have 1,000 declared states, 50,000 declared controls, 50,000 places, 150,000 different moves, 150,000 different pairs of a move to `body` and a move made after it, 50,000 different wrong returns and 100,000 sessions. A declaration may have 1,000 controls and 16 keys.

Nothing limits the number of sites, and nothing can be removed, so anyone with a token can fill the server. Once its memory is full, nobody can add an event, and a large site's reports end their connection with no reply. That lasts until you restart it with more memory, as in `STET_MEMORY=4G`.

Two reports or retests run at a time, and another gets `ERR busy` if it has waited 30 seconds.

On a full site with the longest names (slow/full_site.py), `FINDINGS` usually took under 4 seconds, and the server used 500 to 900 MB. One page with 75,000 different moves from `body` took 12 to 34 seconds. A retest of two full sites took 5 to 9 seconds, whatever the page, and 1.1 to 2.1 GB. It can take longer if thousands of earlier loops are each on top of a different dialog, or on a different page, since each then needs its own search.

## What's proved, and what's only tested
`stet prove --thorough` runs the proofs, and `stet test --thorough --scripts` runs the tests.

The proofs start from a parsed request, and end at a line of a listing. They take the word of Stet's libraries for how the store keeps rows and how a token is checked, and say nothing of a request that panics. Several rest on three things that are only tested: which keys are characters, which dialog is inside which, and which closings were returns to an opener.

### Proved about collecting
- A connection reads and changes nothing stored until its token has been found valid.
- An event or a declaration is stored as it was sent, on the connection's site and as its auditor's own. Its request doesn't succeed until the store has taken it.
- A press makes a move exactly when the event numbered just before it left focus at a known place on the page, unless it's the browser's, or a typed character that stays. The move starts there, and is counted once. Nothing else adds a move, and an event whose number isn't new leaves the map alone.
- An unjoined press counts as reaching its place exactly when the rule above says so.
- A move from `body` is stored with the load or the move that brought focus there, and with neither after a click or a gap.
- Two typed characters that take focus to the same place are stored just alike, whatever other auditors have declared. One that stays adds nothing to the map.
- Nothing lowers a session's last number or a move's count, or takes anything that was observed off the map.

### Proved about reports
- A report reads only the connection's site, and a retest also the site that it names.
- No chain of moves gets out of a listed loop without a side trip, leaving aside moves that an older version saved without their stop. The loop is called a `trap` exactly when its states are declared, and every exit key has been tried at each of its stops.
- A declared control is listed as `unreachable` or `unreached` exactly when keys from a load enter its state, but no chain of moves gets to it. Such a chain begins at a load or at an unjoined press that counts, and leaves out moves that were always a dialog's return to its opener.
- That control is called `unreachable` exactly when exit keys are declared, and all have been tried, at each stop on its page that those chains reach.
- Each printed step is a move on the map, and starts where the one before it ended. Steps begin with `load` only where a page was loaded, and leave `body` only by a move that followed the same arrival.
- A loop's steps end in the loop, a jump's with the jump, and a wrong return's with the closing.

### Proved about retests
These take the two sites' findings as given.
- A retest stores nothing. Each earlier finding gets its own verdict, or matches a finding here that gets one.
- A finding here is only `new` if it matches no earlier one, and only `still` or `unsure` if it matches one.
- An earlier finding that matches none is `gone` exactly when the rule for removed controls says so, and never because of a control that the earlier site doesn't declare.
- A trap, loop, return or jump is only `fixed` if this site has the moves that the table above asks for. A detour is only `fixed` if its control is declared and Tab was tried there, and a missed control only if focus has been on it.

### Checked as the server runs
A change isn't saved if it lowers a session's last number, or adds a move or a pair of moves that refers to something that isn't on the map. That's also proved never to happen, if the stored data was sound. A report checks that it finds each place and move that it looks up, and some steps for each jump, wrong return, detour and drop. If it didn't, it would end its connection with no reply.

### Only tested
Everything else is only tested, including these things:
- Requests are parsed rightly, quotas are kept, each request gets the right reply, and acknowledged events survive crashes.
- No typed character is logged or put in a reply, and a press that's the browser's leaves traps and their verdicts as they were.
- Every trap and loop is found, and its stops all lead to each other. A trap is held back if an older version's move may have left it.
- The right jumps, detours and wrong returns are listed, and each finding has the right message and page.
- Steps are short, a wrong return's open its dialog, and a detour's and a missed control's end in the right place.
- A retest compares the right sites, lists every `new` finding, tells `still` from `unsure`, and says `fixed` once the moves are made. A fixed detour takes at most five presses, and steps from a load get to a fixed missed control.
- `STATES`, `MAP` and `UNTRIED` have the right lines, and listings are ordered and cut into replies as described.

The tests in src/model compare `MAP`, `UNTRIED`, `FINDINGS` and `RETEST` with a plain model on random sessions, and follow each finding's steps to see that they lead to it.

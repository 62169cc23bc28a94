// These tests run the real main on a simulated network, disk and clock.
import tasks
import server/scenarios {
  power_loss, start, checkpoint, count_files_containing, count_writes_containing, send_sigterm,
  set_disk_fault, wait, write_bytes,
}
import ./clients { ann, bo, closes_with, greet, send, Helper }

with scenarios

fn with_server(scenario: fn()) {
  scenarios.run(
    main,
    settings: ["--listen", "127.0.0.1:8090", "TOKENS=ann:{ann},bo:{bo}"],
    scenario,
  )
}

// ## The README's example

test "the README's example" {
  with_server(() => {
    greet("a")
    session = """
      DECLARE /cart - Escape help coupon note bold pay
      LOAD s1 1 /cart - body
      KEY s1 2 Tab /cart - help
      KEY s1 3 Enter /cart faq close
      KEY s1 4 Escape /cart - body
      KEY s1 5 Tab /cart - help
      KEY s1 6 Tab /cart - note
      KEY s1 7 Tab /cart - bold
      KEY s1 8 Escape /cart - bold
      KEY s1 9 Shift+Tab /cart - note
      KEY s1 10 Shift+Tab /cart - bold
      KEY s1 11 Tab /cart - note
      """
    expect send("a", session).lines().count(it => it == "OK") == 12

    untried = """
      OK 5 of 5
      /cart - note | Escape | load /cart - body then Tab*2
      /cart - body | Shift+Tab Escape | load /cart - body
      /cart - body | Shift+Tab Escape | load /cart - body then Tab Enter Escape
      /cart - help | Shift+Tab Escape | load /cart - body then Tab
      /cart faq close | Tab Shift+Tab | load /cart - body then Tab Enter
      """
    expect send("a", "UNTRIED /cart") == untried
    expect send("a", "KEY s1 12 Escape /cart - note") == "OK"

    findings = """
      OK 6 of 6
      trap | /cart - note | no exit key leads out of bold, note | load /cart - body then Tab*4
      return | /cart faq close | Escape closes it and goes to body, but it was opened from help | load /cart - body then Tab Enter Escape
      jump | /cart - note | Shift+Tab goes against reading order, to bold | load /cart - body then Tab*2 Shift+Tab
      jump | /cart - bold | Tab goes against reading order, to note | load /cart - body then Tab*4
      unreached | /cart - coupon | no move gets here yet, but this page has untried moves | load /cart - body then Tab*2
      unreached | /cart - pay | no move gets here yet, but this page has untried moves | load /cart - body then Tab*4
      """
    expect send("a", "FINDINGS /cart") == findings

    greet("b", site_name: "shop-2")
    mended = """
      DECLARE /cart - Escape help note bold pay
      LOAD s1 1 /cart - body
      KEY s1 2 Tab /cart - help
      KEY s1 3 Enter /cart faq close
      KEY s1 4 Escape /cart - help
      KEY s1 5 Tab /cart - note
      KEY s1 6 Tab /cart - bold
      KEY s1 7 Tab /cart - pay
      KEY s1 8 Tab - - -
      """
    expect send("b", mended).lines().count(it => it == "OK") == 9
    expect send("b", "FINDINGS /cart") == "OK 0 of 0"

    verdicts = """
      OK 6 of 6
      retry | jump | /cart - note | Shift+Tab goes against reading order, to bold | load /cart - body then Tab*2 Shift+Tab
      gone | unreached | /cart - coupon | no move gets here yet, but this page has untried moves | load /cart - body then Tab*2
      fixed | trap | /cart - note | no exit key leads out of bold, note | load /cart - body then Tab*4
      fixed | return | /cart faq close | Escape closes it and goes to body, but it was opened from help | load /cart - body then Tab Enter Escape
      fixed | jump | /cart - bold | Tab goes against reading order, to note | load /cart - body then Tab*4
      fixed | unreached | /cart - pay | no move gets here yet, but this page has untried moves | load /cart - body then Tab*4
      """
    expect send("b", "RETEST shop /cart") == verdicts
  })
}

// ## Connections and tokens

test "a wrong token closes the connection, and the lines after it aren't run" {
  with_server(() => {
    expect closes_with("a", "HELLO {ann}x shop\nDECLARE /cart - -", "ERR denied")
    expect closes_with("b", "HELLO shop\nDECLARE /cart - -", "ERR unknown")
    greet("c", bo)
    expect send("c", "STATES") == "OK 0 of 0"
  })
}

test "without a token, no request is run, and the reply is the same whatever the site holds" {
  with_server(() => {
    greet("member")
    has_data = each(false, true)
    if has_data { expect send("member", two_events("s")) == "OK\nOK" }
    before = send("member", "STATES")

    requests = """
      DECLARE / - - a
      LOAD s 3 / - x
      FOCUS s 3 / - x
      KEY s 3 Tab / - x
      RESUME s
      STATES
      MAP / -
      FINDINGS -
      UNTRIED -
      RETEST shop -
      """
    for i, request in requests.lines() {
      expect closes_with("stranger-{i}", request, "ERR unknown")
      expect closes_with("guesser-{i}", "HELLO {ann}{i} shop\n{request}", "ERR denied")
    }

    expect send("member", "STATES") == before
    expect send("member", "RESUME s") == if has_data { "OK 2" } else { "OK 0" }
  })
}

test "a bad argument is rejected, and a line that isn't a command closes the connection" {
  with_server(() => {
    greet("a")
    expect send("a", "DECLARE /cart - Escape pay pay") == "ERR bad"
    expect send("a", "DECLARE /cart - Escape pay") == "OK"
    expect closes_with("a", "EAT pears\nDECLARE /cart - -", "ERR unknown")
    expect closes_with("b", "DECLARE /cart - -", "ERR unknown")
    expect closes_with("c", "HELLO {"x".repeat(2_000)}", "ERR long")
  })
}

test "a reply is sent without waiting for the requests that were pipelined after it" {
  with_server(() => {
    greet("a")
    set_disk_fault(:slow(5s))
    (first, reply) = each(
      ("LOAD s 1 / - a", "OK"),
      ("DECLARE / - - a", "OK"),
      ("RESUME s", "OK 0"),
      ("STATES", "OK 0 of 0"),
      ("STATES x", "ERR bad"),
    )
    expect send("a", "{first}\nLOAD t 1 / - a") == reply
    expect send("a", "RESUME t") == "OK\nOK 1"
  })
}

test "the greeting is answered without waiting for the first request" {
  with_server(() => {
    set_disk_fault(:slow(5s))
    expect send("a", "HELLO {ann} shop\nLOAD s 1 / - a") == "OK"
  })
}

test "a shutdown doesn't wait for an idle client" {
  with_server(() => {
    greet("a")
    since = checkpoint()
    send_sigterm()
    expect since.exit_codes() == [0]
    expect checkpoint().at - since.at < 1000
  })
}

// ## Sessions

fn two_events(session: Str) -> Text { "LOAD {session} 1 / - a\nKEY {session} 2 Tab / - b" }

test "a helper that reconnects learns where its session stopped" {
  with_server(() => {
    greet("a")
    expect send("a", "RESUME s\nLOAD s 1 / - body\nKEY s 2 Tab / - a") == "OK 0\nOK\nOK"

    greet("again")
    expect send("again", "RESUME s") == "OK 2"
    expect send("again", "KEY s 2 Tab / - a\nKEY s 3 Tab / - b") == "OK old\nOK"
    expect send("again", "KEY s 5 Tab / - d") == "OK unjoined"
    expect send("again", "KEY s 5 Tab / - x\nKEY s 6 Tab / - y") == "ERR conflict\nOK unjoined"
  })
}

test "after a conflict, the session's real last event is one too, and the next isn't joined" {
  with_server(() => {
    greet("a")
    expect send("a", two_events("s")) == "OK\nOK"
    expect send("a", "KEY s 2 Tab / - c") == "ERR conflict"
    expect send("a", "KEY s 2 Tab / - b") == "ERR conflict"
    expect send("a", "KEY s 3 Tab / - d") == "OK unjoined"
    expect send("a", "MAP / -") == "OK 1 of 1\na | Tab | / - b | 1 time"
  })
}

test "a session belongs to one auditor and one site" {
  with_server(() => {
    greet("a")
    greet("other auditor", bo)
    greet("other site", site_name: "blog")
    expect send("a", "LOAD s 1 / - body") == "OK"
    expect send("other auditor", "KEY s 2 Tab / - a") == "OK unjoined"
    expect send("other site", "KEY s 2 Tab / - a") == "OK unjoined"
  })
}

test "a gap leaves no move on the map, and one site's moves aren't on another's" {
  with_server(() => {
    greet("a")
    _ = send("a", "LOAD s 1 / - a\nKEY s 3 Tab / - c\nKEY s 2 Tab / - b\nKEY s 4 Tab / - d")

    // An event that's rejected leaves a gap too.
    expect send("a", "KEY s 5 Tab / - e|f\nKEY s 6 Tab / - g") == "ERR bad\nOK unjoined"
    expect send("a", "MAP / -") == "OK 1 of 1\nc | Tab | / - d | 1 time"

    greet("b", site_name: "sho")
    expect send("b", "MAP / -") == "OK 0 of 0"
  })
}

test "helpers that send at once add up, and a session that's sent twice counts once" {
  with_server(() => {
    for i in 0..3 { greet("helper-{i}") }
    simulate(only: [], () => {
      _ = tasks.map_index(3, i => send("helper-{i}", two_events("s{i / 2}")))
    })

    greet("reader")
    expect send("reader", "MAP / -") == "OK 1 of 1\na | Tab | / - b | 2 times"
  })
}

// ## Large numbers

test "a move's count has a comma from a thousand on" {
  with_server(() => {
    greet("a")
    expect send("a", "LOAD s 1 / - a") == "OK"
    for i in 0..1_000 { expect send("a", "KEY s {i + 2} Tab / - a") == "OK" }
    expect send("a", "MAP / -") == "OK 1 of 1\na | Tab | / - a | 1,000 times"
  })
}

test "a site with a thousand declarations refuses another, and can still replace one" {
  with_server(() => {
    greet("a")
    for i in 0..1_000 { expect send("a", "DECLARE /{i} - -") == "OK" }
    expect send("a", "DECLARE /more - -") == "ERR full"
    expect send("a", "DECLARE /999 - - a") == "OK"
    expect send("a", "STATES 999") == "OK 1 of 1000\n/999 - | 1 declared | 0 seen | 0 moves"
  })
}

// ## Saving, and failures

test "a write that can't be saved isn't acknowledged" {
  with_server(() => {
    greet("a")
    set_disk_fault(:full)
    expect closes_with("a", "DECLARE /cart - Escape pay", "ERR down")
  })
}

test "an event that's still being saved isn't reported as saved on another connection" {
  with_server(() => {
    greet("first")
    greet("again")
    expect send("first", "LOAD s 1 / - a") == "OK"

    set_disk_fault(:slow(5s))
    expect write_bytes("first", "KEY s 2 Tab / - b\n", 1s).bytes() == ""
    expect send("again", "RESUME s") == "OK 1"
    expect write_bytes("again", "KEY s 2 Tab / - b\n", 1s).bytes() == ""
    expect write_bytes("again", "", 10s).bytes() == "OK old\n"
    expect send("again", "MAP / -") == "OK 1 of 1\na | Tab | / - b | 1 time"
  })
}

test "a session carries on after a power failure" {
  with_server(() => {
    greet("before")
    expect send("before", two_events("s")) == "OK\nOK"

    power_loss()
    start([])
    greet("after")
    expect send("after", "KEY s 3 Tab / - c") == "OK"
    expect send("after", "MAP / -")
      == "OK 2 of 2\na | Tab | / - b | 1 time\nb | Tab | / - c | 1 time"
  })
}

test "steps tell two ways to the body apart, even with a restart after each event" {
  with_server(() => {
    events = """
      LOAD s 1 / cookies accept
      KEY s 2 Enter / - body
      KEY s 3 Tab / - a
      KEY s 4 Tab / - b
      KEY s 5 Tab / - remove
      KEY s 6 Enter / - body
      KEY s 7 Tab / - c
      """
    restarts = each(false, true)
    for i, event in events.lines() {
      greet("helper-{i}")
      expect send("helper-{i}", event) == "OK"
      if restarts {
        power_loss()
        start([])
      }
    }

    greet("reader")
    untried = send("reader", "UNTRIED /")
    expect untried.lines().has("/ - a | Shift+Tab | load / cookies accept then Enter Tab")
    expect untried.lines()
      .has("/ - c | Tab Shift+Tab | load / cookies accept then Enter Tab*3 Enter Tab")
  })
}

test "whatever fails, an acknowledged event is kept, and a resent one counts once" {
  with_server(() => {
    greet("before")
    expect send("before", "LOAD s 1 / - a") == "OK"
    reply = simulate(() => send("before", "KEY s 2 Tab / - b"))

    greet("after")
    retry = send("after", "KEY s 2 Tab / - b")
    expect retry == "OK old" or (retry == "OK" and reply != "OK")
    expect send("after", "MAP / -") == "OK 1 of 1\na | Tab | / - b | 1 time"
  })
}

test "whatever fails, a move from the body is kept together with what it followed" {
  with_server(() => {
    greet("before")
    expect send("before", "LOAD s 1 / - a") == "OK"
    events = "KEY s 2 Enter / - body\nKEY s 3 Tab / - b"
    acknowledged = simulate(() => send("before", events)).lines().count(it => it == "OK")
    wait(30s)  // `send` returns at a pause in the replies, when an event may still be on its way.

    greet("after")
    last = send("after", "RESUME s").trim_prefix("OK ").to_int() else panic("it's a number")
    expect last >= 1 + acknowledged
    expect send("after", events).lines() == [2, 3].map(n => if n <= last { "OK old" } else { "OK" })
    expect send("after", "MAP / -")
      == "OK 2 of 2\na | Enter | / - body | 1 time\nbody | Tab | / - b | 1 time"
    expect send("after", "UNTRIED /")
      .lines()
      .has("/ - b | Tab Shift+Tab | load / - a then Enter Tab")
  })
}

// ## Stops and steps

const stuck_in_dialog = "LOAD m:x, Tab m:x, Shift+Tab m:x, Escape m:x"

// Tab and Shift+Tab stay in an editor, and Escape drops focus to the body.
fn dropped_from_editor() -> Helper {
  var helper = Helper()
  helper.declare("/ - Escape editor pay")
  helper.walk("LOAD body, Shift+Tab body, Escape body")
  helper.walk("Tab editor, Tab editor, Shift+Tab editor, Escape body")
  helper
}

test "keys that were tried at the body after a load haven't been tried after a drop" {
  with_server(() => {
    helper = dropped_from_editor()
    expect helper.ask("FINDINGS /") == [
      "unreached | / - pay | no move gets here yet, but this page has untried moves | load / - body then Tab*2",
    ]
    expect helper.ask("UNTRIED /")
      == ["/ - body | Tab Shift+Tab Escape | load / - body then Tab Escape"]
  })
}

test "a press that stays at the body is no new arrival" {
  with_server(() => {
    var helper = dropped_from_editor()
    helper.walk("Escape body, Tab pay")
    expect helper.ask("FINDINGS /").is_empty()
    expect helper.ask("UNTRIED /") == [
      "/ - body | Shift+Tab | load / - body then Tab Escape",
      "/ - pay | Tab Shift+Tab Escape | load / - body then Tab Escape Tab",
    ]
  })
}

test "a way out of the body after a load isn't a way out of a trap that drops there" {
  with_server(() => {
    var helper = dropped_from_editor()
    helper.walk("Escape body, Tab editor, Escape body, Shift+Tab editor")
    helper.walk("LOAD body, Shift+Tab out")
    expect helper.ask("UNTRIED /").is_empty()
    expect helper.ask("FINDINGS /") == [
      "trap | / - editor | no exit key leads out of body, editor | load / - body then Tab*2",
      "unreachable | / - pay | every exit key was tried on this page, and no move gets here | load / - body then Tab*2",
    ]
  })
}

test "closing a dialog back to the body that opened it is a drop like any other" {
  with_server(() => {
    var helper = Helper()
    helper.walk("LOAD body, Tab cookies:accept, Enter body, Tab a")
    expect helper.ask("FINDINGS /").is_empty()
    expect helper.ask("UNTRIED /") == [
      "/ - a | Tab Shift+Tab | load / - body then Tab Enter Tab",
      "/ - body | Shift+Tab | load / - body",
      "/ - body | Shift+Tab | load / - body then Tab Enter",
      "/ cookies accept | Tab Shift+Tab | load / - body then Tab",
    ]
  })
}

test "a loop isn't listed while it leads to a drop that nobody has explored" {
  with_server(() => {
    var helper = Helper()
    helper.declare("/ m Escape x")
    helper.walk("{stuck_in_dialog}, Enter m:body")
    expect helper.ask("FINDINGS -").is_empty()
    expect helper.ask("UNTRIED -") == ["/ m body | Tab Shift+Tab Escape | load / m x then Enter"]

    helper.walk("Escape m:body, Tab m:x, Enter m:body, Shift+Tab m:x")
    expect helper.ask("FINDINGS -")
      == ["trap | / m x | no exit key leads out of body, x | load / m x then Tab"]
  })
}

test "steps leave out a press that stayed at a control, even if it was needed" {
  with_server(() => {
    var helper = Helper()
    helper.walk("LOAD agree, Space agree, Tab go, Enter m:x, Escape body")
    expect helper.ask("FINDINGS -") == [
      "return | / m x | Escape closes it and goes to body, but it was opened from go | load / - agree then Tab Enter Escape",
    ]
  })
}

// ## Ways out of a trap

test "a link is no way out of a trap, unless its key is declared" {
  with_server(() => {
    var helper = Helper()
    helper.declare("/ cookies Escape privacy")
    helper.walk("LOAD cookies:privacy, Tab cookies:privacy")
    helper.walk("Shift+Tab cookies:privacy, Escape cookies:privacy")
    trap = "trap | / cookies privacy | no exit key leads out of privacy | load / cookies privacy then Tab"
    expect helper.ask("FINDINGS -") == [trap]

    helper.walk("Enter /privacy::body")
    expect helper.ask("FINDINGS -") == [trap]
    expect helper.ask("UNTRIED /privacy")
      == ["/privacy - body | Tab Shift+Tab | load / cookies privacy then Enter"]

    helper.declare("/ cookies Escape,Enter privacy")
    expect helper.ask("FINDINGS -").is_empty()
  })
}

const note_trap = "trap | / - note | no exit key leads out of note | load / - help then Tab*2"

// Both help and note open the dialog faq, which has only ever returned to its opener.
fn trapped_beside_dialog() -> Helper {
  var helper = Helper()
  helper.declare("/ - - help note")
  helper.walk("LOAD help, Shift+Tab out, LOAD help, Enter faq:close, Escape help")
  helper.walk("Tab note, Tab note, Shift+Tab note, F1 faq:close, Escape note")
  helper
}

test "a shared dialog is no way out of a trap, until someone leaves it for somewhere else" {
  with_server(() => {
    var helper = trapped_beside_dialog()
    expect helper.ask("FINDINGS /") == [note_trap]

    helper.walk("F1 faq:close, Escape help")
    expect helper.ask("FINDINGS /") is [only] and only.starts_with("return |")
  })
}

test "switching windows in a shared dialog breaks the run, so closing it then leaves it" {
  with_server(() => {
    var helper = trapped_beside_dialog()
    expect helper.ask("FINDINGS -") == [note_trap]

    helper.walk("F1 faq:close, Alt+Tab out")
    helper.press_in_browser("Alt+Tab faq:close")
    expect helper.ask("FINDINGS -") == [note_trap]

    helper.walk("Escape note")
    expect helper.ask("FINDINGS -").is_empty()
  })
}

test "a nested dialog is a way out of a trap once it has closed both" {
  with_server(() => {
    var helper = Helper()
    helper.declare("/ edit Escape cancel")
    helper.walk("LOAD open, Enter edit:cancel, Tab edit:cancel, Shift+Tab edit:cancel")
    helper.walk("Escape edit:cancel, Enter edit/sure:yes, Escape edit:cancel")
    expect helper.ask("FINDINGS /")
      == ["trap | / edit cancel | no exit key leads out of cancel | load / - open then Enter Tab"]

    helper.walk("Enter edit/sure:yes, Enter open")
    expect helper.ask("FINDINGS /").is_empty()
  })
}

// ## Missed controls

test "a control isn't unreachable while the keyboard reaches an undeclared state on its page" {
  with_server(() => {
    var helper = Helper()
    helper.declare("/ - - a z")
    helper.walk("LOAD a, Tab out, LOAD a, Shift+Tab out")
    helper.walk("LOAD a, Enter m:x, Tab m:x, Shift+Tab m:x")
    expect helper.ask("FINDINGS /") == [
      "loop | / m x | nobody has got out of x, but its exit keys aren't declared | load / - a then Enter Tab",
      "unreached | / - z | no move gets here yet, but this page has an undeclared state | load / - a then Tab",
    ]

    helper.declare("/ m - x")
    expect helper.ask("FINDINGS /") == [
      "trap | / m x | no exit key leads out of x | load / - a then Enter Tab",
      "unreachable | / - z | every exit key was tried on this page, and no move gets here | load / - a then Tab",
    ]
  })
}

test "a radio button is unreachable until the arrow key of its group is declared" {
  with_server(() => {
    var helper = Helper()
    helper.declare("/ - - r1 r2")
    helper.walk("LOAD r1, Tab out, LOAD r1, Shift+Tab out")
    expect helper.ask("FINDINGS -") is [only] and only.starts_with("unreachable | / - r2 |")
    expect helper.ask("UNTRIED -").is_empty()

    helper.declare("/ - Down r1 r2")
    expect helper.ask("FINDINGS -") is [open] and open.starts_with("unreached | / - r2 |")
    expect helper.ask("UNTRIED -") == ["/ - r1 | Down | load / - r1"]

    helper.walk("FOCUS r1, Down r2")
    expect helper.ask("FINDINGS -").is_empty()
  })
}

const unreachable_pay = "unreachable | / - pay | every exit key was tried on this page, and no move gets here | load / - a then Tab"

fn misses_pay() -> Helper {
  var helper = Helper()
  helper.declare("/ - - a pay")
  helper.walk("LOAD a, Tab out, LOAD a, Shift+Tab out")
  helper
}

test "coming back to a clicked control doesn't reach it, unless that's by Tab or Shift+Tab" {
  with_server(() => {
    var helper = misses_pay()
    helper.walk("FOCUS pay, Alt+Tab out")
    helper.press_in_browser("Alt+Tab pay")
    helper.press_after_gap("4 pay")
    expect helper.ask("FINDINGS -") == [unreachable_pay]

    helper.walk("Tab out")
    helper.press_in_browser(each("Shift+Tab pay", "Tab pay"))
    expect helper.ask("FINDINGS -").is_empty()
  })
}

test "a press after a gap reaches any control but the one where focus last was" {
  with_server(() => {
    var helper = misses_pay()
    if each(false, true) { helper.walk("FOCUS pay, FOCUS a") }
    helper.press_after_gap("Down pay")
    expect helper.ask("FINDINGS -").is_empty()
  })
}

// ## Retests

// Audits the site "v1", and returns a helper for "v2".
fn after_audit(declaration: Str?, events: Str) -> Helper {
  var first = Helper.on("v1", each(false, true))
  if declaration is some(arguments) { first.declare(arguments) }
  first.walk(events)
  Helper.on("v2", first.restarts)
}

fn Helper.retest(self) -> List<Text> { @ask("RETEST v1 -") }

const cart_controls = "/ - Escape help coupon note bold pay"
const cart_walk = "LOAD body, Tab help, Enter faq:close, Escape body, Tab help, Tab note, Tab bold, Escape bold, Shift+Tab note, Shift+Tab bold, Tab note"

const cart_trap = "trap | / - note | no exit key leads out of bold, note | load / - body then Tab*4"
const cart_return = "return | / faq close | Escape closes it and goes to body, but it was opened from help | load / - body then Tab Enter Escape"
const note_jump = "jump | / - note | Shift+Tab goes against reading order, to bold | load / - body then Tab*2 Shift+Tab"

const bold_jump =
  "jump | / - bold | Tab goes against reading order, to note | load / - body then Tab*4"

const missed_coupon = "unreached | / - coupon | no move gets here yet, but this page has untried moves | load / - body then Tab*2"
const missed_pay = "unreached | / - pay | no move gets here yet, but this page has untried moves | load / - body then Tab*4"

fn after_cart_audit() -> Helper { after_audit(cart_controls, "{cart_walk}, Escape note") }

test "a retest needs another site, with a state that's declared or has been seen" {
  with_server(() => {
    greet("earlier", bo, "v1")
    greet("here", ann, "v2")
    expect send("earlier", "FOCUS s 1 - - -") == "OK"
    expect send("here", "RETEST v1 -") == "ERR bad"

    expect send("earlier", each("DECLARE / - -", "FOCUS s 2 / - a")) == "OK"
    expect send("here", "RETEST v1 -") == "OK 0 of 0"
    expect send("earlier", "RETEST v1 -") == "ERR bad"
  })
}

test "a retest changes neither site, while helpers add to both" {
  with_server(() => {
    for site_name in ["v1", "v2"] { greet(site_name, ann, site_name) }
    for i in 0..3 { greet("reader-{i}", bo, "v2") }
    expect send("v1", "LOAD s 1 / - a\nKEY s 2 Tab / - a") == "OK\nOK"
    expect send("v2", "LOAD s 1 / - a") == "OK"

    line = "loop | / - a | nobody has got out of a, but 1 move is untried | load / - a then Tab"
    simulate(only: [], () => {
      _ = tasks.map_index(5, i => match i {
        3 => expect send("v1", "LOAD s 3 / - b") == "OK"
        4 => expect send("v2", "KEY s 2 Tab - - -") == "OK"
        else => {
          reply = send("reader-{i}", "RETEST v1 -")
          expect ["retry", "fixed"].any(verdict => reply == "OK 1 of 1\n{verdict} | {line}")
        }
      })
    })

    expect send("v2", "RETEST v1 -") == "OK 1 of 1\nfixed | {line}"
    expect send("v1", "STATES\nFINDINGS -\nRESUME s")
      == "OK 1 of 1\n/ - | undeclared | 2 seen | 1 move\nOK 1 of 1\n{line}\nOK 3"
    expect send("v2", "STATES\nFINDINGS -\nRESUME s")
      == "OK 1 of 1\n/ - | undeclared | 1 seen | 1 move\nOK 0 of 0\nOK 2"
  })
}

test "every earlier finding is to be retried on a site that nobody has been to" {
  with_server(() => {
    helper = after_cart_audit()
    lines = [cart_trap, cart_return, note_jump, bold_jump, missed_coupon, missed_pay]
    expect helper.retest() == lines.map(line => "retry | {line}")

    connection = helper.connection()
    expect send(connection, "RETEST v1 / 5") == "OK 1 of 6\nretry | {missed_pay}"
    expect send(connection, "RETEST v1 /other") == "OK 0 of 0"
    expect send(connection, "RETEST v2 -\nRETEST typo -") == "ERR bad\nERR bad"
    expect helper.ask("STATES").is_empty()
  })
}

test "a finding that's seen again is still there, or unsure until it's confirmed" {
  with_server(() => {
    var helper = after_cart_audit()
    helper.declare(cart_controls)
    helper.walk(cart_walk)
    still = [cart_return, note_jump, bold_jump].map(line => "still | {line}")
    unsure = [missed_coupon, missed_pay].map(line => "unsure | {line}")
    open_loop = "unsure | loop | / - note | nobody has got out of bold, note, but 1 move is untried | load / - body then Tab*4"
    expect helper.retest() == still + [open_loop] + unsure

    helper.walk("Escape note")
    expect helper.retest() == ["still | {cart_trap}"] + still + unsure
  })
}

test "each finding of a mended site is fixed once someone has been back to it" {
  with_server(() => {
    var helper = after_cart_audit()
    helper.declare("/ - Escape help note bold pay")
    helper.walk("LOAD body, Tab help, Enter faq:close, Escape help, Tab note, Tab bold, Tab pay")
    gone = "gone | {missed_coupon}"
    mended = [cart_return, bold_jump, missed_pay].map(line => "fixed | {line}")
    expect helper.retest() == ["retry | {cart_trap}", "retry | {note_jump}", gone] + mended

    helper.walk("Tab out")
    expect helper.retest() == ["retry | {note_jump}", gone, "fixed | {cart_trap}"] + mended

    helper.walk("FOCUS note, Shift+Tab help")
    all = [cart_trap, cart_return, note_jump, bold_jump, missed_pay]
    expect helper.retest() == [gone] + all.map(line => "fixed | {line}")
  })
}

test "a return is fixed once each wrong closing has gone back to its opener, in an unbroken run" {
  with_server(() => {
    walk = "LOAD open, Enter m:x, Escape body, LOAD open, Enter m:x, Tab m:save, Enter body"
    var helper = after_audit(none, walk)
    helper.walk("LOAD open, Enter m:x, Escape open")
    retry = "retry | return | / m save | Enter closes it and goes to body, but it was opened from open | load / - open then Enter Tab Enter"
    expect helper.retest() == [retry]

    helper.walk("Enter m:x")
    helper.press_after_gap("Tab m:save")
    helper.walk("Enter open")
    expect helper.retest() == [retry]

    helper.walk("Enter m:x, Tab m:save, Enter open")
    expect helper.retest() == [
      "fixed | return | / m x | Escape closes it and goes to body, but it was opened from open | load / - open then Enter Escape",
    ]

    helper.walk("Enter m:x, Escape top")
    expect helper.retest() == [
      "still | return | / m x | Escape closes it and goes to top, but it was opened from open | load / - open then Enter Escape",
    ]
  })
}

test "a missed control is fixed by steps from a load, and not by a click or a press after a gap" {
  with_server(() => {
    walk = "LOAD a, Tab out, LOAD a, Shift+Tab out"
    var helper = after_audit("/ - - a z", walk)
    helper.declare("/ - - a z")
    helper.walk("{walk}, FOCUS z")
    line = "unreachable | / - z | every exit key was tried on this page, and no move gets here | load / - a then Tab"
    expect helper.retest() == ["still | {line}"]

    helper.press_after_gap("Tab z")
    expect helper.retest() == ["retry | {line}"]

    helper.walk("LOAD a, Down z")
    expect helper.retest() == ["fixed | {line}"]
  })
}

test "a jump or a detour isn't fixed until its control is declared" {
  with_server(() => {
    controls = "/ - - a b c d e f g"
    var helper = after_audit(controls, "LOAD a, Tab c, Tab d, Tab e, Tab f, Tab g, Tab b")
    helper.walk("LOAD a, Tab b, Tab c, Tab d, Tab f, Tab e, Tab g, Tab out")
    jump = "jump | / - g | Tab goes against reading order, to b | load / - a then Tab*6"
    detour = "detour | / - a | b is read next, but the shortest known way is 6 presses | load / - a then Tab*6"
    expect helper.retest() == ["retry | {jump}", "retry | {detour}"]

    helper.declare(controls)
    expect helper.retest() == [
      "new | jump | / - f | Tab goes against reading order, to e | load / - a then Tab*5",
      "fixed | {jump}",
      "fixed | {detour}",
    ]
  })
}

test "a jump from a declared body is fixed from any stop there" {
  with_server(() => {
    controls = "/ - - a b body c"
    var helper = after_audit(controls, "LOAD b, Enter body, Tab a")
    helper.declare(controls)
    helper.walk("LOAD body, Tab c")
    expect helper.retest() == [
      "fixed | jump | / - body | Tab goes against reading order, to a | load / - b then Enter Tab",
      "fixed | unreached | / - c | no move gets here yet, but this page has untried moves | load / - b then Enter Tab",
    ]
  })
}

const dialog_trap = "trap | / m x | no exit key leads out of x, y | load / m x then Tab*2"

fn after_dialog_audit() -> Helper {
  walk = "LOAD m:x, Escape m:x, Tab m:y, Escape m:y, Tab m:x, Shift+Tab m:y, Shift+Tab m:x"
  after_audit("/ m Escape x y", walk)
}

test "a trap isn't fixed by a link, or by a way to another control in its state" {
  with_server(() => {
    var helper = after_dialog_audit()
    helper.walk("LOAD m:x, Tab m:y, Enter /privacy::body, LOAD m:x, Tab m:y, Tab m:z")
    expect helper.retest() == ["retry | {dialog_trap}"]

    helper.walk("Escape body")
    expect helper.retest() == ["fixed | {dialog_trap}"]
  })
}

test "a trap isn't fixed by a way into another dialog, until that leads back to the page" {
  with_server(() => {
    walk = "LOAD o, Enter s1:x"
    var helper = after_audit("/ s1 Escape x", "{walk}, Tab s1:x, Shift+Tab s1:x, Escape s1:x")
    helper.declare("/ s1 Escape x")
    helper.walk("{walk}, Enter s2:y")
    trap = "trap | / s1 x | no exit key leads out of x | load / - o then Enter Tab"
    expect helper.retest() == ["retry | {trap}"]

    helper.walk("Escape o, Tab out")
    expect helper.retest() == ["fixed | {trap}"]
  })
}

test "a trap in a nested dialog is fixed by a way to the one below it, and not to one beside it" {
  with_server(() => {
    var helper = after_audit("/ m/n - x", "LOAD m/n:x, Tab m/n:x, Shift+Tab m/n:x")
    helper.walk("LOAD m/n:x, Enter m/k:z")
    trap = "trap | / m/n x | no exit key leads out of x | load / m/n x then Tab"
    expect helper.retest() == ["retry | {trap}"]

    helper.walk("Escape m:y")
    expect helper.retest() == ["fixed | {trap}"]
  })
}

test "a trap needs a way out from each control that isn't removed" {
  with_server(() => {
    var helper = after_dialog_audit()
    helper.declare("/ m -")
    expect helper.retest() == ["gone | {dialog_trap}"]

    helper.declare("/ m Escape x y")
    helper.walk("LOAD m:x, Escape body")
    expect helper.retest() == ["retry | {dialog_trap}"]

    helper.declare("/ m Escape x")
    expect helper.retest() == ["fixed | {dialog_trap}"]
  })
}

test "a trap at a control that the earlier site doesn't declare isn't gone" {
  with_server(() => {
    helper = after_audit("/ - - a", "LOAD a, Tab w, Tab w, Shift+Tab w")
    helper.declare("/ - - a")
    trap = "trap | / - w | no exit key leads out of w | load / - a then Tab*2"
    expect helper.retest() == ["retry | {trap}"]

    greet("earlier", ann, "v1")
    expect send("earlier", "DECLARE / - - a w") == "OK"
    expect helper.retest() == ["gone | {trap}"]
  })
}

// ## The browser's presses

test "giving up on a trap leaves it there, and only an exit key gets out to the browser" {
  with_server(() => {
    var helper = after_audit("/ m Escape x", stuck_in_dialog)
    helper.declare("/ m Escape x")
    helper.walk("{stuck_in_dialog}, F5 body, FOCUS m:x, Ctrl+l out, FOCUS m:x, Alt+Tab out")
    trap = "trap | / m x | no exit key leads out of x | load / m x then Tab"
    expect helper.retest() == ["still | {trap}"]
    expect helper.ask("MAP / m").size == 3

    helper.declare("/ m Escape,F6 x")
    helper.walk("FOCUS m:x, F6 out")
    expect helper.retest() == ["fixed | {trap}"]
  })
}

test "reloading isn't a wrong return, unless its key is the dialog's exit key" {
  with_server(() => {
    var helper = Helper()
    key = each("F5", "Ctrl+F5", "Ctrl+r", "Meta+r")
    helper.walk("LOAD o, Enter m:x, {key} body")
    expect helper.ask("FINDINGS -").is_empty()

    helper.declare("/ m {key} x")
    expect helper.ask("FINDINGS -").is_empty()

    helper.walk("LOAD o, Enter m:x, {key} body")
    expect helper.ask("FINDINGS -") == [
      "return | / m x | {key} closes it and goes to body, but it was opened from o | load / - o then Enter {key}",
    ]
  })
}

// ## Typed characters

test "a password isn't on the map, on the disk or in the log, and its events use their numbers" {
  with_server(() => {
    since = checkpoint()
    var helper = Helper()
    helper.walk("LOAD body, Tab user, a user, Shift+N user")
    helper.walk("Tab pass, 7 pass, é pass, %7C pass, 𝄞 pass")
    expect send(helper.connection(), "RESUME s") == "OK 9"
    expect helper.ask("STATES") == ["/ - | undeclared | 3 seen | 2 moves"]
    expect helper.ask("MAP / -")
      == ["body | Tab | / - user | 1 time", "user | Tab | / - pass | 1 time"]

    send_sigterm()
    start([])
    greet("after")
    expect send("after", "RESUME s") == "OK 9"
    expect send("after", "KEY s 8 %7C / - pass\nKEY s 9 𝄞 / - pass") == "OK old\nOK old"
    expect send("after", "KEY s 10 Tab / - go") == "OK"
    expect send("after", "MAP / -")
      == "OK 3 of 3\nbody | Tab | / - user | 1 time\npass | Tab | / - go | 1 time\nuser | Tab | / - pass | 1 time"

    expect count_files_containing("user") > 0
    expect count_writes_containing("𝄞") == 0 and not since.was_logged("𝄞")
  })
}

test "a key that no name may hold is refused, and leaves a gap" {
  with_server(() => {
    var helper = Helper()
    helper.walk("LOAD open, Enter m:name")
    expect send(helper.connection(), "KEY s 3 | / m name") == "ERR bad"
    helper.press_after_gap("Escape body")
    expect helper.ask("FINDINGS -").is_empty()
  })
}

test "a dialog that was typed in still has its return judged" {
  with_server(() => {
    var helper = Helper()
    helper.walk("LOAD open, Enter m:name, J m:name, o m:name, Escape body")
    expect helper.ask("FINDINGS -") == [
      "return | / m name | Escape closes it and goes to body, but it was opened from open | load / - open then Enter Escape",
    ]
  })
}

test "keys that aren't characters are still on the map" {
  with_server(() => {
    var helper = Helper()
    helper.walk("LOAD f, Space f, %20 f, Ctrl+a f, Shift+Up f, F1 f, + f, Shift++ f, % f")
    expect helper.ask("MAP / -")
      == ["%20", "Ctrl+a", "F1", "Shift+Up", "Space"].map(key => "f | {key} | / - f | 1 time")
  })
}

test "a character is only tried as an exit key once it has been declared" {
  with_server(() => {
    var helper = Helper()
    helper.walk("LOAD m:x, q m:x")
    helper.declare("/ m q x")
    helper.walk("Tab m:x, Shift+Tab m:x, w m:x")
    expect helper.ask("UNTRIED -") == ["/ m x | q | load / m x"]
    expect helper.ask("FINDINGS -")
      == ["loop | / m x | nobody has got out of x, but 1 move is untried | load / m x then Tab"]

    helper.walk("q m:x")
    expect helper.ask("FINDINGS -")
      == ["trap | / m x | no exit key leads out of x | load / m x then Tab"]
    expect helper.ask("MAP / m")
      == ["Tab", "Shift+Tab", "q"].map(key => "x | {key} | / m x | 1 time")
  })
}

test "typing at the body doesn't change how focus came there" {
  with_server(() => {
    var helper = Helper()
    helper.walk("LOAD a, Enter body, x body, Tab b")
    expect helper.ask("UNTRIED -") == [
      "/ - a | Tab Shift+Tab | load / - a",
      "/ - b | Tab Shift+Tab | load / - a then Enter Tab",
      "/ - body | Shift+Tab | load / - a then Enter",
    ]
  })
}

test "a typed character gets the reply that any key would" {
  with_server(() => {
    greet("a")
    key = each("𝄞", "F1")
    for (number, place, reply) in [
      (1, "/ - a", "OK unjoined"),
      (2, "/ - a", "OK"),
      (2, "/ - a", "OK old"),
      (1, "/ - b", "OK old"),
      (4, "/ - a", "OK unjoined"),
      (5, "/ - b", "OK"),
      (5, "/ - c", "ERR conflict"),
      (6, "/ - b", "OK unjoined"),
      (7, "- - -", "OK"),
      (8, "- - -", "OK unjoined"),
      (9, "/ - a", "OK unjoined"),
      (10, "/ - a|b", "ERR bad"),
    ] {
      expect send("a", "KEY s {number} {key} {place}") == reply
    }

    expect send("a", "RESUME s") == "OK 9"
    expect count_writes_containing("𝄞") == 0
  })
}

test "a typed character that moves focus is a move that doesn't say which it was" {
  with_server(() => {
    var helper = Helper()
    helper.walk("LOAD a, 𝄞 m:body, 𝄞 m:body, Tab m:x, 𝄞 body, Tab a, é m:body")
    expect helper.ask("MAP / -")
      == ["a | (typed,hidden) | / m body | 2 times", "body | Tab | / - a | 1 time"]
    expect helper.ask("FINDINGS -")[0]
      == "return | / m x | (typed,hidden) closes it and goes to body, but it was opened from a | load / - a then (typed,hidden) Tab (typed,hidden)"
    expect count_writes_containing("𝄞") == 0
  })
}

test "whatever fails, a typed character isn't written or logged, and the next key is joined" {
  with_server(() => {
    since = checkpoint()
    greet("before")
    expect send("before", "LOAD s 1 / - a") == "OK"
    events = "KEY s 2 𝄞 / - a\nKEY s 3 𝄞 / - b"
    _ = simulate(() => send("before", events))
    wait(30s)

    greet("after")
    _ = send("after", events)
    expect send("after", "KEY s 4 Tab / - c") == "OK"
    expect send("after", "MAP / -")
      == "OK 2 of 2\na | (typed,hidden) | / - b | 1 time\nb | Tab | / - c | 1 time"
    expect count_writes_containing("𝄞") == 0 and not since.was_logged("𝄞")
  })
}

test "a character that's sent while it's being declared is either typed or an exit key" {
  with_server(() => {
    greet("helper")
    greet("auditor", bo)
    expect send("helper", "DECLARE / - 𝄞 a\nLOAD s 1 / - a") == "OK\nOK"
    expect send("auditor", "DECLARE / - - a") == "OK"
    simulate(only: [], () => {
      _ = tasks.map([("helper", "KEY s 2 𝄞 / - a"), ("auditor", "DECLARE / - 𝄞 a")], it => {
        expect send(it.0, it.1) == "OK"
      })
    })

    // Sending it again doesn't bring it back, and the next one is an exit key.
    times = if send("auditor", "MAP / -") == "OK 0 of 0" { "1 time" } else { "2 times" }
    expect send("helper", "KEY s 2 𝄞 / - a\nKEY s 3 𝄞 / - a") == "OK old\nOK"
    expect send("auditor", "MAP / -") == "OK 1 of 1\na | 𝄞 | / - a | {times}"
  })
}

fn declare_as_bo(connection: Str, arguments: Str) {
  greet(connection, bo)
  expect send(connection, "DECLARE {arguments}") == "OK"
}

test "a character is only on the map if it's in its own auditor's declaration and the latest" {
  with_server(() => {
    var helper = Helper()
    declare_as_bo("first", "/ - a,c,1 pass")
    helper.walk("LOAD pass, c pass, a pass, 1 pass")
    expect helper.ask("MAP / -").is_empty()

    helper.declare("/ - c pass")
    declare_as_bo("second", "/ - a,c,1 pass")
    send_sigterm()
    start([])
    greet("restarted")
    expect send("restarted", "KEY s 5 c / - pass\nKEY s 6 a / - pass") == "OK\nOK"
    map = "OK 1 of 1\npass | c | / - pass | 1 time"
    expect send("restarted", "MAP / -") == map

    declare_as_bo("third", "/ - - pass")
    expect send("restarted", "KEY s 7 c / - pass\nMAP / -") == "OK\n{map}"
  })
}

data Setting { is_ann: Bool, is_shop: Bool, is_dialog: Bool }

type Turn = declares(Setting, exit_keys: (Bool, Bool)) | types(Setting, is_first: Bool, moves: Bool)

const secrets: List<Text> = ["𝄞", "𝄢"]

// Two auditors declare and type in any order, in two states of two sites.
test "a character is only ever written if its own auditor and the latest declaration have it" (
  turns: [Turn],
) {
  with_server(() => {
    var own = Map<Setting, List<Text>>(), latest = Map<(Bool, Bool), List<Text>>()
    for i, turn in turns.first_items(12) {
      (:declares(setting, _) | :types(setting, _, _)) = turn
      greet(
        "c{i}",
        if setting.is_ann { ann } else { bo },
        if setting.is_shop { "shop" } else { "blog" },
      )
      state = if setting.is_dialog { "/ m" } else { "/ -" }
      match turn {
        :declares(_, (has_first, has_second)) => {
          keys = secrets.filter(it => if it == secrets[0] { has_first } else { has_second })
          expect send("c{i}", "DECLARE {state} {(keys + ["Escape"]).join(",")}") == "OK"
          own[setting] = keys
          latest[(setting.is_shop, setting.is_dialog)] = keys
        }
        :types(_, is_first, moves) => {
          key = secrets[if is_first { 0 } else { 1 }]
          writes = count_writes_containing(key)
          to = if moves { "- - -" } else { "{state} c{i}" }
          expect send("c{i}", "LOAD s{i} 1 {state} c{i}\nKEY s{i} 2 {key} {to}") == "OK\nOK"

          is_named = (own.get(setting) else []).has(key)
            and (latest.get((setting.is_shop, setting.is_dialog)) else []).has(key)
          moves_made = send("c{i}", "MAP {state}").lines().filter(it => it.starts_with("c{i} |"))
          expect moves_made.size == if is_named { 1 } else { 0 }
          expect is_named or count_writes_containing(key) == writes
        }
      }
    }
  })
}

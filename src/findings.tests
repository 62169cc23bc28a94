import ./audits { Audit }

// Tab and Shift+Tab go around bold and text, and Escape has only been tried on bold.
fn stuck_in_editor() -> Audit {
  var audit = Audit()
  audit.load("body Tab title Tab text Tab bold Tab text Shift+Tab bold Escape bold Shift+Tab text")
  audit
}

test "a loop becomes a trap when the last exit key is tried, in any session" {
  var audit = stuck_in_editor()
  audit.declare("/ - Escape title text")
  expect audit.ask("FINDINGS /") == [
    "loop | / - text | nobody has got out of bold, text, but 1 move is untried | load / - body then Tab*4",
  ]

  audit.click("text Escape text")
  expect audit.ask("FINDINGS /")
    == ["trap | / - text | no exit key leads out of bold, text | load / - body then Tab*4"]
  expect audit.ask("FINDINGS /cart").is_empty()
}

test "a trap is withdrawn when another exit key is declared, or any key leads out on the page" {
  var audit = stuck_in_editor()
  audit.click("text Escape text")
  audit.declare("/ - Escape,F6")
  expect audit.ask("FINDINGS -") is [only] and only.starts_with("loop")

  audit.declare("/ - Escape")
  expect audit.ask("FINDINGS -") is [again] and again.starts_with("trap")
  audit.click("bold Ctrl+M out")
  expect audit.ask("FINDINGS -") is [still] and still.starts_with("trap")

  audit.click("bold Ctrl+M save")
  expect audit.ask("FINDINGS -").is_empty()
}

test "a loop isn't a trap while its exit keys aren't declared" {
  expect stuck_in_editor().ask("FINDINGS -") == [
    "loop | / - text | nobody has got out of bold, text, but its exit keys aren't declared | load / - body then Tab*4",
  ]
}

test "a loop isn't a trap until Tab has been tried, whatever is declared" {
  var audit = Audit()
  audit.declare("/ - Escape")
  audit.load("a Escape a")
  expect audit.ask("FINDINGS -")
    == ["loop | / - a | nobody has got out of a, but 2 moves are untried | load / - a"]
}

test "a trap can span page states, and each has its own exit keys" {
  var audit = Audit()
  audit.declare("/ - -")
  audit.declare("/ tip Escape")
  audit.load("a Tab tip:ok Tab a Shift+Tab tip:ok Shift+Tab a")
  expect audit.ask("FINDINGS -") is [only] and only.starts_with("loop")

  audit.click("tip:ok Escape a")
  expect audit.ask("FINDINGS -")
    == ["trap | / - a | no exit key leads out of a, (/ tip ok) | load / - a then Tab*2"]
}

// Tab and Shift+Tab stay on note, and lead from help to the browser.
fn stuck_on_note() -> Audit {
  var audit = Audit()
  audit.declare("/ - -")
  audit.load("note Tab note Shift+Tab note")
  audit.load("help Tab out")
  audit
}

test "a dialog doesn't hide a trap if it has only been left by a link or a return, or not at all" {
  var audit = stuck_on_note()
  audit.load("help Enter faq:x Escape help")
  audit.load(
    each(
      "note F1 faq:x",
      "note F1 faq:x Tab /more::top",
      "note F1 faq:x Enter faq/tip:y Escape faq:x Escape note",
      "note F1 faq:x Enter faq/tip:y Escape note",
      "note F1 a/b:x Escape note",
      "body F1 faq:x Escape body F1 faq:x",
    )
  )
  audit.load("note F1 faq:x")
  expect audit.found("trap")
    == ["trap | / - note | no exit key leads out of note | load / - note then Tab"]
}

test "a dialog is a way out if it has been left in any other way, or opens by an exit key" {
  var audit = stuck_on_note()
  audit.load("help Enter faq:x Escape help")
  audit.load("note F1 faq:x Escape note")
  match each(0..5) {
    0 => audit.load("note F1 faq:x Tab out")
    1 => audit.load("note F1 faq:x Enter other:y")
    2 => audit.load("note F1 faq:x Enter faq/tip:y Escape help")
    3 => audit.click("faq:x Escape help")  // It isn't known what opened it.
    else => audit.declare("/ - F1")
  }

  expect audit.found("trap").is_empty()
}

test "closing two dialogs gets out of the outer one, even if their opener also opens the inner" {
  var audit = Audit()
  audit.declare("/ edit -")
  audit.load("open F2 edit/sure:yes Enter open")
  audit.load("edit:a Tab edit:a Shift+Tab edit:a Enter edit/sure:yes Escape edit:a")
  expect audit.found("trap").size == 1

  audit.load(
    each("open Enter edit:a", "open Enter intro:next Enter edit:a")
      + " Enter edit/sure:yes Enter open"
  )
  expect audit.found("trap").is_empty()
}

test "a control from which only a link has been followed isn't a loop" {
  var audit = Audit()
  audit.load("a Enter /p::x Enter a")
  expect audit.ask("FINDINGS -").is_empty()
}

test "a large loop names only its first controls" {
  var audit = Audit()
  audit.load("a Tab b Tab c Tab d Tab e Tab f Tab g Tab h Tab i Tab j Tab k Tab l Tab a")
  expect audit.ask("FINDINGS -") is [only] and only.contains("h, i, j and 2 more, but")
}

test "a dialog that doesn't return to its opener is reported once, with the shortest way through" {
  var audit = Audit()
  audit.load("body Tab ask Enter help:a Tab help:b Tab help:a Tab help:b Escape body")
  audit.load("body Tab ask Enter help:a Tab help:b Space body")
  audit.load("body Tab ask Enter help:a Escape ask")
  expect audit.found("return") == [
    "return | / help b | Escape closes it and goes to body, but it was opened from ask | load / - body then Tab Enter Tab Escape",
  ]
}

test "each of a dialog's openers, and each nested dialog, has its own way back" {
  var audit = Audit()
  audit.load(
    "a Enter edit:ok Escape a Tab b Enter edit:ok Enter edit/sure:no Escape edit:ok Escape b"
  )
  audit.load("a Enter edit:ok Enter edit/sure:no Enter a")
  expect audit.found("return").is_empty()

  audit.load("a Enter edit:ok Enter edit/sure:no Escape edit:name")
  audit.load("a Enter edit:ok Space editor:next Escape b")  // One dialog replaces another.
  expect audit.found("return") == [
    "return | / editor next | Escape closes it and goes to b, but it was opened from a | load / - a then Enter Space Escape",
    "return | / edit/sure no | Escape closes it and goes to name, but it was opened from ok | load / - a then Enter*2 Escape",
  ]
}

test "a dialog needn't return if its opener is unknown, it leaves the page, or it's tabbed out of" {
  var audit = Audit()
  audit.load(
    each("help:a Escape body", "ask Enter help:a Enter /faq::top", "ask Enter help:a Tab next")
  )
  expect audit.found("return").is_empty()
}

// Tab passes the coupon by. Only Shift+Tab on pay is untried.
fn skips_coupon() -> Audit {
  var audit = Audit()
  audit.declare("/ - - name coupon pay")
  audit.load("name Tab pay Tab out")
  audit.load("name Shift+Tab out")
  audit
}

test "a control is unreachable only when there's nothing left to try" {
  var audit = skips_coupon()
  expect audit.ask("FINDINGS /") == [
    "unreached | / - coupon | no move gets here yet, but this page has untried moves | load / - name then Tab",
  ]

  audit.click("pay Shift+Tab name")
  audit.click("coupon Escape coupon Tab pay")  // It takes a mouse to get here.
  expect audit.ask("FINDINGS /") == [
    "unreachable | / - coupon | every exit key was tried on this page, and no move gets here | load / - name then Tab",
  ]

  audit.click("pay Enter help:close")
  expect audit.found("unreachable").is_empty()
}

test "an undeclared state is no doubt if it takes a click to get there, or it's on another page" {
  var audit = skips_coupon()
  audit.click("pay Shift+Tab name")
  audit.click("help:close Escape pay")
  audit.click("pay Enter /done::top")
  expect audit.found("unreachable").size == 1
}

test "a control that any key reaches isn't missed, even if the press came after a gap" {
  var audit = skips_coupon()
  if each(true, false) { audit.land("coupon") } else { audit.click("pay ArrowUp coupon") }
  expect audit.ask("FINDINGS /").is_empty()
}

test "a page state that wasn't entered from a page load has no missed controls" {
  var audit = Audit()
  audit.declare("/ - - name pay")
  audit.land("pay Tab pay Shift+Tab pay")
  expect audit.ask("FINDINGS /")
    == ["trap | / - pay | no exit key leads out of pay | focus / - pay then Tab"]
}

test "Tab going back in reading order is a jump, and so is Shift+Tab going on" {
  var audit = Audit()
  audit.declare("/ - - a b c")
  audit.load("body Tab a Tab c Tab b Shift+Tab c ArrowUp a Shift+Tab body")
  expect audit.found("jump") == [
    "jump | / - b | Shift+Tab goes against reading order, to c | load / - body then Tab*3 Shift+Tab",
    "jump | / - c | Tab goes against reading order, to b | load / - body then Tab*3",
  ]
  expect audit.ask("FINDINGS /cart").is_empty()
}

test "a dialog may wrap around, but a page may not" {
  var audit = Audit()
  audit.declare("/ help - a b c")
  audit.load("help:a Tab help:b Tab help:c Tab help:a Shift+Tab help:c")
  expect audit.found("jump").is_empty()

  audit.declare("/ - - a b c")
  audit.load("a Tab b Tab c Tab a")
  audit.load("help:b Tab help:a")
  expect audit.found("jump").size == 2
}

test "more than five presses to the next control is a detour, until a shorter way is seen" {
  var audit = Audit()
  audit.declare("/ - - menu item")
  audit.load("body Tab menu Tab v Tab w Tab x Tab y Tab z Tab item")
  expect audit.found("detour") == [
    "detour | / - menu | item is read next, but the shortest known way is 6 presses | load / - body then Tab*7",
  ]

  audit.click("y End item")
  expect audit.found("detour").is_empty()
}

test "a long way round isn't a detour while Tab is untried" {
  var audit = Audit()
  audit.declare("/ - - menu item")
  audit.load("menu Home v Tab w Tab x Tab y Tab z Tab item")
  expect audit.found("detour").is_empty()
}

test "a way through the body that nobody took doesn't hide a detour" {
  var audit = Audit()
  audit.declare("/ - - a b")
  audit.load("body Tab b Tab a Tab x1 Tab x2 Tab x3 Tab x4 Tab x5 Tab b Tab a Enter body")
  expect audit.found("detour") == [
    "detour | / - a | b is read next, but the shortest known way is 6 presses | load / - body then Tab*8",
  ]
}

test "a dialog that's opened from the body is opened after the same arrival" {
  var audit = Audit()
  audit.load("body")
  audit.click("a Enter body F1 help:x Escape b")
  expect audit.steps_of("return") == ["focus / - a then Enter F1 Escape"]

  audit.click("body F1 help:x")
  expect audit.steps_of("return") == ["focus / - body then F1 Escape"]
  audit.load("body Tab a")
  expect audit.steps_of("return") == ["load / - body then Tab Enter F1 Escape"]
  audit.load("body F1 help:x")
  expect audit.steps_of("return") == ["load / - body then F1 Escape"]
}

test "a wrong return has the shortest steps of all its visits, whatever the controls are named" {
  var audit = Audit()
  audit.load("size Enter guide:title Escape body")
  audit.load("size ArrowUp guide:row Tab guide:title Escape body")
  audit.load("size Enter guide:title Tab guide:row Tab guide:buy Enter body")
  expect audit.found("return") == [
    "return | / guide title | Escape closes it and goes to body, but it was opened from size | load / - size then Enter Escape",
  ]
}

test "a visit that steps can't follow doesn't displace one that they can" {
  var audit = Audit()
  audit.load("a Enter m:x Escape b")
  audit.load("a Enter m:x Enter m:body F1 m/help:ok Escape m:body Tab m:close Enter b")
  expect audit.steps_of("return") == ["load / - a then Enter Escape"]
}

test "steps through a dialog leave its body after the same arrival" {
  var audit = Audit()
  audit.load("a Enter m:body Tab m:x Enter m:body Escape b")
  expect audit.steps_of("return") == ["load / - a then Enter Tab Enter Escape"]
}

test "a finding has steps even if only a dialog's return to the body leads to it" {
  var audit = Audit()
  audit.load("body F1 help:body Escape body F2 m:x Escape b")
  audit.load("a Enter n:body F1 n/help:x Escape n:body Escape b")
  expect audit.steps_of("return")
    == ["load / - a then Enter F1 Escape*2", "load / - body then F1 Escape F2 Escape"]
}

test "a dialog's return to the body that opened it is no wrong return, and reaches nothing new" {
  var audit = Audit()
  audit.declare("/ - - a z")
  audit.load("a F1 help:x Escape a")
  audit.click("body F1 help:x Escape body Tab z")
  expect audit.found("return").is_empty()
  expect audit.found("unreached") is [only] and only.starts_with("unreached | / - z |")
}

test "the Tabs around a loop, or past a missed control, suit how they came to the body" {
  var audit = Audit()
  audit.declare("/ - - logo a")
  audit.load("body End a Tab body Tab z Tab a")
  expect audit.steps_of("loop") == ["load / - body then End Tab*3"]
  expect audit.steps_of("unreached") == ["load / - body"]

  audit.load("a")
  expect audit.steps_of("loop") == ["load / - a then Tab*3"]
}

test "a loop with two drops to one body names it once, and its steps go through both" {
  var audit = Audit()
  audit.load("a Tab body Tab b Tab body Tab a")
  expect audit.found("loop") == [
    "loop | / - a | nobody has got out of a, b, body, but 4 moves are untried | load / - a then Tab*4",
  ]
}

test "a missed control doesn't wait for a stop that only a click leads to" {
  var audit = Audit()
  audit.declare("/ - - a z")
  audit.load("a Tab body Tab a Shift+Tab a Tab body Shift+Tab a")
  audit.click(each("body", "z Escape body"))
  expect audit.found("unreachable").size == 1

  audit.land("body")
  expect audit.found("unreachable").is_empty()
}

test "a control is missed in a state that the map enters from a load, even if no steps do" {
  var audit = Audit()
  audit.declare("/ m - first x last")
  audit.load("body")
  audit.click("body F1 m:x Tab m:close")
  expect audit.steps_of("unreached") == ["focus / m x then Tab", "focus / m x then Tab"]
}

test "a jump or a detour from a declared body comes there the right way" {
  var audit = Audit()
  audit.declare("/ - - a body b")
  audit.load("body End a Enter body Tab a")
  audit.load("body End a Enter body Home v Tab w Tab x Tab y Tab z Tab b")
  expect audit.steps_of("jump") == ["load / - body then End Enter Tab"]
  expect audit.steps_of("detour") == ["load / - body then End Enter Home Tab*5"]
}

test "a loop that someone has typed their way out of isn't a trap" {
  var audit = Audit()
  audit.declare("/ - - code next")
  audit.load("code Tab code Shift+Tab code 1 code")
  expect audit.ask("FINDINGS /") == [
    "trap | / - code | no exit key leads out of code | load / - code then Tab",
    "unreachable | / - next | every exit key was tried on this page, and no move gets here | load / - code then Tab",
  ]

  audit.load("code 1 code 2 next")
  expect audit.ask("FINDINGS /").is_empty()
}

test "a code that submits itself is a link, and so no way out of a trap" {
  var audit = Audit()
  audit.declare("/ m - p")
  audit.load("m:p Tab m:p Shift+Tab m:p 1 m:p 2 /home::body")
  expect audit.found("trap") == ["trap | / m p | no exit key leads out of p | load / m p then Tab"]
}

test "a typed character that follows a link is a side trip, and a declared one isn't" {
  var audit = Audit()
  audit.declare("/ - - a")
  audit.load("a Tab a Shift+Tab a g /p::b")
  expect audit.ask("FINDINGS /")
    == ["trap | / - a | no exit key leads out of a | load / - a then Tab"]

  audit.declare("/ - g a")
  expect audit.ask("FINDINGS /") is [only] and only.starts_with("loop |")

  audit.load("a g /p::b")
  expect audit.ask("FINDINGS /").is_empty()
}

test "a typed character is a press like any other in measuring a detour" {
  var audit = Audit()
  audit.declare("/ - - menu item")
  audit.load("menu Tab menu v v Tab w Tab x Tab y Tab z Tab item")
  expect audit.steps_of("detour") == ["load / - menu then (typed,hidden) Tab*5"]

  audit.load("menu Down v")
  expect audit.steps_of("detour") == ["load / - menu then Down Tab*5"]

  audit.load("menu i item")
  expect audit.found("detour").is_empty()
}

test "a wrong return shows a closing by a key that it can name, if there is one" {
  var audit = Audit()
  audit.load("a Enter m:x q b")
  expect audit.steps_of("return") == ["load / - a then Enter (typed,hidden)"]

  audit.load("a Enter m:x Tab m:close Enter b")
  expect audit.steps_of("return") == ["load / - a then Enter Tab Enter"]
}

type Interruption =
  | loses_event
  | clicks_browser
  | conflicts
  | repeats
  | presses(key: u8, leaves: Bool)

test "a clicked control stays unreachable, whatever interrupts the keys that stay on it" (
  interruptions: [Interruption],
) {
  var audit = skips_coupon()
  audit.click("pay Shift+Tab name")
  audit.send("FOCUS s 1 / - coupon")

  keys = ["Alt+Tab", "F5", "F6", "Escape", "Down", "Space", "4"]
  var last = 1, lost = 0
  for interruption in interruptions {
    next = last + lost + 1
    match interruption {
      :loses_event => lost += 1
      :conflicts => audit.send("KEY s {last} Tab / - name")
      :repeats => audit.send("FOCUS s 1 / - coupon")
      :clicks_browser => audit.send("FOCUS s {next} - - -")
      :presses(key, leaves) => {
        place = if leaves { "- - -" } else { "/ - coupon" }
        audit.send("KEY s {next} {keys[key % keys.size]} {place}")
      }
    }

    if interruption is :clicks_browser | :presses(_, _) {
      last = next
      lost = 0
    }

    expect audit.found("unreachable") is [only] and only.starts_with("unreachable | / - coupon |")
  }
}

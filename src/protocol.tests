test "a declaration has its exit keys, and its controls in order" {
  expect parse("DECLARE /cart help Escape,F6 close more") == :declare(
    PageState { page: "/cart", dialog: "help" },
    Declaration { exit_keys: ["Escape", "F6"], controls: ["close", "more"] },
  )
  expect parse("DECLARE /cart - -") is :declare(_, declaration) and declaration.exit_keys.is_empty()
}

test "an event ends at a control, or in the browser" {
  pay = Place { state: PageState { page: "/cart", dialog: "-" }, control: "pay" }
  expect parse("LOAD s 1 /cart - pay")
    == :record("s", Event { number: 1, action: :load, place: pay })
  expect parse("KEY s 2 Tab - - -")
    == :record("s", Event { number: 2, action: :press("Tab"), place: site.browser })
}

test "a malformed argument is rejected" {
  line = each(
    "KEY s 0 Tab /cart - pay",
    "KEY s -1 Tab /cart - pay",
    "KEY s 9223372036854775808 Tab /cart - pay",
    "KEY s 1 Tab - - pay",
    "LOAD s 1 - - -",
    "STATES -1",
    "RETEST v|1 -",
    "RETEST v1 - x",
    "DECLARE - - Escape pay",
    "DECLARE /cart - Escape, pay",
    "DECLARE /cart - Escape pay pay",
    "DECLARE /cart - Escape a|b",
    "DECLARE /cart - Escape \u{1b}[2J",
    "DECLARE /cart - Escape {"x".repeat(257)}",
    "DECLARE /cart - Escape,Escape pay",
    "DECLARE /cart - {List.filled_by(17, i => "F{i}").join(",")} pay",
    "DECLARE /cart - - {List.filled_by(1_001, i => "c{i}").join(" ")}",
  )
  expect parse(line) fails :bad
}

test "a line that isn't a command is unknown" {
  expect parse(
    each("", "DECLARE /cart", "RETEST v1", "RETEST v1 - 0 0", "GET / HTTP/1.1")
  ) fails :unknown
}

test "no line makes the parser panic" (line: List<u8>) {
  _ = parse(line) catch _ {}
}

test "a declaration has its exit keys, and its controls in order" {
  expect parse("DECLARE /cart help Escape,F6 close more") == :declare(
    PageState { page: "/cart", dialog: "help" },
    Declaration { exit_keys: ["Escape", "F6"], controls: ["close", "more"] },
  )
  expect parse("DECLARE /cart - -") is :declare(_, declaration) and declaration.exit_keys.is_empty()
}

test "a malformed argument is rejected" {
  line = each(
    "DECLARE - - Escape pay",
    "DECLARE /cart - Escape, pay",
    "DECLARE /cart - Escape pay pay",
    "DECLARE /cart - Escape a|b",
    "DECLARE /cart - Escape \u{1b}[2J",
    "DECLARE /cart - Escape {"x".repeat(257)}",
    "DECLARE /cart - {"F1,".repeat(16)}F2 pay",
    "DECLARE /cart - - {List.filled_by(1_001, i => "c{i}").join(" ")}",
  )
  expect parse(line) fails :bad
}

test "a line that isn't a command is unknown" {
  expect parse(each("", "DECLARE /cart", "GET / HTTP/1.1")) fails :unknown
}

test "no line makes the parser panic" (line: List<u8>) {
  _ = parse(line) catch _ {}
}

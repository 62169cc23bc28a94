test "a code point or a percent-encoded byte is a character, alone or after Shift+" {
  name = each("a", "N", "7", "+", "%", ",", "é", "語", "𝄞", "%7C", "%7c", "%00", "%21", "%fF")
  expect is_character(KeyName(each("", "Shift+") + name))
}

test "no other key is a character" {
  name = each(
    "Space",
    "%20",
    "Tab",
    "Up",
    "F1",
    "Ctrl+a",
    "Alt+Shift+a",
    "Shift+Ctrl+a",
    "Shift+Shift+a",
    "shift+a",
    "Shift",
    "e\u{301}",
    "%7",
    "%7G",
    "%G7",
    "%+7",
    "%é",
    "a7C",
    "%C3%A9",
  )
  expect not is_character(KeyName(each("", "Shift+") + name))
  expect not is_character("Shift+")
}

test "case and spare spaces are ignored" {
  expect parse("  JOIN  Ann\tgully2 ") == :join("ann", "gully2")
}

test "a name is short and plain" {
  expect parse("join abcdefghijkl gully") == :join("abcdefghijkl", "gully")
  name = each("abcdefghijklm", "a:b", "zoë", "a\u{1b}b")
  expect parse("join {name} gully") fails NotACommand { .. }
  expect parse("join ann {name}") fails NotACommand { .. }
}

test "no line makes the parser panic" (line: List<u8>) {
  _ = parse(line) catch _ { :quit }
}

test "case and spare spaces are ignored" {
  expect parse("  JOIN  Ann\tgully2 ") == :join("ann", "gully2")
}

test "a name is short and plain" {
  expect parse("join abcdefghijkl gully") == :join("abcdefghijkl", "gully")
  expect parse("join a 1") == :join("a", "1")
  name = each("abcdefghijklm", "a:b", "zoë", "a\u{1b}b")
  expect parse("join {name} gully") fails NotACommand { .. }
  expect parse("join ann {name}") fails NotACommand { .. }
  expect parse("bird {name}") fails NotACommand { .. }
  expect parse("chart {name}") fails NotACommand { .. }
}

test parse {
  "sand"      => :at_mound(:play(:sand))
  "leaves"    => :at_mound(:play(:leaves))
  "dig"       => :at_mound(:play(:dig))
  "pass"      => :at_mound(:play(:pass))
  "Bird Bo"   => :at_mound(:stand_in("bo"))
  "chart"     => :chart(none)
  "CHART Ann" => :chart("ann")
  "leave"     => :leave
  "leave now" => :leave_now
  "quit"      => :quit
}

test "players count layers from 1" {
  expect parse("water 1") == :at_mound(:play(:water(0)))
  expect parse("water {each("", "0", "-9223372036854775808", "one", "1 2")}") fails NotACommand {
    ..,
  }
}

test "a signal is one of seven words, with nothing after it" {
  expect parse("Rising") == :at_mound(:signal(:rising))
  expect parse(each("silent", "thirtythree", "cold 31.2")) fails NotACommand { .. }
}

test "no line makes the parser panic" (line: List<u8>) {
  _ = parse(line) catch _ { :quit }
}

test "case and spacing don't matter" {
  expect parse("  JOIN  Quarry\tAnn ") == :join("quarry", "ann")
}

test "a name that could garble another player's screen is refused" {
  name = each("a:b", "a\u{1b}[2J", "zoë", "abcdefghijklmnopq")
  expect parse("join quarry {name}") fails :bad_name
  expect parse("join {name} ann") fails :bad_name
}

test "any line is either a command or refused" (line: List<u8>) {
  _ = parse(line) catch _ { return }
}

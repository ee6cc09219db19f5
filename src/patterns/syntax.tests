test "different spellings give the same pattern" {
  expect parse(each(`\x41`, `\u0041`, `\u{41}`, "[A]", "[A-A]")) == parse("A")
  expect parse(each(`a{1,}`, "a+?")) == parse("a+")
  expect parse(`\ud83d\ude00`) == parse("😀")
  expect parse(`[^\D]`) == parse("[0-9]")
  expect parse(`\p{ASCII}`) == parse(`[\0-\x7f]`)
  expect parse("(?<name>a)") == parse("(?:a)")
  expect parse(`\cJ`) == parse(`\n`)
}

test "each escape stands for its own characters" {
  expect parse(`[\b]\t\n\v\f\r`) == parse(`\x08\x09\x0a\x0b\x0c\x0d`)
  expect parse(`\W\S\P{ASCII}`) == parse(`[^0-9A-Z_a-z][^\s][^\0-\x7f]`)
  expect parse(`\ud83d\u0041`) == parse(`\u{d83d}A`)
}

test "groups can be nested 199 deep, and no deeper" {
  expect parse("(".repeat(199) + ")".repeat(199)) succeeds
  expect parse("(".repeat(200) + ")".repeat(200)) fails BadPattern { .. }
}

test "punctuation that has only one meaning is taken literally" {
  expect parse(`{a}]`) == parse(`\{a\}\]`)
  expect parse(`[\d-x]`) == parse(`[x0-9-]`)
}

test "a malformed pattern is refused" {
  expect parse(
    each("(a", "a)", "[a", "*", "a++", `a{2,1}`, "[z-a]", "\\", `\xg0`, `\u{110000}`)
  ) fails BadPattern { .. }
}

test "a pattern that can't be matched as its author meant is refused" {
  expect parse(each(`(a)\1`, `\k<a>`, "(?i)a", `\Aa\z`, `\p{Nonsense}`)) fails BadPattern { .. }
  expect parse("(".repeat(500) + ")".repeat(500)) fails BadPattern { .. }
}

test "no text makes the parser panic" (picks: List<u8>) {
  pieces = `()[]{}|^$\.*+?-,<>=!:01adupxcé`.char_list()
  var source = ""
  for pick in picks { source.push_char(pieces[Int(pick) % pieces.size]) }
  _ = parse(source) catch _ { return }
}

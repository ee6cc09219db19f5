test "different spellings give the same pattern" {
  expect parse(each(`\x41`, `\u0041`, `\u{41}`, "[A]", "[A-A]")) == parse("A")
  expect parse(each(`a{1,}`, "a+?")) == parse("a+")
  expect parse(`\ud83d\ude00`) == parse("😀")
  expect parse(`[^\D]`) == parse("[0-9]")
  expect parse(`\p{ASCII}`) == parse(`[\0-\x7f]`)
  expect parse("(?<name>a)") == parse("(?:a)")
  expect parse(`\cJ`) == parse(`\n`)
}

test "punctuation that has only one meaning is taken literally" {
  expect parse(`{a}]`) == parse(`\{a\}\]`)
  expect parse(`[\d-x]`) == parse(`[x0-9-]`)
}

test "a malformed pattern is refused" {
  expect parse(
    each("(a", "a)", "[a", "*", "a++", `a{2,1}`, "[z-a]", "\\", `\xg0`, `\u{110000}`)
  ) fails BadPattern { .. }
}

test "so is one that can't be matched as its author meant" {
  expect parse(each(`(a)\1`, `\k<a>`, "(?i)a", `\Aa\z`, `\p{Nonsense}`)) fails BadPattern { .. }
  expect parse("(".repeat(500) + ")".repeat(500)) fails BadPattern { .. }
}

test "no text makes the parser panic" (picks: List<u8>) {
  pieces = `()[]{}|^$\.*+?-,<>=!:01adupxcé`.char_list()
  var source = ""
  for pick in picks { source.push_char(pieces[Int(pick) % pieces.size]) }
  _ = parse(source) catch _ { return }
}

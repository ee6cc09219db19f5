// Parses the regular expressions of JavaScript, which are the ones that JSON Schema uses. It
// follows the Unicode mode, but also accepts the stray braces and escaped punctuation of the older
// one.
import scan { Scanner }
import unicode
import ./char_set { CharSet, last_code }

pub type Pattern =
  | one_of(CharSet)
  | sequence(List<Pattern>)
  | choice(List<Pattern>)
  | repeat(Pattern, Times)
  | start
  | end
  | word_boundary
  | look(LookId, Direction, Pattern)
  | unless(Pattern)

pub data Times { least: Int, most: Int = Int.max_value() }
pub type Direction = ahead | behind

// Where a lookahead or lookbehind is in its pattern's source.
pub type LookId = Int

pub data BadPattern { reason: Text }

const max_group_depth = 200

pub fn parse(source: Str) -> Pattern {
  var input = scan.new(source)
  pattern = choice(edit input) catch TooDeep(_) {
    fail BadPattern { reason: "its groups are nested {max_group_depth} deep" }
  }

  if not input.is_at_end() { fail BadPattern { reason: "a ) has no (" } }
  pattern
}

fn choice(edit input: Scanner) -> Pattern {
  max_depth max_group_depth

  var options = List<Pattern>(), terms = List<Pattern>()
  while input.peek() is some(next) and next != ')' {
    if input.eat("|") {
      options.push(:sequence(replace(edit terms, [])))
    } else {
      terms.push(term(edit input))
    }
  }

  if options.is_empty() { :sequence(terms) } else { :choice(options + [:sequence(terms)]) }
}

fn term(edit input: Scanner) -> Pattern {
  if quantifier(edit input) is not none { fail BadPattern { reason: "there's nothing to repeat" } }

  repeated = atom(edit input)
  times = quantifier(edit input) else return repeated
  if times.least > times.most {
    fail BadPattern { reason: "a count's limits are out of order" }
  }

  _ = input.eat("?")  // Laziness changes which match is found, but not whether there is one.
  :repeat(repeated, times)
}

const digits = ascii_set("0123456789")

fn quantifier(edit input: Scanner) -> Times? {
  if input.eat("*") { return Times { least: 0 } }
  if input.eat("+") { return Times { least: 1 } }
  if input.eat("?") { return Times { least: 0, most: 1 } }

  var ahead = copy input
  if not ahead.eat("\{") { return none }
  least = try count(edit ahead)
  most = if ahead.eat(",") { count(edit ahead) else Int.max_value() } else { least }
  if not ahead.eat("}") { return none }
  input = ahead
  Times { least, most }
}

// No text is as long as the largest Int, so any larger count has the same effect.
fn count(edit input: Scanner) -> Int? {
  written = input.eat_while(digits)
  if written.is_empty() { none } else { written.to_int() else Int.max_value() }
}

const line_ends = CharSet.of([(0x0a, 0x0a), (0x0d, 0x0d), (0x2028, 0x2029)])

fn atom(edit input: Scanner) -> Pattern {
  if input.eat("^") { return :start }
  if input.eat("$") { return :end }
  if input.eat(`\b`) { return :word_boundary }
  if input.eat(`\B`) { return :unless(:word_boundary) }
  if input.eat(".") { return :one_of(line_ends.complement()) }
  if input.eat("[") { return :one_of(bracketed_class(edit input)) }
  if input.eat("(") { return group(edit input) }
  :one_of(CharSet.of(class_item(edit input).ranges()))
}

fn group(edit input: Scanner) -> Pattern {
  id = input.offset()
  if input.eat("?=") { return :look(id, :ahead, group_body(edit input)) }
  if input.eat("?!") { return :unless(:look(id, :ahead, group_body(edit input))) }
  if input.eat("?<=") { return :look(id, :behind, group_body(edit input)) }
  if input.eat("?<!") { return :unless(:look(id, :behind, group_body(edit input))) }

  if input.eat("?<") {
    _ = input.eat_until('>')
    expect_text(edit input, ">")
  } else if input.eat("?") and not input.eat(":") {
    fail BadPattern { reason: "this kind of (? group isn't supported" }
  }

  group_body(edit input)
}

fn group_body(edit input: Scanner) -> Pattern {
  body = choice(edit input)
  expect_text(edit input, ")")
  body
}

fn expect_text(edit input: Scanner, text: Str) {
  if not input.eat(text) { fail BadPattern { reason: "a {text} is missing" } }
}

type ClassItem = code(Int) | class(CharSet)

fn ClassItem.ranges(self) -> List<(Int, Int)> {
  match self {
    :code(code) => [(code, code)]
    :class(set) => set.ranges
  }
}

fn bracketed_class(edit input: Scanner) -> CharSet {
  is_negated = input.eat("^")
  var ranges = List<(Int, Int)>()
  while not input.eat("]") { ranges.append(class_range(edit input)) }
  if is_negated { CharSet.of(ranges).complement() } else { CharSet.of(ranges) }
}

const dash: ClassItem = :code(0x2d)

fn class_range(edit input: Scanner) -> List<(Int, Int)> {
  first = class_item(edit input)
  if not input.eat("-") { return first.ranges() }
  if input.peek() == ']' { return first.ranges() + dash.ranges() }

  last = class_item(edit input)
  (:code(low), :code(high)) =
    (first, last) else return first.ranges() + dash.ranges() + last.ranges()
  if low > high {
    fail BadPattern { reason: "a range of characters is out of order" }
  }

  [(low, high)]
}

const digit_chars = CharSet.of([(0x30, 0x39)])
pub const word_chars = CharSet.of([(0x30, 0x39), (0x41, 0x5a), (0x5f, 0x5f), (0x61, 0x7a)])

const space_chars = CharSet.of([
  (0x09, 0x0d),
  (0x20, 0x20),
  (0xa0, 0xa0),
  (0x1680, 0x1680),
  (0x2000, 0x200a),
  (0x2028, 0x2029),
  (0x202f, 0x202f),
  (0x205f, 0x205f),
  (0x3000, 0x3000),
  (0xfeff, 0xfeff),
])

fn class_item(edit input: Scanner) -> ClassItem {
  if not input.eat("\\") { return :code(Int(next_char(edit input))) }

  escaped = next_char(edit input)
  match escaped {
    'd' => :class(digit_chars)
    'D' => :class(digit_chars.complement())
    'w' => :class(word_chars)
    'W' => :class(word_chars.complement())
    's' => :class(space_chars)
    'S' => :class(space_chars.complement())
    'p' => :class(property(edit input))
    'P' => :class(property(edit input).complement())
    else => :code(escaped_code(edit input, escaped))
  }
}

fn next_char(edit input: Scanner) -> Char {
  input.next() else fail BadPattern { reason: "it ends too soon" }
}

fn property(edit input: Scanner) -> CharSet {
  expect_text(edit input, "\{")
  name = input.eat_until('}')
  expect_text(edit input, "}")
  ends = unicode.property_ranges(name)
    else fail BadPattern { reason: "{name} isn't a Unicode property" }
  CharSet.of(ends.chunks(2).map(pair => (pair[0], pair[1])))
}

fn escaped_code(edit input: Scanner, escaped: Char) -> Int {
  match escaped {
    '0' if input.peek() is not some('0'..='9') => 0x00
    'b' => 0x08
    't' => 0x09
    'n' => 0x0a
    'v' => 0x0b
    'f' => 0x0c
    'r' => 0x0d
    'c' if input.peek() is some('a'..='z' | 'A'..='Z') => Int(next_char(edit input)) % 32
    'x' => hex_code(edit input, 2)
    'u' => unicode_escape(edit input)
    '1'..='9' | 'k' => fail BadPattern { reason: "backreferences aren't supported" }

    // Other dialects give these a meaning, as with \A and \z, so taking one literally would
    // mislead.
    '0' | 'a'..='z' | 'A'..='Z' => fail BadPattern {
      reason: "\\{escaped} isn't a JavaScript escape",
    }
    else => Int(escaped)
  }
}

fn unicode_escape(edit input: Scanner) -> Int {
  if input.eat("\{") {
    code = input.eat_until('}').parse_digits(16)
    expect_text(edit input, "}")
    if code is some(valid) and valid <= last_code { return Int(valid) }
    fail BadPattern { reason: "expected a code point in hex" }
  }

  high = hex_code(edit input, 4)
  var ahead = copy input
  if not (0xd800 <= high <= 0xdbff and ahead.eat(`\u`) and ahead.peek() != '{') { return high }
  low = hex_code(edit ahead, 4)
  if not 0xdc00 <= low <= 0xdfff { return high }
  input = ahead
  0x10000 + (high - 0xd800) * 0x400 + (low - 0xdc00)
}

fn hex_code(edit input: Scanner, digit_count: Int) -> Int {
  var code = 0
  for _ in 0..digit_count {
    digit = next_char(edit input).to_digit(16)
      else fail BadPattern { reason: "expected a hex digit" }
    code = code * 16 + digit
  }

  code
}

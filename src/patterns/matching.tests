fn finds(source: Str, text: Str) -> Bool { is_found(syntax.parse(source), text) }

test "a pattern matches anywhere, unless it's anchored" {
  expect finds("b+", "abbc") and finds("", "") and not finds("^b+", "abbc")
  expect finds("^(cat|dog)s?$", "dogs") and not finds("^a$", "a\n")
}

test "a pattern may have counts, classes and characters outside ASCII" {
  expect finds(`^\d{3}(-\d{2}){1,2}$`, each("123-45", "123-45-67"))
  expect not finds(`^\d{3}(-\d{2}){1,2}$`, each("123", "123-45-67-89", "١٢٣-45"))
  expect finds(`^\p{Lu}.$`, "É😀")
}

test "a pattern's assertions test what's around them" {
  password = `^(?=.*\d)(?!.*admin).{4,}$`
  expect finds(password, "abc1") and not finds(password, each("abcd", "admin1", "a1"))
  expect finds(`(?<=ab+)c`, "abbc") and not finds(`(?<!ab+)c`, "abbc")
  expect finds(`\bcat\b`, "a cat.") and not finds(`\bcat\B`, "a cat.")
}

test "patterns that would stall a backtracking search are matched quickly" {
  expect not finds(each("^(a+)+b", "(a*)*b", "^(a|aa)+b", `^(\w+\s?)*!`), "a".repeat(20_000))
  expect finds(`^(a?){1000000000000}$`, "aaa")
}

type Few = Int where 0 <= it <= 3

test "the quick repeat agrees with the general one" (
  is_a: List<Bool>,
  is_start: List<Bool>,
  least: Few,
  extra: Few,
) {
  chars = is_a.map(bit => if bit { Char('a') } else { Char('b') })
  starts = List.filled_by(chars.size + 1, at => Int(at)).filter(at => is_start.get(at) == true)
  var search = Search { chars, direction: each(:ahead, :behind) }
  set = CharSet.of([(0x61, 0x61)])
  times = Times { least, most: if extra == 3 { Int.max_value() } else { least + extra } }
  expect search.runs(set, times, starts) == search.repeat(:one_of(set), times, starts)
}

test "a rule for passwords can be tried on a long text" {
  password = `(?=.*[a-z])(?=.*\d).{8,}`
  expect finds(password, "a1".repeat(50_000)) and not finds(password, "a".repeat(100_000))
}

// At this size, a test runs out of steps if the time grows with the square of the text.
test "each kind of assertion takes one pass, wherever it is" {
  (opening, is_negated) = each(("(?=", false), ("(?!", true), ("(?<=", false), ("(?<!", true))
  body = each("a*b", "ba*", "(a|c)*b", "b(a|c)*", "(?=a*b)", "(?<=ba*)")
  assertion = "{opening}{body})"
  expect finds(each("{assertion}a", "^({assertion}a)*$"), "a".repeat(50_000)) == is_negated
}

type Letter = a | b
type Word = List<Letter> where it.size <= 6

test "an assertion holds where its pattern would match the text beside it" (
  left: Word,
  right: Word,
) {
  before = left.map(letter => letter.name).join("")
  after = right.map(letter => letter.name).join("")
  body = each(`ab`, `a+b`, `ba{2,3}`, `(ab|b)+a`, `(a?b){2}`, `a{0,2}b*`)
  (start, end) = each(("", ""), ("^", "$"))
  expect finds("^{before}(?={body}{end})", before + after) == finds("^{body}{end}", after)
  expect finds("(?<={start}{body}){after}$", before + after) == finds("{start}{body}$", before)
}

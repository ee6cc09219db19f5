import untested { BadStarter, Starter }
import ./helpers { advice_on, brief, starters, survey_of }

const quantity = `{"type": "integer", "minimum": 1, "maximum": 99}`

test "each limit is reached and broken, and then there's nothing more to suggest" {
  advice = advice_on(quantity, ["50"], ["50"])
  expect advice.suggestions.map(made => (made.text[..], made.is_valid))
    == [("null", false), ("1", true), ("0", false), ("99", true), ("100", false)]
  expect advice.unfilled.is_empty()

  samples = ["50", "null", "1", "0", "99", "100"]
  expect advice_on(quantity, samples, ["50"]).suggestions.is_empty()
}

test "a suggestion names its starter and the place that was changed" {
  first = `{"price": 1.50, "id": 9007199254740993, "qty": 2}`
  survey = survey_of(`{"required": ["qty"], "properties": {"qty": {"maximum": 9}}}`, [first])
  advice = survey.suggest([Starter { name: "first", document: first.bytes }])
  expect advice.suggestions.all(made => made.starter == "first" and made.changed == ["/qty"])
  expect advice.suggestions.map(made => made.text) == [
    `{"price": 1.50, "id": 9007199254740993}`,
    `{"price": 1.50, "id": 9007199254740993, "qty": 9}`,
    `{"price": 1.50, "id": 9007199254740993, "qty": 10}`,
  ]
}

test "the first starter that will do is used" {
  expect advice_on(quantity, ["50"], ["0", "60", "7"]).suggestions.all(made => made.starter == "60")
}

test "a valid starter that isn't in the survey may be suggested unchanged" {
  advice = advice_on(quantity, ["50", "0", "100", "null"], ["7", "1.0", " 99\n", "1"])
  expect advice.suggestions.map(made => (made.text[..], made.starter[..], made.changed.size))
    == [("1.0", "1.0", 0), (" 99\n", " 99\n", 0)]
  expect advice.unfilled.is_empty()
}

test "a starter is dropped if later ones earn all that it does" {
  advice = advice_on(quantity, ["0", "100", "null"], ["50", "1", "99"])
  expect advice.suggestions.map(made => brief(made.needed_for))
    == [["#/minimum reached"], ["#/maximum reached"]]
}

test "an invalid starter is passed over, though it would earn a goal" {
  advice = advice_on(quantity, ["50"], ["0"])
  expect advice.suggestions.is_empty() and advice.unfilled.size == 5
  expect advice_on(quantity, ["50"], []) == advice
}

test "an unreadable starter fails the request, by name" {
  survey = survey_of(quantity, ["50"])
  before = survey.report()
  expect survey.suggest(starters(["50", `{`])) fails BadStarter { name: `{`, .. }
  expect survey.suggest([Starter { name: "latin", document: ['"', 255, '"'] }]) fails BadStarter {
    name: "latin",
    ..,
  }

  expect survey.report() == before
}

test "an unreadable starter fails the request even if there's nothing left to fill" {
  expect survey_of("true", ["1"]).suggest(starters(["1", ""])) fails BadStarter { name: "", .. }
}

test "the answer prints readably" {
  survey = survey_of(`{"minItems": 1, "not": {"type": "null"}}`, ["[1, 2]", "[]"])
  expect "{survey.suggest([Starter { name: "short", document: "[\n  1\n]\n".bytes }])}" == """
    Suggested 1 document, leaving 1 goal unfilled.
    From short, unchanged: valid
      [
        1
      ]
      for #/minItems: limit reached (1)
    Unfilled:
      #/not: broken alone
    """
}

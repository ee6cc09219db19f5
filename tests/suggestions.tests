import untested { BadStarter, Starter }
import ./helpers { advice_on, brief, starters, survey_of }

const quantity = `{"type": "integer", "minimum": 1, "maximum": 99}`

test "a valid starter that isn't in the survey may be suggested unchanged" {
  advice = advice_on(quantity, ["50", "0", "100", "null"], ["7", "1.0", " 99\n", "1"])
  expect advice.suggestions.map(made => (made.text[..], made.starter[..], made.changed.size))
    == [("1.0", "1.0", 0), (" 99\n", " 99\n", 0)]
  expect advice.unfilled.is_empty()
}

test "a starter is dropped if later ones earn all that it does" {
  advice = advice_on(quantity, ["0", "100", "null"], ["50", "1", "99"])
  expect advice.suggestions.map(made => brief(made.needed_for))
    == [["#/minimum reached"], ["#/maximum reached"]]
}

test "an invalid starter is passed over, though it would earn a goal" {
  advice = advice_on(quantity, ["50"], ["0"])
  expect advice.suggestions.is_empty() and advice.unfilled.size == 5
  expect advice_on(quantity, ["50"], []) == advice
}

test "an unreadable starter fails the request, by name" {
  survey = survey_of(quantity, ["50"])
  before = survey.report()
  expect survey.suggest(starters(["50", `{`])) fails BadStarter { name: `{`, .. }
  expect survey.suggest([Starter { name: "latin", document: ['"', 255, '"'] }]) fails BadStarter {
    name: "latin",
    ..,
  }

  expect survey.report() == before
}

test "it does so even if there's nothing left to fill" {
  expect survey_of("true", ["1"]).suggest(starters(["1", ""])) fails BadStarter { name: "", .. }
}

test "the answer prints readably" {
  survey = survey_of(`{"minItems": 1, "not": {"type": "null"}}`, ["[1, 2]", "[]"])
  expect "{survey.suggest([Starter { name: "short", document: "[\n  1\n]\n".bytes }])}" == """
    Suggested 1 document, leaving 1 goal unfilled.
    From short, unchanged: valid
      [
        1
      ]
      for #/minItems: limit reached (1)
    Unfilled:
      #/not: broken alone
    """
}

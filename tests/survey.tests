import untested { BadDocument, Schema }
import ./helpers { brief, survey_of }

const percent = `{"type": "integer", "minimum": 0, "maximum": 100}`

test "the report has what's left out, and what's worth keeping" {
  report = survey_of(percent, ["50", "0", "7", "101", "-0.5"]).report()
  expect (report.valid_count, report.invalid_count) == (3, 2)
  expect brief(report.covered) == ["# accepted", "#/maximum broken", "#/minimum reached"]
  expect brief(report.uncovered) == ["#/maximum reached", "#/minimum broken", "#/type broken"]
  expect report.keep.map(kept => (kept.index, kept.name[..], kept.is_valid))
    == [(1, "0", true), (3, "101", false)]
}

test "each keeper says which goals would be lost without it" {
  report = survey_of(percent, ["0", "100"]).report()
  expect report.keep.map(kept => brief(kept.needed_for))
    == [["#/minimum reached"], ["#/maximum reached"]]
}

test "of two documents that cover the same, the shorter is kept" {
  expect survey_of(percent, ["100.000", "100", "1e2"]).report().keep.map(kept => kept.index) == [1]
}

test "with no documents, everything is uncovered" {
  report = survey_of(percent, []).report()
  expect report.uncovered == Schema.parse(percent).goals()
  expect report.covered.is_empty() and report.keep.is_empty()
}

test "a document that can't be read isn't counted" {
  var survey = survey_of(percent, [])
  expect survey.add("cut short", "[1,") fails BadDocument { .. }
  survey.add("0", "0")
  expect survey.report() == survey_of(percent, ["0"]).report()
}

test "a report prints its counts in words that fit, and no heading for keepers if there are none" {
  quantity = `{"type": "integer", "minimum": 1, "maximum": 99}`
  empty = "{survey_of(quantity, []).report()}"
  expect empty.starts_with("Covered 0 of 6 goals, with 0 documents (0 invalid).")
  expect not empty.contains("Worth keeping:")
  expect "{survey_of(quantity, ["50"]).report()}".starts_with(
    "Covered 1 of 6 goals, with 1 document (0 invalid)."
  )
}

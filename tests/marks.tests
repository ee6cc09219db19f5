// Documents that are marked as already being tests.
import untested { BadDocument, Report }
import ./helpers { brief, starters, survey_of }

const quantity = `{"type": "integer", "minimum": 1, "maximum": 99}`

fn printed_keepers(report: Report) -> List<Text> { report.keep.map(kept => "{kept}") }

test "a marked document is kept in place of a shorter and earlier one" {
  (marked, expected) = each(
    ("-500", [("-500", false, true), ("50", true, false)]),
    ("", [("0", false, false), ("50", true, false)]),
  )

  report = survey_of(quantity, ["0", "-500", "50"], marked: [marked]).report()
  expect report.keep.map(kept => (kept.name[..], kept.is_valid, kept.is_marked)) == expected
  expect "{report}".starts_with("Covered 2 of 6 goals, with 3 documents (2 invalid).")
}

test "a marked document that can't be read is refused" {
  var survey = survey_of(quantity, ["50"])
  expect survey.add("cut short", `{`, is_marked: true) fails BadDocument { .. }
  expect survey.report() == survey_of(quantity, ["50"]).report()

  survey.add("60", "60")
  expect survey.report() == survey_of(quantity, ["50", "60"]).report()
}

fn report_on_fields(marked: [Str]) -> Report {
  var survey = survey_of(`{"properties": {"a": {}, "b": {}}}`, [])
  samples = [("none", `{}`), ("both", `{"a": 1, "b": 1}`), ("a", `{"a": 1}`), ("b", `{"b": 1}`)]
  for (name, document) in samples { survey.add(name, document, is_marked: marked.has(name)) }
  survey.report()
}

test "marked documents that cover everything are the only keepers" {
  expect report_on_fields([]).keep.map(kept => kept.name) == ["none", "both"]
  expect report_on_fields(["a", "b"]).keep.map(kept => kept.name) == ["a", "b"]
}

test "unmarked keepers are picked for the goals that the marked ones leave" {
  expect printed_keepers(report_on_fields(["a"]))
    == ["a: valid, needed for 2 goals, already a test", "b: valid, needed for 2 goals"]
}

test "a tie between unmarked documents goes to the shorter, and then to the earlier" {
  report = survey_of(quantity, ["99.0", "99", " 0", "-1", "1"], marked: ["1"]).report()
  expect report.keep.map(kept => kept.name) == ["99", " 0", "1"]
}

test "of two marked documents that earn the same, the shorter stays, and then the earlier" {
  (first, expected) = each(("50", "50"), ("50.0", "60"))
  report = survey_of(quantity, [first, "60"], marked: [first, "60"]).report()
  expect printed_keepers(report) == ["{expected}: valid, needed for 1 goal, already a test"]
  expect report.valid_count == 2
}

test "a marked document is dropped if it earns nothing, or nothing of its own" {
  expect printed_keepers(survey_of(quantity, ["50", "99"], marked: ["50"]).report())
    == ["99: valid, needed for 2 goals"]
  expect printed_keepers(survey_of(quantity, ["-0.5", "50"], marked: ["-0.5"]).report())
    == ["50: valid, needed for 1 goal"]

  report = survey_of(quantity, ["50", "-0.5", "1", "50"], marked: ["50", "-0.5"]).report()
  expect printed_keepers(report) == ["1: valid, needed for 2 goals"]
  expect brief(report.keep[0].needed_for) == ["# accepted", "#/minimum reached"]
}

test "a marked document is only dropped for the keepers that remain" {
  expect printed_keepers(report_on_fields(["none", "both", "a", "b"])) == [
    "a: valid, needed for 2 goals, already a test",
    "b: valid, needed for 2 goals, already a test",
  ]
}

type Pick = Int where 0 <= it < 8

const pool: [Str; 8] = ["50", "1", "1.0", "99", "0", "-500", "-0.5", "null"]

test "marks change nothing but the keepers" (drawn: List<Pick>, marked: List<Pick>) {
  documents = drawn.map(at => pool[at])
  plain = survey_of(quantity, documents)
  survey = survey_of(quantity, documents, marked: marked.map(at => pool[at]))
  expect Report { ..survey.report(), keep: [] } == Report { ..plain.report(), keep: [] }
  expect survey.suggest(starters(["7"])) == plain.suggest(starters(["7"]))
}

test "marked documents are compared in bytes, and a refused one takes no index" {
  var survey = survey_of("true", [])
  survey.add("accented", `"éé"`, is_marked: true)
  expect survey.add("cut short", `{`, is_marked: true) fails BadDocument { .. }
  survey.add("plain", `"abc"`, is_marked: true)

  report = survey.report()
  expect report.keep.map(kept => (kept.name[..], kept.index)) == [("plain", 1)]
  expect not "{report}".contains("Uncovered:")
}

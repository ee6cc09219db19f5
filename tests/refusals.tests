// How each kind of refusal is printed.
import untested { Schema, Starter }
import ./helpers { file, survey_of }

fn schema_refusal(name: Str, source: Str) -> Text? {
  _ = Schema.from_files([file(name, source)], "#") catch e { return "{e}" }
  none
}

test schema_refusal {
  "", `{"minimum": "1"}` => "can't use the schema at #/minimum: expected a number"
  "a#b.json", "true"     => "can't use the schema at a#b.json#: a file's name can't contain #"
}

fn document_refusal(document: Str) -> Text? {
  var survey = survey_of("true", [])
  survey.add("big", document) catch e { return "{e}" }
  none
}

fn starter_refusal(name: Str, document: Str) -> Text? {
  survey = survey_of("true", [])
  _ = survey.suggest([Starter { name, document: document.bytes }]) catch e { return "{e}" }
  none
}

test "a refused document prints its reason, and a refused starter its name too" {
  reason = "the exponent of 1e9999999999 is out of range"
  expect document_refusal("1e9999999999") == "can't read the document: {reason}"
  expect starter_refusal("big", "1e9999999999") == "can't read the starter big: {reason}"
}

// A file with no $schema is read in the draft that the root's file declares.
import untested { BadSchema, Schema, SchemaFile }
import ./helpers { brief }

const draft4 = "http://json-schema.org/draft-04/schema#"
const draft7 = "http://json-schema.org/draft-07/schema#"
const draft2020 = "https://json-schema.org/draft/2020-12/schema"

fn file(name: Str, members: Str, draft: Str? = none) -> SchemaFile {
  declaration = if draft is some(address) { "\"$schema\": \"{address}\", " } else { "" }
  SchemaFile { name, source: "\{{declaration}{members}}".bytes }
}

fn order(draft: Str?, reference: Str) -> SchemaFile {
  file("order.json", "\"$ref\": \"{reference}\"", draft)
}

const code = `"definitions": {"text": {"type": "string"}, "code": {"$ref": "#/definitions/text", "maxLength": 3}}`

test "under a root in draft 7, a shared file's reference hides what's beside it" {
  files = [order(draft7, "common.json#/definitions/code"), file("common.json", code)]
  schema = Schema.from_files(files, "order.json")
  expect schema.evaluate(`"abcd"`).is_valid
  expect not schema.evaluate("5").is_valid
  expect brief(schema.goals())
    == ["common.json#/definitions/text/type broken", "order.json# accepted"]
}

test "it doesn't if the root declares no draft, or the file declares its own" {
  reference = "common.json#/definitions/code"
  files = each(
    [order(none, reference), file("common.json", code)],
    [order(draft7, reference), file("common.json", code, draft2020)],
  )

  evaluation = Schema.from_files(files, "order.json").evaluate(`"abcd"`)
  expect not evaluation.is_valid
  expect brief(evaluation.earned) == ["common.json#/definitions/code/maxLength broken"]
}

test "a shared file has the keywords of the root's draft" {
  common = file("common.json", `"dependencies": {"card": ["cvc"]}`)
  newer = Schema.from_files([order(draft2020, "common.json"), common], "order.json")
  expect newer.evaluate(`{"card": 1}`).is_valid

  older = Schema.from_files([order(draft7, "common.json"), common], "order.json")
  evaluation = older.evaluate(`{"card": 1}`)
  expect not evaluation.is_valid
  expect brief(evaluation.earned) == ["common.json#/dependencies/card/0 broken"]
}

test "a shared file has the identifiers of the root's draft, whichever is given first" {
  root = order(draft4, "common.json#low")
  common = file("common.json", `"definitions": {"a": {"id": "#low", "maximum": 3}}`)
  evaluation = Schema.from_files(each([root, common], [common, root]), "order.json").evaluate("3")
  expect evaluation.is_valid
  expect brief(evaluation.earned)
    == ["common.json#/definitions/a/maximum reached", "order.json# accepted"]
}

test "a shared file is refused for a form that the root's draft doesn't have" {
  common = file("common.json", `"minimum": 0, "exclusiveMinimum": true`)
  expect Schema.from_files([order(draft7, "common.json"), common], "order.json") fails BadSchema {
    path: "common.json#/exclusiveMinimum",
    reason: "this form belongs to another draft than the one that $schema names",
  }
}

test "a shared file takes the root's draft, and not that of the file that refers to it" {
  files = [
    order(draft7, "money.json"),
    file("money.json", `"$ref": "base.json"`, draft2020),
    file("base.json", `"dependentRequired": {"card": ["cvc"]}`),
  ]

  expect Schema.from_files(files, "order.json").evaluate(`{"card": 1}`).is_valid
}

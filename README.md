# untested

A Stet package that shows what your examples leave untested. Give it a JSON Schema and your sample documents. It reports the branches, boundaries and optional fields that none of them exercises, and picks a small subset that covers as much as they all do.

## Use it
Add this folder to your project with `stet add DIR local/untested`, and then:

```stet
import local/untested { Schema, Survey }

fn main() {
  var survey = Survey.new(Schema.parse(`{"type": "integer", "minimum": 0, "maximum": 100}`))
  for document in ["0", "50", "101", "-0.5"] { survey.add("sample {document}", document) }

  report = survey.report()
  for goal in report.uncovered { Console.print("untested: {goal}") }
  for kept in report.keep { Console.print("keep: {kept.name}") }
}
```

This keeps 0 and 101. It says that nothing reaches the maximum, and that nothing breaks the minimum or the type alone, since -0.5 breaks both.

| Call | What it does |
|-|-|
| `Schema.parse(source)` | Reads a schema and derives its goals, or fails with `BadSchema`, which has a path and a reason. |
| `Schema.from_files(files, root)` | The same, for a list of `SchemaFile { name, source }` that refer to each other. The root is a reference such as `order.json` or `shop.json#/$defs/order`. |
| `schema.goals()` | Lists the goals. Each has a `path`, a `kind`, and a `detail` that quotes the limit, name or value. |
| `schema.evaluate(document)` | Returns one document's verdict, `is_valid`, and the goals that it `earned`. |
| `Survey.new(schema)` | Starts a survey. |
| `survey.add(name, document)` | Adds a valid or invalid document, without keeping its text. If it can't be read as JSON, this fails with `BadDocument` and changes nothing. |
| `survey.report()` | Returns the `covered` and `uncovered` goals, sorted by path, and the documents to `keep`. Each of those has its `name`, `index` and verdict, and the goals that it's `needed_for`. |

## The goals
| Kind | Where | Earned by |
|-|-|-|
| `accepted` | The root | Any valid document |
| `chosen` | Each alternative of an `anyOf` or `oneOf`, and each of several `enum` values or types | A valid document that matches it and none of the others |
| `present`, `absent` | Each of the `properties` that isn't `required` | A valid document with the field, or without it |
| `met`, `unmet` | Each `if` and dependent schema | A valid document that goes that way |
| `reached` | Each inclusive limit on a number, a length or a count | A valid document that's exactly at the limit |
| `broken` | Each constraint, including each required name and each `false` | An invalid document for which it's the sole reason |
| `broken_at_limit` | Each exclusive limit | The same, with a value that's exactly at the limit |
| `overlap` | Each `oneOf` | An invalid document whose only fault is to match several alternatives |

A valid document earns nothing inside an alternative that it failed, and an invalid one earns only its sole reason. NOTES.md says what that means inside alternatives.

Goals that plainly can't be earned are left out, such as breaking `"minLength": 0`, or matching two alternatives with different tags. Not all are spotted, so an uncovered goal may also point to a redundant or contradictory part of your schema. The subset has no spare member, but may not be the very smallest.

## Which schemas
It reads drafts 4, 6, 7, 2019-09 and 2020-12. Numbers are exact, and patterns are JavaScript's. It refuses a schema that uses `$dynamicRef`, `$recursiveRef`, a backreference or an inline flag in a pattern, or a file that you didn't pass, since it never fetches one. As the standard allows, it ignores `format` and unknown keywords, including OpenAPI 3.0's `nullable`.

## Try the demo
demo/main.stet surveys a file of JSON Lines:

    stet build demo/main.stet -o tmp/demo
    tmp/demo demo/order.json demo/orders.jsonl

```text
Covered 11 of 21 goals, with 9 documents (4 invalid).
Uncovered:
  #/properties/coupon/pattern: broken alone ("^[A-Z]{4}$")
  #/properties/payment/anyOf/0/enum/1: alternative chosen ("invoice")
  #/properties/payment/anyOf/1/properties/card/minLength: limit reached (12)
  #/properties/payment/anyOf/1/required/0: broken alone ("card")
  #/properties/payment/anyOf/1/type: broken alone ("object")
  #/properties/quantity/maximum: limit reached (99)
  #/properties/quantity/maximum: broken alone (99)
  #/properties/quantity/type: broken alone ("integer")
  #/required/0: broken alone ("quantity")
  #/type: broken alone ("object")
Worth keeping:
  line 2: valid, needed for 4 goals
  line 4: valid, needed for 2 goals
  line 6: invalid, needed for 1 goal
  line 8: invalid, needed for 2 goals
  line 9: invalid, needed for 1 goal
```

A survey of 20,000 documents (16 MB) against a schema with 6,000 goals takes about 3 seconds.

## What's proved
- Given what each document earned, the ones to keep cover every goal that the full set does, and each of them covers a goal that the others don't.
- Given the same, each of the schema's goals is counted as uncovered exactly when no document earned it. Putting paths to the goals is only tested.
- Given what a value earned in each alternative, a valid one gets nothing from an alternative that it failed. It gets all that it earned in its only match, and nothing if two match.
- Given what it earned against each part of a schema, a rejected value gets nothing from the parts that passed, and keeps a reason only if every part that failed has it.
- A document that can't be read leaves the survey as it was.

## What's checked at run time
Before a constraint is credited for a rejection, the document is judged again without it, and has to be accepted.

## What's only tested
Reading schemas, deriving their goals, the verdicts themselves, and applying the rules above at each place in a document. Besides the examples in tests/, test/reference.py tries random 2020-12 schemas and patterns. It compares every verdict with Python's jsonschema, and the goals earned with a plain model. The model leaves out `unevaluatedProperties` and `unevaluatedItems`, whose rejections are only checked by removing the constraint. The older drafts and schemas with several files have only examples.

# untested

You may have thousands of sample documents, and no idea which parts of your JSON Schema they test. This Stet package tells you. It turns the schema into goals, such as choosing each alternative, leaving out each optional field, and reaching or breaking each limit. It then surveys your documents, reports the goals that none of them earns, and picks a few documents that cover as much as they all do. It can also suggest the documents that are missing.

It's [proved](#whats-proved) that each document gets the verdict and the credit that the schema's rules give it, and that the documents to keep lose no goal. Reading a schema into those rules, and searching for suggestions, are [only tested](#whats-only-tested). If your schema is large or unusual, see the [costs](#costs) and the [limits](#limits).

## Use it
Make a project, and add this package to it. Here PACKAGE is the path of this folder.

    stet new example tool empty
    cd example
    stet add PACKAGE local/untested

Put this in src/main.stet. It surveys four samples, and then asks for suggestions, starting from the samples that are worth keeping.

```stet
import local/untested { Schema, Starter, Survey }

fn main() {
  schema = Schema.parse(`{"type": "integer", "minimum": 0, "maximum": 100}`)
  samples = ["0", "50", "101", "-0.5"]

  var survey = Survey.new(schema)
  for sample in samples { survey.add("sample {sample}", sample) }
  report = survey.report()
  Console.print("{report}")

  starters =
    report.keep.map(kept => Starter { name: kept.name, document: samples[kept.index].bytes })
  Console.print("{survey.suggest(starters)}")
}
```

Then `stet run` prints this:

```text
Covered 3 of 6 goals, with 4 documents (2 invalid).
Uncovered:
  #/maximum: limit reached (100)
  #/minimum: broken alone (0)
  #/type: broken alone ("integer")
Worth keeping:
  sample 0: valid, needed for 2 goals
  sample 101: invalid, needed for 1 goal
Suggested 3 documents, leaving 0 goals unfilled.
From sample 0, changed at the top: invalid
  null
  for #/type: broken alone ("integer")
From sample 0, changed at the top: invalid
  -1
  for #/minimum: broken alone (0)
From sample 0, changed at the top: valid
  100
  for #/maximum: limit reached (100)
```

The sample 50 isn't worth keeping, since 0 earns all that it does. The sample -0.5 breaks both the minimum and the type, so it tests neither of them alone. Each of the three suggestions fills one of the goals that were uncovered.

To survey files of your own without writing a program, [try the demo](#try-the-demo).

## The calls
| Call | What it does |
|-|-|
| `Schema.parse(source)` | Reads a schema and derives its goals, or fails with `BadSchema`, which has a path and a reason. |
| `Schema.from_files(files, root)` | The same, for a list of `SchemaFile { name, source }` that refer to each other. The root is a reference such as `order.json` or `shop.json#/$defs/order`. |
| `schema.goals()` | Lists the goals. Each has a `path`, a `kind`, and a `detail` that quotes the limit, name or value. |
| `schema.evaluate(document)` | Returns one document's verdict, `is_valid`, and the goals that it `earned`. |
| `Survey.new(schema)` | Starts a survey. |
| `survey.add(name, document)` | Adds a valid or invalid document, without keeping its text. If it can't be read as JSON, this fails with `BadDocument` and changes nothing. |
| `survey.add(name, document, is_marked: true)` | The same, for a document that's already a test. Unmarked ones only make up the goals that the marked ones leave. A marked one is kept unless the other keepers cover all that it earns, and the longest are dropped first. |
| `survey.report()` | Returns the `covered` and `uncovered` goals, sorted by path, and the documents to `keep`. Each of those has its `name`, `index` and verdict, whether it `is_marked`, and the goals that it's `needed_for`, which no other keeper covers. A marked one's printed line ends with `, already a test`. |
| `survey.suggest(starters)` | Takes a list of `Starter { name, document }`, and returns `suggestions` for the uncovered goals, and the goals that are still `unfilled`, sorted by path. If a starter can't be read, this fails with `BadStarter`, which has its name and a reason. |

## The goals
A goal is one thing that a document can test. A document earns it only if it affected that document's verdict. A goal is covered once any document in the survey has earned it.

| Kind | Where | Earned by |
|-|-|-|
| `accepted` | The root | Any valid document |
| `chosen` | Each alternative of an `anyOf` or `oneOf`, and each of several `enum` values or types | A valid document that matches it and none of the others |
| `present`, `absent` | Each of the `properties` that isn't `required` | A valid document with the field, or without it |
| `met`, `unmet` | Each `if` and dependent schema | A valid document that goes that way |
| `reached` | Each inclusive limit on a number, a length or a count | A valid document that's exactly at the limit |
| `broken` | Each constraint, including each required name and each `false` | An invalid document for which it's the sole reason |
| `broken_at_limit` | Each exclusive limit | The same, with a value that's exactly at the limit |
| `overlap` | Each `oneOf` | An invalid document whose only fault is to match several alternatives |

A valid document earns nothing inside an alternative that it failed, and an invalid one earns only its sole reason. NOTES.md says what that means inside alternatives.

Goals that plainly can't be earned are left out, such as breaking `"minLength": 0`, or matching two alternatives with different tags. Not all are spotted, so an uncovered goal may also point to a redundant or contradictory part of your schema. Where a value always matches several alternatives of an `anyOf`, as in a closed set of groups of optional fields, the goals inside them stay uncovered although the schema is sound. The subset has no spare member, but may not be the very smallest.

## Suggestions
Most missing tests are a good document with one thing changed. A survey keeps no text, so you give it starters, which are usually its keepers, the documents that it told you to keep. They needn't be in the survey. A valid one may be suggested unchanged, and an invalid one is passed over.

Each suggestion has its `text`, its verdict `is_valid`, the name of its `starter`, the JSON Pointers that were `changed`, in order, and the uncovered goals that it's `needed_for`, which no other suggestion earns. Outside those places it's the starter, with its fields in the same order and its numbers spelled as before, and it's never more than a million bytes longer. Asking doesn't change the survey.

**Check each suggestion before you keep it as a test.** Its verdict is the schema's own, so if the schema isn't what you meant, the suggestion has the same mistake. And a made value ignores `format`, so a date may be `""`. Give a subschema `examples` to get better values, or any value for a string with a `pattern`.

| Goal | Change |
|-|-|
| A required name broken, or a field absent | Remove the field. |
| A field present, or an alternative, type or `enum` value chosen | Put in a value made for it: one of the subschema's `examples`, `default`, `const` or `enum` values, or else the simplest of its type within its limits, with its required fields and items made likewise. |
| `type` broken | Put in `null`, `false`, `0`, `0.5`, `""`, `[]` or `{}`. |
| A string's `enum`, `const` or `pattern` broken | Replace its first character with `!`. |
| A number's limit reached, or an exclusive one broken | Put in the limit. |
| A number's inclusive limit broken | Put in the nearest number beyond it that's a multiple of the `multipleOf` beside it, or whole if there's none. |
| `multipleOf` broken | Add half of it. |
| A limit on characters or items, reached or broken | Go to the limit, or one past it, by cutting the end or repeating the last one. An empty string grows by `a`. |
| `uniqueItems` broken | Repeat the last item. |
| `additionalProperties` or `unevaluatedProperties` of `false` broken | Add a field with a new name. |
| Any goal, at an empty array | Put in one item, made as a field's value is. |

A goal's change is tried at each place where its subschema is applied, even in an alternative that the value fails. The starters go first, in order. Then each valid document that filled a goal is changed in its turn, which reaches inside fields and alternatives that no sample has. When those changes run out, the same documents' empty arrays grow, in the same order. For each subschema of an array's items, the first valid document that's made this way is changed in its turn, even if it filled no goal. No field is renamed, so the goals inside `propertyNames` are only filled by chance. An unfilled goal may still be possible.

## Which schemas
It reads drafts 4, 6, 7, 2019-09 and 2020-12. Numbers are exact, and patterns are JavaScript's. It refuses a schema that declares one draft and gives a keyword another's form, such as `"exclusiveMinimum": true` in draft 7, or that uses `$dynamicRef`, `$recursiveRef`, a backreference or an inline flag in a pattern, or a file that you didn't pass, since it never fetches one. As the standard allows, it ignores `format` and unknown keywords, including OpenAPI 3.0's `nullable`.

A file with no `$schema` at its top is read exactly as if it declared the draft that the root's file declares at its top, whichever file refers to it. Validators differ where a schema mixes drafts, so a file needs its own `$schema` to be read in any other draft. If the root's file declares none, a file with none is read as 2020-12, with the older spellings allowed too.

## Try the demo
The demo surveys a file that has one JSON document on each line. Build and run it from this folder:

    stet build demo/main.stet -o tmp/demo
    tmp/demo demo/order.json demo/orders.jsonl

```text
Covered 11 of 21 goals, with 9 documents (4 invalid).
Uncovered:
  #/properties/coupon/pattern: broken alone ("^[A-Z]{4}$")
  #/properties/payment/anyOf/0/enum/1: alternative chosen ("invoice")
  #/properties/payment/anyOf/1/properties/card/minLength: limit reached (12)
  #/properties/payment/anyOf/1/required/0: broken alone ("card")
  #/properties/payment/anyOf/1/type: broken alone ("object")
  #/properties/quantity/maximum: limit reached (99)
  #/properties/quantity/maximum: broken alone (99)
  #/properties/quantity/type: broken alone ("integer")
  #/required/0: broken alone ("quantity")
  #/type: broken alone ("object")
Worth keeping:
  line 2: valid, needed for 4 goals
  line 4: valid, needed for 2 goals
  line 6: invalid, needed for 1 goal
  line 8: invalid, needed for 2 goals
  line 9: invalid, needed for 1 goal
```

With `--suggest`, it goes on to make suggestions from the keepers:

```text
Suggested 10 documents, leaving 0 goals unfilled.
From line 2, changed at the top: invalid
  null
  for #/type: broken alone ("object")
From line 2, changed at /quantity: invalid
  {"payment": "cash"}
  for #/required/0: broken alone ("quantity")
From line 2, changed at /payment: valid
  {"quantity": 1, "payment": "invoice"}
  for #/properties/payment/anyOf/0/enum/1: alternative chosen ("invoice")
From line 2, changed at /payment: invalid
  {"quantity": 1, "payment": null}
  for #/properties/payment/anyOf/1/type: broken alone ("object")
From line 2, changed at /quantity: invalid
  {"quantity": null, "payment": "cash"}
  for #/properties/quantity/type: broken alone ("integer")
From line 2, changed at /quantity: valid
  {"quantity": 99, "payment": "cash"}
  for #/properties/quantity/maximum: limit reached (99)
From line 2, changed at /quantity: invalid
  {"quantity": 100, "payment": "cash"}
  for #/properties/quantity/maximum: broken alone (99)
From line 4, changed at /coupon: invalid
  {"quantity": 5, "payment": {"card": "4000056655665556"}, "coupon": "!ALE"}
  for #/properties/coupon/pattern: broken alone ("^[A-Z]{4}$")
From line 4, changed at /payment/card: invalid
  {"quantity": 5, "payment": {}, "coupon": "SALE"}
  for #/properties/payment/anyOf/1/required/0: broken alone ("card")
From line 4, changed at /payment/card: valid
  {"quantity": 5, "payment": {"card": "400005665566"}, "coupon": "SALE"}
  for #/properties/payment/anyOf/1/properties/card/minLength: limit reached (12)
```

## Costs
A survey of 20,000 documents (16 MB) against a schema with 6,000 goals takes about 3 seconds. Some things cost much more than their size suggests:
- A survey holds about 50 bytes for each goal that each document earns, and an absent field is a goal. Judging one document holds as much for each value that meets a definition twice, as when alternatives share a base.
- Alternatives that are references take far more memory than ones that are written out. A `oneOf` of 200 `$ref`s takes about 740 MB on a document of 100,000 rows.
- A rejected document is judged again for each reason, so a bad value in an `anyOf` of 250 constants makes it over 100 times as slow.
- Reading a schema takes time that grows with the square of an `allOf`, a `oneOf` or a `required`, and is several seconds for 4,000 parts. But for a tagged `oneOf` whose tags are also in an `enum`, it grows with the cube. That takes 4 seconds for 500 kinds, and minutes for 2,000.
- A pattern with one repeat inside another, such as `^(a|a.*z)*$`, can take seconds or longer on a text of tens of kilobytes.

Suggestions for a thousand goals, from a hundred starters of a few kilobytes, usually take a second or two, and up to ten with large sets of alternatives. An unfilled goal is tried at every place in every document, so twice the rows take about twice as long, and 10,000 usually take a second or so. Two things are much slower:
- A starter of 10 MB can take a minute. Each suggestion is as long as its starter too, so small ones are best.
- A limit in the tens of thousands that no change can reach, such as a `maxItems` beside `uniqueItems`, can take a minute if it's applied to thousands of values.

## Limits
Some input is refused, or may not be read as you meant it:
- A schema or a document is refused if it repeats a name in an object, nests more than 500 deep, is 1 GiB or larger, or has an exponent that doesn't fit in 32 bits. So is a document that leads more than 4,096 subschemas deep.
- In a pattern, `[[:alpha:]]` and `a{,2}` are read as JavaScript's older mode reads them, so the first doesn't mean a letter, and the second is plain text.
- A pattern that spells a surrogate pair by its halves, as `[\ud800-\udbff][\udc00-\udfff]` does, never matches. The escapes for a single character, such as `\ud83d\ude00`, do work.
- A file's name can't have a backslash. In a reference, `%7B` and `%40` don't find `{` and `@` in a file's name.

Suggestions leave some goals unfilled that a small document would earn:
- No item is made for a branch that the enclosing object only takes once the array has one.
- A field whose simplest value is invalid, such as a string with a `pattern`, needs `examples`.
- An empty object doesn't grow as an empty array does. An array only grows its first item, so the later `prefixItems` aren't reached.
- Fields that share a list's definition share its one turn, so a `maxItems` beside one of those references may be left unfilled.
- An integer's odd `multipleOf` isn't broken, since adding half of it breaks the type too.
- The starters' order can matter in one narrow case. That's when an earlier starter fails an alternative only because of what's in its grown array, and a later one needs more than the first made item to pass it.

## What's proved
The proofs start from a schema and a document that have been read. src/meaning.stet and src/credit.stet say plainly what a schema's rules mean, and the code that walks a document is proved to agree with them, for every kind of rule and at any depth.
- A document's verdict is the one that those rules give it.
- A valid document earns just the goals that its acceptance rested on. It earns nothing inside an alternative, or any other subschema, that it failed, and nothing from a set of alternatives of which it matches two.
- A rejected document earns a constraint exactly when nothing else is wrong with it, and deleting that constraint would get it accepted. It earns nothing else.
- Adding a document records its name, its mark, its verdict and what it earned, and leaves the earlier ones alone. One that's refused leaves the survey as it was.
- Each of the schema's goals is reported as covered if a document that was added earned it, and otherwise as uncovered, and never as both. The counts of valid and invalid documents are right.
- The documents to keep cover every goal that the full set does, and each of them, marked or not, covers a goal that no other keeper does. An unmarked one is kept only if it covers a goal that no marked document does. Each keeper gives its document's name, verdict and mark, and is `needed_for` just the goals that no other keeper earned.
- Each suggestion's text has the verdict that's given for it. It's `needed_for` just the uncovered goals that it earns and no other suggestion does, and there's at least one. The unfilled goals are exactly those that neither the survey's documents nor the suggestions earn. That the search fills any goal at all is only tested.
- A request for suggestions fails exactly when it has a starter that `survey.add` would refuse.

The proofs cover the calls that return, so they don't rule out a panic or a long wait.

## What's checked at run time
Before a constraint is credited for a rejection, the document is judged again without it, to check that deleting it would get the document accepted.

Each schema that's read is checked for two goals with the same path and kind, and refused if it has them. The check is proved to miss none.

## What's only tested
Everything else has tests, but no proof:
- Reading JSON is only tested, and so is turning a schema into rules. That includes drafts, references, and each goal's path and kind.
- It's only tested that the list of goals is sorted, and has every one that a document can earn.
- The proofs take the checks of a single value as given. Those find its type and length, compare and divide numbers, match a pattern, tell whether two values are equal, find a field by name, and list an array's or an object's contents.
- It's only tested that src/meaning.stet says what the JSON Schema standard does, and that a schema or a document is refused only when it should be.
- No proof says that the keepers are few, how their ties are broken, or which of several spare marked documents are dropped.
- The search for suggestions is only tested. The tests check that a goal is filled whenever its change earns it, how empty arrays grow, and that marks make no difference. They also check each suggestion's starter, places and length, and that the rest of it is unchanged.
- The printed reports and answers, the name in a `BadStarter`, and time and memory are only tested.

`stet prove` checks the proofs, and `stet test --scripts` runs all the tests. Besides the examples in tests/, these scripts try random schemas in every draft, in one file or several, and the first two try random patterns:
- test/against_model.py compares every verdict and every goal earned with a plain model, and checks each report. It only needs Python.
- test/reference.py compares verdicts with Python's jsonschema, and is skipped if that's missing. It leaves out the schemas that jsonschema can't judge: those whose root declares no draft, those with `unevaluatedItems` or `unevaluatedProperties` in 2019-09 or across drafts, and older ones that have both `additionalItems` and an `items` of `true` or `false`.
- test/suggestions_random.py judges every suggestion with the model, and makes each change in the table at each place, to check that none earns an unfilled goal. Where the table leaves a choice of value for a required field or item, it makes none. It also grows each empty array, and changes the result in its turn where that's sure to be the first.
- test/suggestions_empty_arrays.py makes the same checks on starters that have empty arrays.

test/suggestions_second_turns.py makes them too, and checks that a turn also goes to the first grown document that matches its alternative. src/suggesting/screening/exactness.tests checks on random schemas that the search's shortcut passes over a change exactly when it wouldn't earn its goal. test/scale_rows.py times suggestions on long lists, and checks on random ones that the time grows in step with the rows.

tests/identifiers.tests tries the ways of naming a file or a subschema in combination, tests/shared_files.tests compares files that have no `$schema` with ones that have the root's, and test/largest.sh tries the limit of 1 GiB. Other refusals have only examples. test/readme.sh and test/demo.sh run the examples on this page.

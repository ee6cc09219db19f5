# Reviews

## 2027-01-09, at 1e66b5a
Four bugs, all in `survey.suggest`: two long waits, and two cases that leave goals unfilled. I saw no wrong verdict, credit or keeper, and no panic. Times are from a `stet build` of the demo, with `--suggest`.

### Bugs, worst first

**1. Empty arrays inside an array with a `contains` take minutes, even in a starter of 1.4 KB.**
- Input: the schema below, with `"c0"` to `"c249"` in the `enum`, as in a list of country codes. The only document and starter is an array of `{"owner": 1}` and then 100 of `{"tags": []}`.

      {"items": {"properties": {"tags": {"items": {"enum": ["c0", …, "c249"]}}}},
       "contains": {"required": ["owner"]}}

- Right answer: the same suggestions, in a second or so. README.md gives "a second or two" for a thousand goals and a hundred starters of a few kilobytes, and this is none of its slow cases. With `[]` in the survey too, so that breaking `contains` is covered, it takes 0.03 s.
- What it did: 150 s. It's 8 s for 20 rows, and 38 s for 50.
- It doesn't need the `enum`. With `{"type": "string"}` there, 10,000 rows (140 KB) take 41 s, and took 0.02 s before arrays grew (e68005e). With a `role` in each row and in the `contains`, they take 204 s (300 KB). That schema with `"maxItems": 10000` takes 90 s on a starter of one row.
- Nor does it need `contains`. With strings for tags, and `"uniqueItems": true, "maxItems": 3000` in place of the `contains`, 3,000 rows of `{"id": N, "tags": []}` take 10 s, against 0.01 s before.

**2. A `contains` under a `not` takes minutes on a starter of 140 KB.**
- Input: `{"items": {"type": "object"}, "not": {"contains": {"required": ["banned"]}}}`. The only document and starter is an array of `{"id": 0}` to `{"id": 9999}`.
- Right answer: no suggestions and two unfilled goals, in about a second. The schema has three goals and no limits, and README.md's slow starters are of 10 MB.
- What it did: gave that answer in 109 s. 2,500 rows take 8 s, as they did before arrays grew.

**3. An alternative that fails by `unevaluatedProperties` uses up its items' turn.**
- Input: the schema below. The documents and starters are `{"id": 1, "tags": []}` and then `{"tags": []}`.

      {"oneOf": [
        {"required": ["id"], "properties": {"id": {}, "tags": {}}, "unevaluatedProperties": false},
        {"properties": {"tags": {"items": {"maxLength": 2}}}, "unevaluatedProperties": false}]}

- Right answer: `{"tags": ["aa"]}` and `{"tags": ["aaa"]}` are suggested. The first grown document fails the second alternative, and NOTES.md says that then "the first that needn't fail it is changed in its turn too".
- What it did: left both goals of `#/oneOf/1/properties/tags/items/maxLength` unfilled. It fills them if the starters are swapped, or if the schema says `additionalProperties`.

**4. No item is made for a branch that the enclosing object only takes once the array has one.**
- Input: the schema below, with `{"tags": []}` as the only document and starter.

      {"if": {"properties": {"tags": {"maxItems": 0}}},
       "else": {"properties": {"tags": {"items": {"const": "red"}}}}}

- Right answer: `{"tags": ["red"]}` is suggested. NOTES.md says "An item is made for each subschema that could be applied to it, in any alternative or branch". That document is valid, and earns `#/if` not met and `#/else/properties/tags` present.
- What it did: left both unfilled. With the `if` and `else` on the array itself, nothing is unfilled.

### Gaps for the owner to decide
These follow the written rules. Each was tried with `{}` as the only document and starter, and leaves goals unfilled that a small document would earn.
- **Fields that share a list's definition share its one turn.** If `cc` is `{"$ref": "#/$defs/list"}` and `to` is the same with `"maxItems": 3`, both goals of that `maxItems` are unfilled. They're filled if the limit is on `cc` instead, whose name sorts first.
- **A field whose simplest value is invalid is never made,** so none of its goals is filled. That happens for a `oneOf` of a list of strings and a list of integers, since `[]` matches both, and for strings with `"minItems": 2, "uniqueItems": true`.
- **An item with a required `pattern` field and no `examples` is never valid,** so the goals of all its fields are unfilled.
- **An empty object doesn't grow as an array does,** so nothing is filled inside `{"additionalProperties": {"type": "array"}}`. Nor is the second place of a `prefixItems` reached.
- **An integer's odd `multipleOf` isn't broken,** since adding half of 5 breaks the type too.

### What else I tried
- Marks, on 3,000 random schemas against a separate model of the choice and its ties. The keepers and the printed marks agreed, an unreadable marked document changed nothing, and the suggestions were the same with and without marks.
- 4,000 ordinary schemas with nested arrays, tagged unions and shared definitions, from `{}`: nothing was unfilled. Nor was anything in syntax trees of up to 160 kinds of node, which took under 3 s. The draft 4 and 7 metaschemas each left two goals, inside `dependencies`.
- A byte order mark, odd spacing, names with `~`, `/`, quotes and half a surrogate pair, and limits of 1e308 and 2^63 - 1.
- test/suggestions.py and test/reference.py, each on a new seed. Both passed.
- Each sentence of README.md's "What's proved", against its claims. None says more than is proved.

## 2027-01-09, second review, at 208a099
This one looked where the first didn't: at reading schemas, references, numbers, patterns, and the cost of a survey. It found three more bugs, all waits of minutes. I saw no wrong verdict, credit or keeper, and no panic. Times are from a `stet build` of the demo, with up to three runs at once on four cores.

### Bugs, worst first

**5. Suggestions take minutes for a list of tagged objects that's closed by `unevaluatedProperties`.**
- Input: the schema below, with `--suggest`. The only document and starter is an array of 4,000 of `{"kind": "card", "number": "4242"}` (144 KB).

      {"items": {"type": "object", "unevaluatedProperties": false, "oneOf": [
        {"required": ["kind"], "properties": {"kind": {"const": "card"}, "number": {"type": "string"}}},
        {"required": ["kind"], "properties": {"kind": {"const": "bank"}, "iban": {"type": "string"}}},
        {"required": ["kind"], "properties": {"kind": {"const": "cash"}, "till": {"type": "string"}}}]}}

- Right answer: the same suggestions, in a second or so. The schema has 21 goals, and this is none of README.md's slow cases, as it has no limit, `contains` or empty array. Without the `unevaluatedProperties`, it takes 0.3 s and leaves the same three goals unfilled.
- What it did: 171 s. It's 9 s for 1,000 rows.

**6. Suggestions take minutes from a starter of one row, if the list has a `maxItems` and each row has a `contains` or a `maxProperties`.**
- Input: the schema below, with `--suggest`. The only document and starter is `[{"roles": ["user"]}]` (21 bytes).

      {"maxItems": 10000, "items": {"properties": {"roles":
        {"items": {"enum": ["user", "admin", "guest"]}, "contains": {"const": "user"}}}}}

- Right answer: the same suggestions, in a second or so. README.md's slow cases are limits "that no change can reach" and hundreds of goals inside a `contains`. Here the limit is reached, and the schema has 10 goals. Unlike bugs 1 and 2, it has no empty array and no `not`. Without the `maxItems`, the answer comes at once.
- What it did: 171 s. It's 2 s with a `maxItems` of 1,000. With no `maxItems`, a starter of 4,000 such rows takes 45 s.
- It doesn't need `contains`. This schema takes 98 s on `[{"x": 1, "y": 2}]`:

      {"maxItems": 5000, "items": {"required": ["x", "y"], "properties": {"x": {}, "y": {}},
       "maxProperties": 2, "additionalProperties": false}}

**7. Reading a tagged `oneOf` takes time that grows with its cube, if the tags are also listed in an `enum`.**
- Input: the schema below, with 2,000 kinds (108 KB), and the document `{"kind": "k1"}`. It needs no suggestions.

      {"type": "object", "required": ["kind"],
       "properties": {"kind": {"enum": ["k0", …, "k1999"]}},
       "oneOf": [{"properties": {"kind": {"const": "k0"}}}, …, {"properties": {"kind": {"const": "k1999"}}}]}

- Right answer: the same report, in a second or two. README.md says that reading "grows with the square" of a `oneOf`, "and is several seconds for 4,000 parts". With `"type": "string"` in place of the `enum`, it takes 1.4 s, and with `anyOf` in place of `oneOf`, 0.05 s.
- What it did: 255 s. It's 4 s for 500 kinds, and 31 s for 1,000. It grows the same way if each kind gets the `enum` from a shared base, through an `allOf`.

### Gaps for the owner to decide
- **A `null` in an OpenAPI 3.0 `nullable` field is kept as an invalid test.** With `{"properties": {"a": {"type": "string", "nullable": true}}}`, `{"a": null}` is invalid and covers breaking `type`. README.md says that `nullable` is ignored, but the report gives no warning, and the user's own validator accepts that document.
- **Some patterns from other dialects are misread with no warning,** though `\A` is refused. `^[[:alpha:]]+$` rejects `"abc"`, and `^a{,2}$` rejects `"aa"`. That's how JavaScript's older mode reads them, and its Unicode mode refuses both.
- **Patterns that name surrogates can reject good text.** `"^[^\ud800-\udfff]*$"`, with those as JSON's escapes, rejects a real U+FFFD. One that spells a pair as `[\\ud800-\\udbff][\\udc00-\\udfff]` never matches an emoji.
- **Alternatives that are references take far more memory than ones that are written out.** One document of 100,000 tagged rows (1.4 MB) takes 736 MB against a `oneOf` of 200 `$ref`s, and 30 MB with the same alternatives in place. README.md only warns of a value that meets a definition twice, and these meet each one once.
- **Two costs that README.md names are easy to meet.** 20,000 documents of one field (290 KB) take 1.3 GB against 2,000 optional fields. One bad code after 10,000 good ones (60 KB) takes 19 s against an `anyOf` of 250 constants.
- **Some files' names can't be used.** One with a backslash, as in a relative path on Windows, is refused as "isn't a valid URL". `{id}.json` and `a@1.json` aren't found by `%7Bid%7D.json` and `a%401.json`, though `my file.json` is found by `my%20file.json`.

### What else I tried
- 20,000 pairs of files in four drafts, each with a reference that was built from its known target. They had nested `$id`s, anchors, pointers that cross an `$id`, and definitions named `$ref`, `$schema`, `id` and `""`. Every reference led to its target.
- 28,000 random schemas that were dense in types, tags, `required` and conditions, on 44 documents each. Every goal that was earned was listed, so none had been left out as impossible.
- About 20,000 limits, constants and `multipleOf`s in odd spellings, against exact fractions. Every verdict agreed, including those of suggestions.
- About 40 odd patterns by hand, and common ones for base64, words and lines on texts of up to 4 MB. The slowest was an unanchored `(.){5000}`, at 7 s on 90 KB.
- Names that repeat through an escape, malformed JSON, and the demo on a missing file, a bad schema and text that isn't UTF-8. Each was refused with a reason.
- Chains of about 4,090 subschemas, documents 500 deep, limits from 2^31 - 1 to 2^64, 3,000 files, 189,000 goals, and 30,000 documents with many ties. Nothing panicked. Two contrived requests for suggestions took over a minute: one with 300 nested `unevaluatedProperties`, and one with a `minItems` of 10,000 over an `enum` of 1,000.
- I didn't compare patterns with a JavaScript engine, or check README.md's "What's proved" again.

# Reviews

## 2027-01-09, at 1e66b5a
Four bugs, all in `survey.suggest`: two long waits, and two cases that leave goals unfilled. I saw no wrong verdict, credit or keeper, and no panic. Times are from a `stet build` of the demo, with `--suggest`.

### Bugs, worst first

**1. Empty arrays inside an array with a `contains` take minutes, even in a starter of 1.4 KB.**
- Input: the schema below, with `"c0"` to `"c249"` in the `enum`, as in a list of country codes. The only document and starter is an array of `{"owner": 1}` and then 100 of `{"tags": []}`.

      {"items": {"properties": {"tags": {"items": {"enum": ["c0", …, "c249"]}}}},
       "contains": {"required": ["owner"]}}

- Right answer: the same suggestions, in a second or so. README.md gives "a second or two" for a thousand goals and a hundred starters of a few kilobytes, and this is none of its slow cases. With `[]` in the survey too, so that breaking `contains` is covered, it takes 0.03 s.
- What it did: 150 s. It's 8 s for 20 rows, and 38 s for 50.
- It doesn't need the `enum`. With `{"type": "string"}` there, 10,000 rows (140 KB) take 41 s, and took 0.02 s before arrays grew (e68005e). With a `role` in each row and in the `contains`, they take 204 s (300 KB). That schema with `"maxItems": 10000` takes 90 s on a starter of one row.
- Nor does it need `contains`. With strings for tags, and `"uniqueItems": true, "maxItems": 3000` in place of the `contains`, 3,000 rows of `{"id": N, "tags": []}` take 10 s, against 0.01 s before.

**2. A `contains` under a `not` takes minutes on a starter of 140 KB.**
- Input: `{"items": {"type": "object"}, "not": {"contains": {"required": ["banned"]}}}`. The only document and starter is an array of `{"id": 0}` to `{"id": 9999}`.
- Right answer: no suggestions and two unfilled goals, in about a second. The schema has three goals and no limits, and README.md's slow starters are of 10 MB.
- What it did: gave that answer in 109 s. 2,500 rows take 8 s, as they did before arrays grew.

**3. An alternative that fails by `unevaluatedProperties` uses up its items' turn.**
- Input: the schema below. The documents and starters are `{"id": 1, "tags": []}` and then `{"tags": []}`.

      {"oneOf": [
        {"required": ["id"], "properties": {"id": {}, "tags": {}}, "unevaluatedProperties": false},
        {"properties": {"tags": {"items": {"maxLength": 2}}}, "unevaluatedProperties": false}]}

- Right answer: `{"tags": ["aa"]}` and `{"tags": ["aaa"]}` are suggested. The first grown document fails the second alternative, and NOTES.md says that then "the first that needn't fail it is changed in its turn too".
- What it did: left both goals of `#/oneOf/1/properties/tags/items/maxLength` unfilled. It fills them if the starters are swapped, or if the schema says `additionalProperties`.

**4. No item is made for a branch that the enclosing object only takes once the array has one.**
- Input: the schema below, with `{"tags": []}` as the only document and starter.

      {"if": {"properties": {"tags": {"maxItems": 0}}},
       "else": {"properties": {"tags": {"items": {"const": "red"}}}}}

- Right answer: `{"tags": ["red"]}` is suggested. NOTES.md says "An item is made for each subschema that could be applied to it, in any alternative or branch". That document is valid, and earns `#/if` not met and `#/else/properties/tags` present.
- What it did: left both unfilled. With the `if` and `else` on the array itself, nothing is unfilled.

### Gaps for the owner to decide
These follow the written rules. Each was tried with `{}` as the only document and starter, and leaves goals unfilled that a small document would earn.
- **Fields that share a list's definition share its one turn.** If `cc` is `{"$ref": "#/$defs/list"}` and `to` is the same with `"maxItems": 3`, both goals of that `maxItems` are unfilled. They're filled if the limit is on `cc` instead, whose name sorts first.
- **A field whose simplest value is invalid is never made,** so none of its goals is filled. That happens for a `oneOf` of a list of strings and a list of integers, since `[]` matches both, and for strings with `"minItems": 2, "uniqueItems": true`.
- **An item with a required `pattern` field and no `examples` is never valid,** so the goals of all its fields are unfilled.
- **An empty object doesn't grow as an array does,** so nothing is filled inside `{"additionalProperties": {"type": "array"}}`. Nor is the second place of a `prefixItems` reached.
- **An integer's odd `multipleOf` isn't broken,** since adding half of 5 breaks the type too.

### What else I tried
- Marks, on 3,000 random schemas against a separate model of the choice and its ties. The keepers and the printed marks agreed, an unreadable marked document changed nothing, and the suggestions were the same with and without marks.
- 4,000 ordinary schemas with nested arrays, tagged unions and shared definitions, from `{}`: nothing was unfilled. Nor was anything in syntax trees of up to 160 kinds of node, which took under 3 s. The draft 4 and 7 metaschemas each left two goals, inside `dependencies`.
- A byte order mark, odd spacing, names with `~`, `/`, quotes and half a surrogate pair, and limits of 1e308 and 2^63 - 1.
- test/suggestions.py and test/reference.py, each on a new seed. Both passed.
- Each sentence of README.md's "What's proved", against its claims. None says more than is proved.

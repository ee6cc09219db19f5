# Notes

## Open questions about the spec
None.

## Rules that must always hold
1. A document gets the verdict that JSON Schema gives it. A schema or a document that can't be judged is refused, and never guessed at. There are two exceptions:
   - 1.0 is an integer in draft 4, as in later drafts, though draft 4's own text says that it isn't.
   - Half of a surrogate pair is read as U+FFFD, so that a sample with a cut emoji can be surveyed. Two different halves are then equal, and a pattern that forbids them doesn't see one.
2. Writing the root's `$schema` at the top of a file that has none changes no verdict, goal or refusal.
3. A valid document earns no credit inside an alternative that it failed.
4. A constraint counts as tested for rejection only when it's the sole reason for one. A rejected document earns nothing else.
5. A goal is reported as uncovered exactly when no document earned it.
6. The keepers cover everything that the full set does, and none of them, marked or not, can be dropped without losing a goal. An unmarked one is kept only for a goal that no marked document earns. Marks affect nothing but the keepers.
7. Each suggestion's text, when judged, has the verdict and earns the goals that are given for it. Adding the suggestions to the survey leaves exactly the unfilled goals uncovered, and none of them can be dropped without leaving another.
8. A goal is filled whenever its change, in README.md's table, earns it at any place in a valid starter where its subschema is applied. That includes alternatives that the value fails, and holds however long it takes.
9. Outside the places that it lists, a suggestion is its starter, with its fields in the same order and the same spacing, escapes and spelling of numbers. It never renames a field, and is never more than a million bytes longer.
10. Asking for suggestions leaves the survey as it was, and the same request always gets the same answer.

## Other rules

### Reading a schema
- The root's file is the one that the root is in, whether it's named by that file's name or by an identifier. Only the `$schema` at that file's top is passed on, even if the root is a part with another. A file that's just `true` or `false` takes it too, so a reference to one is refused in draft 4.
- An unknown `$schema` is refused. One in a subschema holds inside it, even with no `$id` beside it. Where no draft is declared, draft 4's `id` is the one older spelling that isn't allowed.
- A schema that declares a draft ignores the keywords that its draft doesn't have, as the standard says, so `dependencies` in 2020-12 has no effect and no goals. The forms from another draft that it's refused for are `exclusiveMinimum` or `exclusiveMaximum` as a flag after draft 4 or as a number in it, `items` as a list in 2020-12, an `$id` with an anchor after draft 7, and `true` or `false` as a schema in draft 4, except for `additionalItems` and `additionalProperties`.
- OpenAPI 3.1's `components` don't count as subschemas, so an `$id` or an anchor there, or anywhere else outside the standard's keywords, names nothing. A `$ref` under such an `$id` is refused if obeying it would give the reference another meaning.
- A schema is refused if it would apply itself to the same value without end, if two of its parts have the same identifier, or if two of its goals would have the same path and kind, as when a `$ref` leads to a `contains` or a `const` that is `false`.
- Files' names are relative to one folder, and may lead out of it, as `../money.json` does. A reference that begins with `/` is also looked for in that folder. A reference or an `$id` that climbs further than any file's name does is taken from `/`, so `../money.json` can find a file named `/money.json`.
- If a reference leads to a file that wasn't given, the reason has the whole address that was looked for, and any fragment. One that's relative to the files' folder is spelled as a file's name would be, so `money.json` in shop/order.json is `shop/money.json`. If the file was given, and only the fragment leads nowhere, the reason quotes the reference.
- A pattern is refused if it has an escape from another dialect, such as `\A`, or groups that are nested 200 deep. One that repeats an assertion, as `^*` does, is accepted, though JavaScript refuses it.

### Goals and credit
- A path is a JSON Pointer after a `#`, with `~0` and `~1` escapes but no percent-encoding. Paths are sorted by their bytes.
- A definition is measured once, at its own path, however many places use it. One that the root never leads to has no goals, and only its `$schema` and its identifiers are read.
- Inside a set of alternatives, a constraint is the sole reason for a rejection when nothing else is wrong with its alternative or with the rest of the document, and deleting it from the schema would get the document accepted. So one document can test a constraint in each of several alternatives, and one unknown code tests every `const` in a `oneOf` of 250.
- When a value matches two alternatives, neither is chosen, and nothing inside them is earned. That holds even where `unevaluatedProperties` or `unevaluatedItems` makes the verdict need one or both.
- A constraint that's broken in several places in one document, such as in two items of an array, is still one reason. A `contains` and its `minContains` are one constraint.
- A subschema under `not` has no goals. One under `if` or `contains` has only those that a valid document earns, and earns them only where it matches. A `contains` credits its matches only if it has none to spare, so with `"minContains": 0` it has no goals inside it.
- A field or an item isn't left over for `unevaluatedProperties` or `unevaluatedItems` just because the subschema that evaluates it has a fault, or no reason there could be the sole one. If no alternative matches, each of them still evaluates its own.

### Keepers
- Unmarked keepers are picked first, for the goals that the marked documents leave. Then each marked document, from the longest to the shortest, is dropped if the other keepers that remain cover its goals. In both steps, a tie goes to the document with fewer bytes, and then to the earlier one.
- Keepers are listed in the order in which they were added, marked or not. A marked document that's dropped still counts as surveyed, and the report has no line for it.

### Suggestions
- Every valid starter is tried unchanged before any is changed. Suggestions are listed in the order in which they were found.
- A change that would make a document too long, or one that can't be judged, is passed over.
- The place of a field that's added or removed is the field's own, and that of items that are put in, cut or repeated is their array's. A place that's changed twice is listed once.
- A new field goes last in its object. In a closed object, it's `"extra": null`. If that doesn't earn the goal, a few other names and values are tried, and then names that are made for a `propertyNames` beside it.
- An empty string has no first character to replace, so it becomes `!`.
- `minContains` and `maxContains` count as limits on items, so the array is cut or grown to their length. A limit on the number of fields has no change.
- A made value obeys its subschema's `$ref` and `allOf`, and one of its alternatives. A value for an alternative is made alone, and then together with the subschema around it. With no `type`, the types that its keywords are about come first. An example or a default that its own subschema rejects is tried last, and never inside another made value.
- An empty array only grows if a subschema is applied to it. An item is made for each subschema that those could apply to the first item, in any of their own alternatives or branches, including `prefixItems/0`, `contains` and `unevaluatedItems`. Values that an item's subschema rejects are only tried if it accepts none. An array with no such subschema grows as if it had `"items": true`, so `null` is tried first.
- If the first valid document with an item for a subschema fails an alternative around that subschema, as by having another one's tag, the first that needn't fail it is changed in its turn too. Where failing depends on what's in the array, a document is given the benefit of the doubt. So if neither of those earns anything at the array, the first that does is changed in its turn as well.

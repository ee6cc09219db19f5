# Notes

## Open questions about the spec
None.

## Rules that must always hold
1. A document gets the verdict that JSON Schema gives it. A schema or a document that can't be judged is refused, and never guessed at. There are two exceptions:
   - 1.0 is an integer in draft 4, as in later drafts, though draft 4's own text says that it isn't.
   - Half of a surrogate pair is read as U+FFFD, so that a sample with a cut emoji can be surveyed. Two different halves are then equal, and a pattern that forbids them doesn't see one.
2. A valid document earns no credit inside an alternative that it failed.
3. A constraint counts as tested for rejection only when it's the sole reason for one. A rejected document earns nothing else.
4. A goal is reported as uncovered exactly when no document earned it.
5. The documents that I'm told to keep cover everything that the full set does, and none of them, marked or not, can be dropped without losing a goal.
6. A marked document is left out only if the keepers cover all that it earns. An unmarked one is kept only for a goal that no marked document earns.
7. Writing the root's `$schema` at the top of a file that has none changes no verdict, goal or refusal.
8. Each suggestion's text, when judged, has the verdict and earns the goals that I was told.
9. Adding the suggestions to the survey leaves exactly the unfilled goals uncovered.
10. No suggestion can be dropped without leaving another goal uncovered.
11. A goal is filled whenever its change, in README.md's table, earns it at any place in a valid starter where its subschema is applied. That includes alternatives that the value fails.
12. Outside the places that it lists, a suggestion is its starter, with its fields in the same order and its numbers spelled as before. It's never more than a million bytes longer.
13. Asking for suggestions leaves the survey as it was, and the same request always gets the same answer.
14. Marks change no verdict, count, covered or uncovered goal, or answer to a request for suggestions.
15. A suggestion never renames a field.
16. No goal is left unfilled to save time.

## Other rules
- Schemas are JSON Schema, and documents are JSON.
- Inside a set of alternatives, a constraint is the sole reason for a rejection when nothing else is wrong with its alternative or with the rest of the document, and deleting it from the schema would get the document accepted. So one document can test a constraint in each of several alternatives, and one unknown code tests every `const` in a `oneOf` of 250.
- When a value matches two alternatives, neither is chosen, and nothing inside them is earned. That holds even where `unevaluatedProperties` or `unevaluatedItems` makes the verdict need one or both.
- A constraint that's broken in several places in one document, such as in two items of an array, is still one reason.
- A subschema under `not` has no goals. One under `if` or `contains` has only those that a valid document earns, and earns them only where it matches. A `contains` credits its matches only if it has none to spare, so with `"minContains": 0` it has no goals inside it.
- A field or an item isn't left over for `unevaluatedProperties` or `unevaluatedItems` just because the subschema that evaluates it has a fault, or no reason there could be the sole one. If no alternative matches, each of them still evaluates its own.
- `contains` and its `minContains` are one constraint.
- A definition that's used in several places is measured once, at its own path.
- A definition that the root never leads to has no goals, and its rules aren't read. Its `$schema` and its identifiers are.
- Between two documents that would add as many goals, the search for keepers prefers the shorter, and then the earlier. Only the goals that the marked documents leave are counted. Keepers are listed in the order in which they were added, marked or not.
- Once the unmarked keepers are picked, the marked documents are gone through from the longest to the shortest, in bytes, and the later first where two are as long. Each is dropped if the other keepers that remain cover its goals. It still counts as surveyed, and the report has no line for it.
- A path is a JSON Pointer after a `#`, with `~0` and `~1` escapes but no percent-encoding. Paths are sorted by their bytes.
- The root's file is the one that the root is in, whether it's named by that file's name or by an identifier. Only the `$schema` at that file's top is passed on, even if the root is a part with another. A file that's just `true` or `false` takes it too, so a reference to one is refused in draft 4.
- If the root's file has no `$schema` at its top, each file with none is read as 2020-12, and may use the older spellings too, except draft 4's `id`. An unknown `$schema` is refused. One in a subschema holds inside it, even with no `$id` beside it.
- A schema that declares a draft ignores the keywords that its draft doesn't have, as the standard says, so `dependencies` in 2020-12 has no effect and no goals. It's refused if it gives one of its draft's keywords a form from another: `exclusiveMinimum` or `exclusiveMaximum` as a flag after draft 4 or as a number in it, `items` as a list in 2020-12, an `$id` with an anchor after draft 7, or `true` or `false` as a schema in draft 4, except for `additionalItems` and `additionalProperties`.
- OpenAPI 3.1's `components` don't count as subschemas, so an `$id` or an anchor there, or anywhere else outside the standard's keywords, names nothing. A `$ref` under such an `$id` is refused if obeying it would give the reference another meaning.
- A schema is refused if it would apply itself to the same value without end, if two of its parts have the same identifier, or if two of its goals would have the same path and kind, as when a `$ref` leads to a `contains` or a `const` that is `false`.
- Files' names are relative to one folder, and may lead out of it, as `../money.json` does. A reference that begins with `/` is also looked for in that folder. A reference or an `$id` that climbs further than any file's name does is taken from `/`, so `../money.json` can find a file named `/money.json`.
- If a reference leads to a file that wasn't given, the reason has the whole address that was looked for, and any fragment. One that's relative to the files' folder is spelled as a file's name would be, so `money.json` in shop/order.json is `shop/money.json`. If the file was given, and only the fragment leads nowhere, the reason quotes the reference.
- A pattern is refused if it has an escape from another dialect, such as `\A`, or groups that are nested 200 deep. One that repeats an assertion, as `^*` does, is accepted, though JavaScript refuses it.
- A schema or a document is refused if it repeats a name in an object, nests more than 500 deep, is 1 GiB or larger, or has an exponent that doesn't fit in 32 bits. So is a document that leads more than 4,096 subschemas deep.
- Every valid starter is tried unchanged before any is changed. Suggestions are listed in the order in which they were found.
- A suggestion keeps its starter's spacing and escapes too. A new field goes last in its object.
- The place of a field that's added or removed is the field's own, and that of items that are cut or repeated is their array's. A place that's changed twice is listed once.
- A change that would make a document too long, or one that can't be judged, is passed over.
- An empty array that a subschema is applied to is tried with one item, and is listed as the place changed. An item is made for each subschema that could be applied to it, in any alternative or branch, including `prefixItems/0`, `contains` and `unevaluatedItems`. Values that this subschema rejects are only tried if it accepts none. An array with no such subschema grows as if it had `"items": true`, so `null` is tried first. An array with items gains no new kind of item, so later `prefixItems` aren't reached this way.
- If the first valid document with an item for a subschema fails an alternative around that subschema, as by having another one's tag, the first that needn't fail it is changed in its turn too. Where failing depends on what's in the array, a document is given the benefit of the doubt. So if neither of those earns anything at the array, the first that does is changed in its turn as well.
- An empty string has no first character to replace, so it becomes `!`.
- A closed object's new field is `"extra": null`. If that doesn't earn the goal, a few other names and values are tried, and then names that are made for a `propertyNames` beside it.
- `minContains` and `maxContains` count as limits on items, so the array is cut or grown to their length. A limit on the number of fields has no change.
- A made value obeys its subschema's `$ref` and `allOf`, and one of its alternatives. A value for an alternative is made alone, and then together with the subschema around it. With no `type`, the types that its keywords are about come first. An example or a default that its own subschema rejects is tried last, and never inside another made value.

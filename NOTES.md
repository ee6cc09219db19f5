# Notes

## Open questions about the spec
- **Which kind of schema?** SPEC.md doesn't say. This package reads JSON Schema, and its documents are JSON.
- **What's the "sole reason" for a rejection inside a set of alternatives?** A rejected value fails every alternative, so read literally, no limit inside one could ever be tested. Here a constraint is the sole reason when nothing else is wrong with its alternative or with the rest of the document, and deleting it from the schema would get the document accepted. So one document can test a constraint in each of several alternatives.
- **Which alternative is chosen when a value matches two?** Neither, here. The verdict would be the same without either one, so neither affected it.
- **Is a definition that's used in several places measured once, or once for each use?** Once, here, at its own path, as a function is in code coverage. A recursive schema has no end of uses.

## Rules that must always hold
1. A document gets the verdict that JSON Schema gives it. A schema or a document that can't be judged is refused, and never guessed at.
2. A valid document earns no credit inside an alternative that it failed.
3. A constraint counts as tested for rejection only when it's the sole reason for one. A rejected document earns nothing else.
4. A goal is reported as uncovered exactly when no document earned it.
5. The documents that I'm told to keep cover everything that the full set does.
6. None of the documents that I'm told to keep can be dropped without losing a goal.

import ./source
import ./value { Document }

fn print_of(text: Str) -> u64 { fingerprint(Value.parse(text)) }

expect print_of(`{"a": 1.0, "b": [2]}`) == print_of(`{"b": [2e0], "a": 1}`)

test "values with the same parts in other places differ" {
  texts = [
    "[]",
    `{}`,
    "[[]]",
    "[1, 2]",
    "[2, 1]",
    `{"0": 1, "1": 2}`,
    "[[1, 2], [3]]",
    "[[1], [3, 2]]",
  ]
  expect Set.of(texts.map(text => print_of(text))).size == texts.size
}

test "a change gives the fingerprint of the changed value" {
  (name, replacement, changed) = each(
    ("b", some("[3]"), `[0, {"b": [3]}]`),
    ("a", some("1"), `[0, {"a": 1, "b": 2}]`),
    ("b", none, `[0, {}]`),
  )

  root = Document.parse(`[0, {"b": 2}]`).root
  path = [
    Step { container: root, key: :item(1) },
    Step { container: root.contents()[1], key: :field(name) },
  ]
  value = replacement.map(text => Value.parse(text))
  var prints = Fingerprints {}
  expect prints.of_rebuilt(path, value) == print_of(changed)
  expect source.rebuilt(path, value)?.json() == Value.parse(changed).json()
}

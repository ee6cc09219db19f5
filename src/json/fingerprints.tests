import ../helpers { putting, replacing }

fn print_of(text: Str) -> u64 { fingerprint(Value.parse(text)) }

expect print_of(`{"a": 1.0, "b": [2]}`) == print_of(`{"b": [2e0], "a": 1}`)

test "values with the same parts in other places differ" {
  texts = [
    "[]",
    `{}`,
    "[[]]",
    "[1, 2]",
    "[2, 1]",
    `{"0": 1, "1": 2}`,
    "[[1, 2], [3]]",
    "[[1], [3, 2]]",
  ]
  expect Set.of(texts.map(text => print_of(text))).size == texts.size
}

test "a change gives the fingerprint of the changed value" {
  (change, changed) = each(
    (putting("b", "[3]"), `[0, {"b": [3]}]`),
    (putting("a", "1"), `[0, {"a": 1, "b": 2}]`),
    (Change.remove_field("b"), `[0, {}]`),
    (replacing("[3]"), "[0, [3]]"),
  )

  var path = Path.new(Value.parse(`[0, {"b": 2}]`))
  path.enter(1)
  var prints = Fingerprints {}
  expect prints.of_rebuilt(change, path, 0) == print_of(changed)
  expect change.rebuilt(path, 0).json() == Value.parse(changed).json()
}

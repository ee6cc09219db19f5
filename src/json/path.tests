test "a pointer escapes its names" {
  var path = Path.new(Value.parse(`[{"a/~b": 1}]`))
  expect path.pointer() == ""
  path.enter(0)
  path.enter(0)
  expect path.pointer() == "/0/a~1~0b" and path.end.json() == "1"
}

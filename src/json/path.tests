test "a pointer escapes its names" {
  root = Value.parse(`[{"a/~b": 1}]`)
  path = [root, root.contents()[0]].map(container => Step { container, key: keys_of(container)[0] })
  expect pointer_to([]) == ""
  expect pointer_to(path) == "/0/a~1~0b"
}

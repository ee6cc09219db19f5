test "a name's spelling has no slash, and reads back" {
  name = each("", "a", "~", "/") + each("", "0", "1", "~", "/")
  expect not escaped(name).has('/') and unescaped(escaped(name)) == name
}

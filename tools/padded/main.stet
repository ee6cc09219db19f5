// Runs the package for test/largest.sh, on the text `true` after enough spaces to make it this
// size.
import untested { Schema }

fn main() {
  [argument] = Env.args() else panic("the script passes one size")
  size = argument.to_int() else panic("the script passes a number")
  var text = List<u8>()
  text.reserve(size)
  text.grow_to(size - 4, ' ')
  text.extend("true")
  Console.print("schema {as_schema(text)}, document {as_document(text)}")
}

fn as_schema(text: [u8]) -> Str {
  _ = Schema.parse(text) catch _ { return "refused" }
  "read"
}

fn as_document(text: [u8]) -> Str {
  schema = Schema.parse("true")
  _ = schema.evaluate(text) catch _ { return "refused" }
  "read"
}

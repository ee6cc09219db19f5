// Changes the field with this name, in the object at the top.
fn changing(text: Str, name: Str, replacement: Str?) -> Text {
  source = Source.parse(text)
  source.changed([Step { container: source.document.root, key: :field(name) }], replacement)
}

test changing {
  `{"z": 1.50, "a": 2 }`, "a", "[]"          => `{"z": 1.50, "a": [] }`
  `{"z": 1.50, "a": 2 }`, "b\"", "0"         => `{"z": 1.50, "a": 2, "b\"": 0 }`
  ` { } `, "a", "0"                          => ` {"a": 0} `
  `{"z": 1, "m": [2], "a": 3}`, "z", none    => `{"m": [2], "a": 3}`
  `{"z": 1, "m": [2], "a": 3}`, "m", none    => `{"z": 1, "a": 3}`
  `{"z": 1, "m": [2], "a": 3}`, "a", none    => `{"z": 1, "m": [2]}`
  `{"\u0061" : {"b": 1}}`, "a", none         => `{}`
  `{"s": "\ud83d\\", "a": "]:\""}`, "a", "0" => `{"s": "\ud83d\\", "a": 0}`
}

test "a byte order mark isn't a value" {
  expect Source.parse("\u{feff} -1E+2\n").changed([], "null") == "\u{feff} null\n"
}

test "each value's span spells that value" (sample: json.Sample) {
  compact = sample.tree().json()
  for text in [compact, json.pretty(compact)] {
    source = Source.parse(text)
    var waiting: List<Value> = [source.document.root]
    while waiting.pop() is some(value) {
      span = source.spans[value.id]
      expect Value.parse(text[span.start..span.end]).json() == value.json()
      waiting.append(value.contents())
    }
  }
}

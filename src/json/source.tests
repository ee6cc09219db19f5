import ../helpers { putting, replacing }

// Changes the value at the top.
fn changing(text: Str, change: Change) -> Text {
  source = Source.parse(text)
  source.changed(source.document.root, change)
}

test changing {
  `{"z": 1.50, "a": 2 }`, putting("a", "[]")          => `{"z": 1.50, "a": [] }`
  `{"z": 1.50, "a": 2 }`, putting("b\"", "0")         => `{"z": 1.50, "a": 2, "b\"": 0 }`
  ` { } `, putting("a", "0")                          => ` {"a": 0} `
  `{"z": 1, "m": [2], "a": 3}`, :remove_field("z")    => `{"m": [2], "a": 3}`
  `{"z": 1, "m": [2], "a": 3}`, :remove_field("m")    => `{"z": 1, "a": 3}`
  `{"z": 1, "m": [2], "a": 3}`, :remove_field("a")    => `{"z": 1, "m": [2]}`
  `{"\u0061" : {"b": 1}}`, :remove_field("a")         => `{}`
  `{"s": "\ud83d\\", "a": "]:\""}`, putting("a", "0") => `{"s": "\ud83d\\", "a": 0}`
}

test "a byte order mark isn't a value" {
  expect changing("\u{feff} -1E+2\n", replacing("null")) == "\u{feff} null\n"
}

test "each value's span spells that value" (sample: json.Sample) {
  compact = sample.tree().json()
  for text in [compact, json.pretty(compact)] {
    source = Source.parse(text)
    var waiting: List<Value> = [source.document.root]
    while waiting.pop() is some(value) {
      span = source.spans[value.id]
      expect Value.parse(text[span.start..span.end]).json() == value.json()
      waiting.append(value.contents())
    }
  }
}

// How a JSON Pointer spells a field's name, which may itself have a slash.

pub fn escaped(name: Str) -> Text { name.replace("~", "~0").replace("/", "~1") }

pub fn unescaped(spelling: Str) -> Text { spelling.replace("~1", "/").replace("~0", "~") }

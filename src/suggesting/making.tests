import ../helpers { rules_of }

fn made(source: Str) -> List<Text> {
  rules = rules_of(source)
  var maker = Maker.new(rules, 1_000_000)
  maker.values([schema.root]).accepted
}

fn first_made(source: Str) -> Text? { made(source).first() }

test "the values that a schema spells out come first, if it accepts them" {
  expect made(`{"type": "string", "examples": ["x", 1, "y"], "default": "z"}`)
    == [`"x"`, `"y"`, `"z"`, `""`]
  expect made(`{"enum": ["", "b", 2], "minLength": 1}`) == [`"b"`, "2"]
  expect made(`{"const": {"a": [1]}, "examples": 7}`) == [`{"a":[1]}`]
}

test first_made {
  `true`                                         => "null"
  `false`                                        => none
  `{"type": "boolean"}`                          => "false"
  `{"type": "string", "minLength": 3, "format": "date"}` => `"aaa"`
  `{"type": "string", "pattern": "^b"}`          => none
  `{"type": "string", "minLength": 2000000000}`  => none
  `{"minLength": 1}`                             => `"a"`
  `{"pattern": "^b"}`                            => "null"
  `{"type": "integer", "minimum": -5, "maximum": 5}` => "0"
  `{"type": "integer", "minimum": 7}`            => "7"
  `{"type": "integer", "exclusiveMaximum": -7, "minimum": -20}` => "-8"
  `{"type": "integer", "minimum": 1, "multipleOf": 0.3}` => "3"
  `{"type": "integer", "minimum": 1e2000000000}` => "1e+2000000000"
  `{"type": "number", "exclusiveMinimum": 0, "maximum": 0.2, "multipleOf": 0.01}` => "0.01"
  `{"type": "number", "exclusiveMinimum": 0.1, "exclusiveMaximum": 0.2}` => "0.15"
  `{"type": "number", "minimum": 0.1, "maximum": 0.1}` => "0.1"
  `{"type": "number", "minimum": 2, "maximum": 1}` => none
  `{"allOf": [{"multipleOf": 4}, {"multipleOf": 6, "minimum": 1}]}` => "12"
  `{"$ref": "#/$defs/a", "$defs": {"a": {"default": 5}}}` => "5"
}

test "an object or an array has what it requires, made likewise" {
  (source, expected) = each(
    (
      `{"required": ["b", "a"], "properties": {"a": {"default": 5}, "c": true}}`,
      `{"b": null, "a": 5}`,
    ),
    (
      `{"required": ["a"], "dependentRequired": {"a": ["b"], "c": ["d"]}}`,
      `{"a": null, "b": null}`,
    ),
    (`{"required": ["a"], "allOf": [{"additionalProperties": {"minimum": 2}}]}`, `{"a": 2}`),
    (`{"required": ["a"], "unevaluatedProperties": {"minLength": 1}}`, `{"a": "a"}`),
    (`{"minProperties": 2, "properties": {"a": false, "b": {"const": 1}}}`, `{"b": 1, "a0": null}`),
    (
      `{"minItems": 3, "prefixItems": [{"const": 1}], "items": {"required": ["a"]}}`,
      `[1,{"a": null},{"a": null}]`,
    ),
    (`{"minItems": 2, "uniqueItems": true, "items": {"enum": [1, 2, 3]}}`, "[1,2]"),
    (`{"minItems": 2, "contains": {"const": 1}}`, "[1,null]"),
  )

  expect first_made(source) == expected
}

test "a required field isn't left over if a condition evaluates it" {
  source = `
    {"type": "object", "required": ["a"], "unevaluatedProperties": false,
     "if": true, "then": {"properties": {"a": true}}}
    `
  expect made(source) == [`{"a": null}`]
}

test "a value that would be endless or huge isn't made" {
  source = each(
    `{"type": "object", "required": ["a"], "properties": {"a": {"$ref": "#"}}}`,
    `{"type": "array", "minItems": 1, "items": {"$ref": "#"}}`,
    `{"type": "array", "minItems": 2000000000}`,
    `{"type": "object", "minProperties": 2000000000}`,
    `{"type": "array", "minItems": 9999, "items": {"type": "string", "minLength": 9999}}`,
  )

  expect made(source).is_empty()
}

// Each definition is an object that requires the next one, in fields with these names.
fn chain(length: Int, names: [Str]) -> Text {
  required = names.map(name => json.quote(name)).join(", ")
  links = List.filled_by(length, at => {
    next = "\"additionalProperties\": \{\"$ref\": \"#/$defs/{at + 1}\"}"
    "\"{at}\": \{\"type\": \"object\", \"required\": [{required}], {next}}"
  })

  "\{\"$ref\": \"#/$defs/0\", \"$defs\": \{{links.join(", ")}, \"{length}\": true}}"
}

test "a value that's too deep to read, or that doubles at each level, isn't made" {
  expect made(chain(value.max_nesting, ["a"])).size == 1
  expect made(chain(2_000, ["a"])).is_empty()
  expect made(chain(60, ["a", "b"])).is_empty()
}

test "a part that failed for want of another is made once that one has been" {
  source = `
    {"type": "object", "required": ["a", "b"],
     "properties": {"a": {"$ref": "#/$defs/a"}, "b": {"$ref": "#/$defs/b"}},
     "$defs": {
       "a": {"required": ["b"], "properties": {"b": {"$ref": "#/$defs/b"}}},
       "b": {"type": "object", "required": ["a"], "properties": {"a": {"$ref": "#/$defs/a"}}}}}
    `
  expect made(source).size == 1
}

test "a value obeys one alternative from each set" {
  source = `
    {"type": "object",
     "anyOf": [false, {"oneOf": [{"required": ["a"]}, {"required": ["long"]}]}],
     "allOf": [{"oneOf": [{"required": ["b"]}, {"required": ["b", "c"]}]}]}
    `
  expect first_made(source) == `{"b": null, "a": null}`
}

test "an example comes before a shorter value for an alternative" {
  source = `{"type": "object", "examples": [{"a": "example"}], "anyOf": [{"required": ["a"]}]}`
  expect made(source) == [`{"a":"example"}`, `{"a": null}`]
}

test "a recursive schema's value is a short one" {
  operators = List.filled_by(30, at => {
    operands = `"required": ["l", "r"], "additionalProperties": {"$ref": "#"}`
    "\{\"type\": \"object\", \"title\": \"{at}\", {operands}}"
  })

  expect made("\{\"anyOf\": [{operators.join(", ")}, \{\"const\": 1}]}")
    == ["1", `{"l": 1, "r": 1}`]
}

type Step = Int where 1 <= it <= 40

test "a number is made whenever a range has one" (low: i8, width: Step, step: Step, is_open: Bool) {
  high = low + width
  (lower, upper) = if is_open {
    ("exclusiveMinimum", "exclusiveMaximum")
  } else {
    ("minimum", "maximum")
  }

  kind = each("integer", "number")
  source = "\{\"type\": \"{kind}\", \"multipleOf\": {step}e-1, \"{lower}\": {low}e-1, \"{upper}\": {high}e-1}"
  var has_one = false
  for tenths in Int(low)..=high {
    is_inside = not is_open or low < tenths < high
    if is_inside and tenths % step == 0 and (kind == "number" or tenths % 10 == 0) {
      has_one = true
    }
  }

  expect made(source).is_empty() != has_one
}

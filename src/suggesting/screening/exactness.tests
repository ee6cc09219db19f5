// Compares the screen with the evaluator, on random schemas and documents.
import random { Rng }
import ../../helpers { putting, replacing, rules_of }
import ../../json/change { Change }
import ../../json/path { Path }
import ../../json/source { Source }
import ../../json/value { Document }
import ../../judging/evaluator
import ../../rules/schema { Schema }
import ./replacements { Replacements }
import ./screen { Screen }

// A _ stands for a subschema of the same value, and a ~ for one of a field, a name or an item.
const plain_keywords: List<Text> = [
  `"type": "object"`,
  `"type": ["array", "integer"]`,
  `"enum": [0, 1, "a"]`,
  `"const": 0`,
  `"enum": [[0], [0, 1], [[1]], {"a": 0}, {"a": [0], "b": 1}, {}]`,
  `"minimum": 1`,
  `"pattern": "a"`,
  `"required": ["a"]`,
  `"required": ["b", "c"]`,
  `"uniqueItems": true`,
  `"dependentRequired": {"a": ["b"]}`,
  `"minItems": 1`,
  `"maxItems": 1`,
  `"minProperties": 2`,
  `"maxProperties": 1`,
]

const nested_keywords: List<Text> = [
  `"properties": {"a": ~}`,
  `"properties": {"a": {"const": 0}, "b": ~}`,
  `"items": ~`,
  `"patternProperties": {"[ab]": ~}`,
  `"additionalProperties": ~`,
  `"propertyNames": ~`,
  `"prefixItems": [~]`,
  `"contains": ~`,
  `"contains": ~, "minContains": 2`,
  `"contains": ~, "minContains": 0, "maxContains": 1`,
  `"unevaluatedItems": ~`,
  `"unevaluatedProperties": ~`,
  `"allOf": [_, _]`,
  `"anyOf": [_, _]`,
  `"oneOf": [_, _, _]`,
  `"not": _`,
  `"if": _`,
  `"if": _, "then": _, "else": _`,
  `"dependentSchemas": {"a": _}`,
]

const scalars: List<Text> = ["0", "1", "1.0", `"a"`, "[]", `{}`]
const names: List<Text> = ["a", "b", "c"]

fn pick(edit rng: Rng, choices: [Text]) -> Text { choices[rng.below(choices.size)] }

fn random_schema(edit rng: Rng, depth: Int, is_inside: Bool = false) -> Text {
  if is_inside and rng.below(3) == 0 { return pick(edit rng, ["true", "false", `{"$ref": "#"}`]) }

  var keywords = Map<Text, Text>()
  for _ in 0..=rng.below(depth + 2) {
    is_plain = depth == 0 or rng.below(4) == 0
    template = pick(edit rng, if is_plain { plain_keywords } else { nested_keywords })
    var text = ""
    for letter in template.chars {
      text.add(
        if letter is '_' | '~' {
          random_schema(edit rng, depth - 1, letter == '~')
        } else {
          "{letter}"
        }
      )
    }

    keywords[template.cut(':').0] = text
  }

  "\{{keywords.values().join(", ")}}"
}

fn random_value(edit rng: Rng, depth: Int) -> Text {
  if depth == 0 or rng.below(5) == 0 { return pick(edit rng, scalars) }

  keys = names.filter(_ => rng.below(3) > 0)
  if rng.below(2) == 0 {
    return "[{keys.map(_ => random_value(edit rng, depth - 1)).join(",")}]"
  }

  "\{{keys.map(key => "\"{key}\":{random_value(edit rng, depth - 1)}").join(",")}}"
}

// A schema and a document, with the screen that's being checked on them.
type Check { schema: Str, rules: read Schema, text: Str, source: read Source, screen: Screen }

// Makes several changes at the end of the path, and at every place inside it.
fn Check.changes(edit self, edit path: Path) {
  texts = scalars + ["[0]", `{"a": 0}`]
  for text in texts { @change(path, replacing(text)) }
  if path.end.content is :object(_) {
    for name in names {
      for text in texts { @change(path, putting(name, text)) }
      if path.end.get(name) is not none { @change(path, :remove_field(name)) }
    }
  }

  @several_at_once(path, texts)
  for at in 0..path.end.count() {
    path.enter(at)
    @changes(edit path)
    path.leave()
  }
}

fn Check.change(edit self, path: Path, change: Change) {
  rules = @rules
  goals = rules.listed.filter(goal => goal != rules.accepted)
  changed = @source.changed(path.end, change)
  judged = evaluator.evaluate(rules, Document.parse(changed))
  tried = "{@text} becoming {changed} against {@schema}"
  for goal in goals {
    if @screen.may_earn(goal, path, change) == judged.goals.has(goal) { continue }
    panic("the screen is wrong about {rules.goals[goal]}, for {tried}")
  }

  for wanted in [Set.of(goals), Set.of(goals).difference(judged.goals)] {
    if @screen.may_earn_any(wanted, path, change) == judged.goals.has_any(wanted) { continue }
    panic("the screen is wrong about any of {wanted}, for {tried}")
  }
}

// A question about several values, or about any value, must allow whatever one of them does.
fn Check.several_at_once(edit self, path: Path, texts: [Text]) {
  rules = @rules
  all = Replacements.judged(rules, texts, [])
  changes = texts.map(text => replacing(text))
  place = "{path.pointer()} in {@text} against {@schema}"
  edit forecast = @screen.forecast
  for goal in rules.listed {
    together = forecast.chances(:goal(goal), path, :one_of(all))
    for at, change in changes {
      if together.either(forecast.chances(:goal(goal), path, :one(change))) == together { continue }
      panic("{texts[at]} is overlooked for {rules.goals[goal]}, at {place}")
    }
  }

  for node in 0..rules.nodes.size {
    if forecast.chances(:under(node), path, :anything).may_credit { continue }
    for at, change in changes {
      if not forecast.chances(:under(node), path, :one(change)).may_credit { continue }
      panic("{texts[at]} is overlooked for subschema {node}, at {place}")
    }
  }
}

// One that's let through in vain costs a pass over the whole document, and would in every row.
test "a change gets through the screen exactly when it earns its goal" (seed: u64) {
  var rng = random.new(seed)
  schema = random_schema(edit rng, 2 + rng.below(2))
  rules = rules_of(schema)
  text = random_value(edit rng, 2)
  source = Source.parse(text)
  var check = Check { schema, rules, text, source, screen: Screen.new(rules, source.document) }
  var path = Path.new(source.document.root)
  check.changes(edit path)
}

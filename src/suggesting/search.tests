import random { Rng }
import /src/helpers { putting, replacing, rules_of }
import ./screening/replacements { Replacements }

// A _ stands for a subschema of the same value, and a ~ for one of a field, a name or an item.
const plain_keywords: List<Text> = [
  `"type": "object"`,
  `"type": ["array", "integer"]`,
  `"enum": [0, 1, "a"]`,
  `"const": 0`,
  `"enum": [[0], [0, 1], [[1]], {"a": 0}, {"a": [0], "b": 1}, {}]`,
  `"minimum": 1`,
  `"pattern": "a"`,
  `"required": ["a"]`,
  `"required": ["b", "c"]`,
  `"uniqueItems": true`,
  `"dependentRequired": {"a": ["b"]}`,
  `"minItems": 1`,
  `"maxItems": 1`,
  `"minProperties": 2`,
  `"maxProperties": 1`,
]

const nested_keywords: List<Text> = [
  `"properties": {"a": ~}`,
  `"properties": {"a": {"const": 0}, "b": ~}`,
  `"items": ~`,
  `"patternProperties": {"[ab]": ~}`,
  `"additionalProperties": ~`,
  `"propertyNames": ~`,
  `"prefixItems": [~]`,
  `"contains": ~`,
  `"contains": ~, "minContains": 2`,
  `"contains": ~, "minContains": 0, "maxContains": 1`,
  `"unevaluatedItems": ~`,
  `"unevaluatedProperties": ~`,
  `"allOf": [_, _]`,
  `"anyOf": [_, _]`,
  `"oneOf": [_, _, _]`,
  `"not": _`,
  `"if": _`,
  `"if": _, "then": _, "else": _`,
  `"dependentSchemas": {"a": _}`,
]

const scalars: List<Text> = ["0", "1", "1.0", `"a"`, "[]", `{}`]
const names: List<Text> = ["a", "b", "c"]

fn pick(edit rng: Rng, choices: [Text]) -> Text { choices[rng.below(choices.size)] }

fn random_schema(edit rng: Rng, depth: Int, is_inside: Bool = false) -> Text {
  if is_inside and rng.below(3) == 0 { return pick(edit rng, ["true", "false", `{"$ref": "#"}`]) }

  var keywords = Map<Text, Text>()
  for _ in 0..=rng.below(depth + 2) {
    is_plain = depth == 0 or rng.below(4) == 0
    template = pick(edit rng, if is_plain { plain_keywords } else { nested_keywords })
    var text = ""
    for letter in template.chars {
      text.add(
        if letter is '_' | '~' {
          random_schema(edit rng, depth - 1, letter == '~')
        } else {
          "{letter}"
        }
      )
    }

    keywords[template.cut(':').0] = text
  }

  "\{{keywords.values().join(", ")}}"
}

fn random_value(edit rng: Rng, depth: Int) -> Text {
  if depth == 0 or rng.below(5) == 0 { return pick(edit rng, scalars) }

  keys = names.filter(_ => rng.below(3) > 0)
  if rng.below(2) == 0 {
    return "[{keys.map(_ => random_value(edit rng, depth - 1)).join(",")}]"
  }

  "\{{keys.map(key => "\"{key}\":{random_value(edit rng, depth - 1)}").join(",")}}"
}

// Makes several changes at the end of the turn's path, and at every place inside it.
fn check_changes(edit turn: Turn, schema: Str) {
  texts = scalars + ["[0]", `{"a": 0}`]
  for text in texts { check_change(edit turn, schema, replacing(text)) }
  if turn.path.end.content is :object(_) {
    for name in names {
      for text in texts { check_change(edit turn, schema, putting(name, text)) }
      if turn.path.end.get(name) is not none {
        check_change(edit turn, schema, :remove_field(name))
      }
    }
  }

  check_several_at_once(edit turn, schema, texts)
  for key in keys_of(turn.path.end) {
    turn.path.enter(key)
    check_changes(edit turn, schema)
    turn.path.leave()
  }
}

fn check_change(edit turn: Turn, schema: Str, change: Change) {
  goals = turn.rules.listed.filter(goal => goal != turn.rules.accepted)
  (changed, judged) = turn.changed(change) else panic("it's small and shallow")
  tried = "{turn.candidate.text} becoming {changed.text}"
  for goal in goals {
    if turn.may_earn(goal, change) == judged.goals.has(goal) { continue }
    panic("the screen is wrong about {turn.rules.goals[goal]}, for {tried} against {schema}")
  }

  for wanted in [Set.of(goals), Set.of(goals).difference(judged.goals)] {
    if turn.may_earn_any(wanted, change) == judged.goals.has_any(wanted) { continue }
    panic("the screen is wrong about any of {wanted}, for {tried} against {schema}")
  }
}

// A question about several values, or about any value, must allow whatever one of them does.
fn check_several_at_once(edit turn: Turn, schema: Str, texts: [Text]) {
  all = Replacements.judged(turn.rules, texts, [])
  place = "{turn.path.pointer()} in {turn.candidate.text}"
  for goal in turn.rules.listed {
    together = turn.screen.chances(:goal(goal), turn.path, :one_of(all))
    for text in texts {
      change = replacing(text)
      if together.either(turn.screen.chances(:goal(goal), turn.path, :one(change))) == together {
        continue
      }

      panic("{text} is overlooked for {turn.rules.goals[goal]}, at {place} against {schema}")
    }
  }

  for node in 0..turn.rules.nodes.size {
    if turn.screen.chances(:under(node), turn.path, :anything).may_credit { continue }
    for text in texts {
      change = replacing(text)
      if not turn.screen.chances(:under(node), turn.path, :one(change)).may_credit { continue }
      panic("{text} is overlooked for subschema {node}, at {place} against {schema}")
    }
  }
}

// One that's let through in vain costs a pass over the whole document, and would in every row.
test "a change gets through the screen exactly when it earns its goal" (seed: u64) {
  var rng = random.new(seed)
  schema = random_schema(edit rng, 2 + rng.below(2))
  rules = rules_of(schema)
  candidate = Candidate.unchanged("", random_value(edit rng, 2))
  source = Source.parse(candidate.text)
  screen = Screen.new(rules, source.document)
  var turn = Turn {
    rules,
    aims: [],
    candidate,
    is_growing: false,
    source,
    screen,
    path: Path.new(source.document.root),
  }

  check_changes(edit turn, schema)
}

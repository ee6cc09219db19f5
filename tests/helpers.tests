import untested { Goal, Schema }

// Spells goals briefly, as in "#/minimum reached".
pub fn brief(goals: [Goal]) -> List<Text> { goals.map(goal => "{goal.path} {goal.kind.name}") }

pub fn goals(schema: Str) -> List<Text> { brief(Schema.parse(schema).goals()) }

// Returns what a valid document earns, apart from the goal that they all do, or none if it's
// invalid.
pub fn valid(schema: Str, document: Str) -> List<Text>? { earned(schema, document, is_valid: true) }

// Returns what an invalid document earns, or none if it's valid.
pub fn invalid(schema: Str, document: Str) -> List<Text>? {
  earned(schema, document, is_valid: false)
}

fn earned(source: Str, document: Str, is_valid: Bool) -> List<Text>? {
  schema = Schema.parse(source)
  evaluation = schema.evaluate(document)
  expect evaluation.earned.all(goal => schema.goals().has(goal))
  expect brief(evaluation.earned).has("# accepted") == evaluation.is_valid
  if evaluation.is_valid != is_valid { return none }
  brief(evaluation.earned.filter(goal => goal.kind != :accepted))
}

// Returns the path at which a schema is refused.
pub fn refused_at(schema: Str) -> Text? {
  _ = Schema.parse(schema) catch e { return e.path }
  none
}

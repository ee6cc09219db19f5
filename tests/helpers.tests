import untested { Advice, Goal, Schema, SchemaFile, Starter, Survey }

pub const draft4 = "http://json-schema.org/draft-04/schema#"
pub const draft6 = "http://json-schema.org/draft-06/schema#"
pub const draft7 = "http://json-schema.org/draft-07/schema#"
pub const draft2019 = "https://json-schema.org/draft/2019-09/schema"
pub const draft2020 = "https://json-schema.org/draft/2020-12/schema"

pub fn file(name: Str, source: Str) -> SchemaFile { SchemaFile { name, source: source.bytes } }

pub fn object(members: [Text]) -> Text { "\{{members.join(", ")}}" }

// Returns a schema with these members, which declares this draft.
pub fn under(draft: Str, members: Str) -> Text { object(["\"$schema\": \"{draft}\"", members]) }

// Spells goals briefly, as in "#/minimum reached".
pub fn brief(goals: [Goal]) -> List<Text> { goals.map(goal => "{goal.path} {goal.kind.name}") }

pub fn goals(schema: Str) -> List<Text> { brief(Schema.parse(schema).goals()) }

// Returns what a valid document earns, apart from the goal that they all do, or none if it's
// invalid.
pub fn valid(schema: Str, document: Str) -> List<Text>? { earned(schema, document, is_valid: true) }

// Returns what an invalid document earns, or none if it's valid.
pub fn invalid(schema: Str, document: Str) -> List<Text>? {
  earned(schema, document, is_valid: false)
}

fn earned(source: Str, document: Str, is_valid: Bool) -> List<Text>? {
  schema = Schema.parse(source)
  evaluation = schema.evaluate(document)
  expect evaluation.earned.all(goal => schema.goals().has(goal))
  expect brief(evaluation.earned).has("# accepted") == evaluation.is_valid
  if evaluation.is_valid != is_valid { return none }
  brief(evaluation.earned.filter(goal => goal.kind != :accepted))
}

// Returns the path at which a schema is refused.
pub fn refused_at(schema: Str) -> Text? {
  _ = Schema.parse(schema) catch e { return e.path }
  none
}

// Each document's name is its text.
pub fn survey_of(schema: Str, documents: [Str], marked: [Str] = []) -> Survey {
  var survey = Survey.new(Schema.parse(schema))
  for document in documents {
    survey.add(document, document, is_marked: marked.has(document))
  }

  survey
}

// Each starter's name is its text.
pub fn starters(documents: [Str]) -> List<Starter> {
  documents.map(document => Starter { name: document, document: document.bytes })
}

// Asks a survey of the samples for suggestions, and checks the rules that hold of any answer.
pub fn advice_on(source: Str, samples: [Str], starting: [Str]) -> Advice {
  schema = Schema.parse(source)
  var survey = survey_of(source, samples)
  before = survey.report()
  advice = survey.suggest(starters(starting))
  expect survey.report() == before and survey.suggest(starters(starting)) == advice

  evaluations = advice.suggestions.map(suggestion => schema.evaluate(suggestion.text))
  for at, suggestion in advice.suggestions {
    expect suggestion.is_valid == evaluations[at].is_valid
    expect suggestion.text.size <= suggestion.starter.size + 1_000_000
    expect not suggestion.needed_for.is_empty()
    expect suggestion.needed_for == evaluations[at].earned.filter(
      goal => before.uncovered.has(goal) and evaluations.count(other => other.earned.has(goal)) == 1
    )
    survey.add("suggested", suggestion.text)
  }

  expect survey.report().uncovered == advice.unfilled
  advice
}

// Returns the suggestions' texts, sorted, where one document is both the survey and the starter.
pub fn suggested(schema: Str, document: Str) -> List<Text> {
  advice_on(schema, [document], [document]).suggestions.map(made => made.text).sorted()
}

pub fn unfilled(schema: Str, document: Str) -> List<Text> {
  brief(advice_on(schema, [document], [document]).unfilled)
}

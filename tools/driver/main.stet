// Runs the package for test/driver.py. It reads a file with a Case on each line, and prints an
// Answer for each.
import io
import json { Json }
import untested { Goal, Schema, SchemaFile, Starter, Survey }

data Case is Json {
  files: List<(Text, Text)>,
  root: Text,
  documents: List<Text>,
  starters: List<Text>,
}

data Answer is Json {
  goals: List<Text>,
  evaluations: List<(Bool, List<Text>)>,
  covered: List<Text>,
  uncovered: List<Text>,
  keep: List<(Int, List<Text>)>,
  suggestions: List<Suggested>,
  unfilled: List<Text>,
}

// A starter's name is its text.
data Suggested {
  text: Text,
  is_valid: Bool,
  starter: Text,
  changed: List<Text>,
  needed_for: List<Text>,
}

fn brief(goals: [Goal]) -> List<Text> { goals.map(goal => "{goal.path} {goal.kind.name}") }

fn answer(case: Case) -> Answer {
  files = case.files.map(((name, source)) => SchemaFile { name, source: source.bytes })
  schema = Schema.from_files(files, case.root)
  var survey = Survey.new(schema)
  for document in case.documents { survey.add("", document) }

  report = survey.report()
  advice = survey.suggest(case.starters.map(name => Starter { name, document: name.bytes }))
  Answer {
    goals: brief(schema.goals()),
    evaluations: case.documents.map(document => {
      evaluation = schema.evaluate(document)
      (evaluation.is_valid, brief(evaluation.earned))
    }),
    covered: brief(report.covered),
    uncovered: brief(report.uncovered),
    keep: report.keep.map(kept => (kept.index, brief(kept.needed_for))),
    suggestions: advice.suggestions.map(made => Suggested {
      text: made.text,
      is_valid: made.is_valid,
      starter: made.starter,
      changed: made.changed,
      needed_for: brief(made.needed_for),
    }),
    unfilled: brief(advice.unfilled),
  }
}

fn main() {
  [file] = Env.args() else panic("the script passes one file")
  cases = io.read_text("{file}")
  for line in cases.lines() { Console.print(json.encode(answer(json.decode<Case>(line)))) }
}

// Surveys a file of JSON Lines against a schema, and prints the report. With --suggest, it goes on
// to suggest the missing documents, starting from those that are worth keeping.
import io
import untested { Schema, Starter, Survey }

fn main() -> u8 {
  arguments = Env.args()
  [schema_file, documents_file] = arguments.filter(argument => argument != "--suggest") else {
    Log.line("usage: demo [--suggest] SCHEMA.json DOCUMENTS.jsonl")
    return 2
  }

  var survey = Survey.new(Schema.parse(io.read("{schema_file}")))
  documents = io.read_text("{documents_file}")
  var added = List<Str>()
  for index, line in documents.lines() {
    if line.is_blank() { continue }
    survey.add("line {index + 1}", line) catch e {
      Log.line("line {index + 1}: {e}")
      return 1
    }

    added.push(line)
  }

  report = survey.report()
  Console.print("{report}")
  if arguments.any(argument => argument == "--suggest") {
    starters =
      report.keep.map(kept => Starter { name: kept.name, document: added[kept.index].bytes })
    Console.print("{survey.suggest(starters)}")
  }

  0
}

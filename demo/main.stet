// Surveys a file of JSON Lines against a schema, and prints the report.
import io
import untested { Schema, Survey }

fn main() -> u8 {
  [schema_file, documents_file] = Env.args() else {
    Log.line("usage: demo SCHEMA.json DOCUMENTS.jsonl")
    return 2
  }

  var survey = Survey.new(Schema.parse(io.read("{schema_file}")))
  documents = io.read_text("{documents_file}")
  for index, line in documents.lines() {
    if line.is_blank() { continue }
    survey.add("line {index + 1}", line) catch e {
      Log.line("line {index + 1}: {e}")
      return 1
    }
  }

  Console.print("{survey.report()}")
  0
}

// Measures which branches, boundaries and optional fields of a JSON Schema a set of documents
// exercises, and picks a small subset of them that covers as much.

pub module

import ./src/evaluator
import ./src/goal
import ./src/outcome { Outcome }
import ./src/place
import ./src/reader
import ./src/schema as model
import ./src/value { Value }

pub type Goal = goal.Goal
pub type Kind = goal.Kind

// The schema is malformed, or uses something that this package can't judge.
pub type BadSchema = place.BadSchema

// The document can't be read, so it's neither valid nor invalid.
pub data BadDocument { reason: Text }

BadDocument is Shown {
  fn text(self) -> Text { "can't read the document: {@reason}" }
}

// A JSON Schema, with the goals that were derived from it.
pub type Schema { rules: model.Schema }

pub fn Schema.parse(source: [u8]) -> Schema fails BadSchema {
  root = Value.parse(source) catch e { fail BadSchema { path: "#", reason: e.reason } }
  Schema { rules: reader.read_schema(root) }
}

// Returns every goal. Like all the lists of goals here, it's sorted by path.
pub fn Schema.goals(self) -> List<Goal> { @describe(List.filled_by(@rules.goals.size, id => id)) }

// One document's verdict, and the goals that affected it.
pub data Evaluation { is_valid: Bool, earned: List<Goal> }

pub fn Schema.evaluate(self, document: [u8]) -> Evaluation fails BadDocument {
  judged = @judge(document)
  Evaluation { is_valid: judged.is_accepted, earned: @describe(judged.goals.keys()) }
}

fn Schema.judge(self, document: [u8]) -> Outcome {
  root = Value.parse(document) catch e { fail BadDocument { reason: e.reason } }
  evaluator.evaluate(@rules, root)
}

fn Schema.describe(self, ids: [Int]) -> List<Goal> {
  ids.map(id => @rules.goals[id]).sorted_by(described => (described.path[..], Int(described.kind)))
}

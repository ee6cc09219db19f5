// Judges a document's text, and describes goals for a caller.
part of untested

fn Schema.judge(self, document: [u8]) -> Outcome {
  claim if Document.parse(document) fails { fails }
  claim if Document.parse(document) returns parsed {
    fails == (evaluator.evaluate(@rules, parsed) fails)
      and if succeeds { identical(result, evaluator.evaluate(@rules, parsed)) } else { true }
  }

  parsed = Document.parse(document) catch e { fail BadDocument { reason: e.reason } }
  evaluator.evaluate(@rules, parsed) catch TooDeep(_) {
    fail BadDocument {
      reason: "it leads more than {evaluator.max_nested_subschemas} subschemas deep",
    }
  }
}

fn Schema.describe(self, ids: [Int]) -> List<Goal> {
  claim result.size == ids.size
  claim every described: Goal {
    result.has(described) == any id in ids { @is_goal(id, described) }
  }

  ids.map(id => @rules.goals[id]).sorted_by(described => (described.path[..], Int(described.kind)))
}

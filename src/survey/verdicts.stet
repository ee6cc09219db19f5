// Judges a document's text, and describes goals for a caller.
part of untested

fn Schema.judge(self, document: [u8]) -> Outcome {
  claim if Document.parse(document) fails { fails }
  claim if Document.parse(document) returns parsed {
    fails == (evaluator.evaluate(@rules, parsed) fails)
      and if succeeds { identical(result, evaluator.evaluate(@rules, parsed)) } else { true }
  }

  parsed = Document.parse(document) catch e { fail BadDocument { reason: e.reason } }
  evaluator.evaluate(@rules, parsed) catch TooDeep(_) {
    fail BadDocument {
      reason: "it leads more than {evaluator.max_nested_subschemas} subschemas deep",
    }
  }
}

fn Schema.describe(self, ids: [Int]) -> List<Goal> {
  claim result.size == ids.size
  claim every described: Goal {
    result.has(described) == any id in ids { @is_goal(id, described) }
  }

  ids.map(id => @rules.goals[id]).sorted_by(described => (described.path[..], Int(described.kind)))
}

// Returns what a chosen document is needed for, which is what it earns, apart from the goals that
// several of the chosen ones share.
fn Schema.needed_for(self, earned: Set<Int>, shared: Set<Int>) -> List<Goal> {
  claim result.is_empty() == every id in earned { shared.has(id) }
  claim every described: Goal {
    result.has(described) == any id in earned { @is_goal(id, described) and not shared.has(id) }
  }

  @describe(earned.keys().filter(id => not shared.has(id)))
}

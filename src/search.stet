// Looks for documents that earn the goals which a survey lacks.
import ./evaluator
import ./schema { GoalId, Schema }
import ./value { Document }

// A starter, which is given by its name, after the changes at these JSON Pointers.
pub data Candidate { starter: Text, text: Text, changed: List<Text> = [] }

// Returns the documents that each filled one of the goals, in the order in which they were found.
// Each of them can be judged. The starters have to be valid.
pub fn fill(rules: Schema, starters: [Candidate], goals: [GoalId]) -> List<Candidate> {
  var search = Search { rules, unfilled: Set.of(goals) }
  for starter in starters { search.offer(starter) }

  take search.found
}

type Search { rules: read Schema, unfilled: Set<GoalId>, found: List<Candidate> = [] }

// Keeps a candidate if it fills a goal.
fn Search.offer(edit self, candidate: Candidate) {
  judged = evaluator.evaluate(@rules, Document.parse(candidate.text)) catch _ { return }
  if not judged.goals.has_any(@unfilled) { return }

  @unfilled.remove_all(judged.goals)
  @found.push(candidate)
}

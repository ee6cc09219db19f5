// Looks for documents that earn the goals which a survey lacks, by giving valid ones turns to be
// changed.
import ../json/change { Change }
import ../json/value { Document, Value }
import ../judging/evaluator
import ../rules/schema { GoalId, Schema }
import ./findings { Candidate, Findings, Trial }
import ./growth { Grower }
import ./recipes { Aim }
import ./turn { Turn, walk }

// Returns the documents that each filled one of the goals, in the order in which they were found.
// Each of them can be judged. The starters have to be valid.
pub fn fill(rules: Schema, starters: [Candidate], goals: [GoalId]) -> List<Candidate> {
  max_size = starters.map(starter => starter.max_size).max() else return []
  var search = Search { findings: Findings.new(goals), grower: Grower.new(max_size) }
  for starter in starters {
    judged = evaluator.evaluate(rules, Document.parse(starter.text)) catch _ {
      panic("a valid starter has been judged")
    }

    _ = search.findings.offer(Trial { candidate: starter, judged })
    search.to_change.push_back(starter)
  }

  // Growing comes last, since a grown document could otherwise take a goal from a fuller one, whose
  // own turn would have reached further.
  aims = recipes.aims(rules, search.findings.unfilled, max_size)
  while not search.findings.unfilled.is_empty() {
    if search.to_change.pop_front() is some(candidate) {
      search.change(rules, aims, candidate)
    } else {
      search.grow(rules, search.to_grow.pop_front() else break)
    }
  }

  search.findings.finish()
}

// A valid document waits for its turn in `to_change`. If it has an empty array, it then waits in
// `to_grow` for a second turn.
type Search {
  findings: Findings,
  grower: Grower,
  to_change: Deque<Candidate> = Deque(),
  to_grow: Deque<Candidate> = Deque(),
}

// Tries the change for each unfilled goal, wherever its subschema is applied.
fn Search.change(edit self, rules: Schema, aims: [List<Aim>], take candidate: Candidate) {
  var can_grow = false
  walk(rules, candidate, (edit turn, applied) => {
    value = turn.path.end
    for node in applied.all {
      for aim in aims[node] { @pursue(edit turn, aim, value) }
    }

    if growth.can_grow(value) { can_grow = true }
  })

  if can_grow { @to_grow.push_back(candidate) }
}

// Keeps the first of a goal's changes that earns it. The value is at the end of the turn's path.
fn Search.pursue(edit self, edit turn: Turn, aim: Aim, value: Value) {
  if not @findings.unfilled.has(aim.goal) { return }

  source = turn.source
  max_size = turn.candidate.max_size
  _ = aim.recipe.try_changes(
    source,
    value,
    max_size,
    change => @attempt(edit turn, aim.goal, change),
  )
}

// Keeps the result of a change if it earns the goal, and returns whether it did.
fn Search.attempt(edit self, edit turn: Turn, goal: GoalId, change: Change) -> Bool {
  if not turn.screen.may_earn(goal, turn.path, change) { return false }

  trial = turn.trial(change) else return false
  if not trial.judged.goals.has(goal) { return false }

  if trial.judged.is_accepted { @to_change.push_back(trial.candidate) }
  turn.offer(edit @findings, trial)
}

fn Search.grow(edit self, rules: Schema, candidate: Candidate) {
  walk(rules, candidate, (edit turn, applied) => {
    if not growth.can_grow(turn.path.end) { return }

    grown = @grower.grow(rules, edit turn, applied.direct, edit @findings)
    for valid in take grown { @to_change.push_back(valid) }
  })
}

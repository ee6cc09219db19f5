// The documents that a search makes, and which of them it has kept.
import ../judging/outcome { Outcome }
import ../rules/schema { GoalId }

// How many bytes longer than its starter a suggestion may be.
const max_growth = 1_000_000

// A starter, which is given by its name, after the changes at these JSON Pointers.
pub data Candidate { starter: Text, text: Text, changed: List<Text>, max_size: Int }

pub fn Candidate.unchanged(name: Str, text: Str) -> Candidate {
  Candidate { starter: name, text, changed: [], max_size: text.size + max_growth }
}

// A candidate that has been judged.
pub data Trial { candidate: Candidate, judged: Outcome }

pub type Findings { pub readonly unfilled: Set<GoalId>, pub readonly found: List<Candidate> }

pub fn Findings.new(goals: [GoalId]) -> Findings { Findings { unfilled: Set.of(goals), found: [] } }

// Keeps the candidate if it earns a goal that's unfilled, and returns whether it did.
pub fn Findings.offer(edit self, trial: Trial) -> Bool {
  if not trial.judged.goals.has_any(@unfilled) { return false }

  @unfilled.remove_all(trial.judged.goals)
  @found.push(trial.candidate)
  true
}

pub fn Findings.finish(take self) -> List<Candidate> { take @found }

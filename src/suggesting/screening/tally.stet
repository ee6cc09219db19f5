// Adds up the outcomes of an object's fields or an array's items, so that any one of them can be
// left out again without going through the rest.
import ../../json/path { Key }
import ../../judging/outcome { Outcome, accepted }
import ../../rules/schema { GoalId }
import ./chances { Chances, Target, certain }

// `credit` has each goal's key, if only one earned it.
// `faults` joins all the rejections, and `faults_without` has what they'd be without a key's own,
// for the few keys where that differs.
pub type Tally {
  credit: Map<GoalId, Key?> = Map(),
  faults: Outcome = accepted(),
  faults_without: Map<Key, Outcome> = Map(),
}

pub fn Tally.new() -> Tally { Tally {} }

// An outcome with no key is never left out.
pub fn Tally.note(edit self, key: Key?, take judged: Outcome) {
  if judged.is_accepted {
    for goal in judged.goals { @note_credit(key, goal) }
    return
  }

  for other, edit rest in @faults_without {
    if key != other { rest.join(judged) }
  }

  if key is some(own) and not @faults_without.has(own) { @faults_without[own] = @faults }
  @faults.join(judged)
  @faults_without.retain((_, rest) => rest != @faults)
}

pub fn Tally.note_credit(edit self, key: Key?, goal: GoalId) {
  edit holder = @credit.get_or_insert_by(goal, () => copy key)
  if holder != key { holder = none }
}

// Returns true if no one change can cure the faults so far, so that the rest aren't needed.
pub fn Tally.is_lost(self) -> Bool { @faults.is_settled() and @faults_without.is_empty() }

pub fn Tally.chances_without(self, key: Key, target: Target) -> Chances {
  faults = @faults_without.get(key) else @faults
  if not faults.is_accepted { return certain(false, target.is_in(faults.goals)) }

  certain(true, match target {
    :goal(only) => @is_credited_without(key, only)
    :any_of(goals) if goals.size < @credit.size =>
      goals.any(goal => @is_credited_without(key, goal))
    :any_of(goals) => @credit.any((goal, holder) => goals.has(goal) and holder != key)
    :under(_) => false
  })
}

fn Tally.is_credited_without(self, key: Key, goal: GoalId) -> Bool {
  @credit.get(goal) is some(holder) and holder != key
}

// Rules out a change that can't earn its goal, without judging the whole document again. A goal
// that no change earns is tried at every place in every document, so this is what keeps a search
// quick.
//
// It has to be exact. To stop a change that would earn its goal leaves the goal unfilled, and to
// let one through in vain costs a pass over the document for each of its rows.
import ../../json/change { Change }
import ../../json/path { Path }
import ../../json/value { Document }
import ../../rules/schema { GoalId, Schema }
import ./forecast { Forecast }
import ./question { Question }

// Screens the changes to one document. A constraint is only earned if deleting it would get the
// document accepted, so `without` has a second forecast for each one that has got that far.
pub type Screen {
  rules: read Schema,
  pub forecast: Forecast,
  without: Map<GoalId, Forecast> = Map(),
}

pub fn Screen.new(rules: Schema, document: Document) -> Screen {
  Screen { rules, forecast: Forecast.new(rules, document) }
}

pub fn Screen.may_earn(edit self, goal: GoalId, path: Path, change: Change) -> Bool {
  asked = Question.new(:goal(goal), path, :one(change))

  // A constraint may be blamed at every place, and yet never be earned, as when deleting a const
  // from a oneOf would make other values match twice. So a second forecast that exists goes first.
  if edit @without.get(goal) is some(second) {
    return second.answer(asked).may_pass and @forecast.answer(asked).may_blame
  }

  chances = @forecast.answer(asked)
  if @rules.goals[goal].kind.needs_valid { return chances.may_credit }
  chances.may_blame
    and @without.get_or_insert(goal, @forecast.without(@rules, goal)).answer(asked).may_pass
}

// Two faults may each come down to a different one of the goals, so a rejection is traced to one.
// allow(may-not-terminate): each call has half as many goals.
pub fn Screen.may_earn_any(edit self, goals: Set<GoalId>, path: Path, change: Change) -> Bool {
  if goals.size <= 1 { return goals.any(goal => @may_earn(goal, path, change)) }

  chances = @forecast.chances(:any_of(goals), path, :one(change))
  if not chances.may_blame { return chances.may_credit }
  goals.keys().chunks(goals.size.ceil_div(2)).any(half => @may_earn_any(Set.of(half), path, change))
}

// Drops the second forecasts of goals that have been filled. Each may hold as much as the document.
pub fn Screen.forget(edit self, filled: Set<GoalId>) {
  for goal in filled { _ = @without.swap_remove(goal) }
}

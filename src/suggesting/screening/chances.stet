// An outcome that's only partly known, as far as it concerns a target.
import ../../judging/outcome { Outcome }
import ../../rules/schema { GoalId, NodeId }

// What a change is meant to earn: one goal, or any of several. Or else it's any credit for the
// changed value under a subschema that's applied to it.
pub type Target = goal(GoalId) | any_of(read Set<GoalId>) | under(NodeId)

pub fn Target.has(self, goal: GoalId?) -> Bool {
  match self {
    :goal(only) => goal == only
    :any_of(goals) => goal is some(id) and goals.has(id)
    :under(_) => false
  }
}

pub fn Target.is_under(self, node: NodeId) -> Bool { self is :under(applied) and applied == node }

pub fn Target.is_in(self, earned: Set<GoalId>) -> Bool {
  match self {
    :goal(only) => earned.has(only)
    :any_of(goals) => earned.has_any(goals)
    :under(_) => false
  }
}

// What may come of judging a value. It may pass, and if so be credited with the target. It may
// fail, and if so all its failures may be blamed on the target.
pub data Chances { may_pass: Bool, may_credit: Bool, may_fail: Bool, may_blame: Bool }

pub const impossible = Chances {
  may_pass: false,
  may_credit: false,
  may_fail: false,
  may_blame: false,
}

pub fn certain(is_accepted: Bool, has_goal: Bool = false) -> Chances {
  Chances {
    may_pass: is_accepted,
    may_credit: is_accepted and has_goal,
    may_fail: not is_accepted,
    may_blame: not is_accepted and has_goal,
  }
}

pub fn known(judged: Outcome, target: Target) -> Chances {
  certain(judged.is_accepted, target.is_in(judged.goals))
}

pub fn unsure(may_earn: Bool) -> Chances {
  certain(true, may_earn).either(certain(false, may_earn))
}

pub fn Chances.either(self, other: Chances) -> Chances {
  Chances {
    may_pass: @may_pass or other.may_pass,
    may_credit: @may_credit or other.may_credit,
    may_fail: @may_fail or other.may_fail,
    may_blame: @may_blame or other.may_blame,
  }
}

// Combines two parts that the value has to satisfy, as Outcome.join does.
pub fn Chances.joined(self, other: Chances) -> Chances {
  may_pass = @may_pass and other.may_pass
  Chances {
    may_pass,
    may_credit: may_pass and (@may_credit or other.may_credit),
    may_fail: @may_fail or other.may_fail,
    may_blame: (@may_blame or other.may_blame) and not @is_hopeless() and not other.is_hopeless(),
  }
}

pub fn Chances.is_hopeless(self) -> Bool { not @may_pass and not @may_blame }
pub fn Chances.may_earn(self) -> Bool { @may_credit or @may_blame }

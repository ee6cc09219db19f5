// Values that may be put in at one place, for the screen to consider all at once.
import ../../json/change { Replacement }
import ../../judging/evaluator { judge_against }
import ../../rules/schema { GoalId, NodeId, Schema }
import ./chances { Chances, Target, certain, known }

// For some subschemas, `earned` has all that the values earn against them, by verdict. That saves
// judging each value again at every place.
pub type Replacements {
  pub readonly all: List<Replacement>,
  earned: Map<NodeId, Map<Bool, Set<GoalId>>>,
}

pub fn Replacements.judged(rules: Schema, texts: [Text], subschemas: [NodeId]) -> Replacements {
  all = texts.filter_map(text => Replacement.of(text))
  var earned = Map<NodeId, Map<Bool, Set<GoalId>>>()
  for node in subschemas {
    outcomes = all.map(new => judge_against(rules, node, new.document)) catch TooDeep(_) {
      continue
    }

    edit by_verdict = earned.get_or_insert(node, Map())
    for judged in outcomes {
      by_verdict.get_or_insert(judged.is_accepted, Set()).add_all(judged.goals)
    }
  }

  Replacements { all, earned }
}

// Returns what may come of judging one of the values, perhaps with a constraint deleted.
pub fn Replacements.chances(
  self,
  rules: Schema,
  node: NodeId,
  target: Target,
  deleted: GoalId?,
) -> Chances {
  var total = chances.impossible
  if deleted is none and @earned.get(node) is some(by_verdict) {
    for is_accepted, goals in by_verdict {
      total = total.either(certain(is_accepted, target.is_in(goals)))
    }
  } else {
    for new in @all {
      total = total.either(known(judge_against(rules, node, new.document, deleted), target))
    }
  }

  total
}

// The rules of credit: what a value has earned against a part of a schema, and how that combines
// with what it earned against the other parts.

// If the value was accepted, the goals are those that its acceptance rested on. If it was rejected,
// each goal is a constraint that every one of its failures comes down to.
pub type Outcome { pub readonly is_accepted: Bool, pub readonly goals: Set<Int> }

pub fn accepted() -> Outcome { Outcome { is_accepted: true, goals: Set() } }

pub fn rejected(reasons: [Int]) -> Outcome {
  Outcome { is_accepted: false, goals: Set.of(reasons) }
}

// Credits a goal that only an accepted value can earn.
pub fn Outcome.earning(take self, goal: Int) -> Outcome {
  claim result.is_accepted == old @is_accepted
  claim every other: Int {
    result.goals.has(other) == ((old @goals).has(other) or (other == goal and result.is_accepted))
  }

  if @is_accepted { @goals.add(goal) }
  self
}

// Combines this with the outcome of another part that the value has to satisfy too.
pub fn Outcome.join(edit self, take other: Outcome) {
  claim @is_accepted == (old @is_accepted and old other.is_accepted)
  claim if @is_accepted {
    every goal: Int {
      @goals.has(goal) == ((old @goals).has(goal) or (old other.goals).has(goal))
    }
  }

  // A rejection keeps nothing from a part that passed, and no reason that leaves a failure
  // standing.
  claim if not @is_accepted {
    every goal: Int {
      @goals.has(goal) == (is_cured_by(old self, goal) and is_cured_by(old other, goal))
    }
  }

  match (@is_accepted, other.is_accepted) {
    (true, true) if @goals.is_empty() => self = other  // This saves copying its goals.
    (true, true) => @goals.add_all(other.goals)
    (true, false) => self = other
    (false, true) => {}
    (false, false) => @goals.retain(goal => other.goals.has(goal))
  }
}

spec fn is_cured_by(part: Outcome, reason: Int) -> Bool {
  part.is_accepted or part.goals.has(reason)
}

// Returns true if nothing that's joined to this can change it.
pub fn Outcome.is_settled(self) -> Bool { not @is_accepted and @goals.is_empty() }

// Combines the outcomes of alternatives, of which the value has to satisfy at least one.
pub fn any_of(alternatives: [Outcome]) -> Outcome {
  claim result.is_accepted == any alternative in alternatives { alternative.is_accepted }

  // An accepted value earns no credit inside an alternative that it failed.
  claim if result.is_accepted {
    every goal in result.goals {
      any alternative in alternatives { alternative.is_accepted and alternative.goals.has(goal) }
    }
  }

  // It earns what its only match did. Where two match, the verdict rests on neither.
  claim every i, matched in alternatives {
    if matched.is_accepted {
      if any j in 0..alternatives.size { j != i and alternatives[j].is_accepted } {
        result.goals.is_empty()
      } else {
        result.goals == matched.goals
      }
    }
  }

  // Curing any one alternative would cure a rejection.
  claim if not result.is_accepted {
    every goal: Int {
      result.goals.has(goal) == any alternative in alternatives { alternative.goals.has(goal) }
    }
  }

  if alternatives.find_where(alternative => alternative.is_accepted) is some(first) {
    is_only_match = alternatives.find_last_where(alternative => alternative.is_accepted) == first
    return if is_only_match { alternatives[first] } else { accepted() }
  }

  var reasons = Set<Int>()
  for alternative in alternatives { reasons.add_all(alternative.goals) }
  Outcome { is_accepted: false, goals: reasons }
}

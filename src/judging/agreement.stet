// The terms and lemmas for proving that each step of the evaluator agrees with meaning.stet.
part of evaluator

spec fn Purpose.deleted(self) -> GoalId? {
  if self is :verdict_without(lifted) { lifted } else { none }
}

// A pass with this purpose can say what the reading makes of a value.
spec fn suits(reading: Reading, rules: Schema, purpose: Purpose, depth: Depth) -> Bool {
  identical(reading.rules, rules)
    and reading.depth >= depth.levels
    and (reading.excused is none or purpose == :reasons)
    and reading.deleted == purpose.deleted()
}

spec fn Run.answers(self, reading: Reading) -> Bool { suits(reading, @schema, @purpose, @depth) }

// The fact is true of every reading that this pass can speak for.
spec fn Run.holds(self, fact: fn(Reading) -> Bool) -> Bool {
  every reading: Reading {
    if @answers(reading) { fact(reading) }
  }
}

spec fn Run.is_verdict(self, outcome: Outcome, passes: fn(Reading) -> Bool) -> Bool {
  every reading: Reading {
    if @answers(reading) { is_pass(outcome, reading) == passes(reading) }
  }
}

// Only a pass for the plain verdict is asked what an accepted value earns.
spec fn Run.is_credit(self, outcome: Outcome, earns: fn(Reading, GoalId) -> Bool) -> Bool {
  every reading: Reading {
    if @answers(reading) and @purpose == :verdict and outcome.is_accepted {
      every goal: GoalId { outcome.goals.has(goal) == earns(reading, goal) }
    }
  }
}

spec fn Run.continues(self, earlier: Run) -> Bool {
  identical(@schema, earlier.schema)
    and @purpose == earlier.purpose
    and identical(@parts, earlier.parts)
    and @depth.levels >= earlier.depth.levels
}

// The value was accepted, or all its failures come down to the constraint that the reading excuses.
spec fn is_pass(outcome: Outcome, reading: Reading) -> Bool {
  outcome.is_accepted or (reading.excused is some(reason) and outcome.goals.has(reason))
}

// Once all the readings from some depth on give one answer, that's the answer.
proof fn deep_readings_decide(
  terms: Terms,
  enough: Depth,
  answer: Bool,
  fact: fn(Reading) -> Bool,
) {
  require terms.holds_from(enough, reading => fact(reading) == answer)
  claim terms.holds(fact) == answer

  prove every other: Depth {
    if not answer { not terms.holds_from(other, fact) }
  } by {
    reading = Reading {
      rules: terms.rules,
      deleted: terms.deleted,
      excused: terms.excused,
      depth: max(enough.levels, other.levels),
    }

    prove fact(reading) == answer
  }

  prove if answer { terms.holds_from(enough, fact) }
}

proof fn verdict_is_final(terms: Terms, document: Value, enough: Depth, answer: Bool) {
  require terms.holds_from(enough, reading => reading.passes(schema.root, document) == answer)
  claim terms.accepts(document) == answer

  deep_readings_decide(terms, enough, answer, reading => reading.passes(schema.root, document))
}

proof fn reasons_are_final(rules: Schema, document: Value, enough: Depth, found: Outcome) {
  require not found.is_accepted
  require every reading: Reading {
    if suits(reading, rules, :reasons, enough) {
      is_pass(found, reading) == reading.passes(schema.root, document)
    }
  }

  claim every goal: GoalId {
    found.goals.has(goal) == Terms { rules, excused: goal }.accepts(document)
  } by {
    verdict_is_final(Terms { rules, excused: goal }, document, enough, found.goals.has(goal))
  }
}

proof fn credit_is_final(rules: Schema, document: Value, enough: Depth, found: Outcome) {
  require every reading: Reading {
    if suits(reading, rules, :verdict, enough) {
      every goal: GoalId {
        found.goals.has(goal) == reading.earns(schema.root, document, goal)
      }
    }
  }

  claim every goal: GoalId {
    found.goals.has(goal) == meaning.is_earned(rules, document, goal)
  } by {
    deep_readings_decide(
      Terms { rules },
      enough,
      found.goals.has(goal),
      reading => reading.earns(schema.root, document, goal),
    )
  }
}

proof fn several_accepted(outcomes: [Outcome]) {
  claim (outcomes.count(tried => tried.is_accepted) > 1) == any i, first in outcomes {
    any j, second in outcomes { i != j and first.is_accepted and second.is_accepted }
  }
}

proof fn field_is_its_subschemas(fields: Fields, member: Member, nodes: [NodeId]) {
  require every node: NodeId { nodes.has(node) == fields.applies_to(member.name, node) }
  claim every reading: Reading {
    reading.passes_field(fields, member)
      == every at in 0..nodes.size { reading.passes(nodes[at], member.value) }
  }

  claim every reading: Reading {
    every goal: GoalId {
      reading.earns_in_field(fields, member, goal)
        == any at in 0..nodes.size { reading.earns(nodes[at], member.value, goal) }
    }
  }
}

// The terms and lemmas for proving that each step of the evaluator agrees with meaning.stet.
part of evaluator

spec fn Purpose.deleted(self) -> GoalId? {
  if self is :verdict_without(lifted) { lifted } else { none }
}

// A pass with this purpose can say what the reading makes of a value.
spec fn suits(reading: Reading, rules: Schema, purpose: Purpose, depth: Depth) -> Bool {
  identical(reading.rules, rules)
    and reading.depth >= depth.levels
    and (reading.excused is none or purpose == :reasons)
    and reading.deleted == purpose.deleted()
}

spec fn Run.answers(self, reading: Reading) -> Bool { suits(reading, @schema, @purpose, @depth) }

// The fact is true of every reading that this pass can speak for.
spec fn Run.holds(self, fact: fn(Reading) -> Bool) -> Bool {
  every reading: Reading {
    if @answers(reading) { fact(reading) }
  }
}

spec fn Run.is_verdict(self, outcome: Outcome, passes: fn(Reading) -> Bool) -> Bool {
  every reading: Reading {
    if @answers(reading) { is_pass(outcome, reading) == passes(reading) }
  }
}

spec fn Run.continues(self, earlier: Run) -> Bool {
  identical(@schema, earlier.schema)
    and @purpose == earlier.purpose
    and identical(@parts, earlier.parts)
    and @depth.levels >= earlier.depth.levels
}

// The value was accepted, or all its failures come down to the constraint that the reading excuses.
spec fn is_pass(outcome: Outcome, reading: Reading) -> Bool {
  outcome.is_accepted or (reading.excused is some(reason) and outcome.goals.has(reason))
}

// Once all the readings from some depth on give one answer, that's the answer.
proof fn deep_readings_decide(
  terms: Terms,
  enough: Depth,
  answer: Bool,
  fact: fn(Reading) -> Bool,
) {
  require terms.holds_from(enough, reading => fact(reading) == answer)
  claim terms.holds(fact) == answer

  prove every other: Depth {
    if not answer { not terms.holds_from(other, fact) }
  } by {
    reading = Reading {
      rules: terms.rules,
      deleted: terms.deleted,
      excused: terms.excused,
      depth: max(enough.levels, other.levels),
    }

    prove fact(reading) == answer
  }

  prove if answer { terms.holds_from(enough, fact) }
}

proof fn verdict_is_final(terms: Terms, document: Value, enough: Depth, answer: Bool) {
  require terms.holds_from(enough, reading => reading.passes(schema.root, document) == answer)
  claim terms.accepts(document) == answer

  deep_readings_decide(terms, enough, answer, reading => reading.passes(schema.root, document))
}

proof fn reasons_are_final(rules: Schema, document: Value, enough: Depth, found: Outcome) {
  require not found.is_accepted
  require every reading: Reading {
    if suits(reading, rules, :reasons, enough) {
      is_pass(found, reading) == reading.passes(schema.root, document)
    }
  }

  claim every goal: GoalId {
    found.goals.has(goal) == Terms { rules, excused: goal }.accepts(document)
  } by {
    verdict_is_final(Terms { rules, excused: goal }, document, enough, found.goals.has(goal))
  }
}

proof fn several_accepted(outcomes: [Outcome]) {
  claim (outcomes.count(tried => tried.is_accepted) > 1) == any i, first in outcomes {
    any j, second in outcomes { i != j and first.is_accepted and second.is_accepted }
  }
}

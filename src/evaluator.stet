// Judges a document against a schema, and finds the goals that its verdict rests on.
import ./outcome { Outcome, accepted, rejected }
import ./schema { GoalId, Limit, NodeId, Rule, Schema, SizeLimit, Types, Values }
import ./value { Value }

pub fn evaluate(rules: Schema, document: Value) -> Outcome {
  var run = Run { schema: rules }
  run.node(schema.root, document).earning(rules.accepted)
}

// One pass over one document.
type Run { schema: read Schema }

fn Run.node(edit self, node: NodeId, value: Value) -> Outcome {
  var total = accepted()
  for rule in @schema.nodes[node].rules {
    total.join(@rule(rule, value))
    if total.is_settled() { break }
  }

  total
}

// A rule about one type of value accepts the other types, and awards them nothing.
fn Run.rule(edit self, rule: Rule, value: Value) -> Outcome {
  match rule {
    :nothing(broken) => @reject([broken])
    :types(types) => @types(types, value)
    :values(values) => @values(values, value)
    :number_limit(bound, limit) => {
      :number(number) = value.content else return accepted()
      @limit(limit, number.compare(bound))
    }
    :size_limit(measure, limit) => {
      size = measure.size_of(value.content) else return accepted()
      @size_limit(limit, size)
    }
    :multiple_of(divisor, broken) => {
      :number(number) = value.content else return accepted()
      @demand(number.is_multiple_of(divisor), broken)
    }
  }
}

fn Run.reject(self, reasons: [GoalId]) -> Outcome { rejected(reasons) }

fn Run.demand(self, holds: Bool, broken: GoalId) -> Outcome {
  if holds { accepted() } else { @reject([broken]) }
}

fn choosing(chosen: GoalId?) -> Outcome {
  if chosen is some(goal) { accepted().earning(goal) } else { accepted() }
}

fn Run.types(self, types: Types, value: Value) -> Outcome {
  match types.options.filter(option => option.0.includes(value.content)) {
    [] => @reject([types.broken])
    [(_, chosen)] => choosing(chosen)
    else => accepted()  // It's both an integer and a number, so the verdict rests on neither.
  }
}

fn Run.values(self, values: Values, value: Value) -> Outcome {
  chosen = values.options.get(value.json()) else return @reject([values.broken])
  choosing(chosen)
}

fn Run.size_limit(self, limit: SizeLimit, size: Int) -> Outcome {
  @limit(limit.limit, (size - limit.bound).sign())
}

// The order is -1, 0 or 1 if the value is below, at or above the limit.
fn Run.limit(self, limit: Limit, order: Int) -> Outcome {
  if order != 0 {
    return @demand((order < 0) == (limit.side == :upper), limit.broken)
  }

  if limit.is_exclusive { return @reject([limit.broken, limit.at_limit]) }
  accepted().earning(limit.at_limit)
}

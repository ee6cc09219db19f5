// Judges a document against a schema, and finds the goals that its verdict rests on.
part leftovers

import ./outcome { Outcome, accepted, rejected }
import ./patterns/matching
import ./schema { Alternatives, Branch, Conditional, Contains, Fields, GoalId, Items, Limit }
import ./schema { Leftovers, NodeId, Required, Rule, Schema, SizeLimit, Types, Values }
import ./value { Member, Value, find_member }

pub fn evaluate(rules: Schema, document: Value) -> Outcome {
  verdict = judge(rules, document, :verdict)
  if verdict.is_accepted { return verdict.earning(rules.accepted) }

  // One fault can hide another. With it cured, a oneOf may turn out to match twice. So each reason
  // is confirmed by judging the document again without that constraint.
  reasons = judge(rules, document, :reasons).goals.keys()
  rejected(reasons.filter(reason => judge(rules, document, :verdict_without(reason)).is_accepted))
}

// Only a search for reasons has to look past a subschema's first failure. The others give none, so
// their rejections are settled at once, which saves a lot where there are many alternatives.
type Purpose = verdict | reasons | verdict_without(GoalId)

fn judge(rules: Schema, document: Value, purpose: Purpose) -> Outcome {
  var run = Run { schema: rules, purpose }
  run.node(schema.root, document)
}

// One pass over one document.
type Run { schema: read Schema, purpose: Purpose, remembered: Map<(NodeId, Int), Outcome> = Map() }

// References can chain subschemas without end, so this keeps a run within the stack.
pub const max_nested_subschemas = 4_096

// allow(deep-input): a document may nest 500 deep, and a test runs all the way to this limit.
fn Run.node(edit self, node: NodeId, value: Value) -> Outcome {
  max_depth max_nested_subschemas

  var total = accepted()
  for rule in @schema.nodes[node].rules {
    total.join(@rule(rule, value))
    if total.is_settled() { break }
  }

  total
}

fn Run.rule(edit self, rule: Rule, value: Value) -> Outcome {
  match (rule, value.content) {
    (:nothing(broken), _) => @reject([broken])
    (:types(types), _) => @types(types, value)
    (:values(values), _) => @values(values, value)
    (:also(node), _) => @node(node, value)
    (:reference(node), _) => @node_once(node, value)
    (:alternatives(alternatives), _) => @alternatives(alternatives, value)
    (:excluded(node, broken), _) => {
      is_match = @node(node, value).is_accepted
      @demand(not is_match, broken)
    }
    (:conditional(conditional), _) => @conditional(conditional, value)
    (:lone_condition(_), _) => accepted()
    (:leftovers(leftovers), _) => @leftovers(leftovers, value)
    (:size_limit(measure, limit), content) => {
      size = measure.size_of(content) else return accepted()
      @size_limit(limit, size)
    }
    (:number_limit(bound, limit), :number(number)) => @limit(limit, number.compare(bound))
    (:multiple_of(divisor, broken), :number(number)) =>
      @demand(number.is_multiple_of(divisor), broken)
    (:pattern(pattern, broken), :string(text)) => @demand(matching.is_found(pattern, text), broken)
    (:required(required), :object(members)) => @required(required, members)
    (:fields(fields), :object(members)) => @fields(fields, members)
    (:field_names(node), :object(members)) => @field_names(node, members)
    (:items(rule_for_items), :array(items)) => @items(rule_for_items, items)
    (:contains(contains), :array(items)) => @contains(contains, items)
    (:unique_items(broken), :array(items)) => @demand(are_unique(items), broken)

    // A rule about one type of value accepts the other types, and awards them nothing.
    (:number_limit(_, _) | :multiple_of(_, _) | :pattern(_, _), _) => accepted()
    (:required(_) | :fields(_) | :field_names(_), _) => accepted()
    (:items(_) | :contains(_) | :unique_items(_), _) => accepted()
  }
}

fn Run.reject(self, reasons: [GoalId]) -> Outcome {
  match @purpose {
    :reasons => rejected(reasons)
    :verdict_without(lifted) if reasons.has(lifted) => accepted()
    :verdict | :verdict_without(_) => rejected([])
  }
}

fn Run.demand(self, holds: Bool, broken: GoalId) -> Outcome {
  if holds { accepted() } else { @reject([broken]) }
}

fn choosing(chosen: GoalId?) -> Outcome {
  if chosen is some(goal) { accepted().earning(goal) } else { accepted() }
}

fn Run.types(self, types: Types, value: Value) -> Outcome {
  match types.options.filter(option => option.0.includes(value.content)) {
    [] => @reject([types.broken])
    [(_, chosen)] => choosing(chosen)
    else => accepted()  // It's both an integer and a number, so the verdict rests on neither.
  }
}

fn Run.values(self, values: Values, value: Value) -> Outcome {
  chosen = values.options.get(value.json()) else return @reject([values.broken])
  choosing(chosen)
}

fn Run.size_limit(self, limit: SizeLimit, size: Int) -> Outcome {
  @limit(limit.limit, (size - limit.bound).sign())
}

// The order is -1, 0 or 1 if the value is below, at or above the limit.
fn Run.limit(self, limit: Limit, order: Int) -> Outcome {
  if order != 0 {
    return @demand((order < 0) == (limit.side == :upper), limit.broken)
  }

  if limit.is_exclusive { return @reject([limit.broken, limit.at_limit]) }
  accepted().earning(limit.at_limit)
}

fn Run.required(self, required: Required, members: [Member]) -> Outcome {
  if required.when_present is some(other) and find_member(members, other) is none {
    return accepted()
  }

  @demand(find_member(members, required.name) is not none, required.broken)
}

fn Run.fields(edit self, fields: Fields, members: [Member]) -> Outcome {
  // This is only a shortcut, which turns away most of the objects that another alternative is for.
  for name in fields.tags {
    at = find_member(members, name) else continue
    tag = @node(fields.named[name].node, members[at].value)
    if tag.is_settled() { return tag }
  }

  var total = accepted()
  for member in members {
    for node in fields.subschemas_for(member.name) { total.join(@node(node, member.value)) }
    if total.is_settled() { return total }
  }

  for name, field in fields.named {
    presence = field.presence else continue
    is_present = find_member(members, name) is not none
    total = total.earning(if is_present { presence.present } else { presence.absent })
  }

  total
}

fn Run.field_names(edit self, node: NodeId, members: [Member]) -> Outcome {
  var total = accepted()
  for member in members { total.join(@node(node, member.name_as_value())) }
  total
}

fn Run.items(edit self, rule: Items, items: [Value]) -> Outcome {
  var total = accepted()
  for index, item in items {
    node = rule.prefix.get(index) else rule.rest else break
    total.join(@node(node, item))
    if total.is_settled() { break }
  }

  total
}

fn are_unique(items: [Value]) -> Bool { Set.of(items.map(item => item.json())).size == items.size }

// Remembers its answer. If each alternative of a recursive schema judged the same contents anew,
// the time would double with each level of the document.
fn Run.node_once(edit self, node: NodeId, value: Value) -> Outcome {
  if @remembered.get((node, value.id)) is some(known) { return known }

  found = @node(node, value)
  @remembered[(node, value.id)] = found
  found
}

fn Run.alternatives(edit self, alternatives: Alternatives, value: Value) -> Outcome {
  outcomes = alternatives.options.map(option => @node(option.node, value).earning(option.chosen))
  if alternatives.overlap is some(overlap) and outcomes.count(tried => tried.is_accepted) > 1 {
    return @reject([overlap])
  }

  outcome.any_of(outcomes)
}

fn Run.conditional(edit self, conditional: Conditional, value: Value) -> Outcome {
  match conditional.condition {
    :matches(node) => {
      var condition = @node(node, value)
      if not condition.is_accepted { return @branch(conditional.otherwise, value) }
      condition.join(@branch(conditional.then, value))
      condition
    }
    :has_field(name) => {
      :object(members) = value.content else return accepted()
      is_met = find_member(members, name) is not none
      @branch(if is_met { conditional.then } else { conditional.otherwise }, value)
    }
  }
}

fn Run.branch(edit self, branch: Branch, value: Value) -> Outcome {
  checked = if branch.node is some(node) { @node(node, value) } else { accepted() }
  checked.earning(branch.taken)
}

fn Run.contains(edit self, contains: Contains, items: [Value]) -> Outcome {
  var matches = items.map(item => @node(contains.node, item))
  matches.retain(tried => tried.is_accepted)
  var (total, needed) = match contains.fewest {
    :one(broken) => (@demand(not matches.is_empty(), broken), 1)
    :stated(limit) => (@size_limit(limit, matches.size), limit.bound)
  }

  if contains.most is some(limit) { total.join(@size_limit(limit, matches.size)) }

  // As with alternatives, the verdict rests on the matches only if there's none to spare.
  if matches.size == needed {
    for matched in take matches { total.join(matched) }
  }

  total
}

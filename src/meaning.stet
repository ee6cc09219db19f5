// What a schema's rules mean, said plainly, with no shortcuts and nothing remembered. The evaluator
// is proved to agree with this, so the two must stay apart.
//
// Both use the same tests of a single value, such as matching a pattern or comparing two numbers.
// Those are only tested.
part credit

import ./json/value { Content, Member, Value, are_unique, find_member, name_of }
import ./patterns/matching
import ./rules/schema {
  Alternatives, Branch, Condition, Conditional, Contains, Field, Fields, GoalId, Items, Leftovers,
  Limit, NodeId, Rule, Schema, SizeLimit, Types,
}

pub spec fn is_valid(rules: Schema, document: Value) -> Bool { Terms { rules }.accepts(document) }

// Nothing else is wrong with a rejected document, and deleting this constraint would get it
// accepted.
pub spec fn is_sole_reason(rules: Schema, document: Value, constraint: GoalId) -> Bool {
  Terms { rules, excused: constraint }.accepts(document)
    and Terms { rules, deleted: constraint }.accepts(document)
}

// A deleted constraint always holds. An excused one isn't counted as a fault, but still decides
// which conditions and alternatives a value matches. So a value passes with a constraint excused if
// nothing else is wrong with it.
pub spec data Terms { rules: Schema, deleted: GoalId? = none, excused: GoalId? = none }

pub spec fn Terms.accepts(self, document: Value) -> Bool {
  @holds(reading => reading.passes(schema.root, document))
}

// References can form cycles, so a reading gives up at some depth. A fact holds if it's true of all
// the readings that go deep enough.
pub spec data Reading { rules: Schema, deleted: GoalId?, excused: GoalId?, depth: Int }
pub spec data Depth { levels: Int }

pub spec fn Terms.holds(self, fact: fn(Reading) -> Bool) -> Bool {
  any enough: Depth { @holds_from(enough, fact) }
}

pub spec fn Terms.holds_from(self, enough: Depth, fact: fn(Reading) -> Bool) -> Bool {
  every reading: Reading {
    if identical(reading.rules, @rules)
        and reading.deleted == @deleted
        and reading.excused == @excused
        and reading.depth >= enough.levels {
      fact(reading)
    }
  }
}

pub spec fn Reading.deeper(self) -> Reading { Reading { ..self, depth: @depth - 1 } }
pub spec fn Reading.strictly(self) -> Reading { Reading { ..self, excused: none } }

pub spec fn Reading.forgives(self, constraint: GoalId) -> Bool {
  @deleted == constraint or @excused == constraint
}

pub spec fn Reading.rules_of(self, node: NodeId) -> [Rule] {
  if 0 <= node < @rules.nodes.size { @rules.nodes[node].rules } else { [] }
}

pub spec fn Reading.passes(self, node: NodeId, value: Value) -> Bool {
  decreases (max(@depth, 0), 0)

  @depth > 0 and every rule in @rules_of(node) { @deeper().satisfies(rule, value) }
}

pub spec fn Reading.matches(self, node: NodeId, value: Value) -> Bool {
  decreases (max(@depth, 0), 1)

  @strictly().passes(node, value)
}

pub spec fn Reading.satisfies(self, rule: Rule, value: Value) -> Bool {
  decreases (max(@depth, 0), 10)

  match (rule, value.content) {
    (:also(node) | :reference(node), _) => @passes(node, value)
    (:alternatives(alternatives), _) => @satisfies_one(alternatives, value)
    (:excluded(node, broken), _) => not @matches(node, value) or @forgives(broken)
    (:conditional(conditional), _) => @satisfies_conditional(conditional, value)
    (:leftovers(leftovers), _) => @satisfies_leftovers(leftovers, value)
    (:fields(fields), :object(members)) => @passes_fields(fields, members)
    (:field_names(node), :object(members)) => every member in members {
      @passes(node, name_of(member))
    }
    (:items(expected), :array(items)) => @passes_items(expected, items)
    (:contains(contains), :array(items)) =>
      @allows_count(contains, @match_count(contains.node, items, items.size))
    else => @satisfies_constraint(rule, value)
  }
}

// Judges a rule that has no subschemas.
pub spec fn Reading.satisfies_constraint(self, rule: Rule, value: Value) -> Bool {
  match (rule, value.content) {
    (:nothing(broken), _) => @forgives(broken)
    (:types(types), content) =>
      (any option in types.options { option.0.includes(content) }) or @forgives(types.broken)
    (:values(values), _) => values.options.has(value.json()) or @forgives(values.broken)
    (:size_limit(measure, limit), content) => if measure.size_of(content) is some(size) {
      @is_within(limit.limit, size - limit.bound)
    } else {
      true
    }
    (:number_limit(bound, limit), :number(number)) => @is_within(limit, number.compare(bound))
    (:multiple_of(divisor, broken), :number(number)) =>
      (divisor.sign() != 0 and number.is_multiple_of(divisor)) or @forgives(broken)
    (:pattern(pattern, broken), :string(text)) =>
      matching.is_found(pattern, text) or @forgives(broken)
    (:required(required), :object(members)) => find_member(members, required.name) is not none
      or (required.when_present is some(other) and find_member(members, other) is none)
      or @forgives(required.broken)
    (:unique_items(broken), :array(items)) => are_unique(items) or @forgives(broken)
    else => true
  }
}

// The excess is positive for a value that's above the limit, and negative for one below it.
pub spec fn Reading.is_within(self, limit: Limit, excess: Int) -> Bool {
  (if limit.side == :upper { excess < 0 } else { excess > 0 })
    or (excess == 0 and (not limit.is_exclusive or @forgives(limit.at_limit)))
    or @forgives(limit.broken)
}

pub spec fn Reading.passes_fields(self, fields: Fields, members: [Member]) -> Bool {
  decreases (max(@depth, 0), 2)

  every member in members { @passes_field(fields, member) }
}

pub spec fn Reading.passes_field(self, fields: Fields, member: Member) -> Bool {
  decreases (max(@depth, 0), 1)

  every node: NodeId {
    if fields.applies_to(member.name, node) { @passes(node, member.value) }
  }
}

pub spec fn Reading.passes_items(self, rule: Items, items: [Value]) -> Bool {
  decreases (max(@depth, 0), 1)

  every at, item in items {
    if subschema_at(rule, at) is some(node) { @passes(node, item) } else { true }
  }
}

pub spec fn subschema_at(items: Items, at: Int) -> NodeId? {
  if 0 <= at < items.prefix.size { items.prefix[at] } else { items.rest }
}

pub spec fn Reading.satisfies_one(self, alternatives: Alternatives, value: Value) -> Bool {
  decreases (max(@depth, 0), 3)

  if alternatives.overlap is some(overlap) and @matches_several(alternatives, value) {
    @forgives(overlap)
  } else {
    any option in alternatives.options { @passes(option.node, value) }
  }
}

pub spec fn Reading.matches_several(self, alternatives: Alternatives, value: Value) -> Bool {
  decreases (max(@depth, 0), 2)

  any i, first in alternatives.options {
    any j, second in alternatives.options {
      i != j and @matches(first.node, value) and @matches(second.node, value)
    }
  }
}

pub spec fn Reading.meets(self, condition: Condition, value: Value) -> Bool {
  decreases (max(@depth, 0), 2)

  match condition {
    :matches(node) => @matches(node, value)
    :has_field(name) => value.content is :object(members) and find_member(members, name) is not none
  }
}

pub spec fn Reading.branch_for(self, conditional: Conditional, value: Value) -> Branch {
  decreases (max(@depth, 0), 3)

  if @meets(conditional.condition, value) { conditional.then } else { conditional.otherwise }
}

// A dependent schema only concerns objects, so any other value takes neither branch.
pub spec fn concerns(condition: Condition, value: Value) -> Bool {
  condition is :matches(_) or value.content is :object(_)
}

pub spec fn Reading.satisfies_conditional(self, conditional: Conditional, value: Value) -> Bool {
  decreases (max(@depth, 0), 4)

  node = @branch_for(conditional, value).node else return true
  not concerns(conditional.condition, value) or @passes(node, value)
}

// Counts the matches among the first few items.
pub spec fn Reading.match_count(self, node: NodeId, items: [Value], end: Int) -> Int {
  decreases (max(@depth, 0), 2, max(end, 0))

  if not 0 < end <= items.size { return 0 }
  @match_count(node, items, end - 1) + if @matches(node, items[end - 1]) { 1 } else { 0 }
}

pub spec fn Reading.allows_count(self, contains: Contains, count: Int) -> Bool {
  has_enough = match contains.fewest {
    :one(broken) => count > 0 or @forgives(broken)
    :stated(fewest) => @is_within(fewest.limit, count - fewest.bound)
  }

  has_enough
    and if contains.most is some(most) { @is_within(most.limit, count - most.bound) } else { true }
}

pub spec fn Reading.satisfies_leftovers(self, rule: Leftovers, value: Value) -> Bool {
  decreases (max(@depth, 0), 9)

  not rule.container.includes(value.content) or every at, inner in value.contents() {
    @is_evaluated(rule, value, at) or @passes(rule.node, inner)
  }
}

// Some other rule evaluates the value's item or member at this position.
pub spec fn Reading.is_evaluated(self, rule: Leftovers, value: Value, at: Int) -> Bool {
  decreases (max(@depth, 0), 8)

  any node: NodeId {
    @is_in_force(rule.owner, node, value) and @is_evaluated_in(node, rule, value, at)
  }
}

pub spec fn Reading.is_evaluated_in(
  self,
  node: NodeId,
  rule: Leftovers,
  value: Value,
  at: Int,
) -> Bool {
  decreases (max(@depth, 0), 3)

  any other in @rules_of(node) { not is_same(other, rule) and @evaluates(other, value, at) }
}

pub spec fn is_same(other: Rule, rule: Leftovers) -> Bool {
  other is :leftovers(same) and same == rule
}

pub spec fn Reading.evaluates(self, rule: Rule, value: Value, at: Int) -> Bool {
  decreases (max(@depth, 0), 2)

  match (rule, value.content) {
    (:fields(fields), :object(members)) => members.get(at) is some(member)
      and (fields.additional is not none or not fields.is_additional(member.name))
    (:items(items), :array(_)) => at >= 0 and subschema_at(items, at) is not none
    (:contains(contains), :array(items)) =>
      contains.evaluates_matches and items.get(at) is some(item) and @matches(contains.node, item)
    (:leftovers(inner), content) => inner.container.includes(content)
    else => false
  }
}

// The owner leads to the node by applying subschemas to the same value, in any number of steps.
pub spec fn Reading.is_in_force(self, owner: NodeId, node: NodeId, value: Value) -> Bool {
  decreases (max(@depth, 0), 7)

  every nodes: Set<NodeId> {
    if nodes.has(owner) and @is_closed(nodes, value) { nodes.has(node) }
  }
}

pub spec fn Reading.is_closed(self, nodes: Set<NodeId>, value: Value) -> Bool {
  decreases (max(@depth, 0), 6)

  every node in nodes {
    every next: NodeId {
      if @leads_to(node, next, value) { nodes.has(next) }
    }
  }
}

pub spec fn Reading.leads_to(self, node: NodeId, next: NodeId, value: Value) -> Bool {
  decreases (max(@depth, 0), 5)

  any rule in @rules_of(node) { @applies(rule, value, next) }
}

// A subschema that fails still applies if its failure rejects the value anyway (NOTES.md).
pub spec fn Reading.applies(self, rule: Rule, value: Value, node: NodeId) -> Bool {
  decreases (max(@depth, 0), 4)

  match rule {
    :also(applied) | :reference(applied) => node == applied
    :alternatives(alternatives) => (any option in alternatives.options { option.node == node })
      and (@matches(node, value)
        or every option in alternatives.options { not @matches(option.node, value) })
    :lone_condition(condition) => node == condition and @matches(node, value)
    :conditional(conditional) => (conditional.condition is :matches(condition)
        and node == condition
        and @matches(node, value))
      or @branch_for(conditional, value).node == node
    else => false
  }
}

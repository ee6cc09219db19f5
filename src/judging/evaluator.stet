// Judges a document against a schema, and finds the goals that its verdict rests on.
part agreement, leftovers, probe

import graph
import ../json/value { Document, Member, Parts, Value, are_unique, find_member, name_of }
import ../meaning { Depth, Reading, Terms }
import ../patterns/matching
import ../rules/schema {
  Alternatives, Branch, Conditional, Contains, Fields, GoalId, Items, Leftovers, Limit, NodeId,
  Required, Rule, Schema, SizeLimit, Types, Values,
}
import ./outcome { Outcome, accepted, rejected }

pub fn evaluate(rules: Schema, document: Document) -> Outcome {
  claim if succeeds { result.is_accepted == meaning.is_valid(rules, document.root) }

  // A valid document earns what its acceptance rested on, and nothing inside a part that it failed.
  claim if succeeds and result.is_accepted {
    every goal: GoalId {
      result.goals.has(goal)
        == (goal == rules.accepted or meaning.is_earned(rules, document.root, goal))
    }
  }

  // A rejected document earns its sole reasons, and nothing else.
  claim if succeeds and not result.is_accepted {
    every goal: GoalId {
      result.goals.has(goal) == meaning.is_sole_reason(rules, document.root, goal)
    }
  }

  verdict = judge(rules, document, :verdict)
  if verdict.is_accepted { return verdict.earning(rules.accepted) }

  // One fault can hide another. With it cured, a oneOf may turn out to match twice. So each reason
  // is confirmed by judging the document again without that constraint.
  var confirmed = List<GoalId>()
  reasons = judge(rules, document, :reasons).goals.keys()
  for at, reason in reasons {
    invariant every goal: GoalId {
      confirmed.has(goal)
        == (reasons[..at].has(goal) and Terms { rules, deleted: goal }.accepts(document.root))
    }

    if judge(rules, document, :verdict_without(reason)).is_accepted { confirmed.push(reason) }
  }

  rejected(confirmed)
}

// Only a search for reasons has to look past a subschema's first failure. The others give none, so
// their rejections are settled at once, which saves a lot where there are many alternatives.
type Purpose = verdict | reasons | verdict_without(GoalId)

fn judge(rules: Schema, document: Document, purpose: Purpose) -> Outcome {
  spec terms = Terms { rules, deleted: purpose.deleted() }

  claim if succeeds { result.is_accepted == terms.accepts(document.root) }
  claim if succeeds and purpose == :verdict and result.is_accepted {
    every goal: GoalId {
      result.goals.has(goal) == meaning.is_earned(rules, document.root, goal)
    }
  }

  claim if succeeds and purpose == :reasons and not result.is_accepted {
    every goal: GoalId {
      result.goals.has(goal) == Terms { rules, excused: goal }.accepts(document.root)
    }
  }

  var run = Run.new(rules, purpose, document.parts)
  found = run.node(schema.root, document.root)
  proof verdict_is_final(terms, document.root, run.depth, found.is_accepted)
  proof if purpose == :verdict and found.is_accepted {
    credit_is_final(rules, document.root, run.depth, found)
  }

  proof if purpose == :reasons and not found.is_accepted {
    reasons_are_final(rules, document.root, run.depth, found)
  }

  found
}

// One pass over one document.
type Run {
  schema: read Schema,
  purpose: Purpose,
  asked: Set<(NodeId, Int)> = Set(),
  remembered: Map<(NodeId, Int), Outcome> = Map(),
  parts: ProofOnly<Parts>,
  depth: ProofOnly<Depth>,  // A reading that goes this deep agrees with every answer so far.
}
  claim every method { @continues(old self) }
  claim @depth.levels >= 0 and @parts.is_closed()
  claim every node: NodeId {
    every value: Value {
      if @parts.has(value) and @remembered.get((node, value.id)) is some(known) {
        every reading: Reading {
          if suits(reading, @schema, @purpose, @depth) {
            is_pass(known, reading) == reading.passes(node, value)
              and if @purpose == :verdict and known.is_accepted {
                every goal: GoalId { known.goals.has(goal) == reading.earns(node, value, goal) }
              } else {
                true
              }
          }
        }
      }
    }
  }

fn Run.new(rules: Schema, purpose: Purpose, parts: ProofOnly<Parts>) -> Run {
  proved require parts.is_closed()

  Run { schema: rules, purpose, parts, depth: proof_only(Depth { levels: 0 }) }
}

// References can chain subschemas without end, so this keeps a run within the stack.
pub const max_nested_subschemas = 4_096

// allow(deep-input): a document may nest 500 deep, and a test runs all the way to this limit.
fn Run.node(edit self, node: NodeId, value: Value) -> Outcome {
  max_depth max_nested_subschemas
  proved require @parts.has(value)
  claim if succeeds { @is_verdict(result, reading => reading.passes(node, value)) }
  claim if succeeds {
    @is_credit(result, (reading, goal) => reading.earns(node, value, goal))
  }

  var total = accepted()
  for at, rule in @schema.nodes[node].rules {
    invariant @continues(old self)
    invariant @is_verdict(total, reading => every done in 0..at {
      reading.satisfies(reading.rules_of(node)[done], value)
    })

    invariant @is_credit(total, (reading, goal) => any done in 0..at {
      reading.awards(reading.rules_of(node)[done], value, goal)
    })

    total.join(@rule(rule, value))
    if total.is_settled() { break }
  }

  prove @is_verdict(total, reading => every rule in reading.rules_of(node) {
    reading.satisfies(rule, value)
  })

  prove @is_credit(total, (reading, goal) => any rule in reading.rules_of(node) {
    reading.awards(rule, value, goal)
  })

  spec inside = @depth
  @depth = proof_only(Depth { levels: @depth.levels + 1 })
  prove @holds(reading => suits(reading.deeper(), @schema, @purpose, inside))

  total
}

fn Run.rule(edit self, rule: Rule, value: Value) -> Outcome {
  proved require @parts.has(value)
  claim if succeeds {
    @is_verdict(result, reading => reading.satisfies(rule, value))
  }

  claim if succeeds {
    @is_credit(result, (reading, goal) => reading.awards(rule, value, goal))
  }

  match (rule, value.content) {
    (:nothing(broken), _) => @reject([broken])
    (:types(types), _) => @types(types, value)
    (:values(values), _) => @values(values, value)
    (:also(node), _) => @node(node, value)
    (:reference(node), _) => @recalled_node(node, value)
    (:alternatives(alternatives), _) => @alternatives(alternatives, value)
    (:excluded(node, broken), _) => {
      is_match = @node(node, value).is_accepted
      @demand(not is_match, broken)
    }
    (:conditional(conditional), _) => @conditional(conditional, value)
    (:lone_condition(_), _) => accepted()
    (:leftovers(leftovers), _) => @leftovers(leftovers, value)
    (:size_limit(measure, limit), content) => {
      size = measure.size_of(content) else return accepted()
      @size_limit(limit, size)
    }
    (:number_limit(bound, limit), :number(number)) => @limit(limit, number.compare(bound))
    (:multiple_of(divisor, broken), :number(number)) =>
      @demand(number.is_multiple_of(divisor), broken)
    (:pattern(pattern, broken), :string(text)) => @demand(matching.is_found(pattern, text), broken)
    (:required(required), :object(members)) => @required(required, members)
    (:fields(fields), :object(members)) => @fields(fields, members)
    (:field_names(node), :object(members)) => @field_names(node, members)
    (:items(rule_for_items), :array(items)) => @items(rule_for_items, items)
    (:contains(contains), :array(items)) => @contains(contains, items)
    (:unique_items(broken), :array(items)) => @demand(are_unique(items), broken)

    // A rule about one type of value accepts the other types, and awards them nothing.
    (:number_limit(_, _) | :multiple_of(_, _) | :pattern(_, _), _) => accepted()
    (:required(_) | :fields(_) | :field_names(_), _) => accepted()
    (:items(_) | :contains(_) | :unique_items(_), _) => accepted()
  }
}

fn Run.reject(self, reasons: [GoalId]) -> Outcome {
  match @purpose {
    :reasons => rejected(reasons)
    :verdict_without(lifted) if reasons.has(lifted) => accepted()
    :verdict | :verdict_without(_) => rejected([])
  }
}

fn Run.demand(self, holds: Bool, broken: GoalId) -> Outcome {
  if holds { accepted() } else { @reject([broken]) }
}

fn choosing(chosen: GoalId?) -> Outcome {
  if chosen is some(goal) { accepted().earning(goal) } else { accepted() }
}

fn Run.types(self, types: Types, value: Value) -> Outcome {
  match types.options.filter(option => option.0.includes(value.content)) {
    [] => @reject([types.broken])
    [(_, chosen)] => choosing(chosen)
    else => accepted()  // It's both an integer and a number, so the verdict rests on neither.
  }
}

fn Run.values(self, values: Values, value: Value) -> Outcome {
  chosen = values.options.get(value.json()) else return @reject([values.broken])
  choosing(chosen)
}

fn Run.size_limit(self, limit: SizeLimit, size: Int) -> Outcome {
  @limit(limit.limit, (size - limit.bound).sign())
}

// The order is -1, 0 or 1 if the value is below, at or above the limit.
fn Run.limit(self, limit: Limit, order: Int) -> Outcome {
  if order != 0 {
    return @demand((order < 0) == (limit.side == :upper), limit.broken)
  }

  if limit.is_exclusive { return @reject([limit.broken, limit.at_limit]) }
  accepted().earning(limit.at_limit)
}

fn Run.required(self, required: Required, members: [Member]) -> Outcome {
  if required.when_present is some(other) and find_member(members, other) is none {
    return accepted()
  }

  @demand(find_member(members, required.name) is not none, required.broken)
}

fn Run.fields(edit self, fields: Fields, members: [Member]) -> Outcome {
  proved require every member in members { @parts.has_member(member) }
  claim if succeeds {
    @is_verdict(result, reading => reading.passes_fields(fields, members))
  }

  claim if succeeds {
    @is_credit(result, (reading, goal) => reading.earns_in_fields(fields, members, goal))
  }

  // This is only a shortcut, which turns away most of the objects that another alternative is for.
  for name in fields.tags {
    at = find_member(members, name) else continue
    tag = @node(fields.named[name].node, members[at].value)
    prove fields.applies_to(members[at].name, fields.named[name].node)
    prove @holds(reading => if reading.passes_fields(fields, members) { is_pass(tag, reading) })

    if tag.is_settled() { return tag }
  }

  var total = accepted()
  for at, member in members {
    invariant @continues(old self)
    invariant @is_verdict(total, reading => every done in 0..at {
      reading.passes_field(fields, members[done])
    })

    invariant @is_credit(total, (reading, goal) => any done in 0..at {
      reading.earns_in_field(fields, members[done], goal)
    })

    spec earlier = total
    nodes = fields.subschemas_for(member.name)
    for turn, node in nodes {
      invariant @is_verdict(earlier, reading => every done in 0..at {
        reading.passes_field(fields, members[done])
      })

      invariant @continues(old self)
      invariant @is_verdict(
        total,
        reading => (is_pass(earlier, reading)
          and every done in 0..turn { reading.passes(nodes[done], member.value) }),
      )

      invariant @is_credit(earlier, (reading, goal) => any done in 0..at {
        reading.earns_in_field(fields, members[done], goal)
      })

      invariant earlier.is_accepted or not total.is_accepted
      invariant @is_credit(
        total,
        (reading, goal) => earlier.goals.has(goal)
          or any done in 0..turn { reading.earns(nodes[done], member.value, goal) },
      )

      total.join(@node(node, member.value))
    }

    proof field_is_its_subschemas(fields, member, nodes)
    prove @holds(reading => if reading.passes_fields(fields, members) { is_pass(total, reading) })

    if total.is_settled() { return total }
  }

  for name, field in fields.named {
    invariant @is_verdict(total, reading => reading.passes_fields(fields, members))

    invariant @is_credit(
      total,
      (reading, goal) => (any member in members { reading.earns_in_field(fields, member, goal) })
        or any seen, named in fields.named {
          not _rest.has(seen) and meaning.presence_goal(seen, named, members) == goal
        },
    )

    presence = field.presence else continue
    is_present = find_member(members, name) is not none
    total = total.earning(if is_present { presence.present } else { presence.absent })
  }

  total
}

fn Run.field_names(edit self, node: NodeId, members: [Member]) -> Outcome {
  proved require every member in members { @parts.has_member(member) }
  claim if succeeds {
    @is_verdict(result, reading => every member in members {
      reading.passes(node, name_of(member))
    })
  }

  claim if succeeds {
    @is_credit(result, (reading, goal) => any member in members {
      reading.earns(node, name_of(member), goal)
    })
  }

  var total = accepted()
  for member in members { total.join(@node(node, member.name_as_value())) }

  total
}

fn Run.items(edit self, rule: Items, items: [Value]) -> Outcome {
  proved require every item in items { @parts.has(item) }
  claim if succeeds {
    @is_verdict(result, reading => reading.passes_items(rule, items))
  }

  claim if succeeds {
    @is_credit(result, (reading, goal) => reading.earns_in_items(rule, items, goal))
  }

  var total = accepted()
  for index, item in items {
    invariant @is_verdict(total, reading => every done in 0..index {
      if meaning.subschema_at(rule, done) is some(applied) {
        reading.passes(applied, items[done])
      } else {
        true
      }
    })

    invariant @is_credit(total, (reading, goal) => any done in 0..index {
      meaning.subschema_at(rule, done) is some(applied)
        and reading.earns(applied, items[done], goal)
    })

    node = rule.subschema_for(index) else break
    total.join(@node(node, item))
    if total.is_settled() { break }
  }

  total
}

// If each alternative of a recursive schema judged the same contents anew, the time would double
// with each level of the document. But an answer can be far larger than its value, and most are
// only wanted once, so this remembers one the second time that it's asked for.
fn Run.recalled_node(edit self, node: NodeId, value: Value) -> Outcome {
  proved require @parts.has(value)
  claim if succeeds { @is_verdict(result, reading => reading.passes(node, value)) }
  claim if succeeds {
    @is_credit(result, (reading, goal) => reading.earns(node, value, goal))
  }

  if @remembered.get((node, value.id)) is some(known) { return known }

  found = @node(node, value)
  if @asked.has((node, value.id)) { @remembered[(node, value.id)] = found }
  @asked.add((node, value.id))
  found
}

fn Run.alternatives(edit self, alternatives: Alternatives, value: Value) -> Outcome {
  proved require @parts.has(value)
  claim if succeeds {
    @is_verdict(result, reading => reading.satisfies_one(alternatives, value))
  }

  claim if succeeds {
    @is_credit(result, (reading, goal) => reading.earns_in_alternatives(alternatives, value, goal))
  }

  var outcomes = List<Outcome>()
  outcomes.reserve(alternatives.options.size)
  for at, option in alternatives.options {
    invariant outcomes.size == at
    invariant @continues(old self)
    invariant @holds(reading => every done in 0..at {
      is_pass(outcomes[done], reading) == reading.passes(alternatives.options[done].node, value)
    })

    invariant every done in 0..at {
      @is_credit(
        outcomes[done],
        (reading, goal) => goal == alternatives.options[done].chosen
          or reading.earns(alternatives.options[done].node, value, goal),
      )
    }

    outcomes.push(@node(option.node, value).earning(option.chosen))
  }

  prove @holds(
    reading => @answers(reading.strictly()) and every at, option in alternatives.options {
      outcomes[at].is_accepted == reading.matches(option.node, value)
    }
  )

  proof several_accepted(outcomes)
  if alternatives.overlap is some(overlap) and outcomes.count(tried => tried.is_accepted) > 1 {
    return @reject([overlap])
  }

  outcome.any_of(outcomes)
}

fn Run.conditional(edit self, conditional: Conditional, value: Value) -> Outcome {
  proved require @parts.has(value)
  claim if succeeds {
    @is_verdict(result, reading => reading.satisfies_conditional(conditional, value))
  }

  claim if succeeds {
    @is_credit(result, (reading, goal) => reading.earns_in_conditional(conditional, value, goal))
  }

  match conditional.condition {
    :matches(node) => {
      var condition = @node(node, value)
      if not condition.is_accepted { return @branch(conditional.otherwise, value) }
      condition.join(@branch(conditional.then, value))
      condition
    }
    :has_field(name) => {
      :object(members) = value.content else return accepted()
      is_met = find_member(members, name) is not none
      @branch(if is_met { conditional.then } else { conditional.otherwise }, value)
    }
  }
}

fn Run.branch(edit self, branch: Branch, value: Value) -> Outcome {
  proved require @parts.has(value)
  claim if succeeds {
    @is_verdict(result, reading => if branch.node is some(node) {
      reading.passes(node, value)
    } else {
      true
    })
  }

  claim if succeeds {
    @is_credit(result, (reading, goal) => reading.earns_in_branch(branch, value, goal))
  }

  checked = if branch.node is some(node) { @node(node, value) } else { accepted() }
  checked.earning(branch.taken)
}

fn Run.contains(edit self, contains: Contains, items: [Value]) -> Outcome {
  proved require every item in items { @parts.has(item) }
  claim if succeeds {
    @is_verdict(
      result,
      reading => reading.allows_count(
        contains,
        reading.match_count(contains.node, items, items.size),
      ),
    )
  }

  claim if succeeds {
    @is_credit(result, (reading, goal) => reading.earns_in_contains(contains, items, goal))
  }

  var count = 0, in_matches = accepted()
  for at, item in items {
    invariant @continues(old self) and count >= 0 and in_matches.is_accepted
    invariant @holds(reading => count == reading.match_count(contains.node, items, at))
    invariant @is_credit(in_matches, (reading, goal) => any done in 0..at {
      reading.earns(contains.node, items[done], goal)
    })

    tried = @node(contains.node, item)
    prove @holds(
      reading => @answers(reading.strictly())
        and tried.is_accepted == reading.matches(contains.node, item)
    )
    if tried.is_accepted {
      count += 1
      in_matches.join(tried)
    }
  }

  var (total, needed) = match contains.fewest {
    :one(broken) => (@demand(count > 0, broken), 1)
    :stated(limit) => (@size_limit(limit, count), limit.bound)
  }

  if contains.most is some(limit) { total.join(@size_limit(limit, count)) }

  // As with alternatives, the verdict rests on the matches only if there's none to spare.
  if count == needed { total.join(in_matches) }
  total
}

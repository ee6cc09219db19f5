// Answers questions about the values inside one document, for the search for suggestions. The
// questions share a pass, so that what it remembers is of use to them all.
part of evaluator

// Each value that's passed to a method has to be one of the document's.
pub type Probe { run: Run, values: Frozen<Map<Int, Value>> }
  claim every _, value in @values { @run.parts.has(value) }

pub fn Probe.new(rules: Schema, document: Document) -> Probe {
  var values = Map<Int, Value>(), waiting: List<Value> = [document.root]
  while waiting.pop() is some(value) {
    waiting.append(value.contents())
    values[value.id] = value
  }

  Probe { run: Run.new(rules, :reasons, document.parts), values: Frozen.of(values) }
}

// Returns a probe of the same document, which judges it as if this constraint were deleted.
pub fn Probe.without(self, rules: Schema, constraint: GoalId) -> Probe {
  from rules

  Probe { run: Run.new(rules, :verdict_without(constraint), @run.parts), values: @values }
}

// Judges a whole document against one subschema, perhaps with a constraint deleted. The reasons for
// a rejection aren't confirmed, so they may be more than it would earn.
pub fn judge_against(
  rules: Schema,
  node: NodeId,
  document: Document,
  deleted: GoalId? = none,
) -> Outcome {
  purpose: Purpose = if deleted is some(constraint) {
    :verdict_without(constraint)
  } else {
    :reasons
  }

  var run = Run.new(rules, purpose, document.parts)
  run.node(node, document.root)
}

pub fn Probe.node(edit self, node: NodeId, value: Value) -> Outcome {
  @run.node(node, @values[value.id])
}

pub fn Probe.rule(edit self, rule: Rule, value: Value) -> Outcome {
  @run.rule(rule, @values[value.id])
}

// This and the next three can judge what isn't in the document.
pub fn Probe.name(self, node: NodeId, name: Str) -> Outcome {
  document = Document.of_string(name)
  var run = Run.new(@run.schema, @run.purpose, document.parts)
  run.node(node, document.root)
}

pub fn Probe.values(self, values: Values, value: Value) -> Outcome { @run.values(values, value) }

pub fn Probe.demand(self, holds: Bool, broken: GoalId) -> Outcome { @run.demand(holds, broken) }

pub fn Probe.size_limit(self, limit: SizeLimit, size: Int) -> Outcome {
  @run.size_limit(limit, size)
}

// Returns whether one of these subschemas evaluates the item or member at this position.
pub fn Probe.is_evaluated_by(
  edit self,
  nodes: [NodeId],
  rule: Leftovers,
  value: Value,
  at: Size,
) -> Bool {
  @run.is_evaluated_by(nodes, rule, @values[value.id], at)
}

// Returns these subschemas, and those that they apply to the same value. That includes the
// alternatives that it fails, but not a branch that it doesn't take.
pub fn Probe.applied_to(edit self, nodes: [NodeId], value: Value) -> List<NodeId> {
  rules = @run.schema
  graph
    .reachable(nodes, node => rules.nodes[node].rules.flat_map(rule => @links(rule, value)))
    .keys()
}

fn Probe.links(edit self, rule: Rule, value: Value) -> List<NodeId> {
  :conditional(conditional) = rule else return rule.links_in_place().map(link => link.node)

  // A verdict that stops at the first fault may never have gone as deep as this does.
  taken = @run.applied_by(rule, @values[value.id]) catch TooDeep(_) { List<NodeId>() }
  if conditional.condition is :matches(node) { taken + [node] } else { taken }
}

// Returns the subschemas that these ones apply to each of `value.contents()`.
pub fn Probe.applied_inside(edit self, nodes: [NodeId], value: Value) -> List<List<NodeId>> {
  var inside = List.filled(value.count(), List<NodeId>())
  schema = @run.schema
  for node in nodes {
    for rule in schema.nodes[node].rules {
      match (rule, value.content) {
        (:fields(fields), :object(members)) => {
          for at, member in members { inside[at].append(fields.subschemas_for(member.name)) }
        }
        (:items(items), :array(_)) => {
          for at in 0..inside.size { inside[at].push(items.subschema_for(at) else break) }
        }
        (:contains(contains), :array(_)) => {
          for edit applied in inside { applied.push(contains.node) }
        }
        (:leftovers(leftovers), content) if leftovers.container.includes(content) => {
          are_evaluated = @run.evaluated(
            leftovers,
            @values[value.id],
            inside.size,
          ) catch TooDeep(_) {
            continue
          }

          for at, is_evaluated in are_evaluated {
            if not is_evaluated { inside[at].push(leftovers.node) }
          }
        }
        else => {}
      }
    }
  }

  inside
}

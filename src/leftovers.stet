// Handles unevaluatedItems and unevaluatedProperties, which depend on what the other rules looked
// at.
part of evaluator

fn Run.leftovers(edit self, rule: Leftovers, value: Value) -> Outcome {
  if not rule.container.includes(value.content) { return accepted() }

  contents = value.contents()
  var is_evaluated = List.filled(contents.size, false)
  for node in @nodes_in_force(rule.owner, value) {
    for other in @schema.nodes[node].rules {
      if other is :leftovers(same) and same == rule { continue }
      for at in 0..contents.size {
        if not is_evaluated[at] { is_evaluated[at] = @evaluates(other, value, at) }
      }
    }
  }

  var total = accepted()
  for at, inner in contents {
    if not is_evaluated[at] { total.join(@node(rule.node, inner)) }
  }

  total
}

// Returns whether a rule evaluates one of the value's items or members.
fn Run.evaluates(edit self, rule: Rule, value: Value, at: Int) -> Bool {
  match (rule, value.content) {
    (:fields(fields), :object(members)) => not fields.subschemas_for(members[at].name).is_empty()
    (:items(items), :array(_)) => at < items.prefix.size or items.rest is not none
    (:contains(contains), :array(items)) =>
      contains.evaluates_matches and @matches(contains.node, items[at])
    (:leftovers(inner), content) => inner.container.includes(content)
    else => false
  }
}

// Returns the owner, and the subschemas that it applies to the same value.
fn Run.nodes_in_force(edit self, owner: NodeId, value: Value) -> List<NodeId> {
  var nodes: List<NodeId> = [owner], seen = Set.of(nodes), done = 0
  while done < nodes.size {
    for rule in @schema.nodes[nodes[done]].rules {
      for applied in @applied_by(rule, value) {
        if not seen.has(applied) { nodes.push(applied) }
        seen.add(applied)
      }
    }

    done += 1
  }

  nodes
}

// The standard leaves out a subschema that fails. But where that failure rejects the value anyway,
// it's kept, or its fields would be rejected a second time, and no reason would be the sole one.
fn Run.applied_by(edit self, rule: Rule, value: Value) -> List<NodeId> {
  match rule {
    :also(node) | :reference(node) => [node]
    :alternatives(alternatives) => {
      options = alternatives.options.map(option => option.node)
      matched = options.filter(node => @matches(node, value))
      if matched.is_empty() { options } else { matched }
    }
    :lone_condition(node) => if @matches(node, value) { [node] } else { [] }
    :conditional(conditional) => {
      var nodes = List<NodeId>()
      is_met = match conditional.condition {
        :matches(node) => @matches(node, value)
        :has_field(name) => value.get(name) is not none
      }

      if is_met and conditional.condition is :matches(node) { nodes.push(node) }
      branch = if is_met { conditional.then } else { conditional.otherwise }
      if branch.node is some(node) { nodes.push(node) }
      nodes
    }
    else => []
  }
}

fn Run.matches(edit self, node: NodeId, value: Value) -> Bool {
  @node_once(node, value).is_accepted
}

// Handles unevaluatedItems and unevaluatedProperties, which depend on what the other rules looked
// at.
part of evaluator

fn Run.leftovers(edit self, rule: Leftovers, value: Value) -> Outcome {
  proved require @parts.has(value)
  claim if succeeds {
    @is_verdict(result, reading => reading.satisfies_leftovers(rule, value))
  }

  claim if succeeds {
    @is_credit(result, (reading, goal) => reading.earns_in_leftovers(rule, value, goal))
  }

  if not rule.container.includes(value.content) { return accepted() }

  contents = value.contents()
  is_evaluated = @evaluated(rule, value, contents.size)
  var total = accepted()
  for at, inner in contents {
    invariant @holds(reading => every position in 0..contents.size {
      is_evaluated[position] == reading.is_evaluated(rule, value, position)
    })

    invariant @continues(old self)
    invariant @is_verdict(total, reading => every done in 0..at {
      is_evaluated[done] or reading.passes(rule.node, contents[done])
    })

    invariant @is_credit(total, (reading, goal) => any done in 0..at {
      not is_evaluated[done] and reading.earns(rule.node, contents[done], goal)
    })

    if not is_evaluated[at] { total.join(@node(rule.node, inner)) }
  }

  total
}

// Returns whether some other rule evaluates each of the value's items or members.
fn Run.evaluated(edit self, rule: Leftovers, value: Value, count: Size) -> List<Bool> {
  proved require @parts.has(value)
  claim if succeeds {
    result.size == count and @holds(reading => every at in 0..count {
      result[at] == reading.is_evaluated(rule, value, at)
    })
  }

  nodes = @nodes_in_force(rule.owner, value)
  var is_evaluated = List<Bool>()
  for at in 0..count {
    invariant is_evaluated.size == at
    invariant @holds(reading => every node: NodeId {
      nodes.has(node) == reading.is_in_force(rule.owner, node, value)
    })

    invariant @holds(reading => every done in 0..at {
      is_evaluated[done] == reading.is_evaluated(rule, value, done)
    })

    is_evaluated.push(@is_evaluated_by(nodes, rule, value, at))
  }

  is_evaluated
}

fn Run.is_evaluated_by(edit self, nodes: [NodeId], rule: Leftovers, value: Value, at: Int) -> Bool {
  proved require @parts.has(value) and at >= 0
  claim if succeeds {
    @holds(
      reading => result == any node in nodes { reading.is_evaluated_in(node, rule, value, at) }
    )
  }

  for node in nodes {
    for index, other in @schema.nodes[node].rules {
      invariant @holds(reading => every done in 0..index {
        meaning.is_same(reading.rules_of(node)[done], rule)
          or not reading.evaluates(reading.rules_of(node)[done], value, at)
      })

      if other is :leftovers(same) and same == rule { continue }
      if @evaluates(other, value, at) { return true }
    }
  }

  false
}

// Returns whether a rule evaluates one of the value's items or members.
fn Run.evaluates(edit self, rule: Rule, value: Value, at: Int) -> Bool {
  proved require @parts.has(value) and at >= 0
  claim if succeeds {
    @holds(reading => result == reading.evaluates(rule, value, at))
  }

  match (rule, value.content) {
    (:fields(fields), :object(members)) => not fields.subschemas_for(members[at].name).is_empty()
    (:items(items), :array(_)) => items.subschema_for(at) is not none
    (:contains(contains), :array(items)) =>
      contains.evaluates_matches and @matches(contains.node, items[at])
    (:leftovers(inner), content) => inner.container.includes(content)
    else => false
  }
}

// Returns the owner, and the subschemas that it applies to the same value.
fn Run.nodes_in_force(edit self, owner: NodeId, value: Value) -> List<NodeId> {
  proved require @parts.has(value)
  claim if succeeds {
    @holds(reading => every node: NodeId {
      result.has(node) == reading.is_in_force(owner, node, value)
    })
  }

  var nodes: List<NodeId> = [owner], seen = Set.of(nodes), done = 0
  while done < nodes.size {
    invariant 0 <= done <= nodes.size and seen.has(owner)
    invariant every node: NodeId { seen.has(node) == nodes.has(node) }
    invariant @holds(reading => every node in seen { reading.is_in_force(owner, node, value) })

    invariant @continues(old self)
    invariant @holds(reading => every at in 0..done {
      every next: NodeId {
        if reading.leads_to(nodes[at], next, value) { seen.has(next) }
      }
    })

    applied = @applied_in(nodes[done], value)
    spec (listed, known) = (nodes, seen)
    prove @holds(reading => every node in applied { reading.is_in_force(owner, node, value) })

    for at, node in applied {
      invariant listed.is_prefix_of(nodes)
      invariant every other: NodeId { seen.has(other) == nodes.has(other) }
      invariant every other: NodeId {
        seen.has(other) == (known.has(other) or applied[..at].has(other))
      }

      if not seen.has(node) { nodes.push(node) }
      seen.add(node)
    }

    done += 1
  }

  prove @holds(reading => reading.is_closed(seen, value))

  nodes
}

fn Run.applied_in(edit self, node: NodeId, value: Value) -> List<NodeId> {
  proved require @parts.has(value)
  claim if succeeds {
    @holds(reading => every next: NodeId {
      result.has(next) == reading.leads_to(node, next, value)
    })
  }

  var applied = List<NodeId>()
  for at, rule in @schema.nodes[node].rules {
    invariant @holds(reading => every next: NodeId {
      applied.has(next)
        == any done in 0..at { reading.applies(reading.rules_of(node)[done], value, next) }
    })

    applied.append(@applied_by(rule, value))
  }

  applied
}

// The standard leaves out a subschema that fails. But where that failure rejects the value anyway,
// it's kept, or its fields would be rejected a second time, and no reason would be the sole one.
fn Run.applied_by(edit self, rule: Rule, value: Value) -> List<NodeId> {
  proved require @parts.has(value)
  claim if succeeds {
    @holds(reading => every node: NodeId { result.has(node) == reading.applies(rule, value, node) })
  }

  match rule {
    :also(node) | :reference(node) => [node]
    :alternatives(alternatives) => {
      var matched = List<NodeId>()
      for at, option in alternatives.options {
        invariant @holds(reading => every node: NodeId {
          matched.has(node) == any done in 0..at {
            alternatives.options[done].node == node and reading.matches(node, value)
          }
        })

        if @matches(option.node, value) { matched.push(option.node) }
      }

      if matched.is_empty() { alternatives.options.map(option => option.node) } else { matched }
    }
    :lone_condition(node) => if @matches(node, value) { [node] } else { [] }
    :conditional(conditional) => {
      var nodes = List<NodeId>()
      is_met = match conditional.condition {
        :matches(node) => @matches(node, value)
        :has_field(name) => value.get(name) is not none
      }

      if is_met and conditional.condition is :matches(node) { nodes.push(node) }
      branch = if is_met { conditional.then } else { conditional.otherwise }
      if branch.node is some(node) { nodes.push(node) }
      nodes
    }
    else => []
  }
}

fn Run.matches(edit self, node: NodeId, value: Value) -> Bool {
  proved require @parts.has(value)
  claim if succeeds { @holds(reading => result == reading.matches(node, value)) }

  @recalled_node(node, value).is_accepted
}

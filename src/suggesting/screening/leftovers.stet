// Forecasts a change under an unevaluatedItems or an unevaluatedProperties. The change may decide
// which subschemas are in force, and so which of the other items or fields are left over.
part of forecast

// Where a question is about several values, these two can differ.
type Bound = surely | possibly

fn Bound.passes(self, judged: Chances) -> Bool {
  if self == :surely { not judged.may_fail } else { judged.may_pass }
}

fn Bound.fails(self, judged: Chances) -> Bool {
  if self == :surely { not judged.may_pass } else { judged.may_fail }
}

// The subschemas that are in force, and whether they evaluate the item or field on the path.
data Evaluators { nodes: List<NodeId>, has_path: Bool }

fn Forecast.leftovers(edit self, asked: Question, rule: Leftovers, depth: Size) -> Chances {
  step = asked.step(depth)
  if not rule.container.includes(step.container.content) { return certain(true) }

  most = @evaluators(asked, rule, depth, :possibly)
  var total = @levels[depth].leftovers
    .get_or_insert_by(most.nodes, () => left_by(edit @probe, most.nodes, rule, step.container))
    .chances_without(step.key, asked.target)
  if not most.has_path {
    total = total.joined(@recalled_node(asked, rule.node, depth + 1))
  }

  if total.is_hopeless() or most == @evaluators(asked, rule, depth, :surely) { return total }

  // More may be left over.
  may_earn = asked.target.is_in(@levels[depth].standings[rule.owner].if_left_over)
    or @recalled_node(asked, rule.node, depth + 1).may_earn()
  total.joined(unsure(may_earn))
}

// Judges the items or fields that these subschemas leave over.
fn left_by(edit probe: Probe, nodes: [NodeId], rule: Leftovers, container: Value) -> Tally {
  var tally = Tally.new()
  contents = container.contents()
  for at, key in keys_of(container) {
    if probe.is_evaluated_by(nodes, rule, container, at) { continue }
    tally.note(key, probe.node(rule.node, contents[at]))
    if tally.is_lost() { break }
  }

  tally
}

fn Forecast.evaluators(
  edit self,
  asked: Question,
  rule: Leftovers,
  depth: Size,
  bound: Bound,
) -> Evaluators {
  all = @rules
  var nodes = Set.of([rule.owner]), has_path = false, done = 0
  while done < nodes.size {
    for other in all.nodes[nodes.key_at(done)].rules {
      nodes.extend(@applied_by(asked, other, depth, bound))
      if other is :leftovers(same) and same == rule { continue }
      has_path = has_path or @evaluates_path(asked, other, depth, bound)
    }

    done += 1
  }

  Evaluators { nodes: nodes.into_list(), has_path }
}

fn Forecast.evaluates_path(
  edit self,
  asked: Question,
  rule: Rule,
  depth: Size,
  bound: Bound,
) -> Bool {
  step = asked.step(depth)
  match (rule, step.key) {
    (:fields(fields), :field(name)) => not fields.subschemas_for(name).is_empty()
    (:items(items), :item(at)) => items.subschema_for(at) is not none
    (:contains(contains), :item(_)) =>
      contains.evaluates_matches and bound.passes(@recalled_node(asked, contains.node, depth + 1))
    (:leftovers(inner), _) => inner.container.includes(step.container.content)
    else => false
  }
}

// Returns the subschemas that a rule puts in force on the same value.
fn Forecast.applied_by(
  edit self,
  asked: Question,
  rule: Rule,
  depth: Size,
  bound: Bound,
) -> List<NodeId> {
  match rule {
    :also(node) | :reference(node) => [node]
    :alternatives(alternatives) => {
      nodes = alternatives.options.map(option => option.node)
      if nodes.all(node => bound.fails(@recalled_node(asked, node, depth))) { return nodes }
      nodes.filter(node => bound.passes(@recalled_node(asked, node, depth)))
    }
    :lone_condition(node) if bound.passes(@recalled_node(asked, node, depth)) => [node]
    :conditional(conditional) => {
      var nodes = List<NodeId>()
      condition = match conditional.condition {
        :matches(node) => @recalled_node(asked, node, depth)
        :has_field(name) => certain(
          asked.step(depth).container.content is :object(_) and asked.has_field(name, depth)
        )
      }

      if bound.passes(condition) and conditional.condition is :matches(node) { nodes.push(node) }
      if bound.passes(condition) and conditional.then.node is some(node) { nodes.push(node) }
      if bound.fails(condition) and conditional.otherwise.node is some(node) { nodes.push(node) }
      nodes
    }
    else => []
  }
}

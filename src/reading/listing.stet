// Decides which goals to report, so that nobody is sent after one that no document could earn.
import graph { Graph }
import ../rules/goal { Goal }
import ../rules/schema { GoalId, Node, Role }
import ./impossible

// Leaves out the goals for a rejection inside a condition, all the goals inside a `not`, and those
// that other rules plainly rule out.
pub fn goals_in_play(nodes: [Node], goals: [Goal]) -> List<GoalId> {
  can_accept = reached_through(nodes, [:enforced, :tested])
  can_reject = reached_through(nodes, [:enforced])
  out_of_reach = impossible.goals(nodes)
  var listed = List<GoalId>()
  for id, node in nodes {
    for own in node.goals {
      is_in_play = if goals[own].kind.needs_valid { can_accept[id] } else { can_reject[id] }
      if is_in_play and not out_of_reach.has(own) { listed.push(own) }
    }
  }

  listed
}

fn reached_through(nodes: [Node], roles: [Role]) -> List<Bool> {
  links = Graph.of(nodes, (edit edges, node) => {
    for link in node.rules.flat_map(rule => rule.links()) {
      if roles.has(link.role) { edges.add(link.node) }
    }
  })

  // allow(slow-guard): there is only one start to check.
  links.reached([schema.root])
}

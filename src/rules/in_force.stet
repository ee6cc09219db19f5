// Finds the subschemas that a value has to satisfy along with a given one.
import graph
import ./schema { Node, NodeId }

// For each subschema that's used in just one place, and on its user's own value, returns that user.
pub fn sole_parents(nodes: [Node]) -> List<NodeId?> {
  var uses = List.filled(nodes.size, 0), parents = List<NodeId?>.filled(nodes.size, none)
  uses[schema.root] += 1
  for id, node in nodes {
    for rule in node.rules {
      for link in rule.links() { uses[link.node] += 1 }
      for link in rule.links_in_place() { parents[link.node] = id }
    }
  }

  List.filled_by(nodes.size, id => if uses[id] == 1 { parents[id] } else { none })
}

pub fn lineage(parents: [NodeId?], id: NodeId) -> List<NodeId> {
  graph.reachable([id], child => if parents[child] is some(parent) { [parent] } else { [] }).keys()
}

// Returns these subschemas, and all that they apply unconditionally to the same value.
pub fn conjuncts(nodes: [Node], ids: [NodeId]) -> List<NodeId> {
  reached = graph.reachable(ids, id => nodes[id].rules.filter_map(rule => match rule {
    :also(node) | :reference(node) => some(node)
    else => none
  }))

  reached.keys()
}

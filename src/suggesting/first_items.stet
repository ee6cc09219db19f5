// The ways to give an empty array one item.
import graph
import ../rules/schema { NodeId, Rule, Schema }
import ./making { Maker }
import ./screening/replacements { Replacements }

// What an item is made for: a subschema of an array's items, or the lack of one in a subschema
// that's applied to the array.
pub type Origin = items(NodeId) | no_items(NodeId)

// Arrays of one item, as JSON, in the order in which they were made. The origin was found through
// a subschema that's applied to the array.
pub data Growth { applied: NodeId, origin: Origin, arrays: List<Text> }

// `for_goals` has the arrays to try for any goal.
pub data Growths { by_origin: List<Growth>, for_goals: Replacements }

// Returns what to put in place of an empty array that these subschemas are applied to.
pub fn growths(rules: Schema, subschemas: [NodeId], max_size: Int) -> Growths {
  var maker = Maker.new(rules, max_size), made = Map<List<NodeId>, List<Text>>()
  var by_origin = List<Growth>(), for_goals = Set<Text>()
  for applied in subschemas {
    for origin in origins(rules, applied) {
      nodes: List<NodeId> = if origin is :items(node) { [node] } else { [] }
      arrays =
        made.get_or_insert_by(making.sharing_key(rules, nodes), () => arrays_for(edit maker, nodes))
      by_origin.push(Growth { applied, origin, arrays })
      if origin is :items(_) { for_goals.extend(arrays) }
    }
  }

  // A value that was made for nothing in particular is slow to reject, so it's a last resort.
  texts = if for_goals.is_empty() { arrays_for(edit maker, []) } else { for_goals.keys() }
  Growths { by_origin, for_goals: Replacements.judged(rules, texts, subschemas) }
}

fn arrays_for(edit maker: Maker, nodes: [NodeId]) -> List<Text> {
  made = maker.values(nodes)
  items = if made.accepted.is_empty() { made.rejected } else { made.accepted }
  items.map(item => "[{item}]")
}

// An item may decide which alternative or branch the array takes, so this looks in them all.
fn origins(schema: Schema, applied: NodeId) -> List<Origin> {
  in_place = graph.reachable([applied], node => {
    schema.nodes[node].rules.flat_map(rule => rule.links_in_place()).map(link => link.node)
  })

  rules = in_place.keys().flat_map(node => schema.nodes[node].rules)
  for_items = rules.filter_map(first_item_subschema).map(node => Origin.items(node))
  for_matches = rules.filter_map(rule => if rule is :contains(contains) {
    Origin.items(contains.node)
  } else {
    none
  })

  if for_items.is_empty() {
    for_matches + [Origin.no_items(applied)]
  } else {
    for_items + for_matches
  }
}

fn first_item_subschema(rule: Rule) -> NodeId? {
  match rule {
    :items(items) => items.subschema_for(0)
    :leftovers(leftovers) if leftovers.container == :array => leftovers.node
    else => none
  }
}

// The ways to give an empty array one item.
import graph
import ./making { Maker }
import ./schema { NodeId, Rule, Schema }

// What an item is made for: a subschema of an array's items, or the lack of one in a subschema
// that's applied to the array.
pub type Origin = items(NodeId) | no_items(NodeId)

// Arrays of one item, as JSON. Each origin has its own in the order in which they were made.
pub data Growths { by_origin: Map<Origin, List<Text>>, all: Set<Text> }

// Returns what to put in place of an empty array that these subschemas are applied to.
pub fn growths(rules: Schema, subschemas: [NodeId], max_size: Int) -> Growths {
  var maker = Maker.new(rules, max_size), found = Growths { by_origin: Map(), all: Set() }
  for origin in Set.of(subschemas.flat_map(applied => origins(rules, applied))) {
    made = maker.values(if origin is :items(node) { [node] } else { [] })
    items = if made.accepted.is_empty() { made.rejected } else { made.accepted }
    arrays: List<Text> = items.map(item => "[{item}]")
    found.all.extend(arrays)
    found.by_origin[origin] = arrays
  }

  found
}

// An item may decide which alternative or branch the array takes, so this looks in them all.
fn origins(schema: Schema, applied: NodeId) -> List<Origin> {
  in_place = graph.reachable([applied], node => {
    schema.nodes[node].rules.flat_map(rule => rule.links_in_place()).map(link => link.node)
  })

  rules = in_place.keys().flat_map(node => schema.nodes[node].rules)
  for_items = rules.filter_map(first_item_subschema).map(node => Origin.items(node))
  for_matches = rules.filter_map(rule => if rule is :contains(contains) {
    Origin.items(contains.node)
  } else {
    none
  })

  if for_items.is_empty() {
    for_matches + [Origin.no_items(applied)]
  } else {
    for_items + for_matches
  }
}

fn first_item_subschema(rule: Rule) -> NodeId? {
  match rule {
    :items(items) => items.prefix.get(0) else items.rest
    :leftovers(leftovers) if leftovers.container == :array => leftovers.node
    else => none
  }
}

// Spots the goals that plainly can't be earned, of the kinds that ordinary schemas are full of.
// Deciding that in general is as hard as satisfying the schema, so some always get through.
import ../rules/in_force { conjuncts, lineage, sole_parents }
import ../rules/schema { Alternatives, Fields, GoalId, Node, NodeId, Rule, Type, Types }

pub fn goals(nodes: [Node]) -> Set<GoalId> {
  parents = sole_parents(nodes)
  var found = Set<GoalId>()
  for id, node in nodes {
    context = Context { nodes, in_force: conjuncts(nodes, lineage(parents, id)) }
    for rule in node.rules { found.extend(context.impossible_goals(rule)) }
  }

  found
}

// A subschema's goals can only be earned by a value that also satisfies the subschemas in force.
type Context { nodes: [Node], in_force: List<NodeId> }

fn Context.impossible_goals(self, rule: Rule) -> List<GoalId> {
  match rule {
    :size_limit(_, size) if size.bound == 0 and size.limit.side == :lower => [size.limit.broken]
    :contains(contains) if contains.fewest is :stated(size) and size.bound == 0 => [
      size.limit.broken,
    ]
    :types(types) if type_set(types).has_all(@shape_without(types.broken).types) => [types.broken]
    :required(required) if @shape_without(required.broken).required.has(required.name) => [
      required.broken,
    ]
    :fields(fields) => @impossible_presences(fields)
    :excluded(node, broken) if @nodes[node].rules is [:nothing(_)] => [broken]
    :alternatives(alternatives)
      if alternatives.overlap is some(overlap) and @are_disjoint(alternatives) => [overlap]
    else => []
  }
}

fn Context.impossible_presences(self, fields: Fields) -> List<GoalId> {
  required = shape_of(@nodes, @in_force).required
  var found = List<GoalId>()
  for name, field in fields.named {
    presence = field.presence else continue
    if required.has(name) { found.push(presence.absent) }
    if @nodes[field.node].rules is [:nothing(_)] { found.push(presence.present) }
  }

  found
}

fn Context.shape_without(self, constraint: GoalId) -> Shape {
  shape_of(@nodes, @in_force, ignored: constraint)
}

fn Context.are_disjoint(self, alternatives: Alternatives) -> Bool {
  shapes = alternatives.options.map(
    option => shape_of(@nodes, conjuncts(@nodes, (copy @in_force) + [option.node]))
  )
  for index, shape in shapes {
    if not shapes[..index].all(other => shape.excludes(other) or @have_tags(shape, other)) {
      return false
    }
  }

  true
}

// Returns true if both are objects that a required field, such as "kind", tells apart.
fn Context.have_tags(self, a: Shape, b: Shape) -> Bool {
  a.types.all(name => name == :object or not b.types.has(name))
    and a.required.union(b.required)
      .any(name => @field_shape(a, name).excludes(@field_shape(b, name)))
}

fn Context.field_shape(self, object: Shape, name: Str) -> Shape {
  ids = object.fields.get(name) else return Shape {}
  shape_of(@nodes, conjuncts(@nodes, ids))
}

// Some of what's true of every value that a group of subschemas accepts. Here :number stands for
// only the numbers that aren't integers, so that no two types overlap.
type Shape {
  types: Set<Type> = Set.of(Type.all),
  values: Set<Text>? = none,
  required: Set<Text> = Set(),
  fields: Map<Text, List<NodeId>> = Map(),
}

fn shape_of(nodes: [Node], ids: [NodeId], ignored: GoalId? = none) -> Shape {
  var shape = Shape {}
  for id in ids {
    for rule in nodes[id].rules {
      match rule {
        :types(types) if types.broken != ignored =>
          shape.types = shape.types.intersection(type_set(types))
        :values(values) => {
          shape.types = shape.types.intersection(values.types)
          allowed = Set.of(values.options.keys())
          shape.values = if shape.values is some(others) {
            allowed.intersection(others)
          } else {
            allowed
          }
        }
        :required(required) if required.when_present is none and required.broken != ignored =>
          shape.required.add(required.name)
        :fields(fields) => {
          for name, field in fields.named { shape.fields.get_or_insert(name, []).push(field.node) }
        }
        else => {}
      }
    }
  }

  shape
}

fn type_set(types: Types) -> Set<Type> {
  var names = Set.of(types.options.map(option => option.0))
  if names.has(:number) { names.add(:integer) }
  names
}

fn Shape.excludes(self, other: Shape) -> Bool {
  not @types.has_any(other.types)
    or (@values is some(own) and other.values is some(others) and not own.has_any(others))
}

// Makes values for subschemas, as JSON. Each is proposed from the plainer rules alone, and then
// judged by all of them.
import graph
import json
import ../json/value { Document }
import ../judging/evaluator
import ../rules/in_force { conjuncts }
import ../rules/schema { Contains, Node, NodeId, Rule, Schema, Type }
import ./scalars

// It gives up on a value that's longer than `max_size`.
//
// `made` has the values for parts, such as fields, by their subschemas. Those in `blocked` have
// none so far, either because they're still being made or because nothing could be.
pub type Maker {
  schema: read Schema,
  max_size: Int,
  made: Map<List<NodeId>, List<Text>> = Map(),
  blocked: Set<List<NodeId>> = Set(),
}

pub fn Maker.new(rules: Schema, max_size: Int) -> Maker { Maker { schema: rules, max_size } }

// The accepted values begin with those that the schema spells out.
pub data Made { accepted: List<Text>, rejected: List<Text> }

// A rejected value can still earn a goal elsewhere, as by replacing a spare match for a `contains`.
pub fn Made.all(self) -> List<Text> { @accepted + @rejected }

// Makes values for all of these subschemas at once.
pub fn Maker.values(edit self, nodes: [NodeId]) -> Made {
  var seen = Set<Text>(), batches = List<List<Text>>(), rejected = List<Text>()
  for group in @groups(nodes) {
    var batch = List<Text>()
    for text in @proposals(group) {
      if not seen.add(text) { continue }
      if @is_accepted(nodes, text) { batch.push(text) } else { rejected.push(text) }
    }

    batches.push(batch)
  }

  // The shortest alternative goes first, or a value of a recursive schema could nest all the
  // others.
  batches[1..].sort_by(batch => batch.first()?.size else 0)
  Made { accepted: batches.flat_map(batch => batch), rejected }
}

// Returns the subschemas that the value has to satisfy, and then those again with each option of
// one set of alternatives.
fn Maker.groups(edit self, nodes: [NodeId]) -> List<List<NodeId>> {
  group = conjuncts(@schema.nodes, nodes)
  options = @open_sets(group).first() else return [group]
  [group] + options.map(option => @completed(group + [option]))
}

// There can be too many combinations to try, so any other set gets the option with the shortest
// value.
fn Maker.completed(edit self, take nodes: List<NodeId>) -> List<NodeId> {
  loop {
    nodes = conjuncts(@schema.nodes, nodes)
    open = @open_sets(nodes)
    if open.is_empty() { return nodes }

    for options in open {
      sizes = options.map(option => @inner_values([option]).first()?.size else Int.max_value())
      nodes.push(options[sizes.find_min_by(size => size) else panic("a set has an option")])
    }
  }
}

// Returns the sets of alternatives of which the group has none.
fn Maker.open_sets(self, group: [NodeId]) -> List<List<NodeId>> {
  members = Set.of(group)
  var open = List<List<NodeId>>()
  for node in group {
    for rule in @schema.nodes[node].rules {
      :alternatives(alternatives) = rule else continue
      options = alternatives.options.map(option => option.node)
      if not options.any(option => members.has(option)) { open.push(options) }
    }
  }

  open
}

// Returns the accepted values for a part of a value, which may require its like further in.
fn Maker.inner_values(edit self, nodes: [NodeId]) -> List<Text> {
  @recalled_values(nodes) catch TooDeep(_) { [] }
}

// allow(deep-input): a document may nest 500 deep, and a test runs all the way to this limit.
fn Maker.recalled_values(edit self, nodes: [NodeId]) -> List<Text> {
  max_depth value.max_nesting

  key = sharing_key(@schema, nodes)
  if @made.get(key) is some(known) { return known }

  earlier = @blocked.size
  if not @blocked.add(key) { return [] }

  texts = @values(nodes).accepted
  if texts.is_empty() { return [] }

  // Whatever failed in the meantime may only have lacked this.
  @blocked = Set.of(@blocked.keys()[..earlier])
  @made[key] = texts
  texts
}

// Many fields or items may refer to one definition, and they can all share its values.
pub fn sharing_key(rules: Schema, nodes: [NodeId]) -> List<NodeId> {
  conjuncts(rules.nodes, nodes).filter(node => not is_only_link(rules.nodes[node]))
}

fn is_only_link(node: Node) -> Bool {
  node.examples.is_empty() and node.rules.all(rule => rule is :also(_) | :reference(_))
}

fn Maker.is_accepted(self, nodes: [NodeId], text: Str) -> Bool {
  document = Document.parse(text) catch _ { return false }
  for node in nodes {
    judged = evaluator.judge_against(@schema, node, document) catch TooDeep(_) { return false }
    if not judged.is_accepted { return false }
  }

  true
}

fn Maker.proposals(edit self, group: [NodeId]) -> List<Text> {
  nodes = @schema.nodes
  rules = group.flat_map(node => nodes[node].rules)
  var texts = group.flat_map(node => nodes[node].examples.map(example => example.json()))
  for rule in rules {
    if rule is :values(values) { texts.append(values.options.keys()) }
  }

  // With no `type`, null would do, but it would leave nothing inside to change.
  for kind in Set.of(rules.filter_map(subject) + Type.all) {
    if not rules.all(rule => allows(rule, kind)) { continue }
    texts.append(@simplest(kind, rules))

    // A required field or item may only seem to be left over, if a condition evaluates it.
    if not leftover_subschemas(rules, kind).is_empty() {
      texts.append(@simplest(kind, rules.filter(rule => rule is not :leftovers(_))))
    }
  }

  texts
}

fn allows(rule: Rule, kind: Type) -> Bool {
  :types(types) = rule else return true
  types.options.any(((named, _)) => named == kind or (named, kind) == (:integer, :number))
}

// Returns the type of value that a rule is about, if it's only about one.
fn subject(rule: Rule) -> Type? {
  match rule {
    :number_limit(_, _) | :multiple_of(_, _) => :number
    :size_limit(:characters, _) | :pattern(_, _) => :string
    :size_limit(:items, _) | :items(_) | :contains(_) | :unique_items(_) => :array
    :size_limit(:members, _) | :required(_) | :fields(_) | :field_names(_) => :object
    else => none
  }
}

fn Maker.simplest(edit self, kind: Type, rules: [Rule]) -> List<Text> {
  match kind {
    :null => ["null"]
    :boolean => ["false", "true"]
    :integer => []  // The numbers begin with a whole one.
    :number => scalars.numbers(rules, @max_size).map(number => number.json())
    :string => listed(scalars.string(rules, @max_size))
    :array => listed(@array(rules))
    :object => listed(@object(rules))
  }
}

// The first items are those that a `contains` needs.
fn Maker.array(edit self, rules: [Rule]) -> Text? {
  needed =
    rules.filter_map(rule => if rule is :contains(contains) { fewest(contains) } else { none })
  count = max(scalars.least_size(rules, :items), needed.max() else 0)
  is_unique = rules.any(rule => rule is :unique_items(_))
  var items = List<Text>(), size = 0
  for at in 0..count {
    choices = @inner_values(item_subschemas(rules, at))
    item = try if is_unique {
      choices.first_where(text => not items.has(text))
    } else {
      choices.first()
    }

    size += item.size + 1
    if size > @max_size { return none }
    items.push(item)
  }

  "[{items.join(",")}]"
}

fn fewest(contains: Contains) -> Int {
  if contains.fewest is :stated(limit) { limit.bound } else { 1 }
}

fn item_subschemas(rules: [Rule], at: Int) -> List<NodeId> {
  nodes = rules.filter_map(rule => match rule {
    :items(items) => items.subschema_for(at)
    :contains(contains) if at < fewest(contains) => contains.node
    else => none
  })

  if nodes.is_empty() { leftover_subschemas(rules, :array) } else { nodes }
}

// It has the required fields, and as many more as a minProperties calls for.
fn Maker.object(edit self, rules: [Rule]) -> Text? {
  count = scalars.least_size(rules, :members)
  if count > @max_size { return none }

  var names = Set.of(required_by(rules, none))
  declared = rules.flat_map(rule => if rule is :fields(fields) { fields.named.keys() } else { [] })
  for name in declared + List.filled_by(count, at => "a{at}") {
    if names.size >= count { break }
    if not @inner_values(field_subschemas(rules, name)).is_empty() { names.add(name) }
  }

  var fields = List<Text>(), size = 0
  for name in graph.reachable(names.keys(), name => required_by(rules, name)) {
    choices = @inner_values(field_subschemas(rules, name))
    field = "{json.quote(name)}: {try choices.first()}"
    size += field.size
    if size > @max_size { return none }
    fields.push(field)
  }

  "\{{fields.join(", ")}}"
}

// Returns the names that are required when this field is present, or for none, always.
fn required_by(rules: [Rule], name: Str?) -> List<Text> {
  rules.filter_map(rule => match rule {
    :required(required) if required.when_present == name => some(copy required.name)
    else => none
  })
}

fn field_subschemas(rules: [Rule], name: Str) -> List<NodeId> {
  nodes =
    rules.flat_map(rule => if rule is :fields(fields) { fields.subschemas_for(name) } else { [] })
  if nodes.is_empty() { leftover_subschemas(rules, :object) } else { nodes }
}

fn leftover_subschemas(rules: [Rule], container: Type) -> List<NodeId> {
  rules.filter_map(rule => match rule {
    :leftovers(leftovers) if leftovers.container == container => some(leftovers.node)
    else => none
  })
}

fn listed(take text: Text?) -> List<Text> {
  if take text is some(made) { [made] } else { [] }
}

// Makes values for subschemas, as JSON. Each is only proposed from the plainer rules, and is kept
// if the subschemas turn out to accept it.
import ./evaluator
import ./in_force { conjuncts }
import ./scalars
import ./schema { NodeId, Rule, Schema, Type }
import ./value { Document }

// It gives up on a value that's longer than `max_size`.
pub type Maker { schema: read Schema, max_size: Int }

pub fn Maker.new(rules: Schema, max_size: Int) -> Maker { Maker { schema: rules, max_size } }

// Returns values that all of these subschemas accept. Those that the schema spells out come first.
pub fn Maker.values(edit self, nodes: [NodeId]) -> List<Text> {
  proposals = Set.of(@proposals(conjuncts(@schema.nodes, nodes))).into_list()
  proposals.filter(text => @is_accepted(nodes, text))
}

fn Maker.is_accepted(self, nodes: [NodeId], text: Str) -> Bool {
  document = Document.parse(text) catch _ { return false }
  for node in nodes {
    judged = evaluator.judge_against(@schema, node, document) catch TooDeep(_) { return false }
    if not judged.is_accepted { return false }
  }

  true
}

fn Maker.proposals(edit self, group: [NodeId]) -> List<Text> {
  nodes = @schema.nodes
  rules = group.flat_map(node => nodes[node].rules)
  var texts = group.flat_map(node => nodes[node].examples.map(example => example.json()))
  for rule in rules {
    if rule is :values(values) { texts.append(values.options.keys()) }
  }

  // With no `type`, null would do, but it would leave nothing inside to change.
  for kind in Set.of(rules.filter_map(subject) + Type.all) { texts.append(@simplest(kind, rules)) }
  texts
}

// Returns the type of value that a rule is about, if it's only about one.
fn subject(rule: Rule) -> Type? {
  match rule {
    :number_limit(_, _) | :multiple_of(_, _) => :number
    :size_limit(:characters, _) | :pattern(_, _) => :string
    :size_limit(:items, _) | :items(_) | :contains(_) | :unique_items(_) => :array
    :size_limit(:members, _) | :required(_) | :fields(_) | :field_names(_) => :object
    else => none
  }
}

fn Maker.simplest(edit self, kind: Type, rules: [Rule]) -> List<Text> {
  match kind {
    :null => ["null"]
    :boolean => ["false", "true"]
    :integer => []  // The numbers begin with a whole one.
    :number => scalars.numbers(rules, @max_size).map(number => number.json())
    :string => listed(scalars.string(rules, @max_size))
    :array => ["[]"]
    :object => [`{}`]
  }
}

fn listed(take text: Text?) -> List<Text> {
  if take text is some(made) { [made] } else { [] }
}

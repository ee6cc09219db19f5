// A schema after it has been read: a graph of subschemas, whose rules name the goals that they
// award.
import ../json/number { Number }
import ../json/value { Content, Value }
import ../patterns/matching
import ../patterns/syntax { Pattern }
import ./goal { Goal }

// A position in Schema.goals.
pub type GoalId = Int

// A position in Schema.nodes.
pub type NodeId = Int

pub const root: NodeId = 0

// The listed goals are those that are reported.
pub data Schema { nodes: List<Node>, goals: List<Goal>, listed: List<GoalId>, accepted: GoalId }

// A user can tell the goals with these ids apart, by their paths and kinds.
pub spec fn are_distinct(goals: [Goal], ids: [GoalId]) -> Bool {
  every i, first in ids {
    every j, second in ids {
      i == j
        or not (goals.get(first) is some(a)
          and goals.get(second) is some(b)
          and goal.are_alike(a, b))
    }
  }
}

// A subschema accepts the values that satisfy all of its rules. Its examples end with its
// default, and have no effect on a verdict.
pub data Node { rules: List<Rule>, goals: List<GoalId>, examples: List<Value> }

// Returns its multipleOf.
pub fn Node.divisor(self) -> Number? {
  for rule in @rules {
    if rule is :multiple_of(divisor, _) { return divisor }
  }

  none
}

pub type Rule =
  | nothing(GoalId)
  | types(Types)
  | values(Values)
  | number_limit(Number, Limit)
  | size_limit(Measure, SizeLimit)
  | multiple_of(Number, GoalId)
  | pattern(Pattern, GoalId)
  | required(Required)
  | fields(Fields)
  | field_names(NodeId)
  | items(Items)
  | unique_items(GoalId)
  | also(NodeId)
  | reference(NodeId)
  | alternatives(Alternatives)
  | excluded(NodeId, GoalId)
  | conditional(Conditional)
  | lone_condition(NodeId)
  | contains(Contains)
  | leftovers(Leftovers)

pub type Type = null | boolean | integer | number | string | array | object

// Returns the narrowest type, which for a whole number is :integer.
pub fn Type.of_content(content: Content) -> Type {
  match content {
    :null => :null
    :boolean(_) => :boolean
    :number(number) => if number.is_integer() { :integer } else { :number }
    :string(_) => :string
    :array(_) => :array
    :object(_) => :object
  }
}

pub fn Type.includes(self, content: Content) -> Bool {
  self == Type.of_content(content) or (self == :number and content is :number(_))
}

// Each type or value has a goal for choosing it, unless it's the only one. Values are kept as JSON.
pub data Types { options: List<(Type, GoalId?)>, broken: GoalId }

pub data Values {
  options: Map<Text, GoalId?>,
  types: Set<Type>,
  fingerprints: Set<u64>,
  broken: GoalId,
}

pub type Side = lower | upper

// Returns the nearest multiple of the step that's on this side of the bound.
pub fn Side.next_multiple(self, bound: Number, step: Number, max_zeros: Int) -> Number? {
  match self {
    :upper => bound.multiple_above(step, max_zeros)
    :lower => (try bound.negated().multiple_above(step, max_zeros)).negated()
  }
}

// A value that equals the limit earns `at_limit`, by being accepted or, if the limit is exclusive,
// by being rejected.
pub data Limit { side: Side, is_exclusive: Bool, at_limit: GoalId, broken: GoalId }
pub data SizeLimit { bound: Int, limit: Limit }

pub type Measure = characters | items | members

// Returns none for a value of a type that this doesn't measure.
pub fn Measure.size_of(self, content: Content) -> Int? {
  match (self, content) {
    (:characters, :string(text)) => text.char_count()
    (:items, :array(items)) => items.size
    (:members, :object(members)) => members.size
    else => none
  }
}

// A field that's required always, or only when another one is there.
pub data Required { name: Text, when_present: Text?, broken: GoalId }

// The tags are named fields that have a const or an enum, which often tell alternatives apart.
pub data Fields {
  named: Map<Text, Field>,
  tags: List<Text>,
  patterned: List<(Pattern, NodeId)>,
  additional: NodeId?,
}

// Returns the subschemas that a field's value has to satisfy.
pub fn Fields.subschemas_for(self, name: Str) -> List<NodeId> {
  claim every node: NodeId { result.has(node) == @applies_to(name, node) }
  claim result.is_empty() == (@is_additional(name) and @additional is none)

  var nodes = List<NodeId>()
  if @named.get(name) is some(field) { nodes.push(field.node) }
  for at, (pattern, node) in @patterned {
    invariant every other: NodeId {
      nodes.has(other)
        == (@named.get(name)?.node == other or any done in 0..at {
          @patterned[done].1 == other and matching.is_found(@patterned[done].0, name)
        })
    }

    invariant nodes.is_empty()
      == (not @named.has(name)
        and every done in 0..at { not matching.is_found(@patterned[done].0, name) })

    if matching.is_found(pattern, name) { nodes.push(node) }
  }

  if nodes.is_empty() and @additional is some(node) { nodes.push(node) }
  nodes
}

pub spec fn Fields.applies_to(self, name: Str, node: NodeId) -> Bool {
  (@named.get(name) is some(field) and field.node == node)
    or (any pair in @patterned { pair.1 == node and matching.is_found(pair.0, name) })
    or (@additional == node and @is_additional(name))
}

pub spec fn Fields.is_additional(self, name: Str) -> Bool {
  not @named.has(name) and every pair in @patterned { not matching.is_found(pair.0, name) }
}

// Only an optional field has goals for being present and absent.
pub data Field { node: NodeId, presence: Presence? }
pub data Presence { present: GoalId, absent: GoalId }

pub data Items { prefix: List<NodeId>, rest: NodeId? }

// Returns the subschema that the item at this position has to satisfy.
pub fn Items.subschema_for(self, at: Int) -> NodeId? { @prefix.get(at) else @rest }

// Only a oneOf has an overlap, which is the constraint that two alternatives mustn't both match.
pub data Alternatives { options: List<Alternative>, overlap: GoalId? }
pub data Alternative { node: NodeId, chosen: GoalId }

pub data Conditional { condition: Condition, then: Branch, otherwise: Branch }
pub type Condition = matches(NodeId) | has_field(Text)
pub data Branch { node: NodeId?, taken: GoalId }

// Without a minContains, at least one item has to match, and that only has a goal for being broken.
pub data Contains { node: NodeId, fewest: Fewest, most: SizeLimit?, evaluates_matches: Bool }
pub type Fewest = one(GoalId) | stated(SizeLimit)

// A subschema for the items or fields that its owner doesn't otherwise evaluate.
pub data Leftovers { container: Type, owner: NodeId, node: NodeId }

// Failing an enforced subschema is a fault. One that's only tested, such as an `if`, never rejects
// a document itself. No verdict rests on the details of an uncredited one, such as a `not`.
pub type Role = enforced | tested | uncredited

pub data Link { node: NodeId, role: Role = :enforced }

// Returns the subschemas that the rule applies to the value itself.
pub fn Rule.links_in_place(self) -> List<Link> {
  match self {
    :also(node) | :reference(node) => [Link { node }]
    :alternatives(alternatives) => alternatives.options.map(option => Link { node: option.node })
    :excluded(node, _) | :lone_condition(node) => [Link { node, role: :uncredited }]
    :conditional(rule) => {
      var links = enforced(rule.then.node) + enforced(rule.otherwise.node)
      if rule.condition is :matches(node) { links.push(Link { node, role: :tested }) }
      links
    }
    :fields(_) | :field_names(_) | :items(_) | :contains(_) | :leftovers(_) => []
    :nothing(_) | :types(_) | :values(_) | :required(_) | :unique_items(_) => []
    :number_limit(_, _) | :size_limit(_, _) | :multiple_of(_, _) | :pattern(_, _) => []
  }
}

// Returns all of the rule's subschemas, including those that it applies to the value's contents.
pub fn Rule.links(self) -> List<Link> {
  match self {
    :fields(fields) => {
      named = fields.named.map((_, field) => Link { node: field.node })
      named + fields.patterned.map(((_, node)) => Link { node }) + enforced(fields.additional)
    }
    :field_names(node) => [Link { node }]
    :items(items) => items.prefix.map(node => Link { node }) + enforced(items.rest)
    :contains(contains) => {
      needs_none = contains.fewest is :stated(fewest) and fewest.bound == 0
      [Link { node: contains.node, role: if needs_none { :uncredited } else { :tested } }]
    }
    :leftovers(leftovers) => [Link { node: leftovers.node }]
    else => @links_in_place()
  }
}

fn enforced(subschema: NodeId?) -> List<Link> {
  if subschema is some(node) { [Link { node }] } else { [] }
}

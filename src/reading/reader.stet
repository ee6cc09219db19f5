// Turns a JSON Schema into rules, and derives their goals.
import graph { Graph }
import ../json/fingerprints { fingerprint }
import ../json/value { Value }
import ../patterns/syntax { Pattern }
import ../rules/goal { Goal, Kind }
import ../rules/schema {
  Alternative, Alternatives, Branch, Conditional, Contains, Fewest, Field, Fields, GoalId, Items,
  Leftovers, Limit, Measure, Node, NodeId, Presence, Required, Rule, Schema, Side, SizeLimit, Type,
  Types, Values,
}
import ./catalog { Catalog }
import ./listing
import ./place { BadSchema, Place }

// Ignoring one of these would give wrong verdicts.
const unsupported: List<Text> = ["$dynamicRef", "$recursiveRef"]

// A subschema's NodeId is its position in `places`, and `ids` finds it by its path.
type Reader {
  catalog: Catalog,
  places: List<Place> = [],
  ids: Map<Text, NodeId> = Map(),
  goals: List<Goal> = [],
}

// Reads the subschemas that the root leads to, so a definition that nothing uses has no goals.
pub fn read_schema(take catalog: Catalog, root: Place) -> Schema {
  claim if succeeds { schema.are_distinct(result.goals, result.listed) }

  var reader = Reader { catalog }, nodes = List<Node>()
  accepted = reader.goal(root, :accepted)
  _ = reader.subschema(root)
  while nodes.size < reader.places.size {
    place = copy reader.places[nodes.size]
    nodes.push(reader.node(place))
  }

  if endless_node(nodes) is some(id) {
    fail reader.places[id].refusal(
      "it refers back to itself without moving on to a part of the value"
    )
  }

  listed = [accepted] + listing.goals_in_play(nodes, reader.goals)
  if repeated_goal(reader.goals, listed) is some(repeated) {
    fail BadSchema {
      path: repeated.path,
      reason: "a reference makes this two constraints, which a report couldn't tell apart",
    }
  }

  Schema { nodes, goals: take reader.goals, listed, accepted }
}

// A keyword's goal is at the path of its setting. So is that of a `false` there, if a $ref makes it
// a subschema in its own right.
fn repeated_goal(goals: [Goal], ids: [GoalId]) -> Goal? {
  claim if result is none { schema.are_distinct(goals, ids) }

  var seen = Set<(Text, Kind)>()
  for at, id in ids {
    invariant every done in 0..at {
      goals.get(ids[done]) is some(earlier) and seen.has((earlier.path, earlier.kind))
    }

    key = (goals[id].path, goals[id].kind)
    if seen.has(key) { return goals[id] }
    seen.add(key)
  }

  none
}

// Returns a subschema that's applied to a value in the course of applying it to that same value.
fn endless_node(nodes: [Node]) -> NodeId? {
  links = Graph.of(nodes, (edit edges, node) => {
    for link in node.rules.flat_map(rule => rule.links_in_place()) { edges.add(link.node) }
  })

  _ = links.reverse_toposort() catch cycle { return Int(cycle.nodes[0]) }
  none
}

// Returns a subschema's id. If it's new, its rules are read later.
fn Reader.subschema(edit self, take place: Place) -> NodeId {
  if place.value.content is :boolean(_) and @catalog.draft_at(place) == :draft4 {
    fail place.refusal("expected an object, since true and false aren't schemas in draft 4")
  }

  @id_of(place)
}

// Even draft 4 allows true or false for additionalItems and additionalProperties.
fn Reader.additional(edit self, node: Place, keyword: Str) -> NodeId? {
  @id_of(try node.get(keyword))
}

fn Reader.id_of(edit self, take place: Place) -> NodeId {
  if @ids.get(place.path) is some(id) { return id }

  @ids[place.path] = @places.size
  @places.push(place)
  @places.size - 1
}

fn Reader.subschema_at(edit self, node: Place, keyword: Str) -> NodeId? {
  @subschema(try node.get(keyword))
}

fn Reader.subschemas(edit self, list: Place) -> List<NodeId> {
  list.items().map(item => @subschema(item))
}

fn Reader.goal(edit self, place: Place, kind: Kind, detail: Str = "") -> GoalId {
  @goals.push(Goal { path: place.path, kind, detail })
  @goals.size - 1
}

// Adds a goal that quotes the value at its place.
fn Reader.quoted_goal(edit self, place: Place, kind: Kind) -> GoalId {
  @goal(place, kind, place.value.json())
}

fn Reader.node(edit self, place: Place) -> Node {
  first_goal = @goals.size
  draft = @catalog.draft_at(place)
  obeyed = draft.in_effect(place)
  draft.check_forms(obeyed)
  rules = @rules(obeyed)
  goals = List.filled_by(@goals.size - first_goal, offset => first_goal + offset)
  Node { rules, goals, examples: examples(place.value) }
}

// These are only hints, so they count in every draft, and a wrong form isn't refused.
fn examples(node: Value) -> List<Value> {
  var found = List<Value>()
  if node.get("examples") is some(list) and list.content is :array(items) { found.extend(items) }
  if node.get("default") is some(value) { found.push(value) }
  found
}

fn Reader.rules(edit self, node: Place) -> List<Rule> {
  match node.value.content {
    :boolean(true) => return []
    :boolean(false) => return [:nothing(@quoted_goal(node, :broken))]
    :object(_) => {}
    else => fail node.refusal("expected an object, true or false")
  }

  for keyword in unsupported {
    if node.get(keyword) is some(place) { fail place.refusal("this keyword isn't supported") }
  }

  // The cheap rules come first, so that a hopeless value is found before its contents are visited.
  @value_rules(node)
    + @number_rules(node)
    + @size_rules(node)
    + @object_rules(node)
    + @array_rules(node)
    + @combining_rules(node)
    + @conditional_rules(node)
    + @leftover_rules(node)
}

fn Reader.value_rules(edit self, node: Place) -> List<Rule> {
  var rules = List<Rule>()
  if node.get("type") is some(place) { rules.push(:types(@types(place))) }
  if node.get("const") is some(place) {
    rules.push(:values(@values([place], @quoted_goal(place, :broken))))
  }

  if node.get("enum") is some(place) {
    rules.push(:values(@values(place.items(), @goal(place, :broken))))
  }

  if node.get("pattern") is some(place) {
    rules.push(:pattern(read_pattern(place.string(), place), @quoted_goal(place, :broken)))
  }

  rules
}

fn read_pattern(source: Str, place: Place) -> Pattern {
  syntax.parse(source) catch e { fail place.refusal("the pattern can't be used: {e.reason}") }
}

fn Reader.types(edit self, place: Place) -> Types {
  names = if place.value.content is :array(_) { place.items() } else { [place] }
  var options = List<(Type, GoalId?)>()
  for name in names {
    named = Type.from_name(name.string()) else fail name.refusal("expected the name of a type")
    if not options.any(option => option.0 == named) { options.push((named, @choice(name, names))) }
  }

  Types { options, broken: @quoted_goal(place, :broken) }
}

fn Reader.values(edit self, values: [Place], broken: GoalId) -> Values {
  var options = Map<Text, GoalId?>()
  for place in values {
    spelling = place.value.json()
    if not options.has(spelling) { options[spelling] = @choice(place, values) }
  }

  types = Set.of(values.map(place => Type.of_content(place.value.content)))
  fingerprints = Set.of(values.map(place => fingerprint(place.value)))
  Values { options, types, fingerprints, broken }
}

fn Reader.choice(edit self, option: Place, options: [Place]) -> GoalId? {
  if options.size > 1 { @quoted_goal(option, :chosen) } else { none }
}

table NumberKeyword | inclusive: Str | exclusive: Str     | side: Side {
  bottom            | "minimum"      | "exclusiveMinimum" | :lower
  top               | "maximum"      | "exclusiveMaximum" | :upper
}

fn Reader.number_rules(edit self, node: Place) -> List<Rule> {
  var rules = List<Rule>()
  for end in NumberKeyword.all {
    exclusive = node.get(end.exclusive)
    if node.get(end.inclusive) is some(place) {
      // In draft 4, the exclusive keyword is a flag on this one.
      is_exclusive = exclusive?.value.content is some(:boolean(true))
      rules.push(:number_limit(place.number(), @limit(place, end.side, is_exclusive)))
    }

    if exclusive is some(place) and place.value.content is not :boolean(_) {
      rules.push(:number_limit(place.number(), @limit(place, end.side, is_exclusive: true)))
    }
  }

  if node.get("multipleOf") is some(place) {
    if place.number().sign() <= 0 { fail place.refusal("expected a number above 0") }
    rules.push(:multiple_of(place.number(), @quoted_goal(place, :broken)))
  }

  rules
}

table SizeKeyword | keyword: Str    | measure: Measure | side: Side {
  min_length      | "minLength"     | :characters      | :lower
  max_length      | "maxLength"     | :characters      | :upper
  min_items       | "minItems"      | :items           | :lower
  max_items       | "maxItems"      | :items           | :upper
  min_properties  | "minProperties" | :members         | :lower
  max_properties  | "maxProperties" | :members         | :upper
}

fn Reader.size_rules(edit self, node: Place) -> List<Rule> {
  var rules = List<Rule>()
  for size in SizeKeyword.all {
    place = node.get(size.keyword) else continue
    rules.push(:size_limit(size.measure, @size_limit(place, size.side)))
  }

  rules
}

fn Reader.size_limit(edit self, place: Place, side: Side) -> SizeLimit {
  SizeLimit { bound: place.count(), limit: @limit(place, side) }
}

fn Reader.limit(edit self, place: Place, side: Side, is_exclusive: Bool = false) -> Limit {
  at_limit = @quoted_goal(place, if is_exclusive { :broken_at_limit } else { :reached })
  Limit { side, is_exclusive, at_limit, broken: @quoted_goal(place, :broken) }
}

fn Reader.object_rules(edit self, node: Place) -> List<Rule> {
  var rules = List<Rule>()
  if node.get("required") is some(list) { rules.append(@required(list, none)) }
  if node.get("dependentRequired") is some(place) {
    for (name, list) in place.members() { rules.append(@required(list, name)) }
  }

  if @subschema_at(node, "propertyNames") is some(names) { rules.push(:field_names(names)) }

  if ["properties", "patternProperties", "additionalProperties"].any(
    keyword => node.get(keyword) is not none
  ) {
    rules.push(:fields(@fields(node)))
  }

  rules
}

fn Reader.required(edit self, list: Place, when_present: Str?) -> List<Rule> {
  var rules = List<Rule>(), seen = Set<Text>()
  for place in list.items() {
    name = place.string()
    if seen.has(name) { continue }
    seen.add(name)
    rules.push(:required(Required { name, when_present, broken: @quoted_goal(place, :broken) }))
  }

  rules
}

fn Reader.fields(edit self, node: Place) -> Fields {
  var required = Set<Text>(), named = Map<Text, Field>(), tags = List<Text>()
  if node.get("required") is some(list) {
    for place in list.items() { required.add(place.string()) }
  }

  if node.get("properties") is some(properties) {
    for (name, place) in properties.members() {
      presence = if required.has(name) { none } else { @presence(place) }
      named[name] = Field { node: @subschema(place), presence }
      if is_tag(place) { tags.push(name) }
    }
  }

  var patterned = List<(Pattern, NodeId)>()
  if node.get("patternProperties") is some(properties) {
    for (source, place) in properties.members() {
      patterned.push((read_pattern(source, place), @subschema(place)))
    }
  }

  Fields { named, tags, patterned, additional: @additional(node, "additionalProperties") }
}

// A tag is judged twice, so one with subschemas of its own could double the time at each level.
fn is_tag(field: Place) -> Bool {
  (field.get("const") else field.get("enum")) is not none and catalog.subschemas(field).is_empty()
}

fn Reader.presence(edit self, place: Place) -> Presence {
  Presence { present: @goal(place, :present), absent: @goal(place, :absent) }
}

fn Reader.array_rules(edit self, node: Place) -> List<Rule> {
  var rules = List<Rule>()
  if node.get("uniqueItems") is some(place) and place.flag() {
    rules.push(:unique_items(@goal(place, :broken)))
  }

  items = @items(node)
  if not items.prefix.is_empty() or items.rest is not none { rules.push(:items(items)) }
  if node.get("contains") is some(place) { rules.push(:contains(@contains(node, place))) }
  rules
}

fn Reader.items(edit self, node: Place) -> Items {
  // This is how a tuple was spelled before 2020-12.
  if node.get("items") is some(list)
      and list.value.content is :array(_)
      and node.get("prefixItems") is none {
    return Items { prefix: @subschemas(list), rest: @additional(node, "additionalItems") }
  }

  prefix = if node.get("prefixItems") is some(list) { @subschemas(list) } else { List<NodeId>() }
  Items { prefix, rest: @subschema_at(node, "items") }
}

fn Reader.contains(edit self, node: Place, place: Place) -> Contains {
  fewest: Fewest = if node.get("minContains") is some(limit) {
    :stated(@size_limit(limit, :lower))
  } else {
    :one(@goal(place, :broken))
  }

  most = node.get("maxContains").map(limit => @size_limit(limit, :upper))
  evaluates_matches = @catalog.draft_at(node) != :draft2019
  Contains { node: @subschema(place), fewest, most, evaluates_matches }
}

fn Reader.combining_rules(edit self, node: Place) -> List<Rule> {
  var rules = List<Rule>()
  if node.get("$ref") is some(place) { rules.push(:reference(@subschema(@catalog.target(place)))) }
  if node.get("allOf") is some(list) {
    for conjunct in @subschemas(list) { rules.push(:also(conjunct)) }
  }

  if node.get("anyOf") is some(list) { rules.push(:alternatives(@alternatives(list, none))) }
  if node.get("oneOf") is some(list) {
    rules.push(:alternatives(@alternatives(list, @goal(list, :overlap))))
  }

  if node.get("not") is some(place) {
    rules.push(:excluded(@subschema(place), @goal(place, :broken)))
  }

  rules
}

fn Reader.alternatives(edit self, list: Place, overlap: GoalId?) -> Alternatives {
  options =
    list.items().map(item => Alternative { node: @subschema(item), chosen: @goal(item, :chosen) })
  if options.is_empty() { fail list.refusal("expected at least one alternative") }
  Alternatives { options, overlap }
}

fn Reader.conditional_rules(edit self, node: Place) -> List<Rule> {
  var rules = List<Rule>()
  if node.get("if") is some(place) { rules.push(@if_rule(node, place)) }

  if node.get("dependentSchemas") is some(dependents) {
    for (name, place) in dependents.members() { rules.push(@dependent_schema(name, place)) }
  }

  // Up to draft 7, this did the work of both dependentRequired and dependentSchemas.
  if node.get("dependencies") is some(dependents) {
    for (name, place) in dependents.members() {
      if place.value.content is :array(_) {
        rules.append(@required(place, name))
      } else {
        rules.push(@dependent_schema(name, place))
      }
    }
  }

  rules
}

fn Reader.if_rule(edit self, node: Place, place: Place) -> Rule {
  condition = @subschema(place)
  then = @subschema_at(node, "then")
  otherwise = @subschema_at(node, "else")

  // With no branch it can't reject anything, but what it matches still counts as evaluated.
  if then is none and otherwise is none { return :lone_condition(condition) }

  :conditional(Conditional {
    condition: :matches(condition),
    then: Branch { node: then, taken: @goal(place, :met) },
    otherwise: Branch { node: otherwise, taken: @goal(place, :unmet) },
  })
}

fn Reader.dependent_schema(edit self, name: Str, place: Place) -> Rule {
  :conditional(Conditional {
    condition: :has_field(name),
    then: Branch { node: @subschema(place), taken: @goal(place, :met) },
    otherwise: Branch { node: none, taken: @goal(place, :unmet) },
  })
}

fn Reader.leftover_rules(edit self, node: Place) -> List<Rule> {
  var rules = List<Rule>()
  for (keyword, container) in [
    ("unevaluatedItems", Type.array),
    ("unevaluatedProperties", :object),
  ] {
    rest = @subschema_at(node, keyword) else continue
    rules.push(:leftovers(Leftovers { container, owner: @ids[node.path], node: rest }))
  }

  rules
}

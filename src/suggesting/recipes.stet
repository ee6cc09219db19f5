// The change that each kind of goal calls for. README.md has the same table.
import json
import ../json/change { Change, Replacement }
import ../json/number { Number }
import ../json/source { Source }
import ../json/value { Value }
import ../rules/in_force
import ../rules/schema {
  Alternative, Fields, GoalId, Limit, Measure, NodeId, Rule, Schema, SizeLimit,
}
import ./making { Maker }

// A goal, and how to change a value that its subschema is applied to.
pub data Aim { goal: GoalId, recipe: Recipe }

// Where a recipe has several texts, any one of them may be what earns the goal.
pub type Recipe =
  | put(List<Text>)
  | put_field(Text, List<Text>)
  | remove_field(Text)
  | add_field(List<Text>)
  | spoil_string
  | add(Number)
  | resize(Measure, Size)
  | repeat_last_item

const one_of_each_type: List<Text> = ["null", "false", "0", "0.5", `""`, "[]", `{}`]

// These differ enough that one of them usually gets past a patternProperties or a propertyNames.
const new_names: List<Text> = ["extra", "x", "X", "0", "_", "!", ""]

// Returns each subschema's aims, for those of its goals that are wanted. No document may be
// longer than `max_size`, so there's no need for a value that is.
pub fn aims(rules: Schema, wanted: Set<GoalId>, max_size: Int) -> List<List<Aim>> {
  var planner = Planner {
    rules,
    wanted,
    max_size,
    maker: Maker.new(rules, max_size),
    parents: in_force.sole_parents(rules.nodes),
  }

  for id, node in rules.nodes {
    for rule in node.rules { planner.plan(id, rule) }
    planner.done.push(replace(edit planner.aims, []))
  }

  take planner.done
}

// Collects the aims of one subschema after another.
type Planner {
  rules: read Schema,
  wanted: read Set<GoalId>,
  max_size: Int,
  maker: Maker,
  parents: List<NodeId?>,
  done: List<List<Aim>> = [],
  aims: List<Aim> = [],
}

fn Planner.aim(edit self, goal: GoalId, take recipe: Recipe) {
  if @wanted.has(goal) { @aims.push(Aim { goal, recipe }) }
}

fn Planner.plan(edit self, node: NodeId, rule: Rule) {
  match rule {
    :types(types) => {
      for (_, chosen) in types.options {
        if chosen is some(goal) and @wanted.has(goal) {
          @aim(goal, :put(@maker.values([node]).all()))
        }
      }

      @aim(types.broken, :put(one_of_each_type))
    }
    :values(values) => {
      for text, chosen in values.options {
        if chosen is some(goal) { @aim(goal, :put([text])) }
      }

      @aim(values.broken, :spoil_string)
    }
    :pattern(_, broken) => @aim(broken, :spoil_string)
    :number_limit(bound, limit) => @plan_number_limit(node, bound, limit)
    :multiple_of(divisor, broken) => @aim(broken, :add(divisor.half()))
    :required(required) => @aim(required.broken, :remove_field(required.name))
    :fields(fields) => @plan_fields(node, fields)
    :leftovers(leftovers) if leftovers.container == :object =>
      @plan_extra_field(node, leftovers.node)
    :size_limit(measure, limit) => @plan_size_limit(measure, limit)
    :contains(contains) => {
      if contains.fewest is :stated(limit) { @plan_size_limit(:items, limit) }
      if contains.most is some(limit) { @plan_size_limit(:items, limit) }
    }
    :unique_items(broken) => @aim(broken, :repeat_last_item)
    :alternatives(alternatives) => {
      for option in alternatives.options { @plan_alternative(node, option) }
    }
    else => {}
  }
}

// An alternative often leaves the type and the common fields to the subschemas around it.
fn Planner.plan_alternative(edit self, owner: NodeId, option: Alternative) {
  if not @wanted.has(option.chosen) { return }

  alone = @maker.values([option.node])
  in_context = @maker.values([option.node] + in_force.lineage(@parents, owner))
  @aim(
    option.chosen,
    :put(Set.of(alone.accepted + in_context.accepted + alone.rejected).into_list()),
  )
}

fn Planner.plan_number_limit(edit self, node: NodeId, bound: Number, limit: Limit) {
  @aim(limit.at_limit, :put([bound.json()]))
  if not @wanted.has(limit.broken) { return }
  if limit.is_exclusive { return @aim(limit.broken, :put([bound.json()])) }

  step = @rules.nodes[node].divisor() else number.one
  beyond = limit.side.next_multiple(bound, step, @max_size) else return
  @aim(limit.broken, :put([beyond.json()]))
}

fn Planner.plan_size_limit(edit self, measure: Measure, size: SizeLimit) {
  @aim(size.limit.at_limit, :resize(measure, Size.of(size.bound) else return))
  past = if size.limit.side == :upper { size.bound + 1 } else { size.bound - 1 }
  @aim(size.limit.broken, :resize(measure, Size.of(past) else return))
}

fn Planner.plan_fields(edit self, node: NodeId, fields: Fields) {
  if fields.additional is some(rest) { @plan_extra_field(node, rest) }
  for name, field in fields.named {
    presence = field.presence else continue
    @aim(presence.absent, :remove_field(name))
    if @wanted.has(presence.present) {
      @aim(presence.present, :put_field(name, @maker.values([field.node]).all()))
    }
  }
}

// Aims at the subschema for the fields that nothing else covers, if it's false.
fn Planner.plan_extra_field(edit self, owner: NodeId, rest: NodeId) {
  [:nothing(broken)] = @rules.nodes[rest].rules else return
  if not @wanted.has(broken) { return }

  var names = new_names
  for rule in @rules.nodes[owner].rules {
    :field_names(allowed) = rule else continue
    names.append(@maker.values([allowed]).accepted.filter_map(text => json.unquote(text)))
  }

  @aim(broken, :add_field(names))
}

// Tries each of the changes for a value until one succeeds, and returns whether one did. There are
// none if the recipe is for another type. A recipe may have thousands of texts, of which the first
// usually does, so each is only parsed when its turn comes.
pub fn Recipe.try_changes(
  self,
  document: Source,
  value: Value,
  max_size: Int,
  attempt: fn(Change) -> Bool,
) -> Bool {
  match (self, value.content) {
    (:put(texts), _) => texts.any(text => try_value(text, attempt))
    (:put_field(name, texts), :object(_)) => texts.any(text => try_field(name, text, attempt))
    (:remove_field(name), _) if value.get(name) is not none => attempt(:remove_field(name))
    (:add_field(names), :object(_)) => try_extra_fields(value, names, attempt)
    (:spoil_string, :string(text)) => try_value(json.quote("!{text[offset(text, 1)..]}"), attempt)
    (:add(extra), :number(number)) => try_value(number.plus(extra, max_size)?.json(), attempt)
    (:resize(:characters, count), :string(text)) =>
      try_value(resized(text, count, max_size), attempt)
    (:resize(:items, count), :array(_)) =>
      try_value(document.resized(value, count, max_size), attempt)
    (:repeat_last_item, :array(items)) =>
      try_value(document.resized(value, items.size + 1, max_size), attempt)
    else => false
  }
}

// There's no text if the value would be too long to make.
fn try_value(take text: Text?, attempt: fn(Change) -> Bool) -> Bool {
  new = Replacement.of(take text else return false) else return false
  attempt(:replace(new))
}

fn try_field(name: Str, text: Str, attempt: fn(Change) -> Bool) -> Bool {
  new = Replacement.of(text) else return false
  attempt(:put_field(name, new))
}

// Some other subschema may apply to the new field, so the first name is tried with each type.
fn try_extra_fields(object: Value, names: [Text], attempt: fn(Change) -> Bool) -> Bool {
  fresh = names.map(name => unused_name(object, name))
  fresh.any(name => try_field(name, "null", attempt))
    or one_of_each_type[1..].any(text => try_field(fresh[0], text, attempt))
}

fn unused_name(object: Value, stem: Str) -> Text {
  var name = copy stem
  while object.get(name) is not none {
    name.add(if stem.is_empty() { "x" } else { stem })
  }

  name
}

// Returns a string, as JSON, with its end cut off or its last character repeated.
fn resized(text: Str, count: Size, max_size: Int) -> Text? {
  length = text.char_count()
  if count <= length { return json.quote(text[..offset(text, count)]) }

  last = if text.is_empty() { "a" } else { text[offset(text, length - 1)..] }
  json.quote(text + try source.repeated(last, count - length, max_size))
}

// Returns how many bytes the first few characters take.
fn offset(text: Str, count: Int) -> Int {
  var end = 0
  for _ in 0..count { end += (text.decode_char(end) else break).1 }
  end
}

// The change that each kind of goal calls for. README.md has the same table.
import json
import ./number { Number }
import ./schema { Fields, GoalId, Limit, NodeId, Rule, Schema }
import ./value { Value }

// A goal, and how to change a value that its subschema is applied to.
pub data Aim { goal: GoalId, recipe: Recipe }

// Where a recipe has several texts, any one of them may be what earns the goal.
pub type Recipe = put(List<Text>) | remove_field(Text) | spoil_string | add(Number)

// JSON to put in place of a value, or in one of its fields. A field that's given none is removed.
pub type Change = whole(Text) | field(Text, Text?)

const one_of_each_type: List<Text> = ["null", "false", "0", "0.5", `""`, "[]", `{}`]

// Returns each subschema's aims, for those of its goals that are wanted. No document may be
// longer than `max_size`, so there's no need for a value that is.
pub fn aims(rules: Schema, wanted: Set<GoalId>, max_size: Int) -> List<List<Aim>> {
  List.filled_by(rules.nodes.size, node => {
    var planner = Planner { rules, wanted, max_size, node }
    for rule in rules.nodes[node].rules { planner.plan(rule) }
    take planner.aims
  })
}

// Collects one subschema's aims.
type Planner {
  rules: read Schema,
  wanted: read Set<GoalId>,
  max_size: Int,
  node: NodeId,
  aims: List<Aim> = [],
}

fn Planner.aim(edit self, goal: GoalId, take recipe: Recipe) {
  if @wanted.has(goal) { @aims.push(Aim { goal, recipe }) }
}

fn Planner.plan(edit self, rule: Rule) {
  match rule {
    :types(types) => @aim(types.broken, :put(one_of_each_type))
    :values(values) => @aim(values.broken, :spoil_string)
    :pattern(_, broken) => @aim(broken, :spoil_string)
    :number_limit(bound, limit) => @plan_number_limit(bound, limit)
    :multiple_of(divisor, broken) => @aim(broken, :add(divisor.half()))
    :required(required) => @aim(required.broken, :remove_field(required.name))
    :fields(fields) => @plan_fields(fields)
    else => {}
  }
}

fn Planner.plan_number_limit(edit self, bound: Number, limit: Limit) {
  @aim(limit.at_limit, :put([bound.json()]))
  if not @wanted.has(limit.broken) { return }
  if limit.is_exclusive { return @aim(limit.broken, :put([bound.json()])) }

  step = @rules.nodes[@node].divisor() else number.one
  beyond = limit.side.next_multiple(bound, step, @max_size) else return
  @aim(limit.broken, :put([beyond.json()]))
}

fn Planner.plan_fields(edit self, fields: Fields) {
  for name, field in fields.named {
    presence = field.presence else continue
    @aim(presence.absent, :remove_field(name))
  }
}

// Returns the changes to try on a value, which are none if the recipe is for another type.
pub fn Recipe.changes(self, value: Value, max_size: Int) -> List<Change> {
  match (self, value.content) {
    (:put(texts), _) => texts.map(text => Change.whole(text))
    (:remove_field(name), _) if value.get(name) is not none => [:field(name, none)]
    (:spoil_string, :string(text)) => [:whole(json.quote("!{text[first_size(text)..]}"))]
    (:add(extra), :number(number)) if number.plus(extra, max_size) is some(sum) => [
      :whole(sum.json()),
    ]
    else => []
  }
}

// Returns how many bytes the first character takes, if there is one.
fn first_size(text: Str) -> Int { text.decode_char(0)?.1 else 0 }

// What a valid document earns.
part of meaning

pub spec fn is_earned(rules: Schema, document: Value, goal: GoalId) -> Bool {
  Terms { rules }.holds(reading => reading.earns(schema.root, document, goal))
}

// All credit from a subschema comes through here, so a value earns nothing inside one that it
// failed, however much of it was satisfied.
pub spec fn Reading.earns(self, node: NodeId, value: Value, goal: GoalId) -> Bool {
  decreases (max(@depth, 0), 0)

  @passes(node, value)
    and @depth > 0
    and any rule in @rules_of(node) { @deeper().awards(rule, value, goal) }
}

// This and the functions below say what a rule awards to a value that satisfies it.
pub spec fn Reading.awards(self, rule: Rule, value: Value, goal: GoalId) -> Bool {
  decreases (max(@depth, 0), 3)

  match (rule, value.content) {
    (:also(node) | :reference(node), _) => @earns(node, value, goal)
    (:alternatives(alternatives), _) => @earns_in_alternatives(alternatives, value, goal)
    (:conditional(conditional), _) => @earns_in_conditional(conditional, value, goal)
    (:leftovers(leftovers), _) => @earns_in_leftovers(leftovers, value, goal)
    (:fields(fields), :object(members)) => @earns_in_fields(fields, members, goal)
    (:field_names(node), :object(members)) => any member in members {
      @earns(node, name_of(member), goal)
    }
    (:items(expected), :array(items)) => @earns_in_items(expected, items, goal)
    (:contains(contains), :array(items)) => @earns_in_contains(contains, items, goal)
    (:types(types), content) => chooses_type(types, content, goal)
    (:values(values), _) => values.options.get(value.json()) is some(chosen) and chosen == goal
    (:size_limit(measure, limit), content) =>
      measure.size_of(content) is some(size) and reaches(limit, size, goal)
    (:number_limit(bound, limit), :number(number)) =>
      number.compare(bound) == 0 and goal == limit.at_limit
    else => false
  }
}

pub spec fn reaches(limit: SizeLimit, size: Int, goal: GoalId) -> Bool {
  size == limit.bound and goal == limit.limit.at_limit
}

pub spec fn chooses_type(types: Types, content: Content, goal: GoalId) -> Bool {
  types.options.filter(option => option.0.includes(content)) is [(_, chosen)] and chosen == goal
}

// Only an alternative that the value matches gives credit, and only if it matches no other.
pub spec fn Reading.earns_in_alternatives(
  self,
  alternatives: Alternatives,
  value: Value,
  goal: GoalId,
) -> Bool {
  decreases (max(@depth, 0), 1)

  not @matches_several(alternatives, value) and any option in alternatives.options {
    @passes(option.node, value) and (goal == option.chosen or @earns(option.node, value, goal))
  }
}

pub spec fn Reading.earns_in_conditional(
  self,
  conditional: Conditional,
  value: Value,
  goal: GoalId,
) -> Bool {
  decreases (max(@depth, 0), 2)

  if not concerns(conditional.condition, value) { return false }

  @earns_in_branch(@branch_for(conditional, value), value, goal)
    or (conditional.condition is :matches(node) and @earns(node, value, goal))
}

pub spec fn Reading.earns_in_branch(self, branch: Branch, value: Value, goal: GoalId) -> Bool {
  decreases (max(@depth, 0), 1)

  goal == branch.taken or (branch.node is some(node) and @earns(node, value, goal))
}

pub spec fn Reading.earns_in_leftovers(self, rule: Leftovers, value: Value, goal: GoalId) -> Bool {
  decreases (max(@depth, 0), 1)

  rule.container.includes(value.content) and any at, inner in value.contents() {
    not @is_evaluated(rule, value, at) and @earns(rule.node, inner, goal)
  }
}

pub spec fn Reading.earns_in_fields(self, fields: Fields, members: [Member], goal: GoalId) -> Bool {
  decreases (max(@depth, 0), 2)

  (any member in members { @earns_in_field(fields, member, goal) })
    or any name, field in fields.named { presence_goal(name, field, members) == goal }
}

pub spec fn Reading.earns_in_field(self, fields: Fields, member: Member, goal: GoalId) -> Bool {
  decreases (max(@depth, 0), 1)

  any node: NodeId {
    fields.applies_to(member.name, node) and @earns(node, member.value, goal)
  }
}

pub spec fn presence_goal(name: Str, field: Field, members: [Member]) -> GoalId? {
  presence = field.presence else return none
  if find_member(members, name) is none { presence.absent } else { presence.present }
}

pub spec fn Reading.earns_in_items(self, rule: Items, items: [Value], goal: GoalId) -> Bool {
  decreases (max(@depth, 0), 1)

  any at, item in items {
    subschema_at(rule, at) is some(node) and @earns(node, item, goal)
  }
}

// The matches give credit only if there's none to spare.
pub spec fn Reading.earns_in_contains(
  self,
  contains: Contains,
  items: [Value],
  goal: GoalId,
) -> Bool {
  decreases (max(@depth, 0), 1)

  count = @match_count(contains.node, items, items.size)
  needed = if contains.fewest is :stated(fewest) { fewest.bound } else { 1 }
  (contains.fewest is :stated(fewest) and reaches(fewest, count, goal))
    or (contains.most is some(most) and reaches(most, count, goal))
    or (count == needed and any item in items { @earns(contains.node, item, goal) })
}

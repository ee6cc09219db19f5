// Works out what judging a document would give after a change, without making it.
//
// It follows the evaluator's rules down the path to the change, and remembers what lies beside that
// path. About one change it's exact. About several at once, it allows whatever any of them might
// do.
part comparisons, leftovers

import ../../json/fingerprints { Fingerprints }
import ../../json/path { Key, Path, keys_of }
import ../../json/value { Document, Value }
import ../../judging/evaluator { Probe, judge_against }
import ../../rules/schema {
  Alternatives, Branch, Conditional, Contains, Fields, GoalId, Leftovers, NodeId, Required, Rule,
  Schema, Type, Values,
}
import ./chances { Chances, Target, certain, known, unsure }
import ./question { Question, Subject }
import ./tally { Tally }

// What a subschema's own rules make of an object or an array before it's changed.
type Standing {
  tally: Tally = Tally.new(),
  matched: Set<Key> = Set(),  // The items that match its `contains`.
  in_matches: Tally = Tally.new(),
  if_left_over: Set<GoalId> = Set(),  // All that its items or fields would earn as leftovers.
}

fn standing(edit probe: Probe, rules: [Rule], container: Value) -> Standing {
  var found = Standing {}
  for rule in rules {
    match (rule, container.content) {
      (:nothing(_) | :types(_), _) | (:size_limit(_, _), :array(_)) =>
        found.tally.note(none, probe.rule(rule, container))
      (:required(required), :object(_)) if required.when_present is none =>
        found.tally.note(:field(required.name), probe.rule(rule, container))
      (:fields(fields), :object(members)) => {
        for member in members {
          for node in fields.subschemas_for(member.name) {
            found.tally.note(:field(member.name), probe.node(node, member.value))
            if found.tally.is_lost() { return found }
          }
        }

        for name, _ in fields.named {
          goal = presence_goal(fields, name, container.get(name) is not none) else continue
          found.tally.note_credit(:field(name), goal)
        }
      }
      (:items(expected), :array(items)) => {
        for at, item in items {
          node = expected.subschema_for(at) else break
          found.tally.note(:item(at), probe.node(node, item))
          if found.tally.is_lost() { return found }
        }
      }
      (:field_names(node), :object(members)) => {
        for member in members {
          found.tally.note(:field(member.name), probe.name(node, member.name))
        }
      }
      (:contains(contains), :array(items)) => {
        for at, item in items {
          tried = probe.node(contains.node, item)
          if not tried.is_accepted { continue }
          found.matched.add(:item(at))
          found.in_matches.note(:item(at), tried)
        }
      }
      (:leftovers(leftovers), content) if leftovers.container.includes(content) => {
        for inner in container.contents() {
          found.if_left_over.add_all(probe.node(leftovers.node, inner).goals)
        }
      }
      else => {}
    }
  }

  found
}

fn presence_goal(fields: Fields, name: Str, is_present: Bool) -> GoalId? {
  presence = try (try fields.named.get(name)).presence
  if is_present { presence.present } else { presence.absent }
}

// Answers questions about one document. For each depth, it has the standings of the last container
// that a path went through. Each reference is only followed once for a question, as in the
// evaluator.
pub type Forecast {
  rules: read Schema,
  pub probe: Probe,
  deleted: GoalId? = none,
  levels: List<Level> = [],
  prints: Fingerprints = Fingerprints {},
  recalled: Map<(NodeId, Int), Chances> = Map(),
}

// `leftovers` has what's left over for each list of subschemas in force, whose first is the owner.
type Level {
  container_id: Int,
  standings: Map<NodeId, Standing> = Map(),
  leftovers: Map<List<NodeId>, Tally> = Map(),
  lookalikes: Lookalikes? = none,
}

pub fn Forecast.new(rules: Schema, document: Document) -> Forecast {
  Forecast { rules, probe: Probe.new(rules, document) }
}

// Returns a forecast for the same document, which judges it as if this constraint were deleted.
pub fn Forecast.without(self, rules: Schema, constraint: GoalId) -> Forecast {
  from rules

  Forecast { rules, probe: @probe.without(rules, constraint), deleted: constraint }
}

// Returns what may come of judging the whole document, once it's been changed.
pub fn Forecast.chances(edit self, target: Target, path: Path, subject: Subject) -> Chances {
  @answer(Question.new(target, path, subject))
}

pub fn Forecast.answer(edit self, asked: Question) -> Chances {
  for depth in 0..asked.step_count() {
    container_id = asked.step(depth).container.id
    if @levels.get(depth)?.container_id != container_id {
      @levels.truncate(depth)
      @levels.push(Level { container_id })
    }
  }

  @recalled.clear()
  @node(asked, schema.root, 0) catch TooDeep(_) { unsure(true) }
}

// Applies a subschema to the value that's this many steps down the path.
// allow(deep-input): a test runs all the way to this limit.
fn Forecast.node(edit self, asked: Question, node: NodeId, depth: Size) -> Chances {
  max_depth evaluator.max_nested_subschemas

  if depth == asked.step_count() { return @changed_value(asked, node) }

  all = @rules
  step = asked.step(depth)
  rules = all.nodes[node].rules
  var total = @levels[depth].standings
    .get_or_insert_by(node, () => standing(edit @probe, rules, step.container)).tally
    .chances_without(step.key, asked.target)
  for rule in rules {
    if total.is_hopeless() { break }
    total = total.joined(@rule(asked, node, rule, depth))
  }

  total
}

// Applies a subschema to what the change puts in.
fn Forecast.changed_value(self, asked: Question, node: NodeId) -> Chances {
  is_target = asked.target.is_under(node)
  judged = match asked.subject {
    :one(:replace(new) | :put_field(_, new)) =>
      known(judge_against(@rules, node, new.document, @deleted), asked.target)
    :one_of(values) => values.chances(@rules, node, asked.target, @deleted)
    :one(:remove_field(_)) => return certain(true)
    :anything => return unsure(is_target)
  }

  judged.joined(certain(true, is_target))
}

// Returns what the change can alter of a rule's outcome. The rest is in its subschema's standing.
fn Forecast.rule(edit self, asked: Question, owner: NodeId, rule: Rule, depth: Size) -> Chances {
  step = asked.step(depth)
  target = asked.target
  match (rule, step.key) {
    (:also(node), _) => @node(asked, node, depth)
    (:reference(node), _) => @recalled_node(asked, node, depth)
    (:alternatives(alternatives), _) => @alternatives(asked, alternatives, depth)
    (:conditional(conditional), _) => @conditional(asked, conditional, depth)
    (:excluded(node, broken), _) if broken != @deleted => {
      inner = @node(asked, node, depth)
      if_matched = certain(false, target.has(broken))
      if not inner.may_pass { return certain(true) }
      if inner.may_fail { if_matched.either(certain(true)) } else { if_matched }
    }
    (:required(required), :field(_)) if required.broken != @deleted =>
      required_field(asked, required, depth)
    (:fields(fields), :field(name)) => {
      var total =
        certain(true, target.has(presence_goal(fields, name, asked.has_field(name, depth))))
      for node in fields.subschemas_for(name) {
        total = total.joined(@node(asked, node, depth + 1))
      }

      total
    }
    (:items(items), :item(at)) => {
      node = items.subschema_for(at) else return certain(true)
      @node(asked, node, depth + 1)
    }
    (:contains(contains), :item(_)) => @contains(asked, owner, contains, depth)
    (:leftovers(leftovers), _) => @leftovers(asked, leftovers, depth)
    (:field_names(node), :field(name)) if asked.has_field(name, depth) =>
      known(@probe.name(node, name), target)
    (:size_limit(:members, limit), :field(name)) => {
      others = step.container.count() - if step.container.get(name) is none { 0 } else { 1 }
      size = others + if asked.has_field(name, depth) { 1 } else { 0 }
      known(@probe.size_limit(limit, size), target)
    }
    (:unique_items(broken), :item(at)) if step.container.content is :array(items) =>
      @unique_items(asked, broken, items, at, depth)
    (:values(values), _) => @values(asked, values, depth)
    else => certain(true)
  }
}

fn Forecast.recalled_node(edit self, asked: Question, node: NodeId, depth: Size) -> Chances {
  if @recalled.get((node, depth)) is some(known) { return known }

  found = @node(asked, node, depth)
  @recalled[(node, depth)] = found
  found
}

fn Forecast.alternatives(
  edit self,
  asked: Question,
  alternatives: Alternatives,
  depth: Size,
) -> Chances {
  target = asked.target
  options = alternatives.options.map(
    option => @node(asked, option.node, depth).joined(certain(true, target.has(option.chosen)))
  )
  sure_matches = options.count(option => not option.may_fail)
  is_exclusive = alternatives.overlap is some(overlap) and overlap != @deleted
  may_overlap = is_exclusive and options.count(option => option.may_pass) > 1
  Chances {
    may_pass: options.any(option => option.may_pass) and not (is_exclusive and sure_matches > 1),
    may_credit: options.any(
      option => option.may_credit and sure_matches == if option.may_fail { 0 } else { 1 }
    ),
    may_fail: sure_matches == 0 or may_overlap,
    may_blame: (sure_matches == 0 and options.any(option => option.may_blame))
      or (may_overlap and target.has(alternatives.overlap)),
  }
}

fn Forecast.conditional(
  edit self,
  asked: Question,
  conditional: Conditional,
  depth: Size,
) -> Chances {
  condition = match conditional.condition {
    :matches(node) => @node(asked, node, depth)
    :has_field(_) if asked.step(depth).container.content is not :object(_) => return certain(true)
    :has_field(name) => certain(asked.has_field(name, depth))
  }

  if not condition.may_pass { return @branch(asked, conditional.otherwise, depth) }

  if_met = certain(true, condition.may_credit).joined(@branch(asked, conditional.then, depth))
  if condition.may_fail {
    if_met.either(@branch(asked, conditional.otherwise, depth))
  } else {
    if_met
  }
}

fn Forecast.branch(edit self, asked: Question, branch: Branch, depth: Size) -> Chances {
  taken = certain(true, asked.target.has(branch.taken))
  taken.joined(@node(asked, branch.node else return taken, depth))
}

fn Forecast.contains(
  edit self,
  asked: Question,
  owner: NodeId,
  contains: Contains,
  depth: Size,
) -> Chances {
  target = asked.target
  key = asked.step(depth).key
  changed = @node(asked, contains.node, depth + 1)
  before = @levels[depth].standings[owner]
  others = before.matched.size - if before.matched.has(key) { 1 } else { 0 }
  in_others = before.in_matches.chances_without(key, target).may_credit
  unmatched = @counted(contains, others, in_others, target)
  if not changed.may_pass { return unmatched }

  matched = @counted(contains, others + 1, in_others or changed.may_credit, target)
  if changed.may_fail { matched.either(unmatched) } else { matched }
}

// Returns what a `contains` makes of this many matches, given whether they may earn the target.
fn Forecast.counted(
  self,
  contains: Contains,
  count: Int,
  in_matches: Bool,
  target: Target,
) -> Chances {
  var (judged, needed) = match contains.fewest {
    :one(broken) => (@probe.demand(count > 0, broken), 1)
    :stated(limit) => (@probe.size_limit(limit, count), limit.bound)
  }

  if contains.most is some(limit) { judged.join(@probe.size_limit(limit, count)) }
  known(judged, target).joined(certain(true, count == needed and in_matches))
}

fn required_field(asked: Question, required: Required, depth: Size) -> Chances {
  is_in_force = if required.when_present is some(other) {
    asked.has_field(other, depth)
  } else {
    asked.step(depth).key.is_field(required.name)
  }

  is_broken = is_in_force and not asked.has_field(required.name, depth)
  certain(not is_broken, is_broken and asked.target.has(required.broken))
}

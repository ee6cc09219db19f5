// Looks for documents that earn the goals which a survey lacks, by changing valid ones.
import /src/json/change { Change, Replacement }
import /src/json/path { Path, keys_of }
import /src/json/source { Source }
import /src/json/value { Document }
import /src/judging/evaluator
import /src/judging/outcome { Outcome }
import /src/rules/schema { GoalId, NodeId, Schema }
import ./changes { Aim }
import ./growth { Growth, Growths, Origin }
import ./screening/screen { Screen }

// How many bytes longer than its starter a suggestion may be.
const max_growth = 1_000_000

// A starter, which is given by its name, after the changes at these JSON Pointers.
pub data Candidate { starter: Text, text: Text, changed: List<Text>, max_size: Int }

pub fn Candidate.unchanged(name: Str, text: Str) -> Candidate {
  Candidate { starter: name, text, changed: [], max_size: text.size + max_growth }
}

// Returns the documents that each filled one of the goals, in the order in which they were found.
// Each of them can be judged. The starters have to be valid.
pub fn fill(rules: Schema, starters: [Candidate], goals: [GoalId]) -> List<Candidate> {
  max_size = starters.map(starter => starter.max_size).max() else return []
  var search = Search { unfilled: Set.of(goals), waiting: Deque(), max_size }
  for starter in starters {
    judged = evaluator.evaluate(rules, Document.parse(starter.text)) catch _ {
      panic("a valid starter has been judged")
    }

    if judged.goals.has_any(search.unfilled) { search.keep(starter, judged.goals) }
    search.waiting.push_back(starter)
  }

  aims = changes.aims(rules, search.unfilled, max_size)
  while not search.unfilled.is_empty() and search.next_turn() is some((candidate, is_growing)) {
    source = Source.parse(candidate.text) catch _ { panic("it has been judged") }
    var turn = Turn {
      rules,
      aims,
      candidate,
      is_growing,
      source,
      screen: Screen.new(rules, source.document),
      path: Path.new(source.document.root),
    }

    search.visit(edit turn, [schema.root])
    if turn.has_empty_array and not is_growing { search.to_grow.push_back(candidate) }
  }

  take search.found
}

// The waiting documents are valid, and haven't had their turn to be changed. One with an empty
// array then waits in `to_grow` for a second turn. `grown` has each origin whose item has made a
// valid document, and the best fit of those that did.
type Search {
  unfilled: Set<GoalId>,
  waiting: Deque<Candidate>,
  to_grow: Deque<Candidate> = Deque(),
  max_size: Int,
  growths: Map<List<NodeId>, Frozen<Growths>> = Map(),
  grown: Map<Origin, Fit> = Map(),
  found: List<Candidate> = [],
}

// Whether a document with a new item can earn anything under that item's array, from worst to best.
// It's shut out if it fails an alternative around the array whatever is put there, as by its tag.
type Fit = shut_out | possible | proven

// Returns a document, and whether this is its turn to grow. That comes last, since a grown document
// could otherwise take a goal from a fuller one, whose own turn would have reached further.
fn Search.next_turn(edit self) -> (Candidate, Bool)? {
  if @waiting.pop_front() is some(candidate) { return (candidate, false) }
  (try @to_grow.pop_front(), true)
}

// One document's turn. The path leads to the value that's being changed.
type Turn {
  rules: read Schema,
  aims: [List<Aim>],
  candidate: read Candidate,
  is_growing: Bool,
  has_empty_array: Bool = false,
  source: read Source,
  screen: Screen,
  path: Path,
}

fn Search.keep(edit self, candidate: Candidate, earned: Set<GoalId>) {
  @unfilled.remove_all(earned)
  @found.push(candidate)
}

// Tries the changes at a value that these subschemas are applied to, and then those inside it.
// allow(may-not-terminate): each call goes into a part of a value, whose nesting is limited.
fn Search.visit(edit self, edit turn: Turn, subschemas: [NodeId]) {
  nodes = turn.screen.forecast.probe.applied_to(subschemas, turn.path.end)
  aims = turn.aims
  if not turn.is_growing {
    for node in nodes {
      for aim in aims[node] { @pursue(edit turn, aim) }
    }
  }

  if turn.path.end.content is :array(items) and items.is_empty() {
    turn.has_empty_array = true
    if turn.is_growing { @grow(edit turn, subschemas) }
  }

  inside = turn.screen.forecast.probe.applied_inside(nodes, turn.path.end)
  for at, key in keys_of(turn.path.end) {
    if inside[at].is_empty() { continue }

    turn.path.enter(key)
    @visit(edit turn, inside[at])
    turn.path.leave()
  }
}

fn Search.pursue(edit self, edit turn: Turn, aim: Aim) {
  if not @unfilled.has(aim.goal) { return }

  for change in aim.recipe.changes(turn.source, turn.path.end, turn.candidate.max_size) {
    @attempt(edit turn, aim.goal, change)
    if not @unfilled.has(aim.goal) { return }
  }
}

// Makes a change at the end of the turn's path, and keeps the result if it earns the goal.
fn Search.attempt(edit self, edit turn: Turn, goal: GoalId, change: Change) {
  if not turn.screen.may_earn(goal, turn.path, change) { return }

  (candidate, judged) = turn.changed(change) else return
  if not judged.goals.has(goal) { return }

  turn.screen.forget(judged.goals)
  @keep(candidate, judged.goals)
  if judged.is_accepted { @waiting.push_back(candidate) }
}

// Tries one item in the empty array at the end of the turn's path, for any goal that it earns. The
// first valid document from each origin gets a turn regardless, since it has an item to change.
fn Search.grow(edit self, edit turn: Turn, subschemas: [NodeId]) {
  growths = copy @growths.get_or_insert_by(
    copy subschemas,
    () => Frozen.of(growth.growths(turn.rules, subschemas, @max_size)),
  )
  var valid = Map<Text, Candidate>()
  together = turn.screen.forecast.chances(:any_of(@unfilled), turn.path, :one_of(growths.for_goals))
  for array in growths.for_goals.all {
    if not together.may_earn() { break }
    change = Change.replace(array)
    if not turn.screen.may_earn_any(@unfilled, turn.path, change) { continue }

    (candidate, judged) = turn.changed(change) else continue
    if not judged.goals.has_any(@unfilled) { continue }

    @keep(candidate, judged.goals)
    turn.screen.forget(judged.goals)
    if judged.is_accepted { valid[array.text] = candidate }
  }

  // A turn in an alternative that fails may fill nothing there, so a better fit gets another.
  for way in growths.by_origin {
    (text, candidate, earned, fit) = turn.first_valid(way, @grown.get(way.origin)) else continue
    if earned.has_any(@unfilled) { @keep(candidate, earned) }
    @grown[way.origin] = fit
    valid[text] = candidate
  }

  for _, candidate in valid { @waiting.push_back(candidate) }
}

// Returns the first of the arrays that gives a valid document, with that document, its goals and
// its fit. Returns none if that fit is no better than the best so far.
fn Turn.first_valid(edit self, way: Growth, best: Fit?) -> (Text, Candidate, Set<GoalId>, Fit)? {
  if best == :proven { return none }

  is_possible = @screen.forecast.chances(:under(way.applied), @path, :anything).may_credit
  if best is not none and not is_possible { return none }

  for text in way.arrays {
    change = Change.replace(Replacement.of(text) else continue)
    chances = @screen.forecast.chances(:under(way.applied), @path, :one(change))
    if not chances.may_pass { continue }

    fit: Fit = if chances.may_credit {
      :proven
    } else if is_possible {
      :possible
    } else {
      :shut_out
    }

    if fit == best { return none }
    if @changed(change) is some((candidate, judged)) and judged.is_accepted {
      return (text, candidate, judged.goals, fit)
    }
  }

  none
}

// Makes a change at the end of the path, and judges the result. Returns none if it's too long.
fn Turn.changed(self, change: Change) -> (Candidate, Outcome)? {
  text = @source.changed(@path.end, change)
  if text.size > @candidate.max_size { return none }

  // A change can take a document past what can be judged, as by nesting it too deep.
  judged = evaluator.evaluate(@rules, Document.parse(text)) catch _ { return none }
  var changed = @candidate.changed
  changed.push_unique(change.pointer(@path))
  (Candidate { starter: @candidate.starter, text, changed, max_size: @candidate.max_size }, judged)
}

// Measures which branches, boundaries and optional fields of a JSON Schema a set of documents
// exercises, picks a small subset of them that covers as much, and suggests the missing ones.

pub module

import ./src/json/value { Document }
import ./src/judging/evaluator
import ./src/judging/outcome { Outcome }
import ./src/reading/catalog { Catalog }
import ./src/reading/files
import ./src/reading/place
import ./src/reading/reader
import ./src/rules/goal
import ./src/rules/schema as model
import ./src/suggesting/findings { Candidate }
import ./src/suggesting/search
import ./src/survey/cover

pub type Goal = goal.Goal
pub type Kind = goal.Kind
pub type SchemaFile = files.SchemaFile

// The schema is malformed, or uses something that this package can't judge.
pub type BadSchema = place.BadSchema

// The document can't be read, so it's neither valid nor invalid.
pub data BadDocument { reason: Text }

BadDocument is Shown {
  fn text(self) -> Text { "can't read the document: {@reason}" }
}

// A JSON Schema, with the goals that were derived from it.
pub type Schema { rules: model.Schema }
  claim model.are_distinct(@rules.goals, @rules.listed)

pub fn Schema.parse(source: [u8]) -> Schema fails BadSchema {
  Schema.from_files([SchemaFile { name: "", source }], "#")
}

// Reads a schema whose files refer to each other. The root says what documents are judged against,
// as in "order.json" or "shop.json#/$defs/order". Each path begins with its file's name. A file
// with no $schema at its top is read in the draft that the root's file declares at its top.
pub fn Schema.from_files(files: [SchemaFile], root: Str) -> Schema fails BadSchema {
  all = Catalog.new(files, root)
  top = all.root(root)
  Schema { rules: reader.read_schema(all, top) }
}

// Returns every goal. Like all the lists of goals here, it's sorted by path.
pub fn Schema.goals(self) -> List<Goal> {
  claim result.size == @rules.listed.size
  claim every described: Goal {
    result.has(described) == any id in @rules.listed { @is_goal(id, described) }
  }

  @describe(@rules.listed)
}

// One document's verdict, and the goals that affected it.
pub data Evaluation { is_valid: Bool, earned: List<Goal> }

pub fn Schema.evaluate(self, document: [u8]) -> Evaluation fails BadDocument {
  claim fails == (@judge(document) fails)
  claim if succeeds and @judge(document) returns judged {
    result.is_valid == judged.is_accepted and every described: Goal {
      result.earned.has(described) == any id in judged.goals { @is_goal(id, described) }
    }
  }

  judged = @judge(document)
  Evaluation { is_valid: judged.is_accepted, earned: @describe(judged.goals.keys()) }
}

fn Schema.judge(self, document: [u8]) -> Outcome {
  claim if Document.parse(document) fails { fails }
  claim if Document.parse(document) returns parsed {
    fails == (evaluator.evaluate(@rules, parsed) fails)
      and if succeeds { identical(result, evaluator.evaluate(@rules, parsed)) } else { true }
  }

  parsed = Document.parse(document) catch e { fail BadDocument { reason: e.reason } }
  evaluator.evaluate(@rules, parsed) catch TooDeep(_) {
    fail BadDocument {
      reason: "it leads more than {evaluator.max_nested_subschemas} subschemas deep",
    }
  }
}

fn Schema.describe(self, ids: [Int]) -> List<Goal> {
  claim result.size == ids.size
  claim every described: Goal {
    result.has(described) == any id in ids { @is_goal(id, described) }
  }

  ids.map(id => @rules.goals[id]).sorted_by(described => (described.path[..], Int(described.kind)))
}

spec fn Schema.is_goal(self, id: Int, described: Goal) -> Bool { @rules.goals.get(id) == described }

// Collects what a set of documents earns. It doesn't keep their text.
pub type Survey { schema: Schema, samples: List<Sample>, earned: List<Set<Int>> }
  where earned.size == samples.size
  // What's recorded of each document is just what the schema makes of it.
  claim every index, sample in @samples {
    sample.document.size <= Size.max_items()
      and @schema.judge(sample.document) returns judged
      and sample.is_valid == judged.is_accepted
      and identical(@earned[index], judged.goals)
  }

type Sample {
  name: Text,
  size: Int,
  is_valid: Bool,
  is_marked: Bool,
  document: ProofOnly<List<u8>>,
}

pub fn Survey.new(take schema: Schema) -> Survey {
  claim identical(result.schema, old schema) and result.samples.is_empty()

  Survey { schema, samples: [], earned: [] }
}

// Adds a document, which may be valid or invalid. The name is only used in the report. Mark a
// document that's already a test, and it's kept ahead of any that isn't, unless it adds nothing.
pub fn Survey.add(edit self, name: Str, document: [u8], is_marked: Bool = false) fails BadDocument {
  claim fails == (@schema.judge(document) fails)
  claim if fails { identical(self, old self) }

  // The document goes after the earlier ones, which stay as they were.
  claim identical(@schema, old @schema)
  claim if succeeds {
    @samples.last() is some(added)
      and added.name == name
      and added.is_marked == is_marked
      and added.document == document
      and identical(@samples, old @samples + [added])
  }

  judged = @schema.judge(document)
  @samples.push(Sample {
    name,
    size: document.size,
    is_valid: judged.is_accepted,
    is_marked,
    document: proof_only(document),
  })

  @earned.push(judged.goals)
}

pub data Report {
  valid_count: Int,
  invalid_count: Int,
  covered: List<Goal>,
  uncovered: List<Goal>,
  keep: List<Keeper>,
}

// A document that's worth keeping as a test. The index counts the documents that were added before
// it, and `needed_for` has the goals that no other keeper covers. There's at least one.
pub data Keeper {
  index: Int,
  name: Text,
  is_valid: Bool,
  needed_for: List<Goal>,
  is_marked: Bool = false,
}

Report is Shown {
  fn text(self) -> Text {
    documents = (@valid_count + @invalid_count).with_noun("document", "documents")
    share = "{@covered.size} of {@covered.size + @uncovered.size} goals"
    var lines: List<Text> = ["Covered {share}, with {documents} ({@invalid_count} invalid)."]
    if not @uncovered.is_empty() { lines.push("Uncovered:") }
    for missed in @uncovered { lines.push("  {missed}") }
    if not @keep.is_empty() { lines.push("Worth keeping:") }
    for kept in @keep { lines.push("  {kept}") }
    lines.join("\n")
  }
}

Keeper is Shown {
  fn text(self) -> Text {
    goals = @needed_for.size.with_noun("goal", "goals")
    mark = if @is_marked { ", already a test" } else { "" }
    "{@name}: {verdict(@is_valid)}, needed for {goals}{mark}"
  }
}

fn verdict(is_valid: Bool) -> Str {
  if is_valid { "valid" } else { "invalid" }
}

pub fn Survey.report(self) -> Report {
  claim result.valid_count == @samples.count(sample => sample.is_valid)
  claim result.valid_count + result.invalid_count == @samples.size

  // Each of the schema's goals is covered if some document earned it, and otherwise uncovered.
  claim result.covered.size + result.uncovered.size == @schema.rules.listed.size
  claim every described: Goal {
    result.covered.has(described)
      == any id in @schema.rules.listed { @schema.is_goal(id, described) and @was_earned(id) }
  }

  claim every described: Goal {
    result.uncovered.has(described)
      == any id in @schema.rules.listed { @schema.is_goal(id, described) and not @was_earned(id) }
  }

  // The report never calls one path and kind both covered and uncovered.
  claim every earned in result.covered {
    every missed in result.uncovered { not goal.are_alike(earned, missed) }
  }

  // The keepers cover all that the documents do, and each has a goal that the others don't. An
  // unmarked one has a goal that no marked document does, whether that's kept or not.
  claim any chosen: Set<Int> {
    are_exactly(result.keep, chosen)
      and cover.covers_all(@earned, chosen)
      and cover.has_no_spare(@earned, chosen)
      and cover.prefers(@earned, chosen, @marked())
      and every kept in result.keep { @is_described_by(kept, chosen) }
  }

  // Nobody is told to keep a document that's needed for nothing.
  claim every kept in result.keep { not kept.needed_for.is_empty() }

  (covered, uncovered) = cover.split_by_coverage(@schema.rules.listed, @earned)
  chosen = cover.choose(@earned, @samples.map(sample => sample.size), @marked())
  Report {
    valid_count: @samples.count(sample => sample.is_valid),
    invalid_count: @samples.count(sample => not sample.is_valid),
    covered: @schema.describe(covered),
    uncovered: @schema.describe(uncovered),
    keep: @keepers(chosen),
  }
}

// Returns the indexes of the marked documents.
fn Survey.marked(self) -> Set<Int> {
  claim every index: Int {
    result.has(index) == (@samples.get(index) is some(sample) and sample.is_marked)
  }

  var marked = Set<Int>()
  for index, sample in @samples {
    if sample.is_marked { marked.add(index) }
  }

  marked
}

spec fn Survey.was_earned(self, id: Int) -> Bool {
  any goals in @earned { goals.has(id) }
}

// The keeper has its document's name, verdict and mark, and is needed for just the goals that no
// other chosen document earned.
spec fn Survey.is_described_by(self, kept: Keeper, chosen: Set<Int>) -> Bool {
  @samples.get(kept.index) is some(sample)
    and kept.name == sample.name
    and kept.is_valid == sample.is_valid
    and kept.is_marked == sample.is_marked
    and every described: Goal {
      kept.needed_for.has(described) == any id: Int {
        @schema.is_goal(id, described) and cover.is_only_holder(@earned, chosen, kept.index, id)
      }
    }
}

// There's one keeper for each of these indexes, in ascending order.
spec fn are_exactly(keep: [Keeper], indexes: Set<Int>) -> Bool {
  (every index: Int {
    indexes.has(index) == any kept in keep { kept.index == index }
  }) and every i in 1..keep.size { keep[i - 1].index < keep[i].index }
}

fn Survey.keepers(self, chosen: Set<Int>) -> List<Keeper> {
  claim are_exactly(result, chosen)
  claim every kept in result { @is_described_by(kept, chosen) }
  claim if cover.has_no_spare(@earned, chosen) {
    every kept in result { not kept.needed_for.is_empty() }
  }

  shared = cover.shared_goals(@earned, chosen)
  prove if cover.has_no_spare(@earned, chosen) {
    every index in chosen {
      any id in @earned[index] { not shared.has(id) }
    }
  }

  chosen.keys().sorted().map(index => @keeper(index, shared))
}

fn Survey.keeper(self, index: Int, shared: Set<Int>) -> Keeper {
  claim result.index == index
    and @samples.get(index) is some(sample)
    and result.name == sample.name
    and result.is_valid == sample.is_valid
    and result.is_marked == sample.is_marked
  claim result.needed_for.is_empty() == every id in @earned[index] { shared.has(id) }
  claim every described: Goal {
    result.needed_for.has(described)
      == any id in @earned[index] { @schema.is_goal(id, described) and not shared.has(id) }
  }

  Keeper {
    index,
    name: @samples[index].name,
    is_valid: @samples[index].is_valid,
    is_marked: @samples[index].is_marked,
    needed_for: @schema.describe(@earned[index].keys().filter(id => not shared.has(id))),
  }
}

// A document to make suggestions from. It needn't be in the survey.
pub data Starter { name: Text, document: List<u8> }

// The starter with this name can't be read.
pub data BadStarter { name: Text, reason: Text }

BadStarter is Shown {
  fn text(self) -> Text { "can't read the starter {@name}: {@reason}" }
}

// The unfilled goals are the uncovered ones that no suggestion earns. They may still be possible.
pub data Advice { suggestions: List<Suggestion>, unfilled: List<Goal> }

// A document that's worth adding. It's the starter of that name, changed in turn at each of these
// JSON Pointers. `needed_for` has the uncovered goals that no other suggestion earns.
pub data Suggestion {
  text: Text,
  is_valid: Bool,
  starter: Text,
  changed: List<Text>,
  needed_for: List<Goal>,
}

Advice is Shown {
  fn text(self) -> Text {
    count = @suggestions.size.with_noun("document", "documents")
    var lines: List<Text> = [
      "Suggested {count}, leaving {@unfilled.size.with_noun("goal", "goals")} unfilled.",
    ]
    for suggestion in @suggestions { lines.push("{suggestion}") }
    if not @unfilled.is_empty() { lines.push("Unfilled:") }
    for missed in @unfilled { lines.push("  {missed}") }
    lines.join("\n")
  }
}

Suggestion is Shown {
  fn text(self) -> Text {
    places = @changed.map(pointer => if pointer.is_empty() { "the top" } else { pointer[..] })
    origin = if places.is_empty() { "unchanged" } else { "changed at {places.join(", then ")}" }
    var lines: List<Text> = ["From {@starter}, {origin}: {verdict(@is_valid)}"]
    for line in @text.trim().lines() { lines.push("  {line}") }
    for needed in @needed_for { lines.push("  for {needed}") }
    lines.join("\n")
  }
}

// Suggests documents for the uncovered goals, by making small changes to the starters that are
// valid. README.md lists the changes.
pub fn Survey.suggest(self, starters: [Starter]) -> Advice fails BadStarter {
  claim fails == any starter in starters { @schema.judge(starter.document) fails }

  // Each suggestion's text has the verdict that's given for it.
  claim if succeeds {
    every made in result.suggestions { @schema.has_verdict(made.text, made.is_valid) }
  }

  // It's needed for just the uncovered goals that only it earns, and there's at least one.
  claim if succeeds {
    every at, made in result.suggestions {
      not made.needed_for.is_empty() and every described: Goal {
        made.needed_for.has(described) == any id in @schema.rules.listed {
          @schema.is_goal(id, described)
            and not @was_earned(id)
            and @schema.only_earns(result.suggestions, at, id)
        }
      }
    }
  }

  // The unfilled goals are those that neither the survey's documents nor the suggestions earn.
  claim if succeeds {
    every described: Goal {
      result.unfilled.has(described) == any id in @schema.rules.listed {
        @schema.is_goal(id, described)
          and not @was_earned(id)
          and @schema.none_earns(result.suggestions, id)
      }
    }
  }

  (_, uncovered) = cover.split_by_coverage(@schema.rules.listed, @earned)
  found = search.fill(@schema.rules, @schema.valid_starters(starters), uncovered)
  @schema.advice(found, uncovered)
}

spec fn Schema.has_verdict(self, text: Str, is_valid: Bool) -> Bool {
  opaque

  text.size <= Size.max_items() and @judge(text) returns judged and judged.is_accepted == is_valid
}

spec fn Schema.earns(self, text: Str, id: Int) -> Bool {
  opaque

  text.size <= Size.max_items() and @judge(text) returns judged and judged.goals.has(id)
}

spec fn Schema.only_earns(self, suggestions: [Suggestion], at: Int, id: Int) -> Bool {
  every other, made in suggestions { @earns(made.text, id) == (other == at) }
}

spec fn Schema.none_earns(self, suggestions: [Suggestion], id: Int) -> Bool {
  every made in suggestions { not @earns(made.text, id) }
}

fn Schema.valid_starters(self, starters: [Starter]) -> List<Candidate> {
  claim fails == any starter in starters { @judge(starter.document) fails }

  var valid = List<Candidate>()
  for starter in starters {
    judged = @judge(starter.document) catch e {
      fail BadStarter { name: starter.name, reason: e.reason }
    }

    text = starter.document.utf8() else panic("the parser refuses any other encoding")
    if judged.is_accepted { valid.push(Candidate.unchanged(starter.name, text)) }
  }

  valid
}

// Picks from what the search found. Each text is judged anew, so nothing that's said of it depends
// on how it was found.
fn Schema.advice(self, found: [Candidate], uncovered: [Int]) -> Advice {
  claim every made in result.suggestions { @has_verdict(made.text, made.is_valid) }
  claim every at, made in result.suggestions {
    not made.needed_for.is_empty() and every described: Goal {
      made.needed_for.has(described) == any id in uncovered {
        @is_goal(id, described) and @only_earns(result.suggestions, at, id)
      }
    }
  }

  claim every described: Goal {
    result.unfilled.has(described) == any id in uncovered {
      @is_goal(id, described) and @none_earns(result.suggestions, id)
    }
  }

  (verdicts, gains) = @gains(found, Set.of(uncovered))
  chosen = cover.choose(gains, found.map(candidate => candidate.text.size), preferred: Set())
  shared = cover.shared_goals(gains, chosen)
  order = chosen.keys().sorted()
  suggestions = order.map(index => @suggestion(found[index], verdicts[index], gains[index], shared))
  prove every at, made in suggestions {
    every id in uncovered { @earns(made.text, id) == gains[order[at]].has(id) }
  }

  prove every index in chosen {
    any at in 0..order.size { order[at] == index }
  }

  prove every at, index in order {
    chosen.has(index) and every other in 0..order.size { (order[other] == index) == (other == at) }
  }

  prove every at, index in order {
    every id in uncovered {
      @only_earns(suggestions, at, id) == cover.is_only_holder(gains, chosen, index, id)
    }
  }

  prove every at, made in suggestions {
    every described: Goal {
      made.needed_for.has(described) == any id in uncovered {
        @is_goal(id, described) and cover.is_only_holder(gains, chosen, order[at], id)
      }
    }
  }

  prove every index in order {
    any id in gains[index] { not shared.has(id) }
  }

  prove every made in suggestions { not made.needed_for.is_empty() }
  prove every id in uncovered {
    @none_earns(suggestions, id) == every gain in gains { not gain.has(id) }
  }

  Advice { suggestions, unfilled: @describe(cover.split_by_coverage(uncovered, gains).1) }
}

// Returns each candidate's verdict, and those of the wanted goals that it earns.
fn Schema.gains(self, found: [Candidate], wanted: Set<Int>) -> (List<Bool>, List<Set<Int>>) {
  claim result.0.size == found.size and result.1.size == found.size
  claim every at, candidate in found {
    @has_verdict(candidate.text, result.0[at]) and every id: Int {
      result.1[at].has(id) == (wanted.has(id) and @earns(candidate.text, id))
    }
  }

  var verdicts = List<Bool>(), gains = List<Set<Int>>()
  for candidate in found {
    judged = @judge(candidate.text) catch _ { panic("the search has judged it") }
    verdicts.push(judged.is_accepted)
    gains.push(judged.goals.intersection(wanted))
  }

  (verdicts, gains)
}

fn Schema.suggestion(
  self,
  candidate: Candidate,
  is_valid: Bool,
  gain: Set<Int>,
  shared: Set<Int>,
) -> Suggestion {
  claim result.text == candidate.text and result.is_valid == is_valid
  claim result.needed_for.is_empty() == every id in gain { shared.has(id) }
  claim every described: Goal {
    result.needed_for.has(described)
      == any id in gain { @is_goal(id, described) and not shared.has(id) }
  }

  Suggestion {
    text: candidate.text,
    is_valid,
    starter: candidate.starter,
    changed: candidate.changed,
    needed_for: @describe(gain.keys().filter(id => not shared.has(id))),
  }
}

// Measures which branches, boundaries and optional fields of a JSON Schema a set of documents
// exercises, and picks a small subset of them that covers as much.

pub module

import ./src/catalog { Catalog }
import ./src/cover
import ./src/evaluator
import ./src/goal
import ./src/outcome { Outcome }
import ./src/place
import ./src/reader
import ./src/schema as model
import ./src/value { Value }

pub type Goal = goal.Goal
pub type Kind = goal.Kind
pub type SchemaFile = catalog.SchemaFile

// The schema is malformed, or uses something that this package can't judge.
pub type BadSchema = place.BadSchema

// The document can't be read, so it's neither valid nor invalid.
pub data BadDocument { reason: Text }

BadDocument is Shown {
  fn text(self) -> Text { "can't read the document: {@reason}" }
}

// A JSON Schema, with the goals that were derived from it.
pub type Schema { rules: model.Schema }

pub fn Schema.parse(source: [u8]) -> Schema fails BadSchema {
  Schema.from_files([SchemaFile { name: "", source }], "#")
}

// Reads a schema whose files refer to each other. The root says what documents are judged against,
// as in "order.json" or "shop.json#/$defs/order". Each path begins with its file's name.
pub fn Schema.from_files(files: [SchemaFile], root: Str) -> Schema fails BadSchema {
  all = Catalog.new(files)
  top = all.root(root)
  Schema { rules: reader.read_schema(all, top) }
}

// Returns every goal. Like all the lists of goals here, it's sorted by path.
pub fn Schema.goals(self) -> List<Goal> { @describe(@rules.listed) }

// One document's verdict, and the goals that affected it.
pub data Evaluation { is_valid: Bool, earned: List<Goal> }

pub fn Schema.evaluate(self, document: [u8]) -> Evaluation fails BadDocument {
  judged = @judge(document)
  Evaluation { is_valid: judged.is_accepted, earned: @describe(judged.goals.keys()) }
}

fn Schema.judge(self, document: [u8]) -> Outcome {
  root = Value.parse(document) catch e { fail BadDocument { reason: e.reason } }
  evaluator.evaluate(@rules, root) catch TooDeep(_) {
    fail BadDocument {
      reason: "it leads more than {evaluator.max_nested_subschemas} subschemas deep",
    }
  }
}

fn Schema.describe(self, ids: [Int]) -> List<Goal> {
  ids.map(id => @rules.goals[id]).sorted_by(described => (described.path[..], Int(described.kind)))
}

// Collects what a set of documents earns. It doesn't keep their text.
pub type Survey { schema: Schema, samples: List<Sample>, earned: List<Set<Int>> }
  where earned.size == samples.size

type Sample { name: Text, size: Int, is_valid: Bool }

pub fn Survey.new(take schema: Schema) -> Survey { Survey { schema, samples: [], earned: [] } }

// Adds a document, which may be valid or invalid. The name is only used in the report.
pub fn Survey.add(edit self, name: Str, document: [u8]) fails BadDocument {
  claim if fails { identical(self, old self) }

  judged = @schema.judge(document)
  @samples.push(Sample { name, size: document.size, is_valid: judged.is_accepted })
  @earned.push(judged.goals)
}

pub data Report {
  valid_count: Int,
  invalid_count: Int,
  covered: List<Goal>,
  uncovered: List<Goal>,
  keep: List<Keeper>,
}

// A document that's worth keeping as a test. The index counts the documents that were added before
// it, and `needed_for` has the goals that no other keeper covers.
pub data Keeper { index: Int, name: Text, is_valid: Bool, needed_for: List<Goal> }

Report is Shown {
  fn text(self) -> Text {
    documents = (@valid_count + @invalid_count).with_noun("document", "documents")
    share = "{@covered.size} of {@covered.size + @uncovered.size} goals"
    var lines: List<Text> = ["Covered {share}, with {documents} ({@invalid_count} invalid)."]
    if not @uncovered.is_empty() { lines.push("Uncovered:") }
    for missed in @uncovered { lines.push("  {missed}") }
    if not @keep.is_empty() { lines.push("Worth keeping:") }
    for kept in @keep { lines.push("  {kept}") }
    lines.join("\n")
  }
}

Keeper is Shown {
  fn text(self) -> Text {
    verdict = if @is_valid { "valid" } else { "invalid" }
    "{@name}: {verdict}, needed for {@needed_for.size.with_noun("goal", "goals")}"
  }
}

pub fn Survey.report(self) -> Report {
  // The keepers cover all that the documents do, and each has a goal that the others don't.
  claim any chosen: Set<Int> {
    are_exactly(result.keep, chosen)
      and cover.covers_all(@earned, chosen)
      and cover.has_no_spare(@earned, chosen)
  }

  (covered, uncovered) = cover.split_by_coverage(@schema.rules.listed, @earned)
  chosen = cover.choose(@earned, @samples.map(sample => sample.size))
  Report {
    valid_count: @samples.count(sample => sample.is_valid),
    invalid_count: @samples.count(sample => not sample.is_valid),
    covered: @schema.describe(covered),
    uncovered: @schema.describe(uncovered),
    keep: @keepers(chosen),
  }
}

// There's one keeper for each of these indexes, in ascending order.
spec fn are_exactly(keep: [Keeper], indexes: Set<Int>) -> Bool {
  (every index: Int {
    indexes.has(index) == any kept in keep { kept.index == index }
  }) and every i in 1..keep.size { keep[i - 1].index < keep[i].index }
}

fn Survey.keepers(self, chosen: Set<Int>) -> List<Keeper> {
  claim are_exactly(result, chosen)

  var holder_counts = Map<Int, Int>()
  for index in chosen {
    for id in @earned[index] { holder_counts.increment(id) }
  }

  chosen.keys().sorted().map(index => Keeper {
    index,
    name: @samples[index].name,
    is_valid: @samples[index].is_valid,
    needed_for: @schema.describe(@earned[index].keys().filter(id => holder_counts.get(id) == 1)),
  })
}

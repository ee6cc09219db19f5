// Measures which branches, boundaries and optional fields of a JSON Schema a set of documents
// exercises, picks a small subset of them that covers as much, and suggests the missing ones.
//
// Read a schema with `Schema.parse` or `Schema.from_files`, and start a `Survey` with it. `add`
// each document, and then ask the survey to `report` or to `suggest`. This file has those calls and
// what they claim, and its parts have the rest.

pub module

part src/survey/advice, src/survey/keepers, src/survey/printing, src/survey/terms
part src/survey/verdicts

import ./src/json/value { Document }
import ./src/judging/evaluator
import ./src/judging/outcome { Outcome }
import ./src/reading/catalog { Catalog }
import ./src/reading/files
import ./src/reading/place
import ./src/reading/reader
import ./src/rules/goal
import ./src/rules/schema as model
import ./src/suggesting/findings { Candidate }
import ./src/suggesting/search
import ./src/survey/cover

pub type Goal = goal.Goal
pub type Kind = goal.Kind
pub type SchemaFile = files.SchemaFile

// The schema is malformed, or uses something that this package can't judge.
pub type BadSchema = place.BadSchema

// The document can't be read, so it's neither valid nor invalid.
pub data BadDocument { reason: Text }

// A JSON Schema, with the goals that were derived from it.
pub type Schema { rules: model.Schema }
  claim model.are_distinct(@rules.goals, @rules.listed)

pub fn Schema.parse(source: [u8]) -> Schema fails BadSchema {
  Schema.from_files([SchemaFile { name: "", source }], "#")
}

// Reads a schema whose files refer to each other. The root says what documents are judged against,
// as in "order.json" or "shop.json#/$defs/order". Each path begins with its file's name. A file
// with no $schema at its top is read in the draft that the root's file declares at its top.
pub fn Schema.from_files(files: [SchemaFile], root: Str) -> Schema fails BadSchema {
  all = Catalog.new(files, root)
  top = all.root(root)
  Schema { rules: reader.read_schema(all, top) }
}

// Returns every goal. Like all the lists of goals here, it's sorted by path.
pub fn Schema.goals(self) -> List<Goal> {
  claim result.size == @rules.listed.size
  claim every described: Goal {
    result.has(described) == any id in @rules.listed { @is_goal(id, described) }
  }

  @describe(@rules.listed)
}

// One document's verdict, and the goals that affected it.
pub data Evaluation { is_valid: Bool, earned: List<Goal> }

pub fn Schema.evaluate(self, document: [u8]) -> Evaluation fails BadDocument {
  claim fails == (@judge(document) fails)
  claim if succeeds and @judge(document) returns judged {
    result.is_valid == judged.is_accepted and every described: Goal {
      result.earned.has(described) == any id in judged.goals { @is_goal(id, described) }
    }
  }

  judged = @judge(document)
  Evaluation { is_valid: judged.is_accepted, earned: @describe(judged.goals.keys()) }
}

// Collects what a set of documents earns. It doesn't keep their text.
pub type Survey { schema: Schema, samples: List<Sample>, earned: List<Set<Int>> }
  where earned.size == samples.size
  // What's recorded of each document is just what the schema makes of it.
  claim every index, sample in @samples {
    sample.document.size <= Size.max_items()
      and @schema.judge(sample.document) returns judged
      and sample.is_valid == judged.is_accepted
      and identical(@earned[index], judged.goals)
  }

type Sample {
  name: Text,
  size: Int,
  is_valid: Bool,
  is_marked: Bool,
  document: ProofOnly<List<u8>>,
}

pub fn Survey.new(take schema: Schema) -> Survey {
  claim identical(result.schema, old schema) and result.samples.is_empty()

  Survey { schema, samples: [], earned: [] }
}

// Adds a document, which may be valid or invalid. The name is only used in the report. Mark a
// document that's already a test, and it's kept ahead of any that isn't, unless it adds nothing.
pub fn Survey.add(edit self, name: Str, document: [u8], is_marked: Bool = false) fails BadDocument {
  claim fails == (@schema.judge(document) fails)
  claim if fails { identical(self, old self) }

  // The document goes after the earlier ones, which stay as they were.
  claim identical(@schema, old @schema)
  claim if succeeds {
    @samples.last() is some(added)
      and added.name == name
      and added.is_marked == is_marked
      and added.document == document
      and identical(@samples, old @samples + [added])
  }

  judged = @schema.judge(document)
  @samples.push(Sample {
    name,
    size: document.size,
    is_valid: judged.is_accepted,
    is_marked,
    document: proof_only(document),
  })

  @earned.push(judged.goals)
}

pub data Report {
  valid_count: Int,
  invalid_count: Int,
  covered: List<Goal>,
  uncovered: List<Goal>,
  keep: List<Keeper>,
}

// A document that's worth keeping as a test. The index counts the documents that were added before
// it, and `needed_for` has the goals that no other keeper covers. There's at least one.
pub data Keeper {
  index: Int,
  name: Text,
  is_valid: Bool,
  needed_for: List<Goal>,
  is_marked: Bool = false,
}

pub fn Survey.report(self) -> Report {
  claim result.valid_count == @samples.count(sample => sample.is_valid)
  claim result.valid_count + result.invalid_count == @samples.size

  // Each of the schema's goals is covered if some document earned it, and otherwise uncovered.
  claim result.covered.size + result.uncovered.size == @schema.rules.listed.size
  claim every described: Goal {
    result.covered.has(described)
      == any id in @schema.rules.listed { @schema.is_goal(id, described) and @was_earned(id) }
  }

  claim every described: Goal {
    result.uncovered.has(described)
      == any id in @schema.rules.listed { @schema.is_goal(id, described) and not @was_earned(id) }
  }

  // The report never calls one path and kind both covered and uncovered.
  claim every earned in result.covered {
    every missed in result.uncovered { not goal.are_alike(earned, missed) }
  }

  // The keepers cover all that the documents do, and each has a goal that the others don't. An
  // unmarked one has a goal that no marked document does, whether that's kept or not.
  claim any chosen: Set<Int> {
    are_exactly(result.keep, chosen)
      and cover.covers_all(@earned, chosen)
      and cover.has_no_spare(@earned, chosen)
      and cover.prefers(@earned, chosen, @marked())
      and every kept in result.keep { @is_described_by(kept, chosen) }
  }

  // Nobody is told to keep a document that's needed for nothing.
  claim every kept in result.keep { not kept.needed_for.is_empty() }

  (covered, uncovered) = cover.split_by_coverage(@schema.rules.listed, @earned)
  chosen = cover.choose(@earned, @samples.map(sample => sample.size), @marked())
  Report {
    valid_count: @samples.count(sample => sample.is_valid),
    invalid_count: @samples.count(sample => not sample.is_valid),
    covered: @schema.describe(covered),
    uncovered: @schema.describe(uncovered),
    keep: @keepers(chosen),
  }
}

// A document to make suggestions from. It needn't be in the survey.
pub data Starter { name: Text, document: List<u8> }

// The starter with this name can't be read.
pub data BadStarter { name: Text, reason: Text }

// The unfilled goals are the uncovered ones that no suggestion earns. They may still be possible.
pub data Advice { suggestions: List<Suggestion>, unfilled: List<Goal> }

// A document that's worth adding. It's the starter of that name, changed in turn at each of these
// JSON Pointers. `needed_for` has the uncovered goals that no other suggestion earns.
pub data Suggestion {
  text: Text,
  is_valid: Bool,
  starter: Text,
  changed: List<Text>,
  needed_for: List<Goal>,
}

// Suggests documents for the uncovered goals, by making small changes to the starters that are
// valid. README.md lists the changes.
pub fn Survey.suggest(self, starters: [Starter]) -> Advice fails BadStarter {
  claim fails == any starter in starters { @schema.judge(starter.document) fails }

  // Each suggestion's text has the verdict that's given for it.
  claim if succeeds {
    every made in result.suggestions { @schema.has_verdict(made.text, made.is_valid) }
  }

  // It's needed for just the uncovered goals that only it earns, and there's at least one.
  claim if succeeds {
    every at, made in result.suggestions {
      not made.needed_for.is_empty() and every described: Goal {
        made.needed_for.has(described) == any id in @schema.rules.listed {
          @schema.is_goal(id, described)
            and not @was_earned(id)
            and @schema.only_earns(result.suggestions, at, id)
        }
      }
    }
  }

  // The unfilled goals are those that neither the survey's documents nor the suggestions earn.
  claim if succeeds {
    every described: Goal {
      result.unfilled.has(described) == any id in @schema.rules.listed {
        @schema.is_goal(id, described)
          and not @was_earned(id)
          and @schema.none_earns(result.suggestions, id)
      }
    }
  }

  (_, uncovered) = cover.split_by_coverage(@schema.rules.listed, @earned)
  found = search.fill(@schema.rules, @schema.valid_starters(starters), uncovered)
  @schema.advice(found, uncovered)
}

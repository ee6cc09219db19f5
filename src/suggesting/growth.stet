// Tries an empty array with one item, and decides which of the results get a turn of their own.
import ../json/change { Change, Replacement }
import ../json/value { Value }
import ../rules/schema { NodeId, Schema }
import ./findings { Candidate, Findings, Trial }
import ./first_items { Growth, Growths, Origin }
import ./screening/replacements { Replacements }
import ./turn { Turn }

pub fn can_grow(value: Value) -> Bool { value.content is :array(items) and items.is_empty() }

// `made` has the arrays to try, by the subschemas of the empty one. `best_fits` has each origin
// whose item has made a valid document, and the best fit of those that did.
pub type Grower {
  max_size: Int,
  made: Map<List<NodeId>, Frozen<Growths>> = Map(),
  best_fits: Map<Origin, Fit> = Map(),
}

pub fn Grower.new(max_size: Int) -> Grower { Grower { max_size } }

// Whether a document with a new item can earn anything under that item's array, from worst to best.
// It's shut out if it fails an alternative around the array whatever is put there, as by its tag.
type Fit = shut_out | possible | earning

// A valid document, in which this array has taken the empty one's place.
type Grown { array: Text, trial: Trial, fit: Fit }

// Grows the empty array at the end of the turn's path, to which these subschemas are applied.
// Returns the documents that should be changed in their turn.
pub fn Grower.grow(
  edit self,
  rules: Schema,
  edit turn: Turn,
  subschemas: [NodeId],
  edit findings: Findings,
) -> List<Candidate> {
  growths = copy @made.get_or_insert_by(
    copy subschemas,
    () => Frozen.of(first_items.growths(rules, subschemas, @max_size)),
  )
  var valid = fill_goals(edit turn, growths.for_goals, edit findings)

  // The first valid document from each origin gets a turn regardless, since it has an item to
  // change. A turn in an alternative that fails may fill nothing there, so a better fit gets
  // another.
  for way in growths.by_origin {
    grown = first_valid(edit turn, way, @best_fits.get(way.origin)) else continue
    _ = turn.offer(edit findings, grown.trial)
    @best_fits[way.origin] = grown.fit
    valid[grown.array] = grown.trial.candidate
  }

  valid.values()
}

// Tries each array for any goal that it earns. Returns the valid documents that filled one, by
// their arrays.
fn fill_goals(
  edit turn: Turn,
  arrays: Replacements,
  edit findings: Findings,
) -> Map<Text, Candidate> {
  var valid = Map<Text, Candidate>()
  together = turn.screen.forecast.chances(:any_of(findings.unfilled), turn.path, :one_of(arrays))
  if not together.may_earn() { return valid }

  for array in arrays.all {
    change = Change.replace(array)
    if not turn.screen.may_earn_any(findings.unfilled, turn.path, change) { continue }

    trial = turn.trial(change) else continue
    if turn.offer(edit findings, trial) and trial.judged.is_accepted {
      valid[array.text] = trial.candidate
    }
  }

  valid
}

// Returns the first valid document that one of the arrays gives, unless its fit is no better than
// the best so far.
fn first_valid(edit turn: Turn, way: Growth, best: Fit?) -> Grown? {
  if best == :earning { return none }

  is_possible = turn.screen.forecast.chances(:under(way.applied), turn.path, :anything).may_credit
  if best is not none and not is_possible { return none }

  for array in way.arrays {
    change = Change.replace(Replacement.of(array) else continue)
    chances = turn.screen.forecast.chances(:under(way.applied), turn.path, :one(change))
    if not chances.may_pass { continue }

    fit: Fit = if chances.may_credit {
      :earning
    } else if is_possible {
      :possible
    } else {
      :shut_out
    }

    if fit == best { return none }
    if turn.trial(change) is some(trial) and trial.judged.is_accepted {
      return Grown { array, trial, fit }
    }
  }

  none
}

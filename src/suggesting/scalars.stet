// Proposes the simplest numbers and strings that are within some rules' limits.
import ../json/number { Number }
import ../json/source
import ../rules/schema { Limit, Measure, Rule, Side }

// Returns the smallest size that the rules allow.
pub fn least_size(rules: [Rule], measure: Measure) -> Int {
  bounds = rules.filter_map(rule => match rule {
    :size_limit(measured, size) if measured == measure and size.limit.side == :lower =>
      some(size.bound)
    else => none
  })

  bounds.max() else 0
}

pub fn string(rules: [Rule], max_size: Int) -> Text? {
  "\"{try source.repeated("a", least_size(rules, :characters), max_size)}\""
}

// Returns the allowed whole number that's nearest to 0, and then some that may not be whole. Those
// are for a range with no whole number, or a goal that a whole one can't earn.
pub fn numbers(rules: [Rule], max_size: Int) -> List<Number> {
  var limits = List<(Number, Limit)>(), step: Number? = none
  for rule in rules {
    if rule is :number_limit(bound, limit) { limits.push((bound, limit)) }
    if rule is :multiple_of(divisor, _) {
      step = (step else divisor).common_multiple(divisor, max_size) else return [number.zero]
    }
  }

  range = Range { limits, max_size }
  whole = (step else number.one).common_multiple(number.one, max_size)
  var found = range.nearest_multiples(whole else step else number.one)
  fine = step else number.one.half()
  for near in found + range.nearest_multiples(fine) {
    found.push(near)
    found.extend([fine, fine.negated()].filter_map(offset => near.plus(offset, max_size)))
  }

  (found + limits.map(((bound, _)) => bound) + range.midpoints()).filter(n => range.has(n))
}

type Range { limits: [(Number, Limit)], max_size: Int }

fn Range.has(self, value: Number) -> Bool {
  @limits.all(((bound, limit)) => match value.compare(bound) {
    0 => not limit.is_exclusive
    order => (order < 0) == (limit.side == :upper)
  })
}

// Returns the multiple of the step that's in the range and nearest to 0, if there is one.
fn Range.nearest_multiples(self, step: Number) -> List<Number> {
  var edges: List<Number> = [number.zero]
  for (bound, limit) in @limits {
    inward: Side = if limit.side == :upper { :lower } else { :upper }
    if bound.is_multiple_of(step) { edges.push(bound) }
    if inward.next_multiple(bound, step, @max_size) is some(next) { edges.push(next) }
  }

  edges.retain(edge => @has(edge))
  edges.sort_with((a, b) => a.magnitude().compare(b.magnitude()) < 0)
  edges.first_items(1)
}

fn Range.midpoints(self) -> List<Number> {
  @limits.flat_map(((low, _)) => @limits.filter_map(((high, _)) => if low.compare(high) < 0 {
    (try low.plus(high, @max_size)).half()
  } else {
    none
  }))
}

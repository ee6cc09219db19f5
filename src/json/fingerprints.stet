// Equal values have the same fingerprint, and others almost never do. An object's or an array's is
// a sum over its contents, so that what a change makes of it is found without going through them.
import splitmix
import xxh
import ./path { Key, Step, keys_of }
import ./value { Value }

// Remembers the fingerprints of one document's values, by their ids.
pub data Fingerprints { known: Map<Int, u64> = Map() }

// allow(may-not-terminate): each call goes into a part of a value, whose nesting is limited.
pub fn Fingerprints.of(edit self, value: Value) -> u64 {
  if value.content is not (:array(_) | :object(_)) { return xxh.xxh64(value.json()) }
  if @known.get(value.id) is some(known) { return known }

  var sum = xxh.xxh64(if value.content is :array(_) { "[]" } else { `{}` })
  contents = value.contents()
  for at, key in keys_of(value) { sum = sum +% term(key, @of(contents[at])) }

  @known[value.id] = sum
  sum
}

// Returns the fingerprint that `source.rebuilt` would give.
pub fn Fingerprints.of_rebuilt(edit self, path: [Step], replacement: Value?) -> u64? {
  var changed = replacement.map(value => fingerprint(value))
  for step in reverse path {
    before = term(step.key, step.value().map(inner => @of(inner)))
    changed = @of(step.container) -% before +% term(step.key, changed)
  }

  changed
}

pub fn fingerprint(value: Value) -> u64 {
  var fresh = Fingerprints {}
  fresh.of(value)
}

// Returns what a field or an item adds to the sum, which is nothing if it's absent.
fn term(key: Key, contents: u64?) -> u64 {
  seed = contents else return 0
  splitmix.mix(match key {
    :field(name) => xxh.xxh64(name, seed)
    :item(at) => xxh.xxh64(u64(at).le_bytes(), seed)
  })
}

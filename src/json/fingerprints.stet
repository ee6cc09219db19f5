// Equal values have the same fingerprint, and others almost never do. An object's or an array's is
// a sum over its contents, so that what a change makes of it is found without going through them.
import splitmix
import xxh
import ./change { Change }
import ./path { Key, Path, keys_of }
import ./value { Value }

// Remembers the fingerprints of one document's values, by their ids.
pub data Fingerprints { known: Map<Int, u64> = Map() }

// allow(may-not-terminate): each call goes into a part of a value, whose nesting is limited.
pub fn Fingerprints.of(edit self, value: Value) -> u64 {
  if value.content is not (:array(_) | :object(_)) { return xxh.xxh64(value.json()) }
  if @known.get(value.id) is some(known) { return known }

  var sum = xxh.xxh64(if value.content is :array(_) { "[]" } else { `{}` })
  contents = value.contents()
  for at, key in keys_of(value) { sum = sum +% term(key, @of(contents[at])) }

  @known[value.id] = sum
  sum
}

// Returns the fingerprint of what `Change.rebuilt` would give.
pub fn Fingerprints.of_rebuilt(edit self, change: Change, path: Path, depth: Size) -> u64 {
  var changed = match change {
    :replace(new) => fingerprint(new.document.root)
    :put_field(name, new) => @of_replaced(path.end, :field(name), fingerprint(new.document.root))
    :remove_field(name) => @of_others(path.end, :field(name))
  }

  for step in reverse path.steps[depth..] {
    changed = @of_replaced(step.container, step.key, changed)
  }

  changed
}

fn Fingerprints.of_replaced(edit self, container: Value, key: Key, inner: u64) -> u64 {
  @of_others(container, key) +% term(key, inner)
}

// Returns a container's fingerprint without whatever it has at this key.
fn Fingerprints.of_others(edit self, container: Value, key: Key) -> u64 {
  inner = key.value_in(container) else return @of(container)
  @of(container) -% term(key, @of(inner))
}

pub fn fingerprint(value: Value) -> u64 {
  var fresh = Fingerprints {}
  fresh.of(value)
}

// Returns what a field or an item with this fingerprint adds to the sum.
fn term(key: Key, inner: u64) -> u64 {
  splitmix.mix(match key {
    :field(name) => xxh.xxh64(name, seed: inner)
    :item(at) => splitmix.mix(u64(at) + 1) +% inner
  })
}

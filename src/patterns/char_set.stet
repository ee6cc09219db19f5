// Sets of Unicode code points.

pub const last_code = 0x10ffff

// The ranges include both of their ends, are in ascending order, and don't touch.
pub type CharSet { pub readonly ranges: List<(Int, Int)> }

pub fn CharSet.of(ranges: [(Int, Int)]) -> CharSet {
  var merged = List<(Int, Int)>()
  for (first, last) in ranges.sorted() {
    if edit merged.last() is some(previous) and first <= previous.1 + 1 {
      previous.1 = max(previous.1, last)
    } else {
      merged.push((first, last))
    }
  }

  CharSet { ranges: merged }
}

pub fn CharSet.complement(self) -> CharSet {
  var gaps = List<(Int, Int)>(), next = 0
  for (first, last) in @ranges {
    if next < first { gaps.push((next, first - 1)) }
    next = last + 1
  }

  if next <= last_code { gaps.push((next, last_code)) }
  CharSet { ranges: gaps }
}

pub fn CharSet.has(self, character: Char) -> Bool {
  at = @ranges.partition_point(range => range.1 < Int(character))
  at < @ranges.size and @ranges[at].0 <= Int(character)
}

test "a set has what its ranges do, and its complement has the rest" (pairs: List<(u8, u8)>) {
  ranges = pairs.map(((a, b)) => (Int(min(a, b)), Int(max(a, b))))
  set = CharSet.of(ranges)
  for code in 0..=256 {
    character = try Char.of(u32(code))
    expect set.has(character) == ranges.any(((first, last)) => first <= code <= last)
    expect set.complement().has(character) != set.has(character)
  }
}

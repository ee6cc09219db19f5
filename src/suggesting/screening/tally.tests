type Few = Int where 0 <= it < 3

const keys: List<Key> = [:field("a"), :field("0"), :item(0)]

test "leaving a key out is the same as never noting it" (
  parts: List<(Few?, Bool, List<Few>)>,
  left_out: Few,
  wanted: List<Few>,
) {
  var tally = Tally.new(), rest = accepted()
  for (key, is_accepted, drawn) in parts {
    goals = drawn.map(goal => Int(goal))
    var judged = if is_accepted { accepted() } else { outcome.rejected(goals) }
    for goal in goals { judged = judged.earning(goal) }
    tally.note(key.map(index => keys[index]), judged)
    if key != left_out { rest.join(judged) }
  }

  goals = Set.of(wanted.map(goal => Int(goal)))
  expect tally.chances_without(keys[left_out], :any_of(goals))
    == certain(rest.is_accepted, rest.goals.has_any(goals))
  expect tally.chances_without(keys[left_out], :goal(0))
    == certain(rest.is_accepted, rest.goals.has(0))
  expect rest.is_settled() or not tally.is_lost()
}

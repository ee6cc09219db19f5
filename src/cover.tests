fn chosen_from(lists: [List<Int>], given: [Int] = []) -> List<Int> {
  choose(lists.map(goals => Set.of(goals)), List.filled(lists.size, 0), Set.of(given))
    .keys()
    .sorted()
}

test "nothing is chosen when there's nothing to cover" {
  expect chosen_from([]).is_empty()
  expect chosen_from([[], []]).is_empty()
}

test "one large set is preferred to several small ones" {
  expect chosen_from([[1], [2], [3], [1, 2, 3]]) == [3]
}

test "the largest set is dropped if later choices make it spare" {
  expect chosen_from([[1, 2, 3, 4], [1, 2, 5], [3, 4, 6]]) == [1, 2]
}

test "a tie goes to the cheaper set, and then to the earlier one" {
  goals = Set<Int>.of([1, 2])
  expect choose([goals, goals, goals], [9, 5, 5], Set()).keys() == [1]
}

type FewGoals = Int where 0 <= it < 8

fn union_of(lists: [List<Int>], positions: [Int]) -> Set<Int> {
  Set.of(positions.flat_map(position => lists[position]))
}

test "the choice covers everything, and none of it can be dropped" (drawn: List<List<FewGoals>>) {
  lists = drawn.map(goals => goals.map(goal => Int(goal)))
  everything = Set.of(lists.flat_map(goals => goals))
  chosen = chosen_from(lists)
  expect union_of(lists, chosen) == everything
  for dropped in chosen {
    expect union_of(lists, chosen.filter(position => position != dropped)) != everything
  }
}

test "the rest are chosen as if the given sets' goals weren't there" (
  drawn: List<(List<FewGoals>, Bool)>,
) {
  lists = drawn.map(((goals, _)) => goals.map(goal => Int(goal)))
  given = List.filled_by(drawn.size, at => Int(at)).filter(at => drawn[at].1)
  taken = union_of(lists, given)
  rest = chosen_from(lists.map(goals => goals.filter(goal => not taken.has(goal))))
  expect chosen_from(lists, given) == (given + rest).sorted()
}

fn chosen_from(lists: [List<Int>]) -> List<Int> {
  choose(lists.map(goals => Set.of(goals)), List.filled(lists.size, 0), Set()).keys().sorted()
}

test "nothing is chosen when there's nothing to cover" {
  expect chosen_from([]).is_empty()
  expect chosen_from([[], []]).is_empty()
}

test "one large set is preferred to several small ones" {
  expect chosen_from([[1], [2], [3], [1, 2, 3]]) == [3]
}

test "the largest set is dropped if later choices make it spare" {
  expect chosen_from([[1, 2, 3, 4], [1, 2, 5], [3, 4, 6]]) == [1, 2]
}

test "a tie goes to the cheaper set, and then to the earlier one" {
  goals = Set<Int>.of([1, 2])
  expect choose([goals, goals, goals], [9, 5, 5], Set()).keys() == [1]
}

type FewGoals = Int where 0 <= it < 8

fn union_of(lists: [List<Int>], positions: [Int]) -> Set<Int> {
  Set.of(positions.flat_map(position => lists[position]))
}

test "the choice covers everything, and none of it can be dropped" (drawn: List<List<FewGoals>>) {
  lists = drawn.map(goals => goals.map(goal => Int(goal)))
  everything = Set.of(lists.flat_map(goals => goals))
  chosen = chosen_from(lists)
  expect union_of(lists, chosen) == everything
  for dropped in chosen {
    expect union_of(lists, chosen.filter(position => position != dropped)) != everything
  }
}

type Cost = Int where 0 <= it < 3

test "sets are chosen for the goals that the preferred ones leave, and then spare ones are dropped" (
  drawn: List<(List<FewGoals>, Cost, Bool)>,
) {
  lists = drawn.map(((goals, _, _)) => goals.map(goal => Int(goal)))
  costs = drawn.map(((_, cost, _)) => Int(cost))
  preferred = List.filled_by(drawn.size, at => Int(at)).filter(at => drawn[at].2)
  taken = union_of(lists, preferred)
  rest = choose(lists.map(goals => Set.of(goals).difference(taken)), costs, Set()).keys()

  var expected = preferred + rest
  for dropped in preferred.sorted_by(at => (-costs[at], -at)) {
    remaining = expected.filter(at => at != dropped)
    if union_of(lists, remaining).has_all(Set.of(lists[dropped])) { expected = remaining }
  }

  chosen = choose(lists.map(goals => Set.of(goals)), costs, Set.of(preferred))
  expect chosen.keys().sorted() == expected.sorted()
}

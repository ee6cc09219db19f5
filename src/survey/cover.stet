// Picks a few sets that hold everything that a whole collection of sets does. Each set is the goals
// that one document covers.
//
// Finding the very smallest choice is NP-hard. So a greedy search proposes the order in which to
// consider the sets, and `thin_out` is proved to give a sound answer for any order.

// Returns the goals that are in some set, and those that are in none.
pub fn split_by_coverage(goals: [Int], sets: [Set<Int>]) -> (List<Int>, List<Int>) {
  claim result.0.size + result.1.size == goals.size
  claim every goal: Int {
    result.0.has(goal) == (goals.has(goal) and any set in sets { set.has(goal) })
  }

  claim every goal: Int {
    result.1.has(goal) == (goals.has(goal) and every set in sets { not set.has(goal) })
  }

  var covered = Set<Int>()
  for set in sets { covered.add_all(set) }
  (goals.filter(goal => covered.has(goal)), goals.filter(goal => not covered.has(goal)))
}

// Returns the positions of the chosen sets. Others are picked for the goals that the preferred ones
// leave, and then the spare preferred ones are dropped. At each step, a tie is won by the set that
// costs less, and then by the earlier one.
pub fn choose(sets: [Set<Int>], costs: [Int], preferred: Set<Int>) -> Set<Int> {
  require costs.size == sets.size
  claim every chosen in result { 0 <= chosen < sets.size }
  claim covers_all(sets, result)
  claim has_no_spare(sets, result)
  claim prefers(sets, result, preferred)

  // Every set gets a turn after the proposed ones, so that a poor proposal can't lose a goal.
  order =
    greedy_order(sets, costs, preferred) + List.filled_by(sets.size, position => Int(position))
  picked = thin_out(sets, order, given: preferred)
  prove prefers(sets, picked, preferred)

  drop_spares(sets, costs, picked, among: preferred)
}

// Goes through some of the picked sets, from the costliest and latest, and drops each one that
// holds nothing but what the rest still do.
fn drop_spares(sets: [Set<Int>], costs: [Int], picked: Set<Int>, among: Set<Int>) -> Set<Int> {
  proved require every kept in among { picked.has(kept) }
  proved require has_no_spare_outside(sets, picked, among)
  claim every kept in result { picked.has(kept) }
  claim every goal: Int {
    is_covered(sets, result, goal) == is_covered(sets, picked, goal)
  }

  claim has_no_spare(sets, result)

  order = among.keys().sorted_by(position => (costs[position], position))
  remaining = thin_out(sets, order, given: picked.difference(among))
  prove every kept in remaining {
    every goal: Int {
      if is_only_holder(sets, picked, kept, goal) { is_only_holder(sets, remaining, kept, goal) }
    }
  }

  remaining
}

fn goals_of(sets: [Set<Int>], chosen: Set<Int>) -> Set<Int> {
  claim every kept in chosen { 0 <= kept < sets.size }
  claim every goal: Int { result.has(goal) == is_covered(sets, chosen, goal) }

  var goals = Set<Int>()
  for kept in chosen { goals.add_all(sets[kept]) }
  goals
}

// Returns the goals that more than one of the chosen sets holds.
pub fn shared_goals(sets: [Set<Int>], chosen: Set<Int>) -> Set<Int> {
  claim every kept in chosen {
    every goal: Int {
      is_only_holder(sets, chosen, kept, goal) == (holds(sets, kept, goal) and not result.has(goal))
    }
  }

  var seen = Set<Int>(), shared = Set<Int>()
  for kept in chosen {
    invariant every goal in shared { seen.has(goal) }
    invariant every goal: Int {
      seen.has(goal) == any done in chosen { not _rest.has(done) and holds(sets, done, goal) }
    }

    invariant every done in chosen {
      every goal: Int {
        if not _rest.has(done) and holds(sets, done, goal) {
          shared.has(goal) == any other in chosen {
            other != done and not _rest.has(other) and holds(sets, other, goal)
          }
        }
      }
    }

    spec earlier = shared
    shared.add_all(sets[kept].intersection(seen))
    prove every goal: Int {
      shared.has(goal) == (earlier.has(goal) or (holds(sets, kept, goal) and seen.has(goal)))
    }

    seen.add_all(sets[kept])
  }

  shared
}

// Whatever is in any set is also in a chosen one.
pub spec fn covers_all(sets: [Set<Int>], chosen: Set<Int>) -> Bool {
  every position in 0..sets.size {
    every goal: Int {
      if holds(sets, position, goal) { is_covered(sets, chosen, goal) }
    }
  }
}

// Each chosen set holds something that no other chosen set does.
pub spec fn has_no_spare(sets: [Set<Int>], chosen: Set<Int>) -> Bool {
  every kept in chosen {
    any goal: Int { is_only_holder(sets, chosen, kept, goal) }
  }
}

spec fn has_no_spare_outside(sets: [Set<Int>], chosen: Set<Int>, exempt: Set<Int>) -> Bool {
  every kept in chosen {
    exempt.has(kept) or any goal: Int { is_only_holder(sets, chosen, kept, goal) }
  }
}

// Any other set is only chosen if it holds something that none of the preferred ones does.
pub spec fn prefers(sets: [Set<Int>], chosen: Set<Int>, preferred: Set<Int>) -> Bool {
  every kept in chosen {
    preferred.has(kept) or any goal: Int {
      holds(sets, kept, goal) and not is_covered(sets, preferred, goal)
    }
  }
}

spec fn holds(sets: [Set<Int>], position: Int, goal: Int) -> Bool {
  0 <= position < sets.size and sets[position].has(goal)
}

spec fn is_covered(sets: [Set<Int>], chosen: Set<Int>, goal: Int) -> Bool {
  any kept in chosen { holds(sets, kept, goal) }
}

pub spec fn is_only_holder(sets: [Set<Int>], chosen: Set<Int>, kept: Int, goal: Int) -> Bool {
  holds(sets, kept, goal)
    and every other in chosen { other == kept or not holds(sets, other, goal) }
}

// Goes through the order backward, and keeps a set only if it has a goal that no earlier set has,
// and no later one that was kept. The given ones are kept from the start.
fn thin_out(sets: [Set<Int>], order: [Int], given: Set<Int>) -> Set<Int> {
  claim every kept in result {
    0 <= kept < sets.size and (given.has(kept) or order.has(kept))
  }

  claim every kept in given { result.has(kept) }
  claim every turn in 0..order.size {
    every goal: Int {
      if holds(sets, order[turn], goal) { is_covered(sets, result, goal) }
    }
  }

  claim has_no_spare_outside(sets, result, given)

  first = first_turns(sets, order)
  var chosen = given, covered = goals_of(sets, given)
  for turn, position in reverse order {
    invariant every kept in chosen {
      0 <= kept < sets.size and (given.has(kept) or order.has(kept))
    }

    invariant every kept in given { chosen.has(kept) }
    invariant every goal: Int { covered.has(goal) == is_covered(sets, chosen, goal) }
    invariant every goal, first_turn in first { first_turn < turn or covered.has(goal) }
    invariant every kept in chosen {
      given.has(kept) or any goal: Int {
        is_only_holder(sets, chosen, kept, goal) and first.get(goal) is some(at) and at >= turn
      }
    }

    if sets[position].any(goal => first.get(goal) == turn and not covered.has(goal)) {
      chosen.add(position)
      covered.add_all(sets[position])
    }
  }

  chosen
}

// Maps each goal to the first turn of the order whose set has it.
fn first_turns(sets: [Set<Int>], order: [Int]) -> Map<Int, Int> {
  claim are_first_turns(sets, order, order.size, result)

  var first = Map<Int, Int>()
  for turn, position in order { note_new_goals(edit first, sets[position], turn) }

  first
}

spec fn are_first_turns(sets: [Set<Int>], order: [Int], done: Int, first: Map<Int, Int>) -> Bool {
  0 <= done <= order.size
    and (every goal, turn in first { 0 <= turn < done and holds(sets, order[turn], goal) })
    and every turn in 0..done {
      every goal: Int {
        if holds(sets, order[turn], goal) { first.get(goal) is some(at) and at <= turn }
      }
    }
}

fn note_new_goals(edit first: Map<Int, Int>, goals: Set<Int>, turn: Int) {
  claim every goal: Int {
    first.get(goal)
      == if goals.has(goal) and not (old first).has(goal) {
        some(turn)
      } else {
        (old first).get(goal)
      }
  }

  for goal in goals {
    if not first.has(goal) { first[goal] = turn }
  }
}

// The gain is the most goals that the set could add, as far as is known.
data Contender { position: Int, gain: Int, cost: Int }

fn is_better(a: Contender, b: Contender) -> Bool {
  (b.gain, a.cost, a.position) < (a.gain, b.cost, b.position)
}

// Repeatedly takes the set that adds the most. A gain can only fall, so only the best contender's
// has to be counted again.
fn greedy_order(sets: [Set<Int>], costs: [Int], given: Set<Int>) -> List<Int> {
  var contenders = Heap<Contender>(), covered = goals_of(sets, given), order = List<Int>()
  for position, goals in sets {
    contenders.push(Contender { position, gain: goals.size, cost: costs[position] }, is_better)
  }

  while contenders.pop(is_better) is some(best) {
    gain = sets[best.position].count(goal => not covered.has(goal))
    if gain == 0 { continue }

    if gain < best.gain {
      contenders.push(Contender { ..best, gain }, is_better)
    } else {
      order.push(best.position)
      covered.add_all(sets[best.position])
    }
  }

  order
}

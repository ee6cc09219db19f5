// The terms in which the public calls' claims are stated.
part of untested

spec fn Schema.is_goal(self, id: Int, described: Goal) -> Bool { @rules.goals.get(id) == described }

spec fn Survey.was_earned(self, id: Int) -> Bool {
  any goals in @earned { goals.has(id) }
}

// The keeper has its document's name, verdict and mark, and is needed for just the goals that no
// other chosen document earned.
spec fn Survey.is_described_by(self, kept: Keeper, chosen: Set<Int>) -> Bool {
  @samples.get(kept.index) is some(sample)
    and kept.name == sample.name
    and kept.is_valid == sample.is_valid
    and kept.is_marked == sample.is_marked
    and every described: Goal {
      kept.needed_for.has(described) == any id: Int {
        @schema.is_goal(id, described) and cover.is_only_holder(@earned, chosen, kept.index, id)
      }
    }
}

// There's one keeper for each of these indexes, in ascending order.
spec fn are_exactly(keep: [Keeper], indexes: Set<Int>) -> Bool {
  (every index: Int {
    indexes.has(index) == any kept in keep { kept.index == index }
  }) and every i in 1..keep.size { keep[i - 1].index < keep[i].index }
}

spec fn Schema.has_verdict(self, text: Str, is_valid: Bool) -> Bool {
  opaque

  text.size <= Size.max_items() and @judge(text) returns judged and judged.is_accepted == is_valid
}

spec fn Schema.earns(self, text: Str, id: Int) -> Bool {
  opaque

  text.size <= Size.max_items() and @judge(text) returns judged and judged.goals.has(id)
}

spec fn Schema.only_earns(self, suggestions: [Suggestion], at: Int, id: Int) -> Bool {
  every other, made in suggestions { @earns(made.text, id) == (other == at) }
}

spec fn Schema.none_earns(self, suggestions: [Suggestion], id: Int) -> Bool {
  every made in suggestions { not @earns(made.text, id) }
}

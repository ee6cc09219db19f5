// Describes the documents that a survey has chosen to keep.
part of untested

// Returns the indexes of the marked documents.
fn Survey.marked(self) -> Set<Int> {
  claim every index: Int {
    result.has(index) == (@samples.get(index) is some(sample) and sample.is_marked)
  }

  var marked = Set<Int>()
  for index, sample in @samples {
    if sample.is_marked { marked.add(index) }
  }

  marked
}

fn Survey.keepers(self, chosen: Set<Int>) -> List<Keeper> {
  claim are_exactly(result, chosen)
  claim every kept in result { @is_described_by(kept, chosen) }
  claim if cover.has_no_spare(@earned, chosen) {
    every kept in result { not kept.needed_for.is_empty() }
  }

  shared = cover.shared_goals(@earned, chosen)
  prove if cover.has_no_spare(@earned, chosen) {
    every index in chosen {
      any id in @earned[index] { not shared.has(id) }
    }
  }

  chosen.keys().sorted().map(index => @keeper(index, @schema.needed_for(@earned[index], shared)))
}

fn Survey.keeper(self, index: Int, take needed_for: List<Goal>) -> Keeper {
  claim result.index == index
    and @samples.get(index) is some(sample)
    and result.name == sample.name
    and result.is_valid == sample.is_valid
    and result.is_marked == sample.is_marked
    and identical(result.needed_for, old needed_for)

  Keeper {
    index,
    name: @samples[index].name,
    is_valid: @samples[index].is_valid,
    is_marked: @samples[index].is_marked,
    needed_for,
  }
}

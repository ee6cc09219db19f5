// Judges the starters for a search, and picks the suggestions from what it finds.
part of untested

fn Schema.valid_starters(self, starters: [Starter]) -> List<Candidate> {
  claim fails == any starter in starters { @judge(starter.document) fails }

  var valid = List<Candidate>()
  for starter in starters {
    judged = @judge(starter.document) catch e {
      fail BadStarter { name: starter.name, reason: e.reason }
    }

    text = starter.document.utf8() else panic("the parser refuses any other encoding")
    if judged.is_accepted { valid.push(Candidate.unchanged(starter.name, text)) }
  }

  valid
}

// Picks from what the search found. Each text is judged anew, so nothing that's said of it depends
// on how it was found.
fn Schema.advice(self, found: [Candidate], uncovered: [Int]) -> Advice {
  claim every made in result.suggestions { @has_verdict(made.text, made.is_valid) }
  claim every at, made in result.suggestions {
    not made.needed_for.is_empty() and every described: Goal {
      made.needed_for.has(described) == any id in uncovered {
        @is_goal(id, described) and @only_earns(result.suggestions, at, id)
      }
    }
  }

  claim every described: Goal {
    result.unfilled.has(described) == any id in uncovered {
      @is_goal(id, described) and @none_earns(result.suggestions, id)
    }
  }

  (verdicts, gains) = @gains(found, Set.of(uncovered))
  chosen = cover.choose(gains, found.map(candidate => candidate.text.size), preferred: Set())
  shared = cover.shared_goals(gains, chosen)
  order = chosen.keys().sorted()
  suggestions = order.map(index => Suggestion {
    text: found[index].text,
    is_valid: verdicts[index],
    starter: found[index].starter,
    changed: found[index].changed,
    needed_for: @needed_for(gains[index], shared),
  })

  // The claims are about the suggestions' texts, while `cover` speaks of the chosen gains. So
  // first, each text earns its gain, and the order has each chosen candidate exactly once.
  prove every at, made in suggestions {
    every id in uncovered { @earns(made.text, id) == gains[order[at]].has(id) }
  }

  prove every index in chosen {
    any at in 0..order.size { order[at] == index }
  }

  prove every at, index in order {
    chosen.has(index) and every other in 0..order.size { (order[other] == index) == (other == at) }
  }

  // So a goal that only one suggestion earns is one that only its gain holds, and those are what
  // it's needed for.
  prove every at, index in order {
    every id in uncovered {
      @only_earns(suggestions, at, id) == cover.is_only_holder(gains, chosen, index, id)
    }
  }

  prove every at, made in suggestions {
    every described: Goal {
      made.needed_for.has(described) == any id in uncovered {
        @is_goal(id, described) and cover.is_only_holder(gains, chosen, order[at], id)
      }
    }
  }

  // No chosen gain is spare, so each suggestion is needed for something.
  prove every index in order {
    any id in gains[index] { not shared.has(id) }
  }

  prove every made in suggestions { not made.needed_for.is_empty() }

  // The chosen gains cover all the others, so the unfilled goals are those that no gain holds.
  prove every id in uncovered {
    @none_earns(suggestions, id) == every gain in gains { not gain.has(id) }
  }

  Advice { suggestions, unfilled: @describe(cover.split_by_coverage(uncovered, gains).1) }
}

// Returns each candidate's verdict, and those of the wanted goals that it earns.
fn Schema.gains(self, found: [Candidate], wanted: Set<Int>) -> (List<Bool>, List<Set<Int>>) {
  claim result.0.size == found.size and result.1.size == found.size
  claim every at, candidate in found {
    @has_verdict(candidate.text, result.0[at]) and every id: Int {
      result.1[at].has(id) == (wanted.has(id) and @earns(candidate.text, id))
    }
  }

  var verdicts = List<Bool>(), gains = List<Set<Int>>()
  for candidate in found {
    judged = @judge(candidate.text) catch _ { panic("the search has judged it") }
    verdicts.push(judged.is_accepted)
    gains.push(judged.goals.intersection(wanted))
  }

  (verdicts, gains)
}

// Forecasts a change inside a value that's compared with others, by a const, an enum or a
// uniqueItems. The changed value is only built if its fingerprint matches one of theirs.
part of forecast

// An array's positions by their items' fingerprints, and the groups of those whose items are equal.
data Lookalikes { positions: Map<u64, List<Int>> = Map(), repeats: List<List<Int>> = [] }

fn lookalikes(edit prints: Fingerprints, items: [Value]) -> Lookalikes {
  var found = Lookalikes {}
  for at, item in items { found.positions.get_or_insert(prints.of(item), []).push(at) }
  for _, alike in found.positions {
    if alike.size == 1 { continue }
    found.repeats.extend(
      alike.group_by(at => items[at].json()).values().filter(equal => equal.size > 1)
    )
  }

  found
}

fn Forecast.unique_items(
  edit self,
  asked: Question,
  broken: GoalId,
  items: [Value],
  index: Size,
  depth: Size,
) -> Chances {
  edit level = @levels[depth]
  if level.lookalikes is none { level.lookalikes = lookalikes(edit @prints, items) }
  before = level.lookalikes else panic("they were just found")
  if before.repeats.any(equal => equal.size > 2 or not equal.has(index)) {
    return known(@probe.demand(false, broken), asked.target)
  }

  asked.for_each_change(change => {
    print = @prints.of_rebuilt(change, asked.path, depth + 1)
    is_repeat = before.positions.get(print) is some(alike)
      and alike.any(
        at => at != index and change.rebuilt(asked.path, depth + 1).json() == items[at].json()
      )

    @probe.demand(not is_repeat, broken)
  })
}

fn Forecast.values(edit self, asked: Question, values: Values, depth: Size) -> Chances {
  if not values.types.has(Type.of_content(asked.step(depth).container.content)) {
    return known(@probe.demand(false, values.broken), asked.target)
  }

  asked.for_each_change(change => {
    if values.fingerprints.has(@prints.of_rebuilt(change, asked.path, depth)) {
      @probe.values(values, change.rebuilt(asked.path, depth))
    } else {
      @probe.demand(false, values.broken)
    }
  })
}

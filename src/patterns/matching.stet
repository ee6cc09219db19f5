// Searches a text for a pattern. It follows all the ways of matching at once, as a list of the
// positions that they've reached, so a pattern such as (a+)+b doesn't take exponential time.
import ./char_set { CharSet }
import ./syntax { Direction, LookId, Pattern, Times, word_chars }

// Returns true if the pattern matches anywhere in the text.
pub fn is_found(pattern: Pattern, text: Str) -> Bool {
  chars = text.char_list()
  var search = Search { chars, direction: :ahead }
  not search.ends_from_anywhere(pattern).is_empty()
}

// A position is a count of the characters that have been passed, so going :behind it's counted from
// the text's end. Every list of them is ascending, with no repeats. For each lookahead or
// lookbehind that has come up, `looks` says whether it holds at each offset.
type Search { chars: [Char], direction: Direction, looks: Map<LookId, List<Bool>> = Map() }

// Returns how many characters come before a position in the text.
fn Search.offset(self, at: Int) -> Int {
  if @direction == :ahead { at } else { @chars.size - at }
}

fn Search.ends_from_anywhere(edit self, pattern: Pattern) -> List<Int> {
  @advance(pattern, List.filled_by(@chars.size + 1, at => Int(at)))
}

// Returns the positions at which the pattern can end, if it begins at any of the starts.
// allow(may-not-terminate): each call goes into a part of the pattern, whose depth is limited.
fn Search.advance(edit self, pattern: Pattern, starts: [Int]) -> List<Int> {
  if starts.is_empty() { return [] }

  match pattern {
    :one_of(set) => starts.filter_map(at => if @has_at(set, at) { at + 1 } else { none })
    :sequence(terms) => @sequence(terms, starts)
    :choice(options) => {
      var ends = options.flat_map(option => @advance(option, starts)).sorted()
      ends.dedup()
      ends
    }
    :repeat(:one_of(set), times) => @runs(set, times, starts)
    :repeat(inner, times) => @repeat(inner, times, starts)
    :start => starts.filter(at => @offset(at) == 0)
    :end => starts.filter(at => @offset(at) == @chars.size)
    :word_boundary => starts.filter(at => @has_at(word_chars, at - 1) != @has_at(word_chars, at))
    :look(id, direction, inner) => {
      if not @looks.has(id) { @looks[id] = @where_look_holds(direction, inner) }
      starts.filter(at => @looks[id][@offset(at)])
    }
    :unless(assertion) => starts.filter(at => @advance(assertion, [at]).is_empty())
  }
}

// A match begins wherever one that's made the opposite way ends, so one pass finds them all.
fn Search.where_look_holds(edit self, direction: Direction, inner: Pattern) -> List<Bool> {
  outer = replace(edit @direction, if direction == :ahead { :behind } else { :ahead })
  var holds = List.filled(@chars.size + 1, false)
  for end in @ends_from_anywhere(inner) { holds[@offset(end)] = true }
  @direction = outer
  holds
}

// Returns true if the next character from a position is in the set.
fn Search.has_at(self, set: CharSet, at: Int) -> Bool {
  index = if @direction == :ahead { at } else { @chars.size - 1 - at }
  @chars.get(index) is some(character) and set.has(character)
}

fn Search.sequence(edit self, terms: [Pattern], starts: [Int]) -> List<Int> {
  var reached = copy starts
  for turn in 0..terms.size {
    index = if @direction == :ahead { turn } else { terms.size - 1 - turn }
    reached = @advance(terms[index], reached)
  }

  reached
}

fn Search.repeat(edit self, inner: Pattern, times: Times, starts: [Int]) -> List<Int> {
  // However large the count is, the positions stop changing once it passes the text's length.
  var newest = copy starts
  for _ in 0..times.least {
    next = @advance(inner, newest)
    if next == newest { break }
    newest = next
  }

  var reached = Set.of(newest)
  for _ in times.least..times.most {
    newest = @advance(inner, newest).filter(at => not reached.has(at))
    if newest.is_empty() { break }
    reached.extend(newest)
  }

  reached.keys().sorted()
}

// Does what `repeat` does for a single set, as in [a-z]+, in one pass over the text.
fn Search.runs(self, set: CharSet, times: Times, starts: [Int]) -> List<Int> {
  var ends = List<Int>(), run_end = 0
  for start in starts {
    run_end = max(run_end, start)
    while run_end - start < times.most and @has_at(set, run_end) { run_end += 1 }

    if run_end - start < times.least { continue }
    first_new = if ends.last() is some(last) { last + 1 } else { 0 }
    for end in max(start + times.least, first_new)..=run_end { ends.push(end) }
  }

  ends
}

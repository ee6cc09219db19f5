// Searches a text for a pattern. It follows all the ways of matching at once, as a list of the
// positions that they've reached, so a pattern such as (a+)+b doesn't take exponential time.
import ./char_set { CharSet }
import ./syntax { Direction, Pattern, Times, word_chars }

// Returns true if the pattern matches anywhere in the text.
pub fn is_found(pattern: Pattern, text: Str) -> Bool {
  chars = text.char_list()
  everywhere = List.filled_by(chars.size + 1, at => Int(at))
  not Search { chars, direction: :ahead }.advance(pattern, everywhere).is_empty()
}

// A position is a count of characters. Every list of them is ascending, with no repeats.
type Search { chars: [Char], direction: Direction }

// Returns the positions at which the pattern can end, if it begins at any of the starts.
// allow(may-not-terminate): each call goes into a part of the pattern, whose depth is limited.
fn Search.advance(self, pattern: Pattern, starts: [Int]) -> List<Int> {
  if starts.is_empty() { return [] }

  match pattern {
    :one_of(set) => starts.filter_map(at => @step(set, at))
    :sequence(terms) => @sequence(terms, starts)
    :choice(options) => {
      var ends = options.flat_map(option => @advance(option, starts)).sorted()
      ends.dedup()
      ends
    }
    :repeat(:one_of(set), times) if @direction == :ahead => @runs(set, times, starts)
    :repeat(inner, times) => @repeat(inner, times, starts)
    :start => starts.filter(at => at == 0)
    :end => starts.filter(at => at == @chars.size)
    :word_boundary => starts.filter(at => @has_at(word_chars, at - 1) != @has_at(word_chars, at))
    :look(direction, inner) => {
      look = Search { chars: @chars, direction }
      starts.filter(at => not look.advance(inner, [at]).is_empty())
    }
    :unless(assertion) => starts.filter(at => @advance(assertion, [at]).is_empty())
  }
}

fn Search.has_at(self, set: CharSet, index: Int) -> Bool {
  @chars.get(index) is some(character) and set.has(character)
}

fn Search.step(self, set: CharSet, at: Int) -> Int? {
  match @direction {
    :ahead => if @has_at(set, at) { at + 1 } else { none }
    :behind => if @has_at(set, at - 1) { at - 1 } else { none }
  }
}

fn Search.sequence(self, terms: [Pattern], starts: [Int]) -> List<Int> {
  var reached = copy starts
  for turn in 0..terms.size {
    index = if @direction == :ahead { turn } else { terms.size - 1 - turn }
    reached = @advance(terms[index], reached)
  }

  reached
}

fn Search.repeat(self, inner: Pattern, times: Times, starts: [Int]) -> List<Int> {
  // However large the count is, the positions stop changing once it passes the text's length.
  var newest = copy starts
  for _ in 0..times.least {
    next = @advance(inner, newest)
    if next == newest { break }
    newest = next
  }

  var reached = Set.of(newest)
  for _ in times.least..times.most {
    newest = @advance(inner, newest).filter(at => not reached.has(at))
    if newest.is_empty() { break }
    reached.extend(newest)
  }

  reached.keys().sorted()
}

// Does what `repeat` does for a single set, as in [a-z]+, in one pass over the text.
fn Search.runs(self, set: CharSet, times: Times, starts: [Int]) -> List<Int> {
  var ends = List<Int>(), run_end = 0
  for start in starts {
    run_end = max(run_end, start)
    while run_end - start < times.most and run_end < @chars.size and set.has(@chars[run_end]) {
      run_end += 1
    }

    if run_end - start < times.least { continue }
    first_new = if ends.last() is some(last) { last + 1 } else { 0 }
    for end in max(start + times.least, first_new)..=run_end { ends.push(end) }
  }

  ends
}

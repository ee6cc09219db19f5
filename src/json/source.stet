// A document together with its text. A change is spliced into the text, so that everything else
// keeps its order and its spelling.
import json
import ./change { Change }
import ./value { Document, Value }

// The spans are indexed by the values' ids.
pub type Source { text: Str, pub readonly document: Document, spans: List<Span> }

// A value's bytes. The lead is where its name begins, if it has one.
data Span { lead: Int, start: Int, end: Int }

pub fn Source.parse(text: Str) -> Source {
  document = Document.parse(text)
  Source { text, document, spans: spans_in(text) }
}

const in_bare_word = ascii_set_where(c => c.is_letter() or c.is_digit() or c is '+' | '-' | '.')

// The parser doesn't say where values are, so this goes over the text again, knowing that it's
// JSON.
fn spans_in(text: [u8]) -> List<Span> {
  var spans = List<Span>(), open = List<Int>(), name_start: Int? = none, at = 0
  while at < text.size {
    start = at
    at = token_end(text, start)
    match text[start] {
      ':' => name_start = spans.pop()?.start  // That string was a name, and not a value.
      ']' | '}' => spans[open.pop() else panic("the brackets match")].end = at
      first if first is '[' | '{' | '"' or in_bare_word.has(first) => {
        if first is '[' | '{' { open.push(spans.size) }
        spans.push(Span { lead: name_start.take() else start, start, end: at })
      }
      else => {}
    }
  }

  spans
}

fn token_end(text: [u8], start: Int) -> Int {
  if text[start] != '"' { return max(text.skip(start, in_bare_word), start + 1) }

  var at = start + 1
  while text[at] != '"' {
    at += if text[at] == '\\' { 2 } else { 1 }
  }

  at + 1
}

// Returns the whole text, once this change has been made to one of its values.
pub fn Source.changed(self, value: Value, change: Change) -> Text {
  match change {
    :replace(new) => @replacing(value, new.text)
    :put_field(name, new) if value.get(name) is some(field) => @replacing(field, new.text)
    :put_field(name, new) => @adding(value, "{json.quote(name)}: {new.text}")
    :remove_field(name) => @without(value, value.get(name) else return @text)
  }
}

fn Source.replacing(self, value: Value, text: Str) -> Text {
  @splice(@spans[value.id].start, @spans[value.id].end, text)
}

// One of the commas beside the field goes with it.
fn Source.without(self, object: Value, field: Value) -> Text {
  ids = object.contents().map(member => member.id)
  span = @spans[field.id]
  if ids.filter(id => id > field.id).min() is some(next) {
    return @splice(span.lead, @spans[next].lead, "")
  }

  previous = ids.filter(id => id < field.id).max() else return @splice(span.lead, span.end, "")
  @splice(@spans[previous].end, span.end, "")
}

fn Source.adding(self, object: Value, field: Str) -> Text {
  last =
    object.contents().map(member => member.id).max() else return @replacing(object, "\{{field}}")

  @splice(@spans[last].end, @spans[last].end, ", {field}")
}

// Returns an array with its end cut off, or its last item repeated. The copies have no spaces, so
// that as many fit as can. Returns none if there's no item to repeat, or they don't fit.
pub fn Source.resized(self, array: Value, count: Size, max_size: Int) -> Text? {
  if count == 0 { return "[]" }

  items = array.contents()
  span = @spans[array.id]
  last = @spans[(try items.last()).id]
  closing = @text[last.end..span.end]
  if count <= items.size {
    return @text[span.start..@spans[items[count - 1].id].end] + closing
  }

  another = ",{compact(@text[last.start..last.end])}"
  copies = try repeated(another, count - items.size, max_size)
  "{@text[span.start..last.end]}{copies}{closing}"
}

fn compact(text: Str) -> Text {
  options = json.Options { max_depth: value.max_nesting }
  (json.parse_with(text, options) catch _ { panic("it has been parsed") }).root().json()
}

// A limit may be in the billions, so this returns none for a text that's too long to be of use.
pub fn repeated(text: Str, times: Int, max_size: Int) -> Text? {
  if times > 0 and text.size > max_size / times { none } else { text.repeat(times) }
}

fn Source.splice(self, start: Int, end: Int, text: Str) -> Text {
  "{@text[..start]}{text}{@text[end..]}"
}

// One change to a document, and what the values around it become.
import ./path { Key, Path, Step }
import ./value { Document, Member, Value }

// What's done to the value at the end of a path. Only an object's fields are put in or removed.
pub type Change = replace(Replacement) | put_field(Text, Replacement) | remove_field(Text)

// JSON to put into a document, both as it's spelled and as it's read.
pub type Replacement { pub readonly text: Text, pub readonly document: Document }

// Returns none if the text can't be read, as when it's too deep, since no document could hold it.
pub fn Replacement.of(take text: Text) -> Replacement? {
  document = Document.parse(text) catch _ { return none }
  Replacement { text, document }
}

// A change to a field goes one step past the end of its path.
pub fn Change.last_step(self, path: Path) -> Step? {
  match self {
    :replace(_) => none
    :put_field(name, _) | :remove_field(name) => Step { container: path.end, key: :field(name) }
  }
}

// Returns the place that's changed, as a JSON Pointer.
pub fn Change.pointer(self, path: Path) -> Text {
  if @last_step(path) is some(step) { path.pointer() + step.key.pointer() } else { path.pointer() }
}

// Returns what becomes of the value that's this many steps down the path. It's only good for
// comparing, since its ids are from two documents.
pub fn Change.rebuilt(self, path: Path, depth: Size) -> Value {
  var changed = match self {
    :replace(new) => new.document.root
    :put_field(name, new) => with_field(path.end, name, new.document.root)
    :remove_field(name) => with_members(path.end, other_members(path.end, name))
  }

  for step in reverse path.steps[depth..] {
    changed = match step.key {
      :field(name) => with_field(step.container, name, changed)
      :item(at) => with_item(step.container, at, changed)
    }
  }

  changed
}

fn other_members(object: Value, name: Str) -> List<Member> {
  object.members().filter(member => member.name != name)
}

fn with_field(object: Value, name: Str, take value: Value) -> Value {
  with_members(object, other_members(object, name) + [Member { name, value }])
}

fn with_members(object: Value, take members: List<Member>) -> Value {
  members.sort_with((a, b) => a.name < b.name)
  Value { ..object, content: :object(Frozen.of(members)) }
}

fn with_item(array: Value, at: Size, take item: Value) -> Value {
  var items = array.contents()
  items[at] = item
  Value { ..array, content: :array(Frozen.of(items)) }
}

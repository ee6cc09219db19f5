// The way from the top of a document to a value inside it.
import ./pointer { escaped }
import ./value { Value }

// Where a value is in its object or array.
pub type Key = field(Text) | item(Size)

// Returns the key of each of `value.contents()`.
pub fn keys_of(value: Value) -> List<Key> {
  match value.content {
    :array(items) => List.filled_by(items.size, at => Key.item(at))
    :object(members) => members.map(member => Key.field(member.name))
    :null | :boolean(_) | :number(_) | :string(_) => []
  }
}

pub fn Key.is_field(self, name: Str) -> Bool { self is :field(own) and own == name }

// Returns none if the container has nothing at this key.
pub fn Key.value_in(self, container: Value) -> read Value? {
  from container

  match (self, container.content) {
    (:field(name), _) => container.get(name)
    (:item(at), :array(items)) => items.get(at)
    (:item(_), _) => none
  }
}

// Returns the key as a part of a JSON Pointer.
pub fn Key.pointer(self) -> Text {
  match self {
    :field(name) => "/{escaped(name)}"
    :item(at) => "/{at}"
  }
}

// A move from an object or an array to one of its fields or items.
pub data Step { container: Value, key: Key }

// The steps from the top of a document, and the value that they lead to.
pub type Path { pub readonly steps: List<Step>, pub readonly end: Value }

pub fn Path.new(take top: Value) -> Path { Path { steps: [], end: top } }

// Steps to the value at this position in `end.contents()`.
pub fn Path.enter(edit self, at: Size) {
  (key, inner) = if @end.content is :array(items) {
    (Key.item(at), items[at])
  } else {
    member = @end.members()[at]
    (Key.field(member.name), member.value)
  }

  @steps.push(Step { container: replace(edit @end, inner), key })
}

pub fn Path.leave(edit self) {
  @end = (@steps.pop() else panic("a step has been entered")).container
}

pub fn Path.pointer(self) -> Text { @steps.map(step => step.key.pointer()).join("") }

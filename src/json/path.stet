// The way from the top of a document to a value inside it.
import ./pointer { escaped }
import ./value { Value }

// Where a value is in its object or array.
pub type Key = field(Text) | item(Size)

// Returns the key of each of `value.contents()`.
pub fn keys_of(value: Value) -> List<Key> {
  match value.content {
    :array(items) => List.filled_by(items.size, at => Key.item(at))
    :object(members) => members.map(member => Key.field(member.name))
    :null | :boolean(_) | :number(_) | :string(_) => []
  }
}

pub fn Key.is_field(self, name: Str) -> Bool { self is :field(own) and own == name }

// Returns the key as a part of a JSON Pointer.
pub fn Key.pointer(self) -> Text {
  match self {
    :field(name) => "/{escaped(name)}"
    :item(at) => "/{at}"
  }
}

// A move from an object or an array to one of its fields or items.
pub data Step { container: Value, key: Key }

// Returns none if the container has nothing there.
pub fn Step.value(self) -> read Value? {
  match (@key, @container.content) {
    (:field(name), _) => @container.get(name)
    (:item(at), :array(items)) => items.get(at)
    (:item(_), _) => none
  }
}

pub fn pointer_to(path: [Step]) -> Text { path.map(step => step.key.pointer()).join("") }

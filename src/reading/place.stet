// A value in a schema's text, together with its path. Each method that expects a certain form of
// value refuses the schema if it finds another.
import ../json/number { Number }
import ../json/pointer { escaped, unescaped }
import ../json/value { Value }

pub data BadSchema { path: Text, reason: Text }

BadSchema is Shown {
  fn text(self) -> Text { "can't use the schema at {@path}: {@reason}" }
}

pub data Place { value: Value, path: Text }

pub fn Place.refusal(self, reason: Str) -> BadSchema { BadSchema { path: @path, reason } }

fn Place.child(self, step: Str, take value: Value) -> Place {
  Place { value, path: "{@path}/{escaped(step)}" }
}

pub fn Place.get(self, name: Str) -> Place? { @child(name, try @value.get(name)) }

pub fn Place.members(self) -> List<(Str, Place)> {
  :object(members) = @value.content else fail @refusal("expected an object")
  members.map(member => (member.name[..], @child(member.name, member.value)))
}

pub fn Place.items(self) -> List<Place> {
  :array(items) = @value.content else fail @refusal("expected an array")
  List.filled_by(items.size, index => @child("{index}", items[index]))
}

pub fn Place.string(self) -> Str {
  :string(text) = @value.content else fail @refusal("expected a string")
  text
}

pub fn Place.number(self) -> Number {
  :number(number) = @value.content else fail @refusal("expected a number")
  number
}

pub fn Place.count(self) -> Int {
  number = @number()
  if number.sign() < 0 or not number.is_integer() {
    fail @refusal("expected a whole number that isn't negative")
  }

  // Nothing is as long as the largest Int, so any larger count has the same effect.
  number.to_int() else Int.max_value()
}

pub fn Place.flag(self) -> Bool {
  :boolean(truth) = @value.content else fail @refusal("expected true or false")
  truth
}

// Follows a JSON Pointer, such as /$defs/address, from here.
pub fn Place.follow(self, pointer: Str) -> Place? {
  if pointer.is_empty() { return self }

  var place = self
  for spelling in (try pointer.strip_prefix("/")).split('/') {
    step = unescaped(spelling)
    place = try (place.get(step) else place.item(step))
  }

  place
}

fn Place.item(self, step: Str) -> Place? {
  :array(items) = @value.content else return none
  index = try step.to_int()
  if step == "{index}" { @child(step, try items.get(index)) } else { none }
}

// Returns this place without the members that fail the test, if it's an object.
pub fn Place.keeping(self, should_keep: fn(Str) -> Bool) -> Place {
  :object(members) = @value.content else return self
  kept = members.filter(member => should_keep(member.name))
  Place { ..self, value: Value { ..@value, content: :object(Frozen.of(kept)) } }
}

// A parsed JSON text, which may be a schema or a document.
import json
import ./number { Number }

// Everything that walks a value recurses, so this is what keeps it within the stack.
pub const max_nesting = 500

// The values of a text are numbered in the order in which they begin.
pub data Value { id: Int, content: Content }

// An object's members are sorted by name. Contents are shared, so that a value is cheap to copy.
pub type Content =
  | null
  | boolean(Bool)
  | number(Number)
  | string(Text)
  | array(Frozen<List<Value>>)
  | object(Frozen<List<Member>>)

pub data Member { name: Text, value: Value }
pub data Unreadable { reason: Text }

// An object that repeats a name is refused, since validators disagree on which value counts.
pub fn Value.parse(source: [u8]) -> Value {
  parsed = json.parse_with(source, json.Options { max_depth: max_nesting }) catch e {
    fail Unreadable { reason: "{e}" }
  }

  var next_id = 0
  convert(parsed.root(), edit next_id)
}

// allow(may-not-terminate): each call goes one level into a text whose nesting the parser limited.
fn convert(node: json.Node, edit next_id: Int) -> Value {
  id = next_id
  next_id += 1
  content: Content = match node.value() {
    :null => :null
    :bool(truth) => :boolean(truth)
    :number(text) => :number(read_number(text))
    :text(text) => :string(text)
    :list(items) => :array(Frozen.of(items.map(item => convert(item, edit next_id))))
    :object(entries) => {
      var members =
        entries.map(entry => Member { name: entry.name, value: convert(entry.value, edit next_id) })
      members.sort_with((a, b) => a.name < b.name)
      :object(Frozen.of(members))
    }
    :missing | :raw => panic("the whole text was parsed")
  }

  Value { id, content }
}

fn read_number(text: Str) -> Number {
  written = json.Number.of(text) else panic("the parser checked this number")
  Number.of(written) else fail Unreadable { reason: "the exponent of {text} is out of range" }
}

// Its id is negative, to differ from that of every value in the text.
pub fn Member.name_as_value(self) -> Value { Value { id: -@value.id, content: :string(@name) } }

// Returns the position of an object's member.
pub fn find_member(members: [Member], name: Str) -> Int? {
  at = members.partition_point(member => member.name < name)
  if at < members.size and members[at].name == name { at } else { none }
}

// Returns none if there's no such member, or if this isn't an object.
pub fn Value.get(self, name: Str) -> read Value? {
  from self

  :object(members) = @content else return none
  members[try find_member(members, name)].value
}

// Returns an array's items, or the values of an object's members.
pub fn Value.contents(self) -> List<Value> {
  match @content {
    :array(items) => items
    :object(members) => members.map(member => member.value)
    :null | :boolean(_) | :number(_) | :string(_) => []
  }
}

// Returns JSON text that two values share exactly when JSON Schema calls them equal.
pub fn Value.json(self) -> Text {
  var out = ""
  @write_json(edit out)
  out
}

fn Value.write_json(self, edit out: Text) {
  match @content {
    :null => out.add("null")
    :boolean(truth) => out.add("{truth}")
    :number(number) => out.add(number.json())
    :string(text) => json.quote_into(edit out, text)
    :array(items) => {
      out.push('[')
      for index, item in items {
        if index > 0 { out.push(',') }
        item.write_json(edit out)
      }

      out.push(']')
    }
    :object(members) => {
      out.push('{')
      for index, member in members {
        if index > 0 { out.push(',') }
        json.quote_into(edit out, member.name)
        out.push(':')
        member.value.write_json(edit out)
      }

      out.push('}')
    }
  }
}

// A parsed JSON text, which may be a schema or a document.
import json
import ./number { Number }

// Everything that walks a value recurses, so this is what keeps it within the stack.
pub const max_nesting = 500

// The values of a text are numbered in the order in which they begin.
pub data Value { id: Int, content: Content }

// An object's members are sorted by name. Contents are shared, so that a value is cheap to copy.
pub type Content =
  | null
  | boolean(Bool)
  | number(Number)
  | string(Text)
  | array(Frozen<List<Value>>)
  | object(Frozen<List<Member>>)

pub data Member { name: Text, value: Value }
pub data Unreadable { reason: Text }

// A whole text, in which no two values or names have the same id. The evaluator relies on that to
// remember its answers by id.
pub type Document { pub readonly root: Value, pub readonly parts: ProofOnly<Parts> }
  claim @parts.has(@root) and @parts.is_closed()

// Some of a text's values and names.
pub spec data Parts { by_id: SpecMap<Int, Value> }

pub spec fn Parts.has(self, value: Value) -> Bool {
  @by_id.get(value.id) is some(known) and identical(known, value)
}

pub spec fn Parts.has_member(self, member: Member) -> Bool {
  @has(member.value) and @has(name_of(member))
}

pub spec fn Parts.has_contents_of(self, value: Value) -> Bool {
  match value.content {
    :array(items) => every item in items { @has(item) }
    :object(members) => every member in members { @has_member(member) }
    :null | :boolean(_) | :number(_) | :string(_) => true
  }
}

pub spec fn Parts.is_closed(self) -> Bool {
  every value: Value {
    if @has(value) { @has_contents_of(value) }
  }
}

// An object that repeats a name is refused, since validators disagree on which value counts.
pub fn Document.parse(source: [u8]) -> Document {
  parsed = json.parse_with(source, json.Options { max_depth: max_nesting }) catch e {
    fail Unreadable { reason: "{e}" }
  }

  var converter = Converter {
    next_id: 0,
    parts: proof_only(Parts { by_id: SpecMap<Int, Value>() }),
  }

  root = converter.value(parsed.root())
  Document { root, parts: converter.parts }
}

pub fn Document.of_string(text: Str) -> Document {
  root = Value { id: 0, content: :string(text) }
  Document { root, parts: proof_only(Parts { by_id: SpecMap<Int, Value>() }.including(root)) }
}

pub fn Value.parse(source: [u8]) -> Value { Document.parse(source).root }

type Converter { next_id: Int, parts: ProofOnly<Parts> }
  claim @next_id >= 0 and @parts.is_closed()
  claim every id: Int {
    if @parts.by_id.has(id) { -@next_id < id < @next_id }
  }

// Nothing has changed for the ids that were given out earlier, or for their names.
spec fn Converter.follows(self, earlier: Converter) -> Bool {
  @next_id >= earlier.next_id and every id: Int {
    if -earlier.next_id < id < earlier.next_id {
      identical(@parts.by_id.get(id), earlier.parts.by_id.get(id))
    }
  }
}

// allow(may-not-terminate): each call goes one level into a text whose nesting the parser limited.
fn Converter.value(edit self, node: json.Node) -> Value {
  claim if succeeds {
    @follows(old self)
      and result.id == old @next_id
      and @parts.has(result)
      and (result.id == 0 or not @parts.by_id.has(-result.id))
  }

  id = @next_id
  @next_id += 1
  content: Content = match node.value() {
    :null => :null
    :bool(truth) => :boolean(truth)
    :number(text) => :number(read_number(text))
    :text(text) => :string(text)
    :list(items) => :array(Frozen.of(@items(items)))
    :object(entries) => :object(Frozen.of(@members(entries)))
    :missing | :raw => panic("the whole text was parsed")
  }

  value = Value { id, content }
  @parts = proof_only(@parts.including(value))
  value
}

fn Converter.items(edit self, nodes: json.Items) -> List<Value> {
  claim if succeeds {
    @follows(old self) and every item in result { @parts.has(item) }
  }

  var items = List<Value>()
  for node in nodes { items.push(@value(node)) }

  items
}

fn Converter.members(edit self, entries: json.Members) -> List<Member> {
  proved require @next_id > 0
  claim if succeeds {
    @follows(old self) and every member in result { @parts.has_member(member) }
  }

  var members = List<Member>()
  for entry in entries {
    member = Member { name: entry.name, value: @value(entry.value) }
    spec name = name_of(member)
    @parts = proof_only(@parts.including(name))
    members.push(member)
  }

  members.sort_with((a, b) => a.name < b.name)
  members
}

spec fn Parts.including(self, value: Value) -> Parts {
  Parts { by_id: @by_id.with_entry(value.id, value) }
}

fn read_number(text: Str) -> Number {
  written = json.Number.of(text) else panic("the parser checked this number")
  Number.of(written) else fail Unreadable { reason: "the exponent of {text} is out of range" }
}

// Its id is negative, to differ from that of every value in the text.
pub fn Member.name_as_value(self) -> Value {
  claim identical(result, name_of(self))

  Value { id: -@value.id, content: :string(@name) }
}

pub spec fn name_of(member: Member) -> Value {
  Value { id: Int.of(-member.value.id) else 0, content: :string(member.name) }
}

// Returns the position of an object's member.
pub fn find_member(members: [Member], name: Str) -> Int? {
  at = members.partition_point(member => member.name < name)
  if at < members.size and members[at].name == name { at } else { none }
}

// Returns none if there's no such member, or if this isn't an object.
pub fn Value.get(self, name: Str) -> read Value? {
  from self

  :object(members) = @content else return none
  members[try find_member(members, name)].value
}

// Returns no members if this isn't an object.
pub fn Value.members(self) -> [Member] {
  if @content is :object(members) { members } else { [] }
}

// Returns an array's items, or the values of an object's members.
pub fn Value.contents(self) -> List<Value> {
  match @content {
    :array(items) => items
    :object(members) => members.map(member => member.value)
    :null | :boolean(_) | :number(_) | :string(_) => []
  }
}

// Returns the size of `contents()`, without copying them.
pub fn Value.count(self) -> Size {
  if @content is :array(items) { items.size } else { @members().size }
}

pub fn are_unique(items: [Value]) -> Bool {
  Set.of(items.map(item => item.json())).size == items.size
}

// Returns JSON text that two values share exactly when JSON Schema calls them equal.
pub fn Value.json(self) -> Text {
  var out = ""
  @write_json(edit out)
  out
}

fn Value.write_json(self, edit out: Text) {
  match @content {
    :null => out.add("null")
    :boolean(truth) => out.add("{truth}")
    :number(number) => out.add(number.json())
    :string(text) => json.quote_into(edit out, text)
    :array(items) => {
      out.push('[')
      for index, item in items {
        if index > 0 { out.push(',') }
        item.write_json(edit out)
      }

      out.push(']')
    }
    :object(members) => {
      out.push('{')
      for index, member in members {
        if index > 0 { out.push(',') }
        json.quote_into(edit out, member.name)
        out.push(':')
        member.value.write_json(edit out)
      }

      out.push('}')
    }
  }
}

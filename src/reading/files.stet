// A schema's files, as they're given and once they've been parsed.
import ../json/value { Value }
import ./place { BadSchema, Place }

// The name is how references spell the file, such as "common/address.json" or a full URL.
pub data SchemaFile { name: Text, source: List<u8> }

// Every file is parsed before any is catalogued, so that the root's draft can be found. One that
// isn't JSON is only refused when its turn comes, so that faults are found in the order of the
// files.
pub type ParsedFile = readable(Text, Place) | unreadable(BadSchema)

pub fn parse(file: SchemaFile) -> ParsedFile {
  path = "{file.name}#"
  value = Value.parse(file.source) catch e {
    return :unreadable(BadSchema { path, reason: e.reason })
  }

  :readable(file.name, Place { value, path })
}

pub fn ParsedFile.declares_draft(self) -> Bool {
  self is :readable(_, top) and top.get("$schema") is not none
}

// Refuses a file that isn't JSON.
pub fn ParsedFile.name_and_top(self) -> (Text, Place) {
  match self {
    :readable(name, top) => (name, top)
    :unreadable(refusal) => fail refusal
  }
}

import ./json/change { Change, Replacement }
import ./reading/catalog { Catalog }
import ./reading/files { SchemaFile }
import ./reading/reader
import ./rules/schema { Schema }

// Reads a schema that's in one file.
pub fn rules_of(source: Str) -> Schema {
  all = Catalog.new([SchemaFile { name: "", source: source.bytes }], "#")
  reader.read_schema(all, all.root("#"))
}

pub fn replacing(text: Str) -> Change { :replace(replacement(text)) }

pub fn putting(name: Str, text: Str) -> Change { :put_field(name, replacement(text)) }

fn replacement(text: Str) -> Replacement { Replacement.of(text) else panic("{text} is JSON") }

import ./reading/catalog { Catalog, SchemaFile }
import ./reading/reader
import ./rules/schema { Schema }

// Reads a schema that's in one file.
pub fn rules_of(source: Str) -> Schema {
  files = Catalog.new([SchemaFile { name: "", source: source.bytes }], "#")
  reader.read_schema(files, files.root("#"))
}

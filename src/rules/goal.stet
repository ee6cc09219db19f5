// The things that a set of documents can exercise in a schema.

// Some kinds are earned by a valid document, and the rest by an invalid one.
pub table Kind    | needs_valid: Bool | wording: Str {
  accepted        | true              | "document accepted"
  chosen          | true              | "alternative chosen"
  present         | true              | "optional field present"
  absent          | true              | "optional field absent"
  met             | true              | "condition met"
  unmet           | true              | "condition not met"
  reached         | true              | "limit reached"
  broken          | false             | "broken alone"
  broken_at_limit | false             | "broken alone, exactly at the limit"
  overlap         | false             | "broken alone, by matching several alternatives"
}

// The path is a JSON Pointer into the schema, such as #/properties/age/minimum. No two of a
// schema's goals have the same path and kind. The detail is the limit, name or value at that path,
// as JSON, or is empty if there's a whole subschema there.
pub data Goal { path: Text, kind: Kind, detail: Text }

pub spec fn are_alike(a: Goal, b: Goal) -> Bool { a.path == b.path and a.kind == b.kind }

Goal is Shown {
  fn text(self) -> Text {
    "{@path}: {@kind.wording}{if @detail.is_empty() { "" } else { " ({@detail})" }}"
  }
}

// The versions of JSON Schema, and which keywords each one has.
import ../json/value { Content }
import ./place { Place }

// A schema whose draft is unstated is read as 2020-12, but may use the older drafts' spellings too.
pub type Draft = draft4 | draft6 | draft7 | draft2019 | draft2020 | unstated

table named(address: Str) -> Draft? {
  "json-schema.org/draft-04/schema"      => :draft4
  "json-schema.org/draft-06/schema"      => :draft6
  "json-schema.org/draft-07/schema"      => :draft7
  "json-schema.org/draft/2019-09/schema" => :draft2019
  "json-schema.org/draft/2020-12/schema" => :draft2020
  "json-schema.org/schema"               => :unstated
  else                                   => none
}

// Returns the draft that a subschema declares, or else the one that's in force around it.
pub fn declared(node: Place, outer: Draft) -> Draft {
  place = node.get("$schema") else return outer
  address = place.string().trim_prefix("http://").trim_prefix("https://").trim_suffix("#")
  named(address) else fail place.refusal("expected draft 4, 6, 7, 2019-09 or 2020-12")
}

// The first and last drafts that have a keyword.
table lifetime(keyword: Str) -> (Draft, Draft) {
  "id"                              => (:draft4, :draft4)
  "dependencies"                    => (:draft4, :draft7)
  "additionalItems"                 => (:draft4, :draft2019)
  "$id" or "const" or "contains" or "propertyNames" => (:draft6, :draft2020)
  "if" or "then" or "else"          => (:draft7, :draft2020)
  "$anchor" or "dependentRequired" or "dependentSchemas" => (:draft2019, :draft2020)
  "minContains" or "maxContains"    => (:draft2019, :draft2020)
  "unevaluatedItems" or "unevaluatedProperties" => (:draft2019, :draft2020)
  "prefixItems" or "$dynamicAnchor" => (:draft2020, :draft2020)
  else                              => (:draft4, :draft2020)
}

pub fn Draft.has(self, keyword: Str) -> Bool {
  if self == :unstated { keyword != "id" } else { @is_within(lifetime(keyword)) }
}

fn Draft.is_within(self, span: (Draft, Draft)) -> Bool { Int(span.0) <= Int(self) <= Int(span.1) }

// Returns the subschema with only the keywords that this draft's validators obey. Up to draft 7,
// they ignore everything beside a $ref.
pub fn Draft.in_effect(self, node: Place) -> Place {
  is_only_reference = self is :draft4 | :draft6 | :draft7 and node.value.get("$ref") is not none
  node.keeping(keyword => if is_only_reference { keyword == "$ref" } else { @has(keyword) })
}

// Some keywords changed their form from one draft to the next. Returns the first and last drafts
// that allow this form.
fn lifetime_of_form(keyword: Str, setting: Content) -> (Draft, Draft) {
  match (keyword, setting) {
    ("exclusiveMinimum" | "exclusiveMaximum", :boolean(_)) => (:draft4, :draft4)
    ("exclusiveMinimum" | "exclusiveMaximum", :number(_)) => (:draft6, :draft2020)
    ("items", :array(_)) => (:draft4, :draft2019)
    ("$id", :string(id)) if id.cut('#').1 is some(name) and not name.is_empty() =>
      (:draft6, :draft7)
    else => (:draft4, :draft2020)
  }
}

// Refuses a keyword that this draft has, in a form that only other drafts have. Validators disagree
// on what that means, so any verdict would be a guess.
pub fn Draft.check_forms(self, node: Place) {
  if self == :unstated or node.value.content is not :object(_) { return }

  for (keyword, place) in node.members() {
    if not @is_within(lifetime_of_form(keyword, place.value.content)) {
      fail place.refusal("this form belongs to another draft than the one that $schema names")
    }
  }
}

// The files that a schema is made of, and the places in them that a reference can name.
import url
import ./draft { Draft }
import ./place { BadSchema, Place }
import ./value { Value }

// The name is how references spell the file, such as "common/address.json" or a full URL.
pub data SchemaFile { name: Text, source: List<u8> }

// A file's name is treated as a URL relative to this one. Nothing is ever fetched.
const origin = "file:///"

// `places` is indexed by URL, and `scopes` by path.
pub type Catalog { places: Map<Text, Place>, scopes: Map<Text, Scope> }

// A file or a subschema with an $id sets the draft inside it, and the URL that its references are
// relative to.
data Scope { base: Text, draft: Draft }

pub fn Catalog.new(files: [SchemaFile]) -> Catalog {
  var catalog = Catalog { places: Map(), scopes: Map() }
  for file in files {
    path = "{file.name}#"
    value = Value.parse(file.source) catch e { fail BadSchema { path, reason: e.reason } }
    top = Place { value, path }
    if catalog.scopes.has(path) { fail top.refusal("two files have this name") }
    if file.name.has('#') { fail top.refusal("a file's name can't contain #") }

    scope = Scope { base: resolve(origin, file.name, top), draft: draft.declared(top, :unstated) }
    catalog.add_resource(scope, top)
    catalog.add_names(top, scope)
  }

  catalog
}

fn resolve(base: Str, reference: Str, site: Place) -> Text {
  url.resolve(base, reference) else fail site.refusal("{reference} isn't a valid URL")
}

fn Catalog.add_resource(edit self, scope: Scope, place: Place) {
  @add_place(scope.base, place)
  @scopes[place.path] = scope
}

fn Catalog.add_place(edit self, address: Str, place: Place) {
  if @places.get(address) is some(other) and other.path != place.path {
    fail place.refusal("{other.path} has the same identifier")
  }

  @places[address] = place
}

// Records each $id and $anchor in a subschema.
// allow(may-not-terminate): each call goes into a part of a value, whose nesting is limited.
fn Catalog.add_names(edit self, node: Place, take scope: Scope) {
  own_draft = draft.declared(node, scope.draft)
  obeyed = own_draft.in_effect(node)
  if (obeyed.get("$id") else obeyed.get("id")) is some(id) {
    (address, anchor) = id.string().cut('#')
    if not address.is_empty() {
      scope = Scope { base: resolve(scope.base, address, id), draft: own_draft }
      @add_resource(scope, node)
    }

    if anchor is some(name) and not name.is_empty() { @add_place("{scope.base}#{name}", node) }
  }

  for keyword in ["$anchor", "$dynamicAnchor"] {
    if obeyed.get(keyword) is some(anchor) { @add_place("{scope.base}#{anchor.string()}", node) }
  }

  for inner in subschemas(node) { @add_names(inner, scope) }
}

// How a keyword holds subschemas. An $id anywhere else, such as in an example, is only data.
type Holding = directly | by_name | not_at_all

table holding(keyword: Str) -> Holding {
  "allOf" or "anyOf" or "oneOf" or "not" or "if" or "then" or "else" => :directly
  "prefixItems" or "items" or "additionalItems" or "contains" or "unevaluatedItems" => :directly
  "additionalProperties" or "propertyNames" or "unevaluatedProperties" => :directly
  "properties" or "patternProperties" or "dependentSchemas" or "dependencies" => :by_name
  "$defs" or "definitions" => :by_name
  else                     => :not_at_all
}

fn subschemas(node: Place) -> List<Place> {
  if node.value.content is not :object(_) { return [] }

  node.members().flat_map(((keyword, place)) => match holding(keyword) {
    :directly => if place.value.content is :array(_) { place.items() } else { [place] }
    :by_name => place.members().map(member => member.1)
    :not_at_all => List<Place>()
  })
}

// Finds the subschema that a caller names, as in "order.json" or
// "shop.json#/$defs/order".
pub fn Catalog.root(self, reference: Str) -> Place {
  @find(origin, reference) else fail BadSchema { path: reference, reason: "there's nothing there" }
}

// Finds what a $ref refers to.
pub fn Catalog.target(self, site: Place) -> Place {
  reference = site.string()
  @find(@scope_at(site.path).base, reference)
    else fail site.refusal("{reference} isn't in the files that were given")
}

fn Catalog.find(self, base: Str, reference: Str) -> Place? {
  (file, escaped) = reference.cut('#')
  address = if file.is_empty() { copy base } else { try url.resolve(base, file) }
  fragment = try (escaped else "").percent_decode()
  if fragment.is_empty() or fragment.starts_with("/") {
    (try @places.get(address)).follow(fragment)
  } else {
    @places.get("{address}#{fragment}")
  }
}

pub fn Catalog.draft_at(self, place: Place) -> Draft { @scope_at(place.path).draft }

fn Catalog.scope_at(self, path: Str) -> read Scope {
  var enclosing = path
  while not @scopes.has(enclosing) {
    decreases enclosing.size

    enclosing = enclosing[..enclosing.find_last('/') else panic("every file has a scope")]
  }

  @scopes[enclosing]
}

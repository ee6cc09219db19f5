// The files that a schema is made of, and the places in them that a reference can name.
part root_draft

import url
import ./draft { Draft }
import ./files { ParsedFile, SchemaFile, parse }
import ./folder { Folder }
import ./place { BadSchema, Place }

// `files` is indexed by name, and `places` by URL. For the path of each file, and of each subschema
// with an $id, `bases` has the URL that the references inside it are relative to.
pub type Catalog {
  folder: Folder,
  default_draft: Draft,  // For a file with no $schema at its top.
  files: Map<Text, Place> = Map(),
  places: Map<Text, Place> = Map(),
  bases: Map<Text, Text> = Map(),
}

// The root is the reference that `Catalog.root` will be given.
pub fn Catalog.new(given: [SchemaFile], root: Str) -> Catalog {
  folder = Folder.new(given.map(file => file.name[..]))
  parsed = given.map(parse)
  var catalog = Catalog { folder, default_draft: root_draft(folder, parsed, root) }
  for file in parsed { catalog.add_file(file) }

  catalog
}

fn Catalog.add_file(edit self, file: ParsedFile) {
  (name, top) = file.name_and_top()
  if @files.has(name) { fail top.refusal("two files have this name") }
  if name.has('#') { fail top.refusal("a file's name can't contain #") }

  @files[name] = top
  base = resolve(@folder.address, name, top)
  @add_resource(base, top)
  @add_names(top, base, @default_draft)
}

fn resolve(base: Str, reference: Str, site: Place) -> Text {
  url.resolve(base, reference) else fail site.refusal("{reference} isn't a valid URL")
}

fn Catalog.add_resource(edit self, base: Str, place: Place) {
  @add_place(base, place)
  @bases[place.path] = base
}

fn Catalog.add_place(edit self, address: Str, place: Place) {
  if @places.get(address) is some(other) and other.path != place.path {
    fail place.refusal("{other.path} has the same identifier")
  }

  @places[address] = place
}

// Records each $id and $anchor in a subschema.
// allow(may-not-terminate): each call goes into a part of a value, whose nesting is limited.
fn Catalog.add_names(edit self, node: Place, take base: Text, outer: Draft) {
  own_draft = draft.declared(node, outer)
  obeyed = own_draft.in_effect(node)
  if id_of(obeyed) is some(id) {
    (address, fragment) = id.string().cut('#')
    anchor = fragment else ""
    if not address.is_empty() {
      own_base = resolve(base, address, id)

      // Before an anchor, the address may just spell out the one that's in force.
      if own_base != base or anchor.is_empty() { @add_resource(own_base, node) }
      base = own_base
    }

    if not anchor.is_empty() { @add_place("{base}#{anchor}", node) }
  }

  for keyword in ["$anchor", "$dynamicAnchor"] {
    if obeyed.get(keyword) is some(anchor) { @add_place("{base}#{anchor.string()}", node) }
  }

  for inner in subschemas(node.keeping(keyword => own_draft.has(keyword))) {
    @add_names(inner, base, own_draft)
  }
}

fn id_of(obeyed: Place) -> Place? { obeyed.get("$id") else obeyed.get("id") }

// How a keyword holds subschemas. An $id anywhere else, such as in an example, is only data.
type Holding = directly | by_name | not_at_all

table holding(keyword: Str) -> Holding {
  "allOf" or "anyOf" or "oneOf" or "not" or "if" or "then" or "else" => :directly
  "prefixItems" or "items" or "additionalItems" or "contains" or "unevaluatedItems" => :directly
  "additionalProperties" or "propertyNames" or "unevaluatedProperties" => :directly
  "properties" or "patternProperties" or "dependentSchemas" or "dependencies" => :by_name
  "$defs" or "definitions" => :by_name
  else                     => :not_at_all
}

// A keyword with the wrong form is left for the reader to refuse, if the root leads to it.
pub fn subschemas(node: Place) -> List<Place> {
  if node.value.content is not :object(_) { return [] }

  node.members().flat_map(((keyword, place)) => match (holding(keyword), place.value.content) {
    (:directly, :array(_)) => place.items()
    (:directly, _) => [place]
    (:by_name, :object(_)) => place.members().map(member => member.1)
    (:by_name | :not_at_all, _) => List<Place>()
  })
}

// Finds the subschema that a caller names, as in "order.json" or
// "shop.json#/$defs/order".
pub fn Catalog.root(self, reference: Str) -> Place {
  @find(@folder.address, reference)
    else fail BadSchema { path: reference, reason: "there's nothing there" }
}

// Finds what a $ref refers to.
pub fn Catalog.target(self, site: Place) -> Place {
  reference = site.string()
  for outer in @way_to(site) {
    id = @unrecorded_id(outer) else continue
    if would_redirect(outer, id, @base_at(outer.path), reference) {
      fail site.refusal("its meaning depends on {id.path}, which not all validators would see")
    }
  }

  base = @base_at(site.path)
  if @find(base, reference) is some(found) { return found }

  has_file = @find(base, reference.cut('#').0) is not none
  missing = if has_file { copy reference } else { @folder.spelled_out(base, reference) }
  fail site.refusal("{missing} isn't in the files that were given")
}

// Returns an $id that `add_names` recorded no base for. It may be in a part that it didn't reach,
// such as OpenAPI's components, and the standard doesn't say whether one there counts.
fn Catalog.unrecorded_id(self, node: Place) -> Place? {
  if @bases.has(node.path) or (node.value.get("$id") else node.value.get("id")) is none {
    return none
  }

  id = try id_of(@draft_at(node).in_effect(node))
  if id.value.content is :string(_) { id } else { none }
}

// Returns true if obeying the owner's $id would give a reference inside it another meaning.
fn would_redirect(owner: Place, id: Place, base: Str, reference: Str) -> Bool {
  own_base = url.resolve(base, id.string().cut('#').0) else return false
  if own_base == base { return false }

  (file, escaped) = reference.cut('#')
  if not file.is_empty() {
    return url.resolve(own_base, file) != url.resolve(base, file)
  }

  // A pointer that leads nowhere inside the owner can only be meant for the file.
  fragment = (escaped else "").percent_decode() else return false
  not fragment.starts_with("/") or owner.follow(fragment) is not none
}

fn Catalog.find(self, base: Str, reference: Str) -> Place? {
  (file, escaped) = reference.cut('#')
  address = if file.is_empty() { copy base } else { try url.resolve(base, file) }
  fragment = try (escaped else "").percent_decode()
  resource = try (@places.get(address) else @places.get(try @folder.as_if_served(file, address)))
  if fragment.is_empty() or fragment.starts_with("/") { return resource.follow(fragment) }

  // A file with an $id has two addresses, and its anchors are recorded under the $id.
  @places.get("{@bases[resource.path]}#{fragment}")
}

// Returns the draft that the nearest $schema names, or else the default. A reference can lead
// anywhere in a file, so this looks at every object on the way, and not just at those that
// `add_names` knows to be subschemas.
pub fn Catalog.draft_at(self, place: Place) -> Draft {
  var found = @default_draft
  for enclosing in @way_to(place) {
    // In `properties`, a $schema is only the name of a field, and then it holds a subschema.
    if enclosing.value.get("$schema")?.content is some(:string(_)) {
      found = draft.declared(enclosing, found)
    }
  }

  found
}

// Returns each place from the top of its file down to this one.
fn Catalog.way_to(self, place: Place) -> List<Place> {
  (file, pointer) = place.path.cut('#')
  var way: List<Place> = [@files[file]]
  for step in (pointer else "").split('/').list()[1..] {
    way.push(way[way.size - 1].follow("/{step}") else panic("a place's path leads to it"))
  }

  way
}

fn Catalog.base_at(self, path: Str) -> Str {
  var enclosing = path
  while not @bases.has(enclosing) {
    decreases enclosing.size

    enclosing = enclosing[..enclosing.find_last('/') else panic("every file has a base")]
  }

  @bases[enclosing]
}

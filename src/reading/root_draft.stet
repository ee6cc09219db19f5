// Finds the draft that the root's file passes on to the files that declare none. The root may be
// named by an identifier, and which identifiers count depends on that draft, so this has to work
// before the real catalog can be made.
part of catalog

// Returns the draft that the root's file declares at its top. Any fault is left for `add_file`.
fn root_draft(folder: Folder, parsed: [ParsedFile], root: Str) -> Draft {
  // Unless the files are mixed, there's no draft to pass on, or no file to take it.
  declaring = parsed.count(file => file.declares_draft())
  if declaring == 0 or declaring == parsed.size { return :unstated }

  top = top_of_file_with(folder, parsed, root.cut('#').0) else return :unstated
  draft.declared(top, :unstated) catch _ { :unstated }
}

// Finds the file that an address leads into, before the default draft is known.
fn top_of_file_with(folder: Folder, parsed: [ParsedFile], address: Str) -> Place? {
  for file in parsed {
    if file is :readable(name, top) and name == address { return top }
  }

  // It may be an $id, so this takes a trial catalog. The files that declare a draft go first, since
  // only their identifiers are certain. A fault in another may be gone once its draft is known.
  var trial = Catalog { folder, default_draft: :unstated }
  for file in parsed.sorted_by(file => not file.declares_draft()) {
    trial.add_file(file) catch _ {}
  }

  trial.way_to(try trial.find(folder.address, address))[0]
}

// References are resolved as URLs, but a file's name, such as "shop/order.json", needn't be one. So
// the names are taken as relative to a made-up folder, whose address is "file:///(folder)/".
// Nothing is ever fetched from it, and a refusal never shows it.
//
// A name may lead out of the folder, as "../money.json" does, and a URL's ".." stops at the top. So
// the address repeats "(folder)/" until it's deep enough that no name climbs that far.
import url

const disk = "file:///"
const level = "(folder)/"

pub type Folder { pub readonly address: Text }

pub fn Folder.new(names: [Str]) -> Folder {
  depth = 1 + (names.map(name => name.count("..")).max() else 0)
  Folder { address: disk + level.repeat(depth) }
}

// Takes a path such as /common/money.json from the folder, as a web server would. The address is
// what that path resolves to otherwise. Returns none for any other kind of reference.
pub fn Folder.as_if_served(self, file: Str, address: Str) -> Text? {
  if file.starts_with("/") { @address + try address.strip_prefix(disk) } else { none }
}

// Returns a reference with the whole address of its file, for a user to read.
pub fn Folder.spelled_out(self, base: Str, reference: Str) -> Text {
  file = reference.cut('#').0
  address = @name_for(base, file) else url.resolve(base, file) else return reference
  address + reference[file.size..]
}

// Returns the name that a file would need for this reference to find it. Returns none if the
// reference doesn't go by way of the folder.
fn Folder.name_for(self, base: Str, file: Str) -> Text? {
  if not base.starts_with(disk + level) { return none }
  if file.starts_with("/") { return file }

  // The reference may climb further than any name does, so this takes a deeper folder.
  deeper = disk + level.repeat(1 + file.count("/"))
  address = try url.resolve(deeper + base[disk.size..], file)
  folder = deeper + @address[disk.size..]
  var shared = folder[..], name = ""
  while not address.starts_with(shared) {
    decreases shared.size

    shared = try shared.strip_suffix(level)
    name.add("../")
  }

  if shared == disk { return none }
  name.add(address[shared.size..])
  if name.is_empty() { return "./" }

  // Resolving escapes spaces and the like, which a name needn't. Other escapes have to stay.
  plain = name.percent_decode() else return name
  if url.resolve(folder, plain) == address { plain } else { name }
}

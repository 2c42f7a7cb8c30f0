// What's in the documentation folder, by name.
import unicode
import ./addresses { Address, Route }

pub const max_name_bytes = 255  // Common file systems allow no more.

// This only exists while files are being moved. It takes the second name once they're all in place.
pub const work_folder = ".docmove-work"
pub const done_folder = ".docmove-done"

pub const page_extensions: List<Text> = ["md", "markdown"]

const picture_extensions: List<Text> = [
  "apng", "avif", "bmp", "gif", "ico", "jpeg", "jpg", "png", "svg", "tif", "tiff", "webp",
]

// An opaque entry isn't looked into, and never moves. It's a symbolic link, a special file or a
// folder that's skipped.
pub type Kind = page | picture | other_file | folder | opaque

pub data Tree {
  entries: Map<Address, Kind> = Map(),
  home: Address = [],  // the folder's own absolute path
}

pub fn is_skipped(name: Str) -> Bool {
  name is ".git" | "node_modules" or name == work_folder or name == done_folder
}

pub fn extension_of(name: Str) -> Text {
  (_, some(extension)) = name.cut_last('.') else return ""
  extension.lower_ascii()
}

pub fn kind_of_file(name: Str) -> Kind {
  extension = extension_of(name)
  if page_extensions.has(extension) { return :page }
  if picture_extensions.has(extension) { :picture } else { :other_file }
}

// Addresses with the same key name the same file on a Mac or on Windows.
pub fn loose_key(address: [Text]) -> Text {
  path = addresses.text(address)
  if path.is_ascii() { path.lower_ascii() } else { unicode.nfc(unicode.fold_simple(path)) }
}

// Adds an entry, and the folders above it.
pub fn Tree.add(edit self, address: Address, kind: Kind) {
  for depth in 1..address.size { @entries[copy address[..depth]] = :folder }
  @entries[address] = kind
}

pub fn Tree.is_page(self, address: [Text]) -> Bool { @entries.get(address) is some(:page) }

pub fn Tree.is_file(self, address: [Text]) -> Bool {
  @entries.get(address) is some(:page | :picture | :other_file)
}

pub fn Tree.is_folder(self, address: [Text]) -> Bool {
  address.is_empty() or @entries.get(address) is some(:folder)
}

pub fn Tree.pages(self) -> Set<Address> {
  Set.of(@entries.keys().filter(address => @is_page(address)))
}

// The folder is given as the two parts of a route from the top. We can't look into one that's
// outside the documentation, or that's opaque.
pub fn Tree.hides_names_in(self, ups: Size, folder: [Text]) -> Bool {
  ups > 0 or @entries.get(folder) is some(:opaque)
}

// Says whether the way to a place goes through such a folder.
pub fn Tree.is_out_of_sight(self, place: Route) -> Bool {
  for depth in 1..place.names.size {
    if @hides_names_in(place.ups, place.names[..depth]) { return true }
  }

  @hides_names_in(place.ups, [])
}

// A route may leave the folder and come back in, as ../docs/a.md does. This takes the detour out.
pub fn Tree.without_detour(self, take place: Route) -> Route {
  while 0 < place.ups <= @home.size and place.names.first() == @home[@home.size - place.ups] {
    place.ups -= 1
    _ = place.names.remove(0)
  }

  place
}

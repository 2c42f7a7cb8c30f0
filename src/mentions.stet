// Notes the paths that a move makes stale but that aren't link targets, and so mustn't be changed.
// They may be in front matter, a code sample, a site's settings or a page in another format.
import ./addresses { Address, Route, folder_of }
import ./moves { Moves, address_after }
import ./spans { Span }
import ./tree { Tree }

const text_extensions: List<Text> = [
  "adoc", "css", "htm", "html", "js", "json", "mdx", "rst", "scss", "toml", "ts", "txt", "yaml",
  "yml",
]

pub fn is_worth_searching(name: Str) -> Bool { text_extensions.has(tree.extension_of(name)) }

// `skipped` has the file's link targets, in order.
pub fn notes_on(
  file: Address,
  text: [u8],
  skipped: [Span],
  moved: Moves,
  before: Tree,
) -> List<Text> {
  var notes = List<Text>(), line = 1, at: Size = 0
  for gap_end in skipped + [Span { start: text.size, end: text.size }] {
    for index, part in spans.split_lines(text[at..gap_end.start]) {
      if index > 0 { line += 1 }
      for word in part.split_where(c => not is_path_byte(c)) {
        if not word.has('.') { continue }
        path = without_full_stop(word).utf8_lossy()
        if goes_stale(path, file, moved, before) {
          notes.push("{addresses.text(file)}:{line}: {path} will be out of date, but isn't a link")
        }
      }
    }

    at = gap_end.end
  }

  notes
}

fn is_path_byte(c: u8) -> Bool {
  c.is_letter() or c.is_digit() or c >= 128 or c is '-' | '_' | '.' | '/' | '+' | '@'
}

fn without_full_stop(word: [u8]) -> [u8] { word.strip_suffix(".") else word }

// The path may start at the file's folder or at the top.
fn goes_stale(path: Str, file: Address, moved: Moves, before: Tree) -> Bool {
  route = Route.of_names(addresses.parse(path))
  place = addresses.follow(folder_of(file), route)
  is_file = place.ups == 0 and before.entries.get(place.names) is some(kind) and kind is not :folder
  if is_file and not path.starts_with("/") {
    // A bare name such as README.md is often just a word, so it only counts if that file moves.
    if not path.has('/') and not moved.has(place.names) { return false }
    folder = copy folder_of(address_after(moved, file))
    return addresses.follow(folder, route) != Route { names: address_after(moved, place.names) }
  }

  route.ups == 0 and moved.has(route.names)
}

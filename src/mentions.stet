// Notes the paths that a move makes stale but that aren't link targets, and so mustn't be changed.
// They may be in front matter, a code sample, a template, a drawing, a site's settings or a page in
// another format.
import ./addresses { Address, folder_of, name_of }
import ./comparison { Comparison }
import ./moves { address_after }
import ./pages
import ./site { Reach, Site }
import ./spans { Span }
import ./targets { Target }
import ./tree

const text_extensions: List<Text> = [
  "adoc", "css", "htm", "html", "js", "json", "mdx", "rst", "scss", "svg", "toml", "ts", "txt",
  "yaml", "yml",
]

pub fn is_worth_searching(name: Str) -> Bool { text_extensions.has(tree.extension_of(name)) }

// `skipped` has the targets that are read as links, in order.
pub fn notes_on(file: Address, text: [u8], skipped: [Span], sites: Comparison) -> List<Text> {
  var notes = List<Text>(), line = 1, at: Size = 0
  for gap_end in skipped + [Span { start: text.size, end: text.size }] {
    for index, part in spans.split_lines(text[at..gap_end.start]) {
      if index > 0 { line += 1 }
      for word in part.split_where(c => not is_path_byte(c)) {
        if not word.has('.') { continue }
        path = without_ending(word).utf8_lossy()
        if goes_stale(path, file, sites) {
          notes.push("{addresses.text(file)}:{line}: {path} will be out of date, but isn't a link")
        }
      }
    }

    at = gap_end.end
  }

  notes
}

fn is_path_byte(c: u8) -> Bool {
  c.is_letter() or c.is_digit() or c >= 128 or c is '-' | '_' | '.' | '/' | '+' | '@' | '%'
}

// A path may end a sentence, or a template's tag.
fn without_ending(word: [u8]) -> [u8] {
  word.strip_suffix(".") else word.strip_suffix("%") else word
}

// The path may start at the file's folder or at the top.
fn goes_stale(path: Str, file: Address, sites: Comparison) -> Bool {
  Comparison { moved, before, after } = sites
  is_bare = not path.has('/')
  kind = tree.kind_of_file(path)

  // Most bare words with a dot aren't paths, so one of no known kind has to name a file that moves.
  if is_bare and kind is :other_file and not path.ends_with(".html") {
    if not moved.has(folder_of(file) + ["{path}"]) { return false }
  }

  target = targets.read(path, :markdown) else return false
  at_top: Address = [name_of(file)]
  reach = file_reached(file, target, before)
    else return file_reached(at_top, target, before) is some(from_top)
      and moved.has(from_top.place.names)
  named = reach.place.names

  // In a page, a bare name such as README.md is often just a word, so it only counts if that moves.
  if is_bare and kind is not :picture and before.tree.is_page(file) and not moved.has(named) {
    return false
  }

  not after.leads_to(address_after(moved, file), target, pages.reach_after(moved, reach))
}

// Too many words look like a path with no extension, or like one that only nearly works.
fn file_reached(file: Address, target: Target, before: Site) -> Reach? {
  reach = try before.reach(file, target)
  is_file = reach.place.ups == 0
    and before.tree.entries.get(reach.place.names) is some(kind)
    and kind is not :folder
  is_exact = reach.form is :full | :as_html and before.leads_to(file, target, reach)
  if is_file and is_exact { reach } else { none }
}

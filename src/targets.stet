// Reads the path in a link's target, and writes another in the same style.
import html
import system
import unicode
import ./addresses { Address, Route, folder_of }
import ./spans { Syntax }

pub data Target {
  path_size: Size,  // The bytes after these are a query or a heading.
  route: Route,
  is_from_top: Bool,
  prefers_folder: Bool,  // `a/` and `a/.` mean the folder even beside a.md, unlike `a` and `/a/`.
  starts_with_dot: Bool,
  ends_with_slash: Bool,
  has_spaces: Bool,
}

// Returns none if the target has no path of a file. It may be a web address, a heading on the same
// page, or a template for a site generator to fill in.
pub fn read(written: [u8], syntax: Syntax) -> Target? {
  (path, path_size) = unescaped_path(written, syntax)
  is_template = path.contains(`{{`) or path.contains(`{%`)
  if path.is_empty() or spans.has_scheme(path) or path.starts_with("//") or is_template {
    return none
  }

  if written[..path_size].find_in(spans.line_breaks) is not none { return none }
  names = names_in(path)
  Target {
    path_size,
    route: Route.of_names(names),
    is_from_top: path.starts_with("/"),
    prefers_folder: not path.starts_with("/") and names.last() is some("" | "." | ".."),
    starts_with_dot: path.starts_with("./"),
    ends_with_slash: path.ends_with("/"),
    has_spaces: written[..path_size].has(' '),
  }
}

fn names_in(path: [u8]) -> List<Text> {
  path.split('/').map(name => system.decode_file_name(name.percent_decode() else copy name))
}

// A part of a path, between slashes, and where in the target it's written.
pub data Step { name: Text, offset: Size }

pub fn steps(written: [u8], syntax: Syntax) -> List<Step> {
  (path, path_size) = unescaped_path(written, syntax)
  var offsets: List<Size> = [0], at: Size = 0
  while at < path_size {
    (piece, size) = unescape_next(written[at..], syntax)
    at += size
    if piece == "/".bytes { offsets.push(at) }
  }

  names = names_in(path)
  List.filled_by(names.size, index => Step { name: names[index], offset: offsets[index] })
}

// Returns the part before any `?` or `#` without its escapes, and its size with them.
fn unescaped_path(written: [u8], syntax: Syntax) -> (List<u8>, Size) {
  var path = List<u8>(), at: Size = 0
  while at < written.size {
    (piece, size) = unescape_next(written[at..], syntax)
    if piece.starts_with("?") or piece.starts_with("#") { break }
    path.extend(piece)
    at += size
  }

  (path, at)
}

// Returns the size of a target's path and query, which is all that comes before any heading.
pub fn size_before_heading(written: [u8], syntax: Syntax) -> Size {
  var at: Size = 0
  while at < written.size {
    (piece, size) = unescape_next(written[at..], syntax)
    if piece.starts_with("#") { break }
    at += size
  }

  at
}

fn unescape_next(rest: [u8], syntax: Syntax) -> (List<u8>, Size) {
  if rest[0] == '\\' and syntax is :html { return (['/'], 1) }  // Browsers read it so.
  if spans.is_escape(rest, 0) { return ([rest[1]], 2) }
  if rest[0] == '&' and html.parse_reference(rest[1..], true) is some((text, size)) {
    if syntax is :html or rest[size] == ';' { return (text.into_bytes(), size + 1) }
  }

  ([rest[0]], 1)
}

// Writes a path that's safe wherever this target's was.
pub fn Target.spell(self, route: Route) -> Text {
  var path = "../".repeat(route.ups) + route.names.map(name => escape(name, @has_spaces)).join("/")
  if @ends_with_slash and not route.names.is_empty() { path.add("/") }
  if @is_from_top { return "/{path}" }
  if route.ups == 0 and (@starts_with_dot or path.is_empty()) { "./{path}" } else { path }
}

// Writes a relative path from a page to a place, which is given as a route from the top.
pub fn Target.spell_from(self, page: Address, place: Route) -> Text {
  Target { ..self, is_from_top: false }.spell(addresses.route_to(folder_of(page), place))
}

// These mean nothing special in a URL, in Markdown or in HTML.
const plain =
  ascii_set_where(c => c.is_letter() or c.is_digit() or c is '-' | '.' | '_' | '~' | '+' | '@')

// Writes a redirect's heading, with its `#`, so that it's safe in any link. It's already part of a
// URL, so its own escapes are kept.
pub fn spell_heading(heading: Str) -> Text {
  "#"
    + heading.chars
      .map(c => if c is '%' | '/' | '?' | '#' | ':' | '!' { "{c}" } else { escape("{c}") })
      .join("")
}

// Letters of any script are left readable.
pub fn escape(name: Str, keeps_spaces: Bool = false) -> Text {
  var escaped = ""
  for c in name.chars {
    if unicode.is_letter(c) or (c == ' ' and keeps_spaces and name == name.trim()) {
      escaped.push_char(c)
    } else {
      escaped.add(system.raw_name_bytes("{c}").percent_encode(plain))
    }
  }

  escaped
}

// What a link reaches, worked out from NOTES.md in a slow and obvious way. It uses none of the
// program's code. Paths are from the top of DOCS, which is /here/docs on the simulated machine.

pub data Browser {
  files: List<Text>,
  folders: List<Text>,                 // without a / at the end, and "" for the top
  redirects: Map<Text, Text> = Map(),  // Each page may be followed by # and a heading.
  ignores_case: Bool = false,
}

const home = "/here/docs/"

// Where a link that begins with / may start, the likeliest first.
const tops: List<Text> = ["/here/docs", "/here", ""]

pub fn is_page(path: Str) -> Bool { path.ends_with(".md") or path.ends_with(".markdown") }

// This has a / at its end, unless it's the top.
pub fn folder_of(path: Str) -> Str { path[..(path.find_last('/') else -1) + 1] }

pub fn folders_above(path: Str) -> List<Text> {
  names = path.split('/').list()
  List.filled_by(names.size, depth => names[..depth].join("/"))
}

pub fn encoded(path: Str) -> Text {
  path.replace(" ", "%20").replace("(", "%28").replace(")", "%29")
}

pub fn decoded(path: Str) -> Text {
  path.replace("%20", " ").replace("%28", "(").replace("%29", ")")
}

// A place outside DOCS is given by its absolute path.
fn simplified(absolute: Str) -> Text {
  var names = List<Text>()
  for name in absolute.split('/') {
    if name == ".." {
      _ = names.pop() else return "/.."
    } else if name is not "" | "." {
      names.push(name)
    }
  }

  "/{names.join("/")}/".trim_prefix(home).trim_suffix("/")
}

// Returns the places that a link may name, the likeliest first.
pub fn places_named(page: Str, link: Str) -> List<Text> {
  path = decoded(link)
  if not path.starts_with("/") { return [simplified("{home}{folder_of(page)}{path}")] }
  tops.map(top => simplified("{top}{path}")).filter(place => not place.starts_with("/"))
}

fn indexes_in(folder: Str) -> List<Text> {
  ["index.md", "_index.md", "README.md", "readme.md"].map(
    index => "{"{folder}/{index}".trim_prefix("/")}"
  )
}

pub fn Browser.index_of(self, folder: Str) -> Text? {
  try indexes_in(folder).first_where(file => @files.has(file))
}

// Returns the files that may be served for a place, the likeliest first.
fn files_meant_by(place: Str) -> List<Text> {
  stem = place.trim_suffix(".html")
  ["{place}"] + indexes_in(place) + ["{stem}.md", "{stem}.markdown"]
}

// A browser puts a / after a last part that's `.` or `..`.
fn ends_as_folder(link: Str) -> Bool { link.split('/').last() is some("" | "." | "..") }

// Returns a link to the same place that has no / at its end, even to a browser.
pub fn without_slash(page: Str, link: Str) -> Text {
  if link.starts_with("/") or not ends_as_folder(link) { return link }
  [place] = places_named(page, link) else panic("a relative link names one place")
  if place.is_empty() or place.starts_with("/") { return link }
  "../".repeat(page.count("/")) + encoded(place)
}

fn Browser.found_at(self, place: Str, link: Str) -> Text? {
  if place.starts_with("/") { return place }
  if @folders.has(place) and ends_as_folder(link) and not link.starts_with("/") {
    return @index_of(place) else place
  }

  if files_meant_by(place).first_where(file => @files.has(file)) is some(file) { return file }
  if @folders.has(place) { place } else { none }
}

// Returns the page or the picture that a link reaches on a site that serves a.md as a/.
pub fn Browser.reached_if_published(self, page: Str, link: Str) -> Text? {
  if @index_of(folder_of(page).trim_suffix("/")) == page { return none }
  served_at = "{page.trim_suffix(".md").trim_suffix(".markdown")}/"
  file = try @reached(served_at, without_slash(served_at, link))
  if @files.has(file) and (is_page(file) or file.ends_with(".png")) { file } else { none }
}

pub fn Browser.reached(self, page: Str, link: Str) -> Text? { (try @opened(page, link)).cut('#').0 }

// Returns the heading that a redirect sends a link to, whatever its own is.
pub fn Browser.heading_given(self, page: Str, link: Str) -> Text? {
  (try @opened(page, link)).cut('#').1
}

// Returns how many folders above DOCS a link that works starts, or climbs to.
pub fn Browser.height_of(self, page: Str, link: Str) -> Int {
  if link.starts_with("/") {
    return tops.find_where(top => {
      place = simplified("{top}{decoded(link)}")
      not place.starts_with("/") and @opened_at(place, link) is not none
    }) else panic("it works")
  }

  var height = -page.count("/"), highest = 0
  for name in link.split('/') {
    if name == ".." { height += 1 } else if name is not "" | "." { height -= 1 }
    highest = max(highest, height)
  }

  highest
}

// Says whether a link needs no more of the names above DOCS than one of this height did. A site has
// one top, so a link that begins with / has to start at the very same folder.
pub fn Browser.keeps_height(self, page: Str, link: Str, height: Int) -> Bool {
  now = @height_of(page, link)
  if link.starts_with("/") { now == height } else { now <= height }
}

fn Browser.opened(self, page: Str, link: Str) -> Text? {
  for place in places_named(page, link) {
    if @opened_at(place, link) is some(found) { return found }
  }

  none
}

fn Browser.opened_at(self, place: Str, link: Str) -> Text? {
  if @found_at(place, link) is some(found) { return found }
  for file in files_meant_by(place) {
    if @redirects.get(file) is some(to) { return to }
  }

  for file in files_meant_by(place) {
    alike = (@files + @folders).filter(other => other.lower_ascii() == file.lower_ascii())
    if @ignores_case and alike is [only] and (file == place or @files.has(only)) {
      return @found_at(only, link)
    }
  }

  none
}

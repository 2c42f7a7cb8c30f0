// Makes up documentation and an outline for it, with few enough names that they often collide.
import random { Rng }
import server/scenarios { write_file }
import ./browser { Browser, encoded, folder_of, folders_above, is_page }
import ./end_to_end/machine { Snapshot }
import ./samples

const folders: List<Text> = [
  "", "", "a/", "a/", "A/", "a/b/", "a/c d/", "b/", "docs/", "docs/a/", "p.png/", "x.md/",
]

const page_names: List<Text> = [
  "index.md", "README.md", "_index.md", "a.md", "b.md", "x.md", "X.md", "é (1).markdown",
]

const other_names: List<Text> = ["p.png", "p.png", "P.png", "p-2.png", "x.html"]
const carried_names: List<Text> = other_names + ["m.pdf", "M.pdf", ".pages", "b", "x"]

// Each heading that a redirect may lead to, and how a link has to write it.
pub const headings: Map<Text, Text> = Map.of_pairs([("faq", "faq"), ("é)|'`#?", "é%29%7C%27%60#?")])

// A file is known by its position. `parts` has the text before, between and after its links, and
// ends with that position.
pub data File {
  path: Text,
  listed_at: Text? = none,
  is_carried: Bool = false,  // It's listed by a folder's line, and has none of its own.
  parts: List<Text> = [],
  links: List<Text> = [],
}

pub data Sprawl {
  files: List<File> = [],
  redirects: Map<Text, Text> = Map(),     // as in a Browser
  folder_lines: Map<Text, Text> = Map(),  // Each destination ends with /, unless it's the top.
}

pub fn File.text_with(self, links: [Text]) -> Text {
  var text = @parts[0]
  for index, link in links { text.add("{link}{@parts[index + 1]}") }
  text
}

pub fn File.path_in_outline(self) -> Text { @listed_at else @path }

pub fn Sprawl.folders(self) -> List<Text> {
  Set.of(@files.flat_map(file => folders_above(file.path))).keys()
}

pub fn Sprawl.browser(self) -> Browser {
  files = @files.map(file => copy file.path)
  Browser { files, folders: @folders(), redirects: @redirects, ignores_case: true }
}

// Returns the pages that link to a file or a folder.
pub fn Sprawl.users_of(self, place: Str) -> List<File> {
  site = @browser()
  @files.filter(page => page.links.any(link => site.reached(page.path, link) == place))
}

fn Sprawl.is_used_picture(self, file: File) -> Bool {
  file.path.ends_with(".png") and not @users_of(file.path).is_empty()
}

// A picture that's used goes above its users, so it needs no folder of its own.
fn Sprawl.folders_with_files_after(self) -> List<Text> {
  @files
    .filter(file => not @is_used_picture(file))
    .flat_map(file => folders_above(file.path_in_outline()))
}

fn Sprawl.folders_after(self) -> List<Text> {
  linked = @folders().filter(folder => not @users_of(folder).is_empty())
  @folders_with_files_after() + linked.flat_map(folder => folders_above("{@folder_after(folder)}/"))
}

fn Sprawl.line_for(self, path: Str) -> Text? {
  try folders_above(path).last_where(folder => @folder_lines.has(folder))
}

// Returns where the folders' lines alone would put what's at this path.
fn Sprawl.carried_to(self, path: Str) -> Text {
  from = @line_for(path) else return path
  to = @folder_lines[from]
  if to.starts_with("{from}/") and path.starts_with(to) { return path }
  to + path[from.size + 1..]
}

// Returns the folder that a link to this one has to name afterward.
pub fn Sprawl.folder_after(self, folder: Str) -> Text {
  inside = "{folder}/"
  loses_a_file = @files.any(file => {
    file.is_carried
      and @line_for(file.path) == @line_for(inside)
      and file.path.starts_with(inside)
      and not file.path_in_outline().starts_with(inside)
  })

  if not loses_a_file or @folders_with_files_after().has(folder) { return folder }
  @carried_to(inside).trim_suffix("/")
}

// Says whether a second run would carry a file on, or a page that it would displace.
fn Sprawl.would_carry_on(self, file: File) -> Bool {
  var at = file.path_in_outline()
  for _ in @files {
    listed = @files.first_where(other => other.path == at and not other.is_carried) else break
    at = listed.listed_at else break
  }

  file.is_carried and at != file.path and @carried_to(at) != at
}

pub fn Sprawl.is_refused(self) -> Bool { @has_clash() or @files.any(file => @would_carry_on(file)) }

// Says whether the outline sends a file where there's no room for it, which has to be refused.
pub fn Sprawl.has_clash(self) -> Bool {
  existing = @folders()
  all = existing + @files.flat_map(file => folders_above(file.path_in_outline()))
  has_twin = all.any(folder => {
    not existing.has(folder)
      and all.any(other => other != folder and is_alike(other, folder))
      and @folders_after().any(other => other != folder and is_alike(other, folder))
  })

  has_twin or @files.any(moving => {
    to = moving.path_in_outline()
    new_folders = folders_above(to).filter(folder => not existing.has(folder))
    to != moving.path
      and (@files.count(file => is_alike(file.path_in_outline(), to) and not @is_used_picture(file))
          > 1
        or all.any(folder => is_alike(folder, to))
        or @files.any(file => new_folders.any(folder => is_alike(folder, file.path))))
  })
}

pub fn is_alike(a: Str, b: Str) -> Bool { a.lower_ascii() == b.lower_ascii() }

fn any_path(edit rng: Rng, names: [Text]) -> Text {
  samples.one_of(edit rng, folders) + samples.one_of(edit rng, names)
}

// Names the file, or something near it, in any way that a writer might.
fn link_to(edit rng: Rng, file: Str, page: Str) -> Text {
  stem = file.trim_suffix(".md").trim_suffix(".markdown")
  named = samples.one_of(edit rng, [
    file,
    file,
    file,
    stem,
    "{stem}.html",
    "{stem}/",
    folder_of(file),
    folder_of(file).trim_suffix("/"),
    "{stem}/.",
    "{folder_of(file)}.",
    "{folder_of(file)}sub/..",
    stem.upper_ascii(),
    file.lower_ascii(),
  ])

  up = "../".repeat(page.count("/"))
  below = named.strip_prefix(folder_of(page)) else "{up}{named}"
  link = samples.one_of(edit rng, [
    "{up}{named}",
    below,
    "./{below}",
    "/{named}",
    "/docs/{named}",
    "/here/docs/{named}",
    "{up}../docs/{named}",
    "{up}../src/{named}",
    "../{below}",  // as on a site that serves a.md as a/
  ])

  if link.is_empty() { "." } else { encoded(link) }
}

fn Sprawl.with_line(self, from: Str, to: Str) -> Sprawl {
  var listed = copy self, files = copy @files
  listed.folder_lines[from] = to
  for edit file in files {
    has_own_line = file.listed_at is not none and not file.is_carried
    if has_own_line or listed.line_for(file.path) is none or @is_used_picture(file) { continue }
    file.listed_at = listed.carried_to(file.path)
    file.is_carried = true
  }

  Sprawl { ..listed, files }
}

// One that `carries` has more kinds of file, and lists fewer pages and some folders.
pub fn new(seed: u64, carries: Bool = false) -> Sprawl {
  var rng = random.new(seed), sprawl = Sprawl {}
  others = if carries { carried_names[..] } else { other_names[..] }
  for index in 0..(if carries { 12 } else { 9 }) {
    path = any_path(edit rng, if index < 5 { page_names[..] } else { others })
    is_blocked = sprawl.files.any(file => file.path == path or folders_above(path).has(file.path))
    if not is_blocked and not sprawl.folders().has(path) { sprawl.files.push(File { path }) }
  }

  paths = sprawl.files.map(file => copy file.path)
  pages = paths.filter(path => is_page(path))
  for _ in 0..rng.below(4) {
    from = any_path(edit rng, page_names + ["old"])
    heading = if rng.chance(0.5) { "#{samples.one_of(edit rng, headings.keys())}" } else { "" }
    if not paths.has(from) {
      sprawl.redirects[from] = samples.one_of(edit rng, pages) + heading
    }
  }

  // Links to the last two are likely to be broken until a page moves there.
  linkable =
    paths + sprawl.redirects.keys() + List.filled_by(2, _ => any_path(edit rng, page_names))
  for id, edit file in sprawl.files {
    text = if is_page(file.path) { samples.page(edit rng) } else { "" }
    decoy = link_to(edit rng, samples.one_of(edit rng, paths), file.path)
    file.parts =
      "{text}\n{id}".replace(samples.decoy, decoy).split_text(samples.link).map(part => "{part}")
    for _ in 1..file.parts.size {
      file.links.push(link_to(edit rng, samples.one_of(edit rng, linkable), file.path))
    }
  }

  for id in 0..pages.size {
    if rng.chance(if carries { 0.7 } else { 0.2 }) { continue }
    sprawl.files[id].listed_at = any_path(edit rng, page_names)
    if sprawl.has_clash() and rng.chance(0.8) { sprawl.files[id].listed_at = none }
  }

  for _ in 0..(if carries { 4 } else { 0 }) {
    from = samples.one_of(edit rng, sprawl.folders())
    if from.is_empty() { continue }
    listed = sprawl.with_line(from, samples.one_of(edit rng, folders + ["g/", "g/", "g/h/"]))
    if not listed.is_refused() or rng.chance(0.2) { sprawl = listed }
  }

  sprawl
}

pub fn Sprawl.write(self) {
  var outline = "", list = ""
  for file in @files {
    write_file("docs/{file.path}", file.text_with(file.links))
    if file.is_carried { continue }
    to = file.listed_at else continue
    folder = folder_of(to)
    if not folder.is_empty() { outline.add("{folder}\n  ") }
    outline.add("{file.path} -> {to[folder.size..]}\n")
  }

  for from, to in @folder_lines {
    outline.add(if to.is_empty() { "{from}/*\n" } else { "{to}\n  {from}/*\n" })
  }

  for from, to in @redirects {
    page = to.cut('#').0
    list.add("/{encoded(from)} /{encoded(page)}{to[page.size..]}\n")
  }

  if not list.is_empty() { write_file("docs/redirects.txt", list) }
  write_file("outline", outline)
}

// Returns the new path of each file, by its old one. None may be lost, and no other added.
pub fn Sprawl.new_paths(self, after: Snapshot) -> Map<Text, Text> {
  var paths = Map<Text, Text>()
  for id, file in @files {
    found = after.files.keys().filter(path => after.files[path].ends_with("\n{id}"))
    expect found.size == 1
    paths[file.path] = found[0]
  }

  expect after.files.count((path, _) => path != "redirects.txt") == paths.size
  paths
}

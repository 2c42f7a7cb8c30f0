// Reads an outline, which lists each page, or all of a folder, below the folder that it should be
// in:
//
//     guide/
//       setup/install.md
//       misc/tutorial.md -> first-steps.md
//       samples/*
import ./addresses { Address }
import ./problems { refuse_if_any }
import ./spans { blanks }
import ./tree

// `from` is the page as it's written, which may be an old address. `to` ends with its new name.
pub data PageLine { line: Int, from: Address, to: Address }

// A `folder/*` line, which carries what's in the folder `from` into the folder `to`.
pub data CarryLine { line: Int, from: Address, to: Address }

// A line that ends with / and has no line under it.
pub data BareFolder { line: Int, item: Text }

pub data Outline {
  pages: List<PageLine> = [],
  carries: List<CarryLine> = [],
  bare_folders: List<BareFolder> = [],
}

// A line that isn't blank or a comment. `item` is what it says, without any comment after it.
data Line { number: Int, indent: Str, item: Str }

// The lines that share an indent, and the folder that they're in.
data Level { indent: Text, folder: Address }

data BadLine { reason: Text }

pub fn line_name(number: Int) -> Text { "outline line {number}" }

// Returns a problem or a note for the writer.
pub fn about_line(number: Int, message: Str) -> Text { "{line_name(number)}: {message}" }

pub fn parse(outline: Str) -> Outline {
  var parsed = Outline {}, problems = List<Text>(), levels = List<Level>()
  var just_opened: Address? = some([])
  lines = lines_in(outline)
  for index, Line { number, indent, item } in lines {
    {
      folder = folder_at(edit levels, indent, just_opened.take())
      if item.strip_suffix("/") is some(path) {
        just_opened = folder  // If the name is bad, the lines below it are still checked.
        just_opened = folder + new_names(path)
        has_line_under = lines.get(index + 1) is some(next) and next.indent.size > indent.size
        if not has_line_under { parsed.bare_folders.push(BareFolder { line: number, item }) }
      } else if item.strip_suffix("/*") is some(path) {
        parsed.carries.push(parse_carry(path, folder, number))
      } else {
        parsed.pages.push(parse_page(item, folder, number))
      }
    } catch BadLine(bad) {
      problems.push(about_line(number, bad.reason))
    }
  }

  refuse_if_any(problems)
  parsed
}

fn lines_in(outline: Str) -> List<Line> {
  var lines = List<Line>()
  for index, line in outline.trim_prefix("\u{feff}").lines() {
    item = without_comment(line).trim()
    if item.is_empty() or item.starts_with("#") { continue }
    lines.push(Line { number: index + 1, indent: line[..line.bytes.skip(0, blanks)], item })
  }

  lines
}

// A name may have a # in it, so a comment only begins after a whole folder or page, and a blank.
fn without_comment(line: Str) -> Str {
  for at in 1..line.size {
    if line[at] != '#' or not blanks.has(line[at - 1]) { continue }
    item = line[..at].trim_end()
    if item.ends_with("/") or item.ends_with("/*") or tree.kind_of_file(item) is :page {
      return item
    }
  }

  line
}

// Returns the folder of a line with this indent. `just_opened` is the one on the line before.
fn folder_at(edit levels: List<Level>, indent: Str, just_opened: Address?) -> Address {
  if levels.find_where(level => level.indent == indent) is some(depth) {
    levels.truncate(depth + 1)
    return levels[depth].folder
  }

  if levels.last() is some(level) and not indent.starts_with(level.indent) {
    fail BadLine { reason: "the indent matches no line above" }
  }

  folder = just_opened else fail BadLine {
    reason: "it's indented, but the line above isn't a folder, which ends with /",
  }

  levels.push(Level { indent, folder })
  folder
}

fn parse_page(item: Str, folder: Address, line: Int) -> PageLine {
  (path, renamed) = item.cut_text(" -> ")
  from = addresses.parse(path.trim().trim_prefix("./"))
  name = renamed?.trim() else addresses.name_of(from)
  if tree.kind_of_file(name) is not :page {
    fail BadLine { reason: "{name} is neither a Markdown page nor a folder, which ends with /" }
  }

  if name.has('/') { fail BadLine { reason: "the new name {name} has a / in it" } }
  PageLine { line, from, to: folder + new_names(name) }
}

fn parse_carry(path: Str, to: Address, line: Int) -> CarryLine {
  if path is "" | "." {
    fail BadLine { reason: "{path}/* names all of DOCS, not a folder in it" }
  }

  CarryLine { line, from: addresses.parse(path.trim_prefix("./")), to }
}

fn new_names(path: Str) -> Address {
  names = addresses.parse(path)
  for name in names {
    if name is "" | "." | ".." or tree.is_skipped(name) or name.bytes.any(c => c < ' ') {
      fail BadLine { reason: "\"{name}\" can't be the name of a folder or a page" }
    }

    if name.size > tree.max_name_bytes { fail BadLine { reason: "{name} is too long for a name" } }
  }

  names
}

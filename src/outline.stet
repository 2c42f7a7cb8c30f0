// Reads an outline, which lists each page, or all of a folder, below the folder that it should be
// in:
//
//     guide/
//       setup/install.md
//       misc/tutorial.md -> first-steps.md
//       samples/*
import ./addresses { Address }
import ./problems { refuse_if_any }
import ./tree

const blanks = ascii_set(" \t")

pub data Entry { line: Int, from: Address, to: Address }

pub data Outline {
  pages: List<Entry> = [],
  folders: List<Entry> = [],             // the `folder/*` lines
  bare_folders: List<(Int, Text)> = [],  // each line that ends with / and has no line under it
}

// The lines that share an indent, and the folder that they're in.
data Level { indent: Text, folder: Address }

data BadLine { reason: Text }

pub fn parse(outline: Str) -> Outline {
  var parsed = Outline {}, problems = List<Text>(), levels = List<Level>()
  var just_opened: Address? = some([])
  for index, line in outline.trim_prefix("\u{feff}").lines() {
    item = without_comment(line).trim()
    if item.is_empty() or item.starts_with("#") { continue }
    {
      depth = levels.size
      folder = folder_at(edit levels, line[..line.bytes.skip(0, blanks)], just_opened.take())
      if levels.size > depth { _ = parsed.bare_folders.pop() }  // This line is under the last one.
      if item.strip_suffix("/") is some(path) {
        just_opened = folder  // If the name is bad, the lines below it are still checked.
        just_opened = folder + new_names(path)
        parsed.bare_folders.push((index + 1, item))
      } else if item.strip_suffix("/*") is some(path) {
        parsed.folders.push(parse_folder(path, folder, index + 1))
      } else {
        parsed.pages.push(parse_page(item, folder, index + 1))
      }
    } catch BadLine(bad) {
      problems.push("outline line {index + 1}: {bad.reason}")
    }
  }

  refuse_if_any(problems)
  parsed
}

// A name may have a # in it, so a comment only begins after a whole folder or page, and a blank.
fn without_comment(line: Str) -> Str {
  for at in 1..line.size {
    if line[at] != '#' or not blanks.has(line[at - 1]) { continue }
    item = line[..at].trim_end()
    if item.ends_with("/") or item.ends_with("/*") or tree.kind_of_file(item) is :page {
      return item
    }
  }

  line
}

// Returns the folder of a line with this indent. `just_opened` is the one on the line before.
fn folder_at(edit levels: List<Level>, indent: Str, just_opened: Address?) -> Address {
  if levels.find_where(level => level.indent == indent) is some(depth) {
    levels.truncate(depth + 1)
    return levels[depth].folder
  }

  if levels.last() is some(level) and not indent.starts_with(level.indent) {
    fail BadLine { reason: "the indent matches no line above" }
  }

  folder = just_opened else fail BadLine {
    reason: "it's indented, but the line above isn't a folder, which ends with /",
  }

  levels.push(Level { indent, folder })
  folder
}

fn parse_page(item: Str, folder: Address, line: Int) -> Entry {
  (path, renamed) = item.cut_text(" -> ")
  from = addresses.parse(path.trim().trim_prefix("./"))
  name = renamed?.trim() else addresses.name_of(from)
  if tree.kind_of_file(name) is not :page {
    fail BadLine { reason: "{name} is neither a Markdown page nor a folder, which ends with /" }
  }

  if name.has('/') { fail BadLine { reason: "the new name {name} has a / in it" } }
  Entry { line, from, to: folder + new_names(name) }
}

fn parse_folder(path: Str, to: Address, line: Int) -> Entry {
  if path is "" | "." {
    fail BadLine { reason: "{path}/* names all of DOCS, not a folder in it" }
  }

  Entry { line, from: addresses.parse(path.trim_prefix("./")), to }
}

fn new_names(path: Str) -> Address {
  names = addresses.parse(path)
  for name in names {
    if name is "" | "." | ".." or tree.is_skipped(name) or name.bytes.any(c => c < ' ') {
      fail BadLine { reason: "\"{name}\" can't be the name of a folder or a page" }
    }

    if name.size > tree.max_name_bytes { fail BadLine { reason: "{name} is too long for a name" } }
  }

  names
}

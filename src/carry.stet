// Works out what the outline's `folder/*` lines carry, and where to.
import ./addresses { Address, folder_of, is_within, name_of, text }
import ./moves { Moves, Placement }
import ./outline { CarryLine, PageLine, about_line }
import ./pictures { Users }
import ./problems { refuse_if_any }
import ./redirects { Redirects }
import ./tree { Tree }

pub type Lines { by_folder: Map<Address, CarryLine> }

// A folder may be gone if an old address is inside it, so an outline stays good once it's applied.
pub fn Lines.new(entries: [CarryLine], before: Tree, earlier: Redirects) -> Lines {
  old_folders = addresses.folders_above(earlier.keys())
  var by_folder = Map<Address, CarryLine>(), problems = List<Text>()
  for entry in entries {
    if by_folder.has(entry.from) {
      problems.push(about_line(entry.line, "{text(entry.from)} is listed twice"))
    } else if before.is_folder(entry.from) or old_folders.has(entry.from) {
      by_folder[entry.from] = entry
    } else if before.entries.has(entry.from) {
      problems.push(about_line(entry.line, "{text(entry.from)} isn't a plain folder"))
    } else {
      problems.push(about_line(entry.line, "there's no folder {text(entry.from)}"))
    }
  }

  refuse_if_any(problems)
  Lines { by_folder }
}

// The deepest listed folder that holds a file decides for it.
fn Lines.deciding(self, file: Address) -> CarryLine? {
  for depth in reverse 1..file.size {
    if @by_folder.get(file[..depth]) is some(line) { return line }
  }

  none
}

fn destination(line: CarryLine, file: Address) -> Address {
  is_there = is_within(line.to, line.from) and is_within(folder_of(file), line.to)
  if is_there { file } else { line.to + file[line.from.size..] }
}

// Returns a placement for each file that a line decides for, even if it stays. That leaves out the
// pages with lines of their own, and the pictures that are used.
pub fn Lines.files(self, before: Tree, listed: [Placement], used: Users) -> List<Placement> {
  claim if succeeds {
    every entry in result {
      not used.has(entry.from) and (entry.to == entry.from or before.is_file(entry.from))
    }
  }

  own_lines = Set.of(listed.map(entry => copy entry.from))
  var entries = List<Placement>(), problems = List<Text>()
  for file, kind in before.entries {
    line = @deciding(file) else continue
    if kind is :folder or own_lines.has(file) or used.has(file) { continue }
    to = destination(line, file)
    if to != file and (kind is :opaque or name_of(file) == redirects.file_name) {
      problems.push(about_line(line.line, "{text(file)} can't be carried: move it yourself"))
    }

    entries.push(Placement { line: line.line, from: file, to })
  }

  refuse_if_any(problems)
  entries
}

// Returns the new address of each folder that links follow. Its line carries a file out of it, and
// it holds none afterward.
pub fn Lines.followed_folders(self, carried: [Placement], after: Tree) -> Moves {
  var folders = Moves()
  if carried.is_empty() { return folders }
  occupied = addresses.folders_above(after.entries.keys().filter(file => not after.is_folder(file)))
  for Placement { from, .. } in carried {
    line = @deciding(from) else panic("a carried file has a line")
    for depth in line.from.size..from.size {
      folder = copy from[..depth]
      if not occupied.has(folder) { folders[folder] = line.to + folder[line.from.size..] }
    }
  }

  folders
}

// Returns the pages that are in a line's destination, and have an old address in its folder.
pub fn Lines.pages_carried_earlier(self, earlier: Redirects) -> List<Address> {
  earlier.filter_map((from, to) => {
    if is_within(to.page, (try @deciding(from)).to) { copy to.page } else { none }
  })
}

// Refuses if a second run would carry a file on again. No two files may share a destination.
pub fn Lines.check_second_run(self, carried: [Placement], page_lines: [PageLine], before: Tree) {
  named = Map.of(page_lines, entry => (entry.from, entry.to))
  var problems = List<Text>()
  for Placement { from, to, .. } in carried {
    // A page that takes the address in another's line would follow that line, to displace the
    // other. If the last one displaced is where this page came from, they only trade places.
    var last = to
    while before.is_page(from) and named.get(last) is some(next) { last = next }
    if last != from and @deciding(last) is some(line) and destination(line, last) != last {
      reason = "in a second run, {outline.line_name(line.line)} would carry {text(last)} on"
      problems.push(moves.cannot_move(from, to, reason))
    }
  }

  refuse_if_any(problems)
}

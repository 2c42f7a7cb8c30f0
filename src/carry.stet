// Works out what the outline's `folder/*` lines carry, and where to.
import ./addresses { Address, folder_of, is_within, name_of, text }
import ./outline { Entry }
import ./problems { refuse_if_any }
import ./redirects
import ./tree { Tree }

pub type Lines { by_folder: Map<Address, Entry> }

pub fn Lines.new(entries: [Entry], before: Tree) -> Lines {
  var by_folder = Map<Address, Entry>(), problems = List<Text>()
  for entry in entries {
    if by_folder.has(entry.from) {
      problems.push("outline line {entry.line}: {text(entry.from)} is listed twice")
    } else if before.is_folder(entry.from) {
      by_folder[entry.from] = entry
    } else if before.entries.has(entry.from) {
      problems.push("outline line {entry.line}: {text(entry.from)} isn't a plain folder")
    } else {
      problems.push("outline line {entry.line}: there's no folder {text(entry.from)}")
    }
  }

  refuse_if_any(problems)
  Lines { by_folder }
}

// The deepest listed folder that holds a file decides for it.
fn Lines.deciding(self, file: Address) -> Entry? {
  for depth in reverse 1..file.size {
    if @by_folder.get(file[..depth]) is some(line) { return line }
  }

  none
}

fn destination(line: Entry, file: Address) -> Address {
  is_there = is_within(line.to, line.from) and is_within(folder_of(file), line.to)
  if is_there { file } else { line.to + file[line.from.size..] }
}

// Returns an entry for each file that a line decides for, even if it stays. `placed` has the files
// that are left out: the pages with lines of their own, and the pictures that are used.
pub fn Lines.files(self, before: Tree, placed: Set<Address>) -> List<Entry> {
  var entries = List<Entry>(), problems = List<Text>()
  for file, kind in before.entries {
    line = @deciding(file) else continue
    if kind is :folder or placed.has(file) { continue }
    to = destination(line, file)
    if to != file and (kind is :opaque or name_of(file) == redirects.file_name) {
      problems.push("outline line {line.line}: {text(file)} can't be carried: move it yourself")
    }

    entries.push(Entry { line: line.line, from: file, to })
  }

  refuse_if_any(problems)
  entries
}

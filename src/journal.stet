// Moves and rewrites many files, so that a crash or a failing disk loses none.
//
// First the new texts are written to a work folder, and the files that change are gathered there.
// Up to that point a failure is undone. Then the journal is renamed, after which the change is
// always finished, by putting each file in its new place. No rename ever replaces a file, so files
// can trade places, and nothing that someone saves meanwhile is overwritten. Last, the work folder
// is renamed, so that whatever is left of it while it's removed shows that the change was made.
import io
import json { Json }
import ./addresses
import ./problems { refusal }
import ./tree { done_folder, work_folder }

const undo_journal = "{work_folder}/undo.json"
const finish_journal = "{work_folder}/finish.json"

pub data FileChange {
  from: Text?,  // none for a new file
  to: Text,
  as_read: List<u8>?,  // what the file has to hold still, if the plan depends on that
  new_text: List<u8>?,
}

// Each folder comes before the one that it's in.
pub data Change { files: List<FileChange>, emptied_folders: List<Text> }

data Step { from: Text?, to: Text, is_rewritten: Bool }
data Journal { steps: List<Step>, emptied_folders: List<Text> }

Journal is Json { is_saved = true }

// The work folder still holds files, which `recover` will put in place.
pub data Unfinished { cause: Text }

pub type Recovery = none_needed | undone | finished

fn old_file(index: Int) -> Text { "{work_folder}/old-{index}" }

fn new_file(index: Int) -> Text { "{work_folder}/new-{index}" }

// Unless this fails with Unfinished, it makes the whole change or none of it.
pub fn apply(folder: io.Folder, change: Change) {
  journal = Journal {
    steps: change.files.map(file => Step {
      from: file.from,
      to: file.to,
      is_rewritten: file.new_text is not none,
    }),
    emptied_folders: change.emptied_folders,
  }

  gather(folder, change, journal) catch e {
    _ = recover(folder)
    fail e
  }

  {
    folder.rename_new(undo_journal, finish_journal)
    finish(folder, journal)
  } catch e {
    fail Unfinished { cause: "{e}" }
  }
}

// Undoes or finishes a change that was interrupted.
pub fn recover(folder: io.Folder) -> Recovery {
  {
    // The last run may have died before its last step was durable, so what we act on is synced.
    folder.sync()
    if folder.exists(done_folder) {
      remove_done_folder(folder)
      return :finished
    }

    if not folder.exists(work_folder) { return :none_needed }
    folder.sync(work_folder)
    if folder.exists(finish_journal) {
      finish(folder, json.decode<Journal>(folder.read(finish_journal)))
      return :finished
    }

    if folder.exists(undo_journal) {
      undo(folder, json.decode<Journal>(folder.read(undo_journal)))
    }

    folder.remove_tree(work_folder)
    Recovery.undone
  } catch e {
    fail Unfinished { cause: "{e}" }
  }
}

fn gather(folder: io.Folder, change: Change, journal: Journal) {
  folder.make_folders(work_folder)
  var staged = List<Text>()
  for index, file in change.files {
    text = file.new_text else continue
    folder.stage(file.from else file.to, text, at: new_file(index), durable: false)
    staged.push(new_file(index))
  }

  folder.sync_all(staged)
  folder.save(undo_journal, json.encode(journal))
  for index, file in change.files {
    from = file.from else continue
    folder.rename_new(from, old_file(index), durable: false)
    if file.as_read is some(text) and folder.read(old_file(index)) != text {
      fail refusal("{from} was edited during the move, so nothing was changed")
    }
  }

  sync_folders_above(folder, journal.steps.filter_map(step => step.from))
}

fn undo(folder: io.Folder, journal: Journal) {
  var renames = List<(Text, Text)>()
  for index, step in journal.steps {
    if step.from is some(from) { renames.push((old_file(index), from)) }
  }

  put_all(folder, renames)
}

fn finish(folder: io.Folder, journal: Journal) {
  // These go first, as on a Mac a new folder guide/ would otherwise turn out to be the old Guide/.
  for path in journal.emptied_folders { _ = folder.remove_folder_if_empty(path, durable: false) }
  sync_folders_above(folder, journal.emptied_folders)

  var renames = List<(Text, Text)>()
  for index, step in journal.steps {
    renames.push((if step.is_rewritten { new_file(index) } else { old_file(index) }, step.to))
  }

  put_all(folder, renames)
  folder.rename_new(work_folder, done_folder)
  remove_done_folder(folder)
}

fn remove_done_folder(folder: io.Folder) {
  folder.remove_tree(done_folder, durable: false)

  // The change is durable already. To call it unfinished now would have it made a second time.
  folder.sync() catch _ {}
}

// Moves files out of the work folder, apart from those that an earlier run did.
fn put_all(folder: io.Folder, renames: [(Text, Text)]) {
  paths = renames.map(((_, path)) => copy path)
  for path in paths {
    if path.cut_last('/') is (parent, some(_)) { folder.make_folders(parent, durable: false) }
  }

  // Otherwise a power cut could drop a new folder, along with a file that was moved into it.
  sync_folders_above(folder, paths)
  for (held, path) in renames {
    if folder.exists(held) { put(folder, held, path) }
  }

  sync_folders_above(folder, paths)
}

fn put(folder: io.Folder, held: Str, path: Str) {
  folder.rename_new(held, path, durable: false) catch e {
    // The same file may be there already, as after a restore from version control.
    if e.reason is not :exists or folder.read(path) != folder.read(held) { fail e }
    folder.sync(path)
  }
}

fn sync_folders_above(folder: io.Folder, paths: [Text]) {
  var above = Set.of(["{work_folder}"])
  for path in paths {
    address = addresses.parse(path)
    for depth in 0..address.size { above.add(addresses.text(address[..depth])) }
  }

  var existing = List<Text>()
  for path in above {
    if folder.stat(path) is not none { existing.push(path) }
  }

  folder.sync_all(existing)
}

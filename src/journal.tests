import system { FakeDisk }
import ./problems { Refusal }

const before = "docs/a.md=A docs/b.md=B docs/old/p.png=P"
const after = "docs/a.md=B docs/b.md=new A docs/list=L docs/new/deep/p.png=P"

fn example_disk() -> FakeDisk {
  var disk = FakeDisk.new()
  for (path, text) in [("a.md", "A"), ("b.md", "B"), ("old/p.png", "P")] {
    disk.files["docs/{path}"] = copy text.bytes
  }

  disk
}

with Fs, Disk, FileInfo, FileControl = example_disk()

fn apply_example() {
  files = [
    FileChange { from: "a.md", to: "b.md", as_read: copy "A".bytes, new_text: copy "new A".bytes },
    FileChange { from: "b.md", to: "a.md", as_read: copy "B".bytes, new_text: none },
    FileChange { from: "old/p.png", to: "new/deep/p.png", as_read: none, new_text: none },
    FileChange { from: none, to: "list", as_read: none, new_text: copy "L".bytes },
  ]
  apply(io.Folder.open_to_edit("docs"), Change { files, emptied_folders: ["old"] })
}

fn recover_example() -> Recovery { recover(io.Folder.open_to_edit("docs")) }

fn state() -> Text {
  Fs.files.map((path, text) => "{path}={text.utf8_lossy()}").sorted().join(" ")
}

// The outline is applied afresh unless the change is said to be finished, so that has to be true.
// Without a trace on the disk, nothing can be said.
fn recover_and_check() -> Recovery {
  recovery = recover_example()
  expect match recovery {
    :undone => state() == before
    :finished => state() == after
    :none_needed => state() == before or state() == after
  }

  recovery
}

const most_changes = 60

test "files trade places, and emptied folders go" {
  apply_example()
  expect state() == after and not io.exists("docs/old")
  expect Fs.changes_tried < most_changes  // So the tests below reach every step.
  expect recover_example() == :none_needed
}

test "a page that was edited since it was read stops the change" {
  Fs.files["docs/b.md"] = copy "edited".bytes
  expect apply_example() fails Refusal { .. }
  expect state() == before.replace("=B", "=edited")
}

test "a file that appears at a new address isn't overwritten" {
  Fs.files["docs/list"] = copy "mine".bytes
  expect apply_example() fails Unfinished { .. }
  expect recover_example() fails Unfinished { .. }
  expect io.read_text("docs/list") == "mine"
  io.remove("docs/list")
  expect recover_example() == :finished and state() == after
}

test "if any step fails, the change is undone at once or said to be unfinished" {
  Fs.failing_changes = [each(0..most_changes)]
  apply_example() catch e {
    if e is Unfinished(_) {
      expect recover_and_check() != :none_needed or state() == before
    } else {
      expect state() == before
    }

    return
  }

  expect state() == after
}

test "after a power cut at any step, recovery gives the old files or the new" {
  Disk.power_loss_after = each(0..most_changes)
  var is_done = true
  apply_example() catch _ { is_done = false }
  Disk.restart(each(0..10))
  _ = recover_and_check()
  expect state() == after or not is_done
}

test "the power may fail again during recovery" (first: u8, second: u8, loss: u8, next_loss: u8) {
  Disk.power_loss_after = Int(first) % most_changes
  apply_example() catch _ {}
  Disk.restart(Int(loss))
  Disk.power_loss_after = Int(second) % 35
  _ = recover_example() catch _ { Recovery.none_needed }
  Disk.restart(Int(next_loss))
  _ = recover_and_check()
}

// docmove DOCS OUTLINE [--apply]
import cli
import io
import system
import ./addresses { Address, Route }
import ./docs
import ./journal { Unfinished }
import ./plan
import ./preview
import ./problems { Refusal, refusal }
import ./tree

// Rearranges the Markdown pages in the folder DOCS to follow OUTLINE, moves their pictures, and
// repairs their links. Without --apply, it only shows what it would do.
data Options {
  folder: cli.File,
  outline: cli.File,
  apply: Bool,  // make the changes, and update DOCS/redirects.txt
}

Options is cli.Cli { folder as "DOCS", outline as "OUTLINE" }

fn run(options: Options) {
  // Without --apply, nothing is written, moved or removed.
  claim never uses files except [files.read, io.Folder.lock, apply_outline]
  claim if not options.apply { apply_outline never called }

  path = options.folder.path()
  home = Route.of_names(addresses.parse(io.real_path(path))).names
  if options.apply {
    apply_outline(path, home, options.outline.path())
  } else {
    show_preview(path, home, options.outline.path())
  }
}

fn show_preview(path: Path, home: Address, outline: Path) {
  folder = io.Folder.open_to_read(path)
  _lock = folder.lock(shared: true)
  if folder.exists(tree.work_folder) or folder.exists(tree.done_folder) {
    fail refusal("an earlier move was interrupted: run with --apply to complete it")
  }

  before = docs.read(folder, home)
  planned = plan.make(before, io.read_text(outline))
  io.write_stdout(preview.text(before, planned))
  if not planned.is_empty() {
    Console.print("Nothing was changed. To do this, add --apply.")
  }
}

fn apply_outline(path: Path, home: Address, outline: Path) {
  folder = io.Folder.open_to_edit(path)
  _lock = folder.lock()
  match journal.recover(folder) {
    :none_needed | :undone => {}
    :finished => return Console.print("Finished an interrupted move, and did nothing else.")
  }

  before = docs.read(folder, home)
  planned = plan.make(before, io.read_text(outline))
  io.write_stdout(preview.text(before, planned))
  if planned.is_empty() { return }
  journal.apply(folder, planned.change(before))
  Console.print("Done.")
}

fn report(exit_code: u8, messages: [Text]) -> u8 {
  for message in messages {
    _ = io.report(exit_code, "docmove: {system.unquoted_line(message)}")
  }

  exit_code
}

fn main() -> u8 {
  options = cli.read<Options>("docmove") catch e { return cli.report(e) }
  run(options) catch e {
    return match e {
      Refusal(refused) => report(1, refused.problems)
      io.Error(error) => report(2, ["{error}"])
      Unfinished(unfinished) => report(3, [
        unfinished.cause,
        "the move is unfinished, and its files are kept in {tree.work_folder}",
        "deal with that error, and run with --apply again",
      ])
    }
  }

  0
}

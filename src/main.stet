// docmove DOCS OUTLINE
import cli
import io
import system
import ./addresses { Address, Route }
import ./docs
import ./plan
import ./preview
import ./problems { Refusal }

// Rearranges the Markdown pages in the folder DOCS to follow OUTLINE.
data Options { folder: cli.File, outline: cli.File }

Options is cli.Cli { folder as "DOCS", outline as "OUTLINE" }

fn show_preview(folder: io.Folder, home: Address, outline: Str) {
  before = docs.read(folder, home)
  io.write_stdout(preview.text(before, plan.make(before, outline)))
}

fn run(options: Options) {
  outline = io.read_text(options.outline.path())
  path = options.folder.path()
  home = Route.of_names(addresses.parse(io.real_path(path))).names
  show_preview(io.Folder.open_to_read(path), home, outline)
}

fn report(exit_code: u8, messages: [Text]) -> u8 {
  for message in messages {
    _ = io.report(exit_code, "docmove: {system.unquoted_line(message)}")
  }

  exit_code
}

fn main() -> u8 {
  options = cli.read<Options>("docmove") catch e { return cli.report(e) }
  run(options) catch e {
    return match e {
      Refusal(refusal) => report(1, refusal.problems)
      io.Error(error) => report(2, ["{error}"])
    }
  }

  0
}

// Builds documentation in memory and looks into plans, for the tests of other modules.
import io
import system { FakeDisk }
import ./addresses { Address }
import ./docs { Docs }
import ./plan { Plan }
import ./site { Site }
import ./targets { Target }
import ./tree { Tree }

const home: Address = ["repo", "docs"]

pub fn tree_of(paths: [Str]) -> Tree {
  var built = Tree { home }
  for path in paths { built.add(addresses.parse(path), tree.kind_of_file(path)) }
  built
}

// These are read as the program reads them, from a simulated disk.
pub fn docs_of(files: [(Str, Str)]) -> Docs {
  var disk = FakeDisk.new()
  for (path, contents) in files { disk.files["docs/{path}"] = copy contents.bytes }
  with Fs, Disk, FileInfo, FileControl = edit disk {
    docs.read(io.Folder.open_to_read("docs"), home)
  }
}

// Returns none if the plan doesn't rewrite the file at this old path.
pub fn new_text(planned: Plan, path: Str) -> Text? {
  planned.rewrites.get(addresses.parse(path))?.utf8_lossy()
}

pub fn example_site() -> Site {
  var files = tree_of([
    "README.md", "guide/index.md", "guide/a.md", "api/b.md", "api/c.md", "api/C.md",
    "api/c/index.md",
  ])
  files.add(["node_modules"], :opaque)
  Site(files)
}

pub fn target(written: Str) -> Target {
  targets.read(written, :markdown) else panic("it has a path")
}

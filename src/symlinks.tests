import file_details
import io
import system { FakeDisk }
import ./docs
import ./helpers { docs_of, new_text }
import ./journal
import ./plan
import ./problems { Refusal }

fn plan_with_symlink_to(path: Str) -> plan.Plan {
  var before = docs_of([("v2/a.md", ""), ("b.md", "")])
  before.tree.add(["x", "latest"], :opaque)
  before.symlinks[["x", "latest"]] = path
  plan.make(before, "v2/a.md\nb.md")
}

test "a file can't move away from a symbolic link to it, or to a folder above it" {
  path = each("../v2/a.md", "../v2/", "/repo/docs/v2", "../../docs/v2", "../..")
  expect plan_with_symlink_to(path) fails Refusal {
    problems: ["v2/a.md can't move, as the symbolic link x/latest leads to it"],
  }
}

test "after a symbolic link, .. starts from where that leads" {
  var before = docs_of([("v2/a.md", ""), ("v2/x/b.txt", "")])
  for (name, path) in [("current", "v2/x"), ("latest.md", "current/../a.md")] {
    before.tree.add([name], :opaque)
    before.symlinks[[name]] = path
  }

  expect plan.make(before, "v2/a.md") fails Refusal {
    problems: ["v2/a.md can't move, as the symbolic link latest.md leads to it"],
  }
}

test "other symbolic links are only noted" {
  expect plan_with_symlink_to(each("../b.md", "../../v2", "/v2/a.md")).notes
    == ["x/latest is a symbolic link, so any page behind it isn't read"]
}

test "a short link reaches a page that's a symbolic link" {
  var before = docs_of([("a.md", "[c](changes) [s](s/)"), ("s/README.md", "")])
  before.tree.add(["changes.md"], :opaque)
  before.tree.add(["s", "index.md"], :opaque)
  planned = plan.make(before, "x/\n  a.md\n  s/README.md")
  expect new_text(planned, "a.md") == "[c](../changes) [s](../s/)"
}

// Most of these lead somewhere from the top, or from v/.
const routes: List<Text> = [".", "..", "v", "v/w", "../v", "w", "one", "one/..", "../one", "v/two"]

type Pick = Int where 0 <= it < 10

fn text_at(path: Str) -> Text? {
  io.read_text(system.any_path("docs/{path}")) catch _ { return none }
}

test "every symbolic link reads the same afterward, or the move is refused" (picks: [Pick; 3])
    with Fs, Disk, FileInfo, FileControl = FakeDisk.new() {
  for page in ["a.md", "v/a.md", "v/w/a.md", "x/a.md"] { Fs.files["docs/{page}"] = copy page.bytes }
  paths = [routes[picks[0]], routes[picks[1]], "{routes[picks[2]]}/a.md"]
  for index, name in ["one", "v/two", "last.md"] {
    file_details.make_symlink(system.any_path(paths[index]), system.any_path("docs/{name}"))
  }

  ways_in = ["one/a.md", "v/two/a.md", "last.md"]
  texts = ways_in.map(path => text_at(path))
  folder = io.Folder.open_to_edit("docs")
  before = docs.read(folder, ["here", "docs"])
  planned = plan.make(before, "y/\n  {each("a.md", "v/a.md", "v/w/a.md")}") catch Refusal(_) {
    return
  }

  journal.apply(folder, planned.change(before))
  for index, path in ways_in { expect texts[index] is none or text_at(path) == texts[index] }
}

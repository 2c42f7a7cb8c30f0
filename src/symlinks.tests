import ./helpers { docs_of }
import ./plan
import ./problems { Refusal }

fn plan_with_symlink_to(path: Str) -> plan.Plan {
  var before = docs_of([("v2/a.md", ""), ("b.md", "")])
  before.tree.add(["x", "latest"], :opaque)
  before.symlinks[["x", "latest"]] = path
  plan.make(before, "v2/a.md\nb.md")
}

test "a file can't move away from a symbolic link to it, or to a folder above it" {
  path = each("../v2/a.md", "../v2/", "/repo/docs/v2", "../../docs/v2", "../..")
  expect plan_with_symlink_to(path) fails Refusal {
    problems: ["v2/a.md can't move, as the symbolic link x/latest leads to it"],
  }
}

test "after a symbolic link, .. starts from where that leads" {
  var before = docs_of([("v2/a.md", ""), ("v2/x/b.txt", "")])
  for (name, path) in [("current", "v2/x"), ("latest.md", "current/../a.md")] {
    before.tree.add([name], :opaque)
    before.symlinks[[name]] = path
  }

  expect plan.make(before, "v2/a.md") fails Refusal {
    problems: ["v2/a.md can't move, as the symbolic link latest.md leads to it"],
  }
}

test "other symbolic links are only noted" {
  expect plan_with_symlink_to(each("../b.md", "../../v2", "/v2/a.md")).notes
    == ["x/latest is a symbolic link, so any page behind it isn't read"]
}

test "a short link reaches a page that's a symbolic link" {
  var before = docs_of([("a.md", "[c](changes) [s](s/)"), ("s/README.md", "")])
  before.tree.add(["changes.md"], :opaque)
  before.tree.add(["s", "index.md"], :opaque)
  planned = plan.make(before, "x/\n  a.md\n  s/README.md")
  expect planned.rewrites.get(["a.md"])?.utf8_lossy() == "[c](../changes) [s](../s/)"
}

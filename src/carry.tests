import ./helpers { docs_of, new_text }
import ./docs { Docs }
import ./inner_lists
import ./plan
import ./problems { Refusal }

// Returns the moves, or else the reasons for refusing them.
fn outcome_for(before: Docs, outline_text: Str) -> List<Text> {
  planned = plan.make(before, outline_text) catch Refusal(e) { return e.problems }
  planned.moves.map((from, to) => "{text(from)} {text(to)}")
}

fn outcome(paths: [Str], outline_text: Str) -> List<Text> {
  outcome_for(docs_of(paths.map(path => (path, ""))), outline_text)
}

test "a line carries files of every kind, and keeps their subfolders" {
  paths = ["a/.pages", "a/b/p.png", "a/x.md", "ab/x.md", "c/run.sh", "g/y.md"]
  expect outcome(paths, "g/\n  a/*\n  c/*")
    == ["a/.pages g/.pages", "a/b/p.png g/b/p.png", "a/x.md g/x.md", "c/run.sh g/run.sh"]
  expect outcome(paths, "a/b/*") == ["a/b/p.png p.png"]
}

test "a page's own line wins, and then the deepest folder's, in any order" {
  lines = ["g/\n  a/*", "h/\n  a/b/*", "a/b/x.md"]
  outline_text = each(lines.join("\n"), lines.reversed().join("\n"))
  expect outcome(["a/b/x.md", "a/b/y.md", "a/z.md"], outline_text).sorted()
    == ["a/b/x.md x.md", "a/b/y.md h/y.md", "a/z.md g/z.md"]
}

test "what's already in a destination inside the folder stays" {
  paths = ["api/a.md", "api/v1/b.md", "api/v1/redirects.txt"]
  expect outcome(paths, "api/v1/\n  api/*") == ["api/a.md api/v1/a.md"]
  expect outcome(paths, "api/\n  api/*").is_empty()
}

test "only pages get redirects, in the outline's order" {
  before = docs_of([("a/x.md", ""), ("b/m.pdf", ""), ("b/y.md", ""), ("b/z.md", ""), ("c.md", "")])
  expect new_text(plan.make(before, "g/\n  b/*\n  c.md\n  a/*"), "redirects.txt")
    == "/b/y.md /g/y.md\n/b/z.md /g/z.md\n/c.md /g/c.md\n/a/x.md /g/x.md\n"
}

test "each folder has to exist, and be listed once" {
  expect outcome(["a/x.md"], "a/*\nb/*\na/x.md/*\n../docs/*\ng/\n  ./a/*") == [
    "outline line 2: there's no folder b",
    "outline line 3: a/x.md isn't a plain folder",
    "outline line 4: there's no folder ../docs",
    "outline line 6: a is listed twice",
  ]
}

test "a carried file never lands on something else" {
  expect outcome(["a/m.pdf", "b/m.pdf"], "a/*\nb/*")
    == ["b/m.pdf can't move to m.pdf: a/m.pdf would be there too"]
  expect outcome(["a/a"], "a/*") == ["a/a can't move to a: that's a folder"]
  expect outcome(["a/v1"], "a/v1/\n  a/*")
    == ["a/v1 can't move to a/v1/v1: a/v1 isn't a plain folder"]
}

test "a clash with a folder's case or with the list names the file by its present path" {
  expect outcome(["a/B/m.pdf", "c/b/x.md", "g/b/y.md"], "g/\n  c/*\n  a/*")
    == ["a/B/m.pdf can't move to g/B/m.pdf: the folders g/B and g/b would differ only by case"]
  expect outcome(["a/Redirects.txt"], "a/*") == [
    "a/Redirects.txt can't move to Redirects.txt: Redirects.txt is in the way of the list of redirects",
  ]
  expect outcome(["a/m.pdf"], "A/\n  a/*") == ["a/m.pdf A/m.pdf"]
}

test "a symbolic link or a list of redirects is never carried, but may stay" {
  var before = docs_of([("a/b/redirects.txt", "")])
  before.tree.add(["a", "latest"], :opaque)
  expect outcome_for(before, "a/\n  a/*").is_empty()
  expect outcome_for(before, "g/\n  a/*") == [
    "outline line 2: a/b/redirects.txt can't be carried: move it yourself",
    "outline line 2: a/latest can't be carried: move it yourself",
  ]
}

test "a file isn't carried away from a symbolic link or an inner list" {
  var before = docs_of([("v/a/m.pdf", "")])
  before.symlinks[["latest"]] = each("v/a/m.pdf", "v")
  expect outcome_for(before, "v/a/*")
    == ["v/a/m.pdf can't move, as the symbolic link latest leads to it"]
  before.inner_lists[["v"]] = inner_lists.destinations_in("/old /a/m.pdf", ["v"])
  expect outcome_for(before, "v/a/*")
    == ["v/a/m.pdf can't move, as a redirect in v/redirects.txt leads to it"]
}

test "a file doesn't take an inner list's redirect from a page" {
  name = each("x", "x.html")
  var before = docs_of([("a/{name}", ""), ("v/x.md", "")])
  before.inner_lists[["v"]] = inner_lists.destinations_in("/old /x.md\n/older /gone/{name}", ["v"])
  expect outcome_for(before, "v/\n  a/*") == ["a/{name} v/{name}"]
  expect outcome_for(before, "v/gone/\n  a/*") == ["a/{name} v/gone/{name}"]
  before.inner_lists[["v"]] = inner_lists.destinations_in("/old /{name}", ["v"])
  expect outcome_for(before, "v/\n  a/*") == [
    "a/{name} can't move to v/{name}: a redirect in v/redirects.txt leads to v/x.md by that name",
  ]
}

test "a folder that's gone may be listed just if an old address is inside it" {
  before = docs_of([("g/x.md", ""), ("redirects.txt", "/a/b/x.md /g/x.md\n/c/ /g/x.md")])
  expect outcome_for(before, "a/*\na/b/*").is_empty()
  expect outcome_for(before, "c/*") == ["outline line 1: there's no folder c"]
}

test "a line still covers the pages that it carried, and no others" {
  list = "/a/x.md /g/x.md\n/a/z.md /z.md"
  before = docs_of([("g/x.md", ""), ("g/y.md", ""), ("z.md", ""), ("redirects.txt", list)])
  expect plan.make(before, "g/\n  a/*").notes
    == ["g/y.md isn't in the outline, and stays", "z.md isn't in the outline, and stays"]
}

test "a line may not carry a file into its own way, or into a listed folder that's gone" {
  expect outcome(["a/a/m.pdf"], "a/*")
    == ["a/a/m.pdf can't move to a/m.pdf: in a second run, outline line 1 would carry a/m.pdf on"]
  before = docs_of([("g/x.md", ""), ("redirects.txt", "/a/x.md /g/x.md")])
  expect outcome_for(before, "g/\n  a/*\na/\n  g/*")
    == ["g/x.md can't move to a/x.md: in a second run, outline line 2 would carry a/x.md on"]
}

test "a carried page may take a listed page's address, unless a second run would pass them on" {
  paths = ["a/x.md", "b/x.md", "c/m.pdf"]
  expect outcome(paths, "b/\n  a/*\na/\n  b/x.md") == ["a/x.md b/x.md", "b/x.md a/x.md"]
  expect outcome(paths, "b/\n  a/*\nc/\n  b/x.md") == ["a/x.md b/x.md", "b/x.md c/x.md"]
  expect outcome(paths, "b/\n  a/*\nc/\n  b/x.md\nc/*")
    == ["a/x.md can't move to b/x.md: in a second run, outline line 5 would carry c/x.md on"]
}

// Returns the new text of a page at the top, which stays.
fn relinked(page: Str, files: [(Str, Str)], outline_text: Str) -> Text {
  planned = plan.make(docs_of([("z.md", page)] + files), outline_text)
  new_text(planned, "z.md") else page
}

test "a link follows a carried folder in its own style, if that reaches it" {
  page = "[](a) [](./a/b/#x) [](/a/) [](/docs/a/)"
  files = [("a/b/m.pdf", ""), ("g.md", ""), ("h/index.md", "")]
  expect relinked(page, files, "h/\n  a/*") == "[](h) [](./h/b/#x) [](/h/) [](/docs/h/)"
  expect relinked(page, files, "g/\n  a/*") == "[](g/) [](./g/b/#x) [](g/) [](g/)"
  expect relinked(page, files, "a/*") == "[](./) [](./b/#x) [](/) [](/docs/)"
}

test "a link keeps a folder that its own line carries nothing out of, or that has a file left" {
  files = [("a/b/m.pdf", ""), ("a/c/p.png", ""), ("a/x.md", "![](c/p.png)")]
  page = "[](a/) [](a/b/) [](a/c/)"
  expect relinked(page, files, "g/\n  a/*") == "[](g/) [](g/b/) [](a/c/)"
  expect relinked(page, files, "g/\n  a/*\n  a/x.md\nh/\n  a/b/*") == "[](a/) [](h/) [](a/c/)"
  expect relinked(page, files, "g/\n  a/*\na/\n  a/x.md") == "[](a/) [](g/b/) [](a/c/)"
}

test "an empty folder stays, and doesn't hold a link back" {
  var before = docs_of([("a/m.pdf", ""), ("z.md", "[](a/) [](a/b/)")])
  before.tree.add(["a", "b"], :folder)
  planned = plan.make(before, "g/\n  a/*\nz.md")
  expect new_text(planned, "z.md") == "[](g/) [](a/b/)"
  expect planned.emptied_folders.is_empty() and planned.notes.is_empty()
}

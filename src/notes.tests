import ./helpers { docs_of }
import ./plan
import ./preview

fn preview_of(files: [(Str, Str)], outline: Str) -> Text {
  before = docs_of(files)
  preview.text(before, plan.make(before, outline))
}

test "broken links are noted with their lines" {
  before = docs_of([("a.md", "[d](d.md)\n[c](c.md)\n[e](e.md#x)"), ("c.md", "")])
  expect plan.make(before, "a.md\nc.md").notes == [
    "a.md:1: d.md reaches no file, and is left as it is",
    "a.md:3: e.md#x reaches no file, and is left as it is",
  ]
}

test "a relative link that ends with / means a folder that has no index page" {
  files: List<(Str, Str)> = [
    ("a.md", "[scripts](examples/)\n[page](examples)\n[site](/examples/)\n"),
    ("examples/run.sh", "true\n"),
    ("examples.md", "[scripts](examples/)\n"),
  ]
  expect preview_of(files, "a.md\nguide/\n  examples.md\n") == """
    edit a.md
        2 - [page](examples)
        2 + [page](guide/examples)
        3 - [site](/examples/)
        3 + [site](/guide/examples/)
    move examples.md -> guide/examples.md
        1 - [scripts](examples/)
        1 + [scripts](../examples/)
    edit redirects.txt
          + /examples.md /guide/examples.md
    note: a.md:1: examples/ is taken to mean the folder, not examples.md
    note: examples.md:1: examples/ is taken to mean the folder, not examples.md
    1 file to move, 3 to edit.

    """
  expect not preview_of(files, "examples.md\nguide/\n  a.md\n").contains("note:")
}

test "a link that may be to a published address is noted if either file moves" {
  files: List<(Str, Str)> = [
    ("a.md", "[b](../b/)\n[licence](../LICENSE)\n"),
    ("b.md", "# B\n"),
    ("g/c.md", "[d](../d/)\n![p](../p.png)\n"),
    ("g/d.md", "![p](../p.png)\n"),
    ("g/p.png", "picture\n"),
    ("index.md", "[b](../b/)\n"),
  ]
  expect preview_of(files, "a.md\nindex.md\ng/\n  g/c.md\nk/\n  b.md\n  g/d.md\n") == """
    move b.md -> k/b.md
    move g/d.md -> k/d.md
    edit redirects.txt
          + /b.md /k/b.md
          + /g/d.md /k/d.md
    note: a.md:1: ../b/ may mean b.md on a published site, so check it
    note: g/c.md:1: ../d/ may mean g/d.md on a published site, so check it
    note: g/c.md:2: ../p.png reaches no file, and is left as it is
    note: g/d.md:1: ../p.png may mean g/p.png on a published site, so check it
    2 files to move, 1 to edit.

    """
}

test "a published address is a page's even if there's a folder of its name" {
  before = docs_of([("a.md", "[b](../b/#x)"), ("b/p.png", ""), ("b.md", "")])
  expect plan.make(before, "a.md\nb.md -> c.md").notes
    == ["a.md:1: ../b/#x may mean b.md on a published site, so check it"]
}

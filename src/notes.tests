import ./helpers { docs_of }
import ./plan
import ./preview

fn preview_of(files: [(Str, Str)], outline: Str) -> Text {
  before = docs_of(files)
  preview.text(before, plan.make(before, outline))
}

test "broken links are noted with their lines" {
  before = docs_of([("a.md", "[d](d.md)\n[c](c.md)\n[e](e.md#x)"), ("c.md", "")])
  expect plan.make(before, "a.md\nc.md").notes == [
    "a.md:1: d.md reaches no file, and is left as it is",
    "a.md:3: e.md#x reaches no file, and is left as it is",
  ]
}

test "a relative link that ends with / means a folder that has no index page" {
  files: List<(Str, Str)> = [
    ("a.md", "[scripts](examples/)\n[page](examples)\n[site](/examples/)\n"),
    ("examples/run.sh", "true\n"),
    ("examples.md", "[scripts](examples/)\n"),
  ]
  expect preview_of(files, "a.md\nguide/\n  examples.md\n") == """
    edit a.md
        2 - [page](examples)
        2 + [page](guide/examples)
        3 - [site](/examples/)
        3 + [site](/guide/examples/)
    move examples.md -> guide/examples.md
        1 - [scripts](examples/)
        1 + [scripts](../examples/)
    edit redirects.txt
          + /examples.md /guide/examples.md
    note: a.md:1: examples/ is taken to mean the folder, not examples.md
    note: examples.md:1: examples/ is taken to mean the folder, not examples.md
    1 file to move, 3 to edit.

    """
  expect not preview_of(files, "examples.md\nguide/\n  a.md\n").contains("note:")
}

test "a link that may be to a published address is noted if either file moves" {
  files: List<(Str, Str)> = [
    ("a.md", "[b](../b/)\n[licence](../LICENSE)\n"),
    ("b.md", "# B\n"),
    ("g/c.md", "[d](../d/)\n![p](../p.png)\n"),
    ("g/d.md", "![p](../p.png)\n"),
    ("g/p.png", "picture\n"),
    ("index.md", "[b](../b/)\n"),
  ]
  expect preview_of(files, "a.md\nindex.md\ng/\n  g/c.md\nk/\n  b.md\n  g/d.md\n") == """
    move b.md -> k/b.md
    move g/d.md -> k/d.md
    edit redirects.txt
          + /b.md /k/b.md
          + /g/d.md /k/d.md
    note: a.md:1: ../b/ may mean b.md on a published site, so check it
    note: g/c.md:1: ../d/ may mean g/d.md on a published site, so check it
    note: g/c.md:2: ../p.png reaches no file, and is left as it is
    note: g/d.md:1: ../p.png may mean g/p.png on a published site, so check it
    2 files to move, 1 to edit.

    """
}

test "a published address is a page's even if there's a folder of its name" {
  before = docs_of([("a.md", "[b](../b/#x)"), ("b/p.png", ""), ("b.md", "")])
  expect plan.make(before, "a.md\nb.md -> c.md").notes
    == ["a.md:1: ../b/#x may mean b.md on a published site, so check it"]
}

test "a broken link that will reach a file is left, with a note that names the file" {
  files: List<(Str, Str)> = [
    ("g/a.md", "[x](b.md)\n[y](gone.md)\n[z](c.md)\n![p](img/p.png)\n"),
    ("k/b.md", "[w](a.md)\n"),
    ("k/c.md", "# C\n"),
    ("k/img/p.png", "picture\n"),
  ]
  expect preview_of(files, "k/\n  g/a.md\n  k/b.md\nm/\n  k/c.md\n") == """
    move g/a.md -> k/a.md
    move k/c.md -> m/c.md
    remove g/
    edit redirects.txt
          + /g/a.md /k/a.md
          + /k/c.md /m/c.md
    note: g/a.md:1: b.md reaches no file, but will reach k/b.md
    note: g/a.md:2: gone.md reaches no file, and is left as it is
    note: g/a.md:3: c.md reaches no file, but will reach m/c.md
    note: g/a.md:4: img/p.png reaches no file, but will reach k/img/p.png
    note: k/b.md:1: a.md reaches no file, but will reach k/a.md
    2 files to move, 1 to edit.

    """
}

test "that file may be a new list of redirects, or a symbolic link or behind one" {
  var before = docs_of([("g/a.md", "[r](redirects.txt) [c](changes) [s](shared/b.md)")])
  before.tree.add(["changes.md"], :opaque)
  before.tree.add(["shared"], :opaque)
  expect plan.make(before, "g/a.md").notes == [
    "g/a.md:1: redirects.txt reaches no file, but will reach redirects.txt",
    "g/a.md:1: changes reaches no file, but will reach changes.md",
    "g/a.md:1: shared/b.md reaches no file, but will reach shared/b.md",
  ]
}

test "a link gets both notes if it may be to a published address and will reach a file" {
  before = docs_of([("g/a.md", "[b](../b/)"), ("g/b.md", "")])
  expect plan.make(before, "g/\n  g/a.md\ng/b.md").notes == [
    "g/a.md:1: ../b/ may mean g/b.md on a published site, so check it",
    "g/a.md:1: ../b/ reaches no file, but will reach b.md",
  ]
}

test "a redirect that may hide a moved page is kept, with a note" {
  files: List<(Str, Str)> = [
    ("b.md", "# B\n"),
    ("c.md", "# C\n"),
    ("d.md", "# D\n"),
    ("redirects.txt", "/start /b.md\n/begin /b.md\n/guide/ /b.md\n"),
  ]
  expect preview_of(files, "b.md\nc.md -> start.md\nguide/\n  d.md -> index.md\n") == """
    move c.md -> start.md
    move d.md -> guide/index.md
    edit redirects.txt
          + /c.md /start.md
          + /d.md /guide/index.md
    note: redirects.txt:1: /start may hide start.md
    note: redirects.txt:3: /guide/ may hide guide/index.md
    2 files to move, 1 to edit.

    """
}

test "a folder with no line under it is noted last, without its indent or comment" {
  outline = """
    setup/ -> start/
    start/
      setup/  # all of it
        # to come
    guide/

    # the first page
      a.md
    api/v2/
    """
  expect plan.make(docs_of([("a.md", ""), ("setup/b.md", "")]), outline).notes == [
    "setup/b.md isn't in the outline, and stays",
    "outline line 1: nothing is listed under setup/ -> start/",
    "outline line 3: nothing is listed under setup/",
    "outline line 9: nothing is listed under api/v2/",
  ]
}

import io
import system { FakeDisk }
import ./docs
import ./helpers { docs_of }
import ./plan

fn notes(page: Str, settings: Str = "") -> List<Text> {
  before =
    docs_of([("old/a.md", page), ("old/p.png", ""), ("old/part.c", ""), ("site.yml", settings)])
  plan.make(before, "new/\n  old/a.md").notes
}

test "a stale path outside a link is noted" {
  expect notes("---\nimage: ./p.png\n---\n[a](./part.c) `cat old/a.md`.", "nav:\n- /old/a.md") == [
    "old/a.md:2: ./p.png will be out of date, but isn't a link",
    "old/a.md:4: old/a.md will be out of date, but isn't a link",
    "site.yml:2: /old/a.md will be out of date, but isn't a link",
  ]
}

test "a path that stays good, a bare word and the outline itself aren't" {
  expect notes("![](p.png) ./p.png part.c ../site.yml x.md", "new/\n  old/a.md").is_empty()
}

test "a stale path in a template is noted" {
  expect notes(`![](p.png) <img src="{{ site.baseurl }}/old/p.png"> [a]({{base}}/old/a.html)`) == [
    "old/a.md:1: /old/p.png will be out of date, but isn't a link",
    "old/a.md:1: /old/a.html will be out of date, but isn't a link",
  ]
}

test "so is a picture that its page leaves behind, and a link in a drawing that moves" {
  expect notes("---\ncover: p.png\n---")
    == ["old/a.md:2: p.png will be out of date, but isn't a link"]
  before = docs_of([("a.md", "![](i/d.svg)"), ("i/d.svg", `<a href="b.md">`), ("i/b.md", "")])
  expect plan.make(before, "a.md\ni/\n  i/b.md").notes
    == ["i/d.svg:1: b.md will be out of date, but isn't a link"]
}

test "a page that isn't UTF-8 is noted, as Shift JIS can hide a link" {
  var before = docs_of([("a.md", ""), ("b.md", "")])
  before.pages[["a.md"]] = concat(["[", [0x95, 0x5c], "](b.md)"])
  expect plan.make(before, "x/\n  a.md\nb.md").notes
    == ["a.md isn't UTF-8, so a link in it may be missed"]
}

// Each has a file in x/ that names another at the @, in a way that can't be repaired.
const hiding_places: List<(Text, Text)> = [
  ("b.md", "---\nsee: @\n---"),
  ("b.md", "`@`"),
  ("b.md", "See @."),
  ("b.md", `[a]({{base}}@#top)`),
  ("b.md", `[a]({{ base }}@)`),
  ("b.md", `<a href="{%link @%}">`),
  ("b.html", `<a href="@">`),
  ("b.css", "url(@)"),
  ("b.svg", `<image href="@"/>`),
]

test "however a file is named with its extension, there's a note just if it moves"
    with Fs, Disk, FileInfo, FileControl = FakeDisk.new() {
  (name, text) = hiding_places[each(0..hiding_places.size)]
  path = each("../", "/", "/docs/", "../../docs/", "")
    + each("old/a%20b.md", "old/a%20b.html", "old/p.png")
  Fs.files["docs/x/{name}"] = text.replace("@", path).into_bytes()
  Fs.files["docs/old/a b.md"] = copy "![](p.png)".bytes
  Fs.files["docs/old/p.png"] = []
  before = docs.read(io.Folder.open_to_read("docs"), ["here", "docs"])
  note = ": {path} will be out of date, but isn't a link"
  expect plan.make(before, "new/\n  old/a b.md").notes.count(found => found.ends_with(note)) == 1
  expect not plan.make(before, "").notes.any(found => found.ends_with(note))
}

test "a carried file of any kind is noted where its path goes stale, even by a bare name" {
  before = docs_of([
    ("old/a.md", "`sh run.sh`"),
    ("old/b.md", "`sh run.sh`, e.g. not other.sh"),
    ("old/run.sh", ""),
    ("old/site.yml", "- a.md\n- b.md\n- /old/run.sh"),
  ])

  expect plan.make(before, "old/b.md\nnew/\n  old/*").notes == [
    "old/b.md:1: run.sh will be out of date, but isn't a link",
    "old/site.yml:2: b.md will be out of date, but isn't a link",
    "old/site.yml:3: /old/run.sh will be out of date, but isn't a link",
  ]
}

test "a path is noted if it would only work from another folder than it started at" {
  (from, outline) = each(("docs/a.md", "docs/a.md"), ("a.md", "docs/\n  a.md"))
  expect plan.make(docs_of([(from, ""), ("site.yml", "- /docs/a.md")]), outline).notes
    == ["site.yml:1: /docs/a.md will be out of date, but isn't a link"]
}

import ./helpers { docs_of }
import ./problems { Refusal }

test "emptied folders go, deepest first, unless a page links to one" {
  before = docs_of([("a/b/x.md", ""), ("c/y.md", ""), ("z.md", "[all](c/)")])
  planned = make(before, "a/b/x.md\nc/y.md\nz.md")
  expect planned.change(before).emptied_folders == ["a/b", "a"]
  expect planned.notes == ["z.md links to the folder c, which will be empty"]
}

test "the writer is told when an address passes to another page" {
  before = docs_of([("index.md", ""), ("new.md", "")])
  expect make(before, "index.md -> old.md\nnew.md -> index.md").notes
    == ["index.md will be a different page, so that address has no redirect"]
}

test "a link from above the top becomes relative if another page would take it" {
  before = docs_of([("a.md", ""), ("b.md", "[a](/docs/a.md#x)"), ("c.md", "")])
  expect make(before, "docs/\n  c.md -> a.md").rewrites.get(["b.md"])?.utf8_lossy() == "[a](a.md#x)"
}

test "a link from above the top becomes relative if a redirect would take it" {
  before = docs_of([("x.md", ""), ("b.md", "[x](/docs/x.md)"), ("docs/a.md", "")])
  planned = make(before, "x.md -> a.md\ndocs/a.md -> c.md")
  expect planned.rewrites.get(["b.md"])?.utf8_lossy() == "[x](a.md)"
}

test "a link from above the top becomes relative if a redirect would give it a heading" {
  before =
    docs_of([("x.md", ""), ("b.md", "[x](/docs/x.md)"), ("redirects.txt", "/docs/a.md /x.md#y")])
  expect make(before, "x.md -> a.md").rewrites.get(["b.md"])?.utf8_lossy() == "[x](a.md)"
}

test "a folder can change its case only if nothing stays in it" {
  before = docs_of([("guide/a.md", ""), ("guide/b.md", "")])
  expect make(before, "Guide/\n  guide/a.md\n  guide/b.md").moves.size == 2
  expect make(before, "Guide/\n  guide/a.md") fails Refusal {
    problems: ["the folders Guide and guide would differ only by case"],
  }
}

test "a link names its page in full if a new folder would take it" {
  before = docs_of([("a.md", "[guide](guide/#top)\n"), ("guide.md", "# Top\n"), ("x.md", "# X\n")])
  planned = make(before, "a.md\nguide.md\nguide/\n  x.md\n")
  expect planned.rewrites.get(["a.md"])?.utf8_lossy() == "[guide](guide.md#top)\n"
  expect planned.notes.is_empty()
}

test "a link keeps its folder when a page of that name arrives" {
  before = docs_of([("a.md", "[s](s) [s](s/) [s](/s/#x)"), ("b.md", ""), ("s/run.sh", "")])
  expect make(before, "b.md -> s.md").rewrites.get(["a.md"])?.utf8_lossy()
    == "[s](s/) [s](s/) [s](s/#x)"
}

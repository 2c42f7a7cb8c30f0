import ./helpers { tree_of }
import ./problems { Refusal }

fn outcome(outline_text: Str) -> List<Text> {
  before = tree_of(["a.md", "b.md", "old/a.md", "LICENSE", "odd.md/c.md"])
  moves = of_files(
    places_in_outline(find_pages(outline.parse(outline_text).pages, before, Map())),
    before,
    Map(),
  ) catch Refusal(e) {
    return e.problems
  }

  moves.map((from, to) => "{addresses.text(from)} {addresses.text(to)}")
}

test "a page that's in its place doesn't move" {
  expect outcome("a.md\nnew/\n  b.md") == ["b.md new/b.md"]
}

test "pages may trade places" {
  expect outcome("a.md -> b.md\nb.md -> a.md") == ["a.md b.md", "b.md a.md"]
  expect outcome("b.md -> B.md") == ["b.md B.md"]
}

test "each page has to exist, and be listed once" {
  expect outcome("x.md\na.md\nnew/\n  a.md")
    == ["outline line 1: there's no page x.md", "outline line 4: a.md is listed twice"]
}

test "a page never lands on something else" {
  expect outcome("old/a.md") == ["old/a.md can't move to a.md: a.md would be there too"]
  expect outcome("a.md -> B.md") == ["a.md can't move to B.md: b.md would be there too"]
  expect outcome("new/\n  a.md\n  old/a.md")
    == ["old/a.md can't move to new/a.md: a.md would be there too"]
  expect outcome("a.md -> odd.md") == ["a.md can't move to odd.md: that's a folder"]
  expect outcome("a.md -> x.md\nx.md/\n  b.md") == ["a.md can't move to x.md: that's a folder"]
  expect outcome("LICENSE/\n  a.md")
    == ["a.md can't move to LICENSE/a.md: LICENSE isn't a plain folder"]
}

test "a new folder can't differ from a file only by its case, but one that's there can" {
  expect outcome("license/\n  a.md")
    == ["a.md can't move to license/a.md: LICENSE isn't a plain folder"]
  places = Map.of_pairs([(addresses.parse("a.md"), addresses.parse("build/a.md"))])
  expect of_files(places, tree_of(["a.md", "BUILD", "build/b.md"]), Map()) == places
}

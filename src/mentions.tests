import ./helpers { docs_of }
import ./plan

fn notes(page: Str, settings: Str = "") -> List<Text> {
  before =
    docs_of([("old/a.md", page), ("old/p.png", ""), ("old/part.c", ""), ("site.yml", settings)])
  plan.make(before, "new/\n  old/a.md").notes
}

test "a stale path outside a link is noted" {
  expect notes("---\nimage: ./p.png\n---\n[a](./part.c) `cat old/a.md`.", "nav:\n- /old/a.md") == [
    "old/a.md:2: ./p.png will be out of date, but isn't a link",
    "old/a.md:4: old/a.md will be out of date, but isn't a link",
    "site.yml:2: /old/a.md will be out of date, but isn't a link",
  ]
}

test "a path that stays good, a bare word and the outline itself aren't" {
  expect notes("![](p.png) ./p.png part.c ../site.yml x.md", "new/\n  old/a.md").is_empty()
}

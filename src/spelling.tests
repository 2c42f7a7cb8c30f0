import ./addresses { parse }
import ./helpers { example_site, target }

// Returns the path for a link on guide/a.md, if it had to reach this file instead.
fn redirected(written: Str, to: Str) -> Text {
  page = parse("guide/a.md")
  reach = example_site().reach(page, target(written)) else panic("it works")
  path_to(
    example_site(),
    page,
    Reach { ..reach, place: Route { names: parse(to) } },
    target(written),
  )
}

test "a new path has the old one's form where that works" {
  expect redirected("a", "api/b.md") == "../api/b"
  expect redirected("a.html", "api/b.md") == "../api/b.html"
  expect redirected("./", "api/c/index.md") == "../api/c/"
  expect redirected("/docs/guide/a.md", "api/b.md") == "/docs/api/b.md"
}

test "otherwise it names the file in full" {
  expect redirected("./", "api/b.md") == "../api/b.md"
  expect redirected("a", "api/c.md") == "../api/c.md"
}

fn route(path: Str) -> Route { Route.of_names(parse(path)) }

test "dots are worked out" {
  expect route("./a//b/../c.md") == Route { names: ["a", "c.md"] }
  expect route("a/../../../b") == Route { ups: 2, names: ["b"] }
}

test "a route is followed from a folder" {
  expect follow(parse("a/b"), route("../c.md")) == route("a/c.md")
  expect follow(parse("a"), route("../../src/x.c")) == route("../src/x.c")
}

test "a route goes up no further than it must" {
  expect route_to(parse("a/b"), route("a/b/c.md")) == route("c.md")
  expect route_to(parse("a/b"), route("a/x/b/c.md")) == route("../x/b/c.md")
  expect route_to(parse("a"), route("../a/c.md")) == route("../../a/c.md")
}

test "a folder holds what begins with its whole names" {
  expect is_within(parse("api/a.md"), parse("api"))
  expect not is_within(parse("api-old/a.md"), parse("api"))
}

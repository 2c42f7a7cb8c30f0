fn target(written: Str, syntax: Syntax = :markdown) -> Target {
  read(written, syntax) else panic("{written} has a path")
}

test "only a path of a file is read" {
  written = each("", "#top", "?a=b", "https://x.org/a.md", "mailto:a@x.org", "//x.org", `{{url}}/a`)
  expect read(written, :markdown) is none
}

test "escapes are undone" {
  expect target(`a%20b/c\(1\)&amp;d.md`).route.names == ["a b", "c(1)&d.md"]
  expect target("100%.md").route.names == ["100%.md"]
  expect target(`img\a.png`, :html).route.names == ["img", "a.png"]
}

test "the path ends at a query or a heading" {
  expect target(each("a.md", "a.md#b/c", "a.md?b#c", `a.md\#b`, "a.md&#35;b")).path_size == 4
  expect target("a%23b.md#c").route.names == ["a#b.md"]
}

test "a new path keeps the old one's style" {
  route = Route { names: ["a b", "é(1).md"] }
  expect target("x.md").spell(route) == "a%20b/é%281%29.md"
  expect target("./x y.md").spell(route) == "./a b/é%281%29.md"
  expect target("/x/").spell(Route { names: ["a"] }) == "/a/"
  expect target("./x").spell(Route { ups: 2, names: [] }) == "../../"
  expect target("x").spell(Route { names: [] }) == "./"
}

test "any file's name reads back" (names: List<List<u8>>, ups: u8, syntax: Syntax) {
  all_names = names.map(name => system.decode_file_name(name))
  route = Route { ups, names: all_names.filter(name => name is not "" | "." | "..") }
  expect target(target(each("x", "./x y/")).spell(route), syntax).route == route
}

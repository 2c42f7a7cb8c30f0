import ./addresses { parse }
import ./helpers { example_site, target, tree_of }
import ./sprawl

// These links are all on the page guide/a.md.
fn reached(written: Str) -> Text? {
  place = (try example_site().reach(parse("guide/a.md"), target(written))).place
  "../".repeat(place.ups) + addresses.text(place.names)
}

test "a page can be named in many ways" {
  written = each(
    "../api/b.md",
    "../api/b",
    "../api/b.html",
    "/api/b/",
    "/docs/api/b.md",
    "/repo/docs/api/b",
    "../../docs/api/b.md",
    "../API/B.md",
    "../API/B",
    "../api/B.html",
  )
  expect reached(written) == "api/b.md"
}

test "a folder stands for its index page, if it has one" {
  expect reached(each(".", "./", "/guide")) == "guide/index.md"
  expect reached(each("..", "/")) == "README.md"
  expect reached("../api/") == "api"
}

test "a link to where we can't look is taken to work" {
  expect reached("../../src/main.c") == "../src/main.c"
  expect reached("../node_modules/x/a.md") == "node_modules/x/a.md"
}

test "a link is broken if it names no file, or could name two" {
  expect reached(each("b.md", "/b.md", "/src/main.c", "../api/c.MD")) is none
}

test "a path that ends with . or .. reaches what it would with a / after it" (seed: u64) {
  files = sprawl.new(seed, carries: true).files
  site = Site(tree_of(files.map(file => file.path[..])))
  for file in files {
    page = parse(file.path)
    for start in file.links.map(link => "{link.trim_suffix("/")}/") + ["", "../"] {
      for dots in [".", "..", "%2e", ".%2E"] {
        (bare, with_slash) = (target("{start}{dots}"), target("{start}{dots}/"))
        expect site.reach(page, bare) == site.reach(page, with_slash)
        expect site.reach_if_published(page, bare) == site.reach_if_published(page, with_slash)
      }
    }
  }
}

test "a link reaches the same if the pages are symbolic links" (seed: u64) {
  files = sprawl.new(seed).files
  plain = tree_of(files.map(file => file.path[..]))
  var linked = copy plain
  for page in plain.pages() { linked.add(page, :opaque) }
  plain_site = Site(plain)
  linked_site = Site(linked)
  for file in files {
    for link in file.links {
      reach = plain_site.reach(parse(file.path), target(link)) else continue
      found = linked_site.reach(parse(file.path), target(link))

      // A link that goes on below x.md may work if that's a symbolic link, since it may be a
      // folder.
      is_below_page = found is some(other) and plain.pages().any(page => {
        page != other.place.names and addresses.is_within(other.place.names, page)
      })

      expect found == reach or is_below_page
    }
  }
}

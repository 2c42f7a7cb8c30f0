import ./addresses { parse }
import ./helpers { tree_of }
import ./problems { Refusal }
import ./redirects { Destination }

// The page a.md moves to x/a.md, and b.md to y/new.md. c.md stays.
fn example_moves() -> Moves {
  Map.of_pairs([(parse("a.md"), parse("x/a.md")), (parse("b.md"), parse("y/new.md"))])
}

// The old address faq.md leads to this heading of c.md.
fn page_of(text: [u8], heading: Str = "faq") -> Page {
  earlier = Map.of_pairs([(parse("faq.md"), Destination { page: ["c.md"], heading })])
  read(["a.md"], text, Site(tree_of(["a.md", "b.md", "c.md"]), earlier))
}

fn site_after() -> Site { Site(tree_of(["x/a.md", "y/new.md", "c.md"])) }

fn repair(text: Str) -> Text {
  page_of(text).repaired(example_moves(), site_after()).utf8_lossy()
}

test "links follow their pages, and keep their headings and titles" {
  expect repair(`[b](b.md#Two%20words "b.md") [c](<c.md?raw>) <a href='/b.html#x'>`)
    == `[b](../y/new.md#Two%20words "b.md") [c](<../c.md?raw>) <a href='/y/new.html#x'>`
  expect repair("[main]: ../src/main.c#L4\r\n") == "[main]: ../../src/main.c#L4\r\n"
}

test "code, and links that still work or never did, are left alone" {
  text = "`[b](b.md)` [a](././a.md) [a](#a) [c](/c.md) [d](d.md) [e](https://x.org/b.md)"
  expect repair(text) == text
}

test "bytes that aren't UTF-8 are kept" {
  expect page_of(concat([[0xe9], "[c](c.md)"])).repaired(example_moves(), site_after())
    == concat([[0xe9], "[c](../c.md)"])
  expect page_of([0xff, 0xfe, '#', 0]) fails Refusal { .. }
}

test "a page in Latin-1 doesn't get a path in UTF-8" {
  page = page_of(concat([[0xe9], "[b](b.md)"]))
  moved = Map.of_pairs([(parse("b.md"), parse("é.md"))])
  expect page.repaired(moved, Site(tree_of(["a.md", "é.md"]))) == concat([[0xe9], "[b](%C3%A9.md)"])
}

// Only ASCII means the same in every encoding that a page may have.
test "a page that isn't UTF-8 gains only ASCII, whatever the new address" (names: [Text; 2]) {
  to: Address = ["d{names[0].replace("/", "")}", "é{names[1].replace("/", "")}.md"]
  link = each("[b](b.md)", "[b](<b>)", "<a href='/b.html'>")
  after = Site(tree_of(["a.md", addresses.text(to)]))
  text = page_of(concat([[0xe9], link])).repaired(Map.of_pairs([(parse("b.md"), to)]), after)
  expect text[1..].is_ascii()
  expect read(["a.md"], text, after).places_reached() == Set.of([to])
}

test "the check rejects a wrong page, a wrong heading and any other change" {
  page = page_of("a [c](c.md#x) [d](d.md)")
  expect page.is_repaired_by("a [c](../c.md#x) [d](d.md)", example_moves(), site_after())
  wrong = each(
    "a [c](c.md#x) [d](d.md)",
    "a [c](a.md#x) [d](d.md)",
    "a [c](../c.md#y) [d](d.md)",
    "A [c](../c.md#x) [d](d.md)",
    "a [c](../c.md#x) [d](../d.md)",
    "a [c](../c.md#x)",
  )
  expect not page.is_repaired_by(wrong, example_moves(), site_after())
}

test "a rewrite that would change how the page reads is refused" {
  page = read(["a.md"], "[a](a(b#c))", Site(tree_of(["a.md", "a(b"])))
  expect page.repaired(example_moves(), Site(tree_of(["x/a.md", "a(b"]))) fails Refusal {
    problems: ["a.md has a link that can't be rewritten safely"],
  }
}

test "a link out of DOCS keeps its odd names, and the check rejects another spelling" {
  expect repair("[a](../a(b#c))") == "[a](../../a(b#c))"
  expect repair("[a](./n/../../a,b) [b](..) [c](../../docs/)")
    == "[a](../../a,b) [b](../../) [c](../../../docs/)"
  expect not page_of("[a](../a,b)")
    .is_repaired_by("[a](../../a%2Cb)", example_moves(), site_after())
}

test "a link that worked through a redirect gets its heading, in place of its own" {
  expect repair(`[a](faq.md) [b](<faq#x> "y") [c](faq.md?raw) <a href='/faq.html?a&#38;b&#35;x'>`)
    == `[a](../c.md#faq) [b](<../c#faq> "y") [c](../c.md?raw#faq) <a href='/c.html?a&#38;b#faq'>`
}

test "that heading is escaped where it has to be" {
  page = page_of("[a](faq.md)", heading: `é%20/../f(x)?&lt;|"#`)
  expect page.repaired(example_moves(), site_after()).utf8_lossy()
    == "[a](../c.md#é%20/../f%28x%29?%26lt%3B%7C%22#)"
  expect page_of(concat([[0xe9], "[a](faq.md)"]), heading: "é")
      .repaired(example_moves(), site_after())
    == concat([[0xe9], "[a](../c.md#%C3%A9)"])
}

test "any heading can be put in any kind of link" (written: Text) {
  heading = written.replace("%", "")
  (start, end) = each(
    ("[a](", ")"),
    ("a|b\n-|-\n[a](<", ">)|`"),
    ("[a]: ", ""),
    ("a <a href=", ">"),
    ("<a href='", "'>"),
    ("<img srcset=\"", ", //b 2x\">"),
  )
  text = page_of("{start}faq.md{end}", heading).repaired(example_moves(), site_after())
  in_link = text.strip_prefix("{start}../c.md#")?.strip_suffix(end)
  expect in_link?.percent_decode() == copy heading.bytes
}

test "the check rejects a link without its redirect's heading, or without its query" {
  page = page_of("[a](faq.md?q#x) b")
  expect page.is_repaired_by("[a](../c.md?q#faq) b", example_moves(), site_after())
  wrong = each("?q) b", "?q#x) b", "?q#x#faq) b", "#faq) b", "?q#faq) c")
  expect not page.is_repaired_by("[a](../c.md{wrong}", example_moves(), site_after())
}

test "a link's own heading isn't replaced if that would join two lines" {
  expect repair("<a href='faq.md#x\ny'>") fails Refusal {
    problems: ["a.md has a link that can't be rewritten safely"],
  }
}

test "a heading isn't added where it would read as part of the query" {
  page = page_of("<a href='faq.md?a&'>", heading: "65-plus")
  expect page.repaired(example_moves(), site_after()) fails Refusal { .. }
}

// Templates, escapes that are needed or not, and steps that a tidier path would leave out.
const unseen_pieces: List<Text> = [
  `${a.b}`,
  `{v}`,
  "%V%",
  "%= v %",
  "%c3%a9",
  "%41",
  "%2F",
  "%",
  "é",
  "&amp;",
  "&#65;",
  `\_`,
  "(a)",
  "'",
  ",",
  " a",
  ":",
  "/",
  "//",
  "/./",
  "/a/../",
  "/repo/",
  "?a=/",
  "#a/",
]

// Each way out of sight is given from the top of DOCS, where `shared` is a symbolic link.
test "the names that can't be seen stay as they're written" (choices: List<u8>, is_utf8: Bool) {
  (way_out, first) = each(("../", "s"), ("../../", "repo/s"), ("../", "s/../t"), ("shared/", "s"))
  (start, end) = each(("[a](<", ">)"), ("<a href=\"", "\">"))
  pieces = choices.map(choice => unseen_pieces[Int(choice) % unseen_pieces.size])
  var unseen = concat([first, pieces.join("")])
  if not is_utf8 { unseen.push(0xe9) }
  for (from, to) in [("a.md", "x/y/a.md"), ("x/a.md", "y/z/a.md"), ("x/y/a.md", "x/a.md")] {
    var before = tree_of([from]), after = tree_of([to])
    before.add(["shared"], :opaque)
    after.add(["shared"], :opaque)
    text = concat([start, "../".repeat(from.count("/")), way_out, unseen, end])
    expect read(parse(from), text, Site(before))
        .repaired(Map.of_pairs([(parse(from), parse(to))]), Site(after))
      == concat([start, "../".repeat(to.count("/")), way_out, unseen, end])
  }
}

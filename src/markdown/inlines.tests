fn targets(paragraph: Str) -> List<Text> {
  var labels = Labels(), links = List<Link>()
  start = read_definitions(paragraph, 0, edit labels, edit links)
  find_links(paragraph, start, labels, edit links)
  links.map(link => link.span.of(paragraph).utf8_lossy())
}

test "links and pictures have targets" {
  expect targets(`[a](a.md#x) ![b](b.png "b") [c](<c d.md> 'c') [d]( d(1).md (d) ) [e]()`)
    == ["a.md#x", "b.png", "c d.md", "d(1).md", ""]
  expect targets("[two\nlines](\n  a.md\n  \"[b](b.md)\")") == ["a.md"]
  expect targets(`[a [b] \]](a\).md)`) == [`a\).md`]
}

test "what only looks like a link has none" {
  expect targets(
    each(
      `\[a](b)`,
      `[a] (b)`,
      `[a](b c)`,
      `[a](b(c)`,
      `a](b)`,
      `[a](<b)`,
      `[a](<b>"c")`,
      `<https://x/[a](b)>`,
      `<b title="[a](b)">`,
      `a <!-- [a](b) -->`,
    )
  ).is_empty()
}

test "code spans hide links, and win over brackets" {
  expect targets("`[a](a)` ``b ` [b](b)`` [`]`](c) [d`](d)`") == ["c"]
  expect targets("`` [a](a) ` [b](b)") == ["a", "b"]
  expect targets("\\`[a](a)`") == ["a"]
  expect targets("`b\\`[b](b)`") == ["b"]  // A backslash means nothing in code.
}

test "a link may hold a picture, but not a link" {
  expect targets("[![a](a.png)](b.md)") == ["a.png", "b.md"]
  expect targets(`[<img src="a.png">](b.md)`) == ["a.png", "b.md"]
  expect targets("[a [b](b.md)](c.md) [d](d.md)") == ["b.md", "d.md"]
}

test "definitions come at the start of a paragraph" {
  expect targets("[a]: a.md\n[b]:\n  <b c.md>\n  'title'\n[c]: c.md \"c\"\ntext\n[d]: d.md")
    == ["a.md", "b c.md", "c.md"]
  expect targets("[a]: a.md\n\"title\" [b](b.md)") == ["a.md", "b.md"]
  expect targets(each("[a]: a.md and more", "[a]:", "[]: a.md")).is_empty()
}

test "parentheses after a reference are text, if its label is defined" {
  expect targets("[B  c]: b.md\n[a][b c](c.md)") == ["b.md"]
  expect targets("[a][b c](c.md)") == ["c.md"]
}

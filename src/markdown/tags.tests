fn targets(html: Str) -> List<Text> {
  var links = List<Link>()
  find_links(html, 0, edit links)
  links.map(link => link.span.of(html).utf8_lossy())
}

test "targets are found however they're quoted" {
  expect targets(`<A HREF="a b.md"><img alt='>' src = 'b.png'/><img src=c.png>`)
    == ["a b.md", "b.png", "c.png"]
  expect targets("<video\n poster=\" a.png \" controls>") == ["a.png"]
}

test "each picture of a source set is a target" {
  expect targets(`<source srcset="a.png, b,c.png 2x,d.png 300w">`) == ["a.png", "b,c.png", "d.png"]
}

test "other attributes, text, comments and scripts have no targets" {
  expect targets(`<img title='src="a.png"' data-src="b.png"> src="c.png"`).is_empty()
  expect targets(`<!-- <a href=a> --><script src=b>"<a href=c>"</SCRIPT><a href=d>`) == ["b", "d"]
  expect targets(`<!-- <a href=a>`).is_empty()
}

test "a browser accepts tags that Markdown doesn't" {
  html = each(`<img width="1", src="a.png">`, `<img alt="a"src="a.png">`)
  expect targets(html) == ["a.png"]
  expect read(html, 0, :markdown) is none
}

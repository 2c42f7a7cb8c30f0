import ./browser { Browser, folders_above }
import ./helpers { docs_of, new_text }
import ./problems { Refusal }

test "emptied folders go, deepest first, unless a page links to one" {
  before = docs_of([("a/b/x.md", ""), ("c/y.md", ""), ("z.md", "[all](c/)")])
  planned = make(before, "a/b/x.md\nc/y.md\nz.md")
  expect planned.change(before).emptied_folders == ["a/b", "a"]
  expect planned.notes == ["z.md links to the folder c, which will be empty"]
}

test "the writer is told when an address passes to another page" {
  before = docs_of([("index.md", ""), ("new.md", "")])
  expect make(before, "index.md -> old.md\nnew.md -> index.md").notes
    == ["index.md will be a different page, so that address has no redirect"]
}

test "a link from above the top becomes relative if another page would take it" {
  before = docs_of([("a.md", ""), ("b.md", "[a](/docs/a.md#x)"), ("c.md", "")])
  expect new_text(make(before, "docs/\n  c.md -> a.md"), "b.md") == "[a](a.md#x)"
}

test "a link from above the top becomes relative if a redirect would take it" {
  before = docs_of([("x.md", ""), ("b.md", "[x](/docs/x.md)"), ("docs/a.md", "")])
  planned = make(before, "x.md -> a.md\ndocs/a.md -> c.md")
  expect new_text(planned, "b.md") == "[x](a.md)"
}

test "a link from above the top becomes relative if a redirect would give it a heading" {
  before =
    docs_of([("x.md", ""), ("b.md", "[x](/docs/x.md)"), ("redirects.txt", "/docs/a.md /x.md#y")])
  expect new_text(make(before, "x.md -> a.md"), "b.md") == "[x](a.md)"
}

test "a link that works from the top through a redirect started there, whatever DOCS is called" {
  var before =
    docs_of([("a.md", ""), ("b.md", "[a](/docs/a.md)"), ("redirects.txt", "/docs/a.md /a.md")])
  before.tree.home = [each("docs", "site")]
  expect new_text(make(before, ""), "b.md") == "[a](/a.md)"
}

test "a folder can change its case only if nothing stays in it" {
  before = docs_of([("guide/a.md", ""), ("guide/b.md", "")])
  expect make(before, "Guide/\n  guide/a.md\n  guide/b.md").moves.size == 2
  expect make(before, "Guide/\n  guide/a.md") fails Refusal {
    problems: ["the folders Guide and guide would differ only by case"],
  }
}

test "a link names its page in full if a new folder would take it" {
  before = docs_of([("a.md", "[guide](guide/#top)\n"), ("guide.md", "# Top\n"), ("x.md", "# X\n")])
  planned = make(before, "a.md\nguide.md\nguide/\n  x.md\n")
  expect new_text(planned, "a.md") == "[guide](guide.md#top)\n"
  expect planned.notes.is_empty()
}

test "a link keeps its folder when a page of that name arrives" {
  before = docs_of([("a.md", "[s](s) [s](s/) [s](/s/#x)"), ("b.md", ""), ("s/run.sh", "")])
  expect new_text(make(before, "b.md -> s.md"), "a.md") == "[s](s/) [s](s/) [s](s/#x)"
}

test "a repaired . only gains a / if a page of its folder's name is there, before or after" {
  (other, line, link) = each(
    ("s/index.md", "", "../s"),
    ("t.md", "", "../s"),
    ("t.md", "t.md -> s.md", "../s/"),
    ("s.md", "s.md -> t.md", "../s/"),
  )
  before = docs_of([("s/a.md", "[s](.)"), ("s/run.sh", ""), (other, "")])
  expect new_text(make(before, "g/\n  s/a.md\n{line}"), "s/a.md") == "[s]({link})"
}

const namesakes: List<Text> = ["", "x/", "docs/", "docs/docs/", "here/docs/"]

fn line_for(file: Str, to: Str) -> Text {
  if to.is_empty() { "{file}\n" } else { "{to}\n  {file}\n" }
}

fn browser_of(files: List<Text>) -> Browser {
  Browser { files, folders: files.flat_map(file => folders_above(file)) }
}

// Returns what becomes of a link on this page, if DOCS is in /here and has this name.
fn link_after(link: Str, page: Str, file: Str, outline: Str, name: Str) -> Text {
  var before = docs_of([(page, "[a]: {link}"), (file, "")])
  before.tree.home = ["here", name]
  text = new_text(make(before, outline), page) else return link
  text.trim_prefix("[a]: ")
}

test "a link works from where it started, whatever DOCS and its folders are called" {
  (page_from, page_to) = (namesakes[each(0..3)], namesakes[each(0..3)])
  (from, to) = (namesakes[each(0..namesakes.size)], namesakes[each(0..namesakes.size)])
  (page, file) = ("{page_from}i.md", "{from}a.md")
  outline = line_for(page, page_to) + line_for(file, to)
  up = "../".repeat(page.count("/"))
  new_site = browser_of(["{page_to}i.md", "{to}a.md"])
  for start in ["{up}", "/", "/docs/", "/here/docs/", "{up}../docs/", "{up}../../here/docs/"] {
    for link in ["{start}{from}a.md", "{start}{from}a"] {
      height = browser_of([page, file]).height_of(page, link)
      repaired = link_after(link, page, file, outline, "docs")
      expect new_site.reached("{page_to}i.md", repaired) == "{to}a.md"
      expect new_site.keeps_height("{page_to}i.md", repaired, height)
      if height == 0 {
        expect repaired == link_after(link, page, file, outline, "site")
      }
    }
  }
}

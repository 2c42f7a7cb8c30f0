import ./problems { Refusal }

fn moves(outline: Str) -> List<Text> {
  parse(outline).pages.map(entry => "{addresses.text(entry.from)} {addresses.text(entry.to)}")
}

test "pages go in the folder that they're listed below" {
  outline = """
    # The new layout
    old/home.md -> index.md
    guide/
      ./setup/install.md

      advanced/tuning/
          my notes.md
      faq.md
    empty/
    api/
    \tauth.md
    """
  expect moves(outline) == [
    "old/home.md index.md",
    "setup/install.md guide/install.md",
    "my notes.md guide/advanced/tuning/my notes.md",
    "faq.md guide/faq.md",
    "auth.md api/auth.md",
  ]
}

test "an outline may be empty, or come from Windows" {
  expect moves("").is_empty()
  expect moves("\u{feff}a/\r\n  b.md\r\n") == ["b.md a/b.md"]
}

test "a comment may follow a page or a folder" {
  expect moves("guide/  # was setup/\n  a.md -> start.md # was intro.md") == ["a.md guide/start.md"]
}

test "a line that ends with /* names a folder in DOCS, and has nothing under it" {
  expect parse("a/*\ng/\n  ./b/C #/*  # was c/").carries == [
    CarryLine { line: 1, from: ["a"], to: [] },
    CarryLine { line: 3, from: ["b", "C #"], to: ["g"] },
  ]
  expect parse(each("*", "/*", "./*", "a/**", "a/*.pdf", "a/*\n  b.md")) fails Refusal { .. }
}

const comment_words: List<Text> = [" ", "#", "was", "old/", "c.md", " -> "]

test "comments change nothing, and a name may still have a #" (picks: [List<u8>; 5]) {
  lines = ["C# 1/", "  a.md", "  Issue #1.MD", "  step # 2/", "    x/#b.md -> no #3.markdown"]
  commented = List.filled_by(lines.size, index => {
    words = picks[index].map(pick => comment_words[Int(pick) % comment_words.size])
    "{lines[index]}{if index % 2 == 0 { " " } else { "\t " }}#{words.join("")}"
  })

  expect moves(each(lines.join("\n"), commented.join("\n")))
    == ["a.md C# 1/a.md", "Issue #1.MD C# 1/Issue #1.MD", "x/#b.md C# 1/step # 2/no #3.markdown"]
}

test "every mistake is reported with its line" {
  outline = "a.md\n  b.md\nguide\n../\n    c.md -> x/c.md\n  d.md\n.git/\ne.md -> e.txt"
  expect parse(outline) fails Refusal {
    problems: [
      "outline line 2: it's indented, but the line above isn't a folder, which ends with /",
      "outline line 3: guide is neither a Markdown page nor a folder, which ends with /",
      "outline line 4: \"..\" can't be the name of a folder or a page",
      "outline line 5: the new name x/c.md has a / in it",
      "outline line 6: the indent matches no line above",
      "outline line 7: \".git\" can't be the name of a folder or a page",
      "outline line 8: e.txt is neither a Markdown page nor a folder, which ends with /",
    ],
  }
}

test "a name that no disk could hold is refused" {
  expect parse("{"x".repeat(255)}/").pages.is_empty()
  expect parse("{"x".repeat(256)}/") fails Refusal { .. }
}

test "any text is read or refused" (outline: Text) {
  _ = parse(outline) catch _ { Outline {} }
}

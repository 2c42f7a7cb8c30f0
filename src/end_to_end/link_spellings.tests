// How each way of writing a link is repaired, and the text that only looks like one.
import server/scenarios { run_command }
import ./machine { with_files }

test "links are repaired out of a folder that has DOCS's own name" with scenarios {
  files: List<(Str, [u8])> = [
    ("docs/docs/a.md", "# Top\n"),
    ("docs/docs/manual.pdf", "manual\n"),
    ("docs/docs/p.png", "picture\n"),
    ("docs/index.md", "![p](/docs/p.png)\n[a](/docs/a.md#top)\n[m](/docs/manual.pdf)\n"),
    ("docs/x/i.md", "[a](../docs/a.md)\n"),
    ("outline", "index.md\nx/i.md\ndocs/*\n"),
  ]
  with_files(files, () => {
    expect run_command("docs outline --apply").stdout == """
      move docs/a.md -> a.md
      move docs/manual.pdf -> manual.pdf
      move docs/p.png -> p.png
      edit index.md
          1 - ![p](/docs/p.png)
          1 + ![p](/p.png)
          2 - [a](/docs/a.md#top)
          2 + [a](/a.md#top)
          3 - [m](/docs/manual.pdf)
          3 + [m](/manual.pdf)
      move x/i.md -> i.md
          1 - [a](../docs/a.md)
          1 + [a](a.md)
      remove docs/
      remove x/
      edit redirects.txt
            + /x/i.md /i.md
            + /docs/a.md /a.md
      4 files to move, 3 to edit.
      Done.

      """
  })
}

test "a link from above DOCS follows its page into a folder that has DOCS's name" with scenarios {
  files: List<(Str, [u8])> = [
    ("docs/a.md", "# A\n"),
    ("docs/b.md", "# B\n"),
    ("docs/c.md", "# C\n"),
    (
      "docs/index.md",
      "[a](/docs/a.md)\n[b](/docs/b.md)\n[c](/docs/c.md)\n[d](../docs/c.md)\n[e](/a.md)\n",
    ),
    ("outline", "index.md\nc.md\ndocs/\n  a.md\ng/\n  b.md\n"),
  ]
  with_files(files, () => {
    expect run_command("docs outline").stdout == """
      move a.md -> docs/a.md
      move b.md -> g/b.md
      edit index.md
          1 - [a](/docs/a.md)
          1 + [a](/docs/docs/a.md)
          2 - [b](/docs/b.md)
          2 + [b](/docs/g/b.md)
          5 - [e](/a.md)
          5 + [e](/docs/a.md)
      edit redirects.txt
            + /a.md /docs/a.md
            + /b.md /g/b.md
      2 files to move, 2 to edit.
      Nothing was changed. To do this, add --apply.

      """
  })
}

test "a link that leaves DOCS only gains or loses ../" with scenarios {
  page = """
    [api](../apidocs/$\{project.version}/index.html#top)
    [old](../%VERSION%/x.html)
    [menu](../caf%c3%a9/a,b.pdf)
    [site](../\{\{v}}/x.html)

    See <a href="../<%= v %>/x.html">this</a>.

    """
  files: List<(Str, [u8])> = [
    ("docs/a.md", page),
    ("docs/k/b.md", `[v](../../{version}/)`),
    ("outline", "k/b.md\ng/\n  a.md\n"),
  ]
  with_files(files, () => {
    expect run_command("docs outline").stdout == """
      move a.md -> g/a.md
          1 - [api](../apidocs/$\{project.version}/index.html#top)
          1 + [api](../../apidocs/$\{project.version}/index.html#top)
          2 - [old](../%VERSION%/x.html)
          2 + [old](../../%VERSION%/x.html)
          3 - [menu](../caf%c3%a9/a,b.pdf)
          3 + [menu](../../caf%c3%a9/a,b.pdf)
          6 - See <a href="../<%= v %>/x.html">this</a>.
          6 + See <a href="../../<%= v %>/x.html">this</a>.
      move k/b.md -> b.md
          1 - [v](../../\{version}/)
          1 + [v](../\{version}/)
      remove k/
      edit redirects.txt
            + /k/b.md /b.md
            + /a.md /g/a.md
      2 files to move, 3 to edit.
      Nothing was changed. To do this, add --apply.

      """
  })
}

test ". and .. stay with their folder when a page of its name is renamed" with scenarios {
  files: List<(Str, [u8])> = [
    ("docs/examples.md", "# Examples\n"),
    ("docs/examples/a.md", "[all](.)\n[page](../examples)\n"),
    ("docs/examples/sub/b.md", "[up](..#top)\n"),
    ("outline", "examples.md -> overview.md\nexamples/\n  examples/*\n"),
  ]
  with_files(files, () => {
    expect run_command("docs outline").stdout == """
      move examples.md -> overview.md
      edit examples/a.md
          2 - [page](../examples)
          2 + [page](../overview)
      edit redirects.txt
            + /examples.md /overview.md
      note: examples/a.md:1: . is taken to mean the folder, not examples.md
      note: examples/sub/b.md:1: ..#top is taken to mean the folder, not examples.md
      1 file to move, 2 to edit.
      Nothing was changed. To do this, add --apply.

      """
  })
}

test ". and .. keep their folder when they move, and follow one that's carried" with scenarios {
  files: List<(Str, [u8])> = [
    ("docs/examples.md", "# Examples\n"),
    ("docs/examples/a.md", "[all](.)\n"),
    ("docs/examples/sub/b.md", "[up](..)\n"),
    ("docs/tools.md", "# Tools\n"),
    ("docs/tools/c.md", "[all](.)\n"),
    ("docs/tools/run.sh", "true\n"),
    ("outline", "examples.md\ntools.md\ng/\n  tools/c.md\nk/\n  examples/*\n"),
  ]
  with_files(files, () => {
    expect run_command("docs outline").stdout == """
      move examples/a.md -> k/a.md
      move examples/sub/b.md -> k/sub/b.md
      move tools/c.md -> g/c.md
          1 - [all](.)
          1 + [all](../tools/)
      remove examples/
      remove examples/sub/
      edit redirects.txt
            + /tools/c.md /g/c.md
            + /examples/a.md /k/a.md
            + /examples/sub/b.md /k/sub/b.md
      3 files to move, 2 to edit.
      Nothing was changed. To do this, add --apply.

      """
  })
}

test "front matter that begins with a blank line is left, and noted" with scenarios {
  files: List<(Str, [u8])> = [
    ("docs/a.md", "---\n\nsummary: \"see [b](b.md)\"\nsample: |\n  ```\n---\n[b](b)\n"),
    ("docs/b.md", "# B\n"),
    ("docs/c.md", "+++\n\nsummary = \"see [b](b.md)\"\n+++\n"),
    ("docs/d.md", "---\n\nSee [b](b.md).\n\n---\n"),
    ("outline", "a.md\nc.md\nd.md\ng/\n  b.md\n"),
  ]
  with_files(files, () => {
    expect run_command("docs outline").stdout == """
      edit a.md
          7 - [b](b)
          7 + [b](g/b)
      move b.md -> g/b.md
      edit d.md
          3 - See [b](b.md).
          3 + See [b](g/b.md).
      edit redirects.txt
            + /b.md /g/b.md
      note: a.md:3: b.md will be out of date, but isn't a link
      note: c.md:3: b.md will be out of date, but isn't a link
      1 file to move, 3 to edit.
      Nothing was changed. To do this, add --apply.

      """
  })
}

test "pictures, srcset and definitions are repaired, and a code sample isn't" with scenarios {
  files: List<(Str, [u8])> = [
    (
      "docs/a.md",
      "![s](img/shared.png)\n<img srcset=\"img/own.png 2x\">\n\n[b]: b.md#top\n\n```\n[b](b)\n```\n",
    ),
    ("docs/b.md", "# Top\n[big](img/shared.png)\n"),
    ("docs/img/own.png", "own\n"),
    ("docs/img/shared.png", "shared\n"),
    ("outline", "guide/\n  one/\n    a.md\n  two/\n    b.md\n"),
  ]
  with_files(files, () => {
    expect run_command("docs outline").stdout == """
      move a.md -> guide/one/a.md
          1 - ![s](img/shared.png)
          1 + ![s](../shared.png)
          2 - <img srcset="img/own.png 2x">
          2 + <img srcset="own.png 2x">
          4 - [b]: b.md#top
          4 + [b]: ../two/b.md#top
      move b.md -> guide/two/b.md
          2 - [big](img/shared.png)
          2 + [big](../shared.png)
      move img/own.png -> guide/one/own.png
      move img/shared.png -> guide/shared.png
      remove img/
      edit redirects.txt
            + /a.md /guide/one/a.md
            + /b.md /guide/two/b.md
      4 files to move, 3 to edit.
      Nothing was changed. To do this, add --apply.

      """
  })
}

test "short names, another case and an old address all follow their pages" with scenarios {
  files: List<(Str, [u8])> = [
    ("docs/a.md", "[1](b)\n[2](b.html?x=1#top)\n[3](./g/)\n[4](B.MD)\n[5](faq.md#own)\n"),
    ("docs/b.md", "# Top\n"),
    ("docs/g/index.md", "# G\n"),
    ("docs/redirects.txt", "/faq.md /b.md#questions\n"),
    ("outline", "a.md\nk/\n  b.md\n  g/index.md\n"),
  ]
  with_files(files, () => {
    expect run_command("docs outline").stdout == """
      edit a.md
          1 - [1](b)
          1 + [1](k/b)
          2 - [2](b.html?x=1#top)
          2 + [2](k/b.html?x=1#top)
          3 - [3](./g/)
          3 + [3](./k/)
          4 - [4](B.MD)
          4 + [4](k/b.md)
          5 - [5](faq.md#own)
          5 + [5](k/b.md#questions)
      move b.md -> k/b.md
      move g/index.md -> k/index.md
      remove g/
      edit redirects.txt
            - /faq.md /b.md#questions
            + /faq.md /k/b.md#questions
            + /b.md /k/b.md
            + /g/index.md /k/index.md
      2 files to move, 2 to edit.
      Nothing was changed. To do this, add --apply.

      """
  })
}

// These tests run the real main on a simulated machine.
import server/scenarios {
  CommandResult, check_concurrent, main_host, read_file, run_command, write_file,
}
import ./end_to_end/machine { expect_refused, snapshot, with_files }

test "the preview shows moves and changed lines together" with scenarios {
  files: List<(Str, [u8])> = [
    ("outline", "guide/\n  a.md -> start.md\nb.md"),
    ("docs/a.md", "# A\nSee [b](b.md#top).\r\n"),
    ("docs/b.md", "\u{1b}[a](../docs/a.md)\n[x](x.md)"),
    ("docs/c.md", ""),
    ("docs/node_modules/d.md", ""),
  ]
  with_files(files, () => {
    expect run_command("docs outline").stdout == """
      move a.md -> guide/start.md
          2 - See [b](b.md#top).
          2 + See [b](../b.md#top).
      edit b.md
          1 - \u{fffd}[a](../docs/a.md)
          1 + \u{fffd}[a](guide/start.md)
      edit redirects.txt
            + /a.md /guide/start.md
      note: b.md:2: x.md reaches no file, and is left as it is
      note: c.md isn't in the outline, and stays
      1 file to move, 3 to edit.
      Nothing was changed. To do this, add --apply.

      """
  })
}

test "a bad outline exits with 1, and a missing file with 2" with scenarios {
  with_files([("outline", "b.md"), ("docs/a.md", "")], () => {
    expect run_command("docs outline")
      == CommandResult { exit_code: 1, stderr: "docmove: outline line 1: there's no page b.md\n" }
    expect run_command("docs x")
      == CommandResult { exit_code: 2, stderr: "docmove: \"x\": no such file or folder\n" }
    expect run_command("--help").stdout.contains("usage")
  })
}

fn with_example(scene: fn()) {
  files: List<(Str, [u8])> = [
    ("outline", "guide/\n  old/a.md\n"),
    ("another", "b.md -> c.md\n"),
    ("docs/old/a.md", "![](p.png) [b](../b.md#x)"),
    ("docs/old/p.png", "P"),
    ("docs/b.md", "[a](old/a.md)"),
  ]
  with_files(files, scene)
}

const example_after: List<Text> = [
  "b.md: [a](guide/a.md)",
  "guide/a.md: ![](p.png) [b](../b.md#x)",
  "guide/p.png: P",
  "redirects.txt: /old/a.md /guide/a.md\n",
]

test "applying does what the preview showed, and a second run has nothing to do" with scenarios {
  with_example(() => {
    before = snapshot()
    shown = run_command("docs outline").stdout
    expect snapshot() == before and shown.contains("\nremove old/\n")
    expect run_command("docs outline --apply") == CommandResult {
      stdout: shown.replace("Nothing was changed. To do this, add --apply", "Done"),
    }

    expect snapshot().listing() == example_after
    expect run_command("docs outline --apply").stdout.ends_with("0 files to move, 0 to edit.\n")
    expect snapshot().listing() == example_after
  })
}

test "whatever fails, running it again completes the move" with scenarios {
  with_example(() => {
    simulate(() => { _ = run_command("docs outline --apply") })
    expect run_command("docs outline --apply").exit_code == 0
    expect snapshot().listing() == example_after
  })
}

test "two runs at once act as if one ran after the other" with scenarios {
  with_example(
    () => check_concurrent("docs outline --apply", each("docs another --apply", "docs another"))
  )
}

test "a preview doesn't describe a move that's half made" with scenarios {
  with_example(() => {
    write_file("docs/.docmove-{each("work", "done")}/new-0", "")
    expect run_command("docs outline") == CommandResult {
      exit_code: 1,
      stderr: "docmove: an earlier move was interrupted: run with --apply to complete it\n",
    }
  })
}

test "a damaged journal exits with 3, and keeps its files" with scenarios {
  with_example(() => {
    write_file("docs/.docmove-work/finish.json", "?")
    write_file("docs/.docmove-work/old-0", "text")
    expect run_command("docs outline --apply").exit_code == 3
    expect read_file("docs/.docmove-work/old-0") == "text"
  })
}

test "running it again after exit code 3 doesn't trade two pages back" with scenarios {
  files: List<(Str, [u8])> = [
    ("outline", "a.md -> b.md\nb.md -> a.md"),
    ("docs/a.md", "A [b](b.md)"),
    ("docs/b.md", "B"),
  ]
  failing = each(0..40)
  with_files(files, () => {
    main_host().edit_disk(disk => { disk.failing_changes = [disk.changes_tried + failing] })
    if run_command("docs outline --apply").exit_code == 3 {
      expect run_command("docs outline --apply").exit_code == 0
      expect snapshot().listing() == ["a.md: B", "b.md: A [b](a.md)"]
    }
  })
}

test "a move is refused while one in a folder inside DOCS is unfinished" with scenarios {
  with_example(() => {
    write_file("docs/api/.docmove-work/old-0", "[a](../old/a.md)")
    expect run_command("docs outline --apply") == CommandResult {
      exit_code: 1,
      stderr: "docmove: a move in api was interrupted: run with --apply on that folder first\n",
    }
  })
}

test "whatever stops a move in an inner folder, a move around it breaks no link" with scenarios {
  files: List<(Str, [u8])> = [
    ("inner", "a.md -> c.md"),
    ("outer", "guide/\n  b.md"),
    ("docs/api/a.md", "[b](../b.md)"),
    ("docs/b.md", ""),
  ]
  with_files(files, () => {
    simulate(() => { _ = run_command("docs/api inner --apply") })
    _ = run_command("docs outer --apply")
    expect run_command("docs/api inner --apply").exit_code == 0
    expect run_command("docs outer --apply").exit_code == 0
    expect read_file("docs/api/c.md") == "[b](../guide/b.md)"
  })
}

test "a page can't move away from a redirect in an inner list, but another page can"
    with scenarios {
  list = "# kept by hand\nnot a redirect at all\n/a.md /g/a.md\n"
  files: List<(Str, [u8])> = [
    ("outline", "docs/\n  k/\n    docs/g/a.md\n"),
    ("other", "docs/\n  k/\n    docs/b.md\n"),
    ("repo/docs/g/a.md", "# A\n"),
    ("repo/docs/b.md", "# B\n"),
    ("repo/docs/redirects.txt", list),
  ]
  with_files(files, () => {
    expect run_command(each("repo outline", "repo outline --apply")) == CommandResult {
      exit_code: 1,
      stderr: "docmove: docs/g/a.md can't move, as a redirect in docs/redirects.txt leads to it\n",
    }

    expect run_command("repo other --apply").stdout == """
      move docs/b.md -> docs/k/b.md
      edit redirects.txt
            + /docs/b.md /docs/k/b.md
      note: docs/g/a.md isn't in the outline, and stays
      1 file to move, 1 to edit.
      Done.

      """
    expect read_file("repo/docs/redirects.txt") == list
  })
}

test "a folder can be carried into one inside it" with scenarios {
  files: List<(Str, [u8])> = [
    ("docs/api/a.md", "![p](img/p.png)\n[b](v1/b.md)\n"),
    ("docs/api/img/p.png", "used\n"),
    ("docs/api/p.png", "unused\n"),
    ("docs/api/v1/b.md", "# B\n"),
    ("docs/index.md", "[api](api/)\n"),
    ("outline", "api/\n  v1/\n    api/*\n  v2/  # to come\n"),
  ]
  with_files(files, () => {
    expect run_command("docs outline").stdout == """
      move api/a.md -> api/v1/a.md
          1 - ![p](img/p.png)
          1 + ![p](p-2.png)
          2 - [b](v1/b.md)
          2 + [b](b.md)
      move api/img/p.png -> api/v1/p-2.png
      move api/p.png -> api/v1/p.png
      remove api/img/
      edit redirects.txt
            + /api/a.md /api/v1/a.md
      note: index.md isn't in the outline, and stays
      note: outline line 4: nothing is listed under v2/
      3 files to move, 2 to edit.
      Nothing was changed. To do this, add --apply.

      """
  })
}

test "a carried file is refused if its name is taken" with scenarios {
  files: List<(Str, [u8])> = [
    ("docs/a/x.md", "# X\n"),
    ("docs/a/manual.pdf", "one\n"),
    ("docs/guide/y.md", "# Y\n"),
    ("docs/guide/Manual.pdf", "two\n"),
    ("outline", "guide/\n  a/*\n"),
  ]
  expect_refused(
    files,
    "a/manual.pdf can't move to guide/manual.pdf: guide/Manual.pdf would be there too",
  )
}

test "node_modules isn't carried" with scenarios {
  files: List<(Str, [u8])> = [
    ("docs/setup/a.md", "# A\n"),
    ("docs/setup/demo/node_modules/x/index.js", "x\n"),
    ("outline", "start/\n  setup/*\n"),
  ]
  expect_refused(
    files,
    "outline line 2: setup/demo/node_modules can't be carried: move it yourself",
  )
}

test "a misspelled folder is refused" with scenarios {
  files: List<(Str, [u8])> = [
    ("docs/setup/a.md", "# A\n"),
    ("docs/redirects.txt", "/setups.md /setup/a.md\n"),
    ("outline", "start/\n  setups/*\n"),
  ]
  expect_refused(files, "outline line 2: there's no folder setups")
}

test "a file isn't carried to where a second run would carry it on" with scenarios {
  files: List<(Str, [u8])> = [
    ("docs/drafts/new.md", "# New\n"),
    ("docs/guide/old.md", "# Old\n"),
    ("outline", "archive/\n  guide/*\nguide/\n  drafts/*\n"),
  ]
  expect_refused(
    files,
    "drafts/new.md can't move to guide/new.md: in a second run, outline line 2 would carry guide/new.md on",
  )
}

test "a folder is renamed with one line, and a second run has nothing to do" with scenarios {
  files: List<(Str, [u8])> = [
    (
      "docs/index.md",
      "[i](setup/install.md#top)\n[s](setup/samples/)\n[m](/setup/manual.pdf#page=2)\n",
    ),
    ("docs/setup/.pages", "title: Setup\n"),
    ("docs/setup/img/a.png", "a\n"),
    ("docs/setup/img/old.png", "old\n"),
    (
      "docs/setup/install.md",
      "# Top\n![a](img/a.png)\n[run](samples/run.sh)\n[home](../index.md)\n",
    ),
    ("docs/setup/linux/deb.md", "[i](../install.md)\n"),
    ("docs/setup/manual.pdf", "manual\n"),
    ("docs/setup/samples/run.sh", "true\n"),
    ("outline", "index.md\nguide/\n  start/\n    setup/*  # all of it\n"),
  ]
  with_files(files, () => {
    expect run_command("docs outline --apply").stdout == """
      edit index.md
          1 - [i](setup/install.md#top)
          1 + [i](guide/start/install.md#top)
          2 - [s](setup/samples/)
          2 + [s](guide/start/samples/)
          3 - [m](/setup/manual.pdf#page=2)
          3 + [m](/guide/start/manual.pdf#page=2)
      move setup/.pages -> guide/start/.pages
      move setup/img/a.png -> guide/start/a.png
      move setup/img/old.png -> guide/start/img/old.png
      move setup/install.md -> guide/start/install.md
          2 - ![a](img/a.png)
          2 + ![a](a.png)
          4 - [home](../index.md)
          4 + [home](../../index.md)
      move setup/linux/deb.md -> guide/start/linux/deb.md
      move setup/manual.pdf -> guide/start/manual.pdf
      move setup/samples/run.sh -> guide/start/samples/run.sh
      remove setup/
      remove setup/img/
      remove setup/linux/
      remove setup/samples/
      edit redirects.txt
            + /setup/install.md /guide/start/install.md
            + /setup/linux/deb.md /guide/start/linux/deb.md
      7 files to move, 3 to edit.
      Done.

      """
    expect read_file("docs/guide/start/.pages") == "title: Setup\n"
    expect run_command("docs outline --apply")
      == CommandResult { stdout: "0 files to move, 0 to edit.\n" }
  })
}

test "a folder can be shared out among several lines" with scenarios {
  files: List<(Str, [u8])> = [
    ("docs/blog/post.md", "[old](../old/)\n[api](../old/api/)\n"),
    ("docs/old/a.md", "# A\n"),
    ("docs/old/api/calls.md", "# Calls\n"),
    ("docs/old/api/faq.md", "[spec](spec.pdf)\n"),
    ("docs/old/api/spec.pdf", "spec\n"),
    ("docs/old/keep.md", "# Keep\n"),
    (
      "outline",
      "old/api/faq.md -> help.md\nguide/\n  old/*\nreference/\n  old/api/*\nold/\n  old/keep.md\nblog/\n  blog/*\n",
    ),
  ]
  with_files(files, () => {
    expect run_command("docs outline").stdout == """
      edit blog/post.md
          2 - [api](../old/api/)
          2 + [api](../reference/)
      move old/a.md -> guide/a.md
      move old/api/calls.md -> reference/calls.md
      move old/api/faq.md -> help.md
          1 - [spec](spec.pdf)
          1 + [spec](reference/spec.pdf)
      move old/api/spec.pdf -> reference/spec.pdf
      remove old/api/
      edit redirects.txt
            + /old/api/faq.md /help.md
            + /old/a.md /guide/a.md
            + /old/api/calls.md /reference/calls.md
      4 files to move, 3 to edit.
      Nothing was changed. To do this, add --apply.

      """
  })
}

const help_page = "# Help\n\n## Common questions\n"

test "a redirect keeps its heading when its page moves" with scenarios {
  files: List<(Str, [u8])> = [
    ("docs/help.md", help_page),
    ("docs/index.md", "[q](help.md#common-questions)\n"),
    ("docs/redirects.txt", "# Folded in by hand\n/faq.md /help.md#common-questions\n"),
    ("outline", "index.md\nsupport/\n  help.md\n"),
  ]
  with_files(files, () => {
    expect run_command("docs outline --apply").stdout == """
      move help.md -> support/help.md
      edit index.md
          1 - [q](help.md#common-questions)
          1 + [q](support/help.md#common-questions)
      edit redirects.txt
            - /faq.md /help.md#common-questions
            + /faq.md /support/help.md#common-questions
            + /help.md /support/help.md
      1 file to move, 2 to edit.
      Done.

      """
    expect read_file("docs/redirects.txt")
      == "# Folded in by hand\n/faq.md /support/help.md#common-questions\n/help.md /support/help.md\n"
    expect run_command("docs outline --apply")
      == CommandResult { stdout: "0 files to move, 0 to edit.\n" }
  })
}

test "a redirect keeps an odd heading when its page's folder is carried" with scenarios {
  files: List<(Str, [u8])> = [
    ("docs/lang/c#.md", "# C sharp\n"),
    (
      "docs/redirects.txt",
      "/linq.md /lang/c%23.md#Caf%c3%a9/../(x)?y#z\n/sharp.md /lang/c%23.md\n",
    ),
    ("outline", "reference/\n  lang/*\n"),
  ]
  with_files(files, () => {
    expect run_command("docs outline").stdout == """
      move lang/c#.md -> reference/c#.md
      remove lang/
      edit redirects.txt
            - /linq.md /lang/c%23.md#Caf%c3%a9/../(x)?y#z
            - /sharp.md /lang/c%23.md
            + /linq.md /reference/c%23.md#Caf%c3%a9/../(x)?y#z
            + /sharp.md /reference/c%23.md
            + /lang/c%23.md /reference/c%23.md
      1 file to move, 1 to edit.
      Nothing was changed. To do this, add --apply.

      """
  })
}

test "chains with headings are shortened, and only the changed lines are shown" with scenarios {
  files: List<(Str, [u8])> = [
    ("docs/help.md", help_page),
    (
      "docs/redirects.txt",
      "/a.md /b.md#one\n/b.md /c.md\n/c.md /help.md\n/d.md /e.md#two\n/e.md   /help.md#three\n/f.md /e.md\n",
    ),
    ("outline", "help.md\n"),
  ]
  with_files(files, () => {
    expect run_command("docs outline").stdout == """
      edit redirects.txt
            - /a.md /b.md#one
            - /b.md /c.md
            - /d.md /e.md#two
            - /f.md /e.md
            + /a.md /help.md#one
            + /b.md /help.md
            + /d.md /help.md#three
            + /f.md /help.md#three
      0 files to move, 1 to edit.
      Nothing was changed. To do this, add --apply.

      """
  })
}

test "a redirect to a heading is dropped when a page takes its old address" with scenarios {
  files: List<(Str, [u8])> = [
    ("docs/help.md", help_page),
    ("docs/new.md", "# Questions\n"),
    ("docs/redirects.txt", "/faq.md /help.md#common-questions\n"),
    ("outline", "help.md\nnew.md -> faq.md\n"),
  ]
  with_files(files, () => {
    expect run_command("docs outline").stdout == """
      move new.md -> faq.md
      edit redirects.txt
            - /faq.md /help.md#common-questions
            + /new.md /faq.md
      note: faq.md will be a different page, so that address has no redirect
      1 file to move, 1 to edit.
      Nothing was changed. To do this, add --apply.

      """
  })
}

test "a contradiction, a missing page and an empty heading are refused" with scenarios {
  (list, problem) = each(
    (
      "/faq.md /help.md#common-questions\n/faq.md /help.md\n",
      " line 2: that address already leads somewhere else",
    ),
    (
      "/faq.md /gone.md#common-questions\n",
      ": /faq.md leads to no page: correct its line, or remove it",
    ),
    (
      "/faq.md /help.md#common-questions\n/tips.md /help.md#\n",
      " line 2: expected /OLD-ADDRESS /NEW-ADDRESS",
    ),
  )
  files: List<(Str, [u8])> = [
    ("docs/help.md", help_page),
    ("docs/redirects.txt", list),
    ("outline", "support/\n  help.md\n"),
  ]
  expect_refused(files, "redirects.txt{problem}")
}

test "an outline that still lists a folded page is refused" with scenarios {
  (list, outline, line) = each(
    (
      "/misc/faq.md /support/faq.md\n/support/faq.md /help.md#common-questions\n",
      "support/\n  misc/faq.md\n",
      "2: misc/faq.md",
    ),
    ("/faq.md /help.md#common-questions\n", "help.md\nfaq.md\n", "2: faq.md"),
    ("/faq.md /help.md#common-questions\n", "faq.md\nhelp.md\n", "1: faq.md"),
    ("/faq.md /old.md#common-questions\n/old.md /help.md\n", "faq.md -> help.md\n", "1: faq.md"),
  )
  files: List<(Str, [u8])> = [
    ("docs/help.md", help_page),
    ("docs/redirects.txt", list),
    ("outline", outline),
  ]
  expect_refused(
    files,
    "outline line {line} was folded into help.md#common-questions: remove the line",
  )
}

test "links are repaired out of a folder that has DOCS's own name" with scenarios {
  files: List<(Str, [u8])> = [
    ("docs/docs/a.md", "# Top\n"),
    ("docs/docs/manual.pdf", "manual\n"),
    ("docs/docs/p.png", "picture\n"),
    ("docs/index.md", "![p](/docs/p.png)\n[a](/docs/a.md#top)\n[m](/docs/manual.pdf)\n"),
    ("docs/x/i.md", "[a](../docs/a.md)\n"),
    ("outline", "index.md\nx/i.md\ndocs/*\n"),
  ]
  with_files(files, () => {
    expect run_command("docs outline --apply").stdout == """
      move docs/a.md -> a.md
      move docs/manual.pdf -> manual.pdf
      move docs/p.png -> p.png
      edit index.md
          1 - ![p](/docs/p.png)
          1 + ![p](/p.png)
          2 - [a](/docs/a.md#top)
          2 + [a](/a.md#top)
          3 - [m](/docs/manual.pdf)
          3 + [m](/manual.pdf)
      move x/i.md -> i.md
          1 - [a](../docs/a.md)
          1 + [a](a.md)
      remove docs/
      remove x/
      edit redirects.txt
            + /x/i.md /i.md
            + /docs/a.md /a.md
      4 files to move, 3 to edit.
      Done.

      """
  })
}

test "a link from above DOCS follows its page into a folder that has DOCS's name" with scenarios {
  files: List<(Str, [u8])> = [
    ("docs/a.md", "# A\n"),
    ("docs/b.md", "# B\n"),
    ("docs/c.md", "# C\n"),
    (
      "docs/index.md",
      "[a](/docs/a.md)\n[b](/docs/b.md)\n[c](/docs/c.md)\n[d](../docs/c.md)\n[e](/a.md)\n",
    ),
    ("outline", "index.md\nc.md\ndocs/\n  a.md\ng/\n  b.md\n"),
  ]
  with_files(files, () => {
    expect run_command("docs outline").stdout == """
      move a.md -> docs/a.md
      move b.md -> g/b.md
      edit index.md
          1 - [a](/docs/a.md)
          1 + [a](/docs/docs/a.md)
          2 - [b](/docs/b.md)
          2 + [b](/docs/g/b.md)
          5 - [e](/a.md)
          5 + [e](/docs/a.md)
      edit redirects.txt
            + /a.md /docs/a.md
            + /b.md /g/b.md
      2 files to move, 2 to edit.
      Nothing was changed. To do this, add --apply.

      """
  })
}

test "a link that leaves DOCS only gains or loses ../" with scenarios {
  page = """
    [api](../apidocs/$\{project.version}/index.html#top)
    [old](../%VERSION%/x.html)
    [menu](../caf%c3%a9/a,b.pdf)
    [site](../\{\{v}}/x.html)

    See <a href="../<%= v %>/x.html">this</a>.

    """
  files: List<(Str, [u8])> = [
    ("docs/a.md", page),
    ("docs/k/b.md", `[v](../../{version}/)`),
    ("outline", "k/b.md\ng/\n  a.md\n"),
  ]
  with_files(files, () => {
    expect run_command("docs outline").stdout == """
      move a.md -> g/a.md
          1 - [api](../apidocs/$\{project.version}/index.html#top)
          1 + [api](../../apidocs/$\{project.version}/index.html#top)
          2 - [old](../%VERSION%/x.html)
          2 + [old](../../%VERSION%/x.html)
          3 - [menu](../caf%c3%a9/a,b.pdf)
          3 + [menu](../../caf%c3%a9/a,b.pdf)
          6 - See <a href="../<%= v %>/x.html">this</a>.
          6 + See <a href="../../<%= v %>/x.html">this</a>.
      move k/b.md -> b.md
          1 - [v](../../\{version}/)
          1 + [v](../\{version}/)
      remove k/
      edit redirects.txt
            + /k/b.md /b.md
            + /a.md /g/a.md
      2 files to move, 3 to edit.
      Nothing was changed. To do this, add --apply.

      """
  })
}

test ". and .. stay with their folder when a page of its name is renamed" with scenarios {
  files: List<(Str, [u8])> = [
    ("docs/examples.md", "# Examples\n"),
    ("docs/examples/a.md", "[all](.)\n[page](../examples)\n"),
    ("docs/examples/sub/b.md", "[up](..#top)\n"),
    ("outline", "examples.md -> overview.md\nexamples/\n  examples/*\n"),
  ]
  with_files(files, () => {
    expect run_command("docs outline").stdout == """
      move examples.md -> overview.md
      edit examples/a.md
          2 - [page](../examples)
          2 + [page](../overview)
      edit redirects.txt
            + /examples.md /overview.md
      note: examples/a.md:1: . is taken to mean the folder, not examples.md
      note: examples/sub/b.md:1: ..#top is taken to mean the folder, not examples.md
      1 file to move, 2 to edit.
      Nothing was changed. To do this, add --apply.

      """
  })
}

test ". and .. keep their folder when they move, and follow one that's carried" with scenarios {
  files: List<(Str, [u8])> = [
    ("docs/examples.md", "# Examples\n"),
    ("docs/examples/a.md", "[all](.)\n"),
    ("docs/examples/sub/b.md", "[up](..)\n"),
    ("docs/tools.md", "# Tools\n"),
    ("docs/tools/c.md", "[all](.)\n"),
    ("docs/tools/run.sh", "true\n"),
    ("outline", "examples.md\ntools.md\ng/\n  tools/c.md\nk/\n  examples/*\n"),
  ]
  with_files(files, () => {
    expect run_command("docs outline").stdout == """
      move examples/a.md -> k/a.md
      move examples/sub/b.md -> k/sub/b.md
      move tools/c.md -> g/c.md
          1 - [all](.)
          1 + [all](../tools/)
      remove examples/
      remove examples/sub/
      edit redirects.txt
            + /tools/c.md /g/c.md
            + /examples/a.md /k/a.md
            + /examples/sub/b.md /k/sub/b.md
      3 files to move, 2 to edit.
      Nothing was changed. To do this, add --apply.

      """
  })
}

test "front matter that begins with a blank line is left, and noted" with scenarios {
  files: List<(Str, [u8])> = [
    ("docs/a.md", "---\n\nsummary: \"see [b](b.md)\"\nsample: |\n  ```\n---\n[b](b)\n"),
    ("docs/b.md", "# B\n"),
    ("docs/c.md", "+++\n\nsummary = \"see [b](b.md)\"\n+++\n"),
    ("docs/d.md", "---\n\nSee [b](b.md).\n\n---\n"),
    ("outline", "a.md\nc.md\nd.md\ng/\n  b.md\n"),
  ]
  with_files(files, () => {
    expect run_command("docs outline").stdout == """
      edit a.md
          7 - [b](b)
          7 + [b](g/b)
      move b.md -> g/b.md
      edit d.md
          3 - See [b](b.md).
          3 + See [b](g/b.md).
      edit redirects.txt
            + /b.md /g/b.md
      note: a.md:3: b.md will be out of date, but isn't a link
      note: c.md:3: b.md will be out of date, but isn't a link
      1 file to move, 3 to edit.
      Nothing was changed. To do this, add --apply.

      """
  })
}

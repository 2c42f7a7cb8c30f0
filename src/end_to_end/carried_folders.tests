// The outline's `folder/*` lines.
import server/scenarios { CommandResult, read_file, run_command }
import /src/main
import /src/sprawl { File }
import ./machine { expect_refused, snapshot, with_files }

test "a folder can be carried into one inside it" with scenarios {
  files: List<(Str, [u8])> = [
    ("docs/api/a.md", "![p](img/p.png)\n[b](v1/b.md)\n"),
    ("docs/api/img/p.png", "used\n"),
    ("docs/api/p.png", "unused\n"),
    ("docs/api/v1/b.md", "# B\n"),
    ("docs/index.md", "[api](api/)\n"),
    ("outline", "api/\n  v1/\n    api/*\n  v2/  # to come\n"),
  ]
  with_files(files, () => {
    expect run_command("docs outline").stdout == """
      move api/a.md -> api/v1/a.md
          1 - ![p](img/p.png)
          1 + ![p](p-2.png)
          2 - [b](v1/b.md)
          2 + [b](b.md)
      move api/img/p.png -> api/v1/p-2.png
      move api/p.png -> api/v1/p.png
      remove api/img/
      edit redirects.txt
            + /api/a.md /api/v1/a.md
      note: index.md isn't in the outline, and stays
      note: outline line 4: nothing is listed under v2/
      3 files to move, 2 to edit.
      Nothing was changed. To do this, add --apply.

      """
  })
}

test "a carried file is refused if its name is taken" with scenarios {
  files: List<(Str, [u8])> = [
    ("docs/a/x.md", "# X\n"),
    ("docs/a/manual.pdf", "one\n"),
    ("docs/guide/y.md", "# Y\n"),
    ("docs/guide/Manual.pdf", "two\n"),
    ("outline", "guide/\n  a/*\n"),
  ]
  expect_refused(
    files,
    "a/manual.pdf can't move to guide/manual.pdf: guide/Manual.pdf would be there too",
  )
}

test "node_modules isn't carried" with scenarios {
  files: List<(Str, [u8])> = [
    ("docs/setup/a.md", "# A\n"),
    ("docs/setup/demo/node_modules/x/index.js", "x\n"),
    ("outline", "start/\n  setup/*\n"),
  ]
  expect_refused(
    files,
    "outline line 2: setup/demo/node_modules can't be carried: move it yourself",
  )
}

test "a misspelled folder is refused" with scenarios {
  files: List<(Str, [u8])> = [
    ("docs/setup/a.md", "# A\n"),
    ("docs/redirects.txt", "/setups.md /setup/a.md\n"),
    ("outline", "start/\n  setups/*\n"),
  ]
  expect_refused(files, "outline line 2: there's no folder setups")
}

test "a file isn't carried to where a second run would carry it on" with scenarios {
  files: List<(Str, [u8])> = [
    ("docs/drafts/new.md", "# New\n"),
    ("docs/guide/old.md", "# Old\n"),
    ("outline", "archive/\n  guide/*\nguide/\n  drafts/*\n"),
  ]
  expect_refused(
    files,
    "drafts/new.md can't move to guide/new.md: in a second run, outline line 2 would carry guide/new.md on",
  )
}

test "a folder is renamed with one line, and a second run has nothing to do" with scenarios {
  files: List<(Str, [u8])> = [
    (
      "docs/index.md",
      "[i](setup/install.md#top)\n[s](setup/samples/)\n[m](/setup/manual.pdf#page=2)\n",
    ),
    ("docs/setup/.pages", "title: Setup\n"),
    ("docs/setup/img/a.png", "a\n"),
    ("docs/setup/img/old.png", "old\n"),
    (
      "docs/setup/install.md",
      "# Top\n![a](img/a.png)\n[run](samples/run.sh)\n[home](../index.md)\n",
    ),
    ("docs/setup/linux/deb.md", "[i](../install.md)\n"),
    ("docs/setup/manual.pdf", "manual\n"),
    ("docs/setup/samples/run.sh", "true\n"),
    ("outline", "index.md\nguide/\n  start/\n    setup/*  # all of it\n"),
  ]
  with_files(files, () => {
    expect run_command("docs outline --apply").stdout == """
      edit index.md
          1 - [i](setup/install.md#top)
          1 + [i](guide/start/install.md#top)
          2 - [s](setup/samples/)
          2 + [s](guide/start/samples/)
          3 - [m](/setup/manual.pdf#page=2)
          3 + [m](/guide/start/manual.pdf#page=2)
      move setup/.pages -> guide/start/.pages
      move setup/img/a.png -> guide/start/a.png
      move setup/img/old.png -> guide/start/img/old.png
      move setup/install.md -> guide/start/install.md
          2 - ![a](img/a.png)
          2 + ![a](a.png)
          4 - [home](../index.md)
          4 + [home](../../index.md)
      move setup/linux/deb.md -> guide/start/linux/deb.md
      move setup/manual.pdf -> guide/start/manual.pdf
      move setup/samples/run.sh -> guide/start/samples/run.sh
      remove setup/
      remove setup/img/
      remove setup/linux/
      remove setup/samples/
      edit redirects.txt
            + /setup/install.md /guide/start/install.md
            + /setup/linux/deb.md /guide/start/linux/deb.md
      7 files to move, 3 to edit.
      Done.

      """
    expect read_file("docs/guide/start/.pages") == "title: Setup\n"
    expect run_command("docs outline --apply")
      == CommandResult { stdout: "0 files to move, 0 to edit.\n" }
  })
}

test "a folder can be shared out among several lines" with scenarios {
  files: List<(Str, [u8])> = [
    ("docs/blog/post.md", "[old](../old/)\n[api](../old/api/)\n"),
    ("docs/old/a.md", "# A\n"),
    ("docs/old/api/calls.md", "# Calls\n"),
    ("docs/old/api/faq.md", "[spec](spec.pdf)\n"),
    ("docs/old/api/spec.pdf", "spec\n"),
    ("docs/old/keep.md", "# Keep\n"),
    (
      "outline",
      "old/api/faq.md -> help.md\nguide/\n  old/*\nreference/\n  old/api/*\nold/\n  old/keep.md\nblog/\n  blog/*\n",
    ),
  ]
  with_files(files, () => {
    expect run_command("docs outline").stdout == """
      edit blog/post.md
          2 - [api](../old/api/)
          2 + [api](../reference/)
      move old/a.md -> guide/a.md
      move old/api/calls.md -> reference/calls.md
      move old/api/faq.md -> help.md
          1 - [spec](spec.pdf)
          1 + [spec](reference/spec.pdf)
      move old/api/spec.pdf -> reference/spec.pdf
      remove old/api/
      edit redirects.txt
            + /old/api/faq.md /help.md
            + /old/a.md /guide/a.md
            + /old/api/calls.md /reference/calls.md
      4 files to move, 3 to edit.
      Nothing was changed. To do this, add --apply.

      """
  })
}

// Says whether the moves lead from this path back to it.
fn trades_places(path: Str, paths: Map<Text, Text>) -> Bool {
  var at = paths[path]
  for _ in 0..paths.size {
    if at == path { return true }
    at = paths.get(at) else return false
  }

  false
}

test "a second run moves no file that the first one carried" (seed: u64) with scenarios {
  before = sprawl.new(seed, carries: true)
  scenarios.run(main.main, autostart: false, () => {
    before.write()
    run = run_command("docs outline --apply")
    if run.exit_code != 0 { return }
    first = before.new_paths(snapshot())
    _ = run_command("docs outline --apply")
    second = before.new_paths(snapshot())
    for File { path, is_carried, .. } in before.files {
      if not is_carried or first[path] == path or trades_places(path, first) { continue }

      // A broken link may have come to reach a picture, which is then placed by its user.
      is_used = path.ends_with(".png") and run.stdout.contains("but will reach {first[path]}\n")
      expect second[path] == first[path] or is_used
    }
  })
}

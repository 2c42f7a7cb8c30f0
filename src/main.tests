// The command's output and exit codes. The files in end_to_end/ run it for each kind of rule.
import server/scenarios { CommandResult, run_command }
import ./end_to_end/machine { example_after, expect_refused, snapshot, with_example, with_files }

test "the preview shows moves and changed lines together" with scenarios {
  files: List<(Str, [u8])> = [
    ("outline", "guide/\n  a.md -> start.md\nb.md"),
    ("docs/a.md", "# A\nSee [b](b.md#top).\r\n"),
    ("docs/b.md", "\u{1b}[a](../docs/a.md)\n[x](x.md)"),
    ("docs/c.md", ""),
    ("docs/node_modules/d.md", ""),
  ]
  with_files(files, () => {
    expect run_command("docs outline").stdout == """
      move a.md -> guide/start.md
          2 - See [b](b.md#top).
          2 + See [b](../b.md#top).
      edit b.md
          1 - \u{fffd}[a](../docs/a.md)
          1 + \u{fffd}[a](guide/start.md)
      edit redirects.txt
            + /a.md /guide/start.md
      note: b.md:2: x.md reaches no file, and is left as it is
      note: c.md isn't in the outline, and stays
      1 file to move, 3 to edit.
      Nothing was changed. To do this, add --apply.

      """
  })
}

test "a bad outline exits with 1, and a missing file with 2" with scenarios {
  with_files([("outline", "b.md"), ("docs/a.md", "")], () => {
    expect run_command("docs outline")
      == CommandResult { exit_code: 1, stderr: "docmove: outline line 1: there's no page b.md\n" }
    expect run_command("docs x")
      == CommandResult { exit_code: 2, stderr: "docmove: \"x\": no such file or folder\n" }
    expect run_command("--help").stdout.contains("usage")
  })
}

test "applying does what the preview showed, and a second run has nothing to do" with scenarios {
  with_example(() => {
    before = snapshot()
    shown = run_command("docs outline").stdout
    expect snapshot() == before and shown.contains("\nremove old/\n")
    expect run_command("docs outline --apply") == CommandResult {
      stdout: shown.replace("Nothing was changed. To do this, add --apply", "Done"),
    }

    expect snapshot().listing() == example_after
    expect run_command("docs outline --apply").stdout.ends_with("0 files to move, 0 to edit.\n")
    expect snapshot().listing() == example_after
  })
}

test "the notes come in the order of their kinds" with scenarios {
  files: List<(Str, [u8])> = [
    ("docs/a.md", "[b](b.md)\n[old](old/)\n"),
    ("docs/b.md", "# B\n"),
    ("docs/mkdocs.yml", "nav:\n- old/c.md\n"),
    ("docs/old/c.md", "# C\n"),
    ("docs/z.md", "# Z\n"),
    ("outline", "a.md -> b.md\nb.md -> a.md\nold/c.md\nlater/\n"),
  ]
  with_files(files, () => {
    expect run_command("docs outline").stdout == """
      move a.md -> b.md
          1 - [b](b.md)
          1 + [b](a.md)
      move b.md -> a.md
      move old/c.md -> c.md
      edit redirects.txt
            + /old/c.md /c.md
      note: z.md isn't in the outline, and stays
      note: mkdocs.yml:2: old/c.md will be out of date, but isn't a link
      note: b.md will be a different page, so that address has no redirect
      note: a.md will be a different page, so that address has no redirect
      note: a.md links to the folder old, which will be empty
      note: outline line 4: nothing is listed under later/
      3 files to move, 2 to edit.
      Nothing was changed. To do this, add --apply.

      """
  })
}

test "an indent that matches no line above is refused" with scenarios {
  files: List<(Str, [u8])> = [
    ("docs/a.md", "# A\n"),
    ("docs/b.md", "# B\n"),
    ("outline", "guide/\n    a.md\n  b.md\n"),
  ]
  expect_refused(files, "outline line 3: the indent matches no line above")
}

const readme: [u8] = embed "../README.md"
const example = embed "../example/"

test "the README shows its example's outline and preview as they are" with scenarios {
  with_files(example.map(((name, text)) => (name[..], text[..])), () => {
    outline = scenarios.read_file("outline.txt") else panic("the example has an outline")
    run = run_command("docs outline.txt")
    expect run.exit_code == 0
    for shown in [outline, run.stdout] {
      expect readme.contains("\n\n{shown.lines().map(line => "    {line}\n").join("")}\n")
    }
  })
}

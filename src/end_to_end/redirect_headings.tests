// Redirects that lead to a heading, as a folded page's does.
import server/scenarios { CommandResult, read_file, run_command }
import ./machine { expect_refused, with_files }

const help_page = "# Help\n\n## Common questions\n"

test "a redirect keeps its heading when its page moves" with scenarios {
  files: List<(Str, [u8])> = [
    ("docs/help.md", help_page),
    ("docs/index.md", "[q](help.md#common-questions)\n"),
    ("docs/redirects.txt", "# Folded in by hand\n/faq.md /help.md#common-questions\n"),
    ("outline", "index.md\nsupport/\n  help.md\n"),
  ]
  with_files(files, () => {
    expect run_command("docs outline --apply").stdout == """
      move help.md -> support/help.md
      edit index.md
          1 - [q](help.md#common-questions)
          1 + [q](support/help.md#common-questions)
      edit redirects.txt
            - /faq.md /help.md#common-questions
            + /faq.md /support/help.md#common-questions
            + /help.md /support/help.md
      1 file to move, 2 to edit.
      Done.

      """
    expect read_file("docs/redirects.txt")
      == "# Folded in by hand\n/faq.md /support/help.md#common-questions\n/help.md /support/help.md\n"
    expect run_command("docs outline --apply")
      == CommandResult { stdout: "0 files to move, 0 to edit.\n" }
  })
}

test "a redirect keeps an odd heading when its page's folder is carried" with scenarios {
  files: List<(Str, [u8])> = [
    ("docs/lang/c#.md", "# C sharp\n"),
    (
      "docs/redirects.txt",
      "/linq.md /lang/c%23.md#Caf%c3%a9/../(x)?y#z\n/sharp.md /lang/c%23.md\n",
    ),
    ("outline", "reference/\n  lang/*\n"),
  ]
  with_files(files, () => {
    expect run_command("docs outline").stdout == """
      move lang/c#.md -> reference/c#.md
      remove lang/
      edit redirects.txt
            - /linq.md /lang/c%23.md#Caf%c3%a9/../(x)?y#z
            - /sharp.md /lang/c%23.md
            + /linq.md /reference/c%23.md#Caf%c3%a9/../(x)?y#z
            + /sharp.md /reference/c%23.md
            + /lang/c%23.md /reference/c%23.md
      1 file to move, 1 to edit.
      Nothing was changed. To do this, add --apply.

      """
  })
}

test "chains with headings are shortened, and only the changed lines are shown" with scenarios {
  files: List<(Str, [u8])> = [
    ("docs/help.md", help_page),
    (
      "docs/redirects.txt",
      "/a.md /b.md#one\n/b.md /c.md\n/c.md /help.md\n/d.md /e.md#two\n/e.md   /help.md#three\n/f.md /e.md\n",
    ),
    ("outline", "help.md\n"),
  ]
  with_files(files, () => {
    expect run_command("docs outline").stdout == """
      edit redirects.txt
            - /a.md /b.md#one
            - /b.md /c.md
            - /d.md /e.md#two
            - /f.md /e.md
            + /a.md /help.md#one
            + /b.md /help.md
            + /d.md /help.md#three
            + /f.md /help.md#three
      0 files to move, 1 to edit.
      Nothing was changed. To do this, add --apply.

      """
  })
}

test "a redirect to a heading is dropped when a page takes its old address" with scenarios {
  files: List<(Str, [u8])> = [
    ("docs/help.md", help_page),
    ("docs/new.md", "# Questions\n"),
    ("docs/redirects.txt", "/faq.md /help.md#common-questions\n"),
    ("outline", "help.md\nnew.md -> faq.md\n"),
  ]
  with_files(files, () => {
    expect run_command("docs outline").stdout == """
      move new.md -> faq.md
      edit redirects.txt
            - /faq.md /help.md#common-questions
            + /new.md /faq.md
      note: faq.md will be a different page, so that address has no redirect
      1 file to move, 1 to edit.
      Nothing was changed. To do this, add --apply.

      """
  })
}

test "a contradiction, a missing page and an empty heading are refused" with scenarios {
  (list, problem) = each(
    (
      "/faq.md /help.md#common-questions\n/faq.md /help.md\n",
      " line 2: that address already leads somewhere else",
    ),
    (
      "/faq.md /gone.md#common-questions\n",
      ": /faq.md leads to no page: correct its line, or remove it",
    ),
    (
      "/faq.md /help.md#common-questions\n/tips.md /help.md#\n",
      " line 2: expected /OLD-ADDRESS /NEW-ADDRESS",
    ),
  )
  files: List<(Str, [u8])> = [
    ("docs/help.md", help_page),
    ("docs/redirects.txt", list),
    ("outline", "support/\n  help.md\n"),
  ]
  expect_refused(files, "redirects.txt{problem}")
}

test "an outline that still lists a folded page is refused" with scenarios {
  (list, outline, line) = each(
    (
      "/misc/faq.md /support/faq.md\n/support/faq.md /help.md#common-questions\n",
      "support/\n  misc/faq.md\n",
      "2: misc/faq.md",
    ),
    ("/faq.md /help.md#common-questions\n", "help.md\nfaq.md\n", "2: faq.md"),
    ("/faq.md /help.md#common-questions\n", "faq.md\nhelp.md\n", "1: faq.md"),
    ("/faq.md /old.md#common-questions\n/old.md /help.md\n", "faq.md -> help.md\n", "1: faq.md"),
  )
  files: List<(Str, [u8])> = [
    ("docs/help.md", help_page),
    ("docs/redirects.txt", list),
    ("outline", outline),
  ]
  expect_refused(
    files,
    "outline line {line} was folded into help.md#common-questions: remove the line",
  )
}

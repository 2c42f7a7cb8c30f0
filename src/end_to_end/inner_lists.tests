// The moves that a redirects.txt in a folder inside DOCS stops.
import server/scenarios { CommandResult, read_file, run_command }
import ./machine { with_files }

test "a page can't move away from a redirect in an inner list, but another page can"
    with scenarios {
  list = "# kept by hand\nnot a redirect at all\n/a.md /g/a.md\n"
  files: List<(Str, [u8])> = [
    ("outline", "docs/\n  k/\n    docs/g/a.md\n"),
    ("other", "docs/\n  k/\n    docs/b.md\n"),
    ("repo/docs/g/a.md", "# A\n"),
    ("repo/docs/b.md", "# B\n"),
    ("repo/docs/redirects.txt", list),
  ]
  with_files(files, () => {
    expect run_command(each("repo outline", "repo outline --apply")) == CommandResult {
      exit_code: 1,
      stderr: "docmove: docs/g/a.md can't move, as a redirect in docs/redirects.txt leads to it\n",
    }

    expect run_command("repo other --apply").stdout == """
      move docs/b.md -> docs/k/b.md
      edit redirects.txt
            + /docs/b.md /docs/k/b.md
      note: docs/g/a.md isn't in the outline, and stays
      1 file to move, 1 to edit.
      Done.

      """
    expect read_file("repo/docs/redirects.txt") == list
  })
}

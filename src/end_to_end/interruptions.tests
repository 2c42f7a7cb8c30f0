// A move that's stopped by a crash or a disk error, or that meets another run.
import server/scenarios {
  CommandResult, check_concurrent, main_host, read_file, run_command, write_file,
}
import ./machine { example_after, snapshot, with_example, with_files }

test "whatever fails, running it again completes the move" with scenarios {
  with_example(() => {
    simulate(() => { _ = run_command("docs outline --apply") })
    expect run_command("docs outline --apply").exit_code == 0
    expect snapshot().listing() == example_after
  })
}

test "two runs at once act as if one ran after the other" with scenarios {
  with_example(
    () => check_concurrent("docs outline --apply", each("docs another --apply", "docs another"))
  )
}

test "a preview doesn't describe a move that's half made" with scenarios {
  with_example(() => {
    write_file("docs/.docmove-{each("work", "done")}/new-0", "")
    expect run_command("docs outline") == CommandResult {
      exit_code: 1,
      stderr: "docmove: an earlier move was interrupted: run with --apply to complete it\n",
    }
  })
}

test "a damaged journal exits with 3, and keeps its files" with scenarios {
  with_example(() => {
    write_file("docs/.docmove-work/finish.json", "?")
    write_file("docs/.docmove-work/old-0", "text")
    expect run_command("docs outline --apply").exit_code == 3
    expect read_file("docs/.docmove-work/old-0") == "text"
  })
}

test "running it again after exit code 3 doesn't trade two pages back" with scenarios {
  files: List<(Str, [u8])> = [
    ("outline", "a.md -> b.md\nb.md -> a.md"),
    ("docs/a.md", "A [b](b.md)"),
    ("docs/b.md", "B"),
  ]
  failing = each(0..40)
  with_files(files, () => {
    main_host().edit_disk(disk => { disk.failing_changes = [disk.changes_tried + failing] })
    if run_command("docs outline --apply").exit_code == 3 {
      expect run_command("docs outline --apply").exit_code == 0
      expect snapshot().listing() == ["a.md: B", "b.md: A [b](a.md)"]
    }
  })
}

test "a move is refused while one in a folder inside DOCS is unfinished" with scenarios {
  with_example(() => {
    write_file("docs/api/.docmove-work/old-0", "[a](../old/a.md)")
    expect run_command("docs outline --apply") == CommandResult {
      exit_code: 1,
      stderr: "docmove: a move in api was interrupted: run with --apply on that folder first\n",
    }
  })
}

test "whatever stops a move in an inner folder, a move around it breaks no link" with scenarios {
  files: List<(Str, [u8])> = [
    ("inner", "a.md -> c.md"),
    ("outer", "guide/\n  b.md"),
    ("docs/api/a.md", "[b](../b.md)"),
    ("docs/b.md", ""),
  ]
  with_files(files, () => {
    simulate(() => { _ = run_command("docs/api inner --apply") })
    _ = run_command("docs outer --apply")
    expect run_command("docs/api inner --apply").exit_code == 0
    expect run_command("docs outer --apply").exit_code == 0
    expect read_file("docs/api/c.md") == "[b](../guide/b.md)"
  })
}

test "a move that an earlier release left unfinished is finished" with scenarios {
  files: List<(Str, [u8])> = [
    (
      "docs/.docmove-work/finish.json",
      `{"steps":[{"from":"a.md","to":"g/a.md","is_rewritten":false}],"emptied_folders":[]}`,
    ),
    ("docs/.docmove-work/old-0", "# A\n"),
    ("docs/b.md", "# B\n"),
    ("outline", "k/\n  b.md\n"),
  ]
  with_files(files, () => {
    expect run_command("docs outline").exit_code == 1
    expect run_command("docs outline --apply")
      == CommandResult { stdout: "Finished an interrupted move, and did nothing else.\n" }
    expect snapshot().listing() == ["b.md: # B\n", "g/a.md: # A\n"]
    expect not snapshot().folders.has(".docmove-work")
  })
}

// The moves that a redirects.txt in a folder inside DOCS stops.
import random
import server/scenarios { CommandResult, read_file, run_command }
import /src/browser { Browser, encoded, folder_of, folders_above, is_page }
import /src/main
import /src/samples
import /src/sprawl { File }
import ./every_link_form { check_rules }
import ./machine { expect_refused, snapshot, with_files }

test "a page can't move away from a redirect in an inner list, but another page can"
    with scenarios {
  list = "# kept by hand\nnot a redirect at all\n/a.md /g/a.md\n"
  files: List<(Str, [u8])> = [
    ("outline", "docs/\n  k/\n    docs/g/a.md\n"),
    ("other", "docs/\n  k/\n    docs/b.md\n"),
    ("repo/docs/g/a.md", "# A\n"),
    ("repo/docs/b.md", "# B\n"),
    ("repo/docs/redirects.txt", list),
  ]
  with_files(files, () => {
    expect run_command(each("repo outline", "repo outline --apply")) == CommandResult {
      exit_code: 1,
      stderr: "docmove: docs/g/a.md can't move, as a redirect in docs/redirects.txt leads to it\n",
    }

    expect run_command("repo other --apply").stdout == """
      move docs/b.md -> docs/k/b.md
      edit redirects.txt
            + /docs/b.md /docs/k/b.md
      note: docs/g/a.md isn't in the outline, and stays
      1 file to move, 1 to edit.
      Done.

      """
    expect read_file("repo/docs/redirects.txt") == list
  })
}

test "a move is refused just if an inner list leads to the page" (seed: u64) with scenarios {
  var before = sprawl.new(seed), rng = random.new(seed)
  paths = before.files.map(file => copy file.path)
  folder = samples.one_of(edit rng, paths.flat_map(path => folders_above(path)))
  if folder.is_empty() { return }

  // Some of these name nothing from that folder, though they would from the top.
  inside = paths.filter(path => path.starts_with("{folder}/"))
  destinations = [samples.one_of(edit rng, inside), samples.one_of(edit rng, paths)].map(path => {
    below = path.trim_prefix("{folder}/")
    encoded(samples.one_of(edit rng, [below, below, below.trim_suffix(".md"), folder_of(below)]))
  })

  others = paths
    .map(path => encoded(path.trim_prefix("{folder}/")))
    .flat_map(path => ["# /{path}", "/{path} /gone.md", "/old /{path} 301", "/old {path}"])
  heading = samples.one_of(edit rng, ["", "#top"])
  lines = destinations.map(to => "/old /{to}{heading}") + others + ["\n{paths.size}"]
  list = "{folder}/redirects.txt"
  start = samples.one_of(edit rng, ["", "\u{feff}"])
  before.files.push(File { path: list, parts: [start + lines.join("\r\n")] })
  if before.has_clash() { return }

  // A destination is read with the list's folder as the top, so it names nothing outside that.
  links = destinations.map(to => "{"{encoded(folder)}/{to}".trim_suffix("/")}")
  old_site = Browser { files: inside, folders: [] }
  problems = before.files
    .filter(file => file.path_in_outline() != file.path)
    .filter(page => links.any(link => old_site.reached("", link) == page.path))
    .map(page => "docmove: {page.path} can't move, as a redirect in {list} leads to it")
  scenarios.run(main.main, autostart: false, () => {
    before.write()
    untouched = snapshot()
    run = run_command("docs outline --apply")
    after = snapshot()
    expect run.stderr.lines().map(line => copy line).sorted() == problems.sorted()
    if not problems.is_empty() {
      expect run.exit_code == 1 and after == untouched
      return
    }

    check_rules(before, after)
    new_site = Browser { files: after.files.keys(), folders: [] }
    for link in links {
      if old_site.reached("", link) is some(page) and is_page(page) {
        expect new_site.reached("", link) is some(found) and is_page(found)
      }
    }
  })
}

test "a carried file can't take the short name by which an inner list leads to a page"
    with scenarios {
  files: List<(Str, [u8])> = [
    ("docs/a/x.html", "<p>x</p>\n"),
    ("docs/v/x.md", "# X\n"),
    ("docs/v/redirects.txt", "/old /x.html\n"),
    ("outline", "v/\n  a/*\n"),
  ]
  expect_refused(
    files,
    "a/x.html can't move to v/x.html: a redirect in v/redirects.txt leads to v/x.md by that name",
  )
}

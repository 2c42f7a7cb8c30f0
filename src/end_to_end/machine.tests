// Runs the real main on a simulated machine, whose DOCS is the folder `docs`.
import server/scenarios { CommandResult, main_host, run_command }
import /src/browser { Browser, decoded, folders_above }
import /src/main

pub fn with_files(files: [(Str, [u8])], scene: fn()) {
  scenarios.run(main.main, autostart: false, files: files, scene)
}

// All that's in DOCS, by its path there.
pub data Snapshot { files: Map<Text, Text>, folders: Set<Text> }

pub fn snapshot() -> Snapshot {
  main_host().edit_disk(disk => {
    var found = Snapshot { files: Map(), folders: Set.of(["{""}"]) }
    for path, text in disk.files {
      below = path.strip_prefix("docs/") else continue
      found.files[below] = text.utf8_lossy()
      found.folders.extend(folders_above(below))  // The disk only lists these once it's been used.
    }

    for path, _ in disk.folders {
      if path.strip_prefix("docs/") is some(below) { found.folders.add(below) }
    }

    found
  })
}

pub fn Snapshot.listing(self) -> List<Text> {
  @files.map((path, text) => "{path}: {text}").sorted()
}

pub fn Snapshot.redirect_list(self) -> Text { @files.get("redirects.txt") else "" }

pub fn Snapshot.redirects(self) -> Map<Text, Text> {
  Map.of(@redirect_list().lines(), line => {
    (from, some(to)) = line.trim_prefix("/").cut_text(" /") else panic("it has two addresses")
    (decoded(from), decoded(to))
  })
}

// This reads links as the next run will.
pub fn Snapshot.browser(self) -> Browser {
  Browser {
    files: @files.keys(),
    folders: @folders.keys(),
    redirects: @redirects(),
    ignores_case: true,
  }
}

// The file `outline` has to be refused with and without --apply, and nothing may change.
pub fn expect_refused(files: [(Str, [u8])], problem: Str) {
  with_files(files, () => {
    before = snapshot()
    expect run_command(each("docs outline", "docs outline --apply"))
      == CommandResult { exit_code: 1, stderr: "docmove: {problem}\n" }
    expect snapshot() == before
  })
}

// The file `outline` moves a page and its picture, and leaves `example_after`.
pub fn with_example(scene: fn()) {
  files: List<(Str, [u8])> = [
    ("outline", "guide/\n  old/a.md\n"),
    ("another", "b.md -> c.md\n"),
    ("docs/old/a.md", "![](p.png) [b](../b.md#x)"),
    ("docs/old/p.png", "P"),
    ("docs/b.md", "[a](old/a.md)"),
  ]
  with_files(files, scene)
}

pub const example_after: List<Text> = [
  "b.md: [a](guide/a.md)",
  "guide/a.md: ![](p.png) [b](../b.md#x)",
  "guide/p.png: P",
  "redirects.txt: /old/a.md /guide/a.md\n",
]

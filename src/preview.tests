import random
import server/scenarios { run_command }
import ./browser { folders_above }
import ./end_to_end/machine { Snapshot, snapshot }
import ./helpers
import ./main
import ./samples
import ./sprawl { Sprawl }

fn as_shown(line: Str) -> Text {
  printf.replace_control_chars(line.trim_end().replace("\t", "    "))
}

fn lines_in(page: Str) -> List<Text> {
  page.replace("\r\n", "\n").replace("\r", "\n").split('\n').map(line => "{line}")
}

// Describes what happened to a file, from its text before and after alone.
fn file_change(from: Str, to: Str, old_text: Str, new_text: Str) -> Text? {
  if from == to and old_text == new_text { return none }
  var change = if from == to { "edit {from}" } else { "move {from} -> {to}" }
  old_lines = lines_in(old_text)
  new_lines = lines_in(new_text)
  expect old_lines.size == new_lines.size
  for index, line in old_lines {
    if line == new_lines[index] { continue }
    number = "{index + 1}".pad_start(5)
    change.add("\n{number} - {as_shown(line)}\n{number} + {as_shown(new_lines[index])}")
  }

  change
}

fn redirects_change(old_list: Str, new_list: Str) -> Text? {
  if old_list == new_list { return none }
  var change = "edit redirects.txt"
  for line in old_list.lines() {
    if not new_list.lines().has(line) { change.add("\n      - {line}") }
  }

  for line in new_list.lines() {
    if not old_list.lines().has(line) { change.add("\n      + {line}") }
  }

  change
}

fn changes_on_disk(made_up: Sprawl, before: Snapshot, after: Snapshot) -> List<Text> {
  var changes = List<Text>(), moved = 0, edited = 0
  for from, to in made_up.new_paths(after) {
    if file_change(from, to, before.files[from], after.files[to]) is some(change) {
      changes.push(change)
    }

    if from != to { moved += 1 }
    if before.files[from] != after.files[to] { edited += 1 }
  }

  if redirects_change(before.redirect_list(), after.redirect_list()) is some(change) {
    changes.push(change)
    edited += 1
  }

  for folder in before.folders.difference(after.folders) { changes.push("remove {folder}/") }
  changes + ["{moved.with_noun("file", "files")} to move, {edited} to edit."]
}

// Each change is a line, and those that are indented below it.
fn changes_shown(output: Str) -> List<Text> {
  var changes = List<Text>()
  for line in output.lines() {
    if line.starts_with(" ") {
      changes[changes.size - 1].add("\n{line}")
    } else if not line.starts_with("note: ") and line != "Done." {
      changes.push(line)
    }
  }

  changes
}

test "a preview changes nothing, and shows just what applying then does" (seed: u64)
    with scenarios {
  made_up = sprawl.new(seed, carries: each(false, true))
  scenarios.run(main.main, autostart: false, () => {
    made_up.write()
    before = snapshot()
    var shown = run_command("docs outline")
    expect snapshot() == before

    shown.stdout = shown.stdout.replace("Nothing was changed. To do this, add --apply", "Done")
    expect run_command("docs outline --apply") == shown
    after = snapshot()
    if shown.exit_code != 0 {
      expect after == before and shown.stdout.is_empty()
      return
    }

    expect changes_shown(shown.stdout).sorted() == changes_on_disk(made_up, before, after).sorted()

    // A move implies the folders that it needs, and no others are made.
    needed = after.files.keys().flat_map(path => folders_above(path))
    expect after.folders.difference(before.folders).all(folder => needed.has(folder))
  })
}

fn preview_of(page: Str) -> Text {
  before = helpers.docs_of([("a.md", page), ("b.md", "")])
  text(before, plan.make(before, "x/\n  a.md\nb.md"))
}

test "lines that end with CR alone are shown and numbered one by one" {
  shown = preview_of("one\r[b](b.md)\r[c](c.md)\r`./b.md`")
  expect shown.contains("\n    2 - [b](b.md)\n    2 + [b](../b.md)\n")
  expect shown.contains("a.md:3: c.md") and shown.contains("a.md:4: ./b.md")
}

test "the whole preview is the same for any line ending" (seed: u64) {
  var rng = random.new(seed)
  link = samples.one_of(edit rng, ["b.md", "c.md", "../outside"])
  page = samples.page(edit rng).replace(samples.link, link).replace(samples.decoy, "./b.md")
  lines = lines_in("{page}\n<a href='../out\nside'>")
  expect preview_of(lines.join(each("\r\n", "\r"))) == preview_of(lines.join("\n"))
}

// Shows a plan to the writer.
import printf
import ./addresses
import ./docs { Docs }
import ./plan { Plan }
import ./redirects
import ./spans { split_lines }

pub fn text(docs: Docs, plan: Plan) -> Text {
  var lines = List<Text>()
  for file, _ in docs.tree.entries {
    if plan.moves.get(file) is some(to) {
      lines.push("move {addresses.text(file)} -> {addresses.text(to)}")
    } else if plan.rewrites.has(file) and docs.pages.has(file) {
      lines.push("edit {addresses.text(file)}")
    }

    if docs.pages.get(file) is some(before) and plan.rewrites.get(file) is some(after) {
      lines.append(changed_lines(before, after))
    }
  }

  for folder in plan.emptied_folders { lines.push("remove {addresses.text(folder)}/") }

  if plan.rewrites.get([redirects.file_name]) is some(list) {
    lines.push("edit {redirects.file_name}")
    lines.append(changed_redirects(docs.redirect_list, list.utf8_lossy()))
  }

  for note in plan.notes { lines.push("note: {note}") }
  lines.push("{plan.moves.size.with_noun("file", "files")} to move, {plan.rewrites.size} to edit.")

  // Names and lines are other people's text, which mustn't control the terminal.
  lines.map(line => printf.replace_control_chars(line.replace("\t", "    ")) + "\n").join("")
}

// A repair never adds or removes a line break, so the lines pair up.
fn changed_lines(before: [u8], after: [u8]) -> List<Text> {
  var shown = List<Text>()
  new_lines = split_lines(after)
  for index, line in split_lines(before) {
    if line == new_lines[index] { continue }
    number = "{index + 1}".pad_start(5)
    shown.push("{number} - {line.trim_end().utf8_lossy()}")
    shown.push("{number} + {new_lines[index].trim_end().utf8_lossy()}")
  }

  shown
}

fn changed_redirects(before: Str, after: Str) -> List<Text> {
  lines_only_in(before, after, "-") + lines_only_in(after, before, "+")
}

fn lines_only_in(list: Str, other: Str, sign: Str) -> List<Text> {
  others = Set.of(other.lines().map(line => "{line}"))
  list.lines().filter(line => not others.has(line)).map(line => "      {sign} {line}")
}

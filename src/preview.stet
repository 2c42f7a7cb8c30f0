// Shows a plan to the writer.
import printf
import ./addresses
import ./docs { Docs }
import ./plan { Plan }

pub fn text(docs: Docs, plan: Plan) -> Text {
  var lines = List<Text>()
  for file, _ in docs.tree.entries {
    to = plan.moves.get(file) else continue
    lines.push("move {addresses.text(file)} -> {addresses.text(to)}")
  }

  for note in plan.notes { lines.push("note: {note}") }
  lines.push("{plan.moves.size.with_noun("file", "files")} to move.")

  // Names and lines are other people's text, which mustn't control the terminal.
  lines.map(line => printf.replace_control_chars(line.replace("\t", "    ")) + "\n").join("")
}

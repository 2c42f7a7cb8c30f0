// Writes random Markdown whose links are known, because it was built around them. It uses none of
// the program's code.
import random { Rng }

// These stand for the path of a real link, and for one in code or in text that only looks like one.
pub const link = "@"
pub const decoy = "$"

const max_depth = 3

// Each phrase is whole, so that none changes how the next one reads.
const phrases: List<Text> = [
  "[a](@)",
  "![a](@)",
  "[a](<@#top>)",
  "[a]( @?raw#top 'b' )",
  "[a](@ \"[b]($)\")",
  "*[a](@ (b))*",
  "[![a](@)](@)",
  "[a [b] \\]](@)",
  "[a `]` b](@)",
  "[a [b](@)]($)",
  "\\\\[a](@)",
  "\\`[a](@)",
  "<a href=\"@#top\">",
  "<IMG alt='>' SRC=@>",
  "<img srcset='@ 1x, @ 2x'/>",
  "[<img src=\"@\">](@)",
  "<video poster = \" @ \">",
  "<object data=@ >",
  "[a][undefined](@)",
  "é $",
  "\\[a]($)",
  "[a] ($)",
  "[a]($ b)",
  "[a][defined]($)",
  "[a`]($)`]",
  "<!-- [a]($) -->",
  "<b title=\"[a]($)\">",
  "<img data-src=\"$\">",
  "\\<a href=\"$\">",
  "<https://x.org/[a]($)>",
]

const broken_phrases: List<Text> = [
  "[a\nb](@)",
  "[a](\n@\n\"b\")",
  "<img alt=a\nsrc=\"@\">",
  "`a\nb [a]($)`",
  "<!-- a\nb [a]($) -->",
]

const definitions: List<Text> = ["[a]: @", "[B c]:\n<@#top>", "[a]: @ '[b]($)'", "[a]:@\n\"$\""]

// Only HTML's own links count in these. Each of the closed ones ends without a blank line.
const open_html: List<Text> = ["<div>\n[a]($) `<a href='@'>`\n    <img src=@>", "</p><img src=@>"]

const closed_html: List<Text> = [
  "<!--\n\n[a]($) <img src=\"$\">\n-->",
  "<pre>\n\n[a]($) &lt;img src=$> <a href=\"@\">\n</pre>",
  "<script src=\"@\">\n\n'<a href=$>'\n</script>",
]

// A block that `cuts_in` may come straight after a paragraph, and anything may come straight after
// one that `is_closed`. One that `takes_indent` would take indented code below it for its own text.
table Block  | cuts_in: Bool | is_closed: Bool | takes_indent: Bool {
  paragraph  | false         | false           | false
  heading    | true          | true            | false
  underlined | false         | true            | false
  rule       | true          | true            | false
  defining   | false         | false           | false
  rows       | false         | false           | false
  html       | true          | false           | false
  raw_html   | true          | true            | false
  fenced     | true          | true            | false
  indented   | false         | false           | false
  quote      | true          | false           | false
  item       | false         | false           | true
  footnote   | false         | false           | true
  admonition | false         | false           | true
}

// A lazy line goes on with a paragraph, and leaves off its containers' markers.
data Line { text: Text, is_lazy: Bool = false }

pub fn one_of(edit rng: Rng, texts: [Text]) -> Text { texts[rng.below(texts.size)] }

fn lines_of(text: Str) -> List<Line> { text.split('\n').map(line => Line { text: line }) }

fn phrase(edit rng: Rng) -> Text {
  text = one_of(edit rng, phrases)
  if rng.chance(0.2) { "`` {text.replace(link, decoy)} ``" } else { text }
}

// A stray backtick at the end would hide the next block's links if it could open a code span there.
fn sentence(edit rng: Rng) -> Text {
  "a {phrase(edit rng)} {phrase(edit rng)}{one_of(edit rng, ["", " `"])}"
}

fn paragraph(edit rng: Rng) -> List<Line> {
  var text = "a"
  for _ in 0..rng.below(3) {
    text.add(" {one_of(edit rng, broken_phrases)}")
    text.add(
      one_of(edit rng, [" ", "\n     ", "\n2. ", "\n[b]: $ ", "\n-"]) + "b " + phrase(edit rng)
    )
  }

  var lines = lines_of("{text} {sentence(edit rng)}")
  for index, edit line in lines {
    line.is_lazy =
      index > 0 and line.text[0] != ' ' and not line.text[0].is_digit() and rng.chance(0.2)
  }

  lines
}

fn nested(first: Str, others: Str, lines: [Line]) -> List<Line> {
  var marked = copy lines
  for index, edit line in marked {
    if index == 0 {
      line.text = first + line.text
    } else if not line.is_lazy {
      line.text = (others + line.text).trim_end()
    }
  }

  marked
}

// A code sample is Markdown too, but none of its links are real.
fn code(edit rng: Rng, depth: Int) -> List<Line> {
  blocks(edit rng, depth - 1).map(line => Line { text: line.text.replace(link, decoy) })
}

fn admonition(edit rng: Rng) -> Text {
  if rng.chance(0.3) {
    return "==={one_of(edit rng, ["", "+", "!", "!+", "+!"])} \"a b\""
  }

  one_of(edit rng, ["!!!", "???", "???+"])
    + one_of(edit rng, ["", " "])
    + one_of(edit rng, ["note", "tip inline", "see-also \"Why?\""])
}

fn block(edit rng: Rng, kind: Block, depth: Int) -> List<Line> {
  match kind {
    :paragraph => paragraph(edit rng)
    :heading => lines_of("{"#".repeat(1 + rng.below(6))} {sentence(edit rng)}")
    :underlined => paragraph(edit rng) + lines_of(one_of(edit rng, ["===", "--"]))
    :rule => lines_of(one_of(edit rng, ["___", "_ _ _"]))
    :defining => {
      lines_of("{one_of(edit rng, definitions)}\n{one_of(edit rng, definitions)}")
        + paragraph(edit rng)
    }
    :rows => {
      rows = List.filled_by(2, _ => "| {sentence(edit rng)} | {sentence(edit rng)} |")
      lines_of("{rows[0]}\n{one_of(edit rng, ["|-|-|", ":-- | --:"])}\n{rows[1]}")
    }
    :html => lines_of(one_of(edit rng, open_html))
    :raw_html => lines_of(one_of(edit rng, closed_html))
    :fenced => {
      fence = one_of(edit rng, ["`", "~"]).repeat(2 + depth)  // It's longer than those inside it.
      lines_of("{fence}md") + code(edit rng, depth) + lines_of("    {fence}\n[a]($)\n{fence}")
    }
    :indented => nested("    ", "    ", code(edit rng, depth))
    :quote => nested("> ", one_of(edit rng, ["> ", "   > "]), blocks(edit rng, depth - 1))
    :item => {
      lines = blocks(edit rng, depth - 1)
      gap = if lines[0].text.starts_with(" ") { 1 } else { 1 + rng.below(4) }
      marker = one_of(edit rng, ["-", "+", "*", "1.", "10)"]) + " ".repeat(gap)
      nested(marker, " ".repeat(marker.size), lines)
    }
    :footnote => nested("[^a]: ", "    ", lines_of("$\n") + blocks(edit rng, depth - 1))
    :admonition => {
      nested("", "    ", lines_of("{admonition(edit rng)}\n") + blocks(edit rng, depth - 1))
    }
  }
}

fn blocks(edit rng: Rng, depth: Int) -> List<Line> {
  kinds = if depth > 0 { Block.all[..] } else { Block.all[..Int(Block.fenced)] }
  var lines = List<Line>(), previous: Block? = none
  for _ in 0..1 + rng.below(3) {
    kind = kinds[rng.below(kinds.size)]
    if previous is some(above) {
      if above.takes_indent and kind is :indented { continue }
      may_touch = above.is_closed or (above is :paragraph and kind.cuts_in)
      if not may_touch or rng.chance(0.5) { lines.push(Line { text: "" }) }
    }

    lines.append(block(edit rng, kind, depth))
    previous = kind
  }

  lines
}

// Each of these runs on past a line that would end another kind.
const front_matter: List<Text> = [
  "---\nsee: '[a]($)'\n---\n",
  "---\nsee: '\n+++\n[a]($)'\n...\n",
  "--- \nsee: |\n  ...\n  ---\n  [a]($)\n... \n",
  "+++\nsee = '''\n...\n---\n[a]($)'''\n+++\n",
  "---\n\n \nsee: |\n  [a]($)\n\n  ```\n---\n",
  "+++\n\nsee = '''\n[a]($)\n```'''\n+++\n",
]

pub fn page(edit rng: Rng) -> Text {
  mark = one_of(edit rng, ["", "\u{feff}"])
  start = mark + (if rng.chance(0.5) { one_of(edit rng, front_matter) } else { "" })
  ending = one_of(edit rng, ["", "\n---\n", "\n...\n", "\n+++\n"])
  var text = ""
  for line in blocks(edit rng, max_depth) {
    if line.text.strip_prefix("    ") is some(rest) and rng.chance(0.3) {
      text.add("\t{rest}\n")
    } else {
      text.add("{line.text}\n")
    }
  }

  "{start}{text}\n[Defined]: @\n{ending}".replace("\n", one_of(edit rng, [
    "\n", "\n", "\r\n", "\r",
  ]))
}

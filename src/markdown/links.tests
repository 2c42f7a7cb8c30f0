import random
import /src/samples

// In these pages, each real link's target is a number, and each that's only text is `no`.
fn targets(page: Str) -> Text {
  find(page).map(link => link.span.of(page).utf8_lossy()).join(" ")
}

test "fenced code has no links" {
  expect targets("[a](1)\n```md\n[a](no)\n~~~\n    ```\n[a](no)\n```\n[a](2)") == "1 2"
  expect targets("~~~~\n[a]: no\n~~~\n<img src=no>") == ""
  expect targets("> ```\n> [a](no)\n[a](1)\n- ```\n\n  [a](no)\n[a](2)") == "1 2"
}

test "indented code has no links, but an indented line of a paragraph has" {
  expect targets("    [a](no)\n\ntext\n    [a](1)\n\n\t[a](no)\n# [a](2)\n    [a](no)") == "1 2"
  expect targets("title\n===\n    [a](no)\n***\n    [a](no)") == ""
}

test "indents are measured from the list item" {
  expect targets("- a\n\n    [a](1)\n\n      [a](no)\n\n  10. b\n\n      [a](2)") == "1 2"
  expect targets("-     [a](no)\n-\n\n    [a](no)\n\n*\ta\n\n\t[a](1)") == "1"
}

test "a link may run over several lines of a quote" {
  expect targets("> [a\n> b](\n> 1 ) [c\nd](2)\n>\n> [e]:\n> 3\n>\n>     [a](no)") == "1 2 3"
}

test "a code span ends with its paragraph, item or cell" {
  expect targets("`a\n\n[a](1)`\n- `b\n- [a](2)`") == "1 2"
  expect targets("a | b\n--|--\n` | [a](1)\n[a](2) ` | `[a](no)`") == "1 2"
}

test "a rule with spaces in it doesn't begin a table" {
  expect targets("text\n- - -\n[a]: 1\n[b\nc](2) `d\n[a](no)`") == "1 2"
}

test "definitions aren't a heading's text" {
  expect targets("[a]: 1\n===\n    [a](2)\n===\n    [a](no)") == "1 2"
  expect targets("[a]: 1\n---\n[a]: 2\ntext\n---\n    [a](no)") == "1 2"
}

test "a block of HTML has only HTML's links" {
  expect targets("<div>\n[a](no) <img src=1>\n\n[a](2)\n<!--\n\n[a](no)\n-->\n[a](3)") == "1 2 3"
  expect targets("<pre>\n\n[a](no) &lt;img src=no>\n</pre>\n[a](1)") == "1"
}

test "footnotes and admonitions hold text" {
  expect targets("[^a]: no\n[^b]: [a](1)\n\n    [a](2)\n\n        [a](no)") == "1 2"
  expect targets("!!! note\n\n    [a](1)\n\n        [a](no)\n\nb\n\n    [a](no)") == "1"
}

test "an admonition needs no space, and a tab may be marked" {
  expect targets("!!!note\n\n    [a](1)\n\n===+ \"b\"\n\n    [a](2)") == "1 2"
  expect targets("!!!Careful!!!\n\n    [a](no)") == ""
}

test "front matter has no links, but text between two rules has" {
  expect targets("\u{feff}---\ntitle: '[a](no)'\n---\n[a]: 1") == "1"
  expect targets("---\n\n[a](1)\n\n---") == "1"
}

const keys: List<Text> = ["a:", "a: b", "a:\tb", "Ab_9-c: ", "1:", "-: a", "_: a"]

const not_keys: List<Text> = [
  "a", "a:b", "a :", "a b: c", " a: b", "\ta:", ": a", "é: a", "a.b: c", "\"a\": b", "# a: b",
  "- a: b", "https://x.org", "a = 1",
]

test "blank lines at the start of front matter only matter after --- and before no key" (
  blank_lines: List<u8>,
  has_mark: Bool,
) {
  gap = blank_lines.map(choice => ["\n", " \n", "\t \n"][Int(choice) % 3]).join("")
  mark = if has_mark { "\u{feff}" } else { "" }
  line_break = each("\n", "\r\n", "\r")
  for (opener, closer) in [
    ("---", "---"),
    ("--- ", "..."),
    ("+++", "+++"),
    ("+++", ""),
    ("---", ""),
  ] {
    for first in keys + not_keys {
      page = "{mark}{opener}\n{gap}{first}\n\n[a](1)\n{closer}\n[a](2)"
      is_front_matter =
        not closer.is_empty() and (gap.is_empty() or opener == "+++" or keys.has(first))
      expect targets(page.replace("\n", line_break)) == (if is_front_matter { "2" } else { "1 2" })
    }
  }
}

test "YAML's front matter may end with dots" {
  expect targets("---\ntitle: '[a](no)'\n...\n\n[a](1)\n\n---\n[a](2)") == "1 2"
}

test "any line ending will do" {
  page = "```\n[a](no)\n```\n[a]: 1\n\n    [a](no)\n"
  expect targets(page.replace("\n", each("\n", "\r\n", "\r"))) == "1"
}

const pieces: List<Text> = [
  "[", "]", "(", ")", "![", "[a]: ", "[a](b)", "<", ">", "`", "```", "\\", "\n", "\r", " ", "\t",
  "a", "- ", "1. ", "|", "---", "\"", "<img src=", " srcset=", ",", "<!--", "-->", "<div>", "[^a]:",
  "é",
]

test "in any page, the targets are in order and apart" (choices: List<u8>) {
  page = choices.map(choice => pieces[Int(choice) % pieces.size]).join("")
  var end: Size = 0
  for link in find(page) {
    expect end <= link.span.start and link.span.end <= page.size
    end = link.span.end
  }
}

test "in nested blocks, every link is found and nothing else" (seed: u64) {
  for index in 0..10 {
    var rng = random.stream(seed, index)
    page = samples.page(edit rng)
    var marked = copy page.bytes
    for link in find(page) { marked[link.span.start] = '^' }
    expect marked.utf8_lossy() == page.replace(samples.link, "^")
  }
}

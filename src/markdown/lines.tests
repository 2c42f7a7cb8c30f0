test "a tab reaches the next multiple of four columns, and may be partly used" {
  var line = Line(">\t\tcode", 0)
  line.skip_marker(1)
  line.skip_indent(1)
  expect line.indent() == 6 and line.rest() == "code".bytes
}

test "a fence is closed by one that's at least as long" {
  fence = opening_fence("````md") else panic("it's a fence")
  expect fence.is_closed_by("`````  ")
  expect not fence.is_closed_by(each("```", "~~~~", "```` x"))
  expect opening_fence(each("``", "``` a ```")) is none
}

test "only some list items interrupt a paragraph" {
  expect list_marker("12) a", false) == 3 and list_marker("-", false) == 1
  expect list_marker("1. a", true) == 2
  expect list_marker(each("12) a", "-", "-a", "1234567890. a"), true) is none
}

test "a table's rule has as many cells as its header" {
  expect is_table_rule("|--|:-:|", `a \| b | c`)
  expect not is_table_rule("|--|", "a | b")
}

test "each cell of a table's rule is one run of dashes" {
  expect is_table_rule(each("-|-", "| :- | --: |"), "a | b")
  expect not is_table_rule(each("- -|-", "|-||", ":|-", "-:-|-"), "a | b")
}

test "each kind of HTML has its own end" {
  expect opening_html("<!-- a", true) == :closer("-->")
  expect opening_html("<PRE>", true) == :closing_tag("pre")
  expect opening_html("</div> a", true) == :blank_line
  expect opening_html("<img src=a>", false) == :blank_line
  expect opening_html("<img src=a>", true) is none and opening_html("<b> a", false) is none
}

// Finds link targets in a paragraph, by CommonMark's rules. Each function is given the page up to
// the paragraph's end, so that offsets are the page's.
import unicode
import /src/spans { Link, Span, blanks, is_escape, run_end, whitespace }
import ./tags

// Both limits are those of CommonMark's own parser.
const max_label_bytes = 1000
const max_nested_parentheses = 32

// The labels that the page defines, as in `[label]: target`.
pub type Labels = Set<Text>

// A target, and where the syntax around it ends.
data Target { span: Span, end: Size }

data Opener { at: Size, is_picture: Bool }

// Reads the definitions that a paragraph begins with, and returns where they end.
pub fn read_definitions(
  text: [u8],
  start: Size,
  edit labels: Labels,
  edit links: List<Link>,
) -> Size {
  var at = start
  loop {
    open = text.skip(at, whitespace)
    close = label_close(text, open) else return at
    label = label_key(text[open + 1..close])
    if label.is_empty() or text.get(close + 1) is not some(':') { return at }
    target_start = text.skip(close + 2, whitespace)
    target = read_target(text, target_start) else return at
    if target.end == target_start { return at }

    after_title = title_end(text, target.end) else target.end
    at = end_of_line(text, after_title) else end_of_line(text, target.end) else return at
    labels.add(label)
    links.push(Link { span: target.span, syntax: :markdown })
  }
}

pub fn is_only_definitions(text: [u8], start: Size) -> Bool {
  var labels = Labels(), links = List<Link>()
  read_definitions(text, start, edit labels, edit links) == text.size
}

pub fn find_links(text: [u8], start: Size, labels: Labels, edit links: List<Link>) {
  var at = start, openers = List<Opener>()
  var last_link = start  // Links don't nest, so a `[` before this can only open a picture.
  while at < text.size {
    match text[at] {
      '\\' => at += if is_escape(text, at) { 2 } else { 1 }
      '`' => at = code_end(text, at)
      '<' => at = read_markup(text, at, edit links)
      '!' if text.get(at + 1) is some('[') => {
        openers.push(Opener { at: at + 1, is_picture: true })
        at += 2
      }
      '[' => {
        openers.push(Opener { at, is_picture: false })
        at += 1
      }
      ']' => {
        close = at
        at += 1
        opener = openers.pop() else continue
        if opener.at < last_link and not opener.is_picture { continue }
        if read_parentheses(text, at) is some(target) {
          links.push(Link { span: target.span, syntax: :markdown })
          at = target.end
        } else {
          at = reference_end(text, opener.at, close, labels) else continue
        }

        if not opener.is_picture { last_link = opener.at }
      }
      else => at += 1
    }
  }
}

// Skips a code span, or just its backticks if nothing closes it.
fn code_end(text: [u8], start: Size) -> Size {
  opened = run_end(text, start, '`')
  var at = opened
  while text[at..].find('`') is some(offset) {
    run_start = at + offset
    at = run_end(text, run_start, '`')
    if at - run_start == opened - start { return at }
  }

  opened
}

// Skips the autolink or the HTML that begins with this `<`.
fn read_markup(text: [u8], start: Size, edit links: List<Link>) -> Size {
  if autolink_end(text, start) is some(end) { return end }
  tag = tags.read(text, start, :markdown) else return start + 1
  links.extend(tag.links)
  tag.end
}

fn autolink_end(text: [u8], start: Size) -> Size? {
  rest = text[start + 1..]
  size = try rest.find_where(c => c <= ' ' or c is '<' | '>')
  if rest[size] == '>' and spans.has_scheme(rest[..size]) { start + size + 2 } else { none }
}

// Reads `(target "title")`.
fn read_parentheses(text: [u8], open: Size) -> Target? {
  if text.get(open) is not some('(') { return none }
  target = try read_target(text, text.skip(open + 1, whitespace))
  close = text.skip(title_end(text, target.end) else target.end, whitespace)
  if text.get(close) is some(')') { Target { span: target.span, end: close + 1 } } else { none }
}

// If these brackets are a link to a defined label, returns where it ends.
fn reference_end(text: [u8], open: Size, close: Size, labels: Labels) -> Size? {
  var label = text[open + 1..close], end = close + 1
  if label_close(text, end) is some(second_close) {
    if second_close > end + 1 { label = text[end + 1..second_close] }
    end = second_close + 1
  }

  if label.size <= max_label_bytes and labels.has(label_key(label)) { end } else { none }
}

fn read_target(text: [u8], start: Size) -> Target? {
  if text.get(start) is some('<') {
    end = try find_unescaped(text, start + 1, "<>\r\n")
    if text[end] != '>' { return none }
    return Target { span: Span { start: start + 1, end }, end: end + 1 }
  }

  var at = start, depth = 0
  while at < text.size and text[at] > ' ' and (text[at] != ')' or depth > 0) {
    if text[at] == '(' { depth += 1 } else if text[at] == ')' { depth -= 1 }
    if depth > max_nested_parentheses { return none }
    at += if is_escape(text, at) { 2 } else { 1 }
  }

  if depth == 0 { Target { span: Span { start, end: at }, end: at } } else { none }
}

// If whitespace and a title follow a target, returns where they end.
fn title_end(text: [u8], target_end: Size) -> Size? {
  open = text.skip(target_end, whitespace)
  if open == target_end { return none }
  close = try match try text.get(open) {
    '"' => find_unescaped(text, open + 1, "\"")
    '\'' => find_unescaped(text, open + 1, "'")
    '(' => find_unescaped(text, open + 1, "()")
    else => none
  }

  if text[close] == '(' { none } else { close + 1 }
}

// If a label opens here, returns where its `]` is.
fn label_close(text: [u8], open: Size) -> Size? {
  if text.get(open) is not some('[') { return none }
  close = try find_unescaped(text.first_items(open + max_label_bytes + 2), open + 1, "[]")
  if text[close] == ']' { close } else { none }
}

fn label_key(label: [u8]) -> Text {
  unicode.fold_full(label.utf8_lossy().words().list().join(" "))
}

// Returns the end of this line if only blanks are left on it.
fn end_of_line(text: [u8], at: Size) -> Size? {
  end = text.skip(at, blanks)
  if text.get(end) is none | some('\r' | '\n') { end } else { none }
}

fn find_unescaped(text: [u8], start: Size, wanted: [u8]) -> Size? {
  var at = start
  while not wanted.has(try text.get(at)) {
    at += if is_escape(text, at) { 2 } else { 1 }
  }

  at
}

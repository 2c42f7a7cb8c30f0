// Divides a page into the regions that may hold links, and so leaves out its blocks of code.
import /src/spans { Span, line_at, next_line }
import ./inlines
import ./lines { Fence, HtmlEnd, Line, code_indent }

// Only a paragraph can begin with definitions. A phrase is a heading or a table's cell.
pub type Content = paragraph | phrase | html
pub data Region { content: Content, span: Span }

pub data Layout {
  text: List<u8>,  // the page with a space for each quote marker, so a region reads as one piece
  regions: List<Region> = [],
}

// An indented container is a list item, a footnote or an admonition.
type Container = quote | indented(Int)

type Leaf =
  | nothing
  | empty_item
  | paragraph(start: Size, last_line: Span)
  | table_rows
  | fenced(Fence)
  | html(span: Span, end: HtmlEnd)

type Parser { layout: Layout, containers: List<Container> = [], leaf: Leaf = :nothing }

pub fn layout_of(page: [u8]) -> Layout {
  var parser = Parser { layout: Layout { text: copy page } }, at = body_start(page)
  while at < page.size {
    line = line_at(page, at)
    parser.read_line(Line(page[..line.end], at))
    at = next_line(page, line)
  }

  parser.close_leaf()
  take parser.layout
}

// Skips a byte-order mark and front matter. YAML's may end with dots in place of its dashes.
fn body_start(page: [u8]) -> Size {
  start = if page.starts_with("\u{feff}") { 3 } else { 0 }
  first = line_at(page, start)
  fence = first.of(page).trim_end()
  var at = next_line(page, first)
  opens = fence == "+++".bytes or (fence == "---".bytes and may_be_yaml(page[at..]))
  if not opens { return start }
  while at < page.size {
    line = line_at(page, at)
    at = next_line(page, line)
    text = line.of(page).trim_end()
    if text == fence or (fence == "---".bytes and text == "...".bytes) { return at }
  }

  start
}

const key_bytes = ascii_set_where(c => c.is_letter() or c.is_digit() or c is '_' | '-')

// A page may begin with a rule, so if blank lines follow its dashes, a key has to come next.
fn may_be_yaml(text: [u8]) -> Bool {
  var line = line_at(text, 0)
  while line.end < text.size and line.of(text).trim().is_empty() {
    line = line_at(text, next_line(text, line))
  }

  line.start == 0 or begins_with_key(line.of(text))
}

fn begins_with_key(line: [u8]) -> Bool {
  size = line.skip(0, key_bytes)
  size > 0 and line.get(size) is some(':') and line.get(size + 1) is none | some(' ' | '\t')
}

fn Parser.read_line(edit self, take line: Line) {
  var depth = @continue_containers(edit line)
  if depth == @containers.size and @continue_raw_block(line) { return }

  while line.indent() < code_indent {
    interrupts = @leaf is :paragraph(_, _) and depth == @containers.size
    container = @open_container(edit line, interrupts) else break
    @close_below(depth)
    @containers.push(container)
    depth += 1
    if line.is_blank() and container is :indented(_) {
      @leaf = :empty_item
      return
    }
  }

  @read_leaf(line, depth)
}

// Reads the markers of the containers that this line stays in, and returns how many those are.
fn Parser.continue_containers(edit self, edit line: Line) -> Size {
  for depth in 0..@containers.size {
    match @containers[depth] {
      :quote => if not @skip_quote_marker(edit line) { return depth }
      :indented(width) => {
        is_empty = @leaf is :empty_item and depth == @containers.size - 1
        if (if line.is_blank() { is_empty } else { line.indent() < width }) { return depth }
        line.skip_indent(width)
      }
    }
  }

  @containers.size
}

fn Parser.skip_quote_marker(edit self, edit line: Line) -> Bool {
  if line.indent() >= code_indent or not line.rest().starts_with(">") { return false }
  @layout.text[line.at] = ' '
  line.skip_marker(1)
  line.skip_indent(1)
  true
}

fn Parser.open_container(edit self, edit line: Line, interrupts: Bool) -> Container? {
  if @skip_quote_marker(edit line) { return :quote }
  if lines.is_rule(line.rest()) { return none }
  if lines.footnote_marker(line.rest()) is some(size) {
    line.skip_marker(size)
    line.skip_indent(line.indent())
    return :indented(code_indent)
  }

  marker = try lines.list_marker(line.rest(), interrupts)
  before = line.indent()
  line.skip_marker(marker)
  gap = if line.is_blank() or line.indent() > code_indent { 1 } else { line.indent() }
  line.skip_indent(gap)
  :indented(before + marker + gap)
}

// Returns true if the line belongs to an open block of fenced code or of HTML.
fn Parser.continue_raw_block(edit self, line: Line) -> Bool {
  match @leaf {
    :fenced(fence) => {
      if line.indent() < code_indent and fence.is_closed_by(line.rest()) { @leaf = :nothing }
    }
    :html(span, end) => {
      is_last = end.is_on(line.rest())
      @leaf = :html(Span { start: span.start, end: line.end() }, end)
      if is_last { @close_leaf() }
    }
    else => return false
  }

  true
}

// `depth` counts the containers that the line is in.
fn Parser.read_leaf(edit self, line: Line, depth: Size) {
  span = Span { start: line.at, end: line.end() }
  if line.is_blank() { return @close_below(depth) }
  if line.indent() < code_indent and @start_block(line, depth) { return }

  if @leaf is :paragraph(start, _) {
    @leaf = :paragraph(start, span)  // This holds even if the containers' markers were left off.
  } else if line.indent() >= code_indent {
    @close_below(depth)
  } else if @leaf is :table_rows and depth == @containers.size {
    @add_cells(span)
  } else {
    @close_below(depth)
    @leaf = :paragraph(span.start, span)
  }
}

// Returns true if the line's marker makes it something other than plain text.
fn Parser.start_block(edit self, line: Line, depth: Size) -> Bool {
  rest = line.rest()
  span = Span { start: line.at, end: line.end() }
  if depth == @containers.size and @leaf is :paragraph(start, header) {
    if lines.is_underline(rest) {
      // Definitions can't be a heading, so below nothing else this line is text or a rule.
      if not inlines.is_only_definitions(@layout.text[..header.end], start) {
        @close_leaf()
        return true
      }
    } else if lines.is_table_rule(rest, header.of(@layout.text)) {
      @add_region(:paragraph, Span { start, end: header.start })
      @add_cells(header)
      @leaf = :table_rows
      return true
    }
  }

  if lines.is_rule(rest) {
    @close_below(depth)
  } else if lines.is_heading(rest) or lines.is_admonition(rest) {
    @close_below(depth)
    @add_region(:phrase, span)
    if lines.is_admonition(rest) { @containers.push(:indented(line.indent() + code_indent)) }
  } else if lines.opening_fence(rest) is some(fence) {
    @close_below(depth)
    @leaf = :fenced(fence)
  } else {
    end = lines.opening_html(rest, @leaf is :paragraph(_, _)) else return false
    @close_below(depth)
    @leaf = :html(span, end)
    if end.is_on(rest) { @close_leaf() }
  }

  true
}

fn Parser.add_cells(edit self, row: Span) {
  var start = row.start
  for pipe in lines.pipes(row.of(@layout.text)) {
    @add_region(:phrase, Span { start, end: row.start + pipe })
    start = row.start + pipe + 1
  }

  @add_region(:phrase, Span { start, end: row.end })
}

fn Parser.close_below(edit self, depth: Size) {
  @close_leaf()
  @containers.truncate(depth)
}

fn Parser.close_leaf(edit self) {
  match replace(edit @leaf, :nothing) {
    :paragraph(start, last_line) => @add_region(:paragraph, Span { start, end: last_line.end })
    :html(span, _) => @add_region(:html, span)
    :nothing | :empty_item | :table_rows | :fenced(_) => {}
  }
}

fn Parser.add_region(edit self, content: Content, span: Span) {
  @layout.regions.push(Region { content, span })
}

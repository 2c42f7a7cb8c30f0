// Recognizes the markers that begin a line of Markdown.
import /src/spans { blanks, is_escape, run_end }
import ./tags

pub const code_indent = 4
const tab_width = 4

// What's left of a line once some markers have been read.
pub type Line {
  text: [u8],             // the page, up to the end of this line
  pub readonly at: Size,  // the first byte that's unread and isn't blank
  column: Int = 0,        // the column of that byte
  margin: Int = 0,        // the column where the innermost container's contents begin
}

pub fn Line.new(text: [u8], start: Size) -> Line {
  var line = Line { text, at: start }
  line.skip_marker(0)
  line
}

pub fn Line.rest(self) -> [u8] { @text[@at..] }

pub fn Line.end(self) -> Size { @text.size }

pub fn Line.is_blank(self) -> Bool { @at == @text.size }

pub fn Line.indent(self) -> Int { @column - @margin }

pub fn Line.skip_indent(edit self, columns: Int) { @margin += min(columns, @indent()) }

pub fn Line.skip_marker(edit self, size: Size) {
  @at += size
  @column += size
  @margin = @column
  while @text.get(@at) is some(byte) and blanks.has(byte) {
    @column += if byte == '\t' { tab_width - @column % tab_width } else { 1 }
    @at += 1
  }
}

pub data Fence { byte: u8, size: Size }

pub fn opening_fence(rest: [u8]) -> Fence? {
  byte = try rest.first()
  if byte is not '`' | '~' { return none }
  size = run_end(rest, 0, byte)
  if size < 3 or (byte == '`' and rest[size..].has('`')) { none } else { Fence { byte, size } }
}

pub fn Fence.is_closed_by(self, rest: [u8]) -> Bool {
  size = run_end(rest, 0, @byte)
  size >= @size and rest.skip(size, blanks) == rest.size
}

fn ends_marker(rest: [u8], at: Size) -> Bool { rest.get(at) is none | some(' ' | '\t') }

pub fn is_heading(rest: [u8]) -> Bool {
  level = run_end(rest, 0, '#')
  1 <= level <= 6 and ends_marker(rest, level)
}

pub fn is_underline(rest: [u8]) -> Bool {
  rest.first() is some(byte) and byte is '=' | '-' and rest.trim_end().all(c => c == byte)
}

pub fn is_rule(rest: [u8]) -> Bool {
  rest.first() is some(byte)
    and byte is '*' | '-' | '_'
    and rest.all(c => c == byte or blanks.has(c))
    and rest.count(c => c == byte) >= 3
}

// Returns the size of a marker such as `-` or `12.`. Not every item can interrupt a paragraph.
pub fn list_marker(rest: [u8], interrupts: Bool) -> Size? {
  digits = rest.first_items(9).find_where(c => not c.is_digit()) else 9
  byte = try rest.get(digits)
  is_marker = if digits == 0 { byte is '-' | '+' | '*' } else { byte is '.' | ')' }
  if not is_marker or not ends_marker(rest, digits + 1) { return none }
  is_empty = rest.skip(digits + 1, blanks) == rest.size
  starts_late = digits > 0 and rest[..digits].parse_digits(10) != 1
  if interrupts and (is_empty or starts_late) { none } else { digits + 1 }
}

// Returns the size of a marker such as `[^note]:`.
pub fn footnote_marker(rest: [u8]) -> Size? {
  if not rest.starts_with("[^") { return none }
  close = try rest.find_where(c => c == ']' or blanks.has(c))
  if close > 2 and rest[close..].starts_with("]:") { close + 2 } else { none }
}

const tab_flags = ascii_set("+!")
const kind_bytes = ascii_set_where(c => c.is_letter() or c.is_digit() or c is '-' | '_' | ' ')

// In MkDocs, the indented lines below an admonition or a tab are text and not code.
pub fn is_admonition(rest: [u8]) -> Bool {
  if rest.starts_with("===") { return rest[rest.skip(3, tab_flags)..].starts_with(" \"") }
  after = rest.strip_prefix("!!!")
    else rest.strip_prefix("???+")
    else rest.strip_prefix("???")
    else return false

  // With no space it may just be shouting, unless only its kind and its title follow.
  (kind, _) = after.cut('"')
  after.starts_with(" ") or (not kind.is_empty() and kind.skip(0, kind_bytes) == kind.size)
}

// Returns the offsets of the pipes that divide a table's row.
pub fn pipes(row: [u8]) -> List<Size> {
  var found = List<Size>(), at: Size = 0
  while at < row.size {
    if row[at] == '|' { found.push(at) }
    at += if is_escape(row, at) { 2 } else { 1 }
  }

  found
}

// Says whether a line such as `|---|:-:|` makes the one above it a table's header.
pub fn is_table_rule(rest: [u8], above: [u8]) -> Bool {
  row = rest.trim()
  row.all(c => c is '|' | '-' | ':' or blanks.has(c))
    and without_ends(row, "|").split('|').all(cell => is_dashes(without_ends(cell.trim(), ":")))
    and cell_count(row) == cell_count(above.trim())
}

fn without_ends(text: [u8], end: [u8]) -> [u8] {
  rest = text.strip_prefix(end) else text
  rest.strip_suffix(end) else rest
}

fn is_dashes(text: [u8]) -> Bool { not text.is_empty() and text.all(c => c == '-') }

fn cell_count(row: [u8]) -> Int { 1 + pipes(row).count(at => 0 < at < row.size - 1) }

// What ends a block of HTML.
pub type HtmlEnd = blank_line | closer(Text) | closing_tag(Text)

const block_elements = """
  address article aside base basefont blockquote body caption center col colgroup dd details dialog
  dir div dl dt fieldset figcaption figure footer form frame frameset h1 h2 h3 h4 h5 h6 head header
  hr html iframe legend li link main menu menuitem nav noframes ol optgroup option p param search
  section summary table tbody td tfoot th thead title tr track ul
  """

pub fn opening_html(rest: [u8], interrupts: Bool) -> HtmlEnd? {
  if not rest.starts_with("<") { return none }
  if tags.closer_of_comment(rest) is some(closer) { return :closer(closer) }

  name_start = if rest.starts_with("</") { 2 } else { 1 }
  name_end = rest.skip(name_start, tags.tag_name_bytes)
  if ends_marker(rest, name_end) or rest[name_end] == '>' or rest[name_end..].starts_with("/>") {
    name = rest[name_start..name_end].utf8_lossy().lower_ascii()
    if name_start == 1 and (name == "pre" or tags.raw_elements.has(name)) {
      return :closing_tag(name)
    }

    if block_elements.words().has(name) { return :blank_line }
  }

  tag = try tags.read(rest, 0, :markdown)
  if interrupts or rest.skip(tag.end, blanks) < rest.size { none } else { :blank_line }
}

pub fn HtmlEnd.is_on(self, rest: [u8]) -> Bool {
  match self {
    :blank_line => rest.is_empty()
    :closer(closer) => rest.contains(closer)
    :closing_tag(name) => tags.closing_tag_at(rest, 0, name) is not none
  }
}

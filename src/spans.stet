// A range of a page's bytes.
pub data Span { start: Size, end: Size } where start <= end

pub fn Span.of(self, text: [u8]) -> [u8] { text[@start..@end] }

// This decides which escapes a link's target may have.
pub type Syntax = markdown | html

// A link's target, without the quotes or brackets around it.
pub data Link { span: Span, syntax: Syntax }

pub const blanks = ascii_set(" \t")
pub const whitespace = ascii_set(" \t\r\n")
pub const punctuation = ascii_set("!\"#$%&'()*+,-./:;<=>?@[\\]^_`\{|}~")

// Says whether there's a Markdown escape here, such as `\[`.
pub fn is_escape(text: [u8], at: Size) -> Bool {
  text.get(at) is some('\\') and text.get(at + 1) is some(next) and punctuation.has(next)
}

// Returns where a run of this byte ends.
pub fn run_end(text: [u8], at: Size, byte: u8) -> Size {
  var end = at
  while text.get(end) == byte { end += 1 }
  end
}

pub const line_breaks = ascii_set("\r\n")

pub fn line_at(page: [u8], start: Size) -> Span {
  Span { start, end: start + (page[start..].find_in(line_breaks) else page.size - start) }
}

pub fn next_line(page: [u8], line: Span) -> Size {
  if page[line.end..].starts_with("\r\n") { line.end + 2 } else { min(line.end + 1, page.size) }
}

// Divides text at each LF, CR LF or CR, so there's one more part than there are line breaks.
pub fn split_lines(text: [u8]) -> List<[u8]> {
  var line = line_at(text, 0), lines = List<[u8]>()
  loop {
    lines.push(line.of(text))
    if line.end == text.size { return lines }
    line = line_at(text, next_line(text, line))
  }
}

const scheme_bytes = ascii_set_where(c => c.is_letter() or c.is_digit() or c is '+' | '-' | '.')

// Says whether a target begins as `https:` and `mailto:` do.
pub fn has_scheme(target: [u8]) -> Bool {
  target.get(target.skip(0, scheme_bytes)) is some(':') and target[0].is_letter()
}

// Finds link targets in the HTML that a page contains.
import /src/spans { Link, Span, whitespace }

// What's in these elements isn't HTML.
pub const raw_elements: List<Text> = ["script", "style", "textarea"]

pub const tag_name_bytes = ascii_set_where(c => c.is_letter() or c.is_digit() or c == '-')

// Markdown only takes a well-formed tag for HTML, but a browser makes the best of any.
pub type Strictness = markdown | browser

pub data Tag { end: Size, opens: Text = "", links: List<Link> = [] }

// Adds the links in a block of HTML, which runs from `start` to the end of `text`.
pub fn find_links(text: [u8], start: Size, edit links: List<Link>) {
  var at = start
  while text[at..].find('<') is some(offset) {
    at += offset
    if read(text, at, :browser) is some(tag) {
      links.extend(tag.links)
      at = tag.end
      if raw_elements.has(tag.opens) { at = closing_tag_at(text, at, tag.opens) else return }
    } else if text[at..].starts_with("<!--") {
      return
    } else {
      at += 1
    }
  }
}

pub fn closing_tag_at(text: [u8], start: Size, name: Str) -> Size? {
  var at = start
  loop {
    at += try text[at..].find_bytes("</")
    if text[at + 2..].first_items(name.size).equals_no_case_ascii(name) { return at }
    at += 2
  }
}

// Reads the tag, comment or declaration whose `<` is at `start`.
pub fn read(text: [u8], start: Size, strictness: Strictness) -> Tag? {
  if closer_of_comment(text[start..]) is some(closer) {
    offset = try text[start + 2..].find_bytes(closer)
    return Tag { end: start + 2 + offset + closer.size }
  }

  is_closing = text.get(start + 1) is some('/')
  name_start = if is_closing { start + 2 } else { start + 1 }
  if not (try text.get(name_start)).is_letter() { return none }
  name_end = text.skip(name_start, tag_name_bytes)
  if is_closing {
    end = text.skip(name_end, whitespace)
    return if text.get(end) is some('>') { Tag { end: end + 1 } } else { none }
  }

  name = text[name_start..name_end].utf8_lossy().lower_ascii()
  var at = name_end, links = List<Link>()
  loop {
    next = text.skip(at, whitespace)
    if text[next..].starts_with(">") { return Tag { end: next + 1, opens: name, links } }
    if text[next..].starts_with("/>") { return Tag { end: next + 2, opens: name, links } }
    if next == text.size or (next == at and strictness is :markdown) { return none }
    at = try read_attribute(text, next, strictness, edit links)
  }
}

// If this begins a comment, or markup that's skipped like one, returns what ends it.
pub fn closer_of_comment(text: [u8]) -> Text? {
  if text.starts_with("<!--") { return "-->" }
  if text.starts_with("<?") { return "?>" }
  if text.starts_with("<![CDATA[") { return "]]>" }
  if text.starts_with("<!") and text.get(2) is some(c) and c.is_letter() { ">" } else { none }
}

// Returns where the attribute ends.
fn read_attribute(
  text: [u8],
  start: Size,
  strictness: Strictness,
  edit links: List<Link>,
) -> Size? {
  name_end = end_before(text, start + 1, c => whitespace.has(c) or c is '=' | '>' | '/')
  name = text[start..name_end]
  if strictness is :markdown and not is_attribute_name(name) { return none }

  equals = text.skip(name_end, whitespace)
  if text.get(equals) is not some('=') { return name_end }
  at = text.skip(equals + 1, whitespace)
  first = try text.get(at)
  if first is '"' | '\'' {
    end = at + 1 + try text[at + 1..].find(first)
    add_targets(text[..end], at + 1, name, edit links)
    return end + 1
  }

  end = end_before(text, at, c => whitespace.has(c) or c == '>')
  is_well_formed = end > at and not text[at..end].any(c => c is '"' | '\'' | '=' | '<' | '`')
  if strictness is :markdown and not is_well_formed { return none }
  add_targets(text[..end], at, name, edit links)
  end
}

fn is_attribute_name(name: [u8]) -> Bool {
  (name[0].is_letter() or name[0] is '_' | ':')
    and name.all(c => tag_name_bytes.has(c) or c is '_' | ':' | '.')
}

// The attribute's value runs from `start` to the end of `text`.
fn add_targets(text: [u8], start: Size, attribute: [u8], edit links: List<Link>) {
  match attribute.utf8_lossy().lower_ascii() {
    "href" | "src" | "poster" | "data" => {
      at = text.skip(start, whitespace)
      links.push(html_link(at, at + text[at..].trim_end().size))
    }
    "srcset" => add_source_set(text, start, edit links)
    else => {}
  }
}

// Reads a list such as "a.png 1x, b.png 2x".
fn add_source_set(text: [u8], start: Size, edit links: List<Link>) {
  var at = start
  loop {
    at = end_before(text, at, c => c != ',' and not whitespace.has(c))
    if at == text.size { return }
    var end = end_before(text, at, c => whitespace.has(c))
    while text[end - 1] == ',' { end -= 1 }
    links.push(html_link(at, end))
    at = end_before(text, end, c => c == ',')
  }
}

fn html_link(start: Size, end: Size) -> Link { Link { span: Span { start, end }, syntax: :html } }

fn end_before(text: [u8], start: Size, stops: fn(u8) -> Bool) -> Size {
  start + (text[start..].find_where(stops) else text.size - start)
}

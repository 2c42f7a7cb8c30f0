// Replaces parts of a page, and keeps the rest.
import ./spans { Span }

pub data Edit { span: Span, replacement: List<u8> }

spec fn end_of(edits: [Edit]) -> Int {
  if edits.last() is some(last) { last.span.end } else { 0 }
}

// The page as far as the end of the last edit: the bytes before each edit, and then its text.
spec fn edited_part(page: [u8], edits: [Edit]) -> [u8] {
  last = edits.last() else return []
  earlier = edits[..edits.size - 1]
  between = page.slice(end_of(earlier), last.span.start) else []
  edited_part(page, earlier) + between + last.replacement
}

// The edits have to be in order, and mustn't overlap.
pub fn apply(page: [u8], edits: [Edit]) -> List<u8> {
  claim result == edited_part(page, edits) + page[end_of(edits)..]

  var edited = List<u8>(), at: Size = 0
  for change in edits {
    edited.extend(page[at..change.span.start])
    edited.extend(change.replacement)
    at = change.span.end
  }

  edited.extend(page[at..])
  edited
}

test "only the spans are replaced" {
  edits = [
    Edit { span: Span { start: 1, end: 2 }, replacement: copy "xyz".bytes },
    Edit { span: Span { start: 2, end: 4 }, replacement: [] },
  ]
  expect apply("abcde", edits) == "axyze".bytes
}

// A page's links, and how they're repaired when files move.
import ./addresses { Address }
import ./edits { Edit }
import ./exits { Exit }
import ./markdown/links
import ./moves { Moves }
import ./problems { refusal }
import ./site { Reach, Site }
import ./spans { Link, Span }
import ./spelling
import ./targets { Target }

// Only these mean the same in every encoding.
const ascii = ascii_set_where(c => c < 128)

pub type Status = not_a_path | broken(Target) | working(Target, Reach)

// From its exit on, a link is kept as it's written, since a name there may be a template.
pub data PageLink { link: Link, status: Status, exit: Exit? = none }

pub data Page { address: Address, text: List<u8>, links: List<PageLink> }

pub fn read(address: Address, text: [u8], before: Site) -> Page {
  // Its links couldn't be found, and would break unnoticed.
  if text.starts_with([0xff, 0xfe]) or text.starts_with([0xfe, 0xff]) {
    fail refusal("{addresses.text(address)} is UTF-16: save it as UTF-8")
  }

  page_links = links.find(text).map(link => {
    target = targets.read(link.span.of(text), link.syntax)
      else return PageLink { link, status: :not_a_path }
    reach = before.reach(address, target) else return PageLink { link, status: :broken(target) }
    exit = if before.tree.is_out_of_sight(reach.place) and not target.is_from_top {
      exits.find(address, targets.steps(link.span.of(text), link.syntax), before.tree)
    } else {
      none
    }

    PageLink { link, status: :working(target, reach), exit }
  })

  Page { address, text, links: page_links }
}

// Returns what the page links to inside the documentation folder.
pub fn Page.places_reached(self) -> Set<Address> {
  var places = Set<Address>()
  for each_link in @links {
    if each_link.status is :working(_, reach) and reach.place.ups == 0 {
      places.add(reach.place.names)
    }
  }

  places
}

// Returns what a link has to reach once the moves are made.
pub fn reach_after(new_addresses: Moves, take reach: Reach) -> Reach {
  if reach.place.ups == 0 {
    reach.place.names = moves.address_after(new_addresses, reach.place.names)
  }

  reach
}

// Returns the page's new text. A link that still works is left as it's written, and one that relied
// on a redirect gets the heading that it gave. `new_addresses` has the files that move, and the
// folders that links follow.
pub fn Page.repaired(self, new_addresses: Moves, after: Site) -> List<u8> {
  claim if succeeds { @is_repaired_by(result, new_addresses, after) }

  address = moves.address_after(new_addresses, @address)
  is_utf8 = @text.utf8() is not none
  var changes = List<Edit>()
  for PageLink { link, status, exit } in @links {
    :working(target, reach) = status else continue
    wanted = reach_after(new_addresses, reach)
    if not after.leads_to(address, target, wanted) {
      path = exit?.path_from(address, target) else spelling.path_to(after, address, wanted, target)
      size = exit?.offset else target.path_size
      changes.push(Edit {
        span: Span { start: link.span.start, end: link.span.start + size },
        replacement: encoded(path, is_utf8),
      })
    }

    if reach.heading is some(heading) {
      changes.push(Edit {
        span: heading_span(@text, link),
        replacement: encoded(targets.spell_heading(heading), is_utf8),
      })
    }
  }

  text = edits.apply(@text, changes)
  if not @is_repaired_by(text, new_addresses, after) {
    fail refusal("{addresses.text(@address)} has a link that can't be rewritten safely")
  }

  text
}

fn encoded(take text: Text, is_utf8: Bool) -> List<u8> {
  (if is_utf8 { text } else { text.percent_encode(ascii) }).into_bytes()
}

// This includes the `#`. If the link has no heading, it's the empty span at its end.
fn heading_span(page: [u8], link: Link) -> Span {
  size = targets.size_before_heading(link.span.of(page), link.syntax)
  Span { start: link.span.start + size, end: link.span.end }
}

// Reads the new text from scratch. It must have the same links, each working one must reach the
// same file and heading, and every byte must be the same apart from those links' paths up to
// their exits, and the headings that redirects gave them.
fn Page.is_repaired_by(self, text: [u8], new_addresses: Moves, after: Site) -> Bool {
  address = moves.address_after(new_addresses, @address)
  is_utf8 = @text.utf8() is not none
  new_links = links.find(text)
  if new_links.size != @links.size { return false }

  var old_at: Size = 0, new_at: Size = 0
  for index, PageLink { link, status, exit } in @links {
    :working(target, reach) = status else continue
    span = new_links[index].span
    new_target = targets.read(span.of(text), new_links[index].syntax) else return false
    if not after.leads_to(address, new_target, reach_after(new_addresses, reach)) { return false }
    if @text[old_at..link.span.start] != text[new_at..span.start] { return false }
    old_at = link.span.start + target.path_size
    new_at = span.start + new_target.path_size
    if exit is some(Exit { offset, .. }) {
      if not text[span.start..new_at].ends_with(@text[link.span.start + offset..old_at]) {
        return false
      }
    }

    if reach.heading is some(heading) {
      own = heading_span(@text, link)
      if own.of(@text).find_in(spans.line_breaks) is not none { return false }  // It would be lost.
      given = heading_span(text, new_links[index])
      if @text[old_at..own.start] != text[new_at..given.start] { return false }  // the query
      if given.of(text) != encoded(targets.spell_heading(heading), is_utf8) { return false }
    } else if @text[old_at..link.span.end] != text[new_at..span.end] {
      return false
    }

    old_at = link.span.end
    new_at = span.end
  }

  @text[old_at..] == text[new_at..]
}

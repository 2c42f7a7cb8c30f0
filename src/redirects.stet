// The list of redirects. Each line is a comment, or an old address and the page that it now has,
// with or without a heading:
//
//     /setup/install.md /guide/install.md
//     /faq.md /help.md#common-questions
import ./addresses { Address }
import ./moves { Moves, Placement, address_after }
import ./problems { refuse_if_any }
import ./targets
import ./tree { Tree }

pub const file_name = "redirects.txt"

// The heading is as it's written, without its `#`.
pub data Destination { page: Address, heading: Text? = none }

// Where each old address leads.
pub type Redirects = Map<Address, Destination>

data Redirect { from: Address, to: Destination }

spec fn redirects_from(line: Str, address: Address) -> Bool {
  parse_line(line) is some(redirect) and redirect.from == address
}

// Follows each redirect to its end. One from the address of a live page is left out, since the
// page is there again.
pub fn read(list: Str, before: Tree) -> Redirects {
  claim if succeeds {
    every from, to in result { before.is_page(to.page) and not before.is_page(from) }
  }

  // None is made up.
  claim if succeeds {
    every from, _ in result {
      any line in list.lines() { redirects_from(line, from) }
    }
  }

  var hops = Redirects(), problems = List<Text>()
  for index, line in list.lines() {
    invariant every from, _ in hops {
      any listed in list.lines() { redirects_from(listed, from) }
    }

    if is_comment(line) { continue }
    redirect = parse_line(line) else {
      problems.push("{file_name} line {index + 1}: expected /OLD-ADDRESS /NEW-ADDRESS")
      continue
    }

    if hops.get_or_insert(redirect.from, redirect.to) != redirect.to {
      problems.push("{file_name} line {index + 1}: that address already leads somewhere else")
    }
  }

  var direct = Redirects()
  for from, _ in hops {
    if before.is_page(from) { continue }
    if chain_end(from, hops, before) is some(end) {
      direct[from] = end
    } else {
      problems.push("{file_name}: {spell(from)} leads to no page: correct its line, or remove it")
    }
  }

  refuse_if_any(problems)
  direct
}

// The last heading on the way wins. A chain with more steps than there are redirects is a loop.
fn chain_end(from: Address, hops: Redirects, before: Tree) -> Destination? {
  var at = Destination { page: from }
  for _ in 0..hops.size {
    next = try hops.get(at.page)
    at.page = next.page
    if next.heading is not none { at.heading = next.heading }
    if before.is_page(at.page) { return at }
  }

  none
}

// Returns the redirects for after the moves. `live` has the pages' addresses by then.
pub fn updated(earlier: Redirects, page_moves: Moves, live: Set<Address>) -> Redirects {
  require every _, to in earlier { live.has(address_after(page_moves, to.page)) }
  require every _, page in page_moves { live.has(page) }

  // Every redirect reaches a live page in one hop, and none hides a page.
  claim every from, to in result {
    live.has(to.page) and not result.has(to.page) and not live.has(from)
  }

  // No old address is forgotten: it leads to the same page and heading as before, unless a page now
  // has it.
  claim every from, to in page_moves {
    live.has(from) or result.get(from) == Destination { page: to, heading: none }
  }

  claim every from, to in earlier {
    live.has(from)
      or page_moves.has(from)
      or result.get(from)
        == Destination { page: address_after(page_moves, to.page), heading: to.heading }
  }

  // There are no others: each is from an address that a page has just left, or that had one.
  claim every from, _ in result { page_moves.has(from) or earlier.has(from) }

  var all = Redirects()
  for from, to in earlier {
    if not live.has(from) {
      all[from] = Destination { ..to, page: address_after(page_moves, to.page) }
    }
  }

  for from, to in page_moves {
    if not live.has(from) { all[from] = Destination { page: to } }
  }

  all
}

// Refuses if something else has the list's name, on any disk.
pub fn check_name_is_free(after: Tree, carried: [Placement]) {
  for address, kind in after.entries {
    is_list = address == [file_name] and kind is :other_file
    if not is_list and tree.loose_key(address) == file_name {
      reason = "{addresses.text(address)} is in the way of the list of redirects"
      fail moves.clash_at([address], reason, carried)
    }
  }
}

// A line of the old list that still has a redirect, and its old address as it's written there.
pub data KeptLine { number: Int, old_address: Text }

pub data NewList { text: Text, kept_lines: List<KeptLine> }

// Returns the list with these redirects. Its comments and its order are kept.
pub fn write(list: Str, redirects: Redirects) -> NewList {
  line_break = if list.contains("\r\n") { "\r\n" } else { "\n" }
  var lines = List<Text>(), kept_lines = List<KeptLine>(), written = Set<Address>()
  for index, line in list.lines() {
    if parse_line(line) is some(redirect) {
      to = redirects.get(redirect.from) else continue
      old_address = line.words().list()[0]
      written.add(redirect.from)
      kept_lines.push(KeptLine { number: index + 1, old_address })
      lines.push(if to == redirect.to { "{line}" } else { "{old_address} {to.text()}" })
    } else {
      lines.push(line)
    }
  }

  for from, to in redirects {
    if not written.has(from) { lines.push("{spell(from)} {to.text()}") }
  }

  if lines == list.lines().map(line => copy line) { return NewList { text: list, kept_lines } }
  NewList { text: lines.map(line => line + line_break).join(""), kept_lines }
}

// Returns none if the line isn't a redirect.
pub fn destination_on(line: Str) -> Destination? { (try parse_line(line)).to }

fn is_comment(line: Str) -> Bool { line.is_blank() or line.trim().starts_with("#") }

fn parse_line(line: Str) -> Redirect? {
  [from, to] = line.words().list() else return none
  Redirect { from: try parse_address(from), to: try parse_destination(to) }
}

fn parse_destination(word: Str) -> Destination? {
  path_size = (try targets.read(word, :markdown)).path_size
  page = try parse_address(word[..path_size])
  if path_size == word.size { return Destination { page } }
  heading = try word[path_size..].strip_prefix("#")
  if heading.is_empty() { none } else { Destination { page, heading } }
}

fn parse_address(word: Str) -> Address? {
  target = try targets.read(word, :markdown)
  is_plain = target.is_from_top and target.route.ups == 0 and target.path_size == word.size
  if is_plain { target.route.names } else { none }
}

fn Destination.text(self) -> Text {
  if @heading is some(heading) { "{spell(@page)}#{heading}" } else { spell(@page) }
}

fn spell(address: Address) -> Text { "/" + address.map(name => targets.escape(name)).join("/") }

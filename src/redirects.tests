import ./helpers { docs_of }
import ./plan
import ./problems { Refusal }

fn plan_for(list: Str, outline: Str) -> plan.Plan {
  plan.make(docs_of([("a.md", ""), ("b.md", "[a](old.md#x) [a](old)"), (file_name, list)]), outline)
}

fn list_after(list: Str, outline: Str) -> Text {
  plan_for(list, outline).rewrites.get([file_name])?.utf8_lossy() else list
}

test "a moved page gets a redirect, and its older ones follow it" {
  expect list_after("# Ours\r\n/old/  /a.md\r\n/c.md   /b.md", "my guide/\n  a.md")
    == "# Ours\r\n/old/ /my%20guide/a.md\r\n/c.md   /b.md\r\n/a.md /my%20guide/a.md\r\n"
}

test "a chain is shortened to one hop" {
  expect list_after("/x.md /y.md\n/y.md /a.md\n", "") == "/x.md /a.md\n/y.md /a.md\n"
}

test "an address that has a page has no redirect" {
  expect list_after("/old.md /a.md\n", "a.md -> old.md") == "/a.md /old.md\n"
  expect list_after("/b.md /a.md\n/x.md /b.md\n", "") == "/x.md /b.md\n"
  expect list_after("", "a.md -> b.md\nb.md -> a.md") == ""
}

test "a list that can't be made right is refused" {
  list = "/a\n/x /y\n/y /x\n/z /gone.md\n/z /a.md\n/w https://x.org"
  expect list_after(list, "") fails Refusal {
    problems: [
      "redirects.txt line 1: expected /OLD-ADDRESS /NEW-ADDRESS",
      "redirects.txt line 5: that address already leads somewhere else",
      "redirects.txt line 6: expected /OLD-ADDRESS /NEW-ADDRESS",
      "redirects.txt: /x leads to no page: correct its line, or remove it",
      "redirects.txt: /y leads to no page: correct its line, or remove it",
      "redirects.txt: /z leads to no page: correct its line, or remove it",
    ],
  }

  expect list_after("", "redirects.txt/\n  a.md") fails Refusal { .. }
}

test "a link that worked through a redirect keeps its page when another takes that address" {
  rewrites = plan_for("/old.md /a.md", "b.md -> old.md").rewrites
  expect rewrites.get(["b.md"])?.utf8_lossy() == "[a](a.md#x) [a](a)"
}

test "a link that worked through a folder's redirect doesn't end as a.md/" {
  before = docs_of([("a.md", ""), ("b.md", "[a](old/#x)"), (file_name, "/old/ /a.md")])
  expect plan.make(before, "").rewrites.get(["b.md"])?.utf8_lossy() == "[a](a.md#x)"
}

test "an outline may name a page by an old address" {
  expect plan_for("/old.md /a.md", "old.md -> a.md").moves.is_empty()
}

// With so few, the lines often share an address, chain and loop. The last three are pages.
const odd_addresses: List<Text> = ["old", "o d/#1.md", "100%.md", "a.md", "x/é (1).md", "a?&b.md"]

type Pick = Int where 0 <= it < 6

fn picked(pick: Pick) -> Address { addresses.parse(odd_addresses[pick]) }

// Follows the first line from each address, for more steps than a chain can have.
fn end_of_chain(from: Pick, hops: [(Pick, Pick)]) -> Pick? {
  var at = from
  for _ in odd_addresses {
    if at < 3 { at = (try hops.first_where(hop => hop.0 == at)).1 }
  }

  if at < 3 { none } else { at }
}

test "a list is read as its chains lead, and written with just the redirects given" (
  first_hops: [Pick?; 6],
  later_pages: [Pick?; 3],
) {
  var hops = List<(Pick, Pick)>(), later = Redirects()
  for from, hop in first_hops {
    if hop is some(to) { hops.push((from, to)) }
  }

  for from, page in later_pages {
    if page is some(to) { later[picked(from)] = picked(3 + to % 3) }
  }

  pages = helpers.tree_of(odd_addresses[3..].map(path => path[..]))
  list = hops.map(((from, to)) => "# note\n{spell(picked(from))}\t{spell(picked(to))}\n").join("")
  ends = hops.filter(hop => hop.0 < 3).map(((from, _)) => (from, end_of_chain(from, hops)))
  if ends.any(end => end.1 is none) {
    expect read(list, pages) fails Refusal { .. }
  } else {
    expect read(list, pages)
      == Map.of(ends, ((from, end)) => (picked(from), picked(end else panic("it has an end"))))
  }

  written = write(list, later)
  expect read(written, pages) == later
  expect written.lines().count(line => line == "# note") == hops.size
  expect written.lines().size == hops.size + later.size
}

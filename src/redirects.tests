import ./helpers { docs_of, new_text }
import ./inner_lists
import ./plan
import ./problems { Refusal }

fn plan_for(list: Str, outline: Str) -> plan.Plan {
  plan.make(docs_of([("a.md", ""), ("b.md", "[a](old.md#x) [a](old)"), (file_name, list)]), outline)
}

fn list_after(list: Str, outline: Str) -> Text {
  new_text(plan_for(list, outline), file_name) else list
}

test "a moved page gets a redirect, and its older ones follow it" {
  expect list_after("# Ours\r\n/old/  /a.md\r\n/c.md   /b.md", "my guide/\n  a.md")
    == "# Ours\r\n/old/ /my%20guide/a.md\r\n/c.md   /b.md\r\n/a.md /my%20guide/a.md\r\n"
}

test "a chain is shortened to one hop" {
  expect list_after("/x.md /y.md\n/y.md /a.md\n", "") == "/x.md /a.md\n/y.md /a.md\n"
}

test "an address that has a page has no redirect" {
  expect list_after("/old.md /a.md\n", "a.md -> old.md") == "/a.md /old.md\n"
  expect list_after("/b.md /a.md\n/x.md /b.md\n", "") == "/x.md /b.md\n"
  expect list_after("", "a.md -> b.md\nb.md -> a.md") == ""
}

test "a list that can't be made right is refused" {
  list = "/a\n/x /y\n/y /x\n/z /gone.md\n/z /a.md\n/w https://x.org"
  expect list_after(list, "") fails Refusal {
    problems: [
      "redirects.txt line 1: expected /OLD-ADDRESS /NEW-ADDRESS",
      "redirects.txt line 5: that address already leads somewhere else",
      "redirects.txt line 6: expected /OLD-ADDRESS /NEW-ADDRESS",
      "redirects.txt: /x leads to no page: correct its line, or remove it",
      "redirects.txt: /y leads to no page: correct its line, or remove it",
      "redirects.txt: /z leads to no page: correct its line, or remove it",
    ],
  }

  expect list_after("", "redirects.txt/\n  a.md") fails Refusal { .. }
}

test "a link that worked through a redirect keeps its page when another takes that address" {
  planned = plan_for("/old.md /a.md", "b.md -> old.md")
  expect new_text(planned, "b.md") == "[a](a.md#x) [a](a)"
}

test "a link keeps a redirect's heading even if its page takes the old address" {
  planned = plan_for("/old.md /a.md#y", "a.md -> old.md")
  expect new_text(planned, "b.md") == "[a](old.md#y) [a](old#y)"
}

test "a link that worked through a folder's redirect doesn't end as a.md/" {
  before = docs_of([("a.md", ""), ("b.md", "[a](old/#x)"), (file_name, "/old/ /a.md")])
  expect new_text(plan.make(before, ""), "b.md") == "[a](a.md#x)"
}

test "an outline may name a page by an old address" {
  expect plan_for("/old.md /a.md", "old.md -> a.md").moves.is_empty()
}

test "each line of a chain gets the last heading on its way" {
  expect list_after("/x /y#one\n/y /z#two\n/z /a.md\n/w /z\n", "")
    == "/x /a.md#two\n/y /a.md#two\n/z /a.md\n/w /a.md\n"

  // The chain ends at b.md, so that address's line isn't on the way.
  expect list_after("/b.md /a.md#one\n/x /b.md\n", "") == "/x /b.md\n"
}

test "a heading is all that follows the first #, exactly as it's written" {
  heading = each("#", "?", "a#b?c", "%zz%2f", "../é", `&amp;\(`, `{{a}}`)
  expect list_after("/x /a.md#{heading}\n", "a.md -> c.md") == "/x /c.md#{heading}\n/a.md /c.md\n"
}

test "a # in a character reference is part of a name" {
  expect list_after("/x /&#97;.md\n/y /&#97;.md#b\n", "a.md -> c.md")
    == "/x /c.md\n/y /c.md#b\n/a.md /c.md\n"
}

test "an empty heading, one on the old address and a query are refused" {
  line = each(
    "/x /a.md#",
    "/x#b /a.md",
    "/x /a.md?b",
    "/x /a.md?b#c",
    "/x #b",
    "/x a.md#b",
    "/x /a.md#b c",
    `/x /a.md\#b`,
  )
  expect list_after(line, "") fails Refusal {
    problems: ["redirects.txt line 1: expected /OLD-ADDRESS /NEW-ADDRESS"],
  }
}

test "two lines from one address have to have the same heading, or none" {
  (first, second) = each(("#b", "#c"), ("#b", "#B"), ("#b", "#%62"), ("#b", ""), ("", "#b"))
  expect list_after("/x /a.md{first}\n/x /a.md{second}\n", "") fails Refusal {
    problems: ["redirects.txt line 2: that address already leads somewhere else"],
  }

  twice = "/x /a.md{first}\n".repeat(2)
  expect list_after(twice, "") == twice
}

test "a /* line may name a folded page's folder, and leaves the page that it was folded into" {
  expect plan_for("/old/faq.md /a.md#b", "new/\n  old/*").moves.is_empty()
}

test "a redirect to a heading counts as one to its page, except in the outline" {
  expect plan_for("/old.md /a.md#b", "old.md -> a.md") fails Refusal { .. }
  expect list_after("/old.md /a.md#b\n", "a.md -> old.md") == "/a.md /old.md\n"
  expect inner_lists.destinations_in("/x /a.md#b\n/y /b.md#", ["v"]) == [addresses.parse("v/a.md")]
}

// With so few, the lines often share an address, chain and loop. The last three are pages.
const odd_addresses: List<Text> = ["old", "o d/#1.md", "100%.md", "a.md", "x/é (1).md", "a?&b.md"]

type Pick = Int where 0 <= it < 6

fn picked(pick: Pick) -> Address { addresses.parse(odd_addresses[pick]) }

table Ending | written: Str {
  bare       | ""
  plain      | "#top"
  odd        | "#Caf%c3%a9/../(x)?y#z"
}

data Hop { to: Pick, ending: Ending }

fn destination_of(to: Pick, ending: Ending) -> Destination {
  Destination { page: picked(to), heading: ending.written.strip_prefix("#") }
}

// Follows the first line from each address, for more steps than a chain can have.
fn end_of_chain(from: Pick, hops: [(Pick, Hop)]) -> Destination? {
  var at = from, endings = List<Ending>()
  for _ in odd_addresses {
    if at >= 3 { continue }
    hop = (try hops.first_where(line => line.0 == at)).1
    endings.push(hop.ending)
    at = hop.to
  }

  if at < 3 { return none }
  destination_of(at, endings.last_where(ending => ending is not :bare) else Ending.bare)
}

fn list_of(hops: [(Pick, Hop)]) -> Text {
  hops
    .map(((from, hop)) => {
      "# note\n{spell(picked(from))}\t{spell(picked(hop.to))}{hop.ending.written}\n"
    })
    .join("")
}

test "a list is read as its chains lead, and written with just the redirects given" (
  first_hops: [Hop?; 6],
  later_hops: [Hop?; 3],
) {
  var hops = List<(Pick, Hop)>(), later = Redirects()
  for from, first in first_hops {
    if first is some(hop) { hops.push((from, hop)) }
  }

  for from, given in later_hops {
    if given is some(hop) {
      later[picked(from)] = destination_of(3 + hop.to % 3, hop.ending)
    }
  }

  pages = helpers.tree_of(odd_addresses[3..].map(path => path[..]))
  list = list_of(hops)
  ends = hops.filter(hop => hop.0 < 3).map(((from, _)) => (from, end_of_chain(from, hops)))
  if ends.any(end => end.1 is none) {
    expect read(list, pages) fails Refusal { .. }
  } else {
    expect read(list, pages)
      == Map.of(ends, ((from, end)) => (picked(from), end else panic("it has an end")))
  }

  written = write(list, later).text
  expect read(written, pages) == later
  expect written.lines().count(line => line == "# note") == hops.size
  expect written.lines().size == hops.size + later.size
}

test "a line moves the page that its address leads to, unless there's a heading on the way" (
  all_hops: [Hop; 6],
) {
  hops = List.filled_by(6, from => (Pick(from), all_hops[from]))
  if hops.any(hop => end_of_chain(hop.0, hops) is none) { return }
  list = list_of(hops)
  before = docs_of(odd_addresses[3..].map(path => (path[..], "")) + [(file_name, list[..])])
  for named, path in odd_addresses {
    end = end_of_chain(named, hops) else panic("it has an end")
    line = "{path} -> new.md"
    if end.heading is some(heading) {
      place = "{addresses.text(end.page)}#{heading}"
      expect plan.make(before, line) fails Refusal {
        problems: ["outline line 1: {path} was folded into {place}: remove the line"],
      }
    } else {
      expect plan.make(before, line).moves == Map.of_pairs([(end.page, addresses.parse("new.md"))])
    }
  }
}

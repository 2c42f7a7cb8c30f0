// Works out everything that a run will do, without touching the disk.
import ./addresses { Address }
import ./docs { Docs }
import ./moves { Moves }
import ./outline
import ./pages { Page }
import ./pictures
import ./redirects
import ./site { Site }

pub data Plan {
  moves: Moves,
  rewrites: Map<Address, List<u8>>,  // the new text of each file that changes, by its old address
  notes: List<Text>,                 // what the writer may want to look at
}

pub fn make(docs: Docs, outline_text: Str) -> Plan {
  earlier = redirects.read(docs.redirect_list, docs.tree)
  places = moves.places_in_outline(outline.parse(outline_text), docs.tree, earlier)
  before = Site(docs.tree, earlier)
  var all_pages = List<Page>()
  for address, text in docs.pages { all_pages.push(pages.read(address, text, before)) }

  page_moves = moves.of_pages(places, docs.tree)
  var moved = copy page_moves
  for from, to in pictures.place(all_pages, page_moves, docs.tree) { moved[from] = to }

  after = Site(moves.tree_after(moved, docs.tree))
  var rewrites = Map<Address, List<u8>>()
  for page in all_pages {
    text = page.repaired(moved, after)
    if text != page.text { rewrites[page.address] = text }
  }

  redirects.check_name_is_free(after.tree)
  later = redirects.updated(earlier, page_moves, after.tree.pages())
  list = redirects.write(docs.redirect_list, later)
  if list != docs.redirect_list { rewrites[[redirects.file_name]] = list.into_bytes() }

  var notes = List<Text>()
  for page in all_pages {
    name = addresses.text(page.address)
    if not places.has(page.address) { notes.push("{name} isn't in the outline, and stays") }
    notes.append(page.notes_on_broken_links())
  }

  for from, to in page_moves {
    if page_moves.has(to) or (earlier.get(to) is some(page) and page != from) {
      notes.push("{addresses.text(to)} will be a different page, so that address has no redirect")
    }
  }

  Plan { moves: moved, rewrites, notes }
}

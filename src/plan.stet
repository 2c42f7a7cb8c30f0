// Works out everything that a run will do, without touching the disk.
import ./addresses { Address }
import ./docs { Docs }
import ./moves { Moves }
import ./outline
import ./pages { Page }
import ./pictures
import ./site { Site }

pub data Plan {
  moves: Moves,
  rewrites: Map<Address, List<u8>>,  // the new text of each file that changes, by its old address
  notes: List<Text>,                 // what the writer may want to look at
}

pub fn make(docs: Docs, outline_text: Str) -> Plan {
  places = moves.places_in_outline(outline.parse(outline_text), docs.tree)
  before = Site(docs.tree)
  var all_pages = List<Page>()
  for address, text in docs.pages { all_pages.push(pages.read(address, text, before)) }

  var moved = moves.of_pages(places, docs.tree)
  for from, to in pictures.place(all_pages, moved, docs.tree) { moved[from] = to }

  after = Site(moves.tree_after(moved, docs.tree))
  var rewrites = Map<Address, List<u8>>(), notes = List<Text>()
  for page in all_pages {
    text = page.repaired(moved, after)
    if text != page.text { rewrites[page.address] = text }
    if not places.has(page.address) {
      notes.push("{addresses.text(page.address)} isn't in the outline, and stays")
    }

    notes.append(page.notes_on_broken_links())
  }

  Plan { moves: moved, rewrites, notes }
}

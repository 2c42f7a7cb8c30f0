// Works out everything that a run will do, without touching the disk.
import ./addresses { Address }
import ./docs { Docs }
import ./journal { Change, FileChange }
import ./mentions
import ./moves { Moves }
import ./outline
import ./pages { Page }
import ./pictures
import ./redirects
import ./site { Site }
import ./symlinks
import ./tree { Tree }

pub data Plan {
  moves: Moves,
  rewrites: Map<Address, List<u8>>,  // the new text of each file that changes, by its old address
  emptied_folders: List<Address>,
  notes: List<Text>,  // what the writer may want to look at
}

pub fn make(docs: Docs, outline_text: Str) -> Plan {
  earlier = redirects.read(docs.redirect_list, docs.tree)
  places = moves.places_in_outline(outline.parse(outline_text), docs.tree, earlier)
  before = Site(docs.tree, earlier)
  var all_pages = List<Page>()
  for address, text in docs.pages { all_pages.push(pages.read(address, text, before)) }

  page_moves = moves.of_pages(places, docs.tree)
  var moved = copy page_moves
  for from, to in pictures.place(all_pages, page_moves, docs.tree) { moved[from] = to }

  symlinks.check_none_break(docs.symlinks, moved, docs.tree)

  var notes = List<Text>()
  for symlink, _ in docs.symlinks {
    notes.push("{addresses.text(symlink)} is a symbolic link, so any page behind it isn't read")
  }

  var tree_after = moves.tree_after(moved, docs.tree)
  keep_linked_folders(all_pages, docs.tree, edit tree_after, edit notes)
  after = Site(tree_after)
  var rewrites = Map<Address, List<u8>>()
  for page in all_pages {
    text = page.repaired(moved, after)
    if text != page.text { rewrites[page.address] = text }
  }

  redirects.check_name_is_free(after.tree)
  later = redirects.updated(earlier, page_moves, after.tree.pages())
  list = redirects.write(docs.redirect_list, later)
  if list != docs.redirect_list { rewrites[[redirects.file_name]] = list.into_bytes() }

  for page in all_pages {
    name = addresses.text(page.address)
    if not places.has(page.address) { notes.push("{name} isn't in the outline, and stays") }
    notes.append(page.notes_on_broken_links())
    targets = page.links.map(each_link => each_link.link.span)
    notes.append(mentions.notes_on(page.address, page.text, targets, moved, docs.tree))
  }

  for file, text in docs.other_texts {
    is_outline = text == outline_text.bytes
    if not is_outline {
      notes.append(mentions.notes_on(file, text, [], moved, docs.tree))
    }
  }

  for from, to in page_moves {
    if page_moves.has(to) or (earlier.get(to) is some(page) and page != from) {
      notes.push("{addresses.text(to)} will be a different page, so that address has no redirect")
    }
  }

  emptied_folders = docs.tree.entries.filter_map((address, kind) => {
    if kind is :folder and not after.tree.entries.has(address) { copy address } else { none }
  })

  Plan { moves: moved, rewrites, emptied_folders, notes }
}

// A link to a folder with no index page has nothing to follow, so that folder stays.
fn keep_linked_folders(all_pages: [Page], before: Tree, edit after: Tree, edit notes: List<Text>) {
  var kept = Set<Address>()
  for page in all_pages {
    for place in page.places_reached() {
      if before.entries.get(place) is not some(:folder) or after.entries.has(place) { continue }
      kept.add(place)
      folder = addresses.text(place)
      notes.push("{addresses.text(page.address)} links to the folder {folder}, which will be empty")
    }
  }

  for folder in kept { after.add(folder, :folder) }
}

pub fn Plan.is_empty(self) -> Bool { @moves.is_empty() and @rewrites.is_empty() }

pub fn Plan.change(self, docs: Docs) -> Change {
  files = Set.of(@moves.keys() + @rewrites.keys()).keys().map(file => FileChange {
    from: if docs.tree.entries.has(file) { addresses.text(file) } else { none },
    to: addresses.text(moves.address_after(@moves, file)),
    as_read: docs.text_of(file),
    new_text: @rewrites.get(file),
  })

  deepest_first = @emptied_folders.sorted_by(folder => -folder.size)
  Change { files, emptied_folders: deepest_first.map(folder => addresses.text(folder)) }
}

// Works out everything that a run will do, without touching the disk.
import ./addresses { Address }
import ./choice { Choice, Request }
import ./comparison { Comparison }
import ./docs { Docs }
import ./inner_lists
import ./journal { Change, FileChange }
import ./layout { Layout }
import ./moves { Moves }
import ./notes
import ./outline
import ./pages { Page }
import ./pictures
import ./redirects { NewList, Redirects }
import ./site { Site }
import ./tree { Tree }

// The new text of each file that changes, by its old address.
pub type Rewrites = Map<Address, List<u8>>

pub data Plan {
  moves: Moves,
  rewrites: Rewrites,
  emptied_folders: List<Address>,
  notes: List<Text>,  // what the writer may want to look at
}

pub fn make(docs: Docs, outline_text: Str) -> Plan {
  // Each new redirect is from the address of a page, and never from a picture's.
  claim before redirects.updated(_, moved_pages, _) {
    every from, _ in moved_pages { docs.tree.is_page(from) }
  }

  // The list is written with just what `updated` made of the redirects that were read.
  claim before redirects.updated(listed, _, _) {
    last redirects.read(list, _) returned found and list == docs.redirect_list and found == listed
  }

  claim before redirects.write(_, written) {
    last redirects.updated returned made and made == written
  }

  // The redirects are worked out from all the pages that move, and the plan makes those moves.
  claim before redirects.updated(_, moved_pages, _) {
    last moves.of_files returned chosen and moves.pages_among(chosen, docs.tree) == moved_pages
  }

  claim if succeeds { redirects.write called }
  claim if succeeds {
    last moves.of_files returned chosen
      and every file, to in chosen { result.moves.get(file) == to }
  }

  // The pictures are placed by where those pages go, and the plan moves them there.
  claim before pictures.place(_, moved_files, _) {
    last moves.of_files returned chosen and chosen == moved_files
  }

  claim before pictures.place(given, _, _) {
    last pictures.find_users returned found and found == given
  }

  claim if succeeds {
    last pictures.place returned placed
      and every picture, to in placed { result.moves.get(picture) == to }
  }

  // No page moves because the outline names a redirect to one of its headings.
  claim if succeeds {
    last outline.parse returned written
      and last redirects.read returned found
      and moves.name_whole_pages(written.pages, found)
  }

  // No page moves away from a redirect in an inner list.
  claim if succeeds {
    inner_lists.strands_none(docs.inner_lists, result.moves, docs.tree)
  }

  // A symbolic link, a special file or a skipped folder never moves.
  claim if succeeds {
    every file, _ in result.moves { docs.tree.is_file(file) }
  }

  // Nothing that moves gets the same address as anything else.
  claim if succeeds { moves.land_apart(result.moves, docs.tree) }

  earlier = redirects.read(docs.redirect_list, docs.tree)
  request = Request(outline_text, docs.tree, earlier)
  before = Site(docs.tree, earlier)
  all_pages = docs.pages.map((address, text) => pages.read(address, text, before))

  choice = Choice(request, all_pages, docs, before)
  new_layout = Layout(request, choice, all_pages, docs.tree)
  later = redirects.updated(earlier, choice.page_moves, new_layout.tree.pages())
  list = redirects.write(docs.redirect_list, later)
  after = site_after(take new_layout.tree, later, list)

  var rewrites = repaired_pages(all_pages, new_layout.new_addresses, after)
  if list.text != docs.redirect_list { rewrites[[redirects.file_name]] = copy list.text.bytes }

  sites = Comparison { moved: choice.all_moves, before, after }
  all_notes = notes.gather(docs, all_pages, request, choice, list, new_layout.kept_folders, sites)
  emptied_folders = layout.removed_folders(docs.tree, after.tree)
  Plan { moves: choice.all_moves, rewrites, emptied_folders, notes: all_notes }
}

// A link can reach the list of redirects too, which may be a new file.
fn site_after(take files: Tree, take later: Redirects, list: NewList) -> Site {
  if not list.text.is_empty() { files.add([redirects.file_name], :other_file) }
  Site(files, later)
}

fn repaired_pages(all_pages: [Page], new_addresses: Moves, after: Site) -> Rewrites {
  var rewrites = Rewrites()
  for page in all_pages {
    text = page.repaired(new_addresses, after)
    if text != page.text { rewrites[page.address] = text }
  }

  rewrites
}

pub fn Plan.is_empty(self) -> Bool { @moves.is_empty() and @rewrites.is_empty() }

pub fn Plan.change(self, docs: Docs) -> Change {
  files = Set.of(@moves.keys() + @rewrites.keys()).keys().map(file => FileChange {
    from: if docs.tree.entries.has(file) { addresses.text(file) } else { none },
    to: addresses.text(moves.address_after(@moves, file)),
    as_read: docs.text_of(file),
    new_text: @rewrites.get(file),
  })

  deepest_first = @emptied_folders.sorted_by(folder => -folder.size)
  Change { files, emptied_folders: deepest_first.map(folder => addresses.text(folder)) }
}

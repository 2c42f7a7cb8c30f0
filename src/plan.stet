// Works out everything that a run will do, without touching the disk.
import ./addresses { Address }
import ./choice { Choice, Request }
import ./comparison { Comparison }
import ./docs { Docs }
import ./folders { KeptFolders }
import ./inner_lists
import ./journal { Change, FileChange }
import ./moves { Moves }
import ./notes
import ./outline
import ./pages { Page }
import ./pictures
import ./redirects { NewList }
import ./site { Site }
import ./tree { Tree }

// The new text of each file that changes, by its old address.
pub type Rewrites = Map<Address, List<u8>>

pub data Plan {
  moves: Moves,
  rewrites: Rewrites,
  emptied_folders: List<Address>,
  notes: List<Text>,  // what the writer may want to look at
}

pub fn make(docs: Docs, outline_text: Str) -> Plan {
  // Each new redirect is from the address of a page, and never from a picture's.
  claim before redirects.updated(_, moved_pages, _) {
    every from, _ in moved_pages { docs.tree.is_page(from) }
  }

  // The list is written with just what `updated` made of the redirects that were read.
  claim before redirects.updated(listed, _, _) {
    last redirects.read(list, _) returned found and list == docs.redirect_list and found == listed
  }

  claim before redirects.write(_, written) {
    last redirects.updated returned made and made == written
  }

  // The redirects are worked out from all the pages that move, and the plan makes those moves.
  claim before redirects.updated(_, moved_pages, _) {
    last moves.of_files returned chosen and moves.pages_among(chosen, docs.tree) == moved_pages
  }

  claim if succeeds { redirects.write called }
  claim if succeeds {
    last moves.of_files returned chosen
      and every file, to in chosen { result.moves.get(file) == to }
  }

  // The pictures are placed by where those pages go, and the plan moves them there.
  claim before pictures.place(_, moved_files, _) {
    last moves.of_files returned chosen and chosen == moved_files
  }

  claim before pictures.place(given, _, _) {
    last pictures.find_users returned found and found == given
  }

  claim if succeeds {
    last pictures.place returned placed
      and every picture, to in placed { result.moves.get(picture) == to }
  }

  // No page moves because the outline names a redirect to one of its headings.
  claim if succeeds {
    last outline.parse returned written
      and last redirects.read returned found
      and moves.name_whole_pages(written.pages, found)
  }

  // No page moves away from a redirect in an inner list.
  claim if succeeds {
    inner_lists.strands_none(docs.inner_lists, result.moves, docs.tree)
  }

  // A symbolic link, a special file or a skipped folder never moves.
  claim if succeeds {
    every file, _ in result.moves { docs.tree.is_file(file) }
  }

  // Nothing that moves gets the same address as anything else.
  claim if succeeds { moves.land_apart(result.moves, docs.tree) }

  earlier = redirects.read(docs.redirect_list, docs.tree)
  request = Request(outline_text, docs.tree, earlier)
  before = Site(docs.tree, earlier)
  all_pages = docs.pages.map((address, text) => pages.read(address, text, before))
  choice = Choice(request, all_pages, docs.tree)
  choice.check(request, docs, before)
  prove inner_lists.strands_none(docs.inner_lists, choice.all_moves, docs.tree)

  moved_tree = moves.tree_after(choice.all_moves, docs.tree)
  later = redirects.updated(earlier, choice.page_moves, moved_tree.pages())
  list = redirects.write(docs.redirect_list, later)
  followed_folders = request.carry_lines.followed_folders(choice.carried, moved_tree)
  kept_folders = folders.kept(all_pages, followed_folders, docs.tree, moved_tree)
  after = Site(completed(moved_tree, kept_folders, list), later)
  moves.check_new_folders(docs.tree, after.tree, choice.carried)
  redirects.check_name_is_free(after.tree, choice.carried)

  new_addresses = moves.combined(choice.all_moves, followed_folders)
  var rewrites = repaired_pages(all_pages, new_addresses, after)
  if list.text != docs.redirect_list { rewrites[[redirects.file_name]] = copy list.text.bytes }

  sites = Comparison { moved: choice.all_moves, before, after }
  all_notes = notes.gather(docs, all_pages, request, choice, list, kept_folders, sites)
  emptied_folders = folders.removed(docs.tree, after.tree)
  Plan { moves: choice.all_moves, rewrites, emptied_folders, notes: all_notes }
}

// Adds what will be there though no move puts it there.
fn completed(take moved_tree: Tree, kept: KeptFolders, list: NewList) -> Tree {
  for folder, _ in kept { moved_tree.add(folder, :folder) }

  // Anything else that has the list's name is left for `check_name_is_free` to refuse.
  if not list.text.is_empty() and not moved_tree.entries.has([redirects.file_name]) {
    moved_tree.add([redirects.file_name], :other_file)
  }

  moved_tree
}

fn repaired_pages(all_pages: [Page], new_addresses: Moves, after: Site) -> Rewrites {
  var rewrites = Rewrites()
  for page in all_pages {
    text = page.repaired(new_addresses, after)
    if text != page.text { rewrites[page.address] = text }
  }

  rewrites
}

pub fn Plan.is_empty(self) -> Bool { @moves.is_empty() and @rewrites.is_empty() }

pub fn Plan.change(self, docs: Docs) -> Change {
  files = Set.of(@moves.keys() + @rewrites.keys()).keys().map(file => FileChange {
    from: if docs.tree.entries.has(file) { addresses.text(file) } else { none },
    to: addresses.text(moves.address_after(@moves, file)),
    as_read: docs.text_of(file),
    new_text: @rewrites.get(file),
  })

  deepest_first = @emptied_folders.sorted_by(folder => -folder.size)
  Change { files, emptied_folders: deepest_first.map(folder => addresses.text(folder)) }
}

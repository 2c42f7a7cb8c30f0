// Works out everything that a run will do, without touching the disk.
import ./addresses { Address }
import ./carry
import ./comparison { Comparison }
import ./docs { Docs }
import ./inner_lists
import ./journal { Change, FileChange }
import ./moves { Moves }
import ./notes
import ./outline
import ./pages { Page }
import ./pictures
import ./redirects
import ./site { Site }
import ./symlinks
import ./tree { Tree }

pub data Plan {
  moves: Moves,
  rewrites: Map<Address, List<u8>>,  // the new text of each file that changes, by its old address
  emptied_folders: List<Address>,
  notes: List<Text>,  // what the writer may want to look at
}

pub fn make(docs: Docs, outline_text: Str) -> Plan {
  // Each new redirect is from the address of a page, and never from a picture's.
  claim before redirects.updated(_, moved_pages, _) {
    every from, _ in moved_pages { docs.tree.is_page(from) }
  }

  // The list is written with just what `updated` made of the redirects that were read.
  claim before redirects.updated(listed, _, _) {
    last redirects.read(list, _) returned found and list == docs.redirect_list and found == listed
  }

  claim before redirects.write(_, written) {
    last redirects.updated returned made and made == written
  }

  // The redirects are worked out from all the pages that move, and the plan makes those moves.
  claim before redirects.updated(_, moved_pages, _) {
    last moves.of_files returned chosen and moves.pages_among(chosen, docs.tree) == moved_pages
  }

  claim if succeeds { redirects.write called }
  claim if succeeds {
    last moves.of_files returned chosen
      and every file, to in chosen { result.moves.get(file) == to }
  }

  // The pictures are placed by where those pages go, and the plan moves them there.
  claim before pictures.place(_, moved_files, _) {
    last moves.of_files returned chosen and chosen == moved_files
  }

  claim before pictures.place(given, _, _) {
    last pictures.find_users returned found and found == given
  }

  claim if succeeds {
    last pictures.place returned placed
      and every picture, to in placed { result.moves.get(picture) == to }
  }

  // No page moves because the outline names a redirect to one of its headings.
  claim if succeeds {
    last outline.parse returned written
      and last redirects.read returned found
      and moves.name_whole_pages(written.pages, found)
  }

  // No page moves away from a redirect in an inner list.
  claim if succeeds {
    inner_lists.strands_none(docs.inner_lists, result.moves, docs.tree)
  }

  // A symbolic link, a special file or a skipped folder never moves.
  claim if succeeds {
    every file, _ in result.moves { docs.tree.is_file(file) }
  }

  // Nothing that moves gets the same address as anything else.
  claim if succeeds { moves.land_apart(result.moves, docs.tree) }

  earlier = redirects.read(docs.redirect_list, docs.tree)
  parsed = outline.parse(outline_text)
  listed = moves.find_pages(parsed.pages, docs.tree, earlier)
  lines = carry.Lines(parsed.carries, docs.tree, earlier)
  before = Site(docs.tree, earlier)
  var all_pages = List<Page>()
  for address, text in docs.pages { all_pages.push(pages.read(address, text, before)) }

  users = pictures.find_users(all_pages, docs.tree)
  carried = lines.files(docs.tree, listed, users)

  // The outline's files and the used pictures are apart, so combining their moves loses neither's.
  prove every entry in listed + carried { not users.has(entry.from) }
  prove every entry in listed + carried { entry.to == entry.from or docs.tree.is_file(entry.from) }
  places = moves.places_in_outline(listed + carried)
  prove every file, _ in places { not users.has(file) }
  file_moves = moves.of_files(places, docs.tree, users)
  prove every file, _ in file_moves { not users.has(file) }
  lines.check_second_run(carried, parsed.pages, docs.tree)
  page_moves = moves.pages_among(file_moves, docs.tree)
  inner_lists.check_none_stranded(docs.inner_lists, file_moves, before)
  inner_lists.check_short_names(docs.inner_lists, carried, before)
  moved = moves.combined(file_moves, pictures.place(users, file_moves, docs.tree))
  prove every file, to in file_moves { moved.get(file) == to }
  prove every file, _ in moved { file_moves.has(file) or not docs.tree.is_page(file) }
  prove inner_lists.strands_none(docs.inner_lists, moved, docs.tree)
  prove every file, _ in moved { docs.tree.is_file(file) }
  prove moves.land_apart(moved, docs.tree)
  symlinks.check_none_break(docs.symlinks, moved, docs.tree)

  var tree_after = moves.tree_after(moved, docs.tree)
  followed = moves.combined(moved, lines.folder_moves(carried, tree_after))
  kept_folders = linked_folders_left_empty(all_pages, followed, docs.tree, tree_after)
  for folder, _ in kept_folders { tree_after.add(folder, :folder) }
  moves.check_new_folders(docs.tree, tree_after, carried)
  redirects.check_name_is_free(tree_after, carried)
  later = redirects.updated(earlier, page_moves, tree_after.pages())
  list = redirects.write(docs.redirect_list, later)

  // It may be new.
  if not list.text.is_empty() { tree_after.add([redirects.file_name], :other_file) }
  after = Site(tree_after, later)

  var rewrites = Map<Address, List<u8>>()
  for page in all_pages {
    text = page.repaired(followed, after)
    if text != page.text { rewrites[page.address] = text }
  }

  if list.text != docs.redirect_list { rewrites[[redirects.file_name]] = copy list.text.bytes }

  sites = Comparison { moved, before, after }
  in_outline = Set.of(places.keys() + lines.pages_carried_earlier(earlier))
  all_notes = all_pages.flat_map(page => notes.on_page(page, in_outline, sites))
    + notes.on_other_files(docs, sites, outline_text)
    + notes.on_reused_addresses(page_moves, earlier)
    + notes.on_hidden_pages(list.kept_lines, page_moves, after.tree)
    + kept_folders.map((folder, page) => notes.on_kept_folder(folder, page))
    + parsed.bare_folders.map(bare => notes.on_bare_folder(bare))
  emptied_folders =
    docs.tree.entries.keys().filter(address => is_gone_folder(address, docs.tree, after.tree))
  Plan { moves: moved, rewrites, emptied_folders, notes: all_notes }
}

fn is_gone_folder(address: Address, before: Tree, after: Tree) -> Bool {
  before.entries.get(address) is some(:folder) and not after.entries.has(address)
}

// A link to a folder with no index page has nothing to follow unless the folder is carried, so any
// other has to stay. Returns each such folder, with a page that links to it.
fn linked_folders_left_empty(
  all_pages: [Page],
  followed: Moves,
  before: Tree,
  after: Tree,
) -> Map<Address, Address> {
  var folders = Map<Address, Address>()
  for page in all_pages {
    for place in page.places_reached() {
      if is_gone_folder(place, before, after) and not followed.has(place) {
        folders[place] = page.address
      }
    }
  }

  folders
}

pub fn Plan.is_empty(self) -> Bool { @moves.is_empty() and @rewrites.is_empty() }

pub fn Plan.change(self, docs: Docs) -> Change {
  files = Set.of(@moves.keys() + @rewrites.keys()).keys().map(file => FileChange {
    from: if docs.tree.entries.has(file) { addresses.text(file) } else { none },
    to: addresses.text(moves.address_after(@moves, file)),
    as_read: docs.text_of(file),
    new_text: @rewrites.get(file),
  })

  deepest_first = @emptied_folders.sorted_by(folder => -folder.size)
  Change { files, emptied_folders: deepest_first.map(folder => addresses.text(folder)) }
}

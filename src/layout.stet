// Works out which folders there will be after the moves, and where the links to folders go.
import ./addresses { Address }
import ./choice { Choice, Request }
import ./moves { Moves }
import ./pages { Page }
import ./redirects
import ./tree { Tree }

// Each empty folder that has to stay, with a page that links to it.
pub type KeptFolders = Map<Address, Address>

pub data Layout {
  tree: Tree,
  new_addresses: Moves,  // of the files that move, and of the folders that links follow
  kept_folders: KeptFolders,
}

// Refuses if two folders would differ only by case, or if something is in the way of redirects.txt.
pub fn Layout.new(request: Request, choice: Choice, all_pages: [Page], before: Tree) -> Layout {
  var after = moves.tree_after(choice.all_moves, before)
  followed_folders = request.carry_lines.followed_folders(choice.carried, after)
  kept_folders = folders_to_keep(all_pages, followed_folders, before, after)
  for folder, _ in kept_folders { after.add(folder, :folder) }

  moves.check_new_folders(before, after, choice.carried)
  redirects.check_name_is_free(after, choice.carried)
  new_addresses = moves.combined(choice.all_moves, followed_folders)
  Layout { tree: after, new_addresses, kept_folders }
}

// A link to a folder with no index page has nothing to follow unless the folder is carried, so any
// other has to stay. `followed` has the folders that links do follow.
fn folders_to_keep(all_pages: [Page], followed: Moves, before: Tree, after: Tree) -> KeptFolders {
  var folders = KeptFolders()
  for page in all_pages {
    for place in page.places_reached() {
      if is_gone(place, before, after) and not followed.has(place) { folders[place] = page.address }
    }
  }

  folders
}

pub fn removed_folders(before: Tree, after: Tree) -> List<Address> {
  before.entries.keys().filter(address => is_gone(address, before, after))
}

fn is_gone(address: Address, before: Tree, after: Tree) -> Bool {
  before.entries.get(address) is some(:folder) and not after.entries.has(address)
}

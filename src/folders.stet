// Decides what becomes of the folders that the moves leave empty.
import ./addresses { Address }
import ./moves { Moves }
import ./pages { Page }
import ./tree { Tree }

// Each empty folder that has to stay, with a page that links to it.
pub type KeptFolders = Map<Address, Address>

// A link to a folder with no index page has nothing to follow unless the folder is carried, so any
// other has to stay. `followed` has the folders that links do follow.
pub fn kept(all_pages: [Page], followed: Moves, before: Tree, after: Tree) -> KeptFolders {
  var folders = KeptFolders()
  for page in all_pages {
    for place in page.places_reached() {
      if is_gone(place, before, after) and not followed.has(place) { folders[place] = page.address }
    }
  }

  folders
}

pub fn removed(before: Tree, after: Tree) -> List<Address> {
  before.entries.keys().filter(address => is_gone(address, before, after))
}

fn is_gone(address: Address, before: Tree, after: Tree) -> Bool {
  before.entries.get(address) is some(:folder) and not after.entries.has(address)
}

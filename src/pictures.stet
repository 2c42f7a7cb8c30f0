// Places each picture by the pages that use it.
import ./addresses { Address, folder_of, holds, name_of }
import ./moves { Moves }
import ./pages { Page }
import ./tree { Tree }

// Returns the deepest folder that holds all of these.
fn nearest_shared(folders: [Address]) -> Address {
  require folders.size > 0
  claim every folder in folders { holds(result, folder) }
  claim every other: Address {
    if (every folder in folders { holds(other, folder) }) { other.size <= result.size }
  }

  claim if folders.size == 1 { result == folders[0] }

  first = folders[0]
  var depth = first.size
  for folder in folders { depth = min(depth, addresses.shared_depth(first, folder)) }
  copy first[..depth]
}

// Returns the folders that each picture's users will be in. Any link to a picture is a use.
fn folders_of_users(
  all_pages: [Page],
  page_moves: Moves,
  before: Tree,
) -> Map<Address, List<Address>> {
  var folders = Map<Address, List<Address>>()
  for page in all_pages {
    address = moves.address_after(page_moves, page.address)
    for place in page.places_reached() {
      if before.entries.get(place) is some(:picture) {
        folders.get_or_insert(place, []).push(copy folder_of(address))
      }
    }
  }

  folders
}

// A picture that no page uses stays. One whose name is taken in its new folder gets a number.
pub fn place(all_pages: [Page], page_moves: Moves, before: Tree) -> Moves {
  var wanted = Moves()
  for picture, folders in folders_of_users(all_pages, page_moves, before) {
    folder = nearest_shared(folders)
    if folder != folder_of(picture) { wanted[picture] = folder + ["{name_of(picture)}"] }
  }

  var taken = Set<Text>()
  for address, _ in before.entries {
    // Even a folder that the moves empty keeps its name taken, since a page may link to it.
    if not page_moves.has(address) and not wanted.has(address) {
      taken.add(tree.loose_key(address))
    }
  }

  for _, to in page_moves {
    for depth in 1..to.size { taken.add(tree.loose_key(to[..depth])) }
    taken.add(tree.loose_key(to))
  }

  // Those that can keep their names go first, so that no numbered name displaces one.
  var placed = Moves(), last_numbers = Map<Text, Int>()
  for picture, to in wanted {
    if taken.add(tree.loose_key(to)) { placed[picture] = to }
  }

  for picture, to in wanted {
    edit number = last_numbers.get_or_insert(tree.loose_key(to), 1)
    while not placed.has(picture) {
      number += 1
      candidate = numbered(to, number)
      if taken.add(tree.loose_key(candidate)) { placed[picture] = candidate }
    }
  }

  placed
}

fn numbered(picture: Address, number: Int) -> Address {
  (stem, some(extension)) = name_of(picture).cut_last('.') else panic("a picture has an extension")
  ending = "-{number}.{extension}"
  folder_of(picture) + ["{stem.first_bytes(tree.max_name_bytes - ending.size)}{ending}"]
}

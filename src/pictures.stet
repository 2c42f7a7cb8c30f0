// Places each picture by the pages that use it.
import ./addresses { Address, folder_of, holds, name_of }
import ./moves { Moves, are_distinct }
import ./pages { Page }
import ./tree { Tree, loose_key }

// The pages that use each picture, if any do.
pub type Users = Map<Address, List<Address>>

// Returns the deepest folder that holds all of these.
fn nearest_shared(folders: [Address]) -> Address {
  require folders.size > 0
  claim every folder in folders { holds(result, folder) }
  claim every other: Address {
    if (every folder in folders { holds(other, folder) }) { other.size <= result.size }
  }

  claim if folders.size == 1 { result == folders[0] }

  first = folders[0]
  var depth = first.size
  for folder in folders { depth = min(depth, addresses.shared_depth(first, folder)) }
  copy first[..depth]
}

// Any link to a picture is a use.
pub fn find_users(all_pages: [Page], before: Tree) -> Users {
  claim every picture, _ in result { before.entries.get(picture) is some(:picture) }
  claim every _, its_users in result { its_users.size > 0 }

  var users = Users()
  for page in all_pages {
    for place in page.places_reached() {
      if before.entries.get(place) is some(:picture) {
        users.get_or_insert(place, []).push(page.address)
      }
    }
  }

  users
}

fn folders_after(its_users: [Address], moved: Moves) -> List<Address> {
  its_users.map(page => copy folder_of(moves.address_after(moved, page)))
}

// Places the pictures that are used. One whose name is taken in its new folder gets a number.
pub fn place(users: Users, moved: Moves, before: Tree) -> Moves {
  // Just the pictures that have users are placed, and each ends up in the folder chosen for it.
  claim every picture, _ in result { users.has(picture) }
  claim every picture, its_users in users {
    is_directly_in(
      moves.address_after(result, picture),
      nearest_shared(folders_after(its_users, moved)),
    )
  }

  // No picture lands on another, on a file that moves or on anything that stays.
  claim are_distinct(result)

  claim every _, to in result {
    every _, file in moved { loose_key(file) != loose_key(to) }
  }

  claim every _, to in result {
    every other, _ in before.entries {
      moved.has(other) or result.has(other) or loose_key(other) != loose_key(to)
    }
  }

  // Even one that's in its folder already makes way for a file that moves to its address.
  claim every picture, _ in users {
    result.has(picture) or every _, to in moved { loose_key(to) != loose_key(picture) }
  }

  wanted = wishes(users, moved)
  with_free_names(wanted, keys_taken(wanted, moved, before))
}

// Returns the address that each picture that has to move would get, if its name were free.
fn wishes(users: Users, moved: Moves) -> Moves {
  claim every picture, _ in result { users.has(picture) }
  claim every picture, its_users in users {
    is_directly_in(
      moves.address_after(result, picture),
      nearest_shared(folders_after(its_users, moved)),
    )
  }

  claim every picture, _ in users {
    result.has(picture) or every _, to in moved { loose_key(to) != loose_key(picture) }
  }

  arrivals = keys_arriving(moved)
  var wanted = Moves()
  for picture, its_users in users {
    folder = nearest_shared(folders_after(its_users, moved))
    if folder != folder_of(picture) or arrivals.has(loose_key(picture)) {
      wanted[picture] = folder + ["{name_of(picture)}"]
    }
  }

  wanted
}

fn keys_arriving(moved: Moves) -> Set<Text> {
  claim every _, to in moved { result.has(loose_key(to)) }

  var keys = Set<Text>()
  for _, to in moved { keys.add(loose_key(to)) }
  keys
}

// Even a folder that the moves empty keeps its name taken, since a page may link to it.
fn keys_taken(leaving: Moves, moved: Moves, before: Tree) -> Set<Text> {
  claim every address, _ in before.entries {
    moved.has(address) or leaving.has(address) or result.has(loose_key(address))
  }

  claim every _, to in moved { result.has(loose_key(to)) }

  var taken = Set<Text>()
  for address, _ in before.entries {
    if not moved.has(address) and not leaving.has(address) { taken.add(loose_key(address)) }
  }

  for _, to in moved {
    for depth in 1..to.size { taken.add(loose_key(to[..depth])) }
    taken.add(loose_key(to))
  }

  taken
}

fn with_free_names(wanted: Moves, take taken: Set<Text>) -> Moves {
  // Each goes to the folder that was wanted, with a name that's free and that no other gets.
  claim every picture, _ in wanted { result.has(picture) }
  claim every picture, to in result {
    wanted.get(picture) is some(wish) and is_beside(to, wish) and not (old taken).has(loose_key(to))
  }

  claim are_distinct(result)

  // Those that can keep their names go first, so that no numbered name displaces one.
  var placed = Moves(), last_numbers = Map<Text, Int>()
  for picture, to in wanted {
    if taken.add(loose_key(to)) { placed[picture] = to }
  }

  for picture, to in wanted {
    invariant is_allotted(placed, wanted, old taken, taken)

    edit number = last_numbers.get_or_insert(loose_key(to), 1)
    while not placed.has(picture) {
      number += 1
      candidate = numbered(to, number)
      if taken.add(loose_key(candidate)) { placed[picture] = candidate }
    }
  }

  placed
}

spec fn is_allotted(placed: Moves, wanted: Moves, at_first: Set<Text>, taken: Set<Text>) -> Bool {
  are_distinct(placed)
    and (every key in at_first { taken.has(key) })
    and every picture, to in placed {
      wanted.get(picture) is some(wish)
        and is_beside(to, wish)
        and taken.has(loose_key(to))
        and not at_first.has(loose_key(to))
    }
}

spec fn is_directly_in(file: Address, folder: Address) -> Bool {
  file.size == folder.size + 1 and holds(folder, file)
}

spec fn is_beside(a: Address, b: Address) -> Bool {
  a.size == b.size and every i in 0..a.size - 1 { a[i] == b[i] }
}

fn numbered(picture: Address, number: Int) -> Address {
  claim is_beside(result, picture)

  (stem, some(extension)) = name_of(picture).cut_last('.') else panic("a picture has an extension")
  ending = "-{number}.{extension}"
  folder_of(picture) + ["{stem.first_bytes(tree.max_name_bytes - ending.size)}{ending}"]
}

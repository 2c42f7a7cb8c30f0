// Symbolic links are never changed, so a move that would break one is refused.
import ./addresses { Address, folder_of, is_within }
import ./moves { Moves }
import ./problems { refuse_if_any }
import ./tree { Tree }

// The path that each symbolic link holds.
pub type Symlinks = Map<Address, Text>

const max_hops = 40  // Linux takes a longer chain for a loop.

pub fn check_none_break(symlinks: Symlinks, moved: Moves, before: Tree) {
  var problems = List<Text>()
  files = moved.keys().map(file => before.home + file)
  for symlink, _ in symlinks {
    place = place_of(symlink, symlinks, before.home) else continue
    file = files.first_where(file => is_within(file, place)) else continue
    name = addresses.text(file[before.home.size..])
    problems.push("{name} can't move, as the symbolic link {addresses.text(symlink)} leads to it")
  }

  refuse_if_any(problems)
}

// Returns the absolute path that a symbolic link leads to, or none for a loop. It goes a name at a
// time, as the disk does, since a `..` after another link starts from where that one leads.
fn place_of(symlink: Address, symlinks: Symlinks, home: Address) -> Address? {
  var place = home + folder_of(symlink), ahead = copy symlink.last_items(1), hops = 0
  while ahead.pop() is some(name) {
    match name {
      "" | "." => continue
      ".." => _ = place.pop()
      else => place.push(name)
    }

    if not is_within(place, home) { continue }
    path = symlinks.get(place[home.size..]) else continue
    hops += 1
    if hops > max_hops { return none }
    place.truncate(if path.starts_with("/") { 0 } else { place.size - 1 })
    ahead.append(addresses.parse(path).reversed())
  }

  place
}

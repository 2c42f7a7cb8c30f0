// Symbolic links are never changed, so a move that would break one is refused.
import ./addresses { Address, Route, folder_of }
import ./moves { Moves }
import ./problems { refuse_if_any }
import ./tree { Tree }

// The path that each symbolic link holds.
pub type Symlinks = Map<Address, Text>

pub fn check_none_break(symlinks: Symlinks, moved: Moves, before: Tree) {
  var problems = List<Text>()
  files = moved.keys()
  for symlink, path in symlinks {
    place = place_of(symlink, path, before)
    file = files.first_where(file => is_at_or_below(file, place)) else continue
    problems.push(
      "{addresses.text(file)} can't move, as the symbolic link {addresses.text(symlink)} leads to it"
    )
  }

  refuse_if_any(problems)
}

fn place_of(symlink: Address, path: Str, before: Tree) -> Route {
  route = Route.of_names(addresses.parse(path))
  before.without_detour(
    if path.starts_with("/") {
      Route { ups: before.home.size, names: route.names }
    } else {
      addresses.follow(folder_of(symlink), route)
    }
  )
}

fn is_at_or_below(file: Address, place: Route) -> Bool {
  if place.ups > 0 { place.names.is_empty() } else { addresses.is_within(file, place.names) }
}

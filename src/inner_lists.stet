// An inner list is a list of redirects in a folder inside DOCS. It's never edited, so it stops the
// moves that would break it.
import ./addresses { Address, Route }
import ./moves { Moves, Placement }
import ./problems { refuse_if_any }
import ./redirects
import ./site { Site }
import ./tree { Tree }

// The destinations in each list, by its folder. They're given from the top of DOCS.
pub type InnerLists = Map<Address, List<Address>>

// Reads a list that's in this folder. Lines that aren't redirects are ignored.
pub fn destinations_in(list: Str, folder: [Text]) -> List<Address> {
  list.lines().filter_map(line => folder + (try redirects.destination_on(line)).page)
}

spec fn all_stay(pages: [Address], moved: Moves, before: Tree) -> Bool {
  every page in pages {
    if page.size > 0 and before.is_page(page) { not moved.has(page) }
  }
}

pub spec fn strands_none(lists: InnerLists, moved: Moves, before: Tree) -> Bool {
  every _, destinations in lists { all_stay(destinations, moved, before) }
}

// Refuses if a file would move away from a redirect that leads to it.
pub fn check_none_stranded(lists: InnerLists, moved: Moves, before: Site) {
  claim if succeeds { strands_none(lists, moved, before.tree) }

  var problems = Set<Text>()
  for folder, destinations in lists {
    invariant if problems.is_empty() {
      every done, files in lists { _rest.has(done) or all_stay(files, moved, before.tree) }
    }

    spec was_empty = problems.is_empty()
    list = path_of(folder)
    for at, to in destinations {
      invariant if problems.is_empty() {
        was_empty and all_stay(destinations[..at], moved, before.tree)
      }

      // In such a list, `/` can't mean a page that's beside its folder.
      reach = before.look_up(Route { names: to }, prefers_folder: to == folder) else continue
      file = reach.place.names
      if moved.has(file) {
        problems.add("{addresses.text(file)} can't move, as a redirect in {list} leads to it")
      }
    }
  }

  refuse_if_any(problems.keys())
}

// A redirect may lead to a.md by a short name, such as `/a.html`. Refuses if a carried file would
// get that very name, and so take the redirect from the page.
pub fn check_short_names(lists: InnerLists, carried: [Placement], before: Site) {
  arrivals = Map.of(carried, entry => (entry.to, entry.from))
  var problems = Set<Text>()
  for folder, destinations in lists {
    for to in destinations {
      file = arrivals.get(to) else continue
      reach = before.look_up(Route { names: to }) else continue
      if not before.tree.is_page(file) and before.tree.is_page(reach.place.names) {
        list = path_of(folder)
        reason = "a redirect in {list} leads to {addresses.text(reach.place.names)} by that name"
        problems.add(moves.cannot_move(file, to, reason))
      }
    }
  }

  refuse_if_any(problems.keys())
}

fn path_of(folder: Address) -> Text { "{addresses.text(folder)}/{redirects.file_name}" }

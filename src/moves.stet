// Decides where the outline's files go.
import ./addresses { Address, is_within }
import ./outline { PageLine, about_line }
import ./pictures { Users }
import ./problems { Refusal, refusal, refuse_if_any }
import ./redirects { Redirects }
import ./tree { Tree, loose_key }

// The new address of each file that moves, by its old one.
pub type Moves = Map<Address, Address>

// Where a line of the outline puts a file, which may be where it is. `from` is its present address.
pub data Placement { line: Int, from: Address, to: Address }

pub fn address_after(moves: Moves, file: Address) -> Address { moves.get(file) else file }

// No two of these get the same address, even on a disk that ignores case.
pub spec fn are_distinct(moves: Moves) -> Bool {
  every file, to in moves {
    every other, its_to in moves { other == file or loose_key(its_to) != loose_key(to) }
  }
}

// Nor does one land on anything that stays.
pub spec fn land_apart(moves: Moves, before: Tree) -> Bool {
  are_distinct(moves) and every _, to in moves {
    every other, _ in before.entries { moves.has(other) or loose_key(other) != loose_key(to) }
  }
}

// An address stands for a whole page unless its redirect leads to one of the page's headings.
pub spec fn name_whole_pages(entries: [PageLine], earlier: Redirects) -> Bool {
  every entry in entries { earlier.get(entry.from)?.heading is none }
}

// Finds the page that each line names. A page may be listed by an old address, so an outline stays
// good once it has been applied.
pub fn find_pages(entries: [PageLine], before: Tree, earlier: Redirects) -> List<Placement> {
  claim if succeeds {
    every entry in result { before.is_page(entry.from) }
  }

  claim if succeeds { name_whole_pages(entries, earlier) }

  var found = List<Placement>(), seen = Set<Address>(), problems = List<Text>()
  for entry in entries {
    page = earlier.get(entry.from)?.page else entry.from
    name = addresses.text(page)
    if earlier.get(entry.from)?.heading is some(heading) {
      folded = "{addresses.text(entry.from)} was folded into {name}#{heading}"
      problems.push(about_line(entry.line, "{folded}: remove the line"))
    } else if not before.is_page(page) {
      problems.push(about_line(entry.line, "there's no page {name}"))
    } else if not seen.add(page) {
      problems.push(about_line(entry.line, "{name} is listed twice"))
    } else {
      found.push(Placement { line: entry.line, from: page, to: entry.to })
    }
  }

  refuse_if_any(problems)
  found
}

// Returns where each of these files belongs, even if it's there already, in the outline's order.
pub fn places_in_outline(entries: [Placement]) -> Moves {
  claim every file, to in result {
    any entry in entries { entry.from == file and entry.to == to }
  }

  Map.of(entries.sorted_by(entry => entry.line), entry => (entry.from, entry.to))
}

// Refuses if a file would land on something else, even one whose name differs only by its case.
// A picture that's used doesn't count, as it will make way.
pub fn of_files(places: Moves, before: Tree, used: Users) -> Moves {
  // Just the files that aren't in their places move, and they move to those places.
  claim if succeeds {
    every from, to in result { from != to and places.get(from) == to }
  }

  claim if succeeds {
    every from, to in places { from == to or result.has(from) }
  }

  claim if succeeds { are_distinct(result) }
  claim if succeeds {
    every _, to in result {
      every other, _ in before.entries {
        result.has(other) or used.has(other) or loose_key(other) != loose_key(to)
      }
    }
  }

  var moves = copy places, problems = List<Text>()
  moves.retain((from, to) => from != to)

  var files = Map<Text, Address>(), folders = Set<Text>(), blockers = Map<Text, Address>()
  for address, kind in before.entries {
    invariant every other, _ in before.entries {
      _rest.has(other)
        or moves.has(other)
        or used.has(other)
        or files.has(loose_key(other))
        or folders.has(loose_key(other))
    }

    key = loose_key(address)
    if kind is :folder {
      folders.add(key)
    } else {
      blockers[key] = address
      if not moves.has(address) and not used.has(address) { files[key] = address }
    }
  }

  for _, to in moves {
    for depth in 1..to.size { folders.add(loose_key(to[..depth])) }
  }

  spec staying = files
  prove every other, _ in before.entries {
    moves.has(other)
      or used.has(other)
      or staying.has(loose_key(other))
      or folders.has(loose_key(other))
  }

  for from, to in moves {
    invariant every taken, _ in staying { files.has(taken) }
    invariant if problems.is_empty() {
      every page, its_to in moves {
        _rest.has(page)
          or (files.get(loose_key(its_to)) == page
            and not staying.has(loose_key(its_to))
            and not folders.has(loose_key(its_to)))
      }
    }

    key = loose_key(to)
    if files.get(key) is some(other) {
      problems.push(cannot_move(from, to, "{addresses.text(other)} would be there too"))
    } else if folders.has(key) {
      problems.push(cannot_move(from, to, "that's a folder"))
    } else if blocker_above(to, blockers, before) is some(blocker) {
      problems.push(cannot_move(from, to, "{addresses.text(blocker)} isn't a plain folder"))
    }

    files[key] = from
  }

  refuse_if_any(problems)
  moves
}

pub fn cannot_move(from: Address, to: Address, reason: Str) -> Text {
  "{addresses.text(from)} can't move to {addresses.text(to)}: {reason}"
}

// A carried file has no line of its own to look at, so one that's bound for these places is named.
pub fn clash_at(places: [Address], reason: Str, carried: [Placement]) -> Refusal {
  for Placement { from, to, .. } in carried {
    if from != to and places.any(place => is_within(to, place)) {
      return refusal(cannot_move(from, to, reason))
    }
  }

  refusal(reason)
}

// Finds a file or a link that's where one of this address's folders has to be. `blockers` has them
// all, by their loose keys.
fn blocker_above(address: Address, blockers: Map<Text, Address>, before: Tree) -> Address? {
  for depth in 1..address.size {
    if before.entries.get(address[..depth]) is some(:folder) { continue }
    if blockers.get(loose_key(address[..depth])) is some(blocker) { return blocker }
  }

  none
}

pub fn pages_among(moves: Moves, before: Tree) -> Moves {
  claim every page, to in result { before.is_page(page) and moves.get(page) == to }
  claim every file, _ in moves { result.has(file) == before.is_page(file) }

  var of_pages = copy moves
  of_pages.retain((file, _) => before.is_page(file))
  of_pages
}

pub fn combined(first: Moves, second: Moves) -> Moves {
  claim every file, to in result { first.get(file) == to or second.get(file) == to }
  claim every file, _ in first { result.has(file) }
  claim every file, _ in second { result.has(file) }

  var all = copy first
  for from, to in second { all[from] = to }
  all
}

// A folder that the moves leave empty is gone afterward.
pub fn tree_after(moves: Moves, before: Tree) -> Tree {
  left = addresses.folders_above(moves.keys())
  var after = Tree { home: before.home }
  for address, kind in before.entries {
    if not left.has(address) { after.add(address_after(moves, address), kind) }
  }

  after
}

// A disk that ignores case would put the files for a new Guide/ in guide/, where their links and
// redirects don't lead once they're published.
pub fn check_new_folders(before: Tree, after: Tree, carried: [Placement]) {
  var folders = Map<Text, Address>()
  for address, kind in after.entries {
    if kind is not :folder { continue }
    other = folders.get_or_insert(loose_key(address), address)
    if other == address { continue }
    new_ones = [other, address].filter(folder => not before.entries.has(folder))
    if not new_ones.is_empty() {
      names = "{addresses.text(other)} and {addresses.text(address)}"
      fail clash_at(new_ones, "the folders {names} would differ only by case", carried)
    }
  }
}

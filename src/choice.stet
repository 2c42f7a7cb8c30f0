// Chooses where every file goes, and refuses the moves that would break something.
import ./carry { Lines }
import ./docs { Docs }
import ./inner_lists
import ./moves { Moves, Placement }
import ./outline { Outline }
import ./pages { Page }
import ./pictures
import ./redirects { Redirects }
import ./site { Site }
import ./symlinks
import ./tree { Tree }

// An outline whose pages and folders have been found in the documentation.
pub data Request {
  outline_text: Str,
  outline: Outline,
  listed: List<Placement>,  // the pages that have lines of their own
  carry_lines: Lines,
}

pub fn Request.new(outline_text: Str, before: Tree, earlier: Redirects) -> Request {
  parsed = outline.parse(outline_text)
  listed = moves.find_pages(parsed.pages, before, earlier)
  carry_lines = Lines(parsed.carries, before, earlier)
  Request { outline_text, outline: parsed, listed, carry_lines }
}

pub data Choice {
  carried: List<Placement>,  // the files that `folder/*` lines decide for, even if they stay
  all_moves: Moves,          // of pages, carried files and pictures
  page_moves: Moves,         // just the pages among those, which get redirects
}

// Refuses if there's no room for a file, if a second run would carry one on, or if an inner list or
// a symbolic link would break.
pub fn Choice.new(request: Request, all_pages: [Page], docs: Docs, before: Site) -> Choice {
  proved require every page in request.listed { before.tree.is_page(page.from) }

  // `plan.make` claims the same of the whole plan, and says what they mean.
  claim if succeeds {
    inner_lists.strands_none(docs.inner_lists, result.all_moves, before.tree)
  }

  claim if succeeds {
    every file, _ in result.all_moves { before.tree.is_file(file) }
  }

  claim if succeeds { moves.land_apart(result.all_moves, before.tree) }

  users = pictures.find_users(all_pages, before.tree)
  carried = request.carry_lines.files(before.tree, request.listed, users)
  placements = request.listed + carried

  // The outline's files and the used pictures are apart, so combining their moves loses neither's.
  prove every entry in placements { not users.has(entry.from) }
  prove every entry in placements { entry.to == entry.from or before.tree.is_file(entry.from) }
  places = moves.places_in_outline(placements)
  prove every file, _ in places { not users.has(file) }
  outline_moves = moves.of_files(places, before.tree, users)
  prove every file, _ in outline_moves { not users.has(file) }

  request.carry_lines.check_second_run(carried, request.outline.pages, before.tree)
  inner_lists.check_none_stranded(docs.inner_lists, outline_moves, before)
  inner_lists.check_short_names(docs.inner_lists, carried, before)

  all_moves = moves.combined(outline_moves, pictures.place(users, outline_moves, before.tree))
  prove every file, to in outline_moves { all_moves.get(file) == to }
  prove every file, _ in all_moves { outline_moves.has(file) or not before.tree.is_page(file) }
  prove inner_lists.strands_none(docs.inner_lists, all_moves, before.tree)
  prove every file, _ in all_moves { before.tree.is_file(file) }
  prove moves.land_apart(all_moves, before.tree)
  symlinks.check_none_break(docs.symlinks, all_moves, before.tree)
  Choice { carried, page_moves: moves.pages_among(outline_moves, before.tree), all_moves }
}

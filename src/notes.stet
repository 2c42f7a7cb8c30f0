// What the writer may want to look at before applying a plan.
import ./addresses { Address, text }
import ./choice { Choice, Request }
import ./comparison { Comparison }
import ./docs { Docs }
import ./layout { KeptFolders }
import ./mentions
import ./moves { Moves }
import ./outline { BareFolder, about_line }
import ./pages { Page, PageLink, Status }
import ./redirects { KeptLine, NewList, Redirects }
import ./site { Reach, Site }
import ./spans
import ./targets { Target }
import ./tree { Tree }

// Returns every note, in the order that the preview shows them.
pub fn gather(
  before: Docs,
  all_pages: [Page],
  request: Request,
  choice: Choice,
  list: NewList,
  kept_folders: KeptFolders,
  sites: Comparison,
) -> List<Text> {
  in_outline = files_in_outline(request, choice, sites.before.redirects)
  all_pages.flat_map(page => on_page(page, in_outline, sites))
    + on_other_files(before, sites, request.outline_text)
    + on_reused_addresses(choice.page_moves, sites.before.redirects)
    + on_hidden_pages(list.kept_lines, choice.page_moves, sites.after.tree)
    + kept_folders.map((folder, page) => on_kept_folder(folder, page))
    + request.outline.bare_folders.map(bare => on_bare_folder(bare))
}

// A `folder/*` line also covers the pages that it carried in an earlier run.
fn files_in_outline(request: Request, choice: Choice, earlier: Redirects) -> Set<Address> {
  var files = Set.of(request.carry_lines.pages_carried_earlier(earlier))
  for placement in request.listed { files.add(placement.from) }
  for placement in choice.carried { files.add(placement.from) }
  files
}

fn on_page(page: Page, in_outline: Set<Address>, sites: Comparison) -> List<Text> {
  var notes = List<Text>()
  if not in_outline.has(page.address) {
    notes.push("{text(page.address)} isn't in the outline, and stays")
  }

  if page.text.utf8() is none {
    notes.push("{text(page.address)} isn't UTF-8, so a link in it may be missed")
  }

  paths = page.links.filter(each_link => each_link.status is not :not_a_path)
  skipped = paths.map(each_link => each_link.link.span)
  notes + on_links(page, sites) + mentions.notes_on(page.address, page.text, skipped, sites)
}

fn on_links(page: Page, sites: Comparison) -> List<Text> {
  var notes = List<Text>(), line = 1, at: Size = 0
  for PageLink { link, status, .. } in page.links {
    for remark in remarks_on(page.address, status, sites) {
      line += spans.split_lines(page.text[at..link.span.start]).size - 1
      at = link.span.start
      notes.push("{text(page.address)}:{line}: {link.span.of(page.text).utf8_lossy()} {remark}")
    }
  }

  notes
}

// Returns what there is to say of a link on this page.
fn remarks_on(page: Address, status: Status, sites: Comparison) -> List<Text> {
  match status {
    :not_a_path => []
    :broken(target) => {
      remarks = on_published_address(page, target, sites) + on_revival(page, target, sites)
      if remarks.is_empty() { ["reaches no file, and is left as it is"] } else { remarks }
    }
    :working(target, reach) if reach.place.ups > 0 => on_published_address(page, target, sites)
    :working(_, reach) => on_page_passed_over(reach, sites)
  }
}

fn on_page_passed_over(reach: Reach, sites: Comparison) -> List<Text> {
  page = reach.passed_page else return []
  if sites.moved.has(page) { ["is taken to mean the folder, not {text(page)}"] } else { [] }
}

fn on_published_address(page: Address, target: Target, sites: Comparison) -> List<Text> {
  file = sites.before.reach_if_published(page, target) else return []
  if not sites.moved.has(page) and not sites.moved.has(file) { return [] }
  ["may mean {text(file)} on a published site, so check it"]
}

// A place behind a symbolic link counts, since the next run will take it for a file.
fn on_revival(page: Address, target: Target, sites: Comparison) -> List<Text> {
  reach = sites.after.reach(moves.address_after(sites.moved, page), target) else return []
  if reach.place.ups > 0 or sites.after.tree.is_folder(reach.place.names) { return [] }
  ["reaches no file, but will reach {text(reach.place.names)}"]
}

fn on_other_files(before: Docs, sites: Comparison, outline_text: Str) -> List<Text> {
  var notes = before.symlinks.map(
    (symlink, _) => "{text(symlink)} is a symbolic link, so any page behind it isn't read"
  )
  for file, contents in before.other_texts {
    if contents != outline_text.bytes { notes.append(mentions.notes_on(file, contents, [], sites)) }
  }

  notes
}

fn on_reused_addresses(page_moves: Moves, earlier: Redirects) -> List<Text> {
  var notes = List<Text>()
  for from, to in page_moves {
    if page_moves.has(to) or (earlier.get(to) is some(led_to) and led_to.page != from) {
      notes.push("{text(to)} will be a different page, so that address has no redirect")
    }
  }

  notes
}

fn on_hidden_pages(kept_lines: [KeptLine], page_moves: Moves, after: Tree) -> List<Text> {
  if kept_lines.is_empty() { return [] }
  var notes = List<Text>()
  arrivals = Set.of(page_moves.values())
  without_redirects = Site(after)
  for KeptLine { number, old_address } in kept_lines {
    target = targets.read(old_address, :markdown) else panic("an old address is a path")
    page = without_redirects.reach([redirects.file_name], target)?.place.names else continue
    if arrivals.has(page) {
      notes.push("{redirects.file_name}:{number}: {old_address} may hide {text(page)}")
    }
  }

  notes
}

fn on_kept_folder(folder: Address, page: Address) -> Text {
  "{text(page)} links to the folder {text(folder)}, which will be empty"
}

fn on_bare_folder(bare: BareFolder) -> Text {
  about_line(bare.line, "nothing is listed under {bare.item}")
}

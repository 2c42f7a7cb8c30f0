// What the writer may want to look at before applying a plan.
import ./addresses { Address, text }
import ./docs { Docs }
import ./mentions { Search }
import ./moves { Moves }
import ./pages { Page }
import ./redirects { Redirects }

pub fn on_page(page: Page, places: Moves, search: Search) -> List<Text> {
  var notes = List<Text>()
  if not places.has(page.address) {
    notes.push("{text(page.address)} isn't in the outline, and stays")
  }

  if page.text.utf8() is none {
    notes.push("{text(page.address)} isn't UTF-8, so a link in it may be missed")
  }

  paths = page.links.filter(each_link => each_link.status is not :not_a_path)
  targets = paths.map(each_link => each_link.link.span)
  notes + page.notes_on_broken_links() + search.notes_on(page.address, page.text, targets)
}

pub fn on_other_files(before: Docs, search: Search, outline: Str) -> List<Text> {
  var notes = before.symlinks.map(
    (symlink, _) => "{text(symlink)} is a symbolic link, so any page behind it isn't read"
  )
  for file, contents in before.other_texts {
    if contents != outline.bytes { notes.append(search.notes_on(file, contents, [])) }
  }

  notes
}

pub fn on_reused_addresses(page_moves: Moves, earlier: Redirects) -> List<Text> {
  var notes = List<Text>()
  for from, to in page_moves {
    if page_moves.has(to) or (earlier.get(to) is some(page) and page != from) {
      notes.push("{text(to)} will be a different page, so that address has no redirect")
    }
  }

  notes
}

pub fn on_kept_folder(folder: Address, page: Address) -> Text {
  "{text(page)} links to the folder {text(folder)}, which will be empty"
}

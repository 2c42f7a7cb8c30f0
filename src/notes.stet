// What the writer may want to look at before applying a plan.
import ./addresses { Address, text }
import ./docs { Docs }
import ./mentions
import ./moves { Moves }
import ./pages { Page }
import ./redirects { Redirects }

pub fn on_page(page: Page, places: Moves, moved: Moves, before: Docs) -> List<Text> {
  var notes = List<Text>()
  if not places.has(page.address) {
    notes.push("{text(page.address)} isn't in the outline, and stays")
  }

  targets = page.links.map(each_link => each_link.link.span)
  notes
    + page.notes_on_broken_links()
    + mentions.notes_on(page.address, page.text, targets, moved, before.tree)
}

pub fn on_other_files(before: Docs, moved: Moves, outline: Str) -> List<Text> {
  var notes = before.symlinks.map(
    (symlink, _) => "{text(symlink)} is a symbolic link, so any page behind it isn't read"
  )
  for file, contents in before.other_texts {
    if contents != outline.bytes {
      notes.append(mentions.notes_on(file, contents, [], moved, before.tree))
    }
  }

  notes
}

pub fn on_reused_addresses(page_moves: Moves, earlier: Redirects) -> List<Text> {
  var notes = List<Text>()
  for from, to in page_moves {
    if page_moves.has(to) or (earlier.get(to) is some(page) and page != from) {
      notes.push("{text(to)} will be a different page, so that address has no redirect")
    }
  }

  notes
}

pub fn on_kept_folder(folder: Address, page: Address) -> Text {
  "{text(page)} links to the folder {text(folder)}, which will be empty"
}

// Checks the spec's rules over one outline, on made-up documentation with every form of link, in
// any kind of block.
import server/scenarios { main_host, run_command }
import /src/browser { Browser, decoded, folder_of, folders_above, is_page }
import /src/main
import /src/sprawl { File, Sprawl, is_alike }
import ./expected_notes { check_notes_on_links }
import ./machine { Snapshot, snapshot }

// Returns the paths of the file's links. Every byte around them has to be as it was.
fn links_in(text: Str, file: File) -> List<Text> {
  var links = List<Text>(), at = file.parts[0].size
  for part in file.parts[1..] {
    size = text[at..].bytes.find_where(c => c <= ' ' or "#?)>'\"".has(c)) else text.size - at
    links.push(text[at..at + size])
    at = min(at + size + part.size, text.size)
  }

  expect text == file.text_with(links)
  links
}

// Returns the file with the heading that each link opens, which a redirect may decide.
fn with_headings_opened(file: File, old_site: Browser) -> File {
  var parts = copy file.parts
  for index, link in file.links {
    heading = old_site.heading_given(file.path, link) else continue
    rest = file.parts[index + 1]
    query = if rest.starts_with("?raw") { "?raw" } else { "" }
    parts[index + 1] = "{query}#{sprawl.headings[heading]}{rest[query.size..].trim_prefix("#top")}"
  }

  File { ..file, parts }
}

fn check_links(before: Sprawl, after: Snapshot, paths: Map<Text, Text>) {
  old_site = before.browser()

  // One forgives nothing, and the other reads the links as the next run will.
  new_site = Browser { files: paths.values(), folders: after.folders.keys() }
  forgiving = after.browser()
  for file in before.files {
    page = paths[file.path]
    for index, link in links_in(after.files[page], with_headings_opened(file, old_site)) {
      old_link = file.links[index]
      place = old_site.reached(file.path, old_link) else {
        expect link == old_link
        continue
      }

      folder = before.folder_after(place)
      if old_site.folders.has(place) {
        // It had no index page, but may have one now.
        expect browser.places_named(page, link).has(folder) and after.folders.has(folder)
      }

      wanted = paths.get(place) else new_site.index_of(folder) else folder
      expect new_site.reached(page, link) == wanted and forgiving.reached(page, link) == wanted
      expect forgiving.heading_given(page, link) is none
      height = old_site.height_of(file.path, old_link)
      expect new_site.keeps_height(page, link, height)
      expect link == old_link
        or new_site.reached(page, old_link) != wanted
        or forgiving.reached(page, old_link) != wanted
        or forgiving.heading_given(page, old_link) is not none
        or not new_site.keeps_height(page, old_link, height)
      if link != old_link and paths.has(place) and link.ends_with("/") {
        expect not browser.places_named(page, link).has(wanted)  // A disk won't take `a.md/`.
      }
    }
  }
}

fn check_places(before: Sprawl, after: Snapshot, paths: Map<Text, Text>) {
  for file in before.files {
    path = paths[file.path]
    users = before.users_of(file.path).map(page => paths[page.path])
    if file.path.ends_with(".png") and not users.is_empty() {
      shared = folders_above(users[0]).filter(f => users.all(user => folders_above(user).has(f)))
      expect folders_above(path) == shared
      expect path[folder_of(path).size..].starts_with(
        file.path[folder_of(file.path).size..].trim_suffix(".png")
      )
    } else {
      expect path == file.path_in_outline()
    }

    if path != file.path {
      expect (paths.values() + after.folders.keys()).count(other => is_alike(other, path)) == 1
    }
  }
}

fn check_redirects(before: Sprawl, after: Snapshot, paths: Map<Text, Text>) {
  pages = paths.values().filter(path => is_page(path))
  earlier = before.redirects.map((from, to) => {
    page = to.cut('#').0
    (copy from, paths[page] + to[page.size..])
  })

  left = paths.map((from, to) => (copy from, copy to)).filter(((from, _)) => is_page(from))
  expected =
    (earlier + left).filter(((from, _)) => not pages.has(from)).map(((from, to)) => "/{from} /{to}")
  expect after.redirect_list().lines().map(line => decoded(line)).sorted() == expected.sorted()
}

pub fn check_rules(before: Sprawl, after: Snapshot) {
  paths = before.new_paths(after)
  check_links(before, after, paths)
  check_places(before, after, paths)
  check_redirects(before, after, paths)
}

// An outline is refused just if it has a clash or would carry a file on. Otherwise the rules hold.
fn apply_and_check(before: Sprawl) {
  before.write()
  untouched = snapshot()
  run = run_command("docs outline --apply")
  after = snapshot()
  if before.is_refused() {
    expect run.exit_code == 1 and after == untouched
    return
  }

  expect (run.exit_code, run.stderr) == (0, "")
  check_rules(before, after)
  check_notes_on_links(before, after, run.stdout)
}

test "the rules hold for every form of link" (seed: u64) with scenarios {
  before = sprawl.new(seed, carries: each(false, true))
  scenarios.run(main.main, autostart: false, () => apply_and_check(before))
}

// The results are still read strictly, since they may be published from a disk that minds case.
test "the rules hold on a disk that ignores case" (seed: u64) with scenarios {
  before = sprawl.new(seed, carries: each(false, true))
  names = before.folders() + before.files.map(file => copy file.path)
  if Set.of(names.map(name => name.lower_ascii())).size < names.size { return }
  scenarios.run(main.main, autostart: false, () => {
    main_host().edit_disk(disk => { disk.ignores_case = true })
    apply_and_check(before)
  })
}

test "the rules hold if a disk error stops the move, and it's run again" (seed: u64, step: u8)
    with scenarios {
  before = sprawl.new(seed, carries: each(false, true))
  if before.is_refused() { return }
  scenarios.run(main.main, autostart: false, () => {
    before.write()
    main_host().edit_disk(disk => {
      disk.failing_changes = [disk.changes_tried + Int(step) % 100]
    })

    run = run_command("docs outline --apply")
    main_host().edit_disk(disk => { disk.failing_changes = [] })
    if run.exit_code != 0 { expect run_command("docs outline --apply").exit_code == 0 }
    check_rules(before, snapshot())
  })
}

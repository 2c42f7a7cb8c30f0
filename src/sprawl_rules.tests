// Checks the spec's rules on made-up documentation with every form of link, in any kind of block.
import random { Rng }
import server/scenarios { main_host, run_command }
import ./browser { Browser, decoded, encoded, folder_of, folders_above, is_page }
import ./end_to_end/machine { Snapshot, snapshot }
import ./main
import ./samples
import ./sprawl { File, Sprawl, is_alike }

// Returns the paths of the file's links. Every byte around them has to be as it was.
fn links_in(text: Str, file: File) -> List<Text> {
  var links = List<Text>(), at = file.parts[0].size
  for part in file.parts[1..] {
    size = text[at..].bytes.find_where(c => c <= ' ' or "#?)>'\"".has(c)) else text.size - at
    links.push(text[at..at + size])
    at = min(at + size + part.size, text.size)
  }

  expect text == file.text_with(links)
  links
}

// Returns the file with the heading that each link opens, which a redirect may decide.
fn with_headings_opened(file: File, old_site: Browser) -> File {
  var parts = copy file.parts
  for index, link in file.links {
    heading = old_site.heading_given(file.path, link) else continue
    rest = file.parts[index + 1]
    query = if rest.starts_with("?raw") { "?raw" } else { "" }
    parts[index + 1] = "{query}#{sprawl.headings[heading]}{rest[query.size..].trim_prefix("#top")}"
  }

  File { ..file, parts }
}

fn check_links(before: Sprawl, after: Snapshot, paths: Map<Text, Text>) {
  old_site = before.browser()

  // One forgives nothing, and the other reads the links as the next run will.
  new_site = Browser { files: paths.values(), folders: after.folders.keys() }
  forgiving = after.browser()
  for file in before.files {
    page = paths[file.path]
    for index, link in links_in(after.files[page], with_headings_opened(file, old_site)) {
      old_link = file.links[index]
      place = old_site.reached(file.path, old_link) else {
        expect link == old_link
        continue
      }

      folder = before.folder_after(place)
      if old_site.folders.has(place) {
        // It had no index page, but may have one now.
        expect browser.places_named(page, link).has(folder) and after.folders.has(folder)
      }

      wanted = paths.get(place) else new_site.index_of(folder) else folder
      expect new_site.reached(page, link) == wanted and forgiving.reached(page, link) == wanted
      expect forgiving.heading_given(page, link) is none
      height = old_site.height_of(file.path, old_link)
      expect new_site.keeps_height(page, link, height)
      expect link == old_link
        or new_site.reached(page, old_link) != wanted
        or forgiving.reached(page, old_link) != wanted
        or forgiving.heading_given(page, old_link) is not none
        or not new_site.keeps_height(page, old_link, height)
      if link != old_link and paths.has(place) and link.ends_with("/") {
        expect not browser.places_named(page, link).has(wanted)  // A disk won't take `a.md/`.
      }
    }
  }
}

fn check_places(before: Sprawl, after: Snapshot, paths: Map<Text, Text>) {
  for file in before.files {
    path = paths[file.path]
    users = before.users_of(file.path).map(page => paths[page.path])
    if file.path.ends_with(".png") and not users.is_empty() {
      shared = folders_above(users[0]).filter(f => users.all(user => folders_above(user).has(f)))
      expect folders_above(path) == shared
      expect path[folder_of(path).size..].starts_with(
        file.path[folder_of(file.path).size..].trim_suffix(".png")
      )
    } else {
      expect path == file.path_in_outline()
    }

    if path != file.path {
      expect (paths.values() + after.folders.keys()).count(other => is_alike(other, path)) == 1
    }
  }
}

fn check_redirects(before: Sprawl, after: Snapshot, paths: Map<Text, Text>) {
  pages = paths.values().filter(path => is_page(path))
  earlier = before.redirects.map((from, to) => {
    page = to.cut('#').0
    (copy from, paths[page] + to[page.size..])
  })

  left = paths.map((from, to) => (copy from, copy to)).filter(((from, _)) => is_page(from))
  expected =
    (earlier + left).filter(((from, _)) => not pages.has(from)).map(((from, to)) => "/{from} /{to}")
  expect after.redirect_list().lines().map(line => decoded(line)).sorted() == expected.sorted()
}

fn check_rules(before: Sprawl, after: Snapshot) {
  paths = before.new_paths(after)
  check_links(before, after, paths)
  check_places(before, after, paths)
  check_redirects(before, after, paths)
}

// Returns what the notes have to say of a link, after naming it.
fn remarks_on(
  page: Str,
  link: Str,
  old_site: Browser,
  new_site: Browser,
  paths: Map<Text, Text>,
) -> List<Text> {
  moving = paths.keys().filter(path => paths[path] != path)
  place = old_site.reached(page, link)
  var remarks = List<Text>()
  if place is some(folder)
      and old_site.folders.has(folder)
      and not link.starts_with("/")
      and old_site.reached(page, browser.without_slash(page, link)) is some(other)
      and moving.has(other) {
    remarks.push("is taken to mean the folder, not {other}")
  }

  if (place?.starts_with("/") else true)
      and old_site.reached_if_published(page, link) is some(file)
      and (moving.has(page) or moving.has(file)) {
    remarks.push("may mean {file} on a published site, so check it")
  }

  if place is none
      and new_site.reached(paths[page], link) is some(file)
      and new_site.files.has(file) {
    remarks.push("reaches no file, but will reach {file}")
  }

  if place is none and remarks.is_empty() {
    ["reaches no file, and is left as it is"]
  } else {
    remarks
  }
}

fn check_notes_on_links(before: Sprawl, after: Snapshot, output: Str) {
  old_site = before.browser()
  paths = before.new_paths(after)
  for file in before.files {
    var expected = List<Text>(), above = ""
    for index, link in file.links {
      above.add(file.parts[index])
      line = above.replace("\r\n", "\n").replace("\r", "\n").count("\n") + 1
      rest = file.parts[index + 1]
      heading = rest[..rest.bytes.find_where(c => c <= ' ' or ")>'\"".has(c)) else rest.size]
      for remark in remarks_on(file.path, link, old_site, after.browser(), paths) {
        expected.push("note: {file.path}:{line}: {link}{heading} {remark}")
      }
    }

    shown = output.lines().filter(line => line.starts_with("note: {file.path}:"))
    expect shown.filter(note => not note.ends_with("isn't a link")).map(note => copy note)
      == expected
  }
}

// An outline is refused just if it has a clash or would carry a file on. Otherwise the rules hold.
fn apply_and_check(before: Sprawl) {
  before.write()
  untouched = snapshot()
  run = run_command("docs outline --apply")
  after = snapshot()
  if before.is_refused() {
    expect run.exit_code == 1 and after == untouched
    return
  }

  expect (run.exit_code, run.stderr) == (0, "")
  check_rules(before, after)
  check_notes_on_links(before, after, run.stdout)
}

test "the rules hold for every form of link" (seed: u64) with scenarios {
  before = sprawl.new(seed, carries: each(false, true))
  scenarios.run(main.main, autostart: false, () => apply_and_check(before))
}

// The results are still read strictly, since they may be published from a disk that minds case.
test "the rules hold on a disk that ignores case" (seed: u64) with scenarios {
  before = sprawl.new(seed, carries: each(false, true))
  names = before.folders() + before.files.map(file => copy file.path)
  if Set.of(names.map(name => name.lower_ascii())).size < names.size { return }
  scenarios.run(main.main, autostart: false, () => {
    main_host().edit_disk(disk => { disk.ignores_case = true })
    apply_and_check(before)
  })
}

test "the rules hold if a disk error stops the move, and it's run again" (seed: u64, step: u8)
    with scenarios {
  before = sprawl.new(seed, carries: each(false, true))
  if before.is_refused() { return }
  scenarios.run(main.main, autostart: false, () => {
    before.write()
    main_host().edit_disk(disk => {
      disk.failing_changes = [disk.changes_tried + Int(step) % 100]
    })

    run = run_command("docs outline --apply")
    main_host().edit_disk(disk => { disk.failing_changes = [] })
    if run.exit_code != 0 { expect run_command("docs outline --apply").exit_code == 0 }
    check_rules(before, snapshot())
  })
}

// Says whether the moves lead from this path back to it.
fn trades_places(path: Str, paths: Map<Text, Text>) -> Bool {
  var at = paths[path]
  for _ in 0..paths.size {
    if at == path { return true }
    at = paths.get(at) else return false
  }

  false
}

test "a second run moves no file that the first one carried" (seed: u64) with scenarios {
  before = sprawl.new(seed, carries: true)
  scenarios.run(main.main, autostart: false, () => {
    before.write()
    run = run_command("docs outline --apply")
    if run.exit_code != 0 { return }
    first = before.new_paths(snapshot())
    _ = run_command("docs outline --apply")
    second = before.new_paths(snapshot())
    for File { path, is_carried, .. } in before.files {
      if not is_carried or first[path] == path or trades_places(path, first) { continue }

      // A broken link may have come to reach a picture, which is then placed by its user.
      is_used = path.ends_with(".png") and run.stdout.contains("but will reach {first[path]}\n")
      expect second[path] == first[path] or is_used
    }
  })
}

test "a move is refused just if an inner list leads to the page" (seed: u64) with scenarios {
  var before = sprawl.new(seed), rng = random.new(seed)
  paths = before.files.map(file => copy file.path)
  folder = samples.one_of(edit rng, paths.flat_map(path => folders_above(path)))
  if folder.is_empty() { return }

  // Some of these name nothing from that folder, though they would from the top.
  inside = paths.filter(path => path.starts_with("{folder}/"))
  destinations = [samples.one_of(edit rng, inside), samples.one_of(edit rng, paths)].map(path => {
    below = path.trim_prefix("{folder}/")
    encoded(samples.one_of(edit rng, [below, below, below.trim_suffix(".md"), folder_of(below)]))
  })

  others = paths
    .map(path => encoded(path.trim_prefix("{folder}/")))
    .flat_map(path => ["# /{path}", "/{path} /gone.md", "/old /{path} 301", "/old {path}"])
  heading = samples.one_of(edit rng, ["", "#top"])
  lines = destinations.map(to => "/old /{to}{heading}") + others + ["\n{paths.size}"]
  list = "{folder}/redirects.txt"
  start = samples.one_of(edit rng, ["", "\u{feff}"])
  before.files.push(File { path: list, parts: [start + lines.join("\r\n")] })
  if before.has_clash() { return }

  // A destination is read with the list's folder as the top, so it names nothing outside that.
  links = destinations.map(to => "{"{encoded(folder)}/{to}".trim_suffix("/")}")
  old_site = Browser { files: inside, folders: [] }
  problems = before.files
    .filter(file => file.path_in_outline() != file.path)
    .filter(page => links.any(link => old_site.reached("", link) == page.path))
    .map(page => "docmove: {page.path} can't move, as a redirect in {list} leads to it")
  scenarios.run(main.main, autostart: false, () => {
    before.write()
    untouched = snapshot()
    run = run_command("docs outline --apply")
    after = snapshot()
    expect run.stderr.lines().map(line => copy line).sorted() == problems.sorted()
    if not problems.is_empty() {
      expect run.exit_code == 1 and after == untouched
      return
    }

    check_rules(before, after)
    new_site = Browser { files: after.files.keys(), folders: [] }
    for link in links {
      if old_site.reached("", link) is some(page) and is_page(page) {
        expect new_site.reached("", link) is some(found) and is_page(found)
      }
    }
  })
}

// Returns an old address that may name this page, in any way that a link can.
fn address_like(edit rng: Rng, page: Str) -> Text {
  stem = page.trim_suffix(".md").trim_suffix(".markdown")
  forms = [page, stem, "{stem}/", "{stem}.html", folder_of(page), "docs/{stem}", stem.upper_ascii()]
  "/{encoded(samples.one_of(edit rng, forms))}"
}

test "a redirect that stays is noted just if it may hide a page that moves" (seed: u64)
    with scenarios {
  var before = Sprawl {}, rng = random.new(seed)
  for id, file in sprawl.new(seed).files {
    before.files.push(File { path: file.path, listed_at: file.listed_at, parts: ["\n{id}"] })
  }

  if before.has_clash() { return }
  pages = before.files.filter(file => is_page(file.path))
  old_addresses = (pages + pages).map(page => address_like(edit rng, page.path_in_outline()))
  list = old_addresses.map(from => "# {from}\n {from}\t/{encoded(pages[0].path)}\n").join("")
  arrivals =
    pages.filter_map(page => if page.listed_at != page.path { page.listed_at } else { none })
  scenarios.run(main.main, autostart: false, () => {
    before.write()
    scenarios.write_file("docs/redirects.txt", list)
    run = run_command("docs outline --apply")
    after = snapshot()
    site = Browser { files: after.files.keys(), folders: after.folders.keys(), ignores_case: true }
    var expected = List<Text>()
    for index, from in old_addresses {
      address = decoded(from).trim_chars("/")
      if pages.any(page => page.path == address or page.path_in_outline() == address) { continue }
      expect after.redirect_list().lines().any(line => line.words().get(0) == from)
      if site.reached("", from) is some(page) and arrivals.has(page) {
        expected.push("note: redirects.txt:{2 * index + 2}: {from} may hide {page}")
      }
    }

    expect run.exit_code == 0
    expect run.stdout.lines().filter(line => line.contains(" may hide ")).map(line => copy line)
      == expected
  })
}

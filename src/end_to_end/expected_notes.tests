// The notes that links and redirects should get, worked out with the model of a browser.
import random { Rng }
import server/scenarios { run_command }
import /src/browser { Browser, decoded, encoded, folder_of, is_page }
import /src/main
import /src/samples
import /src/sprawl { File, Sprawl }
import ./machine { Snapshot, snapshot }

// Returns what the notes have to say of a link, after naming it.
fn remarks_on(
  page: Str,
  link: Str,
  old_site: Browser,
  new_site: Browser,
  paths: Map<Text, Text>,
) -> List<Text> {
  moving = paths.keys().filter(path => paths[path] != path)
  place = old_site.reached(page, link)
  var remarks = List<Text>()
  if place is some(folder)
      and old_site.folders.has(folder)
      and not link.starts_with("/")
      and old_site.reached(page, browser.without_slash(page, link)) is some(other)
      and moving.has(other) {
    remarks.push("is taken to mean the folder, not {other}")
  }

  if (place?.starts_with("/") else true)
      and old_site.reached_if_published(page, link) is some(file)
      and (moving.has(page) or moving.has(file)) {
    remarks.push("may mean {file} on a published site, so check it")
  }

  if place is none
      and new_site.reached(paths[page], link) is some(file)
      and new_site.files.has(file) {
    remarks.push("reaches no file, but will reach {file}")
  }

  if place is none and remarks.is_empty() {
    ["reaches no file, and is left as it is"]
  } else {
    remarks
  }
}

pub fn check_notes_on_links(before: Sprawl, after: Snapshot, output: Str) {
  old_site = before.browser()
  paths = before.new_paths(after)
  for file in before.files {
    var expected = List<Text>(), above = ""
    for index, link in file.links {
      above.add(file.parts[index])
      line = above.replace("\r\n", "\n").replace("\r", "\n").count("\n") + 1
      rest = file.parts[index + 1]
      heading = rest[..rest.bytes.find_where(c => c <= ' ' or ")>'\"".has(c)) else rest.size]
      for remark in remarks_on(file.path, link, old_site, after.browser(), paths) {
        expected.push("note: {file.path}:{line}: {link}{heading} {remark}")
      }
    }

    shown = output.lines().filter(line => line.starts_with("note: {file.path}:"))
    expect shown.filter(note => not note.ends_with("isn't a link")).map(note => copy note)
      == expected
  }
}

// Returns an old address that may name this page, in any way that a link can.
fn address_like(edit rng: Rng, page: Str) -> Text {
  stem = page.trim_suffix(".md").trim_suffix(".markdown")
  forms = [page, stem, "{stem}/", "{stem}.html", folder_of(page), "docs/{stem}", stem.upper_ascii()]
  "/{encoded(samples.one_of(edit rng, forms))}"
}

test "a redirect that stays is noted just if it may hide a page that moves" (seed: u64)
    with scenarios {
  var before = Sprawl {}, rng = random.new(seed)
  for id, file in sprawl.new(seed).files {
    before.files.push(File { path: file.path, listed_at: file.listed_at, parts: ["\n{id}"] })
  }

  if before.has_clash() { return }
  pages = before.files.filter(file => is_page(file.path))
  old_addresses = (pages + pages).map(page => address_like(edit rng, page.path_in_outline()))
  list = old_addresses.map(from => "# {from}\n {from}\t/{encoded(pages[0].path)}\n").join("")
  arrivals =
    pages.filter_map(page => if page.listed_at != page.path { page.listed_at } else { none })
  scenarios.run(main.main, autostart: false, () => {
    before.write()
    scenarios.write_file("docs/redirects.txt", list)
    run = run_command("docs outline --apply")
    after = snapshot()
    site = Browser { files: after.files.keys(), folders: after.folders.keys(), ignores_case: true }
    var expected = List<Text>()
    for index, from in old_addresses {
      address = decoded(from).trim_chars("/")
      if pages.any(page => page.path == address or page.path_in_outline() == address) { continue }
      expect after.redirect_list().lines().any(line => line.words().get(0) == from)
      if site.reached("", from) is some(page) and arrivals.has(page) {
        expected.push("note: redirects.txt:{2 * index + 2}: {from} may hide {page}")
      }
    }

    expect run.exit_code == 0
    expect run.stdout.lines().filter(line => line.contains(" may hide ")).map(line => copy line)
      == expected
  })
}

// Checks the spec's rules over two outlines in a row, on generated pages with plain links. Paths
// are worked out here in a slow and obvious way, with none of the program's code.
import server/scenarios { run_command, write_file }
import /src/browser { decoded, encoded, folder_of }
import /src/main
import ./machine { snapshot }

table Folder | path: Str {
  top        | ""
  a          | "a/"
  nested     | "a/b/"
  cousin     | "a/c d/"
  other      | "b/"
}

table Name | text: Str {
  index    | "index.md"
  plain    | "x.md"
  odd      | "y (1).md"
}

table Style  | before: Str          | after: Str {
  plain      | "[a]("               | ")"
  heading    | "> [a\n> b](<"       | "#top> 'b.md')"
  definition | "[a]: "              | "#top"
  html       | "<img src=\""        | "\">"
  listed     | "- a\n\n    ![a](./" | ")"
}

// `places` gives a page's place at first, and then in each outline.
data PageSketch { places: [(Folder, Name); 3], links: [(u8, Style); 3] }
data Sketch { pages: [PageSketch; 4], pictures: [Folder; 2] }

const page_count = 4
const file_count = 6

fn follow(page: Str, link: Str) -> Text {
  var names = List<Text>()
  for name in "{folder_of(page)}{decoded(link)}".split('/') {
    if name == ".." {
      _ = names.pop() else panic("it leaves the top")
    } else if name != "." {
      names.push(name)
    }
  }

  names.join("/")
}

// Gives each page its own path for this round, by numbering any that would clash.
fn page_paths(sketch: Sketch, round: Size) -> List<Text> {
  var paths = List<Text>()
  for id, page in sketch.pages {
    (folder, name) = page.places[round]
    path = "{folder.path}{name.text}"
    paths.push(if paths.has(path) { "{folder.path}{id}.md" } else { path })
  }

  paths
}

const code_sample = "`[a](x.md)`\n\n    [a](index.md)\n\n```\n![a](p.png)\n```"

// Each file begins with its number, so it can be recognized wherever it goes.
fn page_text(id: Int, sketch: Sketch, targets: [Text]) -> Text {
  links = List.filled_by(3, i => {
    style = sketch.pages[id].links[i].1
    "{style.before}{targets[i]}{style.after}"
  })

  (["{id}"] + links + ["{code_sample}"]).join("\n\n.\n\n")
}

fn linked_files(page: PageSketch) -> List<Int> { page.links.map(link => Int(link.0) % file_count) }

// Returns the path and the text of each file, by its number.
fn numbered_files() -> List<(Text, Text)> {
  files = snapshot().files
    .filter_map((path, text) => if path == "redirects.txt" { none } else { (copy path, copy text) })
    .sorted_by(((_, text)) => text[0])
  expect files.map(((_, text)) => Int(text[0] - '0')) == [0, 1, 2, 3, 4, 5]
  files
}

fn check_links_and_text(sketch: Sketch, files: [(Text, Text)]) {
  for id, page in sketch.pages {
    (path, text) = files[id]
    parts = text.split_text("\n\n.\n\n").list()
    for i, (_, style) in page.links {
      // A leading ./ is dropped when the path has to go up.
      start = style.before.trim_suffix("./")
      target = parts[i + 1].trim_prefix(start).trim_suffix(style.after)
      expect follow(path, target) == files[linked_files(page)[i]].0
      expect parts[i + 1] == "{start}{target}{style.after}"
    }

    expect parts.size == 5 and parts[0] == "{id}" and parts[4] == code_sample
  }
}

fn check_pictures(sketch: Sketch, files: [(Text, Text)], first_paths: [Text]) {
  for picture in page_count..file_count {
    var users = List<Text>()
    for id, page in sketch.pages {
      if linked_files(page).has(picture) { users.push(files[id].0) }
    }

    sharing = Folder.all
      .map(folder => folder.path)
      .filter(folder => users.all(user => user.starts_with(folder)))
    if users.is_empty() {
      expect files[picture].0 == first_paths[picture]
    } else {
      expect sharing.max_by(folder => folder.size) == folder_of(files[picture].0)
    }
  }
}

// `last_holders` has the page that was most recently at each address.
fn check_redirects(last_holders: Map<Text, Size>, paths: [Text]) {
  expected = last_holders.filter_map((address, id) => {
    if paths.has(address) { none } else { "/{encoded(address)} /{encoded(paths[id])}" }
  })

  list = scenarios.read_file("docs/redirects.txt") else ""
  expect list.lines().map(line => copy line).sorted() == expected.sorted()
}

test "the rules hold after one outline, and after another" (sketch: Sketch) with scenarios {
  var paths = page_paths(sketch, 0)
  second_name = if sketch.pictures[0] == sketch.pictures[1] { "q.png" } else { "p.png" }
  first_paths = paths + ["{sketch.pictures[0].path}p.png", "{sketch.pictures[1].path}{second_name}"]
  scenarios.run(main.main, autostart: false, () => {
    for id, path in first_paths {
      to_top = "../".repeat(path.count("/"))
      write_file(
        "docs/{path}",
        if id >= page_count {
          "{id}"
        } else {
          page_text(
            id,
            sketch,
            linked_files(sketch.pages[id]).map(file => to_top + encoded(first_paths[file])),
          )
        },
      )
    }

    var last_holders = Map<Text, Size>()
    for round in 1..=2 {
      var outline = ""
      for id, to in page_paths(sketch, round) {
        last_holders[paths[id]] = id
        folder = folder_of(to)
        if not folder.is_empty() { outline.add("{folder}\n  ") }
        outline.add("{paths[id]} -> {to[folder.size..]}\n")
      }

      write_file("outline", outline)
      expect run_command("docs outline --apply").exit_code == 0
      paths = page_paths(sketch, round)
      files = numbered_files()
      expect files[..page_count].map(file => copy file.0) == paths
      check_links_and_text(sketch, files)
      check_pictures(sketch, files, first_paths)
      check_redirects(last_holders, paths)
    }
  })
}

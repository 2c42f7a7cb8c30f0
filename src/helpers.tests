// Builds documentation in memory, for the tests of other modules.
import ./addresses
import ./docs { Docs }
import ./tree { Tree }

pub fn tree_of(paths: [Str]) -> Tree { docs_of(paths.map(path => (path, ""))).tree }

pub fn docs_of(files: [(Str, Str)]) -> Docs {
  var built = Docs { tree: Tree { home: ["repo", "docs"] } }
  for (path, contents) in files {
    address = addresses.parse(path)
    kind = tree.kind_of_file(path)
    built.tree.add(address, kind)
    if kind is :page { built.pages[address] = copy contents.bytes }
    if path == "redirects.txt" { built.redirect_list = contents }
    if path.ends_with(".yml") or path.ends_with(".svg") {
      built.other_texts[address] = copy contents.bytes
    }
  }

  built
}

import ./helpers { docs_of }
import ./plan
import ./problems { Refusal }

fn picture_moves(files: [(Str, Str)], outline: Str) -> List<Text> {
  var moved = plan.make(docs_of(files), outline).moves
  moved.retain((from, _) => tree.kind_of_file(name_of(from)) is :picture)
  moved.map((from, to) => "{addresses.text(from)} {addresses.text(to)}").sorted()
}

test "a picture goes beside its only user, even one that stays" {
  files = [
    ("a.md", "![](img/a.png) ![](img/a.png)"),
    ("x/b.md", "<img src=../img/b.SVG>"),
    ("img/a.png", ""),
    ("img/b.SVG", ""),
  ]
  expect picture_moves(files, "y/\n  a.md") == ["img/a.png y/a.png", "img/b.SVG x/b.SVG"]
}

test "a shared picture goes in the nearest folder that its users share" {
  files = [("a.md", "![](img/p.png)"), ("b.md", "[big](img/p.png)"), ("img/p.png", "")]
  expect picture_moves(files, "x/\n y/\n  a.md\n z/\n  b.md") == ["img/p.png x/p.png"]
  expect picture_moves(files, "x/\n a.md\n z/\n  b.md") == ["img/p.png x/p.png"]
  expect picture_moves(files, "x/y/\n a.md\nz/y/\n b.md") == ["img/p.png p.png"]
}

test "a picture that's only in a code sample stays, as do other files" {
  files = [("a.md", "`![](p.png)` [pdf](a.pdf)"), ("p.png", ""), ("a.pdf", "")]
  expect picture_moves(files, "x/\n  a.md").is_empty()
}

test "pictures with the same name are numbered" {
  files = [
    ("a.md", "![](x/p.png) ![](y/P.png) ![](z/p-2.png)"),
    ("p.png", ""),
    ("x/p.png", ""),
    ("y/P.png", ""),
    ("z/p-2.png", ""),
  ]
  expect picture_moves(files, "") == ["x/p.png p-3.png", "y/P.png P-4.png", "z/p-2.png p-2.png"]
}

test "a picture doesn't take the name of a folder, whether it's emptied or new" {
  files = [("p.png/a.md", "![](../img/p.png)"), ("b.md", ""), ("img/p.png", "")]
  expect picture_moves(files, "p.png/a.md") == ["img/p.png p-2.png"]
  expect picture_moves(files, "p.png/a.md\nP-2.png/\n  b.md") == ["img/p.png p-3.png"]
}

test "a numbered name isn't too long for the disk" {
  expect numbered(["{"x".repeat(251)}.png"], 2) == ["{"x".repeat(249)}-2.png"]
}

test "a used picture makes way for a carried file, and an unused one doesn't" {
  files = [("a/P.png", ""), ("g/p.png", ""), ("g/x.md", "![](p.png)")]
  expect picture_moves(files, "g/\n  a/*") == ["a/P.png g/P.png", "g/p.png g/p-2.png"]
  expect picture_moves(files, "g/\n  a/*\ng/x.md") == ["a/P.png g/P.png", "g/p.png p.png"]
  expect picture_moves(files[..2], "g/\n  a/*") fails Refusal {
    problems: ["a/P.png can't move to g/P.png: g/p.png would be there too"],
  }
}

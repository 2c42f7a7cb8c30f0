# docmove

Rearranges a folder of Markdown pages to follow a new outline. It repairs the links between them,
puts each picture beside its only user or in the nearest folder that its users share, and keeps a
list of redirects from the old addresses.

    stet build -o tmp/docmove      # builds it

    docmove DOCS OUTLINE           # shows the moves and the changed lines
    docmove DOCS OUTLINE --apply   # makes them

To try it on a copy of the example:

    cp -r example/docs tmp/docs
    tmp/docmove tmp/docs example/outline.txt
    tmp/docmove tmp/docs example/outline.txt --apply

It exits with 0 if all went well, 1 if it refused, 2 for a wrong argument or a file error, and 3 if
a move is unfinished. After 3 or a crash, run it with `--apply` again, and don't delete
`DOCS/.docmove-work`, which holds your files until then.

## The outline
A line that ends with `/` is a folder, and the lines indented below it are what goes in it. Any other
line is a page, by its present path in DOCS. `->` gives it a new name, and `#` begins a comment.

    README.md
    getting-started/
      setup/install.md
      misc/tutorial-v2.md -> first-steps.md
    reference/
      misc/api.md

Pages that aren't listed stay where they are, and their links are repaired too. Only pages in DOCS
are read, so to repair the links in a repository's own README, give the whole repository as DOCS.

## Links
It repairs inline links, pictures, `[label]: target` definitions, and HTML's `href`, `src`, `srcset`,
`poster` and `data`. A link may name a page as `a.md`, `a`, `a.html` or `/guide/a.md`, or an index
page by its folder, and keeps that style where it can.

Code, front matter and files that aren't Markdown are never edited. The preview has a note for the
paths that it finds going out of date there, and for each link that was already broken.

## Redirects
`DOCS/redirects.txt` has a line for each old address of a page. You may add lines and `#` comments.

    /setup/install.md /getting-started/install.md

## What's proved, checked and tested
Proved, for every input:
- The route that's worked out from a folder to a file leads to that file. Reading and writing it as
  a link's text is only tested.
- Replacing parts of a page keeps all the bytes between them.
- The folder chosen for a picture is the deepest that holds all its users' folders. Finding its
  users, and giving it a free name there, are only tested.
- In the updated redirects, each reaches a live page in one hop, and each old address leads to the
  same page as before unless a page now has it. That the moved pages are among the live ones is
  checked on every run. Reading and writing the list are only tested.
- Without `--apply`, files are only read, and the folder locked.

Checked on every run, before anything is written: each page's new text is parsed again. Every link
that worked must reach the same file and heading, and every other byte must be the same. Otherwise
the move is refused. This check uses the same parser and lookup as the repair.

Only tested:
- Telling links from code, and working out what a link reaches.
- That no file is lost or overwritten, with a simulated crash, power cut or disk error at each step,
  and with two runs at once.
- All the rules together, on generated documentation and on a tree of 5,000 pages.

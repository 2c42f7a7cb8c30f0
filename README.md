# docmove

docmove is for a writer who wants to rearrange a folder of Markdown pages without breaking their
links. You write an outline of the layout that you want. It moves the pages there, repairs the links
between them, moves each picture near the pages that use it, and keeps a list of redirects from the
old addresses.

    docmove DOCS OUTLINE           # shows what it would do, and changes nothing
    docmove DOCS OUTLINE --apply   # does it

DOCS is the folder that holds your pages, and OUTLINE is a text file.

## An example
The folder `example/docs` has four pages and two pictures. This is `example/outline.txt`, which
sorts them into two new folders and renames one page:

    README.md
    getting-started/
      setup/install.md
      misc/tutorial-v2.md -> first-steps.md
    reference/
      misc/api.md

From the top of this project, build the program and preview the move on a copy of the example:

    stet build -o tmp/docmove
    rm -rf tmp/docs && cp -r example/docs tmp/docs
    tmp/docmove tmp/docs example/outline.txt

The last command prints this preview:

    edit README.md
        3 - [Install it](setup/install.md), and then take [the tutorial](misc/tutorial-v2.md).
        3 + [Install it](getting-started/install.md), and then take [the tutorial](getting-started/first-steps.md).
    move images/flow.svg -> flow.svg
    move images/installer.svg -> getting-started/installer.svg
    move misc/api.md -> reference/api.md
        5 - ![How a request flows](../images/flow.svg)
        5 + ![How a request flows](../flow.svg)
        7 - Start with [the tutorial](tutorial-v2.md).
        7 + Start with [the tutorial](../getting-started/first-steps.md).
    move misc/tutorial-v2.md -> getting-started/first-steps.md
        5 - <img src="../images/flow.svg" width="200">
        5 + <img src="../flow.svg" width="200">
       13 - [key]: ../setup/install.md#your-key
       13 + [key]: install.md#your-key
    move setup/install.md -> getting-started/install.md
        3 - ![The installer](../images/installer.svg)
        3 + ![The installer](installer.svg)
        7 - Every [request](../misc/api.md#requests) needs one.
        7 + Every [request](../reference/api.md#requests) needs one.
    remove images/
    remove misc/
    remove setup/
    edit redirects.txt
          + /setup/install.md /getting-started/install.md
          + /misc/tutorial-v2.md /getting-started/first-steps.md
          + /misc/api.md /reference/api.md
    note: misc/tutorial-v2.md:10: api.md will be out of date, but isn't a link
    5 files to move, 5 to edit.
    Nothing was changed. To do this, add --apply.

The preview names each file by its path in DOCS.
- A `move` line gives a file's present address and its new one. An `edit` line names a file that
  changes but stays where it is.
- Below either of those, each changed line is shown with its number, first as it is (`-`) and then
  as it will be (`+`). The lines of `redirects.txt` have no numbers.
- A `remove` line names a folder that the moves leave empty.
- A `note` is something for you to check by hand, and doesn't stop the move. This one is about a
  path in a code sample, which docmove leaves as it is.

Here `installer.svg` goes beside the only page that uses it. Pages in both new folders use
`flow.svg`, so it goes in the nearest folder that they share, which is the top.

When the preview looks right, make the changes:

    tmp/docmove tmp/docs example/outline.txt --apply

## Writing an outline
A line that ends with `/` is a folder in the new layout, and the lines that are indented below it
say what goes in it. Name each page by its present path in DOCS, and add `->` to give it a new name.
A `#` begins a comment. Pages that you don't list stay where they are, and their links are repaired
too.

To carry a whole folder, write its present path and `/*`. That moves files of every kind and keeps
their subfolders, so this outline moves `setup/samples/run.sh` to `getting-started/samples/run.sh`:

    getting-started/
      setup/*

There are no other patterns, and `setup/` with nothing under it only gets a note. If several lines
cover a file, the page's own line wins, and otherwise the deepest folder's does. A picture that a
page uses is still placed by its users. A line is refused if it would carry a symbolic link, a
special file, `.git`, `node_modules` or a `redirects.txt`, or if a second run would carry a file on.

You can keep an outline and run it again, since it may name a page by an old address. Remove a `/*`
line once it's applied if its folder had no pages, because the second run would refuse it.

## Links and pictures
docmove repairs inline links, pictures, `[label]: target` definitions, and HTML's `href`, `src`,
`srcset`, `poster` and `data`. A link may name a page as `a.md`, `a`, `a.html`, `/guide/a.md` or
`/docs/guide/a.md`, or an index page by its folder, and it keeps that style where it can. A link
that leads out of DOCS only has its way out repaired, so `../api/${version}/` just gains a `../`
when its page moves down a folder.

It doesn't edit code, front matter, templates such as `{{ site.baseurl }}/a.html` or files that
aren't Markdown. The preview has a note for each path that it finds going out of date there. A link
that was already broken is left as it is, and gets a note too.

Each picture that a page links to goes beside its only user, or in the nearest folder that its users
share, even if those pages don't move. If its name is taken there, it becomes `name-2.png`. An
unused picture or any other file only moves if a `/*` line carries it.

## Redirects
`DOCS/redirects.txt` gets a line for each old address of a page, and its older lines are updated to
lead straight to where their pages are now. You may add lines of your own, and comments that begin
with `#`.

    /setup/install.md /getting-started/install.md

If you fold one page into another by hand, its old address can lead to a heading there. First delete
the folded page and take it out of your outline, and then add a line like this:

    /faq.md /help.md#common-questions

The heading is kept as you wrote it wherever the page moves, and isn't checked against the page. A
link that still names `faq.md` is repaired to `help.md#common-questions`, and an outline that still
names it is refused.

A `redirects.txt` in a folder inside DOCS is called an inner list, and is never edited. A move is
refused if an inner list leads to the page or the carried file.

## If it stops
| Exit code | What happened |
|-|-|
| 0 | All went well. |
| 1 | It refused the move, said why, and changed nothing. |
| 2 | An argument was wrong, or a file couldn't be read or written. |
| 3 | The move is unfinished. |

After exit code 3 or a crash, run it with `--apply` again on the same DOCS. Don't delete
`DOCS/.docmove-work`, which holds your files until then.

## Limits
**Choosing DOCS**
- Nothing outside DOCS is seen, whether it's a page, a list of redirects, a symbolic link that leads
  back in or an unfinished move. So choose one DOCS, and keep to it.
- A whole repository can be DOCS, which repairs its own README too. But then `/img/a.png` on a site
  inside it counts as broken, and that picture may move. Submodules are edited like any folder.
- If your site is served from above DOCS, and DOCS has had a folder of its own name, read each
  preview closely. A redirect from `/docs/a.md` makes the next run turn that link into `/a.md`.

**Outlines and folders**
- `old/ -> new/` doesn't rename a folder, and a page below it goes into a folder called ` -> new`.
  Put `old/*` under `new/` instead.
- Pages that take each other's addresses, in a pair or a ring, move again at every run.
- A carried folder doesn't keep its permissions, and a file can leave the `.gitignore` that hid it.
- A symbolic link to `old/../keep.txt` dangles once `old/` is removed.

**Redirects**
- Delete a folded page before adding its redirect, or the redirect is dropped. If that redirect has
  no heading, an outline that still lists the folded page moves the page that it leads to.
- A link through a redirect loses its own heading to the redirect's, and may change its style:
  `faq.html` can become `help.md`, and `#tab=linux` becomes `#tab%3Dlinux`.
- A link to `guide/` misses the redirect of a folded `guide/index.md` while the folder is there.
- Rewriting `redirects.txt` evens out its line endings and drops its byte-order mark, which the
  preview doesn't show.
- An inner list doesn't protect a used picture, or a line that has a third word such as `301`. A
  page may also move to one of its old addresses, or become the index page that its `/g/` leads to.

**Reading pages**
- Text in `{% highlight %}`, `$$` or JSON front matter is edited if it reads as a link.
- A page in UTF-16 is only refused if it has a byte-order mark. Otherwise its links aren't repaired.
  A page in Shift JIS, GBK or Big5 gets a note, since a letter there can hide a link.
- Links are read as paths between files. If your site serves `a.md` as `a/`, then `../b/` doesn't
  follow `b.md`, and nor does `examples/` follow `examples.md` if there's a folder of that name. You
  get a note, unless `../b/` happens to reach something else in DOCS.
- A link to `guide/` is kept when `guide/README.md` becomes `guide.md`, so it then only works on
  such a site.

**Paths that go out of date with no note**
- Outside links, it only finds paths that have an extension and no spaces, in pages and common kinds
  of text file, and not in notebooks. So check your site's navigation yourself. Links just below
  `<div markdown>`, or between a `---` on the first line and the next, count as such paths.
- Nor does it find `{% include_relative part.md %}` in a page that moves, a moved picture's full web
  address, or a path out of DOCS in front matter, an SVG or an HTML file.

## What's proved and what's only tested
Each run first makes a plan, which is what the preview shows. Reading your files and outline,
sending each page where the outline says, and carrying out the plan on the disk are only tested.

### Proved
The compiler proves these for any input that isn't refused.
- The route from a folder to a file leads to that file. Reading and writing a route as a link's text
  is only tested.
- Replacing parts of a page keeps all the bytes between them.
- No two files move to the same address, and none moves onto a file or a folder that stays. Which
  names count as the same apart from case is only tested. So is keeping clear of new folders and of
  a new `redirects.txt`.
- Only plain files move. Telling them from symbolic links, special files, `.git` and `node_modules`
  is only tested, and so is refusing a line that would carry one of those.
- A picture that's used goes in the deepest folder that holds all its users, even if it needs a
  number in its name. Finding those pages, and the folders that they end up in, is only tested.
- Three things are proved of the updated redirects:
  - Each reaches a live page in one hop.
  - Each old address leads to the same page and heading as before, unless a page now has that
    address. The redirect that's added for a moved page has no heading.
  - None is made up: each is from an address that was in the list, or that a page has just left.

  Reading the list, following its chains to the right page and heading without dropping a line,
  working out which pages are live, and writing the list are only tested. That the moved pages are
  among the live ones is checked on every run.
- No page's line in the outline names an old address that leads to a heading. Following the chain
  to that heading is only tested, and so is accepting the other old addresses.
- A page doesn't move if an inner list leads to it by its full name. Finding and reading those lists
  is only tested, and so are shorter names such as `/a`.
- Without `--apply`, it only locks DOCS and reads files.

### Checked on every run
Before anything is written, each page's new text is parsed again. Every link that worked must reach
the same file and heading, or folder, and every other byte must be the same. So must the names in a
link that leads out of DOCS. Otherwise the move is refused. This check uses the same parser, lookup,
way of finding those names and escaping of a redirect's heading as the repair, so it can't see a
mistake in those.

### Only tested
- Links are told from code and front matter on generated pages whose links are known. Jumbled pages
  are also compared with rustdoc's parser, where that's installed.
- What each form of link reaches, and the heading that a redirect gives it, are compared with a
  plain model. So are the notes on links and redirects.
- A link goes on working from the folder that it started at, and one that never left DOCS is
  repaired the same way whatever DOCS is called.
- The names in a link that are outside DOCS are found in generated templates and escapes.
- An outline is refused for a clash of names only when there is one.
- The files that a `/*` line carries, where they go and the links that follow their folders are
  compared with a plain model. Generated outlines are also run twice, to see that no file moves on.
- The preview shows just the moves, changed lines and removed folders that applying makes, on
  generated documentation. Its notes on paths that aren't links are tried on a table of them.
- An inner list stops a page only when one of its redirects leads to it. What it means for other
  carried files is tried on fixed cases.
- Generated chains of symbolic links inside DOCS read the same after a move, or it's refused. The
  symbolic link under "Limits" is a case that they don't cover.
- No file is lost or overwritten in fixed trees, with a simulated crash, power cut or disk error at
  each step, or with two runs at once. Disk errors are also tried on generated trees.
- The rules for links, text, pictures and redirects are tried together on generated documentation,
  on a simulated disk that ignores case, and on a tree of 5,000 pages.

To repeat all of this, run `stet prove --thorough` and then `stet test --thorough --scripts`.

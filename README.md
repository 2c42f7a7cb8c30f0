# docmove

Rearranges a folder of Markdown pages to follow a new outline. It repairs the links between them,
puts each picture beside its only user or in the nearest folder that its users share, and keeps a
list of redirects from the old addresses.

    stet build -o tmp/docmove      # builds it

    docmove DOCS OUTLINE           # shows the moves and the changed lines
    docmove DOCS OUTLINE --apply   # makes them

To try it on a copy of the example:

    cp -r example/docs tmp/docs
    tmp/docmove tmp/docs example/outline.txt
    tmp/docmove tmp/docs example/outline.txt --apply

It exits with 0 if all went well, 1 if it refused, 2 for a wrong argument or a file error, and 3 if
a move is unfinished. After 3 or a crash, run it with `--apply` again on the same DOCS, and don't
delete `DOCS/.docmove-work`, which holds your files until then.

## The outline
A line that ends with `/` is a folder, and the lines indented below it are what goes in it. One
that ends with `/*` carries a whole folder. Any other line is a page, by its present path in DOCS.
`->` gives it a new name, and `#` begins a comment.

    README.md
    getting-started/
      setup/install.md
      misc/tutorial-v2.md -> first-steps.md
    reference/
      misc/api.md

Pages that aren't listed stay where they are, and their links are repaired too. Only pages in DOCS
are read, so to repair the links in a repository's own README, give the whole repository as DOCS.

Nothing outside DOCS is seen: not a page, a list of redirects, a symbolic link that leads back in,
or an unfinished move in a folder above. So choose one DOCS, and keep to it for every run.

## Moving a whole folder
A folder's present path and `/*` carries every file in it, of any kind, and keeps its subfolders.
This moves `setup/samples/run.sh` to `getting-started/samples/run.sh`:

    getting-started/
      setup/*

A page's own line wins, and otherwise the deepest folder's. A picture that a page uses is still
placed by its users. Empty folders stay, and so does what's already in a destination that's inside
the folder, so `api/*` can go under `api/v1/`. There are no other patterns, and `setup/` with
nothing under it only gets a note.

Links to the carried files are repaired, but only pages are edited or get redirects. A link to a
folder with no index page follows it, if its line carries a file out of it and no file is left.

A line is refused if its folder is missing or listed twice, if a file would clash with another or be
carried on by a second run, or if it would carry a symbolic link, a special file, `.git`,
`node_modules` or a `redirects.txt`. Once it's applied, the line stays good as long as a redirect
leads from inside its folder. So remove a line whose folder had no pages.

## Links
It repairs inline links, pictures, `[label]: target` definitions, and HTML's `href`, `src`,
`srcset`, `poster` and `data`. A link may name a page as `a.md`, `a`, `a.html` or `/guide/a.md`, or
an index page by its folder, and keeps that style where it can. One that begins with `/` starts at
DOCS, or failing that at a folder above, as `/docs/guide/a.md` does. It goes on working from there,
or becomes relative. If your site is served from above, and DOCS has had a folder of its own name,
read each preview closely: a redirect from `/docs/a.md` makes that link count as starting at DOCS.

A relative link that ends with `/`, such as `examples/`, means the folder if there is one and it has
no index page. `examples` and `/examples/` mean `examples.md` if that's there too. If your site
serves that page as `examples/`, the first link won't follow it, and you only get a note when it
moves. A path whose last part is `.` or `..` reaches what it would with a `/` after it.

Links are relative to the file, and not to its published address. So `../b/`, written for a site
that serves `a.md` as `a/`, isn't repaired to follow `b.md`. If it reaches no file or leaves DOCS,
you get a note to check it when either page moves. If it happens to reach something in DOCS as it's
written, it's taken to mean that, and you get no such note.

A link that leads out of DOCS only has its way out repaired. The names beyond stay exactly as
written, so `../api/${version}/` just gains a `../` when its page moves down a folder.

Code, front matter, templates such as `{{ site.baseurl }}/a.html` and files that aren't Markdown are
never edited. The preview has a note for the paths that it finds going out of date there, and for
each link that was already broken, with any file that it will come to reach. It only finds paths
that have an extension and no spaces, in pages and in common kinds of text file inside DOCS, so
check your site's navigation yourself.

Front matter begins with `---` or `+++` on a page's first line. A page could begin with a rule
instead, so if blank lines follow `---`, the next line has to begin with a key: ASCII letters,
digits, `_` or `-`, and then a colon and a blank or the line's end. Otherwise it's read as Markdown,
and so is JSON front matter, which isn't recognized. Links in those are edited.

## Redirects
`DOCS/redirects.txt` has a line for each old address of a page. You may add others, and comment
lines that begin with `#`.

    /setup/install.md /getting-started/install.md

If you fold a page into another, its old address can lead to a heading there:

    /faq.md /help.md#common-questions

The heading is kept as you wrote it wherever the page moves, and isn't checked against the page.
When a chain of redirects is shortened, each line gets the last heading on its way. A link that
still names `faq.md` is repaired to `help.md#common-questions`, even if it had a heading of its own.

Take `faq.md` out of your outline. A page's line is refused if it names an old address that leads to
a heading, directly or along a chain. A redirect with no heading can't be told from a moved page's,
so with `/faq.md /help.md`, a line for `faq.md` would move all of `help.md`.

A `redirects.txt` in a folder inside DOCS is never edited. A move is refused if one of its
redirects, read from that folder, leads to the page or the carried file, with or without a heading.
Its other lines are ignored.

A redirect from `/start` is kept when a page moves to `start.md`, with a note that it may hide it.

## What's proved, checked and tested
Each run first makes a plan, which is what the preview shows. These are proved, for any input that
isn't refused. Reading your files and outline, sending each page where the outline says, and
carrying out the plan on the disk are only tested.
- The route from a folder to a file leads to that file. Reading and writing a route as a link's text
  is only tested.
- Replacing parts of a page keeps all the bytes between them.
- No two files move to the same address, and none moves onto a file or a folder that stays. Which
  names count as the same apart from case is only tested. So is keeping clear of new folders and of
  a new `redirects.txt`.
- Only plain files move. Telling them from symbolic links, special files, `.git` and `node_modules`
  is only tested, and so is refusing a line that would carry one of those.
- A picture that's used goes in the deepest folder that holds all its users, even if it needs a
  number in its name. Finding those pages, and the folders that they end up in, is only tested.
- Three things are proved of the updated redirects:
  - Each reaches a live page in one hop.
  - Each old address leads to the same page and heading as before, unless a page now has that
    address. The redirect that's added for a moved page has no heading.
  - None is made up: each is from an address that was in the list, or that a page has just left.

  Reading the list, following its chains to the right page and heading without dropping a line,
  working out which pages are live, and writing the list are only tested. That the moved pages are
  among the live ones is checked on every run.
- No page's line in the outline names an old address that leads to a heading. Following the chain
  to that heading is only tested, and so is accepting the other old addresses.
- A page doesn't move if an inner list, which is a `redirects.txt` in a folder inside DOCS, leads to
  it by its full name. Finding and reading those lists is only tested, and so are shorter names such
  as `/a`.
- Without `--apply`, it only locks DOCS and reads files.

Checked on every run, before anything is written: each page's new text is parsed again. Every link
that worked must reach the same file and heading, or folder, and every other byte must be the same.
So must the names in a link that leads out of DOCS. Otherwise the move is refused. This check uses
the same parser, lookup, way of finding those names and escaping of a redirect's heading as the
repair, so it can't see a mistake in those.

Only tested:
- Telling links from code and front matter. That's tried on generated pages of nested blocks whose
  links are known, and on jumbled pages against rustdoc's parser, where that's installed.
- Working out what a link reaches. Every form of link is compared with a plain model, including
  those that work through a redirect or in another case, and those that leave DOCS. So is the
  heading that a redirect gives a link.
- That a link goes on working from the folder that it started at, and that one that never left DOCS
  is repaired the same way whatever DOCS is called.
- Finding the names in a link that are outside DOCS, on generated templates and escapes.
- That an outline is refused for a clash of names only when there is one.
- Which files a `/*` line carries and where to, and which links to folders follow. These are
  compared with a plain model on generated outlines, which are also run twice to see that no file
  moves on.
- That the preview shows just the moves, changed lines and removed folders that applying makes, on
  generated documentation. Its notes on paths that aren't links are tried on a table of them.
- That links and redirects get just the notes that they should, compared with the model of links.
- That an inner list stops a page only when one of its redirects leads to it. What it means for
  other carried files is tried on fixed cases.
- That no symbolic link breaks, on generated chains of them that stay inside DOCS.
- That no file is lost or overwritten, with a simulated crash, power cut or disk error at each step,
  and with two runs at once. These use fixed trees. Disk errors are also tried on generated ones.
- The rules for links, text, pictures and redirects together, on generated documentation, on a
  simulated disk that ignores case, and on a tree of 5,000 pages.

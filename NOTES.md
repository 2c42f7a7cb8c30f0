# Notes

## Rules that must always hold
README.md lists the cases that are known to fall short of these, under "Limits".

1. Every link that worked before reaches the same file and heading afterward, or the same folder,
   wherever that went, and whatever DOCS is called.
2. Text outside link targets, including code samples and front matter, stays byte for byte the same.
   So do the names outside DOCS in a link that leads there.
3. Every redirect reaches a live page in one hop, and keeps its heading wherever the page moves. No
   old address is forgotten. In every list inside DOCS, a redirect that reached a live page still
   does.
4. Each picture ends up beside its only user, or in the nearest folder that its users share.
5. No file of any kind is lost or overwritten, even if the command is stopped halfway.
6. A preview changes nothing, and shows just what applying would do.
7. A broken link never comes to reach a file without a note that names the file.
8. A second run of an outline carries no file that the first one carried, unless pages traded
   places.
9. A page never moves because the outline names a redirect to one of its headings.

## Other rules
### Pages
- A page is a `.md` or `.markdown` file. It's read as CommonMark, with GitHub's tables and
  footnotes, front matter, and MkDocs's admonitions. `.git` and `node_modules` aren't read.
- Front matter begins with `---` or `+++` on a page's first line. A page could begin with a rule
  instead, so if blank lines follow `---`, the next line has to begin with a key: ASCII letters,
  digits, `_` or `-`, and then a colon and a blank or the line's end.
- A page that isn't UTF-8 gets a note. A path in it is still read as UTF-8, and a new one is written
  in ASCII with `%` escapes.

### The outline
- A comment fills a line, or follows a page, a folder or a `/*` and a blank. Any other `#` is part
  of a name.
- A page may take an address that another page leaves, which then gets no redirect. The outline's
  second run is refused, but pages that only trade places may trade again. If a carried page takes
  the address in another page's own line, the first run is refused where a second would carry that
  other page on, unless they only trade places.
- A `/*` line may not name a missing folder or one that's listed already. A folder that's gone is
  excused if a redirect leads from inside it, which one from `/setup` or `/setup/` doesn't.
- A `/*` line leaves empty folders where they are. It also leaves what's already in a destination
  that's inside its folder, so `api/*` can go under `api/v1/`.
- Once it's applied, a `/*` line covers a page that's in its destination and has an old address in
  its folder. Any other page in the destination is noted as not in the outline.

### Names and folders
- A page or a carried file whose new address is taken is refused, and so is a new folder with a
  file's name. Names that differ only by case count as the same, and a folder's name is taken even
  if the moves empty it.
- A used picture makes way instead, and gets a number even if it's already in its place and a
  carried file takes its name.
- A picture is known by its extension, and any working link to it is a use. So one that a broken
  link comes to reach is placed by the next run, even if this one carried it.
- A folder can change its case, as from `guide/` to `Guide/`, only if nothing stays in it. Making
  `Guide/` beside `guide/` is refused on any disk.
- A folder that the moves empty is removed, unless a link goes on naming it.
- Symbolic links aren't followed or changed. A move is refused if one leads to the file, or to a
  folder above it. One with a page's name can be linked to as a page can.

### What a link reaches
- A link such as `a` reaches the first of these that exists: the file `a`, the index page of `a/`,
  `a.md`, `a.markdown`, or the folder `a/`. For a relative one that ends with `/`, the folder comes
  before `a.md`. A last part that's `.` or `..`, even with `%` escapes, is read with a `/` after it.
- A folder has just one index page: the first of `index.md`, `_index.md`, `README.md` and
  `readme.md`.
- A link that begins with `/` starts at DOCS, even if it needs a redirect there, or failing that at
  a folder above it.
- A link that leads out of DOCS is taken to work, and so is one that goes on behind a symbolic link,
  `.git` or `node_modules`.

### How a link is repaired
- A link that still works is left as it's written. One that only worked through a redirect, or on a
  disk that ignores case, is rewritten to work without them.
- A redirect's heading goes into such a link with `%` escapes for what could mean something in
  Markdown or HTML. Any query is kept. The move is refused if the link's own heading runs over a
  line break, or if the new one would read as part of the query.
- From its first name that can't be seen, a relative link is kept as it's written, with any needless
  steps. One that ends up back in sight, as `../docs/a.md` does, is repaired like any other.
- A link that begins with `/` has to go on working from the same folder. One such as `/docs/a.md`
  that started above becomes relative if it would otherwise reach a `docs/a.md` inside DOCS, or a
  redirect from there to another page or to a heading, but not if that leads to its own whole page.
  A relative link is repaired if it would have to climb further out of DOCS than it did.
- A link to a page that would come to be read as a folder names the page in full. One to a folder
  becomes relative, and ends with `/`, if it would come to be read as a page. So a repaired `.` or
  `..` gains a `/` if a page of the folder's name is there before or after the move, and otherwise
  `.` may become `../guide`.
- A link to a folder with no index page follows it if a `/*` line carries a file out of it and no
  file is left. It makes no difference if the folder has an index page afterward.

### Redirects
- Only pages get redirects. New ones have no heading, and come in the outline's order, and a `/*`
  line's in the order of its moves. One from an address that has a page is dropped.
- A redirect that leads to no page, loops or contradicts another is refused, for the writer to
  correct. Two lines from one old address contradict each other unless they have the same page, and
  the same heading or none. The list at the top has to name a page in full.
- An empty heading, one on the old address and a `?` before any heading are refused. A `#` that's
  written `%23`, or is inside a reference such as `&#233;`, is part of a name.
- When a chain is shortened, each line gets the last heading on its way to the page, counting its
  own.
- An inner list is read from its own folder. There `/g/a`, `/g/a.html`, an index page's `/g/` and a
  redirect to a heading also stop a page from moving. A carried file that isn't a page is refused if
  it would take such a short name from one.

### The preview's notes
- A broken link's note names the file in DOCS that the next run would read it as reaching, even
  through a redirect or in another case. That comes after any note on a published address.
- A link that's broken or leaves DOCS is also read as on a site that serves `a.md` as `a/`, unless
  it's on its folder's index page. There `../b/` means `b.md` even beside a folder `b/`. It gets a
  note if it then reaches a page or a picture, and that or the link's own page moves.
- A path that isn't a link is noted if it would have to start at another folder, or climb further
  out of DOCS, just as a link would be repaired. A bare name such as `run.sh` is only noted if that
  file is carried.
- A redirect from `/start` or `/start/` stays when a page moves to `start.md`, and the host decides
  which wins. Each line that stays gets a note if its old address, read as a link with no redirects,
  reaches a page that this run moves there, even the page that the line leads to.

### Interruptions
- After an interruption, `--apply` either finishes that move and stops, or undoes it and starts
  again. Until then a preview is refused, and so is any run on a folder above. A crash after the
  very last step leaves no trace, so the next run counts as a second one. One just before that
  leaves `.docmove-done`, which the next `--apply` clears.

# Notes

## Open questions about the spec
- **Should a link from above DOCS become relative if a redirect to its own page would take it?**
  It doesn't, since it still works from above, and the ticket makes no more links relative. But the
  next run then takes it to start at DOCS. In a DOCS called `docs`, moving `docs/a.md` to the top
  turns `/docs/docs/a.md` into `/docs/a.md`, and adds a redirect from that address. A second run
  makes it `/a.md`, which is broken on a site that's served from above. Making it `a.md` in the
  first run would avoid that.

## Rules that must always hold
1. Every link that worked before reaches the same file and heading afterward, or the same folder,
   wherever that went, and whatever DOCS is called.
2. Text outside link targets, including code samples and front matter, stays byte for byte the same.
3. Every redirect reaches a live page in one hop, and no old address is forgotten. In every list
   inside DOCS, a redirect that reached a live page still does.
4. Each picture ends up beside its only user, or in the nearest folder that its users share.
5. No file of any kind is lost or overwritten, even if the command is stopped halfway.
6. A preview changes nothing, and shows just what applying would do.
7. A broken link never comes to reach a file without a note that names the file.
8. A second run of an outline carries no file that the first one carried, unless pages traded
   places.
9. A redirect to a page's heading keeps that heading, wherever the page moves.
10. A page never moves because the outline names a redirect to one of its headings.
11. The names outside DOCS in a link that leads there stay byte for byte the same.

## Other rules
- A page is a `.md` or `.markdown` file. It's read as CommonMark, with GitHub's tables and
  footnotes, front matter, and MkDocs's admonitions. One in UTF-16 is refused. In any other that
  isn't UTF-8, a path is still read as UTF-8, and a new one is written in ASCII with `%` escapes.
  Such a page is only noted, though a letter in Shift JIS, GBK or Big5 can hide a link.
- In the outline, a comment fills a line, or follows a page, a folder or a `/*` and a blank. Any
  other `#` is part of a name.
- `.git` and `node_modules` aren't read.
- A picture is known by its extension. Any link to it is a use, and pictures are placed even if
  their users don't move. An unused picture, or any other file, only moves if a `/*` line carries
  it. Only pages get redirects. New ones come in the outline's order, and a line's in the order of
  its moves.
- A carried file is refused for any clash that a page would be, except with a used picture. It's
  also refused if it isn't a page, and would take an inner list's redirect away from one.
- A carried picture that a broken link comes to reach is used from then on, so a second run places
  it.
- The folders that carried files need are made afresh, without the old ones' permissions.
- A redirect from `/setup` or `/setup/` isn't inside `setup`, so it doesn't excuse a missing folder.
  A `/*` line that carried no page leaves no redirect, so its second run is refused.
- Once it's applied, a `/*` line covers a page that's in its destination and has an old address in
  its folder. Any other page in the destination is noted as not in the outline.
- A carried page may take the address that another page's own line names. It's refused if a second
  run would then carry the other page on, unless the pages just trade places.
- A page may take an address that another page leaves. That address then gets no redirect.
- A picture whose name is taken in its new folder becomes `name-2.png`, and so on, even if it's
  already in its place and a carried file takes the name. A page whose address is taken is refused,
  and so is a new folder with a file's name. Names that differ only by case count as the same, and a
  folder's name is taken even if the moves empty it.
- A folder can change its case, as from `guide/` to `Guide/`, only if nothing stays in it. Making
  `Guide/` beside `guide/` is refused on any disk.
- A link that still works is left as it's written, and so is one that was broken.
- A broken link doesn't stop a move, and isn't a use of a picture. If the next run would read it as
  reaching a file in DOCS, even through a redirect or in another case, its note gives that file's
  address after the move. That comes after any note on a published address.
- A link that leads out of DOCS is taken to work, and goes on naming the same place. So is one that
  goes on behind a symbolic link, `.git` or `node_modules`. From its first name that can't be seen,
  a relative one is kept as it's written, with any needless steps. One that ends up back in sight,
  as `../docs/a.md` does, is repaired like any other.
- A link such as `a` reaches the first of these that exists: the file `a`, the index page of `a/`,
  `a.md`, `a.markdown`, or the folder `a/`. For a relative one that ends with `/`, the folder comes
  before `a.md`.
- A path whose last part is `.` or `..`, even with `%` escapes, is read as if a `/` came after it.
  When it's repaired, it's given that `/` if a page of the folder's name would be read in its place,
  before or after the move. Otherwise it keeps its style, so `.` may become `../guide`.
- A link to a page that would come to be read as a folder names the page in full. One to a folder
  that would come to be read as a page becomes relative, and ends with `/`.
- A link that only worked through a redirect, or on a disk that ignores case, is rewritten to work
  without them. If the redirect has a heading, that replaces the link's own, with `%` escapes for
  what could mean something in Markdown or HTML. Any query is kept. The move is refused if the
  link's own heading runs over a line break, or if the new one would read as part of the query.
- A link that's broken or leaves DOCS is also read as on a site that serves `a.md` as `a/`, unless
  it's on its folder's index page. There `../b/` means `b.md` even beside a folder `b/`. If it then
  reaches a page or a picture, and that or the link's own page moves, it gets a note. One that
  reaches any other file, such as a carried PDF, gets none.
- A link that begins with `/` starts at DOCS, even if it needs a redirect there, or failing that at
  a folder above it. It has to go on working from the same folder. One such as `/docs/a.md` that
  started above becomes relative if it would otherwise reach a `docs/a.md` inside DOCS, or a
  redirect from there to another page or to a heading.
- A relative link is repaired if it would have to climb further out of DOCS than it did, even if it
  would come back to the right file. A path that isn't a link gets its note by the same two rules.
- A folder has just one index page: the first of `index.md`, `_index.md`, `README.md` and
  `readme.md`. So links on a `README.md` beside an `index.md` can get the note on a published
  address.
- A folder that gains an index page is still the same folder. A link to it is kept, with no note.
  A link follows a carried folder even to a destination that has an index page.
- A folder that the moves empty is removed, unless a link goes on naming it. The preview lists
  those.
- Outside a link, a bare name such as `run.sh` is only noted if that file is carried.
- Symbolic links aren't followed or changed. A move is refused if one leads to the file, or to a
  folder above it. One with a page's name can be linked to as a page can.
- A redirect that leads to no page, loops or contradicts another is refused, for the writer to
  correct. One from an address that has a page is dropped.
- A redirect's second address may end with `#` and a heading, which is kept exactly as written and
  isn't checked against the page. An empty heading, one on the old address and a `?` before any
  heading are refused. A `#` that's written `%23`, or is inside a reference such as `&#233;`, is
  part of a name.
- When a chain is shortened, each line gets the last heading on its way to the page, counting its
  own. Two lines from one old address contradict each other unless their headings are the same, or
  neither has one. The redirect that's added for a page that moves has none.
- The list at the top has to name a page in full. In an inner list, `/g/a`, `/g/a.html` and an index
  page's `/g/` count too, and stop that page from moving. So does a redirect there to a heading.
- A redirect from `/start` or `/start/` stays when a page moves to `start.md`, and the host decides
  which wins. Each line that stays gets a note if its old address, read as a link with no redirects,
  reaches a page that this run moves there. That's so even if the line leads to that same page.
  Other carried files get no such note.
- An outline may name a page by an old address that leads to no heading, so applying it twice moves
  no more pages. The exception is one that gives a page another's address, whose second run is
  refused. Pages that just trade places may trade back on a second run.
- After an interruption, `--apply` either finishes that move and stops, or undoes it and starts
  again. Until then a preview is refused, and so is any run on a folder above. A crash after the
  very last step leaves no trace, so the next run counts as a second one. One just before that
  leaves `.docmove-done`, which the next `--apply` clears.

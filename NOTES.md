# Notes

## Open questions about the spec
- **Which pages?** The spec says "text pages". They're taken to be Markdown files.
- **May a page take an address that another page leaves?** It may, so that a new `index.md` can
  replace the old one. That address then gets no redirect, since one would hide a live page.
- **May `Guide/` be made beside `guide/`?** It's refused on any disk, since a Mac would merge them,
  and leave links and redirects that break once they're published.
- **Do pictures get redirects?** No, since every redirect has to reach a page.

## Rules that must always hold
1. Every link that worked before reaches the same page and heading afterward.
2. Text outside link targets, including code samples, stays byte for byte the same.
3. Every redirect reaches a live page in one hop, and no old address is forgotten.
4. Each picture ends up beside its only user, or in the nearest folder that its users share.
5. No file is lost or overwritten, even if the command is stopped halfway.
6. A preview changes nothing, and shows just what applying would do.

## Other rules
- A page is a `.md` or `.markdown` file. It's read as CommonMark, with GitHub's tables and
  footnotes, front matter, and MkDocs's admonitions. It may be in any encoding that extends ASCII,
  and one in UTF-16 is refused.
- `.git` and `node_modules` aren't read.
- A picture is known by its extension. Any link to it is a use, and one with no users stays.
  Pictures are placed even if their users don't move. Other files never move.
- A picture whose name is taken in its new folder becomes `name-2.png`, and so on. A page whose
  address is taken is refused, and so is a new folder with a file's name. Names that differ only by
  case count as the same, and a folder's name is taken even if the moves empty it.
- A folder can change its case, as from `guide/` to `Guide/`, only if nothing stays in it.
- A link that still works is left as it's written, and so is one that was broken.
- A link that leads out of DOCS is taken to work, and goes on naming the same place.
- A link such as `a` reaches the first of these that exists: the file `a`, the index page of `a/`,
  `a.md`, `a.markdown`, or the folder `a/`.
- A link that only worked through a redirect, or on a disk that ignores case, is rewritten to work
  without them.
- A link that begins with `/` starts at DOCS, or failing that at a folder above it. One such as
  `/docs/a.md` becomes relative if it would otherwise reach a `docs/a.md` inside DOCS.
- A folder's index page is `index.md`, `_index.md`, `README.md` or `readme.md`, in that order.
- A folder that the moves empty is removed, unless a page links to it. The preview lists those.
- Symbolic links aren't followed or changed. A move is refused if one leads to the file, or to a
  folder above it.
- A redirect that leads to no page, loops or contradicts another is refused, for the writer to
  correct. One from an address that has a page is dropped.
- An outline may name a page by an old address, so applying it twice does nothing more. The
  exception is one that gives a page another's address: a second run is refused, or if the pages
  just trade places, trades them back.
- After an interruption, `--apply` either finishes that move and stops, or undoes it and starts
  again. A preview is refused until then.

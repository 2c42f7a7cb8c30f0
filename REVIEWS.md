# Reviews

## 2027-01-07, at 2cdf38f
Tried on the built program: redirects to headings through chains, repeated moves and folded pages;
text that resembles links, front matter or code; odd file names; one project inside another;
symbolic links, hard links, a pipe and permissions; 80 moves killed at random, half of them with two
runs at once; 12,000 random small trees; 40,000 files, pages of 100,000 links and a 100 MB JSON
file. No file was lost, nothing panicked, and each of the ticket's rules that I tried held.

### Bugs
All four exit with 0. Each input was run with `--apply`.

**1. A link written `.` or `..` is sent to a page that it never reached.**
- Input: `examples.md`, `examples/a.md` with `[all the samples](.)`, and `examples/sub/b.md` with
  `[up](..) [up](../)`. The folder has no index page. The outline is `examples.md -> overview.md`.
- Right: none of the links changes (rule 1). To a browser and on a disk, `.` is the same as `./` and
  `..` as `../`. All three reach the folder `examples/`, which README.md says that `../` means.
- Seen: `../` is kept, but `.` becomes `../overview` and `..` becomes `../../overview`. Neither gets
  a note. The same mistake shows if the folder is carried instead, by `examples/*` under `k/`: `.`
  becomes `../examples`, and doesn't follow the folder.

**2. Front matter whose first line is blank is read as Markdown.**
- Input: `b.md`, an outline that puts it under `g/`, and this `a.md`:

      ---

      summary: "see [b](b.md)"
      ---

- Right: `a.md` is unchanged, with a note on the stale path, as it is without the blank line. That
  line is valid YAML, and README.md says that front matter is never edited. Neither it nor NOTES.md
  has this exception.
- Seen: the summary is rewritten to `g/b.md`. So is TOML between `+++` lines, which can't be a rule
  in Markdown. Such front matter can also hide the page's own links: if a YAML value in it has a
  line that opens a code fence, `[b](b)` in the body is left broken, with no note.

**3. A symbolic link is left dangling when a folder that it passes through is removed.**
- Input: `old/a.md`, `keep.txt`, and a symbolic link `l.txt` to `old/../keep.txt`. The outline puts
  `old/a.md` under `g/`.
- Right: `l.txt` still opens, or the move is refused. "No symbolic link breaks" is among
  README.md's tested rules.
- Seen: `old/` is removed, and `l.txt` leads nowhere. It only gets the note that every symbolic link
  gets.

**4. Applying changes lines of `redirects.txt` that the preview doesn't show.** This one is slight.
- Input: `b.md`, `h.md`, an outline that puts `b.md` under `g/`, and a list with a byte-order mark
  and then `# old\n/x.md /h.md\n/faq.md /h.md#q\r\n`.
- Right: one line is added, and the rest stay as they are. The ticket says that applying writes just
  the lines that are shown, and so does rule 6.
- Seen: the preview shows the one new line, but the first two lines also get CR LF, and the mark is
  dropped.

### For the owner to decide
I saw each of these. They follow README.md or NOTES.md, or neither rules them out, but they could
hurt. The first is the one that folding pages is likeliest to meet.

- **A folded page that's still in the outline takes the page that it was folded into.** Apply an
  outline with `misc/faq.md` under `support/`. Fold that page into `help.md`, add
  `/support/faq.md /help.md#q`, and run the same outline. All of `help.md` moves to
  `support/faq.md`, and the new redirect is dropped. The preview shows that, with no note. Should it
  be refused?
- **A link loses its own heading to a redirect's.** With `/faq.md /help.md#q`, `faq.md#fees` becomes
  `help.md#q`. A browser would do the same, but the page then no longer says which section was
  meant. Should it get a note?
- **A redirect that's added before the folded page is deleted is dropped,** as the ticket says, with
  no note on why. Delete the page afterward, and its address leads nowhere.
- **A link through a redirect may change its style.** With `/faq.html /help.md#q`, `faq.html`
  becomes `help.md#q`, and not `help.html#q`. A heading `#tab=linux` is written `#tab%3Dlinux`,
  which a page's script may not recognize.
- **Giving a whole repository as DOCS, as README.md suggests, misreads a site inside it.** On
  `site/i.md`, `/img/a.png` is called already broken, though `site/img/a.png` is there. If the top
  README uses that picture too, it's moved out of the site. Pages and pictures in a git submodule
  are edited and moved like any others.
- **These go out of date with no note:**
  - `../b/` on `s/a.md`, meant for the published `s/b.md`, if there's also a `b.md` at the top.
  - A moved picture's path that has a space and is in front matter, or any that's in a notebook.
  - `{% include_relative part.md %}`, or `image: ../static/x.png` outside DOCS, on a page that moves.
  - A link with no extension in text that's skipped, such as just below `<div markdown>`, or
    between a `---` on a page's first line and the next rule.
  - A symbolic link outside DOCS that leads to a page.
- **An inner list can be stranded or hide a page, with no note.** Its line `/old.md /new.md 301` is
  ignored, so `new.md` moves away. And a page may move to an address that the list redirects from.
- **Code between `{% highlight %}` tags, and `$$ f[x](b) $$`, are edited** if they read as links to
  a page that moves, since CommonMark takes them for links.
- **Three pages that take each other's addresses in a ring move on again at every run.**
- **A loop is slow to refuse if many redirects lead into it.** With 20,000 of them it took 30 s.

## 2027-01-07, second review, at e444098
The code is the same as above, so those four bugs still stand. Tried on the built program:
- DOCS under different names, templates in links, other encodings and kinds of front matter, and
  folded index pages.
- 6,000 random trees, each given three outlines in turn, against a model of my own for links,
  pictures, redirects and second runs. They all agreed.
- 12,000 jumbled pages with tables, tabs and CR LF, against rustdoc. The 45 that differed had
  malformed markup, nearly all of it tables, and I count none as a bug.
- 30 moves stopped by SIGINT, SIGTERM or SIGHUP, limits on file size and open files, and eight ways
  of changing DOCS between reading and applying. No file was lost.
- 10,000 pictures with one name, 10,000 symbolic links, a chain of 3,000 redirects and pictures
  written as `data:`. Each took 4 s or less.

### Bugs
All three exit with 0. Each input was run with `--apply`.

**1. Links aren't repaired when a folder inside DOCS has the same name as DOCS.** A repository
called `docs` that has a `docs/` folder meets this. So does an outline that begins with `docs/`.
- Input: DOCS is called `docs`. It holds `docs/p.png`, and `index.md` with `![p](/docs/p.png)`. The
  outline is `index.md`.
- Right: the picture moves to the top, and the link becomes `/p.png` (rule 1). That link started at
  DOCS, and it's repaired so if DOCS is called `site`.
- Seen: the picture moves and `docs/` is removed, but the link stays `/docs/p.png`, with no note.
  A picture has no redirect, so it's broken on the site. Links to pages and PDFs that `docs/*`
  carries to the top are left the same way.
- The reverse fails too. DOCS is called `docs`, and holds `a.md`, `b.md`, and `index.md` with
  `[a](/docs/a.md) [b](/docs/b.md)`. The outline puts `a.md` under `docs/` and `b.md` under `g/`.
  NOTES.md says that the first link becomes relative. The second becomes `/docs/g/b.md`, but the
  first is unchanged, though its page is now served at `/docs/docs/a.md`.
- So does a relative link. Take `x/i.md` with `[a](../docs/a.md)`, and an outline that puts it and
  `docs/a.md` at the top. The link should become `a.md`. It's unchanged, so it now leaves DOCS, and
  only comes back in a checkout that's called `docs`.

**2. A template in a link that leaves DOCS is ruined, unless it's written with `{{` or `{%`.**
- Input: `a.md` with `[api](../apidocs/${project.version}/index.html)`, as on a Maven site. The
  outline puts it under `g/`.
- Right: `${project.version}` stays as it's written, whether or not the link gains a `../`.
  README.md says that templates are never edited, and the link worked once it was filled in.
- Seen: it becomes `../../apidocs/%24%7Bproject.version%7D/index.html`, which nothing will fill in.
  The preview shows the line, with no note. `%VERSION%` becomes `%25VERSION%25`, and `{version}`
  and `<%= v %>` are escaped too.

**3. A page in UTF-16 with no byte-order mark isn't refused, and its links break.** This one is
slight, since few editors save that.
- Input: `b.md`, an outline that puts it under `g/`, and an `a.md` that holds `[b](b.md)` in
  UTF-16LE or UTF-16BE, with no mark.
- Right: the move is refused. NOTES.md says that a page in UTF-16 is.
- Seen: `b.md` moves and the link is left broken. There's no note on it, not even the one for a page
  that isn't UTF-8.

### For the owner to decide
I saw each of these. They follow README.md or NOTES.md, or neither rules them out, but they could
hurt.

- **Links to a folded index page miss its redirect while its folder is still there.** Fold
  `guide/index.md` into `help.md`, add `/guide/index.md /help.md#q`, and keep `guide/setup.md`.
  `[g](guide/)` is now taken for the bare folder, and `guide/*` under `k/` turns it into `k/`, with
  no note. Had the folder been gone, it would have become `help.md#q`. Adding `/guide/ /help.md#q`
  doesn't get it repaired either. Should the redirect win, or the link get a note?
- **A private folder is opened up when it's carried.** `s/priv/` with mode 700 arrives as 755, so
  anyone on the machine can read its files. NOTES.md says so, but the preview doesn't. A page that
  moves away from the `.gitignore` that hid it gets no note either.
- **A link to a folder stays `guide/` after `guide/README.md -> guide.md`.** The folder is removed,
  so the link only works on a site that serves `guide.md` as `guide/`, and no longer on a disk or in
  a repository's own viewer. It gets no note.
- **Front matter in JSON is edited,** both between braces, as in Hugo, and after `---json`. Only
  `---` and `+++` are known, which README.md doesn't say.
- **`old/ -> new/` in the outline doesn't rename a folder, and isn't refused.** A page below it
  moves to `old/ -> new/a.md`, in a folder called ` -> new`.
- **These go out of date with no note:**
  - A path that leaves DOCS, in an SVG that's placed or an HTML file that's carried.
  - A moved picture's full web address on another page, since pictures get no redirects.
  - An inner list's redirect to a used picture that moves.
  - An inner list's redirect to `/g/`, meant for `g/README.md`, once a page moves to `g/index.md`.
    It then leads to that other page.

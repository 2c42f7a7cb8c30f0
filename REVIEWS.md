# Reviews

## 2027-01-07, at 2cdf38f
Tried on the built program: redirects to headings through chains, repeated moves and folded pages;
text that resembles links, front matter or code; odd file names; one project inside another;
symbolic links, hard links, a pipe and permissions; 80 moves killed at random, half of them with two
runs at once; 12,000 random small trees; 40,000 files, pages of 100,000 links and a 100 MB JSON
file. No file was lost, nothing panicked, and each of the ticket's rules that I tried held.

### Bugs
All four exit with 0. Each input was run with `--apply`.

**1. A link written `.` or `..` is sent to a page that it never reached.**
- Input: `examples.md`, `examples/a.md` with `[all the samples](.)`, and `examples/sub/b.md` with
  `[up](..) [up](../)`. The folder has no index page. The outline is `examples.md -> overview.md`.
- Right: none of the links changes (rule 1). To a browser and on a disk, `.` is the same as `./` and
  `..` as `../`. All three reach the folder `examples/`, which README.md says that `../` means.
- Seen: `../` is kept, but `.` becomes `../overview` and `..` becomes `../../overview`. Neither gets
  a note. The same mistake shows if the folder is carried instead, by `examples/*` under `k/`: `.`
  becomes `../examples`, and doesn't follow the folder.

**2. Front matter whose first line is blank is read as Markdown.**
- Input: `b.md`, an outline that puts it under `g/`, and this `a.md`:

      ---

      summary: "see [b](b.md)"
      ---

- Right: `a.md` is unchanged, with a note on the stale path, as it is without the blank line. That
  line is valid YAML, and README.md says that front matter is never edited. Neither it nor NOTES.md
  has this exception.
- Seen: the summary is rewritten to `g/b.md`. So is TOML between `+++` lines, which can't be a rule
  in Markdown. Such front matter can also hide the page's own links: if a YAML value in it has a
  line that opens a code fence, `[b](b)` in the body is left broken, with no note.

**3. A symbolic link is left dangling when a folder that it passes through is removed.**
- Input: `old/a.md`, `keep.txt`, and a symbolic link `l.txt` to `old/../keep.txt`. The outline puts
  `old/a.md` under `g/`.
- Right: `l.txt` still opens, or the move is refused. "No symbolic link breaks" is among
  README.md's tested rules.
- Seen: `old/` is removed, and `l.txt` leads nowhere. It only gets the note that every symbolic link
  gets.

**4. Applying changes lines of `redirects.txt` that the preview doesn't show.** This one is slight.
- Input: `b.md`, `h.md`, an outline that puts `b.md` under `g/`, and a list with a byte-order mark
  and then `# old\n/x.md /h.md\n/faq.md /h.md#q\r\n`.
- Right: one line is added, and the rest stay as they are. The ticket says that applying writes just
  the lines that are shown, and so does rule 6.
- Seen: the preview shows the one new line, but the first two lines also get CR LF, and the mark is
  dropped.

### For the owner to decide
I saw each of these. They follow README.md or NOTES.md, or neither rules them out, but they could
hurt. The first is the one that folding pages is likeliest to meet.

- **A folded page that's still in the outline takes the page that it was folded into.** Apply an
  outline with `misc/faq.md` under `support/`. Fold that page into `help.md`, add
  `/support/faq.md /help.md#q`, and run the same outline. All of `help.md` moves to
  `support/faq.md`, and the new redirect is dropped. The preview shows that, with no note. Should it
  be refused?
- **A link loses its own heading to a redirect's.** With `/faq.md /help.md#q`, `faq.md#fees` becomes
  `help.md#q`. A browser would do the same, but the page then no longer says which section was
  meant. Should it get a note?
- **A redirect that's added before the folded page is deleted is dropped,** as the ticket says, with
  no note on why. Delete the page afterward, and its address leads nowhere.
- **A link through a redirect may change its style.** With `/faq.html /help.md#q`, `faq.html`
  becomes `help.md#q`, and not `help.html#q`. A heading `#tab=linux` is written `#tab%3Dlinux`,
  which a page's script may not recognize.
- **Giving a whole repository as DOCS, as README.md suggests, misreads a site inside it.** On
  `site/i.md`, `/img/a.png` is called already broken, though `site/img/a.png` is there. If the top
  README uses that picture too, it's moved out of the site. Pages and pictures in a git submodule
  are edited and moved like any others.
- **These go out of date with no note:**
  - `../b/` on `s/a.md`, meant for the published `s/b.md`, if there's also a `b.md` at the top.
  - A moved picture's path that has a space and is in front matter, or any that's in a notebook.
  - `{% include_relative part.md %}`, or `image: ../static/x.png` outside DOCS, on a page that moves.
  - A link with no extension in text that's skipped, such as just below `<div markdown>`, or
    between a `---` on a page's first line and the next rule.
  - A symbolic link outside DOCS that leads to a page.
- **An inner list can be stranded or hide a page, with no note.** Its line `/old.md /new.md 301` is
  ignored, so `new.md` moves away. And a page may move to an address that the list redirects from.
- **Code between `{% highlight %}` tags, and `$$ f[x](b) $$`, are edited** if they read as links to
  a page that moves, since CommonMark takes them for links.
- **Three pages that take each other's addresses in a ring move on again at every run.**
- **A loop is slow to refuse if many redirects lead into it.** With 20,000 of them it took 30 s.

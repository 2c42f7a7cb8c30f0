#!/usr/bin/env python3
"""Checks the repair against someone else's Markdown parser, the one in rustdoc.

Pages of jumbled markup move one folder down. Each has to render as it did before, but with one more
../ in each link. So this fails for a link that we miss, and for code that we take for a link.

An argument sets the number of pages. About 1 in 7,000 shows one of two quirks of rustdoc's: it
doesn't take a blank line of four spaces after a definition as blank, or a lazy `===` as a target.
"""
import os
import random
import shutil
import subprocess
import sys
from concurrent.futures import ThreadPoolExecutor
from html.parser import HTMLParser
from pathlib import Path

PAGES = int(sys.argv[1]) if len(sys.argv) > 1 else 300
TARGET = "../outside"  # It leads out of DOCS, so it's taken to work.
MARKERS = ["", "", "", "", " ", "  ", "   ", "    ", "> ", ">", "- ", "* ", "-   ", "1. ", "2) "]
WHOLE_LINES = [
    "", "", "", "", "```", "```md", "````", "~~~", "===", "---", "***", "# [a](@)", "[r]: @",
    "[r]:", "@", "[r]: <@> 'title'", "<div>", "</div>", '<img src="@">', "<!-- [a](@) -->",
    "<pre>[a](@)</pre>",
]
WORDS = [
    "a", "[a](@)", "[a](@)", "[a](<@#x>)", '[a](@ "[b](@)")', "![a](@)", "[![a](@)](@)", "[a", "b](@)",
    "[a](", "@)", "`", "`", "``", "\\`", "`[a](@)`", "\\[a](@)", "[a] (@)", "[a][r](@)", "[r]",
    '<a href="@">', "<b title='[a](@)'>", "<https://x.org/[a](@)>", "*",
]


def jumbled_page(rng):
    lines = []
    for _ in range(rng.randint(3, 14)):
        words = " ".join(rng.choices(WORDS, k=rng.randint(1, 4)))
        markers = "".join(rng.choices(MARKERS, k=rng.randint(0, 2)))
        lines.append(markers + rng.choice([words, rng.choice(WHOLE_LINES)]))
    return "% Title\n\n" + "\n".join(lines).replace("@", TARGET) + "\n"


class Rendering(HTMLParser):
    """What rustdoc makes of a page, with `prefix` put before each link."""

    def __init__(self, page, prefix):
        super().__init__()
        self.prefix, self.parts = prefix, []
        command = ["rustdoc", page, "--markdown-no-toc", "-o", Path("html", page.parent)]
        subprocess.run(command, check=True, capture_output=True)
        self.feed(Path("html", page).with_suffix(".html").read_text())

    def handle_starttag(self, tag, attributes):
        self.parts.append(tag)
        for name, value in attributes:
            is_link = name in ("href", "src") and value.startswith("../")
            self.parts.append((name, self.prefix + value if is_link else value))

    def handle_data(self, text):
        self.parts.append(text)

    handle_endtag = handle_comment = handle_data


def renders_the_same(name):
    before = Rendering(Path("before", name), "../")
    return before.parts == Rendering(Path("docs/down", name), "").parts


if not shutil.which("rustdoc"):
    Path(os.environ["SKIP_FILE"]).write_text("rustdoc isn't installed")
    sys.exit(0)

names = [f"{n}.md" for n in range(PAGES)]
Path("before").mkdir()
for n, name in enumerate(names):
    Path("before", name).write_text(jumbled_page(random.Random(n)))
shutil.copytree("before", "docs")
Path("outline").write_text("down/\n" + "".join(f"  {name}\n" for name in names))
command = [os.environ["PROGRAM"], "docs", "outline", "--apply"]
subprocess.run(command, check=True, stdout=subprocess.DEVNULL)

with ThreadPoolExecutor(4) as pool:
    wrong = [name for name, same in zip(names, pool.map(renders_the_same, names)) if not same]
for name in wrong:
    print(f"{name} renders differently. It's now:\n{Path('docs/down', name).read_text()}")
sys.exit(1 if wrong else 0)

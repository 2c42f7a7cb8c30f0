#!/usr/bin/env python3
"""Rearranges a large tree with the built program, page by page and then by folders, and follows
every link and redirect after each."""
import os
import posixpath
import random
import re
import subprocess
import sys
from pathlib import Path

PAGES = int(sys.argv[1]) if len(sys.argv) > 1 else 5000
LINK = re.compile(r"\]\(([^)#]+)(#\w+)?\)")
CODE = "\n```\n[sample](../old1/page1.md)\n```\n"
random.seed(1)


def write(path, text):
    file = Path("docs", path)
    file.parent.mkdir(parents=True, exist_ok=True)
    file.write_text(text)


def run(*arguments):
    subprocess.run([os.environ["PROGRAM"], *arguments], check=True, stdout=subprocess.DEVNULL)


old = [f"old{n % 70}/page{n}.md" for n in range(PAGES)]
new = [f"part{n % 7}/topic{n % 30}/page{n}.md" for n in range(PAGES)]
pictures = [f"images/{n}/screenshot.png" for n in range(PAGES // 2)]
files = old + pictures
links = [random.sample(range(PAGES), 20) + [random.randrange(PAGES, len(files))] for _ in old]


def body(n):
    lines = (f"Some words about it, and [a link](../{files[to]}#part{to}).\n" for to in links[n])
    return f"{n}\n" + "".join(lines)


def folded(places):
    return [(f"folded/{n}.md", f"{path}#part{n}") for n, path in enumerate(places)]


for n, path in enumerate(files):
    write(path, body(n) + CODE if n < PAGES else f"{n}\n")
Path("docs/redirects.txt").write_text("".join(f"/{a} /{b}\n" for a, b in folded(old)))
Path("outline").write_text("".join(f"{posixpath.dirname(b)}/\n  {a}\n" for a, b in zip(old, new)))
run("docs", "outline", "--apply")


def check(places, others, redirects):
    on_disk = Path("docs").rglob("*.*")
    texts = {str(file.relative_to("docs")): file.read_text() for file in on_disk}
    assert len(texts) == len(files) + len(others) + 1
    assert all(texts[path] == text for path, text in others.items())
    users = {}
    for n, path in enumerate(places):
        assert texts[path].endswith(CODE)
        text = texts[path].removesuffix(CODE)
        assert LINK.sub(r"\2", text) == LINK.sub(r"\2", body(n))
        for to, (target, _) in zip(links[n], LINK.findall(text), strict=True):
            reached = posixpath.normpath(posixpath.join(posixpath.dirname(path), target))
            assert texts[reached].startswith(f"{to}\n"), (path, target)
            if to >= PAGES:
                users.setdefault(reached, []).append(posixpath.dirname(path))
    for picture, folders in users.items():
        assert posixpath.dirname(picture) == posixpath.commonpath(folders)
    assert texts["redirects.txt"] == "".join(f"/{a} /{b}\n" for a, b in redirects)


check(new, {}, [*folded(new), *zip(old, new)])


def carried(path):
    return path.replace("part", "book/volume")


samples = {f"part{n % 7}/samples/{n % 100}/{n}.sh": f"echo {n}\n" for n in range(PAGES)}
for path, text in samples.items():
    write(path, text)
Path("outline").write_text("".join(f"book/volume{n}/\n  part{n}/*\n" for n in range(7)))
run("docs", "outline", "--apply")
last = [carried(path) for path in new]
redirects = [*zip(old, last), *sorted(zip(new, last), key=lambda move: move[0].split("/"))]
check(last, {carried(path): text for path, text in samples.items()}, folded(last) + redirects)

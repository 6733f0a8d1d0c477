#!/usr/bin/env python3
"""Asks someone else's Markdown parser, rustdoc's, whether $PROGRAM cuts a link, a table or code.

Run it in an empty folder. Its arguments are the count of articles and a seed. It's outside the
gate because it needs rustdoc.

Other seeds can show one known disagreement, in about one article of 60,000. To rustdoc, a table
with no outer pipes isn't one if it comes straight after a line of text, so a step straight after
that table isn't a step either, and the rest of the step is code.
"""
import concurrent.futures
import html.parser
import itertools
import os
import pathlib
import random
import re
import subprocess
import sys

COUNT = int(sys.argv[1]) if len(sys.argv) > 1 else 15000
rng = random.Random(int(sys.argv[2]) if len(sys.argv) > 2 else 1)

# Each W becomes a word that's used only once, so it can be found in the parser's output.
WORD = re.compile(r"q[a-j]{7}")
fresh = ("q" + "".join(letters) for letters in itertools.product("abcdefghij", repeat=7))

INLINE = [
    "W", "W W", "W W W", "**W**", "[W W](/W)", "![W W](W)", '[W](/W "W W")', "`W W`", "`` W ` W ``",
    "<a href='/W'>W W</a>", "<code>W W</code>", "<b>", "<br>", "www.W.com", "https://W.com/W",
    "W@W.com", "@", "[", "]", "(", ")", "<", ">", "`", "\\", "|", '"', "'", ",", "!",
]
BLOCKS = [
    "T", "T", "T", "T\nT", "## T", "T\n---", "```\nT\n\nT\n```", "~~~ text\nT\n\n- T\n~~~",
    "````\n```\n\nT\n```\n````", "    T\n\n    T", "| T | W |\n|-|-|\n| W | T |\nT",
    "W | W\n-|-\nW | W", "    - T\n    1. T", "<pre>\nW\n\nW\n</pre>",
    # To CommonMark, nothing is Markdown from the end of an HTML table to the next blank line.
    "<table>\n<tr><td>\n\nT\n\n</td></tr>\n</table>\n\nT",
]
CONTAINERS = [("1. ", "   "), ("1. ", "    "), ("12) ", "    "), ("- ", "  "), ("> ", "> ")]


def text(depth=0):
    def piece():
        if depth < 2 and rng.random() < 0.2:
            return rng.choice(["[W X W](/W)", "`W X W`", "[W](/W 'X')"]).replace("X", text(depth + 1))
        return rng.choice(INLINE)

    return "".join(piece() + rng.choice(["", " ", " "]) for _ in range(rng.randint(1, 4)))


def block(depth=0):
    if depth < 2 and rng.random() < 0.3:
        first, rest = rng.choice(CONTAINERS)
        return first + blocks(depth + 1).replace("\n", "\n" + rest)
    return re.sub("T", lambda _: f"W {text()} W", rng.choice(BLOCKS))


def blocks(depth=0):
    parts = [block(depth) + rng.choice(["\n", "\n\n", "\n\n"]) for _ in range(rng.randint(1, 3))]
    return "".join(parts).rstrip("\n")


class Elements(html.parser.HTMLParser):
    """Collects the words of each link, table and piece of code."""

    def __init__(self):
        super().__init__()
        self.open, self.closed = [], []

    def handle_starttag(self, tag, attributes):
        words = WORD.findall(" ".join(value or "" for _, value in attributes))
        if tag == "img":
            self.closed.append((tag, words))
        elif tag in ("a", "code", "pre", "table"):
            self.open.append((tag, [] if "doc-anchor" in str(attributes) else words))

    def handle_data(self, data):
        for _, words in self.open:
            words += WORD.findall(data)

    def handle_endtag(self, tag):
        if self.open and self.open[-1][0] == tag:
            self.closed.append(self.open.pop())


def protected(number, article):
    """Returns the range from the first word of each element to its last."""
    pathlib.Path(f"plain/{number}.md").write_text("% Title\n\n" + article)
    command = ["rustdoc", "--markdown-no-toc", "-o", "html", f"plain/{number}.md"]
    subprocess.run(command, check=True, capture_output=True)
    parser = Elements()
    parser.feed(pathlib.Path(f"html/{number}.html").read_text())
    offsets = {found[0]: found.span() for found in WORD.finditer(article)}
    spans = [sorted(offsets[word] for word in words) for _, words in parser.closed if words]
    return [(words[0][0], words[-1][1]) for words in spans]


def seams(path):
    """Returns the offsets at which a snippet or a value begins or ends."""
    found, size = [], 0
    tag = r'{{> ([\w-]+)((?: \w+="(?:\\.|[^"\\])*")*)}}'
    parts = re.split(tag, pathlib.Path("out/articles", path).read_text())
    for before, name, arguments in zip(parts[::3], parts[1::3], parts[2::3]):
        values = dict(re.findall(r'(\w+)="((?:\\.|[^"\\])*)"', arguments))
        size += len(before)
        found.append(size)
        body = pathlib.Path("out/snippets", name + ".md").read_text()[:-1]
        for at, piece in enumerate(re.split(r"{{(\w+)}}", body)):
            size += len(re.sub(r"\\(.)", r"\1", values[piece]) if at % 2 else piece)
            found.append(size)
    return found


for folder in ["plain", "help"]:
    os.mkdir(folder)
articles = [re.sub("W", lambda _: next(fresh), blocks() + "\n") for _ in range(COUNT)]
with concurrent.futures.ThreadPoolExecutor(4) as pool:
    ranges = list(pool.map(protected, range(COUNT), articles))

# Each copy has another word in something that mustn't be cut, which tempts the search to cut it.
for number, article in enumerate(articles):
    words = [word for start, end in ranges[number] for word in WORD.findall(article[start:end])]
    edited = article.replace(rng.choice(words), next(fresh)) if words else article
    pathlib.Path(f"help/{number}.md").write_text(article)
    pathlib.Path(f"help/{number}-copy.md").write_text(edited)

subprocess.run([os.environ["PROGRAM"], "extract", "help", "out", "--min-words", "0"], check=True)
cuts, seam_count = [], 0
for number, article in enumerate(articles):
    for seam in seams(f"{number}.md"):
        seam_count += 1
        if any(start < seam < end for start, end in ranges[number]):
            cuts.append(article[:seam] + "✂" + article[seam:])
            break

for cut in sorted(cuts, key=len)[:25]:
    print(repr(WORD.sub("w", cut)))
print(f"{len(cuts)} articles were cut, with {seam_count} seams in all")
assert not cuts and seam_count > COUNT

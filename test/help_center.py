#!/usr/bin/env python3
"""Runs $PROGRAM on a made-up help center, and checks the output with an expander of its own."""
import collections
import os
import pathlib
import random
import re
import subprocess
import sys

ARTICLES = int(sys.argv[1]) if len(sys.argv) > 1 else 1000
PRODUCTS = ["Acme", "Acme Pro", "Zen Mail", "Orbit", "Café Noir"]
LABELS = ["Settings", "Plans and billing", "Users & groups", "Privacy"]

rng = random.Random(1)
vocabulary = ["q" + "".join(rng.choices("abcdefghij", k=5)) for _ in range(3000)]
weights = [1 / (rank + 1) for rank in range(len(vocabulary))]


def sentence(length):
    return " ".join(rng.choices(vocabulary, weights, k=length)).capitalize() + "."


def passage():
    return (
        f"{sentence(20)} See [the PRODUCT guide](/help/{rng.choice(vocabulary)}).\n\n"
        f"1. Sign in to PRODUCT.\n2. Choose **LABEL**.\n3. {sentence(8)}\n\n"
        f"   ```\n   {sentence(4)}\n\n   {{{{ user }}}}\n   ```\n\n"
        f"| Plan | Notes |\n|---|---|\n| Team | {sentence(5)} |\n\n"
        f"{sentence(12)} You RULE."
    )


def write_articles():
    """Returns each article's text, and the places of the stale copies, by what's stale."""
    passages = [passage() for _ in range(40)]
    articles, stale = {}, {"number": set(), "negation": set(), "step": set()}
    for number in range(ARTICLES):
        name, product, text = f"{number}.md", rng.choice(PRODUCTS), f"# Article {number}\n\n"
        for copied in rng.sample(passages, 3):
            text += f"## {sentence(3)}\n\n{sentence(40)}\n\n{sentence(25)}\n\n"
            kind = rng.choices(["usual", "number", "negation", "step"], [94, 2, 2, 2])[0]
            if kind == "step":
                copied = re.sub(r"(\|.*\n)+\n", "", copied)  # It lacks the table.
            text += copied.replace("PRODUCT", product).replace("LABEL", rng.choice(LABELS))
            if kind != "usual":
                stale[kind].add(f"{name}:{len(text.splitlines())}")
            rule = {"number": "can wait 60", "negation": "can't wait 30"}.get(kind, "can wait 30")
            text = text.replace("RULE", rule + " days") + "\n\n"
        articles[name] = text

    os.mkdir("help")
    for name, text in articles.items():
        pathlib.Path("help", name).write_bytes(text.encode())
    return articles, stale


def read(*path):
    return pathlib.Path("out", *path).read_bytes().decode()


articles, stale = write_articles()
subprocess.run([os.environ["PROGRAM"], "extract", "help", "out"], check=True)
snippets = {name[:-3]: read("snippets", name)[:-1] for name in os.listdir("out/snippets")}
shortened = {name: read("articles", name) for name in articles}
uses = collections.Counter()


def expand(tag):
    uses[tag[1]] += 1
    values = dict(re.findall(r'(\w+)="([^"]*)"', tag[2]))
    assert len(values) <= 3, tag[0]
    assert not any(re.search(r"\d|n't", value) for value in values.values()), tag[0]
    return re.sub(r"{{(\w+)}}", lambda blank: values[blank[1]], snippets[tag[1]])


for name, text in shortened.items():
    full = re.sub(r"{{> ([\w-]+)(.*)}}", expand, text).replace('{{"{{"}}', "{{")
    assert full == articles[name], name

assert all(uses[name] >= 2 for name in snippets)
for text in [*snippets.values(), *shortened.values()]:
    assert text.count("```") % 2 == 0 and text.count("| Plan |") == text.count("| Team |"), text
    assert text.count("[") == len(re.findall(r"\[[^{]*?\]\([^{]*?\)", text)), text

# The copies make up about half of the text, and most of that should be gone.
assert sum(map(len, shortened.values())) < 0.7 * sum(map(len, articles.values()))

for kind, places in stale.items():
    heading = "a step added or missing" if kind == "step" else f"differ by a {kind}"
    section = read("report.md").split(f"{heading}\n")[1].split("\n## ")[0]
    flagged = set(re.findall(r"\d+\.md:\d+", re.sub(r"Compare .*", "", section)))
    assert places <= flagged, (kind, places - flagged)

# The same articles in two batches. In between, a writer renames the snippets and respaces the tags.
later = sorted(articles)[::10]
os.mkdir("later")
for name in later:
    os.rename(f"help/{name}", f"later/{name}")
subprocess.run([os.environ["PROGRAM"], "extract", "help", "first"], check=True)
for path in list(pathlib.Path("first/snippets").iterdir()):
    path.rename(path.with_name("Our-" + path.name))
for path in pathlib.Path("first/articles").iterdir():
    path.write_bytes(path.read_bytes().replace(b"{{> ", b"{{>  Our-"))

os.rename("out", "at-once")
subprocess.run([os.environ["PROGRAM"], "add", "first", "later", "out"], check=True)
for path in pathlib.Path("first/snippets").iterdir():
    assert path.read_bytes().decode() == read("snippets", path.name), path
for path in pathlib.Path("first/articles").iterdir():
    lines = iter(read("articles", path.name).splitlines())
    assert all(tag in lines for tag in re.findall(r"{{>.*", path.read_bytes().decode())), path

snippets = {name[:-3]: read("snippets", name)[:-1] for name in os.listdir("out/snippets")}
uses.clear()
assert sorted(os.listdir("out/articles")) == sorted(articles)
for name, text in articles.items():
    full = re.sub(r"{{> +([\w-]+)(.*)}}", expand, read("articles", name))
    assert full.replace('{{"{{"}}', "{{") == text, name

assert all(uses[name] >= 2 for name in snippets)
assert sum("{{> Our-" in read("articles", name) for name in later) > 0.9 * len(later)
for kind, places in stale.items():
    heading = "a step added or missing" if kind == "step" else f"differ by a {kind}"
    section = read("report.md").split(f"{heading}\n")[1].split("\n## ")[0]
    new_places = {place for place in places if place.split(":")[0] in later}
    assert new_places <= set(re.findall(r"\d+\.md:\d+", section)), kind

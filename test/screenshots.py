#!/usr/bin/env python3
"""Runs $PROGRAM on 3,000 unrelated articles with four screenshots each, which once took minutes."""
import os
import pathlib
import random
import subprocess

rng = random.Random(1)
vocabulary = ["q" + "".join(rng.choices("abcdefghij", k=6)) for _ in range(20000)]
FORMS = ["\n\n![](URL)", "\n\n   ![Screenshot](URL)", " ![](URL)", '\n\n<img src="URL" width="500">']

for number in range(3000):
    text = f"# Article {number}\n\n"
    for step, form in enumerate(FORMS, 1):
        url = f"https://help.example.com/hc/article_attachments/{rng.randrange(10**10)}/image.png"
        text += f"{step}. {' '.join(rng.choices(vocabulary, k=8))}.{form.replace('URL', url)}\n\n"
    folder = pathlib.Path("help" if number % 10 else "later")
    folder.mkdir(exist_ok=True)
    (folder / f"{number}.md").write_text(text)

for arguments in [["extract", "help", "first"], ["add", "first", "later", "out"]]:
    command = [os.environ["PROGRAM"], *arguments]
    summary = subprocess.run(command, check=True, capture_output=True, text=True, timeout=40).stdout
    assert "Found 0 near copies" in summary, summary

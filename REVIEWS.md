# Reviews

## 2027-01-09, of 462b28b

I ran the built program on:

- about 80 pairs that differ by a number, a negation or something like one, and on links and code in several dialects
- subheadings in 23 forms, and 82 real manuals, which expanded byte for byte
- 30,000 drawn sets of odd Markdown through `extract`, and through `add` if they had a snippet, which found only bug 3
- 8,000 drawn additions of look-alike sentences, and 12,000 new copies of an old snippet with one fact changed. Each of those copies was reported if it would otherwise have had the tag.
- linked folders, odd file names, a library inside the new articles, a file cut short, long lists and tables, and embedded pictures

No run lost or changed any text. I didn't try a kill, or two runs at once.

### Bugs, worst first

**1. A changed currency or comparison mark isn't reported, unless it's written plainly against its figure.**
Run `extract` on two articles of one line each:

| a.md | b.md |
|-|-|
| `The Pro plan costs 5 € per user.` | `The Pro plan costs 5 £ per user.` |
| `The Pro plan costs € 5 per user.` | `The Pro plan costs £ 5 per user.` |
| `The Pro plan costs &euro;5 per user.` | `The Pro plan costs &pound;5 per user.` |
| ``Attachments have to be `<5` MB in size.`` | ``Attachments have to be `>5` MB in size.`` |

Each pair should be listed as differing by a number, as `5€` and `5£`, or a bare `<5` and `>5`, are.
Rule 4 says that I'm told, and NOTES.md says that a number has changed if its sign or a mark that
compares it has. Each run prints "Found 0 near copies".

- It breaks rule 13 too. Give `add` a library that uses the snippet `The {{p}} plan costs 5 € per user.`
  twice, and the new article `The Kit plan costs 5 £ per user.` It finds 0 near copies.
- With ten words or more, the pair is listed as "worded differently", and the summary says "0 with a
  different number or negation". So is `` `python>=3.8` `` against `` `python<=3.8` ``.
- In a subheading it's then left out. `## Plans from 5 € a month` and `## Plans from 5 £ a month`,
  above the same paragraph of 13 words, give 0 near copies. README.md says that they're still listed.

**2. One embedded picture takes minutes.** The only article is a title and
`![Screenshot](data:image/png;base64,…)`, with random bytes for the picture. `extract` takes 7 s for a
picture of 1 MB, 34 s for 2 MB and 137 s for 4 MB. Ten articles with 1 MB each took 76 s, on a busy
machine. It should take a second or so, as there's nothing to compare: the same 4 MB in a link
definition takes 0.1 s. Editors and converters embed screenshots in this way, and README.md warns only
of many blocks that look alike.

**3. A shared code sample that's never closed stops the run, if its lines end with CR and the last is blank.**
This will be rare. Two articles each hold

    "```\rTo export your data, you need to be an owner of the workspace.\r\r"

They should be migrated, as they are with `\n` for `\r`. `extract` exits with 1, names no file, and says
"nothing was written, as a bug in this program broke a rule: expanding the snippets must reproduce
every article". `add` fails in the same way.

### For the owner to decide

These follow from limits or choices in README.md and NOTES.md, but could hurt a writer.

- **Some changed facts become a blank, and aren't flagged.** Each of these pairs shared a snippet, with
  0 near copies: "at least 12" and "at most 12", "USD 10" and "EUR 10", `**10** dollars` and
  `**10** euros`, "the 5th of March" and "the 5th of April", `enableSync` and `disableSync`, and
  "Online" and "Offline". So did a ticked and an empty box, `- [x] Allow guests` and
  `- [ ] Allow guests`, in a blank named `link`.
- **Unrelated subheadings are still listed if one has a negation or a number word.** This bears on the
  open question in NOTES.md. `## Writing a rule` is listed against `## If a rule isn't proved`, with
  nothing else in common, and "to a file" against "to a single file". In the 82 manuals, 9 of the 20
  entries compared two subheadings, and none of those was out of date.
- **In `add`, a file's name can decide whether a changed fact is told.** Old a.md and e.md say
  `- Pay Zen Notes by March 9.`, and old c.md says `- Pay Acme by March 6.` A new d.md with
  `- Pay Acme by March 9.` is listed against c.md. Named b.md, it gives 0 near copies.
- **A changed number in an old snippet's title isn't told,** though rule 13 makes no exception. The
  snippet began `# Keep for 30 days`, and its new copy `# Keep for 60 days`.
- **An article that begins with a `---` rule isn't compared down to the next one,** since that's taken
  for front matter. "30 days" against "60 days" there gives 0 near copies.
- **Hugo's code samples are cut.** A blank fell between `{{< highlight go >}}` and `{{< /highlight >}}`.
- **A library inside the folder of new articles is added to itself, with no warning.** After
  `add help/lib help out`, its snippets, its report and its shortened articles are all new articles.
- **Look-alike subheadings are still listed** if they're written with `<h2>`, or underlined with one dash.

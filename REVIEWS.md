# Reviews

Each review describes the commit that it names. Since then, bugs 1 and 3 of the newer one have been mended,
with the screenshots of its bug 2 and its first two gaps, and so has bug 1 of the older one.

## 2027-01-09, of 384969d

The code is the same as in the review below, so its bugs and gaps still stand. I looked elsewhere, and ran
the built program on:

- 120 runs that were stopped by a signal, and 45 races of three runs for one folder, over all three
  commands. The output was always whole or absent, and the next run worked.
- 20,000 drawn libraries with odd white space through `add` twice, most after a careless edit. None
  crashed or failed the audit.
- 5,000 sections of real manuals with one number, negation or list item changed. Each was reported.
- 4,000 drawn procedures with a step missing, and steps that are aligned, wrapped or have pictures
- front matter in several forms, and 8,000 drawn articles with careless lists, against a CommonMark parser
- versioned manuals, and help centers with screenshots, footers and lists of links, for their times

No run lost or changed any text. I didn't try a power cut or a full disk.

### Bugs, worst first

**1. After a step whose fence isn't closed, code is cut and changed facts are missed.** a.md is this, and
b.md has `Zen` for `Acme` and `pull` for `sync`:

    1. Install it:
       ```
       npm install acme```
    2. Run this:

    ```
    echo Signing in to Acme with your work account and your password

    sync
    ```

CommonMark ends the first sample with its step, so a reader sees two steps and two samples. By rule 3,
the second sample has to stay whole. `extract` exits with 0, and makes a snippet that ends in the middle
of it, with a blank in the code: `echo Signing in to {{product}} with …`. `add` puts a tag inside it too.
`extract` also cuts it if the first sample has no closing backticks at all, when the page looks flawless.

- It breaks rule 4 too. Let a.md have the same step 1, then `2. Restart your computer, and open the app
  from the dock.`, and then the paragraph `Items stay in the trash for 30 days, and are then removed for
  good.` Let b.md be only that paragraph, with 60. `extract` finds 0 near copies. With the closing
  backticks on a line of their own, it lists the number.
- More rarely, indented code straight below a bare step number is cut. Two articles with
  `"1.\n       echo Signing in to Acme with your work account and your password\n"`, one with `Zen`,
  get a blank in the code. Of the 8,000 careless articles, 102 were cut. The 25 that I read had that, or
  a step's lines indented too little, or HTML with no blank line below it.

**2. Screenshots with an id in their address take minutes.** Each article has four steps of unrelated
words, and below each step a paragraph such as
`![](https://help.example.com/hc/article_attachments/8576354958/image.png)`, with an id of its own. Hosted
help centers export pictures in this way. `extract` takes 21 s for 1,000 articles and 204 s for 3,000,
and finds no snippet. It should take seconds, as the 3,000 take 1 s without the pictures. README.md warns
of blocks that look alike, but gives that time for 60,000 of them, and these are 12,000 in ordinary
articles. Two lesser cases:

- 3,000 unrelated articles that each end with three links, as `- [Some title](/help/slug)`, take 39 s.
- `add` takes 42 s for one new copy of a shared table of 6,000 rows (470 KB), and 7 s for 2,000 rows.
  README.md says that it takes about as long as `extract` on all the articles, which is 0.1 s.

**3. Front matter is moved into a snippet if its first line ends with a space, or its last is `...`.**
Jekyll reads both forms. a.md is this, and b.md has `Zen` for `Acme`:

    "--- \ntitle: Export from Acme\n---\n\nTo export your data, you need to be an owner of the workspace.\n"

NOTES.md says that front matter stays in its article, as it does without the space. Each shortened article
is just `{{> title-export-export product="…"}}`, and the snippet has `title: Export from {{product}}`.
With `...`, a later `---` rule hides all the text above it: "30 days" against "60 days" there gives 0 near
copies, against rule 4.

**4. A missing ninth step isn't reported if the steps' text is aligned,** as Pandoc writes it.

| a.md | b.md |
|-|-|
| `8.  Sign in to Acme with your work account.` | `8.  Sign in to Acme with your work account.` |
| `9.  Back up your data.` | `9.  Choose a format for the file.` |
| `10. Choose a format for the file.` | |

Here "8." and "9." have two spaces after them. Rule 10 says that I'm told, and NOTES.md lets steps be
renumbered. `extract` and `add` find 0 near copies, though with one space `extract` lists the step. The
step is also missed if the tenth wraps onto a line that's indented to its text. README.md excuses copies
that differ only in white space, but here the space changed only because the number did.

### For the owner to decide

These follow from limits or choices in README.md and NOTES.md, but could hurt a writer.

- **Every screenshot with an id is listed as a changed number.** On 300 of bug 2's articles, the report had
  1,199 entries under "differ by a number", each comparing two unrelated pictures. A real changed fact
  would be lost among them.
- **A missing step isn't listed if it has a picture or a sub-point below it,** since that makes two blocks.
  To a writer it's one step, as in rule 10. In a list numbered all "1.", a copy that lacks
  `1. Back up your data.` is listed. If `- This can take a while.` is indented below it, there are 0 near copies.
- **A tick that became a cross isn't a negation.** `- ✅ Guests can export their data` against the same with
  ❌ gives 0 near copies, and so does a small table of features. After a shared paragraph, such a table is
  listed as worded differently.
- **More opposites share a blank, and aren't flagged:** **Reactivate** and **Deactivate**, **Reinstall** and
  **Uninstall**, **Resubscribe** and **Unsubscribe**, and **Login** and **Logout**. So do "$5 per user" and
  "$5 per team".
- **A title that's written with `<h1>` goes into a snippet,** with its text in a blank.
- **A library with no snippets can't be read once its empty snippets/ is gone,** as it would be after a
  trip through Git. `expand` stops with "no such file or folder".

## 2027-01-09, of 462b28b

I ran the built program on:

- about 80 pairs that differ by a number, a negation or something like one, and on links and code in several dialects
- subheadings in 23 forms, and 82 real manuals, which expanded byte for byte
- 30,000 drawn sets of odd Markdown through `extract`, and through `add` if they had a snippet, which found only bug 3
- 8,000 drawn additions of look-alike sentences, and 12,000 new copies of an old snippet with one fact changed. Each of those copies was reported if it would otherwise have had the tag.
- linked folders, odd file names, a library inside the new articles, a file cut short, long lists and tables, and embedded pictures

No run lost or changed any text. I didn't try a kill, or two runs at once.

### Bugs, worst first

**1. A changed currency or comparison mark isn't reported, unless it's written plainly against its figure.**
Run `extract` on two articles of one line each:

| a.md | b.md |
|-|-|
| `The Pro plan costs 5 € per user.` | `The Pro plan costs 5 £ per user.` |
| `The Pro plan costs € 5 per user.` | `The Pro plan costs £ 5 per user.` |
| `The Pro plan costs &euro;5 per user.` | `The Pro plan costs &pound;5 per user.` |
| ``Attachments have to be `<5` MB in size.`` | ``Attachments have to be `>5` MB in size.`` |

Each pair should be listed as differing by a number, as `5€` and `5£`, or a bare `<5` and `>5`, are.
Rule 4 says that I'm told, and NOTES.md says that a number has changed if its sign or a mark that
compares it has. Each run prints "Found 0 near copies".

- It breaks rule 13 too. Give `add` a library that uses the snippet `The {{p}} plan costs 5 € per user.`
  twice, and the new article `The Kit plan costs 5 £ per user.` It finds 0 near copies.
- With ten words or more, the pair is listed as "worded differently", and the summary says "0 with a
  different number or negation". So is `` `python>=3.8` `` against `` `python<=3.8` ``.
- In a subheading it's then left out. `## Plans from 5 € a month` and `## Plans from 5 £ a month`,
  above the same paragraph of 13 words, give 0 near copies. README.md says that they're still listed.

**2. One embedded picture takes minutes.** The only article is a title and
`![Screenshot](data:image/png;base64,…)`, with random bytes for the picture. `extract` takes 7 s for a
picture of 1 MB, 34 s for 2 MB and 137 s for 4 MB. Ten articles with 1 MB each took 76 s, on a busy
machine. It should take a second or so, as there's nothing to compare: the same 4 MB in a link
definition takes 0.1 s. Editors and converters embed screenshots in this way, and README.md warns only
of many blocks that look alike.

**3. A shared code sample that's never closed stops the run, if its lines end with CR and the last is blank.**
This will be rare. Two articles each hold

    "```\rTo export your data, you need to be an owner of the workspace.\r\r"

They should be migrated, as they are with `\n` for `\r`. `extract` exits with 1, names no file, and says
"nothing was written, as a bug in this program broke a rule: expanding the snippets must reproduce
every article". `add` fails in the same way.

### For the owner to decide

These follow from limits or choices in README.md and NOTES.md, but could hurt a writer.

- **Some changed facts become a blank, and aren't flagged.** Each of these pairs shared a snippet, with
  0 near copies: "at least 12" and "at most 12", "USD 10" and "EUR 10", `**10** dollars` and
  `**10** euros`, "the 5th of March" and "the 5th of April", `enableSync` and `disableSync`, and
  "Online" and "Offline". So did a ticked and an empty box, `- [x] Allow guests` and
  `- [ ] Allow guests`, in a blank named `link`.
- **Unrelated subheadings are still listed if one has a negation or a number word.** This bears on the
  open question in NOTES.md. `## Writing a rule` is listed against `## If a rule isn't proved`, with
  nothing else in common, and "to a file" against "to a single file". In the 82 manuals, 9 of the 20
  entries compared two subheadings, and none of those was out of date.
- **In `add`, a file's name can decide whether a changed fact is told.** Old a.md and e.md say
  `- Pay Zen Notes by March 9.`, and old c.md says `- Pay Acme by March 6.` A new d.md with
  `- Pay Acme by March 9.` is listed against c.md. Named b.md, it gives 0 near copies.
- **A changed number in an old snippet's title isn't told,** though rule 13 makes no exception. The
  snippet began `# Keep for 30 days`, and its new copy `# Keep for 60 days`.
- **An article that begins with a `---` rule isn't compared down to the next one,** since that's taken
  for front matter. "30 days" against "60 days" there gives 0 near copies.
- **Hugo's code samples are cut.** A blank fell between `{{< highlight go >}}` and `{{< /highlight >}}`.
- **A library inside the folder of new articles is added to itself, with no warning.** After
  `add help/lib help out`, its snippets, its report and its shortened articles are all new articles.
- **Look-alike subheadings are still listed** if they're written with `<h2>`, or underlined with one dash.

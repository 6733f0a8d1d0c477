# Notes

## Rules that must always hold
1. Expanding the snippets gives me back every article, byte for byte. After I add articles, that's just what the old library gave, plus the new ones.
2. Every snippet is used at least twice.
3. No snippet or blank begins or ends inside a link, a table or a code sample, and no new one takes in front matter.
4. Passages that differ by a number or a negation never share a snippet, old or new. The report tells me where, and shows the changed fact beside its closest copy.
5. No blank holds any part of a number, or both a word and its opposite.
6. A snippet has only a few blanks, and no text belongs to two snippets.
7. If only one added or missing step parts two copies, the report tells me where.
8. Unrelated pictures aren't listed. A likeness of their addresses alone makes no copy, even under rule 4.
9. Adding articles never changes a snippet or a tag that I already have.
10. My files are never changed, and the output appears whole or not at all.

When articles are added, 4 and 7 tell me only of what involves a new article.

## Other rules

### Files
- Articles are in UTF-8, and may have HTML in them. One that isn't UTF-8 stops the run, and so does a folder with no articles.
- Other files, hidden files and symbolic links aren't copied, and the report names them. `expand` prints the names of those among its articles.
- The output folder can't be inside the input, and the folder that holds it has to exist.

### Reading Markdown
- Front matter, top-level headings and link definitions stay in their article. A definition is a label, an address and perhaps a title. Other text that begins with a label, such as a footnote, is compared, but has no blanks.
- Front matter opens with `---` on the first line, and ends at the next line that's `---` or `...`. It may also be between two `+++` lines. Any of these may have spaces or tabs after it, but a line that's indented further than the first ends nothing.
- Lines that are indented as code are a code sample, even if they begin like steps. Where Markdown could be read two ways, more is kept whole.
- A Jekyll sample includes the lines of its two tags. A tag that follows other text takes in that paragraph, unless it's never closed. A tag inside a fence or inline code opens nothing.
- A fence, `<pre>` or `{% highlight %}` that's left open runs to the end of its step, after which the text is read afresh. Outside a list, it runs to the article's end.
- A step's sample whose lines are indented too little is closed by the next fence of its kind. That fence opens another sample instead if it names a language or follows a step's number, or if two of these hold: a numbered step or one of the list's own bullets comes before it, or it's outside the step and below a blank line or a colon; code comes straight below it; the fences from there on pair up.

### Snippets and blanks
- A snippet is a run of whole blocks, and never ends with a heading.
- Copies must agree in punctuation, spacing and line endings. Their tables and code samples must be identical.
- The same steps under other numbers stay separate, since other text may say "repeat step 3". They're listed apart from changed facts.
- A blank replaces up to four words of the commonest wording with up to four others, or more where the changes of several copies overlap. A whole link, piece of inline code or short label counts as one word. A blank is never empty, and more than half of a snippet's words are fixed. A difference that repeats within a passage is one blank.
- Text saved is counted in words. Each value costs its own words and one more, and tags cost nothing.
- The report marks a blank's value if all the other uses, at least two, agree on a different one.

### Numbers and negations
- A number is anything with a digit in it (even "S3", or a link), a number word, or a unit of time or data. It has also changed if its symbol, its minus, its separator ("1:2" and "1/2") or the case of its unit has.
- A figure has no letters but an ordinal's, and may have a symbol: 9, 1.5, $5, 20%, 40° and 5th, but not "S3" or "2FA". The month before it may be shortened ("Sept. 5"), and any word may be joined to its currency, as "US" is. Only its symbol and white space may lie between it and its word ("40°C"), and the symbol has to touch one of them. White space includes a line break, and it or the symbol may be an HTML entity. So a step's own "3." has no unit, and nor has `5 **Acme**`.
- A number's signs are a currency on either side of its figure, and a comparing mark before it. White space, bold, italics, backticks or a plain HTML tag may lie between, and the sign may be an HTML entity or in code. So "5 €" and "5&euro;" are the same number. The `$` of "5 $HOME" isn't a sign, and a lone `=`, the arrow `->` and the `>` of a quotation or a tag compare nothing.
- A negation is a word such as "not" or "disable", or a pair of opposites in any of their forms ("shows" and "hidden"). A prefix other than "in" may have a hyphen ("un-check"). The apostrophe of "n't" may be left out, mistyped, escaped or an HTML entity. The lists are in src/meaning.stet.

### Near copies and changed facts
- Two blocks are near copies if they share two thirds of their distinct words, apart from numbers and negations. A word that is a unit only by its place, as in "5 files", counts as a word here. One is listed if, with the like blocks around it, it has `--min-words` words, or five where a fact differs. The rarer is listed against the commonest.
- Where blocks are word for word the same but for a fact, a negation that has only moved counts as changed. So does one that replaces a word such as "can", "always" or "on" (src/twins.stet has the list).
- Where a fact keeps a passage out of a snippet, the block is listed whatever its names and labels, but only at the places that are in such a passage. A word or two may change along with the fact ("supports" and "doesn't support", or "today" and "in 5 days"), and the steps may be renumbered. The two blocks may be alike only by way of blocks in other articles, as they may for sharing. If their facts are the same, as for two different links with "v2" in them, the block is listed as worded differently.
- A changed fact's closest copy has the fewest ordinary words of its own, so names, labels and the words that come with a fact don't count. A sentence's first word counts for less than any other, and for nothing if other prose shows that it's a name. A tie goes to the commonest. A block that has no fact, and only names in common ("Close Acme" and "Pay Acme by March 5"), is compared only if the fact has no better copy.
- If a block's closest copy is listed against it, its other copies are listed against it too. If one of those is commoner, the block is listed as well, so that the usual fact isn't hidden.

### Pictures
- A picture's address takes in all of an `<img>` but its `alt` and `title`, the HTML tags straight around the picture, and a link from it to itself. In a block that has a code sample, nothing is a picture.
- A changed address is listed where its block is a near copy, as a number if it has digits. If no other fact has changed, the five words have to be ones that both copies have.

### Missing steps
- An added or missing step needs copied blocks straight before and after it. Names may differ as in any snippet, and the steps on both sides may be renumbered, though only by a list's own numbers and not the 3 of "Step 3". Pictures' addresses count toward the passage, unless they're all the words that the copies have in common.
- What's indented below a step, by any amount, is part of it, except a step of the same list that's only a little out of line. A sub-point or a picture that's missing by itself is listed by itself.
- Among steps that can stand for each other, such as "Click **Save**" and "Click **Close**", the gap is where most words stay the same, and of those places the last. A step that replaces another isn't added or missing. Nor is a gap with indented blocks in it or beside it, if a step on either side has a better copy elsewhere in the other's list.
- The rarer form is listed against the commonest, once, with all of the step's text marked. The copy that lacks it is given by the line of the block after the gap. It counts as a near copy, but never as a changed fact, and it changes no snippet and no other entry.

### Subheadings
- An entry that's left out for its look-alike subheadings isn't counted, and no other takes its place. "Step 2" and "Step 3" differ by a fact, so they stay.
- A subheading has `##` or more, or an unbroken line of dashes below it. A heading that has a step's number or bullet before it is a step, and one in a quotation is a quotation. Text above `***`, or above dashes that are outside its list item, isn't a subheading, and nor is a footnote or an HTML element above dashes.

### Adding to a library
- A copy is a run of whole blocks outside any tag. It can't take in a block that has part of a tag, or cross the tag of an empty snippet.
- The rules for values hold across a blank's old and new uses. A value that the blank already has may be longer or have marks, but a new tag's value is never empty, or part of a number, a link or code. A new value may be part of a label, or stop at a hyphen ("{{app}}-wide"), but never between two letters.
- If values could be split in several ways, earlier blanks take the least. If any of those ways would put a word in the same blank as its opposite, the copy gets no tag.
- A tag saves its copy's words, less its values' cost, and must save something. An old snippet needn't be mostly fixed words, and may end with a heading.
- Among copies that overlap, or whose values are opposites, the one that saves most is taken, then the first by path and line, then the first snippet name.
- A new snippet never takes an old one's name, in any capitals.
- Near copies are found among all the articles in full. An entry involves a new article if that has one of its places, or one of the copies that it's compared with. Where old text is listed, the entry names those new copies.
- A new copy that would fit an old snippet but for its facts is always in an entry for a changed fact. A word may change along with each fact that comes or goes. If no other entry tells of it, it's listed against the snippet's closest use.
- The report marks the uses that the run added, and only those are counted.
- An edited library is refused only for a rule that must always hold, so an empty or a long value may stay. A snippet's file that no tag could name is refused as unused.
- A path can't be an article in one input and a folder in the other.
- The library has to have an article too. Whatever it holds besides its snippets, its articles and report.md is named as left out, and such names begin with their input's folder.

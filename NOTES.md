# Notes

## Open questions
- **What format are the articles in?** SPEC.md doesn't say. They're taken to be English Markdown in UTF-8, which may have HTML in it.
- **What does the new authoring system read?** SPEC.md doesn't name it. The tags look like Handlebars partials, and src/template.stet alone knows their spelling.
- **Is a step's own number "a number"?** It's taken to be one, since other text may say "repeat step 3". The same steps under other numbers stay separate, and are listed apart from changed facts.

## Rules that must always hold
1. Expanding the snippets gives me back every article, byte for byte.
2. Every snippet is used at least twice.
3. No snippet or blank begins or ends inside a link, a table or a code sample.
4. Passages that differ by a number or a negation never share a snippet, and I'm told about them.
5. A snippet has only a few blanks, and no text belongs to two snippets.
6. My files are never changed, and the output appears whole or not at all.

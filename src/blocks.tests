import ./helpers { pick }

fn outline(article: Str) -> List<Text> {
  split(article).map(block => "{block.kind.name}: {article[block.start..block.end]}")
}

test "each paragraph and step is a block" {
  expect outline(
    "\u{feff}---\na: b\n\n---\n# Title\nOne\r\n2024. two \r\n\r\n## Go\n1. A\nb\n2. C\n    - D"
  )
    == [
      "own: ---\na: b\n\n---",
      "own: # Title",
      "prose: One\r\n2024. two",
      "heading: ## Go",
      "prose: 1. A\nb",
      "prose: 2. C",
      "prose:     - D",
    ]
  expect outline("Title\n===\nGo\n---\n> A\n>\n> - B\n\n[a]: /b\n  \"c\"")
    == ["own: Title\n===", "heading: Go\n---", "prose: > A\n>\n> - B", "own: [a]: /b\n  \"c\""]
  expect outline("").is_empty() and outline(" \n\n").is_empty()
}

test "a link definition ends with its address or its title, and a footnote is kept whole" {
  expect outline("[a\\]]: /b (c)\n[d]:\n<e f>\n'g'\nText\n\n[^h]: Some text\n\n[i][j]: k l") == [
    "own: [a\\]]: /b (c)",
    "own: [d]:\n<e f>\n'g'",
    "prose: Text",
    "verbatim: [^h]: Some text",
    "prose: [i][j]: k l",
  ]
}

test "each kind of code sample and table is one block" {
  whole = each(
    "```sh\na\n\n1. b\n# c\n```",
    "````\n```\n\na\n```\n````",
    "~~~\n```\n\n    ~~~\n~~~ a\n~~~",
    "1. ```\n   a\n\n   b\n   ```",
    "    a\n\n\tb",
    "-     a\n\n      b",
    "> Run:\n> ```\n> a\n> ```",
    "> Run:\n>\n>     a",
    "> a | b\n> --|--",
    "| a | b |\n|---|---|\n| c | d |",
    "a | b\r- | -\r- | d",
    "<table>\n<tr><td>\n\n<table>\n\n</table>\n\n- a\n\n    </td></tr></table>",
    "<a href=\"b\">\n\nThe guide\n\n</a>",
    "<PRE>\n```\n\na</pre>",
    "<!-- a\n\nb -->",
    "\{% highlight md %}\n# a\n\n```\n\{% endhighlight %}",
    "Run \{% highlight sh %}a\{% endhighlight %} or \{% highlight sh %}\n\nb\{% endhighlight %}.",
  )

  expect outline("Before\n\n{whole}\n\nAfter\n")
    == ["prose: Before", "verbatim: {whole}", "prose: After"]
}

fn has_code(block: Str) -> Bool { split(block)[0].has_code }

test has_code {
  "```\na\n```"                                => true
  "    a"                                      => true
  "<pre>a</pre>"                               => true
  "Run \{% highlight c %}a\{% endhighlight %}" => true
  "> ```"                                      => true
  "> a\n    b"                                 => true
  "| a |\n|-|\n    b"                          => true
  "<table>\n\n    a\n\n</table>"               => true
  "| a |\n|-|"                                 => false
  "> | a |"                                    => false
  "Run `a`."                                   => false
}

test "indentation is counted from the step that holds it" {
  expect outline("1. Run:\n   ```\n\n   ```\n\n    More\n\n       a\n\n       b\n2. Stop") == [
    "prose: 1. Run:",
    "verbatim:    ```\n\n   ```",
    "prose:     More",
    "verbatim:        a\n\n       b",
    "prose: 2. Stop",
  ]
}

test "a code sample that's never closed runs to the end" {
  expect outline("A\n```\nb\n\nc\n") == ["prose: A", "verbatim: ```\nb\n\nc"]
  expect outline("A\n\{% highlight c %}\nb\n\nc\n")
    == ["prose: A", "verbatim: \{% highlight c %}\nb\n\nc"]
}

test "a step's sample ends with the step, unless a fence that's further down is its own" {
  (sample, after) = each(
    ("   ```\n   a", "\n\nB\n\n```\n\nc\n```"),
    ("   ```\n   a", "\n\nB\n\n~~~\n```\n\nc\n~~~"),
    ("   ```\n   a", "\n2. ```\n   b\n   ```"),
    ("   ```\n   a\n       ```", "\n2. B"),
    ("   - ```\n     a", "\n   - B\n\n     ```\n     c\n     ```"),
    ("   ```\n1. a\n\n2. b\n   ```", "\n2. C"),
    ("   ```\na\n\n   ```", "\n   B\n\n```\nc\n```"),
    ("   ````\n```\n\na\n   ````", "\nB"),
    ("   <!--\n2. B\n<!-- c -->", "\n\nD"),
  )

  expect outline("1. Run:\n{sample}{after}")[1] == "verbatim: {sample}"
}

// This came from comparing with a CommonMark parser.
test "a numbered step ends the sample that a bullet left open, though its own is open too" {
  expect outline("- ```\n  a\n\n1. B\n   ```\n   c")
    == ["verbatim: - ```\n  a", "prose: 1. B", "verbatim:    ```\n   c"]
}

test "indented code below a bare number is code, even after a blank line" {
  expect outline("1.\n       a\n\n       b\n2.\n    c\n3.\n\n    d")
    == ["verbatim: 1.\n       a\n\n       b", "prose: 2.\n    c", "prose: 3.", "verbatim:     d"]
}

test "text that only mentions Jekyll's tags opens no code sample" {
  (first, last) = each(
    ("Type `\{% highlight c %}` first.", "Type `\{% endhighlight %}` last."),
    ("~~~\n\{% highlight c %}\n~~~", "~~~\n\{% endhighlight %}\n~~~"),
    ("Use the \{% highlight %} tag.", "\{% highlight c %}\na\n\{% endhighlight %}"),
    ("\{% highlighted %}", "\{% endhighlight %}"),
  )

  expect outline("{first}\n\nBetween\n\n{last}")[1] == "prose: Between"
}

fn subheadings(article: Str) -> List<Text> {
  split(article)
    .filter(block => block.is_subheading)
    .map(block => "{article[block.start..block.end]}")
}

test "a subheading has two to six hashes, or dashes below it" {
  before = each("", "# Title\n", "Text\n\n", "1. A step\n\n")
  heading = each(
    "## Go",
    "###### Go ##",
    "   ### 1. Go",
    "Go\n--",
    "Go\r\n------",
    "**Go**\nhome\n  ---",
    "   Go\n   ---",
    "<kbd>Tab</kbd> key\n---",
  )

  expect subheadings("{before}{heading} \nAfter") == [heading]
}

test "nothing else is a subheading, even with a rule straight below it" {
  expect subheadings(
    each(
      "# Go",
      "Go\n===",
      "####### Go",
      "##Go",
      "**Go**",
      "---\ntitle: Go\n---",
      "```\n## Go\n```",
      "```\nGo\n---\n```",
      "    ## Go",
      "## Go \{% highlight c %}a\{% endhighlight %}",
      "<table>\n\n## Go\n\n</table>",
      "> ## Go",
      "> Go\n---",
      "1. ## Go",
      "Go\n\n---",
      "Go\n***",
      "Go\n___",
      "Go\n-- --",
      "1. Go\n---",
      "- Go\n  ---",
      "1. A step\n\n   Go\n---",
      "[^a]: Go home\n---",
      "<table>\n<tr><td>Go</td></tr>\n</table>\n---",
    )
  ).is_empty()
}

test "links and whole code samples can't be cut" {
  article = "A\n\nSee [b](c).\n\n    d e\n"
  expect uncuttable(article).map(span => article[span.start..span.end]) == ["[b](c)", "    d e"]
}

const marks: List<Text> = [
  "\n",
  "\n\n",
  "\r",
  "    ",
  "\t",
  "- ",
  "1. ",
  "> ",
  "## ",
  "```",
  "---",
  "|",
  "<pre>",
  "</pre>",
  "<table>",
  "</table>",
  "<a>",
  "</a>",
  "[a]:",
  "é",
  "\{% highlight %}",
  "\{% endhighlight %}",
]

test "blocks are in order, with only white space between them" (choices: List<u8>) {
  article = choices.map(choice => pick(marks, choice)).join("")
  var done = 0
  for block in split(article) {
    expect done <= block.start < block.end and article[done..block.start].is_blank()
    done = block.end
  }

  expect article[done..].is_blank()
}

// These came from comparing with a CommonMark parser, and each could be cut.
test "code or a table is whole, even straight after something else" {
  (before, whole) = each(
    ("| a |\n|-|\n", "<table>\n<tr><td>\n\nb\n\n</td></tr>\n</table>"),
    ("> ```\n> a\n> ```\n", "<table>\n\nb\n\n</table>"),
    ("", "<table>\n\n    <table>\n\na\n\n    </table>\n\nb\n\n</table>"),
    ("| a |\n|-|\n", "2. ```\n   b\n\n   c\n   ```"),
    ("| a |\n|-|\n", "-     b | c\n\n      d"),
    ("| a |\n|-|\n", "    b\n\n    c"),
    ("Set these:\n\n", "    - a\n    - b"),
    ("1. Set these:\n\n", "       1. a\n\n       2. b"),
    ("1. A\n---\n\n", "    b\n\n    c"),
    ("", "`a\n    ---\nb`"),
    ("> Type ` first.\n>\n> Run ", "`a b`"),
    ("| a |\n|-|\n", "> | b |\n> |-|\n> c"),
    ("| a |\n|-|\n1. ", ">     b | c\n   >     d"),
    ("> ## A\n", "    b\n\n    c"),
    ("1. | a |\n   |-|\nB\n\n", "    c\n\n    d"),
  )

  article = "{before}{whole}\n\nAfter"
  expect uncuttable(article).any(span => article[span.start..span.end].contains(whole))
  expect outline(article).last() == "prose: After"
}

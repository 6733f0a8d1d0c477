// The search and the audit find links, tables and code with the same code. These tests don't use
// it. They know where each one is because they put it there.
import ./audit { Violation }
import ./blocks
import ./corpus { Corpus }
import ./helpers { numbered, pick }
import ./library { Library }
import ./near_copies
import ./rewrite
import ./search { Limits }

// The copies differ at X, and each piece has a word of its own at ID.
const inline_pieces: List<Text> = [
  "[the X ID guide](/guide)",
  "[the ID guide](/a_(b) 'the X (page')",
  "[the X\nID guide][guide]",
  "[![the X logo](logo.png) for ID](/home)",
  "[ask ann@example.com about X ID](/ask)",
  "<a href='/a'>the X ID guide</a>",
  "https://example.com/ID?q=X&r=s",
  "<https://example.com/ID?q=X>",
  "`run X for ID now`",
  "``run ` X for ID``",
  "<code>run X for ID</code>",
]

const block_pieces: List<Text> = [
  "```sh\nrun X for ID\n\n1. and then this\n```",
  "~~~\n```\n\nrun X for ID\n~~~",
  "    run X for ID\n\n    and then this",
  "    - run X for ID\n    - and then this",
  "<pre>\nrun X for ID\n\nand then this\n</pre>",
  "| Plan | For ID |\n|-|-|\n| the X plan | a team |",
  "Plan | For ID\n- | -\nthe X plan | a team",
  "<table>\n<tr><td>\n\nthe X plan for ID\n\n</td></tr>\n</table>",
  "\{% highlight sh %}\nrun X for ID\n\n1. and then this\n\{% endhighlight %}",
]

// What may come straight before a link or code in a sentence.
const leads: List<Text> = [
  "See ",
  "See **",
  "See (",
  "See a ] or ",
  "If a <b, see ",
  "Mail ann@example.com,",
  "See \\[ ",
]

// The marks on the first line of a block, and on its others.
const containers: List<(Text, Text)> = [
  ("", ""),
  ("1. ", "   "),
  ("10) ", "    "),
  ("- ", "  "),
  ("> ", "> "),
  ("1. - ", "     "),
  ("- > ", "  > "),
]

data Planting { piece: u8, lead: u8, container: u8, differs: Bool }
type Plantings = List<Planting> where 1 <= it.size <= 4
data Planted { article: Text = "", pieces: List<Text> = [] }

fn planted(plantings: [Planting], product: Str, line_break: Str) -> Planted {
  var made = Planted {}
  for at, planting in plantings {
    (first, rest) = pick(containers, planting.container)
    shape = pick(inline_pieces + block_pieces, planting.piece)
    piece = shape
      .replace("X", if planting.differs { product } else { "Orbit" })
      .replace("ID", "q".repeat(at + 1))
      .replace("\n", "\n{rest}")
    (before, after) = if block_pieces.has(shape) {
      ("Here it is for {product}:\n{rest}\n{rest}", "")
    } else {
      (pick(leads, planting.lead), " before you open {product} again.")
    }

    block = "{first}{before}{piece}{after}\n\nThat is all there is to it.\n\n"
    made.article.add(block.replace("\n", line_break))
    made.pieces.push(piece.replace("\n", line_break))
  }

  made
}

test "each link, table and code sample is whole in some file of the library" (
  plantings: Plantings,
  has_returns: Bool,
) {
  line_break = if has_returns { "\r\n" } else { "\n" }
  copies = ["Acme", "Zen"].map(product => planted(plantings, product, line_break))
  corpus = Corpus(numbered(copies.map(each => each.article)))
  plan = search.choose(corpus, Limits { min_words: 0, max_blanks: 9 })
  made = rewrite.library_of(corpus, rewrite.name_snippets(plan))
  files = made.snippets.values() + made.articles.values()
  expect not made.snippets.is_empty()
  for piece in copies.flat_map(each => each.pieces) {
    expect files.any(file => file.contains(piece))
  }
}

// Audits a library whose one snippet is the start of the article.
fn verdict_on_cut(article: Str, at: Int) -> Violation? {
  shortened = `{{> s}}` + article[at..]
  made = Library {
    snippets: Map.of_pairs([("s.md", "{article[..at]}\n")]),
    articles: numbered([shortened, shortened]),
  }

  _ = audit.check(numbered([article, article]), made) catch violation { return violation }
  none
}

test "the audit refuses a cut at any byte of one, and allows one beside it" {
  (piece, container) = (each(0..inline_pieces.size + block_pieces.size), each(0..containers.size))
  planting = Planting {
    piece: u8(piece),
    lead: u8(piece + container),
    container: u8(container),
    differs: true,
  }

  Planted { article, pieces } = planted([planting], "Acme", "\n")
  start = article.bytes.find_bytes(pieces[0]) else panic("it was planted")
  for at in start + 1..start + pieces[0].size { expect verdict_on_cut(article, at) == :cut }
  expect verdict_on_cut(article, article.size - "all there is to it.\n\n".size) is none
}

// What may come before a Jekyll sample's first tag and after its last, on their lines or next to
// them.
const jekyll_surroundings: List<(Text, Text)> = [
  ("", ""),
  ("Run this:\n", "\nNow wait."),
  ("Run this: ", " Now wait."),
  ("1. Run this:\n   ", "\n2. Wait."),
  ("- ", ""),
  ("> ", ""),
  ("<div>", "</div>"),
  ("    ", ""),
  ("## Run ", ""),
  ("| a |\n|-|\n", ""),
  ("Type `\{% endhighlight %}` last.\n", ""),
]

const jekyll_tags: List<(Text, Text)> = [
  (`{% highlight ruby %}`, `{% endhighlight %}`),
  (`{%highlight ruby linenos%}`, `{%endhighlight%}`),
  (`{%- highlight c++ mark_lines="1 2" -%}`, `{%- endhighlight -%}`),
  ("\{%\thighlight\n  sh %}", "\{% endhighlight\n%}"),
]

// Code can look like any Markdown, or show Jekyll's own tags.
const code_lines: List<Text> = [
  "",
  "run it",
  "# a comment",
  "- a",
  "1. b",
  "```",
  "`",
  "---",
  "===",
  "      deep",
  "<pre>",
  "<!--",
  "> c",
  "[a]: /b",
  `{% if a %}`,
  `{% raw %}{% endhighlight %}{% endraw %}`,
  `{% raw %}{% highlight c %}{% endraw %}`,
  `{% highlight c %}{% endhighlight %}`,
]

type CodeChoices = List<u8> where it.size <= 4

test "the audit refuses a cut anywhere in a Jekyll sample, and allows one in the text after it" (
  surrounding: u8,
  tags: u8,
  code: CodeChoices,
  edges: [u8; 2],
  has_returns: Bool,
) {
  ((before, after), (opening, closing)) =
    (pick(jekyll_surroundings, surrounding), pick(jekyll_tags, tags))
  [first_edge, last_edge] =
    edges.map(edge => pick(["\n", "\n\n", "\n     ", " "], edge)) else panic("there are two edges")
  inside = code.map(choice => pick(code_lines, choice)).join("\n")
  parts = [
    "Hello.\n\n{before}",
    opening + first_edge + inside + last_edge + closing,
    "{after}\n\nThat is ",
  ].map(part => part.replace("\n", if has_returns { "\r\n" } else { "\n" }))
  article = parts.join("") + "all."
  for at in parts[0].size + 1..parts[0].size + parts[1].size {
    // A snippet's file can't end inside a CR LF, since its last line break isn't part of it.
    expect verdict_on_cut(article, at)
      == if article[at - 1] == '\r' { :changed_article } else { :cut }
  }

  expect verdict_on_cut(article, article.size - "all.".size) is none
}

const name_parts: List<Text> = [
  "ann", "é", "ø", "o'b", "d’a", "a.b", "a_b", "a-b", "a+b", "a%b", "Ж",
]

type NameChoices = List<u8> where 1 <= it.size <= 3

test "the audit refuses a cut anywhere in a mail address" (choices: NameChoices, has_scheme: Bool) {
  name = choices.map(choice => pick(name_parts, choice)).join("")
  address = "{if has_scheme { "mailto:" } else { "" }}{name}@example.com"
  (lead, article) = ("Write to '", "Write to '{address}' now.")
  expect verdict_on_cut(article, lead.size) is none
  for at in lead.size + 1..lead.size + address.size {
    if article.is_boundary(at) { expect verdict_on_cut(article, at) == :cut }
  }
}

// A setting's value can look like any Markdown, or like the end of the front matter.
const settings: List<Text> = [
  "",
  "title: Export from X",
  "about: |\n  ---\n  All about X",
  "about: |\n  ...\n  All about X",
  "about: The <table> and <a> elements of X",
  "# A comment on X",
  "----",
  "... and so on",
  "```",
]

const front_matter_marks: List<(Text, Text)> = [("---", "---"), ("---", "..."), ("+++", "+++")]
const endings: List<Text> = ["", "---", "...", "+++", "<table>\n\n</table>", "</a>"]

test "front matter stays in its article, and the text after it is compared" (
  marks: u8,
  spaces: [u8; 2],
  lines: CodeChoices,
  ending: u8,
  line_break: u8,
  has_byte_order_mark: Bool,
) {
  (opening, closing) = pick(front_matter_marks, marks)
  padding = spaces.map(choice => pick(["", " ", "\t", "  \t "], choice))
  newline = pick(["\n", "\r\n", "\r"], line_break)
  front = (if has_byte_order_mark { "\u{feff}" } else { "" })
    + (
      [opening + padding[0]] + lines.map(line => pick(settings, line)) + [closing + padding[1]]
    ).join("\n")
  fronts = ["Acme", "Zen"].map(product => "{front}\n".replace("X", product).replace("\n", newline))
  corpus = Corpus(numbered([0, 1].map(at => {
    rest = "Items stay for {30 + at} days.\n\nThat is all.\n\n{pick(endings, ending)}\n"
    fronts[at] + rest.replace("\n", newline)
  })))

  limits = Limits { min_words: 0, max_blanks: 9 }
  plan = search.choose(corpus, limits)
  made = rewrite.library_of(corpus, rewrite.name_snippets(plan))
  for at, each in fronts { expect made.articles["{at}.md"].starts_with(each) }

  listed = near_copies.find(corpus, plan, limits).flat_map(near => near.places)
  expect listed.map(place => corpus.wording_at(place).prose.text) == ["Items stay for 31 days."]
}

// How a writer may have left a sample that's in a step.
type Care =
  | closed
  | never_closed
  | closed_on_its_last_line
  | code_not_indented
  | only_first_line_indented
  | closer_not_indented
  | below_a_bare_number

type Between = nothing | paragraph | sample
data CarelessStep { care: Care, fence: u8, code: u8, is_loose: Bool, then: Between }
type CarelessSteps = List<CarelessStep> where it.size <= 4

const fences: List<(Text, Text)> = [
  ("```", "```"),
  ("```sh", "```"),
  ("~~~", "~~~"),
  ("````", "````"),
  ("<pre>", "</pre>"),
  (`{% highlight sh %}`, `{% endhighlight %}`),
]

const samples: List<Text> = [
  "run it",
  "run it\n\nand then this",
  "# a comment\nrun it",
  "names:\n- a\n\n- b",
]

fn indented(text: Str) -> Text { "   " + text.replace("\n", "\n   ") }

// Returns each block as the writer meant it, after "code: " or "text: ".
fn CarelessStep.blocks(self, number: Int) -> List<Text> {
  ((opener, closer), code) = (pick(fences, @fence), pick(samples, @code))
  sample = match @care {
    :closed => indented("{opener}\n{code}\n{closer}")
    :never_closed => indented("{opener}\n{code}")
    :closed_on_its_last_line => indented("{opener}\n{code}{closer}")
    :code_not_indented => "   {opener}\n{code}\n   {closer}"
    :only_first_line_indented => "   {opener}\n   {code}\n   {closer}"
    :closer_not_indented => indented("{opener}\n{code}") + "\n{closer}"
    :below_a_bare_number => "{number}.\n    " + indented(code).replace("\n", "\n    ")
  }

  lead: List<Text> = if @care is :below_a_bare_number { [] } else { ["text: {number}. Run this:"] }
  rest: List<Text> = match @then {
    :nothing => []
    :paragraph => ["text: It takes 5 minutes."]
    :sample => ["text: Or else run this.", "code: {opener}\n{code}\n{closer}"]
  }

  lead + ["code: {sample}"] + rest
}

test "each sample is one block, and the text between is read, however steps were left" (
  steps: CarelessSteps,
) {
  var article = "", meant = List<Text>()
  for at, step in steps {
    parts = step.blocks(at + 1)
    meant.extend(parts)
    for part in parts {
      is_loose = step.is_loose or step.then is not :nothing
      article.add(part["code: ".size..] + if is_loose { "\n\n" } else { "\n" })
    }
  }

  found = blocks.split(article).map(block => {
    "{if block.kind is :verbatim { "code" } else { "text" }}: {article[block.start..block.end]}"
  })

  expect found == meant
}

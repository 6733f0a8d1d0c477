// The search and the audit find links, tables and code with the same code. These tests don't use
// it. They know where each one is because they put it there.
import server/scenarios
import ./audit { Violation }
import ./command_helpers { expect_in_report, with_extracted }
import ./corpus { Corpus }
import ./helpers { numbered, pick }
import ./library { Library }
import ./rewrite
import ./search { Limits }

// The copies differ at X, and each piece has a word of its own at ID.
const inline_pieces: List<Text> = [
  "[the X ID guide](/guide)",
  "[the ID guide](/a_(b) 'the X (page')",
  "[the X\nID guide][guide]",
  "[![the X logo](logo.png) for ID](/home)",
  "[ask ann@example.com about X ID](/ask)",
  "<a href='/a'>the X ID guide</a>",
  "https://example.com/ID?q=X&r=s",
  "<https://example.com/ID?q=X>",
  "`run X for ID now`",
  "``run ` X for ID``",
  "<code>run X for ID</code>",
]

const block_pieces: List<Text> = [
  "```sh\nrun X for ID\n\n1. and then this\n```",
  "~~~\n```\n\nrun X for ID\n~~~",
  "    run X for ID\n\n    and then this",
  "    - run X for ID\n    - and then this",
  "<pre>\nrun X for ID\n\nand then this\n</pre>",
  "| Plan | For ID |\n|-|-|\n| the X plan | a team |",
  "Plan | For ID\n- | -\nthe X plan | a team",
  "<table>\n<tr><td>\n\nthe X plan for ID\n\n</td></tr>\n</table>",
  "\{% highlight sh %}\nrun X for ID\n\n1. and then this\n\{% endhighlight %}",
]

// What may come straight before a link or code in a sentence.
const leads: List<Text> = [
  "See ",
  "See **",
  "See (",
  "See a ] or ",
  "If a <b, see ",
  "Mail ann@example.com,",
  "See \\[ ",
]

// The marks on the first line of a block, and on its others.
const containers: List<(Text, Text)> = [
  ("", ""),
  ("1. ", "   "),
  ("10) ", "    "),
  ("- ", "  "),
  ("> ", "> "),
  ("1. - ", "     "),
  ("- > ", "  > "),
]

data Planting { piece: u8, lead: u8, container: u8, differs: Bool }
type Plantings = List<Planting> where 1 <= it.size <= 4
data Planted { article: Text = "", pieces: List<Text> = [] }

fn planted(plantings: [Planting], product: Str, line_break: Str) -> Planted {
  var made = Planted {}
  for at, planting in plantings {
    (first, rest) = pick(containers, planting.container)
    shape = pick(inline_pieces + block_pieces, planting.piece)
    piece = shape
      .replace("X", if planting.differs { product } else { "Orbit" })
      .replace("ID", "q".repeat(at + 1))
      .replace("\n", "\n{rest}")
    (before, after) = if block_pieces.has(shape) {
      ("Here it is for {product}:\n{rest}\n{rest}", "")
    } else {
      (pick(leads, planting.lead), " before you open {product} again.")
    }

    block = "{first}{before}{piece}{after}\n\nThat is all there is to it.\n\n"
    made.article.add(block.replace("\n", line_break))
    made.pieces.push(piece.replace("\n", line_break))
  }

  made
}

test "each link, table and code sample is whole in some file of the library" (
  plantings: Plantings,
  has_returns: Bool,
) {
  line_break = if has_returns { "\r\n" } else { "\n" }
  copies = ["Acme", "Zen"].map(product => planted(plantings, product, line_break))
  corpus = Corpus(numbered(copies.map(each => each.article)))
  plan = search.choose(corpus, Limits { min_words: 0, max_blanks: 9 })
  made = rewrite.library_of(corpus, rewrite.name_snippets(plan))
  files = made.snippets.values() + made.articles.values()
  expect not made.snippets.is_empty()
  for piece in copies.flat_map(each => each.pieces) {
    expect files.any(file => file.contains(piece))
  }
}

// Audits a library whose one snippet is the start of the article.
fn verdict_on_cut(article: Str, at: Int) -> Violation? {
  shortened = `{{> s}}` + article[at..]
  made = Library {
    snippets: Map.of_pairs([("s.md", "{article[..at]}\n")]),
    articles: numbered([shortened, shortened]),
  }

  _ = audit.check(numbered([article, article]), made) catch violation { return violation }
  none
}

test "the audit refuses a cut at any byte of one, and allows one beside it" {
  (piece, container) = (each(0..inline_pieces.size + block_pieces.size), each(0..containers.size))
  planting = Planting {
    piece: u8(piece),
    lead: u8(piece + container),
    container: u8(container),
    differs: true,
  }

  Planted { article, pieces } = planted([planting], "Acme", "\n")
  start = article.bytes.find_bytes(pieces[0]) else panic("it was planted")
  for at in start + 1..start + pieces[0].size { expect verdict_on_cut(article, at) == :cut }
  expect verdict_on_cut(article, article.size - "all there is to it.\n\n".size) is none
}

// What may come before a Jekyll sample's first tag and after its last, on their lines or next to
// them.
const jekyll_surroundings: List<(Text, Text)> = [
  ("", ""),
  ("Run this:\n", "\nNow wait."),
  ("Run this: ", " Now wait."),
  ("1. Run this:\n   ", "\n2. Wait."),
  ("- ", ""),
  ("> ", ""),
  ("<div>", "</div>"),
  ("    ", ""),
  ("## Run ", ""),
  ("| a |\n|-|\n", ""),
  ("Type `\{% endhighlight %}` last.\n", ""),
]

const jekyll_tags: List<(Text, Text)> = [
  (`{% highlight ruby %}`, `{% endhighlight %}`),
  (`{%highlight ruby linenos%}`, `{%endhighlight%}`),
  (`{%- highlight c++ mark_lines="1 2" -%}`, `{%- endhighlight -%}`),
  ("\{%\thighlight\n  sh %}", "\{% endhighlight\n%}"),
]

// Code can look like any Markdown, or show Jekyll's own tags.
const code_lines: List<Text> = [
  "",
  "run it",
  "# a comment",
  "- a",
  "1. b",
  "```",
  "`",
  "---",
  "===",
  "      deep",
  "<pre>",
  "<!--",
  "> c",
  "[a]: /b",
  `{% if a %}`,
  `{% raw %}{% endhighlight %}{% endraw %}`,
  `{% raw %}{% highlight c %}{% endraw %}`,
  `{% highlight c %}{% endhighlight %}`,
]

type CodeChoices = List<u8> where it.size <= 4

test "the audit refuses a cut anywhere in a Jekyll sample, and allows one in the text after it" (
  surrounding: u8,
  tags: u8,
  code: CodeChoices,
  edges: [u8; 2],
  has_returns: Bool,
) {
  ((before, after), (opening, closing)) =
    (pick(jekyll_surroundings, surrounding), pick(jekyll_tags, tags))
  [first_edge, last_edge] =
    edges.map(edge => pick(["\n", "\n\n", "\n     ", " "], edge)) else panic("there are two edges")
  inside = code.map(choice => pick(code_lines, choice)).join("\n")
  parts = [
    "Hello.\n\n{before}",
    opening + first_edge + inside + last_edge + closing,
    "{after}\n\nThat is ",
  ].map(part => part.replace("\n", if has_returns { "\r\n" } else { "\n" }))
  article = parts.join("") + "all."
  for at in parts[0].size + 1..parts[0].size + parts[1].size {
    // A snippet's file can't end inside a CR LF, since its last line break isn't part of it.
    expect verdict_on_cut(article, at)
      == if article[at - 1] == '\r' { :changed_article } else { :cut }
  }

  expect verdict_on_cut(article, article.size - "all.".size) is none
}

// An article with a Jekyll code sample, whose first line makes a client for this product.
fn jekyll(title: Str, product: Str, last_line: Str, after: Str) -> Text {
  "# {title}\n\nAdd this to your site before you publish the first page of it.\n\n"
    + "\{% highlight ruby %}\nclient = {product}.new(token)\n\n{last_line}\n\{% endhighlight %}\n"
    + after
}

test "no blank falls inside a Jekyll code sample" with scenarios {
  after = "\nThen restart the server and open the dashboard in your browser.\n"
  with_extracted(
    [
      ("acme.md", jekyll("Set up Acme", "Acme", "client.connect", after)),
      ("zen.md", jekyll("Set up Zen", "Zen", "client.connect", after)),
    ],
    "4 copies with 2 snippets, which saves 24 words",
    "1 near copy, 0",
    () => expect_in_report(["### zen.md:5\n\nCompare acme.md:5.\n"]),
  )
}

test "no snippet ends inside a Jekyll code sample" with scenarios {
  read_mail = "client.inbox.each do |message| puts message.subject end"
  sync = "Sync::Folder.all(client).map(&:refresh).compact if ready and online"
  with_extracted(
    [
      ("mail.md", jekyll("Read mail", "Acme", read_mail, "")),
      ("sync.md", jekyll("Sync folders", "Acme", sync, "")),
    ],
    "2 copies with 1 snippet, which saves 13 words",
    "0 near copies, 0",
    () => {},
  )
}

const name_parts: List<Text> = [
  "ann", "é", "ø", "o'b", "d’a", "a.b", "a_b", "a-b", "a+b", "a%b", "Ж",
]

type NameChoices = List<u8> where 1 <= it.size <= 3

test "the audit refuses a cut anywhere in a mail address" (choices: NameChoices, has_scheme: Bool) {
  name = choices.map(choice => pick(name_parts, choice)).join("")
  address = "{if has_scheme { "mailto:" } else { "" }}{name}@example.com"
  (lead, article) = ("Write to '", "Write to '{address}' now.")
  expect verdict_on_cut(article, lead.size) is none
  for at in lead.size + 1..lead.size + address.size {
    if article.is_boundary(at) { expect verdict_on_cut(article, at) == :cut }
  }
}

import ./helpers { numbered }

// In the snippet, A, B and C stand for blanks. The values that are given are known to each.
fn fitted(snippet: Str, article: Str, known: [Text] = []) -> Fit? {
  var source: Text = snippet
  for name in ["A", "B", "C"] { source = source.replace("<{name}>", "\{\{{name}}}") }
  body = template.parse(source)
  corpus = Corpus(numbered([article]))
  pattern = Pattern { body, known: Map.of(["A", "B", "C"], name => (name, Set.of(known))) }
  pattern.fit(corpus, 0, corpus.places.size - 1)
}

fn values(snippet: Str, article: Str, known: [Text] = []) -> Text? {
  (try fitted(snippet, article, known)).values.values().join("|")
}

test "a run fits only if it's all of the snippet, and ends with a block" {
  snippet = "1. Open <A>.\n2. Close <A> and <B>."
  expect fitted(snippet, "1. Open Zen.\n2. Close Zen and go.\n3. Rest.")?.length == 2
  expect values(snippet, "1. Open Zen.\n2. Close Zen and go.") == "Zen|go"
  for article in [
    "1. Open Zen.",
    "1. Open Zen.\n2. Close Orb and go.",
    "1. Open Zen.\n2. Close Zen and go. Then rest.",
    "1. Open Zen.\n\n2. Close Zen and go.",
    "1. Open Zen.\r\n2. Close Zen and go.",
    "2. Open Zen.\n3. Close Zen and go.",
  ] {
    expect fitted(snippet, article) is none
  }
}

test "a new value has up to four words, where a link or code is one and a joining mark is none" {
  value: Text =
    each("é", "a b c d", "Plans & billing > My team", "[a b c d e](f) g h `i j`", "Wi-Fi", "C++")
  expect values("Use <A> now.", "Use {value} now.") == value
  expect values("<A>", value) == value
}

test "a new value can't be longer, be empty, or have a mark, a number or a negation" {
  value =
    each("a b c d e", "", " a", "a ", "a, b", "a\nb", "**a**", "& a", "S3", "two", "not", "[v2](a)")
  expect values("Use <A> now.", "Use {value} now.") is none
}

test "a value that the blank has may be longer, or have marks" {
  value: Text = each("a b c d e f", "Acme, Inc.", "**a**")
  expect values("Use <A> now.", "Use {value} now.", known: [value]) == value
}

test "no value is part of a number, a link, a table or a code sample, even if the blank has it" {
  snippet = each(
    "At 9 <A>.",
    "By <A> 5.",
    "See [<A>](b).",
    "Run `a <A>`.",
    "```\n<A>\n```",
    "| <A> |\n|-|",
    "<A>'t",
  )
  expect values(snippet, snippet.replace("<A>", "Jan"), known: ["Jan"]) is none
}

test "a value may be part of a label or come before a hyphen, but a new one doesn't split a word" {
  expect values("Open **<A> settings**.", "Open **Zen Notes settings**.") == "Zen Notes"
  expect values("It's <A>-wide.", "It's Zen-wide.") == "Zen"
  expect values("<A>lock it.", "Unlock it.") is none
  expect values("Sort <A>s.", "Sort files.") is none
  expect values("Sort <A>s.", "Sort files.", known: ["file"]) == "file"
}

test "earlier blanks take the least that lets the rest fit" {
  expect values("<A> <B> <C>.", "a b c d.") == "a|b|c d"
  expect values("<A> <B>.", "a b c d e f.") == "a b|c d e f"
  expect values("<A> <B> or <A>.", "a b c or a b.") == "a b|c"
  expect fitted("<A> > <B>.", "a > b > c.")?.readings.size == 4
}

test "many blanks in a row are quick to fit or to rule out" {
  snippet = List.filled_by(40, at => "\{\{b{at}}}").join(" ")
  words = "word ".repeat(99) + "word"
  expect fitted(snippet + ".", words + ".") is not none
    and fitted(snippet + "!", words + ".") is none
}

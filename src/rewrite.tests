import ./audit
import ./helpers { numbered, pick }
import ./search

fn rewritten(articles: [Text]) -> Library {
  corpus = Corpus(numbered(articles))
  library_of(corpus, name_snippets(search.choose(corpus, search.Limits {})))
}

fn steps(product: Str, menu: Str) -> Text {
  "1. Sign in to {product} with your work account.\n2. Open the **{menu}** menu in {product}.\n"
}

test "copies become tags that fill in named blanks" {
  made = rewritten(["# A\n\n" + steps("Acme", "File"), steps("Zen Pro", "Tools") + "\n" + `{{x}}`])
  expect made.snippets == Map.of_pairs([("sign-work-account.md", steps(`{{product}}`, `{{menu}}`))])
  expect made.articles.values() == [
    "# A\n\n" + `{{> sign-work-account product="Acme" menu="File"}}` + "\n",
    `{{> sign-work-account product="Zen Pro" menu="Tools"}}` + "\n\n" + `{{"{{"}}x}}`,
  ]
}

fn sentence(middle: Str) -> Text {
  "Always look at {middle} before you ask anyone on the team to help you with it."
}

test "a blank is named for what it holds" {
  (first, second, name) = each(
    ("[a](b)", "[c](d)", "link"),
    ("![a](b)", "![c](d)", "image"),
    ("`a`", "`b`", "code"),
    ("a@b.c", "d@b.c", "email"),
    ("**Ab**", "**Cd**", "label"),
    ("bills", "notes", "term"),
    ("Ab or Cd", "Ef or Gh", "product_2"),
  )

  made = rewritten([sentence(first), sentence(second)])
  expect made.snippets.values()[0].contains("\{\{{name}}}")
}

test "snippets that begin alike get different names" {
  made = rewritten(["3", "3", "4", "4"].map(sentence))
  expect made.snippets.keys() == ["always-look-before.md", "always-look-before-2.md"]
}

const fragments: List<Text> = [
  "Acme ",
  "Zen Pro ",
  "open the menu ",
  "and then ",
  "lock ",
  "unlock ",
  "not ",
  "30 ",
  "May ",
  "é's ",
  "**",
  ". ",
  "\n",
  "\n\n",
  "\r\n\r\n",
  "\n1. ",
  "\n- ",
  "\n## ",
  "\n> ",
  "\n\n    ",
  "\n```\n",
  "\n|a|\n|-|\n",
  "[",
  "](a) ",
  "[b](c)",
  "`",
  "<a>",
  "</a>",
  "www.a.b",
  "\{",
  "}",
  "\"",
  "\\",
]

fn fragment(choice: u8) -> Text { pick(fragments, choice) }

// Each article is the same text, with one fragment swapped for another.
test "whatever is pasted and edited, the library passes the audit" (
  head: List<u8>,
  middles: [u8; 4],
  tail: List<u8>,
) {
  (before, after) = (head.map(fragment).join(""), tail.map(fragment).join(""))
  files = numbered(middles.map(middle => "Please go there {before}{fragment(middle)}{after}"))
  corpus = Corpus(files)
  plan = search.choose(corpus, search.Limits { min_words: 0 })
  _ = audit.check(files, library_of(corpus, name_snippets(plan)))
}

const split_facts: List<Text> = ["canʼt", "can´t", "can`t", "wonʼt", "un-able", "twenty", "never"]

// Each makes a link or code of the text at X.
const wrappers: List<Text> = ["X@b", "Xwww.b", "X://b", "`X`", "`X b`", "[X]", "<a>X</a>"]

test "wherever a link or code begins or ends in a fact, the library passes the audit" {
  (fact, wrapper) = (each(split_facts), each(wrappers))
  for at in 0..fact.size {
    if not fact.is_boundary(at) { continue }
    (head, tail) = (fact[..at], fact[at..])
    for value in [
      head + wrapper.replace("X", tail),
      wrapper.replace("X", head) + tail,
      "{fact} b`",
    ] {
      files = numbered([sentence("that"), sentence(value)])
      made = rewritten(files.values())
      expect audit.check(files, made).library == made
    }
  }
}

import ./helpers { numbered }
import ./search

fn rewritten(articles: [Text]) -> Library {
  corpus = Corpus(numbered(articles))
  library_of(corpus, name_snippets(search.choose(corpus, search.Limits {})))
}

fn steps(product: Str, menu: Str) -> Text {
  "1. Sign in to {product} with your work account.\n2. Open the **{menu}** menu in {product}.\n"
}

test "copies become tags that fill in named blanks" {
  made = rewritten(["# A\n\n" + steps("Acme", "File"), steps("Zen Pro", "Tools") + "\n" + `{{x}}`])
  expect made.snippets == Map.of_pairs([("sign-work-account.md", steps(`{{product}}`, `{{menu}}`))])
  expect made.articles.values() == [
    "# A\n\n" + `{{> sign-work-account product="Acme" menu="File"}}` + "\n",
    `{{> sign-work-account product="Zen Pro" menu="Tools"}}` + "\n\n" + `{{"{{"}}x}}`,
  ]
}

fn sentence(middle: Str) -> Text {
  "Always look at {middle} before you ask anyone on the team to help you with it."
}

test "a blank is named for what it holds" {
  (first, second, name) = each(
    ("[a](b)", "[c](d)", "link"),
    ("![a](b)", "![c](d)", "image"),
    ("`a`", "`b`", "code"),
    ("a@b.c", "d@b.c", "email"),
    ("**Ab**", "**Cd**", "label"),
    ("bills", "notes", "term"),
    ("Ab or Cd", "Ef or Gh", "product_2"),
  )

  made = rewritten([sentence(first), sentence(second)])
  expect made.snippets.values()[0].contains("\{\{{name}}}")
}

test "snippets that begin alike get different names" {
  made = rewritten(["3", "3", "4", "4"].map(sentence))
  expect made.snippets.keys() == ["always-look-before.md", "always-look-before-2.md"]
}

// These tests know where each picture's address is because they put it there.
import server/scenarios
import ./batch { Batch }
import ./command_helpers { expect_in_report, with_extracted }
import ./finding_helpers { found_on_adding, listed }
import ./helpers { library_with, numbered, owners, pick }
import ./search { Limits }

// Each has its address at U.
const pictures: List<Text> = [
  "![](U)",
  "![](<U>)",
  "[![](U)](U)",
  `<img src="U">`,
  `<IMG alt='' SRC=U width=500 height=300 />`,
  `<img srcset="U 2x" src="U">`,
  `<figure class="wysiwyg-image"><a href="U"><img src="U" alt=""></a></figure>`,
]

// Each has an id at N.
const addresses: List<Text> = [
  "https://help.example.com/hc/article_attachments/N/image.png",
  "https://help.example.com/hc/article_attachments/N/image.png?do-not-cache",
  "/our/own/folder/of/all/the/pictures/for/this/site/N.png",
  "N.png",
]

const ids: List<Text> = ["8576354958", "3094817265", "a1b2", "mail", "notes", "lock", "unlock"]

// Each has its picture at P, and may have text at T.
const layouts: List<Text> = [
  "T\n\nP",
  "P\n\nT\n\nP\n\nP",
  "T P",
  "1. T\n\n   P\n\n2. P",
  "- P\n- T\n- P",
  "> P\n\nT",
  "| T |\n|-|\n| P |",
]

// No two have a word in common.
const unrelated: List<Text> = [
  "Open that app from its dock.",
  "Pay your bill by card now.",
  "Teammates see only what you choose.",
  "Background syncing drains phones very quickly.",
]

data Style { picture: u8, address: u8, layout: u8 }

fn Style.picture_with(self, id: Str) -> Text {
  pick(pictures, @picture).replace("U", pick(addresses, @address).replace("N", id))
}

fn Style.article(self, text: Str, id: Str) -> Text {
  pick(layouts, @layout).replace("P", "\0").replace("T", text).replace("\0", @picture_with(id))
}

// The library has two uses of the snippet.
fn listed_on_adding(snippet: Str, articles: [Text], limits: Limits = Limits {}) -> List<Text> {
  batch = Batch(library_with([("s", snippet)], [`{{> s}}`, `{{> s}}`]), numbered(articles))
  found_on_adding(batch, limits).described()
}

type MinWords = Size where it <= 12

test "nothing is listed among articles that have only their pictures' addresses in common" (
  style: Style,
  drawn: [u8; 4],
  min_words: MinWords,
) {
  articles = List.filled_by(drawn.size, at => style.article(unrelated[at], pick(ids, drawn[at])))
  limits = Limits { min_words }
  expect listed(articles, limits) == []
  expect listed_on_adding(style.picture_with(ids[0]), articles, limits) == []
}

test "a changed address is listed wherever it is in a copied passage" (style: Style) {
  [usual, changed] = ids[..2].map(id => style.article(owners, id)) else panic("there are two")
  for found in [listed([usual, changed]), listed_on_adding(usual, [changed])] {
    expect not found.is_empty() and found.all(entry => entry.starts_with("number"))
  }
}

test "a changed number is listed beside any picture, or in its description" (
  ours: Style,
  theirs: Style,
) {
  texts = [30, 60].map(days => "Items stay for {days} days.")
  expect listed([
    "{texts[0]} {ours.picture_with("mail")}",
    "{texts[1]} {theirs.picture_with("notes")}",
  ]).size == 1

  for form in ["![D](U)", `![](U "D")`, `<img src="U" alt="D">`] {
    described = [0, 1].map(at => {
      form
        .replace("U", pick(addresses, [ours, theirs][at].address).replace("N", "mail"))
        .replace("D", texts[at])
    })

    is_negated = described[0].contains("do-not") != described[1].contains("do-not")
    expect listed(described)
      == ["{if is_negated { "negation" } else { "number" }}: 1.md:1 against 0.md:1"]
  }
}

test "an address in a code sample is code, and is compared" {
  form = each("`P`", "```\nP\n```", "~~~\nP\n~~~", "    P", "> ~~~\n> P\n> ~~~", "<pre>P</pre>")
  style = Style { picture: each(0, 3), address: 0, layout: 0 }
  expect listed(ids[..2].map(id => form.replace("P", style.picture_with(id))))
    == ["number: 1.md:1 against 0.md:1"]
}

test "five words that two steps share make a passage for their pictures, and fewer don't" {
  style = Style { picture: 0, address: 0, layout: each(0, 2) }
  (first, second, count) = each(
    ("Sign in to your Acme account.", "Sign in to your Zen account.", 1),
    ("1. Open the billing page.", "1. Open the main menu.", 0),
    ("Click the **Save** button.", "Click the **Save** button.", 0),
  )

  expect listed([style.article(first, ids[0]), style.article(second, ids[1])]).size == count
}

test "a missing step is listed once, though each copy has its own address for its picture" {
  style = Style { picture: 0, address: 0, layout: 0 }
  whole = ids[..2].map(id => "- {owners}\n- Back up.\n\n  {style.picture_with(id)}\n\n- Close it.")
  found = listed(["- {owners}\n- Close it."] + whole)
  expect found.filter(entry => entry.cut(':').0 is "added" | "removed")
    == ["removed: 0.md:2 against 1.md:2 of 2"]
}

fn screenshot(id: Int) -> Text {
  "![](https://help.example.com/hc/article_attachments/{id}/image.png)"
}

test "a screenshot is listed only if it has changed inside a copied passage" with scenarios {
  help = "If you still need help, contact the support team from your profile page.\n"
  with_extracted(
    [
      (
        "a.md",
        "1. Open the app from the dock.\n\n{screenshot(8576354958)}\n\n"
          + "2. Pick a theme. {screenshot(3094817265)}\n",
      ),
      (
        "b.md",
        "1. Pay your bill by card.\n\n{screenshot(1123409871)}\n\n"
          + "2. Print the receipt. {screenshot(7741920356)}\n",
      ),
      ("c.md", "{owners}\n\n{screenshot(5520981734)}\n\n{help}"),
      ("d.md", "{owners}\n\n{screenshot(6648201937)}\n\n{help}"),
    ],
    "4 copies with 2 snippets, which saves 26 words",
    "1 near copy, 1",
    () => expect_in_report(["differ by a number\n\n### d.md:3\n\nCompare c.md:3.\n"]),
  )
}

test "copied text on one side of a screenshot is enough for it to be listed" with scenarios {
  help = "If you still need help, contact the support team from your profile page.\n"
  with_extracted(
    [
      ("a.md", "Open that app from its dock.\n\n{screenshot(5520981734)}\n\n{help}"),
      ("b.md", "Pay each bill by card.\n\n{screenshot(6648201937)}\n\n{help}"),
    ],
    "2 copies with 1 snippet, which saves 13 words",
    "1 near copy, 1",
    () => expect_in_report(["differ by a number\n\n### b.md:3\n\nCompare a.md:3.\n"]),
  )
}

// Front matter stays in its article, and hides nothing below it.
import server/scenarios
import ./command_helpers { expect_in_report, with_extracted }
import ./corpus { Corpus }
import ./helpers { numbered, owners, pick, trash }
import ./near_copies
import ./rewrite
import ./search { Limits }

test "front matter may have a space after its dashes, or end with dots" with scenarios {
  with_extracted(
    [
      ("a.md", "--- \ntitle: Export from Acme\n---\n\n{owners}\n"),
      ("b.md", "--- \ntitle: Export from Zen\n---\n\n{owners}\n"),
      ("c.md", "---\ntitle: Trash\n...\n\n{trash(30)}\n---\n\nThe end.\n"),
      ("d.md", "---\ntitle: Trash\n...\n\n{trash(60)}\n---\n\nThe end.\n"),
    ],
    "2 copies with 1 snippet, which saves 13 words",
    "1 near copy, 1",
    () => expect_in_report([
      "differ by a number\n\n### d.md:5\n\nCompare c.md:5.\n",
      "- a.md:5\n- b.md:5\n",
    ]),
  )
}

// A setting's value can look like any Markdown, or like the end of the front matter.
const settings: List<Text> = [
  "",
  "title: Export from X",
  "about: |\n  ---\n  All about X",
  "about: |\n  ...\n  All about X",
  "about: The <table> and <a> elements of X",
  "# A comment on X",
  "----",
  "... and so on",
  "```",
]

const front_matter_marks: List<(Text, Text)> = [("---", "---"), ("---", "..."), ("+++", "+++")]
const endings: List<Text> = ["", "---", "...", "+++", "<table>\n\n</table>", "</a>"]

type SettingChoices = List<u8> where it.size <= 4

test "front matter stays in its article, and the text after it is compared" (
  marks: u8,
  spaces: [u8; 2],
  lines: SettingChoices,
  ending: u8,
  line_break: u8,
  has_byte_order_mark: Bool,
) {
  (opening, closing) = pick(front_matter_marks, marks)
  padding = spaces.map(choice => pick(["", " ", "\t", "  \t "], choice))
  newline = pick(["\n", "\r\n", "\r"], line_break)
  front = (if has_byte_order_mark { "\u{feff}" } else { "" })
    + (
      [opening + padding[0]] + lines.map(line => pick(settings, line)) + [closing + padding[1]]
    ).join("\n")
  fronts = ["Acme", "Zen"].map(product => "{front}\n".replace("X", product).replace("\n", newline))
  corpus = Corpus(numbered([0, 1].map(at => {
    rest = "Items stay for {30 + at} days.\n\nThat is all.\n\n{pick(endings, ending)}\n"
    fronts[at] + rest.replace("\n", newline)
  })))

  limits = Limits { min_words: 0, max_blanks: 9 }
  plan = search.choose(corpus, limits)
  made = rewrite.library_of(corpus, rewrite.name_snippets(plan))
  for at, each in fronts { expect made.articles["{at}.md"].starts_with(each) }

  listed = near_copies.find(corpus, plan, limits).flat_map(near => near.places)
  expect listed.map(place => corpus.wording_at(place).prose.text) == ["Items stay for 31 days."]
}

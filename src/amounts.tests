// An amount has changed if any part of it has, such as its currency or a mark that compares it.
// These tests have lists of their own, which mustn't be merged with the program's.
import server/scenarios
import ./batch { Batch }
import ./command_helpers { expect_in_report, nothing_shared, with_extracted }
import ./finding_helpers { found_in, found_on_adding, listed }
import ./helpers { library_with, numbered, owners, pick }
import ./meaning

test "a changed currency or comparison is listed as a number" with scenarios {
  with_extracted(
    [
      ("a.md", "The Pro plan costs 5 € per user.\n"),
      ("b.md", "The Pro plan costs 5 £ per user.\n"),
      ("c.md", "We charge € 20 for every returned parcel.\n"),
      ("d.md", "We charge £ 20 for every returned parcel.\n"),
      ("e.md", "Gift cards start at &euro;15 online.\n"),
      ("f.md", "Gift cards start at &pound;15 online.\n"),
      ("g.md", "Attachments have to be `<8` MB in size.\n"),
      ("h.md", "Attachments have to be `>8` MB in size.\n"),
    ],
    nothing_shared,
    "4 near copies, 4",
    () => expect_in_report([
      "⟦€ → £⟧ per",
      "⟦€ → £⟧ 20",
      "⟦&euro;15 → &pound;15⟧",
      "⟦`<8` → `>8`⟧",
    ]),
  )
}

test "a changed currency is listed in a subheading" with scenarios {
  with_extracted(
    [
      ("a.md", "## Plans from 5 € a month\n\n{owners}\n"),
      ("b.md", "## Plans from 5 £ a month\n\n{owners}\n"),
    ],
    "2 copies with 1 snippet, which saves 13 words",
    "1 near copy, 1",
    () => expect_in_report(["differ by a number\n\n### b.md:1\n\nCompare a.md:1.\n"]),
  )
}

test "the word after a currency sign that's set apart from its figure may fill a blank"
    with scenarios {
  articles = ["Acme", "Zen"].map(name => {
    ("{name}.md", "Each new member of your team gets a 5 € {name} voucher in the post.\n")
  })

  with_extracted(
    articles,
    "2 copies with 1 snippet, which saves 11 words",
    "0 near copies, 0",
    () => {},
  )
}

test "a number is flagged when only its marks or the case of its unit has changed" {
  (first, second) = each(("5Mb", "5MB"), ("<5 GB", ">5 GB"), ("1:2", "1/2"), ("–5", "5"))
  expect listed([first, second].map(limit => "Uploads are capped at {limit} each."))
    == ["number: 1.md:1 against 0.md:1"]
}

// No two of a list mean the same.
const comparisons: List<Text> = ["", "<", "> ", "&lt;= ", "\\>=", "≤", "≥ ", "≠", "±", "~"]
const signs: List<Text> = ["", "-", "$", "€"]
const figures: List<Text> = ["15", "1.5", "1,5", "1:5", "1/5", "1–5", "15%", "15°"]
const scales: List<Text> = ["", "m", "M", "Mb", "MB", " Gb", " GB", "** Mbps", "** MBps"]

fn amount(choices: [u8; 4]) -> Text {
  var text = ""
  for at, parts in [comparisons, signs, figures, scales] { text.add(pick(parts, choices[at])) }

  text
}

test "a change to any one part of an amount is flagged as a number" (choices: [u8; 4], other: u8) {
  for part in 0..4 {
    var changed = choices
    changed[part] = other
    amounts = [amount(choices), amount(changed)]
    if amounts[0] == amounts[1] { continue }

    found = found_in(amounts.map(each => "Uploads are capped at {each} now.")).entries
    expect found.map(near => near.difference) == [:number]
  }
}

// The spellings of each sign. No two signs of a list mean the same.
const currencies: List<List<Text>> = [
  ["€", "&euro;", "&#8364;"],
  ["£", "&pound;", "&#xA3;"],
  ["$", "\\$", "&dollar;"],
  ["¥", "&yen;"],
]

const comparing_marks: List<List<Text>> = [
  ["<", "&lt;", "\\<"],
  [">", "&gt;", "&#62;"],
  ["<=", "&lt;="],
  [">=", "&gt;="],
  ["=="],
  ["!="],
  ["≥", "&ge;"],
]

// S is the sign, and _ is the white space, if there is any.
const currency_settings: List<Text> = [
  "S_20", "20_S", "`S_20`", "`1.50_S`", "**20**_S", "20_`S`", "<b>20</b>_S", "< S_20", "20k_S",
]

const comparing_settings: List<Text> = [
  "S_8", "`S_8`", "`python_S_3.8`", "`S`_8", "(S_8)", "S_$8", "S_€ 8", "S_-8", "S_US$8",
  "<code>S_8</code>", "S_**8**",
]

const spaces: List<Text> = ["", " ", "  ", "\u{a0}", "&nbsp;", "\u{202f}"]

data Signed { sign: u8, spelling: u8, space: u8 }

fn Signed.written(self, all: [List<Text>], setting: Str) -> Text {
  setting
    .replace("_", pick(spaces, @space))
    .replace("US", "\0")
    .replace("S", pick(pick(all, @sign), @spelling))
    .replace("\0", "US")
}

// Each has the amount at A. The last two are listed only for the sake of the text beside them.
const amount_places: List<Text> = [
  "The NAME plan is for A only.",
  "> The NAME plan is for A only.",
  "| Plan | Size or price |\n|-|-|\n| Team | A |",
  "## For A\n\nTo export your NAME data, you need to be an owner of the workspace.",
  "1. Sign in to NAME with your work account, and open the main menu.\n2. Pick A.",
]

test "a sign is listed as a number just if it has changed, however it's written" (
  is_currency: Bool,
  setting: u8,
  ours: Signed,
  theirs: Signed,
) {
  (all, settings) = if is_currency {
    (currencies, currency_settings)
  } else {
    (comparing_marks, comparing_settings)
  }

  amounts = [ours, theirs].map(each => each.written(all, pick(settings, setting)))
  has_changed = pick(all, ours.sign) != pick(all, theirs.sign)
  for place in amount_places {
    [usual, changed] = amounts.map(amount => place.replace("NAME", "\0").replace("A", amount))
      else panic("there are two")
    found = found_in([usual.replace("\0", "Pro"), changed.replace("\0", "Kit")]).entries
    expect found.count(near => near.difference is :number) == if has_changed { 1 } else { 0 }

    tag = if usual.has('\0') { `{{> s x="Pro"}}` } else { `{{> s}}` }
    stored = library_with([("s", usual.replace("\0", `{{x}}`))], [tag, tag])
    batch = Batch(stored, numbered([changed.replace("\0", "Kit")]))
    told = found_on_adding(batch).entries
    expect told.any(near => near.difference is :number) == has_changed
  }
}

test "the > of a quotation or a tag compares nothing" {
  form = each(
    "> X",
    ">X",
    "> > X",
    "- > X",
    "> - > X",
    "> Note\r> X",
    "<b>X</b>",
    "Note<br>X",
    "Note<br/> X",
    "<span title=\"a > b\"\n  class=c>X</span>",
    "<!-- note -->X",
    "<https://example.com> X",
  )

  expect meaning.conflict(form.replace("X", "8 files fit"), "8 files fit") is none
}

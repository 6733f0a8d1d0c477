// The search and the audit know numbers and negations from the same lists. These tests have lists
// of their own, which mustn't be merged with those.
import ./audit { Violation }
import ./batch { Batch }
import ./corpus { Corpus }
import ./finding_helpers { found_in, found_on_adding, listed }
import ./helpers { library_with, numbered, pick }
import ./library { Library }
import ./meaning
import ./near_copies
import ./search { Limits }

const numbers: Text = """
  0 7 1.5 1,000 5th S3 ٣ ７ ½ ² Ⅷ
  zero one two three four five six seven eight nine ten eleven twelve thirteen fourteen fifteen
  sixteen seventeen eighteen nineteen twenty thirty forty fifty sixty seventy eighty ninety
  twenty-one hundred hundreds thousand million billion trillion dozen dozens Twelve
  first second third fourth fifth sixth seventh eighth ninth tenth eleventh twelfth thirteenth
  fourteenth fifteenth sixteenth seventeenth eighteenth nineteenth twentieth thirtieth fortieth
  fiftieth sixtieth seventieth eightieth ninetieth hundredth thousandth millionth billionth
  half halves thirds quarter once twice thrice single double triple quadruple percent
  II III IV VI VII VIII IX XI XII
  """

const units: Text = """
  nanoseconds microseconds milliseconds seconds minutes hours days weeks fortnight months years
  decade century centuries secs mins hrs yrs
  hourly daily nightly weekly biweekly fortnightly monthly bimonthly quarterly yearly annual annually
  bytes kilobytes megabytes gigabytes terabytes petabytes kilobits megabits gigabits
  KB MB GB TB PB KiB MiB GiB TiB kbps Mbps Gbps
  """

const negations: Text = """
  no not NOT never none nobody nothing nowhere neither nor non-admin no-one cannot without
  unless except hardly scarcely barely rarely seldom off false unable impossible unavailable
  """

// Each takes a "t" to become a negation.
const contractions: Text = """
  can won don doesn didn isn aren wasn weren hasn haven hadn couldn shouldn wouldn mustn needn
  """

// The apostrophe as it's typed, mistyped or left out, or as a converter to Markdown writes it.
const apostrophes: List<Text> = spell_apostrophes()

fn spell_apostrophes() -> List<Text> {
  var all: List<Text> = ["", "\\'", "\\`", "&rsquo;", "&lsquo;", "&apos;", "&acute;", "&prime;"]
  for mark in "'’‘‛ʼʻ´`′＇".chars {
    code = Int(mark)
    all.append(["{mark}", "&#{code};", "&#0{code};", "&#x{code.to_radix(16, 0)};"])
  }

  all
}

fn policy(word: Str) -> Text {
  "Ask your admin about the {word} files that you delete, and we will restore them for you."
}

// Says what becomes of two copies, of which one has a plain word and the other has this. The word
// goes at the U of the setting.
fn fate(word: Str, against: Str = "other", setting: Str = "U") -> Text {
  values: List<Text> = [against, word]
  files = numbered(values.map(value => policy(setting.replace("U", value))))
  corpus = Corpus(files)
  plan = search.choose(corpus, Limits {})
  reasons = near_copies.find(corpus, plan, Limits {}).map(near => near.difference.name)
  merged = Library {
    snippets: Map.of_pairs([("s.md", policy(setting.replace("U", `{{x}}`)))]),
    articles: numbered(values.map(value => "\{\{> s x=\"{value}\"}}")),
  }

  var verdict: Text = "passed"
  _ = audit.check(files, merged) catch violation { verdict = violation.name }
  "{plan.snippets.size} shared, {reasons.join(" ")} listed, {verdict}"
}

test "a plain word fills a blank" {
  word = each("notes", "often", "Nordic", "tenant", "sentence", "HR", "Noël", "o'clock")
  expect fate(word) == "1 shared,  listed, passed"
}

test "a number or a unit is kept out of a blank by the search and the audit, and is listed" {
  words = "{numbers} {units}".words().list()
  expect words.filter(word => fate(word) != "0 shared, number listed, merged_facts") == []
}

test "so is a negation, however its apostrophe is written" {
  words = negations.words().map(word => "{word}")
    + contractions.words().list().flat_map(verb => apostrophes.map(mark => "{verb}{mark}t"))
  expect words.filter(word => fate(word) != "0 shared, negation listed, merged_facts") == []
}

test "a short step is listed for a contraction, however it's written" {
  lead = "1. Hold the power button until the light blinks, and then let go.\n"
  steps = ["2. Acme supports it.", "2. Zen doesn{each(apostrophes)}t support it."]
  expect listed(steps.map(step => lead + step)) == ["negation: 1.md:2 against 0.md:2"]
}

// The words are made up, so that no list of verbs can pass.
test "a word is kept apart from its negative, however the prefix is joined on" (letters: [u8; 3]) {
  word = "q" + letters.map(letter => "{Char('b' + letter % 3)}o").join("")
  for prefix in ["un", "Un", "de", "dis", "DIS", "im", "il", "ir", "non", "anti"] {
    for hyphen in ["", "-", "\u{2010}", "\u{2011}", "\u{ad}"] {
      expect fate("{prefix}{hyphen}{word}", against: word)
        == "0 shared, negation listed, merged_facts"
    }
  }
}

// How a unit may be set beside its figure. U is the unit.
const unit_settings: List<Text> = [
  "40°U",
  "40 °U",
  "40° U",
  "40&deg;U",
  "40&#176;U",
  "40%U",
  "40€U",
  "40&euro; U",
  "40+U",
  "40&nbsp;U",
  "40&#160;U",
  "40&#xA0;U",
  "40&thinsp;U",
  "40&#8239;U",
  "40\u{2009}U",
  "U$40",
  "U$ 40",
  "U£40",
  "U&pound;40",
  "U$1,000.50",
]

test "a word that only a symbol or a space parts from a figure is part of its number" (letter: u8) {
  unit = "Q{Char('a' + letter % 26)}"
  for setting in unit_settings {
    expect fate(unit, against: "Z", setting: setting) == "0 shared, number listed, merged_facts"
  }
}

test "a word that's merely near a figure fills a blank" {
  setting = each("U $40", "U+40", "40 + U", "40&amp;U", "40, U", "U 40°")
  expect fate("Q", against: "Z", setting: setting) == "1 shared,  listed, passed"
}

// No two of a list mean the same.
const comparisons: List<Text> = ["", "<", "> ", "&lt;= ", "\\>=", "≤", "≥ ", "≠", "±", "~"]
const signs: List<Text> = ["", "-", "$", "€"]
const figures: List<Text> = ["15", "1.5", "1,5", "1:5", "1/5", "1–5", "15%", "15°"]
const scales: List<Text> = ["", "m", "M", "Mb", "MB", " Gb", " GB", "** Mbps", "** MBps"]

fn amount(choices: [u8; 4]) -> Text {
  var text = ""
  for at, parts in [comparisons, signs, figures, scales] { text.add(pick(parts, choices[at])) }

  text
}

test "a change to any one part of an amount is flagged as a number" (choices: [u8; 4], other: u8) {
  for part in 0..4 {
    var changed = choices
    changed[part] = other
    amounts = [amount(choices), amount(changed)]
    if amounts[0] == amounts[1] { continue }

    found = found_in(amounts.map(each => "Uploads are capped at {each} now.")).entries
    expect found.map(near => near.difference) == [:number]
  }
}

// The spellings of each sign. No two signs of a list mean the same.
const currencies: List<List<Text>> = [
  ["€", "&euro;", "&#8364;"],
  ["£", "&pound;", "&#xA3;"],
  ["$", "\\$", "&dollar;"],
  ["¥", "&yen;"],
]

const comparing_marks: List<List<Text>> = [
  ["<", "&lt;", "\\<"],
  [">", "&gt;", "&#62;"],
  ["<=", "&lt;="],
  [">=", "&gt;="],
  ["=="],
  ["!="],
  ["≥", "&ge;"],
]

// S is the sign, and _ is the white space, if there is any.
const currency_settings: List<Text> = [
  "S_20", "20_S", "`S_20`", "`1.50_S`", "**20**_S", "20_`S`", "<b>20</b>_S", "< S_20", "20k_S",
]

const comparing_settings: List<Text> = [
  "S_8", "`S_8`", "`python_S_3.8`", "`S`_8", "(S_8)", "S_$8", "S_€ 8", "S_-8", "S_US$8",
  "<code>S_8</code>", "S_**8**",
]

const spaces: List<Text> = ["", " ", "  ", "\u{a0}", "&nbsp;", "\u{202f}"]

data Signed { sign: u8, spelling: u8, space: u8 }

fn Signed.written(self, all: [List<Text>], setting: Str) -> Text {
  setting
    .replace("_", pick(spaces, @space))
    .replace("US", "\0")
    .replace("S", pick(pick(all, @sign), @spelling))
    .replace("\0", "US")
}

// Each has the amount at A. The last two are listed only for the sake of the text beside them.
const amount_places: List<Text> = [
  "The NAME plan is for A only.",
  "> The NAME plan is for A only.",
  "| Plan | Size or price |\n|-|-|\n| Team | A |",
  "## For A\n\nTo export your NAME data, you need to be an owner of the workspace.",
  "1. Sign in to NAME with your work account, and open the main menu.\n2. Pick A.",
]

test "a sign is listed as a number just if it has changed, however it's written" (
  is_currency: Bool,
  setting: u8,
  ours: Signed,
  theirs: Signed,
) {
  (all, settings) = if is_currency {
    (currencies, currency_settings)
  } else {
    (comparing_marks, comparing_settings)
  }

  amounts = [ours, theirs].map(each => each.written(all, pick(settings, setting)))
  has_changed = pick(all, ours.sign) != pick(all, theirs.sign)
  for place in amount_places {
    [usual, changed] = amounts.map(amount => place.replace("NAME", "\0").replace("A", amount))
      else panic("there are two")
    found = found_in([usual.replace("\0", "Pro"), changed.replace("\0", "Kit")]).entries
    expect found.count(near => near.difference is :number) == if has_changed { 1 } else { 0 }

    tag = if usual.has('\0') { `{{> s x="Pro"}}` } else { `{{> s}}` }
    stored = library_with([("s", usual.replace("\0", `{{x}}`))], [tag, tag])
    batch = Batch(stored, numbered([changed.replace("\0", "Kit")]))
    told = found_on_adding(batch).entries
    expect told.any(near => near.difference is :number) == has_changed
  }
}

test "no blank holds a sign" {
  (word, against, setting) = each(
    ("size >", "other", "U 8"),
    ("`<`", "`>`", "U 8"),
    ("`€`", "`£`", "8 U"),
    ("€", "£", "U 8"),
    ("&euro;", "&pound;", "U8"),
  )

  expect fate(word, against, setting) == "0 shared, number listed, merged_facts"
}

test "the > of a quotation or a tag compares nothing" {
  form = each(
    "> X",
    ">X",
    "> > X",
    "- > X",
    "> - > X",
    "> Note\r> X",
    "<b>X</b>",
    "Note<br>X",
    "Note<br/> X",
    "<span title=\"a > b\"\n  class=c>X</span>",
    "<!-- note -->X",
    "<https://example.com> X",
  )

  expect meaning.conflict(form.replace("X", "8 files fit"), "8 files fit") is none
}

// The search and the audit know numbers and negations from the same lists. These tests have lists
// of their own, which mustn't be merged with those.
import ./audit { Violation }
import ./corpus { Corpus }
import ./finding_helpers { listed }
import ./helpers { numbered, policy }
import ./library { Library }
import ./meaning
import ./near_copies
import ./search { Limits }

const numbers: Text = """
  0 7 1.5 1,000 5th S3 ٣ ７ ½ ² Ⅷ
  zero one two three four five six seven eight nine ten eleven twelve thirteen fourteen fifteen
  sixteen seventeen eighteen nineteen twenty thirty forty fifty sixty seventy eighty ninety
  twenty-one hundred hundreds thousand million billion trillion dozen dozens Twelve
  first second third fourth fifth sixth seventh eighth ninth tenth eleventh twelfth thirteenth
  fourteenth fifteenth sixteenth seventeenth eighteenth nineteenth twentieth thirtieth fortieth
  fiftieth sixtieth seventieth eightieth ninetieth hundredth thousandth millionth billionth
  half halves thirds quarter once twice thrice single double triple quadruple percent
  II III IV VI VII VIII IX XI XII
  """

const units: Text = """
  nanoseconds microseconds milliseconds seconds minutes hours days weeks fortnight months years
  decade century centuries secs mins hrs yrs
  hourly daily nightly weekly biweekly fortnightly monthly bimonthly quarterly yearly annual annually
  bytes kilobytes megabytes gigabytes terabytes petabytes kilobits megabits gigabits
  KB MB GB TB PB KiB MiB GiB TiB kbps Mbps Gbps
  """

const negations: Text = """
  no not NOT never none nobody nothing nowhere neither nor non-admin no-one cannot without
  unless except hardly scarcely barely rarely seldom off false unable impossible unavailable
  """

// Each takes a "t" to become a negation.
const contractions: Text = """
  can won don doesn didn isn aren wasn weren hasn haven hadn couldn shouldn wouldn mustn needn
  """

// The apostrophe as it's typed, mistyped or left out, or as a converter to Markdown writes it.
const apostrophes: List<Text> = spell_apostrophes()

fn spell_apostrophes() -> List<Text> {
  var all: List<Text> = ["", "\\'", "\\`", "&rsquo;", "&lsquo;", "&apos;", "&acute;", "&prime;"]
  for mark in "'’‘‛ʼʻ´`′＇".chars {
    code = Int(mark)
    all.append(["{mark}", "&#{code};", "&#0{code};", "&#x{code.to_radix(16, 0)};"])
  }

  all
}

fn request(word: Str) -> Text {
  "Ask your admin about the {word} files that you delete, and we will restore them for you."
}

// Says what becomes of two copies, of which one has a plain word and the other has this. The word
// goes at the U of the setting.
fn fate(word: Str, against: Str = "other", setting: Str = "U") -> Text {
  values: List<Text> = [against, word]
  files = numbered(values.map(value => request(setting.replace("U", value))))
  corpus = Corpus(files)
  plan = search.choose(corpus, Limits {})
  reasons = near_copies.find(corpus, plan, Limits {}).map(near => near.difference.name)
  merged = Library {
    snippets: Map.of_pairs([("s.md", request(setting.replace("U", `{{x}}`)))]),
    articles: numbered(values.map(value => "\{\{> s x=\"{value}\"}}")),
  }

  var verdict: Text = "passed"
  _ = audit.check(files, merged) catch violation { verdict = violation.name }
  "{plan.snippets.size} shared, {reasons.join(" ")} listed, {verdict}"
}

test "a plain word fills a blank" {
  word = each("notes", "often", "Nordic", "tenant", "sentence", "HR", "Noël", "o'clock")
  expect fate(word) == "1 shared,  listed, passed"
}

test "a number or a unit is kept out of a blank by the search and the audit, and is listed" {
  words = "{numbers} {units}".words().list()
  expect words.filter(word => fate(word) != "0 shared, number listed, merged_facts") == []
}

test "so is a negation, however its apostrophe is written" {
  words = negations.words().map(word => "{word}")
    + contractions.words().list().flat_map(verb => apostrophes.map(mark => "{verb}{mark}t"))
  expect words.filter(word => fate(word) != "0 shared, negation listed, merged_facts") == []
}

test "a short step is listed for a contraction, however it's written" {
  lead = "1. Hold the power button until the light blinks, and then let go.\n"
  steps = ["2. Acme supports it.", "2. Zen doesn{each(apostrophes)}t support it."]
  expect listed(steps.map(step => lead + step)) == ["negation: 1.md:2 against 0.md:2"]
}

test "a negation is flagged when a backtick stands for its apostrophe" {
  expect listed(["You can export your files.", "You can`t export your files."])
    == ["negation: 1.md:1 against 0.md:1"]
}

// The words are made up, so that no list of verbs can pass.
test "a word is kept apart from its negative, however the prefix is joined on" (letters: [u8; 3]) {
  word = "q" + letters.map(letter => "{Char('b' + letter % 3)}o").join("")
  for prefix in ["un", "Un", "de", "dis", "DIS", "im", "il", "ir", "non", "anti"] {
    for hyphen in ["", "-", "\u{2010}", "\u{2011}", "\u{ad}"] {
      expect fate("{prefix}{hyphen}{word}", against: word)
        == "0 shared, negation listed, merged_facts"
    }
  }
}

// Every form of each word and of its opposite, written out without the program's lists or rules.
const opposite_forms: List<(Text, Text)> = [
  ("do does did done doing", "undo undoes undid undone undoing"),
  ("allow allows allowed allowing", "block blocks blocked blocking"),
  ("allow allows allowed allowing", "disallow disallows disallowed disallowing"),
  ("allow allows allowed allowing", "deny denies denied denying"),
  ("permit permits permitted", "forbid forbids forbade forbidden forbidding"),
  ("permit permits permitted", "prohibit prohibits prohibited prohibiting"),
  ("use uses using", "avoid avoids avoided avoiding"),
  ("accept accepts accepted accepting acceptance", "reject rejects rejected rejecting rejection"),
  ("show shows showed shown showing", "hide hides hid hidden hiding"),
  ("hide hides hid hidden hiding", "unhide unhides unhid unhidden unhiding"),
  ("require requires required requiring", "optional optionally"),
  ("share shares shared sharing", "unshare unshares unshared unsharing"),
  ("pin pins pinned pinning", "unpin unpins unpinned unpinning"),
  ("use uses used using", "unused"),
  ("verify verifies verified verifying", "unverified"),
  ("compress compresses compressed", "decompress decompresses decompressing"),
]

test "any form of a word differs by a negation from any form of its opposite" {
  (positives, negatives) = each(opposite_forms)
  (positive, negative) = (each(positives.words().list()), each(negatives.words().list()))
  expect listed([policy("Acme", positive), policy("Zen", negative)])
    == ["negation: 1.md:1 against 0.md:1"]
}

test "two forms of one word aren't opposites" {
  (positives, negatives) = each(opposite_forms)
  forms = each(positives, negatives).words().list()
  (first, last) = (forms[0], forms[forms.size - 1])
  if [first, last].all(word => meaning.is_neutral(word)) {
    expect listed([policy("Acme", first), policy("Zen", last)]).is_empty()
  }
}

// The words are made up, so that no list of units can pass.
test "whatever word follows a figure is part of its number" (letters: [u8; 2]) {
  figure = each("9", "1.5", "$5", "20%", "1,000", "5-10", "½", "2nd")
  space = each(" ", "\n", "\u{a0}")
  made_up = letters.map(letter => "q{Char('a' + letter % 26)}")
  expect listed([0, 1].map(at => policy("Acme", "for {figure}{space}{made_up[at]}")))
    == if made_up[0] == made_up[1] { [] } else { ["number: 1.md:1 against 0.md:1"] }
}

test "a month before a figure is part of its number, and is only a name elsewhere" {
  month = each(
    "January February March April May June July August September October November".words().list()
      + "Jan Feb Mar Apr Jun Jul Aug Sep Sept Oct Nov".words().list()
  )

  (dated, december) = ("until X " + each("5", "5th", "2027"), "December")
  expect listed([month, december].map(name => policy("Acme", dated.replace("X", name))))
    == ["number: 1.md:1 against 0.md:1"]
  expect listed([month, december].map(name => policy("Acme", "until {name}"))).is_empty()
}

// How a unit may be set beside its figure. U is the unit.
const unit_settings: List<Text> = [
  "40°U",
  "40 °U",
  "40° U",
  "40&deg;U",
  "40&#176;U",
  "40%U",
  "40€U",
  "40&euro; U",
  "40+U",
  "40&nbsp;U",
  "40&#160;U",
  "40&#xA0;U",
  "40&thinsp;U",
  "40&#8239;U",
  "40\u{2009}U",
  "U$40",
  "U$ 40",
  "U£40",
  "U&pound;40",
  "U$1,000.50",
]

test "a word that only a symbol or a space parts from a figure is part of its number" (letter: u8) {
  unit = "Q{Char('a' + letter % 26)}"
  for setting in unit_settings {
    expect fate(unit, against: "Z", setting: setting) == "0 shared, number listed, merged_facts"
  }
}

test "a word that's merely near a figure fills a blank" {
  setting = each("U $40", "U+40", "40 + U", "40&amp;U", "40, U", "U 40°")
  expect fate("Q", against: "Z", setting: setting) == "1 shared,  listed, passed"
}

test "no blank holds a sign" {
  (word, against, setting) = each(
    ("size >", "other", "U 8"),
    ("`<`", "`>`", "U 8"),
    ("`€`", "`£`", "8 U"),
    ("€", "£", "U 8"),
    ("&euro;", "&pound;", "U8"),
  )

  expect fate(word, against, setting) == "0 shared, number listed, merged_facts"
}

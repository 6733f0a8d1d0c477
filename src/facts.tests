// The search and the audit know numbers and negations from the same lists. These tests have lists
// of their own, which mustn't be merged with those.
import ./audit { Violation }
import ./corpus { Corpus }
import ./helpers { numbered }
import ./library { Library }
import ./near_copies
import ./search { Limits }

const numbers: Text = """
  0 7 1.5 1,000 5th S3 ٣ ７ ½ ² Ⅷ
  zero one two three four five six seven eight nine ten eleven twelve thirteen fourteen fifteen
  sixteen seventeen eighteen nineteen twenty thirty forty fifty sixty seventy eighty ninety
  twenty-one hundred hundreds thousand million billion trillion dozen dozens Twelve
  first second third fourth fifth sixth seventh eighth ninth tenth eleventh twelfth thirteenth
  fourteenth fifteenth sixteenth seventeenth eighteenth nineteenth twentieth thirtieth fortieth
  fiftieth sixtieth seventieth eightieth ninetieth hundredth thousandth millionth billionth
  half halves thirds quarter once twice thrice single double triple quadruple percent
  II III IV VI VII VIII IX XI XII
  """

const units: Text = """
  nanoseconds microseconds milliseconds seconds minutes hours days weeks fortnight months years
  decade century centuries secs mins hrs yrs
  hourly daily nightly weekly biweekly fortnightly monthly bimonthly quarterly yearly annual annually
  bytes kilobytes megabytes gigabytes terabytes petabytes kilobits megabits gigabits
  KB MB GB TB PB KiB MiB GiB TiB kbps Mbps Gbps
  """

const negations: Text = """
  no not NOT never none nobody nothing nowhere neither nor non-admin no-one cannot without
  unless except hardly scarcely barely rarely seldom off false unable impossible unavailable
  """

// Each takes a "t" to become a negation.
const contractions: Text = """
  can won don doesn didn isn aren wasn weren hasn haven hadn couldn shouldn wouldn mustn needn
  """

// The apostrophe as it's typed, mistyped or left out, or as a converter to Markdown writes it.
const apostrophes: List<Text> = [
  "'", "’", "‘", "ʼ", "´", "", "\\'", "&rsquo;", "&apos;", "&#39;", "&#8217;", "&#x27;",
]

fn policy(word: Str) -> Text {
  "Ask your admin about the {word} files that you delete, and we will restore them for you."
}

// Says what becomes of two copies, of which one has a plain word and the other has this.
fn fate(word: Str, against: Str = "other") -> Text {
  values: List<Text> = [against, word]
  files = numbered(values.map(value => policy(value)))
  corpus = Corpus(files)
  plan = search.choose(corpus, Limits {})
  listed = near_copies.find(corpus, plan, Limits {}).map(near => near.difference.name)
  merged = Library {
    snippets: Map.of_pairs([("s.md", policy(`{{x}}`))]),
    articles: numbered(values.map(value => "\{\{> s x=\"{value}\"}}")),
  }

  var verdict: Text = "passed"
  _ = audit.check(files, merged) catch violation { verdict = violation.name }
  "{plan.snippets.size} shared, {listed.join(" ")} listed, {verdict}"
}

test "a plain word fills a blank" {
  word = each("notes", "often", "Nordic", "tenant", "sentence", "HR", "Noël", "o'clock")
  expect fate(word) == "1 shared,  listed, passed"
}

test "a number or a unit is kept out of a blank by the search and the audit, and is listed" {
  words = "{numbers} {units}".words().list()
  expect words.filter(word => fate(word) != "0 shared, number listed, merged_facts") == []
}

test "so is a negation, however its apostrophe is written" {
  words = negations.words().map(word => "{word}")
    + contractions.words().list().flat_map(verb => apostrophes.map(mark => "{verb}{mark}t"))
  expect words.filter(word => fate(word) != "0 shared, negation listed, merged_facts") == []
}

test "a short step is listed for a contraction, however it's written" {
  lead = "1. Hold the power button until the light blinks, and then let go.\n"
  steps = ["2. Acme supports it.", "2. Zen doesn{each(apostrophes)}t support it."]
  corpus = Corpus(numbered(steps.map(step => lead + step)))
  listed = near_copies.find(corpus, search.choose(corpus, Limits {}), Limits {})
  expect listed.map(near => (near.difference, near.places)) == [(:negation, [3])]
}

// The words are made up, so that no list of verbs can pass.
test "a word is kept apart from its negative, however the prefix is joined on" (letters: [u8; 3]) {
  word = "q" + letters.map(letter => "{Char('b' + letter % 3)}o").join("")
  for prefix in ["un", "Un", "de", "dis", "DIS", "im", "il", "ir", "non", "anti"] {
    for hyphen in ["", "-", "\u{2010}", "\u{2011}", "\u{ad}"] {
      expect fate("{prefix}{hyphen}{word}", against: word)
        == "0 shared, negation listed, merged_facts"
    }
  }
}

// These try the judge of gaps, which also asks placement.stet about steps that look alike.
import random
import ./draft
import ./helpers { numbered, pick }
import ./missing_steps { Judge }

// Lists each gap between two articles, as "the extra block's place, and the place after the gap".
fn gaps_in(articles: [Text], limits: Limits = Limits {}) -> List<Text> {
  corpus = Corpus(numbered(articles))
  var judge = Judge(corpus, limits)
  var found = List<Text>()
  for extra in 0..corpus.places.size {
    for next in 0..corpus.places.size {
      is_inside = [extra, extra + 1, next].all(place => corpus.continues(place))
      if is_inside and judge.is_only_difference(Gap { extra, next }) {
        found.push("{corpus.location(extra)} {corpus.location(next)}")
      }
    }
  }

  found
}

const steps_by_letter: Map<Char, Text> = Map.of_pairs([
  ('a', "Connect your device to a computer with the cable that came with NAME."),
  ('b', "Wait until the light on the front of it turns green."),
  ('c', "Restart everything, and then sign in to your NAME account."),
  ('x', "Do not unplug NAME."),
  ('y', "Back up your photos."),
  ('S', "Click **Save**."),
  ('C', "Click **Close**."),
  ('O', "Click **Open**."),
  ('5', "Allow it 5 minutes."),
  ('9', "Allow it 9 minutes."),
])

fn procedure(letters: Str, name: Str) -> Text {
  var text = ""
  for at, letter in letters.char_list() {
    text.add("{at + 1}. {steps_by_letter[letter].replace("NAME", name)}\n")
  }

  text
}

fn gaps_between(first: Str, second: Str) -> List<Text> {
  gaps_in([procedure(first, "Acme"), procedure(second, "Zen Notes")])
}

test "one step between copied ones is a gap, though names and later numbers differ" {
  expect gaps_between("axbc", "abc") == ["0.md:2 1.md:2"]
  expect gaps_between("abc", "abxc") == ["1.md:3 0.md:3"]
  expect gaps_between("axbyc", "abc") == ["0.md:2 1.md:2", "0.md:4 1.md:3"]
}

test "a step at either end, two together, or one that's replaced or moved, isn't a gap" {
  (first, second) = each(
    ("xab", "ab"),
    ("abx", "ab"),
    ("axyb", "ab"),
    ("axb", "ayb"),
    ("axbc", "abxc"),
    ("ax5", "a9"),
    ("SxC", "SC"),
  )

  expect gaps_between(first, second) == [] and gaps_between(second, first) == []
}

test "among steps that look alike, only the one that's missing is a gap" {
  expect gaps_between("aSCOb", "aCOb") == ["0.md:2 1.md:2"]
  expect gaps_between("aSCOb", "aSOb") == ["0.md:3 1.md:3"]
  expect gaps_between("aSCOb", "aSCb") == ["0.md:4 1.md:4"]
  expect gaps_between("aSCb", "aOb") == ["0.md:3 1.md:3"]
  expect gaps_between("abbc", "abc") == ["0.md:3 1.md:3"]
  for (first, second) in [
    ("aSCOb", "aSCOb"),
    ("aSC", "aS"),
    ("SCa", "Ca"),
    ("SCa", "Oa"),
    ("axSCb", "aCb"),
  ] {
    expect gaps_between(first, second) == []
  }
}

test "a step that's replaced isn't a gap, though one form of it looks like its neighbor" {
  expect gaps_between("axCb", "aSCb") == [] and gaps_between("aCxb", "aCSb") == []
  articles = ["in", "out"].map(
    way => "Sign in to Zen Notes.\n\nOpt {way} with Zen Notes.\n\nSign in to Zen Notes."
  )
  expect gaps_in(articles) == []
  expect gaps_between("axC", "aSO") == [] and gaps_between("Cxb", "OSb") == []
}

test "a step is a gap before steps that look alike, though all their labels differ" {
  expect gaps_between("axSCb", "aOOb") == ["0.md:2 1.md:2"]
}

test "one article can have both passages" {
  article = "{procedure("axb", "Acme")}\n## Or\n\n{procedure("ab", "Zen")}"
  expect gaps_in([article]) == ["0.md:2 0.md:8"]
}

// No two of these can stand for each other. Each copy has its own words for those in capitals.
const drawn_blocks: List<Text> = [
  "#. Open **LABEL**.",
  "#. Sign in to NAME with your work account.",
  "#. Go to NAME, and read [LINK](/guide).",
  "#. VERB the notebook; then wait!",
  "#. Allow it COUNT minutes.",
  "#. Choose **NAME**, or (ORDER).",
  "Something else is written here (in a paragraph)",
  "## Use NAME",
  "```\nrun NAME\n```",
  "| Plan |\n|-|\n| Team |",
]

const drawn_words: List<(Text, List<Text>)> = [
  ("NAME", ["Acme", "Acme", "Zen Notes", "Acme Pro"]),
  ("LABEL", ["Privacy", "Shared files"]),
  ("LINK", ["the guide", "our notes"]),
  ("VERB", ["Lock", "Lock", "Share", "Unlock"]),
  ("ORDER", ["this or that", "that or this"]),
  ("COUNT", ["5", "5", "5", "9"]),
]

// Steps count on from 1, or else all have that number.
fn drawn_article(choices: [Int], words: [u8; 6], counts_on: Bool) -> Text {
  var text = ""
  for at, choice in choices {
    text.add(drawn_blocks[choice].replace("#.", "{if counts_on { at + 1 } else { 1 }}.") + "\n\n")
  }

  for at, (placeholder, values) in drawn_words {
    text = text.replace(placeholder, pick(values, words[at]))
  }

  text
}

// Whether a draft of the two articles, which have `size` blocks each, can take in `cut` and the
// block before it.
fn can_be_shared(corpus: Corpus, size: Int, cut: Int, limits: Limits) -> Bool {
  for first in 0..cut {
    var both = draft.Draft.of([first, size + first], limits.max_blanks) else panic("there are two")
    while both.grow(corpus, List.filled(size * 2, false)) is :grown {
      if first + both.length > cut and both.is_worthwhile(corpus, limits.min_words) { return true }
    }
  }

  false
}

type MinWords = Size where it <= 30
type MaxBlanks = Size where it <= 4

// The search's own drafts say what would have been shared, given copies that have the same blocks.
test "a block is a gap just if the passages around it would make a snippet" (
  seed: u32,
  words: [[u8; 6]; 2],
  min_words: MinWords,
  max_blanks: MaxBlanks,
) {
  var rng = random.new(seed), choices = List.filled_by(drawn_blocks.size, at => at)
  rng.shuffle(edit choices)
  size = 1 + rng.below(6)
  (kept, cut, longer) = (choices[..size], rng.below(size + 1), rng.below(2))
  with_extra = kept[..cut] + [choices[size]] + kept[cut..]

  limits = Limits { min_words, max_blanks }
  agreeing = Corpus(numbered([0, 1].map(at => drawn_article(kept, words[at], counts_on: false))))
  articles = [0, 1].map(
    at => drawn_article(if at == longer { with_extra } else { kept }, words[at], counts_on: true)
  )
  corpus = Corpus(numbered(articles))
  (extra, next) = if longer == 0 { (cut, size + 1 + cut) } else { (size + cut, cut) }
  expect gaps_in(articles, limits)
    == if can_be_shared(agreeing, size, cut, limits) {
      ["{corpus.location(extra)} {corpus.location(next)}"]
    } else {
      []
    }
}

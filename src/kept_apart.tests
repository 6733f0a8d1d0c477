// If only a number or a negation keeps a copy out of a snippet, the report says where.
import ./finding_helpers { Found, found_in, listed }
import ./helpers { numbered, pasted, pick, sign_in }
import ./search { Limits }

// A block with a fact at X, the usual and the changed fact, and how they differ.
const fact_changes: List<(Text, Text, Text, Text)> = [
  ("NAME X export attachments.", "can", "cannot", "negation"),
  ("NAME X export THINGS.", "can", "cannot", "negation"),
  ("NAME X export.", "can", "can **not**", "negation"),
  ("NAME X ZIP files.", "supports", "doesn't support", "negation"),
  ("NAME X LINK.", "really needs", "does not really need", "negation"),
  ("NAME has X access.", "full", "no", "negation"),
  ("X NAME.", "Restart", "Do not restart", "negation"),
  ("X **LABEL**.", "Select", "Don’t select", "negation"),
  ("X **LABEL**.", "Check", "Uncheck", "negation"),
  ("X **LABEL** in NAME.", "Enable", "Disable", "negation"),
  ("X NAME.", "Always use", "Avoid using", "negation"),
  ("Turn X **LABEL**.", "on", "off", "negation"),
  ("Choose **LABEL X**.", "on", "off", "negation"),
  ("NAME X **LABEL**.", "shows", "hides", "negation"),
  ("Opt X with NAME.", "in", "out", "negation"),
  ("Turn **LABEL** X.", "on and NAME off", "off and NAME on", "negation"),
  ("Allow NAME X.", "5 minutes", "10 minutes", "number"),
  ("Allow NAME X.", "a minute", "two hours", "number"),
  ("NAME: X", "5 MiB", "5 GiB", "number"),
  ("NAME costs X.", "$5", "€5", "number"),
  ("NAME holds X THINGS.", "unlimited", "1,000", "number"),
  ("Open the X tab in NAME.", "last", "second", "number"),
  ("Update NAME by X.", "Jan. 5", "March 5", "number"),
  ("See [NAME](/X).", "v1", "v2", "number"),
  ("NAME and **LABEL** X work on phones or tablets in NAME.", "can", "never", "negation"),
  ("NAME: X, 10 users, 30 days, 4 teams, $5 monthly", "5 GB", "8 GB", "number"),
  ("```\nX\n```", "enable", "disable", "negation"),
  ("| X |\n|-|", "Shown", "Hidden", "negation"),
]

const neighbors: List<Text> = [
  "Open **LABEL**.",
  "Choose **MENU**.",
  "Sign in to NAME.",
  "Go to NAME, and read LINK.",
  "Select the THINGS that you want, and then click **Export**.",
  "Wait for 5 minutes.",
  "## Use NAME",
]

type Choices = List<u8> where it.size <= 2

// The search itself says what would have been shared, by running on copies that agree on the fact.
test "a fact is flagged wherever its block would otherwise have been shared" (
  before: Choices,
  after: Choices,
  ours: [u8; 5],
  theirs: [u8; 5],
) {
  set_time_limit(120s)
  [head, tail] = [before, after].map(choices => choices.map(choice => pick(neighbors, choice)))
    else panic("there are two sides")

  for (block, usual, changed, difference) in fact_changes {
    (agreeing, stale) =
      (head + [block.replace("X", usual)] + tail, head + [block.replace("X", changed)] + tail)
    corpus = Corpus(numbered([pasted(agreeing, ours), pasted(agreeing, theirs)]))
    is_taken = search.choose(corpus, Limits {}).is_taken
    if not is_taken[head.size] or not is_taken[agreeing.size + head.size] { continue }

    for copies in [[agreeing, stale], [stale, agreeing]] {
      articles = [pasted(copies[0], ours), pasted(copies[1], theirs)]
      expect_flagged_once(articles, head.size * 2 + 1, difference)
    }
  }
}

// A drawn neighbor can be a near copy as well, so this allows other listings, and other partners.
fn expect_flagged_once(articles: [Text], line: Int, difference: Str) {
  Found { corpus, entries } = found_in(articles)
  on_line = entries.filter(near => near.places.any(place => corpus.places[place].line == line))
  expect on_line.any(near => near.difference.name == difference)
  expect on_line.count(near => corpus.places[near.usual].line == line) <= 1
}

test "a changed fact is flagged in the first or the only block of a passage" {
  rest = "\n2. Click **Start export**, and wait for the email with your link."
  expect listed(["1. Restart Acme.{rest}", "1. Do not restart Zen.{rest}"])
    == ["negation: 1.md:1 against 0.md:1"]
  expect listed([
    "You can move **Shared files** from Acme Mail to your Acme Mail archive.",
    "You cannot move **Team notebooks** from Zen Notes to your Zen Notes archive.",
  ]) == ["negation: 1.md:1 against 0.md:1"]
}

test "each of several changed steps is flagged, even if none is left as it was" {
  acme = "1. Turn on **Shared files**.\n2. Allow Acme Mail 5 minutes.\n3. Enable **Sync**."
  zen = "1. Turn off **Team notebooks**.\n2. Allow Zen Notes 9 minutes.\n3. Disable **Backup**."
  expect listed([acme, zen]) == [
    "negation: 1.md:1 against 0.md:1",
    "number: 1.md:2 against 0.md:2",
    "negation: 1.md:3 against 0.md:3",
  ]
}

test "the stale one of three short steps is flagged, wherever it comes" {
  (usual, changed) = each(("Turn on", "Turn off"), ("Check", "Uncheck"), ("Uncheck", "Check"))
  stale = each(0..3)
  articles = [0, 1, 2].map(at => {
    label = ["Shared files", "Team notebooks", "Saved drafts"][at]
    sign_in("Acme", "2. {if at == stale { changed } else { usual }} **{label}**.")
  })

  expect listed(articles).filter(near => near.starts_with("negation"))
    == ["negation: {stale}.md:2 against {if stale == 0 { 1 } else { 0 }}.md:2"]
}

test "a changed fact is flagged in a renumbered passage" {
  zen = sign_in("Zen", "3. Allow Zen Notes 10 minutes.").replace("1. ", "2. ")
  expect listed([sign_in("Acme", "2. Allow Acme Mail 5 minutes."), zen])
    == ["layout: 1.md:1 against 0.md:1", "number: 1.md:2 against 0.md:2"]
}

test "a step is flagged only where it's in a copied passage" {
  stale = "2. Allow Zen Notes 10 minutes."
  usual = sign_in("Acme", "2. Allow Acme Mail 5 minutes.")
  articles = ["1. Unplug it.\n{stale}", usual, usual, usual, sign_in("Acme", stale)]
  expect listed(articles) == ["number: 4.md:2 against 1.md:2 of 3"]
}

test "steps that would need too many blanks aren't copies" {
  expect listed([
    "1. Open **Folders**.\n2. Turn on **Shared files**.\n3. Click **Save**.",
    "1. Tap **Profile**.\n2. Turn off **Team notebooks**.\n3. Click **Done**.",
  ]).is_empty()
}

test "a step that a number keeps out of a blank is listed, though the number is the same" {
  links = ["[Acme Mail](/v2/inbox)", "[Zen Notes](/v2/notebooks)"]
  expect listed(links.map(link => sign_in("Acme", "2. Open {link}.")))
    == ["wording: 1.md:2 against 0.md:2"]
}

// One article's copy of a passage, which may lack its first or its last block.
data Copy { names: [u8; 5], is_stale: Bool, lacks_first: Bool, lacks_last: Bool }
type Copies = List<Copy> where it.size <= 6
type FactChange = Size where it < 28
type MinWords = Size where it <= 30
type MaxBlanks = Size where it <= 4

expect FactChange.of(fact_changes.size - 1) is not none

// Returns the articles, and the place in each of the block that has the fact.
fn copied(head: [Text], fact: FactChange, tail: [Text], copies: [Copy]) -> (List<Text>, List<Int>) {
  (block, usual, changed, _) = fact_changes[fact]
  var articles = List<Text>(), places = List<Int>(), count = 0
  for each in copies {
    before = head.last_items(if each.lacks_first { max(head.size - 1, 0) } else { head.size })
    after = tail.first_items(if each.lacks_last { max(tail.size - 1, 0) } else { tail.size })
    blocks = before + [block.replace("X", if each.is_stale { changed } else { usual })] + after
    articles.push(pasted(blocks, each.names))
    places.push(count + before.size)
    count += blocks.size
  }

  (articles, places)
}

fn neighbor(choice: u8) -> Text { pick(neighbors, choice) }

test "of any copies that only a fact keeps apart, one is flagged, whatever the limits" (
  before: Choices,
  fact: FactChange,
  after: Choices,
  copies: Copies,
  min_words: MinWords,
  max_blanks: MaxBlanks,
) {
  limits = Limits { min_words, max_blanks }
  (head, tail) = (before.map(neighbor), after.map(neighbor))
  (articles, places) = copied(head, fact, tail, copies)
  flagged = found_in(articles, limits).entries
    .filter(near => near.difference.name == fact_changes[fact].3)
    .flat_map(near => near.places)

  is_listed = places.map(place => flagged.has(place))

  // The search says which would have been shared, by running on copies that agree on the fact.
  var trials: List<List<Int>> = [List.filled_by(copies.size, at => at)]
  for second in 0..copies.size {
    for first in 0..second { trials.push([first, second]) }
  }

  for trial in trials {
    (agreeing, at) =
      copied(head, fact, tail, trial.map(each => Copy { ..copies[each], is_stale: false }))
    for draft in search.choose(Corpus(numbered(agreeing)), limits).snippets {
      for offset in 0..draft.length {
        sharing = draft.starts.filter_map(start => trial[try at.find(start + offset)])
        if sharing.any(each => copies[each].is_stale != copies[sharing[0]].is_stale) {
          expect sharing.any(each => is_listed[each])
        }
      }
    }
  }
}

// These have no word in common with each other or with a fact's block, apart from names.
const unlike_neighbors: List<Text> = [
  "Look under **MENU** for whatever else matters here today.",
  "Launch NAME from your home screen.",
  "Hold on for 5 more seconds while everything loads up.",
  "Finally press **Done**.",
]

test "nothing else is flagged, and nothing else is listed unless its names differ" (
  fact: FactChange,
  drawn: Copies,
  has_same_names: Bool,
  min_words: MinWords,
  max_blanks: MaxBlanks,
) {
  limits = Limits { min_words, max_blanks }
  var copies = drawn
  for edit each in copies {
    if has_same_names { each.names = drawn[0].names }
    each.names[4] = 0  // THINGS may follow a figure, and would then be a second fact.
  }

  (articles, places) = copied(unlike_neighbors[..2], fact, unlike_neighbors[2..], copies)
  Found { corpus, entries } = found_in(articles, limits)
  for near in entries {
    usual = corpus.places[near.usual].article
    for place in near.places {
      article = corpus.places[place].article
      expect place - places[article] == near.usual - places[usual]
      if place == places[article] and copies[article].is_stale != copies[usual].is_stale {
        expect near.difference.name == fact_changes[fact].3
      } else {
        expect near.difference is :wording
          and corpus.places[place].wording != corpus.places[near.usual].wording
      }
    }
  }
}

test "a number and its unit may stand for two words" {
  steps = ["Acme holds 1,000 contacts.", "Zen Notes holds unlimited invoices."]
  expect listed(steps.map(step => sign_in("Acme", "2. {step}")))
    == ["number: 1.md:2 against 0.md:2"]
}

// Neither pair has enough words in common, but the search would join them through the third step.
test "a stale step is flagged if it would be shared by way of another article" {
  (usual, stale) = ("Zen Notes can export invoices.", "Acme cannot export contacts.")

  // The first of these is a near copy of the stale step by itself, and a closer one.
  (third, closest) =
    each(("Acme can export invoices.", "2.md:1"), ("Zen Notes can export contacts.", "0.md:2"))
  articles = [sign_in("Acme", "2. {usual}"), sign_in("Acme", "2. {stale}")]
  expect listed(articles).is_empty()
  expect listed(articles + ["2. {third}"]).has("negation: 1.md:2 against {closest}")
}

// Drawn copies seldom need more than three blanks.
test "steps that need four blanks are copies if four are allowed" {
  lead = "1. Open **LABEL** in NAME, choose **MENU**, and then read LINK before you go on.\n"
  articles = [
    pasted([lead + "2. Restart NAME."], [0; 5]),
    pasted([lead + "2. Never restart NAME."], [1; 5]),
  ]

  limits = Limits { min_words: 18, max_blanks: each(3, 4) }
  found = found_in(articles, limits).entries
  expect found.any(near => near.difference is :negation) == (limits.max_blanks == 4)
}

// A step with a fact at X, the usual and the changed fact. WHO and WHICH differ between copies.
const wordy_changes: List<(Text, Text, Text)> = [
  ("Ask WHO X.", "today", "in 5 days"),
  ("Ask WHO X.", "now", "after two hours"),
  ("Ask WHO X.", "soon", "by March 5"),
  ("Share WHICH notebookX with WHO.", "", " for 5 days"),
  ("Pin WHICH notebookX on WHO.", "", " until 5 PM"),
  ("X WHICH notebook for WHO.", "Lock", "Unlock"),
  ("Open WHICH notebook X WHO.", "with", "without"),
  ("WHO X open WHICH notebook.", "can", "cannot"),
]

test "a fact is flagged whichever small words come with it, or differ beside it" {
  (step, usual, changed) = each(wordy_changes)
  var versions = List<Text>()
  for who in ["Acme", "Zen Notes", "an admin", "the app", "[our team](/team)"] {
    for which in ["a", "the", "Acme"] {
      versions.push_unique(step.replace("WHO", who).replace("WHICH", which))
    }
  }

  var missed = List<List<Text>>()
  for ours in versions {
    for theirs in versions {
      is_shared = [usual, changed].all(fact => {
        corpus = Corpus(
          numbered([ours, theirs].map(each => sign_in("Acme", "2. " + each.replace("X", fact))))
        )
        search.choose(corpus, Limits {}).is_taken[1]
      })

      if not is_shared { continue }
      steps = [ours.replace("X", usual), theirs.replace("X", changed)]
      found = listed(steps.map(each => sign_in("Acme", "2. {each}")))
      if not found.any(near => near.cut(':').0 is "number" | "negation") { missed.push(copy steps) }
    }
  }

  expect missed == []
}

test "two steps aren't copies just because they have the same long name" {
  steps = "Launch NAME from your home screen.\n\nUpdate NAME by Jan. 5."
  articles = ["Zen Notes", "Acme"].map(name => steps.replace("NAME", name))
  expect listed(articles, Limits { min_words: 0, max_blanks: 2 }).is_empty()
}

import ./finding_helpers { listed }
import ./helpers { pasted, pick }
import ./meaning

fn policy(product: Str, rule: Str) -> Text {
  "{product} keeps the files that you delete {rule}, so ask your admin to restore them."
}

test "the rarer version is flagged, with the reason" {
  (rule, reason) = each(
    ("for 60 days", "number"),
    ("for 30 days or not", "negation"),
    ("for about 30 days", "wording"),
    ("for\n30 days", "layout"),
  )

  articles = [policy("Acme", rule), policy("Acme", "for 30 days"), policy("Zen", "for 30 days")]
  expect listed(articles) == ["{reason}: 0.md:1 against 1.md:1 of 2"]
}

test "two snippets that differ by a number are flagged once" {
  newer = ["Acme", "Zen", "Kit"].map(product => policy(product, "for 30 days"))
  older = ["Acme", "Orb"].map(product => policy(product, "for 60 days"))
  expect listed(newer).is_empty()
  expect listed(older + newer) == ["number: 0.md:1 1.md:1 against 2.md:1 of 3"]
}

test "a short step is flagged only within a copied passage" {
  lead = "1. Hold the power button until the light blinks.\n"
  expect listed([lead + "2. Lock it.", lead + "2. Unlock it."])
    == ["negation: 1.md:2 against 0.md:2"]
  expect listed([lead + "2. Lock it.", "1. Go.\n2. Unlock it."]).is_empty()
}

test "facts are flagged in short sentences, tables and code samples" {
  text = each(
    "Refunds take up to 5 days.",
    "| Plan | Seats |\n|-|-|\n| Team plan | 5 |",
    "```\nacme sync --all --retries 5\n```",
  )
  expect listed([text, text.replace("5", "7")]) == ["number: 1.md:1 against 0.md:1"]
}

test "a step's own number isn't reported as a changed fact" {
  expect listed(["1. " + policy("Acme", "here"), "2. " + policy("Zen", "here")])
    == ["layout: 1.md:1 against 0.md:1"]
}

// Every form of each word and of its opposite, written out without the program's lists or rules.
const opposite_forms: List<(Text, Text)> = [
  ("do does did done doing", "undo undoes undid undone undoing"),
  ("allow allows allowed allowing", "block blocks blocked blocking"),
  ("allow allows allowed allowing", "disallow disallows disallowed disallowing"),
  ("allow allows allowed allowing", "deny denies denied denying"),
  ("permit permits permitted", "forbid forbids forbade forbidden forbidding"),
  ("permit permits permitted", "prohibit prohibits prohibited prohibiting"),
  ("use uses using", "avoid avoids avoided avoiding"),
  ("accept accepts accepted accepting acceptance", "reject rejects rejected rejecting rejection"),
  ("show shows showed shown showing", "hide hides hid hidden hiding"),
  ("hide hides hid hidden hiding", "unhide unhides unhid unhidden unhiding"),
  ("require requires required requiring", "optional optionally"),
  ("share shares shared sharing", "unshare unshares unshared unsharing"),
  ("pin pins pinned pinning", "unpin unpins unpinned unpinning"),
  ("use uses used using", "unused"),
  ("verify verifies verified verifying", "unverified"),
  ("compress compresses compressed", "decompress decompresses decompressing"),
]

test "any form of a word differs by a negation from any form of its opposite" {
  (positives, negatives) = each(opposite_forms)
  (positive, negative) = (each(positives.words().list()), each(negatives.words().list()))
  expect listed([policy("Acme", positive), policy("Zen", negative)])
    == ["negation: 1.md:1 against 0.md:1"]
}

test "two forms of one word aren't opposites" {
  (positives, negatives) = each(opposite_forms)
  forms = each(positives, negatives).words().list()
  (first, last) = (forms[0], forms[forms.size - 1])
  if [first, last].all(word => meaning.is_neutral(word)) {
    expect listed([policy("Acme", first), policy("Zen", last)]).is_empty()
  }
}

// The words are made up, so that no list of units can pass.
test "whatever word follows a figure is part of its number" (letters: [u8; 2]) {
  figure = each("9", "1.5", "$5", "20%", "1,000", "5-10", "½", "2nd")
  space = each(" ", "\n", "\u{a0}")
  units = letters.map(letter => "q{Char('a' + letter % 26)}")
  expect listed([0, 1].map(at => policy("Acme", "for {figure}{space}{units[at]}")))
    == if units[0] == units[1] { [] } else { ["number: 1.md:1 against 0.md:1"] }
}

test "a month before a figure is part of its number, and is only a name elsewhere" {
  month = each(
    "January February March April May June July August September October November".words().list()
      + "Jan Feb Mar Apr Jun Jul Aug Sep Sept Oct Nov".words().list()
  )

  (dated, december) = ("until X " + each("5", "5th", "2027"), "December")
  expect listed([month, december].map(name => policy("Acme", dated.replace("X", name))))
    == ["number: 1.md:1 against 0.md:1"]
  expect listed([month, december].map(name => policy("Acme", "until {name}"))).is_empty()
}

// The drawn steps have fewer than ten words, and no facts but those in `fact_words`.
const short_steps: List<Text> = [
  "Turn on **LABEL**.",
  "Turn off **LABEL**.",
  "Turn off **LABEL** for NAME.",
  "Restart NAME.",
  "Never restart NAME.",
  "Never restart the THINGS of NAME.",
  "Allow NAME 5 minutes.",
  "Allow NAME 10 minutes.",
  "Allow the THINGS 10 minutes.",
  "Export the THINGS of NAME.",
  "Never export the THINGS.",
  "Wait 5 minutes.",
]

const fact_words: List<Text> = ["off", "never", "5", "10", "minutes"]

// Restates the rule on near copies, for blocks that are too short to share or to list as reworded.
fn is_worth_listing(first: Str, second: Str) -> Bool {
  [ours, theirs] = [first, second].map(step => {
    step.lower_ascii().words().map(word => "{word.trim_chars(ascii_set("*."))}")
  }) else panic("there are two steps")

  facts = [ours, theirs].map(words => words.filter(word => fact_words.has(word)))
  others = [ours, theirs].map(words => Set.of(words.filter(word => not fact_words.has(word))))
  needed = max(max(others[0].size, others[1].size) * 2 / 3, 1)
  facts[0] != facts[1]
    and max(ours.size, theirs.size) >= 5
    and others[0].intersection(others[1]).size >= needed
}

test "a short step among unrelated text is listed only if it's a near copy by itself" (
  ours: [u8; 5],
  theirs: [u8; 5],
) {
  set_time_limit(120s)
  for first in short_steps {
    for second in short_steps {
      steps = [pasted([first], ours), pasted([second], theirs)]
      articles = [
        "Teammates see only what you choose to give them.\n\n{steps[0]}\n\nType each address.",
        "Background syncing drains a phone quickly while traveling.\n\n{steps[1]}\n\nClose it.",
      ]

      found = listed(articles).map(near => near.cut(' ').1 else "")
      expect found
        == if is_worth_listing(steps[0], steps[1]) { ["1.md:3 against 0.md:3"] } else { [] }
    }
  }
}

// The other passes take these for the same words in another order.
test "a negation that has only moved is flagged" {
  expect listed(["Acme does not only sync notes.", "Acme does only not sync notes."])
    == ["negation: 1.md:1 against 0.md:1"]
  expect listed(["Acme does only not sync notes.", "Acme does not only sync notes."])
    == ["negation: 1.md:1 against 0.md:1"]
}

test "a changed fact is flagged in text that only resembles a link definition, or follows one" {
  lead = each("- [Trash][bin]: ", "- [ ] Check [Trash]: ", "[^note]: ", "[bin]: /trash\n")
  articles = ["for 30 days", "for 60 days"].map(rule => lead + policy("Acme", rule))
  line = lead.count("\n") + 1
  expect listed(articles) == ["number: 1.md:{line} against 0.md:{line}"]
}

// None of these hides the line below it from a reader.
const lines_above: List<Text> = [
  "",
  "# Title",
  "Title\n===",
  "## Part",
  "Some text.\n",
  "***",
  "```\ncode\n```",
  "<!-- a note -->",
  "[a]: /b",
  "[a]: <b c> 'd'",
  "[a]:\n  /b\n  \"c\"",
]

const line_openings: List<Text> = [
  "[a]", "[a](b)", "[^a]", "[ ]", "[", "]", ":", ": ", " ", "**", "\"", "(", "<b>", "!", "|",
  "Note",
]

type Openings = List<u8> where it.size <= 4

test "a changed fact is flagged in any sentence that a reader sees" (drawn: Openings) {
  opening = drawn.map(choice => pick(line_openings, choice)).join("")
  for above in lines_above {
    for marker in ["", "- ", "1. ", "> "] {
      lead = "{above}\n{marker}{opening} "
      articles = ["for 30 days", "for 60 days"].map(rule => lead + policy("Acme", rule))
      expect listed(articles).map(near => near.cut(':').0) == ["number"]
    }
  }
}

test "a negation is flagged when a backtick stands for its apostrophe" {
  expect listed(["You can export your files.", "You can`t export your files."])
    == ["negation: 1.md:1 against 0.md:1"]
}

test "a number is flagged when only its sign or the case of its unit has changed" {
  (first, second) = each(("5Mb", "5MB"), ("<5 GB", ">5 GB"), ("1:2", "1/2"), ("–5", "5"))
  expect listed([first, second].map(limit => "Uploads are capped at {limit} each."))
    == ["number: 1.md:1 against 0.md:1"]
}

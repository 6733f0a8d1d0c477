// What's listed as a near copy at all. The tests of the later passes are beside those passes.
import ./finding_helpers { listed }
import ./helpers { pasted, pick, policy }

test "the rarer version is flagged, with the reason" {
  (rule, reason) = each(
    ("for 60 days", "number"),
    ("for 30 days or not", "negation"),
    ("for about 30 days", "wording"),
    ("for\n30 days", "layout"),
  )

  articles = [policy("Acme", rule), policy("Acme", "for 30 days"), policy("Zen", "for 30 days")]
  expect listed(articles) == ["{reason}: 0.md:1 against 1.md:1 of 2"]
}

test "two snippets that differ by a number are flagged once" {
  newer = ["Acme", "Zen", "Kit"].map(product => policy(product, "for 30 days"))
  older = ["Acme", "Orb"].map(product => policy(product, "for 60 days"))
  expect listed(newer).is_empty()
  expect listed(older + newer) == ["number: 0.md:1 1.md:1 against 2.md:1 of 3"]
}

test "a short step is flagged only within a copied passage" {
  lead = "1. Hold the power button until the light blinks.\n"
  expect listed([lead + "2. Lock it.", lead + "2. Unlock it."])
    == ["negation: 1.md:2 against 0.md:2"]
  expect listed([lead + "2. Lock it.", "1. Go.\n2. Unlock it."]).is_empty()
}

test "facts are flagged in short sentences, tables and code samples" {
  text = each(
    "Refunds take up to 5 days.",
    "| Plan | Seats |\n|-|-|\n| Team plan | 5 |",
    "```\nacme sync --all --retries 5\n```",
  )
  expect listed([text, text.replace("5", "7")]) == ["number: 1.md:1 against 0.md:1"]
}

test "a step's own number isn't reported as a changed fact" {
  expect listed(["1. " + policy("Acme", "here"), "2. " + policy("Zen", "here")])
    == ["layout: 1.md:1 against 0.md:1"]
}

// The drawn steps have fewer than ten words, and no facts but those in `fact_words`.
const short_steps: List<Text> = [
  "Turn on **LABEL**.",
  "Turn off **LABEL**.",
  "Turn off **LABEL** for NAME.",
  "Restart NAME.",
  "Never restart NAME.",
  "Never restart the THINGS of NAME.",
  "Allow NAME 5 minutes.",
  "Allow NAME 10 minutes.",
  "Allow the THINGS 10 minutes.",
  "Export the THINGS of NAME.",
  "Never export the THINGS.",
  "Wait 5 minutes.",
]

const fact_words: List<Text> = ["off", "never", "5", "10", "minutes"]

// Restates the rule on near copies, for blocks that are too short to share or to list as reworded.
fn is_worth_listing(first: Str, second: Str) -> Bool {
  [ours, theirs] = [first, second].map(step => {
    step.lower_ascii().words().map(word => "{word.trim_chars(ascii_set("*."))}")
  }) else panic("there are two steps")

  facts = [ours, theirs].map(words => words.filter(word => fact_words.has(word)))
  others = [ours, theirs].map(words => Set.of(words.filter(word => not fact_words.has(word))))
  needed = max(max(others[0].size, others[1].size) * 2 / 3, 1)
  facts[0] != facts[1]
    and max(ours.size, theirs.size) >= 5
    and others[0].intersection(others[1]).size >= needed
}

test "a short step among unrelated text is listed only if it's a near copy by itself" (
  ours: [u8; 5],
  theirs: [u8; 5],
) {
  set_time_limit(120s)
  for first in short_steps {
    for second in short_steps {
      steps = [pasted([first], ours), pasted([second], theirs)]
      articles = [
        "Teammates see only what you choose to give them.\n\n{steps[0]}\n\nType each address.",
        "Background syncing drains a phone quickly while traveling.\n\n{steps[1]}\n\nClose it.",
      ]

      found = listed(articles).map(near => near.cut(' ').1 else "")
      expect found
        == if is_worth_listing(steps[0], steps[1]) { ["1.md:3 against 0.md:3"] } else { [] }
    }
  }
}

test "a changed fact is flagged in text that only resembles a link definition, or follows one" {
  lead = each("- [Trash][bin]: ", "- [ ] Check [Trash]: ", "[^note]: ", "[bin]: /trash\n")
  articles = ["for 30 days", "for 60 days"].map(rule => lead + policy("Acme", rule))
  line = lead.count("\n") + 1
  expect listed(articles) == ["number: 1.md:{line} against 0.md:{line}"]
}

// None of these hides the line below it from a reader.
const lines_above: List<Text> = [
  "",
  "# Title",
  "Title\n===",
  "## Part",
  "Some text.\n",
  "***",
  "```\ncode\n```",
  "<!-- a note -->",
  "[a]: /b",
  "[a]: <b c> 'd'",
  "[a]:\n  /b\n  \"c\"",
]

const line_openings: List<Text> = [
  "[a]", "[a](b)", "[^a]", "[ ]", "[", "]", ":", ": ", " ", "**", "\"", "(", "<b>", "!", "|",
  "Note",
]

type Openings = List<u8> where it.size <= 4

test "a changed fact is flagged in any sentence that a reader sees" (drawn: Openings) {
  opening = drawn.map(choice => pick(line_openings, choice)).join("")
  for above in lines_above {
    for marker in ["", "- ", "1. ", "> "] {
      lead = "{above}\n{marker}{opening} "
      articles = ["for 30 days", "for 60 days"].map(rule => lead + policy("Acme", rule))
      expect listed(articles).map(near => near.cut(':').0) == ["number"]
    }
  }
}

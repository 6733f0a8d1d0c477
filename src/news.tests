import ./finding_helpers { found_on_adding }
import ./helpers { library_with, numbered, pick }
import ./library { Files, Library }
import ./reuse

// The old snippets have gained their uses, as they have when the command looks for near copies.
fn batch_after_reuse(stored: Library, added: Files) -> Batch {
  var batch = Batch(stored, added)
  gained = reuse.find(batch)
  batch.uses.append(gained)
  batch
}

// The new articles are n0.md, n1.md and so on.
fn told(stored: Library, added: [Text]) -> List<Text> {
  files = Map.of_pairs(numbered(added).map((path, text) => ("n{path}", text)))
  found_on_adding(batch_after_reuse(stored, files)).described()
}

fn upload(size: Int) -> Text { "Each upload may be as large as {size} MB on the free plan." }

test "an entry is kept only if a new article is on one side of it" {
  stored = library_with([], [upload(25), upload(25), upload(10)])
  expect told(stored, ["Hello"]).is_empty()
  expect told(stored, [upload(50)]) == ["number: n0.md:1 against a0.md:1 of 2"]
  expect told(stored, [upload(10)]) == ["number: a2.md:1 n0.md:1 against a0.md:1 of 2"]
  expect told(stored, [upload(25)]) == ["number: a2.md:1 against a0.md:1 n0.md:1 of 3"]
}

test "text inside an old snippet is compared, at its line in the full article" {
  (first, middle, last) = (
    "Connect your device to a computer with the cable.",
    "Back up!",
    "Wait until the light turns green.",
  )
  tags: Text = `{{> s}}` + "\n\n" + `{{> t}}`
  stored = library_with(
    [("s", "{first}\n\n{middle}\n\n{last}"), ("t", upload(25))],
    [tags, tags, "{first}\n\n{last}"],
  )
  expect told(stored, ["Hello"]).is_empty()
  expect told(stored, [upload(50)]) == ["number: n0.md:1 against a0.md:7 of 2"]
  expect told(stored, ["{first}\n\n{middle}\n\n{last}"])
    == ["removed: a2.md:3 against a0.md:3 n0.md:3 of 3"]
}

// Two articles use the snippet s, with these values for its blank x.
fn with_snippet(body: Str, values: [Text]) -> Library {
  library_with([("s", body)], values.map(value => "\{\{> s x=\"{value}\"}}"))
}

test "a new copy of an old snippet is listed for a changed fact, however short the snippet is" {
  (body, copy_of_it, reason) = each(
    (`Allow {{x}} 5 minutes.`, "Allow Orbit 9 minutes.", "number"),
    (`Then restart {{x}}.`, "Then restart Orbit 365.", "number"),
    (`Then restart {{x}}.`, "Then never restart Orbit.", "negation"),
    (`Then click **{{x}}**.`, "Then click **Unlock**.", "negation"),
  )

  against = if copy_of_it.contains("Unlock") { "a1.md:1" } else { "a0.md:1" }
  expect told(with_snippet(body, ["Share", "Lock"]), [copy_of_it])
    == ["{reason}: n0.md:1 against {against} of 2"]
}

test "a short block isn't listed unless the whole snippet is there" {
  stored = with_snippet(`Open {{x}}.` + "\n\nWait 5 minutes.", ["Acme", "Zen"])
  expect told(stored, ["Open Orbit.\n\nWait 9 minutes."])
    == ["number: n0.md:3 against a0.md:3 of 2"]
  expect told(stored, ["Wait 9 minutes.", "Go home.\n\nWait 9 minutes.", "Open Orbit."]).is_empty()
  expect told(with_snippet(`Restart {{x}}.`, ["Acme", "Zen"]), ["Never close Acme."]).is_empty()
}

// A block of a snippet, with the facts that a copy may have in its place.
const drawn_blocks: List<List<Text>> = [
  ["Wait 5 minutes.", "Wait 9 minutes.", "Wait 5 hours.", "Do not wait 5 minutes."],
  ["- Turn on **X**.", "- Turn off **X**.", "- Never turn on **X**.", "- Turn on **X 2**."],
  ["X can export Y.", "X can't export Y.", "X can no longer export Y.", "X can export 9 Y."],
  ["Ask X by March 5.", "Ask X by May 5.", "Ask X by March 6.", "Don't ask X by March 5."],
  ["Lock X, Y and Z.", "Unlock X, Y and Z.", "Lock X, Y and Z twice.", "Lock X, not Y and Z."],
  ["## Pay $5", "## Pay €5", "## Pay $6", "## Don't pay $5"],
  [
    "```\nsync --retries 5\n```",
    "```\nsync --retries 7\n```",
    "```\nsync --no-retries 5\n```",
    "```\nsync --retries -5\n```",
  ],
  [
    "Items stay in the X trash for 30 days, and are then removed for good.",
    "Items stay in the X trash for 60 days, and are then removed for good.",
    "Items stay in the X trash for 30 days, and aren't then removed for good.",
    "Items stay in the X trash for a month, and are then removed for good.",
  ],
]

const drawn_values: List<Text> = [
  "Acme",
  "Zen Notes",
  "your own billing team",
  "[the guide](/a/b)",
  "the files",
]

type Blocks = List<u8> where 1 <= it.size <= 3

// A copy has its own values, and may have one block with another fact.
data DrawnCopy { values: [u8; 3], block: u8, fact: u8 }

type Copies = List<DrawnCopy> where it.size <= 4
type MinWords = Size where it <= 40
type MaxBlanks = Size where it <= 3

fn filled(text: Str, values: [Text]) -> Text {
  text.replace("Z", "\0").replace("X", values[0]).replace("Y", values[1]).replace("\0", values[2])
}

fn DrawnCopy.value_texts(self) -> List<Text> { @values.map(value => pick(drawn_values, value)) }

fn DrawnCopy.text(self, forms: [List<Text>]) -> Text {
  changed = Int(@block) % forms.size
  blocks =
    List.filled_by(forms.size, at => forms[at][if at == changed { Int(@fact) % 4 } else { 0 }])
  filled(blocks.join("\n\n"), @value_texts())
}

test "a new copy with another fact never uses the old snippet, and the report names its block" (
  blocks: Blocks,
  uses: [DrawnCopy; 2],
  old_copies: Copies,
  new_copies: Copies,
  limits: (MinWords, MaxBlanks),
) {
  forms = Set.of(blocks.map(block => pick(drawn_blocks, block))).keys()
  usual = forms.map(form => form[0]).join("\n\n")
  tags = uses.map(use => {
    values = [0, 1, 2]
      .filter(at => usual.contains(["X", "Y", "Z"][at]))
      .map(at => " b{at}=\"{use.value_texts()[at]}\"")
    "\{\{> s{values.join("")}}}"
  })

  body = filled(usual, [`{{b0}}`, `{{b1}}`, `{{b2}}`])
  stored = library_with([("s", body)], tags + old_copies.map(each => each.text(forms)))
  batch = batch_after_reuse(stored, numbered(new_copies.map(each => each.text(forms))))
  options = Limits { min_words: limits.0, max_blanks: limits.1 }
  named = found_on_adding(batch, options).entries
    .filter(near => near.difference.is_fact())
    .flat_map(near => near.places + [near.usual] + near.new_usuals)

  // The new articles come first, and each has a place for each block.
  for article, each in new_copies {
    if each.fact % 4 == 0 { continue }
    expect not batch.uses.any(use => use.article == article)
    expect named.has(article * forms.size + Int(each.block) % forms.size)
  }

  // With low limits, the search for near copies may list one block of the snippet against another.
  // This pass lists only what has changed.
  for near in stale_copies.find(batch, List.filled(batch.corpus.places.size, false)) {
    for place in near.places {
      each = new_copies[place / forms.size]
      expect each.fact % 4 != 0 and place % forms.size == Int(each.block) % forms.size
    }
  }
}

import server/scenarios
import ./command_helpers { expect_in_report, nothing_shared, step_heading, with_extracted }
import ./finding_helpers { Found }
import ./helpers { numbered, pick }
import ./report { Report }

// A procedure with these steps in the middle of it.
fn update(name: Str, middle: [Text]) -> Text {
  steps = ["Connect your device to {name} with the cable."]
    + middle
    + ["Wait until the light turns green."]
  var text = ""
  for at, step in steps { text.add("{at + 1}. {step.replace("NAME", name)}\n") }
  text
}

fn listed_steps(articles: [Text]) -> List<Text> {
  corpus = Corpus(numbered(articles))
  Found { entries: find(corpus, Limits {}), corpus }.described()
}

test "the rarer form is listed once, wherever its files come" {
  (acme, zen) = (update("Acme", ["Do not unplug NAME."]), update("Zen", ["Do not unplug NAME."]))
  (orb, kit) = (update("Orb", []), update("Kit", []))
  expect listed_steps([orb, acme, kit, zen, zen]) == ["removed: 0.md:2 2.md:2 against 1.md:2 of 3"]
  expect listed_steps([acme, orb, zen, kit, kit]) == ["added: 0.md:2 2.md:2 against 1.md:2 of 3"]
}

test "the copies of another passage don't count, though the blocks at the gap are the same" {
  (lead, other) = (
    "Connect your device to a computer with the cable.",
    "Sign in to the portal with your work account.",
  )
  (whole, short) =
    ("\n\nClick **Save**.\n\nTake a break!\n\nClose it.", "\n\nClick **Save**.\n\nClose it.")
  expect listed_steps([lead + short, lead + whole, lead + whole, other + short, other + short])
    == ["removed: 0.md:5 against 1.md:5 of 2"]
}

// What a copy may have in the middle. None of these can stand for another.
const middles: List<List<Text>> = [
  [],
  ["Lock NAME."],
  ["Unlock NAME."],
  ["Files are kept for 30 days."],
  ["Files are kept for 60 days."],
]

type Middle = Size where it < 5
type Drawn = List<(Middle, u8)> where it.size <= 8

test "each copy is listed once, against the commonest form that one step parts it from" (
  drawn: Drawn,
) {
  forms = drawn.map(((middle, _)) => middle)
  articles =
    drawn.map(((middle, name)) => update(pick(["Acme", "Zen Notes", "Orb"], name), middles[middle]))

  // A tie goes to the form that comes first.
  commonest_first = Set.of(forms).keys().sorted_by(form => -forms.count(each => each == form))
  var expected = List<Text>()
  for rank, form in commonest_first {
    usual = commonest_first[..rank].first_where(other => (other == 0) != (form == 0)) else continue
    locations =
      List.filled_by(forms.size, at => at).filter(at => forms[at] == form).map(at => "{at}.md:2")
    first = forms.find(usual) else panic("some copy has it")
    count = forms.count(each => each == usual)
    expected.push(
      "{if form == 0 { "removed" } else { "added" }}: {locations.join(" ")} against {first}.md:2"
        + if count == 1 { "" } else { " of {count}" }
    )
  }

  expect listed_steps(articles).sorted() == expected.sorted()
}

// Three of these can stand for each other, with a blank.
const step_texts: List<Text> = [
  "Connect your device with the cable.",
  "Wait until the light turns green.",
  "Click **Save** at the top.",
  "Click **Close** at the top.",
  "Click **Open** at the top.",
  "Restart everything, and sign in again.",
]

// What may be indented below a step. X is the step's own word.
const details: List<Text> = [
  "- This can take a while.",
  "- Ask about X:\n  - at the desk",
  "![](same.png)",
  "![](X.png)",
  "Look for X here.",
  "```\nrun X\n```",
]

type Details = List<u8> where it.size <= 2

data DrawnStep { text: Text, details: List<Text> }

fn DrawnStep.written(self, marker: Str, indent: Str) -> Text {
  below = @details.map(detail => "\n\n{indent}{detail.replace("\n", "\n{indent}")}")
  "{marker} {@text}{below.join("")}"
}

type Removed = Size where it <= 2

// Steps that share a detail can make a short passage by chance. Only one that reaches the text
// before or after them has this many words.
const long_passage = 50

test "one missing step is listed once with all that's below it, and two together aren't" (
  drawn: [Details; 6],
  cut: u8,
  removed: Removed,
  style: u8,
  is_longer_first: Bool,
) {
  expect_only_the_removed_step(drawn, cut, removed, style, is_longer_first)
}

// Longer runs of the test above found these.
test "a sub-point isn't taken for a copy of the one below another step" {
  cases: List<([Details; 6], u8, Removed)> = [
    ([[], [], [0], [1], [], []], 3, 2),
    ([[1, 0], [1], [], [], [], []], 1, 1),
    ([[], [], [], [0, 4], [4], []], 3, 1),
    ([[], [], [], [0], [0], []], 2, 2),
    ([[], [], [0, 1], [1], [0], []], 2, 1),
  ]

  for (drawn, cut, removed) in cases { expect_only_the_removed_step(drawn, cut, removed, 0, false) }
}

fn expect_only_the_removed_step(
  drawn: [Details; 6],
  cut: u8,
  removed: Removed,
  style: u8,
  is_longer_first: Bool,
) {
  steps = List.filled_by(drawn.size, at => DrawnStep {
    text: step_texts[at],
    details: Set.of(drawn[at].map(choice => pick(details, choice)))
      .map(detail => detail.replace("X", "q".repeat(at + 1))),
  })

  first = Int(cut) % (steps.size - removed + 1)
  (marker, indent) = pick([("#.", "   "), ("#.", "    "), ("-", "  "), ("#)", "\t")], style)
  [longer, shorter] = [steps, steps[..first] + steps[first + removed..]].map(all => {
    List.filled_by(all.size, at => all[at].written(marker.replace("#", "{at + 1}"), indent))
  }) else panic("there are two")

  (before, after) = ("Hello, ".repeat(long_passage), "Goodbye! ".repeat(long_passage))
  articles = [longer, shorter].map(all => "{before}\n\n{all.join("\n\n")}\n\n{after}")
  corpus = Corpus(numbered(if is_longer_first { articles } else { articles.reversed() }))
  found = find(corpus, Limits { min_words: long_passage })
  if removed != 1 {
    expect found.is_empty()
    return
  }

  line = 3 + longer[..first].sum(step => step.count("\n") + 2)
  marked = if is_longer_first { "⟦{longer[first]} → ⟧" } else { "⟦ → {longer[first]}⟧" }
  text = Report { snippets: [], near_copies: found, left_out: [] }.markdown(corpus)
  expect found.size == 1 and text.contains("### 1.md:{line}\n\nCompare 0.md:{line}.\n")
  expect text.contains(marked)
}

// Each letter is a step, and a capital has a picture and a sub-point below it.
fn with_details(letters: Str) -> Text {
  letters.char_list()
    .map(letter => {
      text = step_texts[[0, 1, 2, 5][Int(letter.lower_ascii()) - Int('a')]]
      if letter is 'a'..='z' {
        "- {text}"
      } else {
        "- {text}\n\n  ![](a.png)\n\n  - Mind {letter}."
      }
    })
    .join("\n\n")
}

test "a whole step isn't listed at either end, or if it has moved or is replaced" {
  (first, second) =
    each(("Abc", "bc"), ("ABC", "AB"), ("aBcd", "acBd"), ("ABCD", "ACBD"), ("ABD", "ACD"))
  expect listed_steps([with_details(first), with_details(second)]) == []
}

test "the copies that have a whole step are counted together" {
  (whole, short) = (with_details("aBd"), with_details("ad"))
  expect listed_steps([short, whole, whole]) == ["removed: 0.md:3 against 1.md:3 of 2"]
  expect listed_steps([whole, short, short]) == ["added: 0.md:3 against 1.md:3 of 2"]
}

test "a sub-point that's missing by itself is listed by itself" {
  whole = with_details("aBd")
  expect listed_steps([whole, whole.replace("\n\n  - Mind B.", "")])
    == ["removed: 1.md:7 against 0.md:7"]
}

const firmware_steps: List<Text> = [
  "Connect your device to a computer with the cable.",
  "Open NAME, and choose **Update firmware**.",
  "Wait until the light on the front turns green.",
  "Restart the device, and sign in to your account.",
]

// The steps have bullets or numbers.
fn firmware(product: Str, steps: [Text], is_numbered: Bool = false) -> Text {
  var text = "# Update {product}\n\n"
  for at, step in steps {
    text.add(if is_numbered { "{at + 1}. " } else { "- " })
    text.add("{step.replace("NAME", product)}\n")
  }

  text
}

test "a copy that lacks a step is listed, and not as a negation" with scenarios {
  warned = firmware_steps[..2] + ["Do not unplug the device."] + firmware_steps[2..]
  with_extracted(
    [("acme.md", firmware("Acme", warned)), ("zen.md", firmware("Zen", firmware_steps))],
    "4 copies with 2 snippets, which saves 30 words",
    "1 near copy, 0",
    () => expect_in_report([
      step_heading
        + "### zen.md:5\n\nCompare acme.md:5.\n\n"
        + "This was removed:\n\n```\n⟦- Do not unplug the device. → ⟧\n```\n",
    ]),
  )
}

test "an added step is listed besides the step that it renumbers" with scenarios {
  longer = firmware_steps[..2] + ["Back up your photos."] + firmware_steps[2..3]
  with_extracted(
    [
      ("acme.md", firmware("Acme", firmware_steps[..3], is_numbered: true)),
      ("zen.md", firmware("Zen", longer, is_numbered: true)),
    ],
    "2 copies with 1 snippet, which saves 14 words",
    "2 near copies, 0",
    () => expect_in_report([
      step_heading
        + "### zen.md:5\n\nCompare acme.md:5.\n\n"
        + "This was added:\n\n```\n⟦ → 3. Back up your photos.⟧\n```\n",
      "other step numbers or spacing\n\n### zen.md:6\n\nCompare acme.md:5.\n",
    ]),
  )
}

fn closing(product: Str, middle: Str) -> Text {
  "# Close your {product} account\n\n"
    + "You can close your account from the profile page whenever you like.\n\n{middle}"
    + "We send you an email when the account has been closed for good.\n"
}

test "a copy that lacks a paragraph is listed against the commoner ones" with scenarios {
  middle = "Shared folders are deleted after 30 days.\n\n"
  with_extracted(
    [
      ("acme.md", closing("Acme", "")),
      ("orbit.md", closing("Orbit", middle)),
      ("zen.md", closing("Zen", middle)),
    ],
    "2 copies with 1 snippet, which saves 32 words",
    "1 near copy, 0",
    () => expect_in_report([
      step_heading + "### acme.md:5\n\nCompare orbit.md:5 and 1 more like it.\n",
    ]),
  )
}

test "a step isn't listed at the end of a passage, or in one that's too short" with scenarios {
  with_extracted(
    [
      ("acme.md", firmware("Acme", firmware_steps + ["Put the cable back in its box."])),
      ("zen.md", firmware("Zen", firmware_steps)),
      ("photos.md", "# Photos\n\n- Click **Save**.\n- Back up your photos.\n- Close the app.\n"),
      ("themes.md", "# Themes\n\n- Click **Save**.\n- Close the app.\n"),
    ],
    "2 copies with 1 snippet, which saves 30 words",
    "0 near copies, 0",
    () => {},
  )
}

test "a missing step is listed with its sub-point and its picture" with scenarios {
  (first, last) = ("1. Sign in to Acme with your work account.", "Choose a format for the file.")
  step = "2. Back up your data.\n\n   - This can take a while.\n\n   ![Backup](backup.png)"
  with_extracted(
    [("a.md", "{first}\n\n{step}\n\n3. {last}\n"), ("b.md", "{first}\n\n2. {last}\n")],
    nothing_shared,
    "1 near copy, 0",
    () => expect_in_report([
      step_heading
        + "### b.md:3\n\nCompare a.md:3.\n\nThis was removed:\n\n```\n⟦{step} → ⟧\n```\n",
    ]),
  )
}

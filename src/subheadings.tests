import ./finding_helpers { listed }
import ./helpers { owners }

// Makes an article of each text, in the form X, with the same paragraph below it.
fn above_owners(form: Str, texts: [Text]) -> List<Text> {
  texts.map(text => "{form.replace("X", text)}\n\n{owners}")
}

const reworded: List<Text> = [
  "Export your contacts to a file",
  "Export all your contacts to a file",
]

const subheading_forms: List<Text> = ["## X", "##  X", "###### X ##", "X\n---"]

test "subheadings that are only worded or written differently aren't listed" {
  expect listed(
    above_owners(each(subheading_forms), reworded[..1])
      + above_owners(each(subheading_forms), [each(reworded)])
  ).is_empty()
}

test "other blocks are listed, against each other and against a subheading" {
  form = each("X", "**X**", "- X", "> ## X", "```\n## X\n```", "| X |\n|-|", "X\n***", "- X\n---")
  forms = each([form, form], ["## X", form], [form, "## X"])
  expect listed(above_owners(forms[0], reworded[..1]) + above_owners(forms[1], reworded[1..]))
    == ["wording: 1.md:1 against 0.md:1"]
}

test "an entry stays whole if the same text is a subheading in only some of its places" {
  [usual, changed] = reworded.map(text => "  {text}\n---\n\n{owners}") else panic("there are two")
  step = "- Go.\n\n"
  expect listed([usual, usual, changed, changed]).is_empty()
  expect listed([usual, usual, changed, step + changed])
    == ["wording: 2.md:1 3.md:3 against 0.md:1 of 2"]
  expect listed([usual, step + usual, changed]) == ["wording: 2.md:1 against 0.md:1 of 2"]
}

test "subheadings that differ by a number or a negation are still listed" {
  (usual, changed, reason) = each(
    ("Export up to 500 contacts", "Export up to 900 contacts", "number"),
    ("Step 2: Export your contacts", "Step 3: Export all your contacts", "number"),
    ("Pay $5", "Pay $6", "number"),
    ("If you can export contacts", "If you can't export contacts", "negation"),
    ("Lock Acme", "Unlock Zen", "negation"),
  )

  expect listed(above_owners(each(subheading_forms), [usual, changed]))
    == ["{reason}: 1.md:1 against 0.md:1"]
}

test "a subheading that a number keeps out of a snippet is listed, though the number is the same" {
  heading = each("Open X", "Export all of your contacts and their photos from X to a file")
  links: List<Text> = ["[Acme](/v2/inbox)", "[Zen](/v2/notebooks)"]
  expect listed(above_owners("## {heading}", links)) == ["wording: 1.md:1 against 0.md:1"]
}

test "a reworded subheading isn't listed for a number that it shares with the others" {
  headings: List<Text> = [
    "Export 500 contacts to a file",
    "Export 500 contacts to a file",
    "How to export 500 contacts to a file",
    "Export 900 contacts to a file",
  ]

  expect listed(above_owners("## X", headings[..3])).is_empty()
  expect listed(above_owners("## X", headings)) == ["number: 3.md:1 against 0.md:1 of 2"]
}

test "a subheading that one copy lacks is listed, even if another subheading follows it" {
  rest =
    "## Getting support\n\nIf you still need help, contact the support team from your profile page."
  expect listed(["{owners}\n\n## Troubleshooting\n\n{rest}", "{owners}\n\n{rest}"])
    == ["removed: 1.md:3 against 0.md:3"]
}

import server/scenarios { read_file }
import ./command_helpers {
  expect_in_report, nothing_shared, step_heading, with_extracted, wording_heading,
}
import ./finding_helpers { listed }
import ./helpers { owners }

// Makes an article of each text, in the form X, with the same paragraph below it.
fn above_owners(form: Str, texts: [Text]) -> List<Text> {
  texts.map(text => "{form.replace("X", text)}\n\n{owners}")
}

const reworded: List<Text> = [
  "Export your contacts to a file",
  "Export all your contacts to a file",
]

const subheading_forms: List<Text> = ["## X", "##  X", "###### X ##", "X\n---"]

test "subheadings that are only worded or written differently aren't listed" {
  expect listed(
    above_owners(each(subheading_forms), reworded[..1])
      + above_owners(each(subheading_forms), [each(reworded)])
  ).is_empty()
}

test "other blocks are listed, against each other and against a subheading" {
  form = each("X", "**X**", "- X", "> ## X", "```\n## X\n```", "| X |\n|-|", "X\n***", "- X\n---")
  forms = each([form, form], ["## X", form], [form, "## X"])
  expect listed(above_owners(forms[0], reworded[..1]) + above_owners(forms[1], reworded[1..]))
    == ["wording: 1.md:1 against 0.md:1"]
}

test "an entry stays whole if the same text is a subheading in only some of its places" {
  [usual, changed] = reworded.map(text => "  {text}\n---\n\n{owners}") else panic("there are two")
  step = "- Go.\n\n"
  expect listed([usual, usual, changed, changed]).is_empty()
  expect listed([usual, usual, changed, step + changed])
    == ["wording: 2.md:1 3.md:3 against 0.md:1 of 2"]
  expect listed([usual, step + usual, changed]) == ["wording: 2.md:1 against 0.md:1 of 2"]
}

test "subheadings that differ by a number or a negation are still listed" {
  (usual, changed, reason) = each(
    ("Export up to 500 contacts", "Export up to 900 contacts", "number"),
    ("Step 2: Export your contacts", "Step 3: Export all your contacts", "number"),
    ("Pay $5", "Pay $6", "number"),
    ("If you can export contacts", "If you can't export contacts", "negation"),
    ("Lock Acme", "Unlock Zen", "negation"),
  )

  expect listed(above_owners(each(subheading_forms), [usual, changed]))
    == ["{reason}: 1.md:1 against 0.md:1"]
}

test "a subheading that a number keeps out of a snippet is listed, though the number is the same" {
  heading = each("Open X", "Export all of your contacts and their photos from X to a file")
  links: List<Text> = ["[Acme](/v2/inbox)", "[Zen](/v2/notebooks)"]
  expect listed(above_owners("## {heading}", links)) == ["wording: 1.md:1 against 0.md:1"]
}

test "a reworded subheading isn't listed for a number that it shares with the others" {
  headings: List<Text> = [
    "Export 500 contacts to a file",
    "Export 500 contacts to a file",
    "How to export 500 contacts to a file",
    "Export 900 contacts to a file",
  ]

  expect listed(above_owners("## X", headings[..3])).is_empty()
  expect listed(above_owners("## X", headings)) == ["number: 3.md:1 against 0.md:1 of 2"]
}

test "a subheading that one copy lacks is listed, even if another subheading follows it" {
  rest =
    "## Getting support\n\nIf you still need help, contact the support team from your profile page."
  expect listed(["{owners}\n\n## Troubleshooting\n\n{rest}", "{owners}\n\n{rest}"])
    == ["removed: 1.md:3 against 0.md:3"]
}

const acme_export = "# Acme Mail\n\n## Export your contacts to a file\n\n"

test "look-alike subheadings aren't counted, and leave no section behind" with scenarios {
  zen = "# Zen Notes\n\n## Export all your contacts to a file\n\n"
  replaced = "2 copies with 1 snippet, which saves 13 words"
  with_extracted(
    [("acme.md", "{acme_export}{owners}\n"), ("zen.md", "{zen}{owners}\n")],
    replaced,
    "0 near copies, 0",
    () => {
      expect read_file("out/articles/zen.md") == zen + `{{> export-data-need}}` + "\n"
      expect read_file("out/report.md")?.contains("original articles.\n\n## Snippets\n") == true
    },
  )
}

test "look-alike subheadings may be at any level, or underlined" with scenarios {
  with_extracted(
    [
      ("acme.md", "{acme_export}{owners}\n"),
      ("orbit.md", "# Orbit Drive\n\n### Export your contacts to a file\n\n{owners}\n"),
      ("zen.md", "# Zen Notes\n\nExport all your contacts to a file\n---\n\n{owners}\n"),
    ],
    "3 copies with 1 snippet, which saves 26 words",
    "0 near copies, 0",
    () => {},
  )
}

test "like subheadings count toward the passage around a short near copy" with scenarios {
  zen = "# Zen Notes\n\n## How to export your contacts to a file\n\n"
  with_extracted(
    [
      ("acme.md", acme_export + "Pick a format, and wait for the download.\n"),
      ("zen.md", zen + "Pick a format, and then wait for the download.\n"),
    ],
    nothing_shared,
    "1 near copy, 0",
    () => expect_in_report([wording_heading + "### zen.md:5\n\nCompare acme.md:5.\n"]),
  )
}

test "a line in bold is listed against a subheading" with scenarios {
  with_extracted(
    [
      ("acme.md", "{acme_export}{owners}\n"),
      ("zen.md", "# Zen Notes\n\n**Export your contacts to a file**\n\n{owners}\n"),
    ],
    "2 copies with 1 snippet, which saves 13 words",
    "1 near copy, 0",
    () => expect_in_report([wording_heading + "### zen.md:3\n\nCompare acme.md:3.\n"]),
  )
}

test "a copy that lacks a subheading is listed" with scenarios {
  help = "If you still need help, contact the support team from your profile page.\n"
  with_extracted(
    [
      ("acme.md", "# Acme Mail\n\n{owners}\n\n## Getting support\n\n{help}"),
      ("zen.md", "# Zen Notes\n\n{owners}\n\n{help}"),
    ],
    "4 copies with 2 snippets, which saves 26 words",
    "1 near copy, 0",
    () => expect_in_report([
      step_heading + "### zen.md:5\n\nCompare acme.md:5.\n",
      "⟦## Getting support → ⟧",
    ]),
  )
}

test "a subheading can be part of a snippet, and have a blank" with scenarios {
  [acme, zen] = ["Acme Mail", "Zen Notes"].map(
    product => "# {product}\n\n## Export your contacts from {product}\n\n{owners}\n"
  ) else panic("there are two")
  with_extracted(
    [("acme.md", acme), ("zen.md", zen)],
    "2 copies with 1 snippet, which saves 15 words",
    "0 near copies, 0",
    () => {
      expect read_file("out/snippets/export-contacts-export.md")
        == `## Export your contacts from {{product}}` + "\n\n{owners}\n"
    },
  )
}

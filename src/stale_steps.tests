import server/scenarios { read_file }
import ./command_helpers { nothing_shared, with_extracted }

// These tests run extract on a procedure in which one step's number or negation has changed.

// An article whose introduction and steps were pasted from another. Its third step is on line 7.
fn export_article(product: Str, third_step: Str) -> Text {
  """
    # Export from {product}

    To export your data, you need to be an owner of the workspace.

    1. Sign in to {product} with your work account.
    2. Open **Settings**, and choose **Export**.
    3. {third_step}
    4. Click **Start export**, and wait for the email with your download link.

    """
}

fn expect_third_step_flagged(acme: Str, zen: Str, fact: Str) {
  replaced = "4 copies with 2 snippets, which saves 38 words"
  articles: List<(Text, Text)> = [
    ("acme.md", export_article("Acme Mail", acme)),
    ("zen.md", export_article("Zen Notes", zen)),
  ]
  with_extracted(articles, replaced, "1 near copy, 1", () => {
    expect read_file("out/articles/acme.md")?.contains("\n3. {acme}\n") == true
    expect read_file("out/articles/zen.md")?.contains("\n3. {zen}\n") == true
    listing = "differ by a {fact}\n\n### zen.md:7\n\nCompare acme.md:7.\n"
    expect read_file("out/report.md")?.contains(listing) == true
  })
}

test "steps that differ by a form of an opposite stay separate, and are flagged" with scenarios {
  (acme, zen) = each(
    ("allows", "blocks"),
    ("shows", "hides"),
    ("has shown", "has hidden"),
    ("accepted", "rejected"),
  )

  expect_third_step_flagged(
    "Make sure that your browser {acme} downloads.",
    "Make sure that your browser {zen} downloads.",
    "negation",
  )
}

test "steps that differ by a unit or a month stay separate, and are flagged" with scenarios {
  (step, acme, zen) = each(
    ("Exports run each night at X.", "9 PM", "9 AM"),
    ("Download your old exports before X.", "January 5", "March 5"),
    ("The export should be ready in X.", "5 mins", "5 hrs"),
    ("The export should be ready in X.", "5 business days", "5 calendar days"),
    ("Each file in the export can hold X.", "5 MiB", "5 GiB"),
    ("You have to pay X for each export.", "5 USD", "5 EUR"),
    ("You can export from X at a time.", "5 Acme accounts", "5 Orbit accounts"),
  )

  expect_third_step_flagged(step.replace("X", acme), step.replace("X", zen), "number")
}

test "a step's own number has no unit" with scenarios {
  acme = export_article("Acme Mail", "Acme Mail keeps exports for 30 days.")
  zen = export_article("Zen Notes", "Zen Notes keeps exports for 30 days.")
  replaced = "2 copies with 1 snippet, which saves 48 words"
  with_extracted([("acme.md", acme), ("zen.md", zen)], replaced, "0 near copies, 0", () => {
    expect read_file("out/snippets/export-data-need.md")?.contains(`3. {{product}} keeps`) == true
  })
}

test "a stale step is flagged when its names or labels differ too" with scenarios {
  (acme, zen, fact) = each(
    ("Acme Mail can export attachments.", "Zen Notes cannot export attachments.", "negation"),
    ("Turn on **Shared files**.", "Turn off **Team notebooks**.", "negation"),
    ("Allow Acme Mail 5 minutes.", "Allow Zen Notes 10 minutes.", "number"),
    ("Restart Acme.", "Do not restart Zen.", "negation"),
    ("Acme Mail supports ZIP files.", "Zen Notes doesn't support ZIP files.", "negation"),
    ("Sign in to Orbit Drive Pro.", "Sign out of Zen Notes.", "negation"),
    ("Select **Privacy**.", "Don’t choose **Security**.", "negation"),
    ("Acme Mail has access.", "Zen Notes doesn't have access.", "negation"),
    ("Acme Mail can export.", "Zen Notes can no longer export.", "negation"),
    ("Acme Mail should be open.", "Zen Notes must not be open.", "negation"),
    ("Check **Privacy**.", "Uncheck **Security**.", "negation"),
  )

  expect_third_step_flagged(acme, zen, fact)
}

test "a stale step is flagged at the end of its passage" with scenarios {
  acme = export_article("Acme Mail", "Allow Acme Mail 5 minutes.").cut_text("4. ").0
  zen = export_article("Zen Notes", "Allow Zen Notes 10 minutes.").cut_text("4. ").0
  with_extracted(
    [("acme.md", acme), ("zen.md", zen)],
    "2 copies with 1 snippet, which saves 25 words",
    "1 near copy, 1",
    () => {
      expect read_file("out/articles/zen.md")?.ends_with("3. Allow Zen Notes 10 minutes.\n") == true
      expect read_file("out/report.md")?.contains("differ by a number\n\n### zen.md:7\n") == true
    },
  )
}

test "steps that look alike aren't flagged in passages that aren't copies" with scenarios {
  acme = """
    # Share a folder

    Teammates see only what you choose to give them.

    1. Right-click the folder.
    2. Turn on **Shared files**.
    3. Type each person's address.

    """
  zen = """
    # Save battery

    Background syncing drains a phone quickly while traveling.

    1. Tap your profile picture.
    2. Turn off **Team notebooks**.
    3. Close the app.

    """
  with_extracted([("acme.md", acme), ("zen.md", zen)], nothing_shared, "0 near copies, 0", () => {})
}

test "steps that differ by a hyphenated prefix stay separate, and are flagged" with scenarios {
  (acme, zen) = each(("Check", "Un-check"), ("Select", "De-select"))
  expect_third_step_flagged(
    "{acme} the box by your name.",
    "{zen} the box by your name.",
    "negation",
  )
}

test "steps that differ by a scale, a currency or a unit after an entity stay separate"
    with scenarios {
  (step, acme, zen) = each(
    ("Keep the drive below 40°X.", "C", "F"),
    ("You have to pay X$5 for each export.", "US", "CA"),
    ("Exports run each night at 9&#160;X.", "PM", "AM"),
  )

  expect_third_step_flagged(step.replace("X", acme), step.replace("X", zen), "number")
}

test "a negation that runs into an address doesn't stop the run" with scenarios {
  expect_third_step_flagged(
    "You can@mention anyone outside your team.",
    "You canʼt@mention anyone outside your team.",
    "negation",
  )
}

test "a stale step is flagged when a small word changes as well" with scenarios {
  (acme, zen, fact) = each(
    ("Ask Acme today.", "Ask Zen Notes in 5 days.", "number"),
    ("Lock a notebook in Acme.", "Unlock the notebook from Acme.", "negation"),
  )

  expect_third_step_flagged(acme, zen, fact)
}

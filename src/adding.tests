// These tests run the real main's `add` on a simulated machine.
import server/scenarios {
  CommandResult, check_all_or_nothing, check_concurrent, read_file, run_command, write_file,
}
import ./command_helpers { expect_in_report, expect_summary, failure, step_heading, with_files }
import ./helpers { owners }

fn retention(app: Str, days: Int = 30) -> Text {
  "Items stay in the {app} trash for {days} days, and are then removed for good.\n"
}

fn help(app: Str) -> Text {
  "If you still need help, contact the {app} support team from your profile page.\n"
}

fn tag(name: Str, app: Str) -> Text { "\{\{> {name} app=\"{app}\"}}\n" }

// A library with one snippet, which two articles use.
fn retention_library(name: Str = "retention") -> List<(Text, Text)> {
  [
    ("lib/snippets/{name}.md", retention(`{{app}}`)),
    ("lib/articles/acme.md", "# Acme Mail\n\n" + tag(name, "Acme Mail")),
    ("lib/articles/zen.md", "# Zen Notes\n\n" + tag(name, "Zen Notes")),
  ]
}

fn with_new_article(text: Str, scene: fn()) {
  with_files(retention_library() + [("new/orbit.md", "# Orbit Drive\n\n{text}")], scene)
}

test "add writes one library, and names the other files of both inputs" with scenarios {
  with_new_article(help("Orbit Drive"), () => {
    write_file("new/sub/kit.md", help("Kit"))
    for path in [
      "report.md", "notes.md", ".git/x", "art/a.png", "snippets/a.txt", "articles/.b.md",
    ] {
      write_file("lib/{path}", [0xff])
    }

    write_file("new/logo.png", [0xff])
    expect run_command("add lib new/ out").stdout == """
      Added 2 articles to a library of 2.
      Replaced 0 copies with 0 old snippets, which saves 0 words.
      Replaced 2 copies with 1 new snippet, which saves 11 words.
      Found 0 near copies, 0 with a different number or negation.
      Left out 6 other files or folders.
      The details are in out/report.md.

      """
    expect read_file("out/report.md")?.ends_with("""
      - lib/.git
      - lib/art/a.png
      - lib/notes.md
      - lib/snippets/a.txt
      - lib/articles/.b.md
      - new/logo.png

      """)
      == true
    for (path, text) in retention_library() {
      expect read_file(path) == text and read_file(path.replace("lib/", "out/")) == text
    }

    expect run_command("expand out back").stdout == "Expanded 4 articles.\n"
    expect read_file("back/sub/kit.md") == help("Kit")
    expect read_file("back/zen.md") == "# Zen Notes\n\n" + retention("Zen Notes")
  })
}

test "new articles that are kept inside the library's folder aren't called left out"
    with scenarios {
  with_files(retention_library() + [("lib/next/kit.md", "Hello")], () => {
    expect not run_command("add lib lib/next out").stdout.contains("Left out")
    expect read_file("out/articles/kit.md") == "Hello"
  })
}

test "the options limit new snippets" with scenarios {
  option = each("--max-blanks 0", "--min-words 16")
  with_new_article(help("Orbit") + "\n" + help("Kit"), () => {
    expect run_command("add lib new out {option}").stdout.contains("0 copies with 0 new snippets")
  })
}

test "the rules for folders apply to both inputs" with scenarios {
  with_new_article("Hello", () => {
    write_file("bare/snippets/a.txt", "")
    write_file("bare/articles/a.txt", "")
    write_file("binary/a.md", [0xff])
    write_file("full/mine.md", "mine")
    for (arguments, message) in [
      ("lib new lib/out", "the output can't be inside the input"),
      ("lib new new/out", "the output can't be inside the input"),
      ("lib new full", "full: it already exists"),
      ("lib nowhere out", "nowhere: no such file or folder"),
      ("new lib out", "new/snippets: no such file or folder"),
      ("lib bare out", "bare: found no .md or .markdown articles"),
      ("bare new out", "bare/articles: found no .md or .markdown articles"),
      ("lib binary out", "binary/a.md: it isn't UTF-8 text"),
    ] {
      expect run_command("add {arguments}") == failure(message)
    }

    expect run_command("add lib out").exit_code == 2
  })
}

fn expect_refusal(message: Str) {
  expect run_command("add lib new out") == failure(message)
  expect read_file("out/report.md") is none
}

test "a new article at an old one's path is refused" with scenarios {
  article = "# Zen Notes\n\nNotebooks can be sorted by name or by date.\n"
  with_files(retention_library() + [("new/zen.md", article)], () => {
    expect_refusal("zen.md: the library already has an article at this path")
  })
}

test "a library that expand refuses is refused" with scenarios {
  (path, text, message) = each(
    ("articles/zen.md", `{{> renamed}}`, "articles/zen.md: there's no snippet named renamed"),
    ("snippets/retention.md", `{{app`, "snippets/retention.md: the tag on line 1 can't be read"),
  )

  with_new_article("Hello", () => {
    write_file("lib/{path}", text)
    expect_refusal(message)
  })
}

test "whatever fails, the combined library is whole or isn't there" with scenarios {
  with_new_article(retention("Orbit"), () => check_all_or_nothing("add lib new out"))
}

test "two additions with one output act as if one came after the other" with scenarios {
  with_new_article(help("Orbit") + "\n" + help("Kit"), () => {
    check_concurrent("add lib new out", "add lib new out --max-blanks 0", busy: ["busy"])
  })
}

fn expect_added(added: Str, old_snippets: Str, new_snippets: Str, found: Str) {
  work = "Added {added}.\nReplaced {old_snippets}.\nReplaced {new_snippets}."
  expect_summary("add lib new out", work, found)
}

const no_old_snippets = "0 copies with 0 old snippets, which saves 0 words"
const no_new_snippets = "0 copies with 0 new snippets, which saves 0 words"

fn empty_trash(app: Str, menu: Str) -> Text {
  "1. Sign in to {app} with your work account.\n2. Open the **{menu}** menu, and choose **Trash**.\n"
    + "3. Wait while {app} empties it.\n"
}

test "one copy of an old snippet gets its tag" with scenarios {
  files: List<(Text, Text)> = [
    ("lib/snippets/empty-trash.md", empty_trash(`{{app}}`, `{{menu}}`)),
    (
      "lib/articles/acme.md",
      "# Acme Mail\n\n" + `{{> empty-trash app="Acme Mail" menu="Folders"}}` + "\n",
    ),
    (
      "lib/articles/zen.md",
      "# Zen Notes\n\n" + `{{> empty-trash app="Zen Notes" menu="Notebooks"}}` + "\n",
    ),
    ("new/orbit.md", "# Orbit Drive\n\n" + empty_trash("Orbit Drive", "Files")),
  ]

  with_files(files, () => {
    expect_added(
      "1 article to a library of 2",
      "1 copy with 1 old snippet, which saves 20 words",
      no_new_snippets,
      "0 near copies, 0",
    )
    expect read_file("out/articles/orbit.md")
      == "# Orbit Drive\n\n" + `{{> empty-trash app="Orbit Drive" menu="Files"}}` + "\n"
  })
}

test "a copy with another number keeps its text, and is listed" with scenarios {
  with_new_article(retention("Orbit Drive", days: 60), () => {
    expect_added("1 article to a library of 2", no_old_snippets, no_new_snippets, "1 near copy, 1")
    expect read_file("out/report.md")?.contains("a number\n\n### orbit.md:3\n") == true
  })
}

fn folder_action(action: Str) -> Text {
  "Choose **{action}** from the list at the top of the window to change this folder.\n"
}

test "the opposite of an old value keeps its text, and is listed" with scenarios {
  files: List<(Text, Text)> = [
    ("lib/snippets/folder-action.md", folder_action(`{{action}}`)),
    ("lib/articles/lock.md", "# Protect a folder\n\n" + `{{> folder-action action="Lock"}}` + "\n"),
    ("lib/articles/share.md", "# Work together\n\n" + `{{> folder-action action="Share"}}` + "\n"),
    ("new/rename.md", "# Change a name\n\n" + folder_action("Rename")),
    ("new/unlock.md", "# Edit again\n\n" + folder_action("Unlock")),
  ]

  with_files(files, () => {
    expect_added(
      "2 articles to a library of 2",
      "1 copy with 1 old snippet, which saves 13 words",
      no_new_snippets,
      "1 near copy, 1",
    )
    expect read_file("out/articles/unlock.md") == read_file("new/unlock.md")
    expect read_file("out/report.md")?.contains("a negation\n\n### unlock.md:3\n") == true
  })
}

test "old snippets go first, and the report says which are new" with scenarios {
  orbit = "# Orbit Drive\n\n{retention("Orbit Drive")}\n{help("Orbit Drive")}"
  with_files(retention_library("still-need-help") + [("new/drive/orbit.md", orbit)], () => {
    write_file(
      "lib/articles/acme.md",
      "# Acme Mail\n\n{tag("still-need-help", "Acme Mail")}\n{help("Acme Mail")}",
    )
    expect_added(
      "1 article to a library of 2",
      "1 copy with 1 old snippet, which saves 13 words",
      "2 copies with 1 new snippet, which saves 11 words",
      "0 near copies, 0",
    )
    expect read_file("out/report.md")?.cut_text("\n\nLine").1 == """
       numbers refer to the articles in full, as `expand` writes them.

      ## Old snippets that gained uses

      ### still-need-help

      It's used 3 times. This run added 1, which saves 13 words.

      - acme.md:3, app: Acme Mail
      - drive/orbit.md:3, app: Orbit Drive (added)
      - zen.md:3, app: Zen Notes

      ## New snippets

      ### still-need-help-2

      It's used 2 times, and saves 11 words.

      - acme.md:5, product: Acme Mail
      - drive/orbit.md:5, product: Orbit Drive

      """
    expect run_command("expand out back") == CommandResult { stdout: "Expanded 3 articles.\n" }
    expect read_file("back/drive/orbit.md") == orbit
  })
}

test "the options don't limit old snippets" with scenarios {
  with_new_article(retention("Orbit"), () => {
    expect run_command("add --max-blanks 0 --min-words 99 lib new out").exit_code == 0
    expect read_file("out/articles/orbit.md")?.ends_with(tag("retention", "Orbit")) == true
  })
}

test "a snippet that still has one use is refused" with scenarios {
  article = "# Orbit Drive\n\nFiles can be sorted by name or by date.\n"
  with_files(retention_library()[..2] + [("new/orbit.md", article)], () => {
    expect_refusal(
      "snippets/retention.md: a snippet has to be used at least twice, but it has 1 use, even with the new articles"
    )
  })
}

test "a number that a writer put in a value is refused" with scenarios {
  with_new_article("Hello", () => {
    write_file("lib/articles/zen.md", tag("retention", "Zen 365"))
    expect_refusal(
      `articles/zen.md: the value "Zen 365" for snippets/retention.md has a number, which no blank may hold`
    )
  })
}

test "the copy that saves most wins, in an old article too, and old near copies are left out"
    with scenarios {
  kept = "Items stay in the trash for 30 days, and are then removed for good.\n"
  both = kept + "\nIf you still need help, contact the support team from your profile page.\n"
  upload = `{{> retention}}` + "\n\nEach upload may be as large as X MB on the free plan.\n"
  files: List<(Text, Text)> = [
    ("lib/snippets/retention.md", kept),
    ("lib/snippets/trash-and-help.md", both),
    ("lib/articles/acme.md", "# Acme Mail\n\n" + upload.replace("X", "25")),
    ("lib/articles/zen.md", "# Zen Notes\n\n" + upload.replace("X", "10")),
    ("lib/articles/nimbus.md", "# Nimbus\n\n" + `{{> trash-and-help}}` + "\n"),
    ("lib/articles/pixel.md", "# Pixel Desk\n\n" + both),
    ("new/orbit.md", "# Orbit Drive\n\n" + both),
  ]

  with_files(files, () => {
    expect_added(
      "1 article to a library of 4",
      "2 copies with 1 old snippet, which saves 54 words",
      no_new_snippets,
      "0 near copies, 0",
    )
    expect read_file("out/articles/pixel.md") == "# Pixel Desk\n\n" + `{{> trash-and-help}}` + "\n"
    expect read_file("out/report.md")?.contains("### retention") == false
  })
}

test "old text that's listed against new copies names each of them" with scenarios {
  with_new_article(retention("Orbit Drive", days: 60), () => {
    for name in ["kit", "nimbus"] { write_file("new/{name}.md", retention("Kit", days: 60)) }
    expect run_command("add lib new out").exit_code == 0
    report = read_file("out/report.md") else panic("it was written")
    expect report.contains("### acme.md:3\n\nCompare kit.md:1 and 2 more like it.\n")
    expect report.contains(
      "Also at zen.md:3.\n\nIt's also compared with new text at nimbus.md:1, orbit.md:3.\n"
    )
  })
}

test "a new subheading is listed against old ones only for a changed fact" with scenarios {
  (heading, found) = each(
    ("How to export your contacts to a file", "0 near copies, 0"),
    ("Never export your contacts to a file", "1 near copy, 1"),
  )

  shortened = "## Export your contacts to a file\n\n" + `{{> owners}}` + "\n"
  files: List<(Text, Text)> = [
    ("lib/snippets/owners.md", "{owners}\n"),
    ("lib/articles/acme.md", "# Acme Mail\n\n{shortened}"),
    ("lib/articles/zen.md", "# Zen Notes\n\n{shortened}"),
    ("new/orbit.md", "# Orbit Drive\n\n## {heading}\n\n{owners}\n"),
  ]

  with_files(files, () => {
    expect_added(
      "1 article to a library of 2",
      "1 copy with 1 old snippet, which saves 13 words",
      no_new_snippets,
      found,
    )
  })
}

test "a new copy with another currency is listed against the old snippet" with scenarios {
  files: List<(Text, Text)> = [
    ("lib/snippets/cost.md", "The \{\{plan}} plan costs 5 € per user.\n"),
    ("lib/articles/a.md", "\{\{> cost plan=\"Pro\"}}\n"),
    ("lib/articles/b.md", "\{\{> cost plan=\"Team\"}}\n"),
    ("new/c.md", "The Kit plan costs 5 £ per user.\n"),
  ]

  with_files(files, () => {
    expect_added("1 article to a library of 2", no_old_snippets, no_new_snippets, "1 near copy, 1")
  })
}

test "a new copy that lacks a step of an old snippet is listed" with scenarios {
  (first, last) =
    ("1. Sign in to APP with your work account.\n\n", "Choose a format for the file.\n")
  middle = "2. Back up your data.\n\n   - This can take a while.\n\n"
  files: List<(Text, Text)> = [
    ("lib/snippets/export.md", "{first}{middle}3. {last}".replace("APP", `{{app}}`)),
    ("lib/articles/acme.md", tag("export", "Acme")),
    ("lib/articles/zen.md", tag("export", "Zen")),
    ("new/orbit.md", "{first}2. {last}".replace("APP", "Orbit")),
  ]

  with_files(files, () => {
    expect_added("1 article to a library of 2", no_old_snippets, no_new_snippets, "1 near copy, 0")
    expect_in_report([step_heading + "### orbit.md:3\n\nCompare acme.md:3 and 1 more like it.\n"])
  })
}

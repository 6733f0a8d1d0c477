// These tests run the real main's `add` on a simulated machine.
import server/scenarios {
  CommandResult, check_all_or_nothing, check_concurrent, read_file, run_command, write_file,
}
import ./main

fn with_files(files: [(Text, Text)], scene: fn()) {
  scenarios.run(main.main, autostart: false, () => {
    for (path, text) in files { write_file(path, text) }
    scene()
  })
}

fn failure(message: Str) -> CommandResult {
  CommandResult { exit_code: 1, stderr: "snippets: {message}\n" }
}

fn retention(app: Str, days: Int = 30) -> Text {
  "Items stay in the {app} trash for {days} days, and are then removed for good.\n"
}

fn help(app: Str) -> Text {
  "If you still need help, contact the {app} support team from your profile page.\n"
}

fn tag(name: Str, app: Str) -> Text { "\{\{> {name} app=\"{app}\"}}\n" }

// A library with one snippet, which two articles use.
fn retention_library(name: Str = "retention") -> List<(Text, Text)> {
  [
    ("lib/snippets/{name}.md", retention(`{{app}}`)),
    ("lib/articles/acme.md", "# Acme Mail\n\n" + tag(name, "Acme Mail")),
    ("lib/articles/zen.md", "# Zen Notes\n\n" + tag(name, "Zen Notes")),
  ]
}

fn with_new_article(text: Str, scene: fn()) {
  with_files(retention_library() + [("new/orbit.md", "# Orbit Drive\n\n{text}")], scene)
}

test "add writes one library, and names the other files of both inputs" with scenarios {
  with_new_article(help("Orbit Drive"), () => {
    write_file("new/sub/kit.md", help("Kit"))
    for path in [
      "report.md", "notes.md", ".git/x", "art/a.png", "snippets/a.txt", "articles/.b.md",
    ] {
      write_file("lib/{path}", [0xff])
    }

    write_file("new/logo.png", [0xff])
    expect run_command("add lib new/ out").stdout == """
      Added 2 articles to a library of 2.
      Replaced 0 copies with 0 old snippets, which saves 0 words.
      Replaced 2 copies with 1 new snippet, which saves 11 words.
      Found 0 near copies, 0 with a different number or negation.
      Left out 6 other files or folders.
      The details are in out/report.md.

      """
    expect read_file("out/report.md")?.ends_with("""
      - lib/.git
      - lib/art/a.png
      - lib/notes.md
      - lib/snippets/a.txt
      - lib/articles/.b.md
      - new/logo.png

      """)
      == true
    for (path, text) in retention_library() {
      expect read_file(path) == text and read_file(path.replace("lib/", "out/")) == text
    }

    expect run_command("expand out back").stdout == "Expanded 4 articles.\n"
    expect read_file("back/sub/kit.md") == help("Kit")
    expect read_file("back/zen.md") == "# Zen Notes\n\n" + retention("Zen Notes")
  })
}

test "new articles that are kept inside the library's folder aren't called left out"
    with scenarios {
  with_files(retention_library() + [("lib/next/kit.md", "Hello")], () => {
    expect not run_command("add lib lib/next out").stdout.contains("Left out")
    expect read_file("out/articles/kit.md") == "Hello"
  })
}

test "the options limit new snippets" with scenarios {
  option = each("--max-blanks 0", "--min-words 16")
  with_new_article(help("Orbit") + "\n" + help("Kit"), () => {
    expect run_command("add lib new out {option}").stdout.contains("0 copies with 0 new snippets")
  })
}

test "the rules for folders apply to both inputs" with scenarios {
  with_new_article("Hello", () => {
    write_file("bare/snippets/a.txt", "")
    write_file("bare/articles/a.txt", "")
    write_file("binary/a.md", [0xff])
    write_file("full/mine.md", "mine")
    for (arguments, message) in [
      ("lib new lib/out", "the output can't be inside the input"),
      ("lib new new/out", "the output can't be inside the input"),
      ("lib new full", "full: it already exists"),
      ("lib nowhere out", "nowhere: no such file or folder"),
      ("new lib out", "new/snippets: no such file or folder"),
      ("lib bare out", "bare: found no .md or .markdown articles"),
      ("bare new out", "bare/articles: found no .md or .markdown articles"),
      ("lib binary out", "binary/a.md: it isn't UTF-8 text"),
    ] {
      expect run_command("add {arguments}") == failure(message)
    }

    expect run_command("add lib out").exit_code == 2
  })
}

fn expect_refusal(message: Str) {
  expect run_command("add lib new out") == failure(message)
  expect read_file("out/report.md") is none
}

test "a new article at an old one's path is refused" with scenarios {
  article = "# Zen Notes\n\nNotebooks can be sorted by name or by date.\n"
  with_files(retention_library() + [("new/zen.md", article)], () => {
    expect_refusal("zen.md: the library already has an article at this path")
  })
}

test "a library that expand refuses is refused" with scenarios {
  (path, text, message) = each(
    ("articles/zen.md", `{{> renamed}}`, "articles/zen.md: there's no snippet named renamed"),
    ("snippets/retention.md", `{{app`, "snippets/retention.md: the tag on line 1 can't be read"),
  )

  with_new_article("Hello", () => {
    write_file("lib/{path}", text)
    expect_refusal(message)
  })
}

test "whatever fails, the combined library is whole or isn't there" with scenarios {
  with_new_article(retention("Orbit"), () => check_all_or_nothing("add lib new out"))
}

test "two additions with one output act as if one came after the other" with scenarios {
  with_new_article(help("Orbit") + "\n" + help("Kit"), () => {
    check_concurrent("add lib new out", "add lib new out --max-blanks 0", busy: ["busy"])
  })
}

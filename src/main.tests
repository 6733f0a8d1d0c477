// These tests run the real main on a simulated machine.
import server/scenarios {
  CommandResult, check_all_or_nothing, check_concurrent, read_file, run_command, write_file,
}
import ./command_helpers { expect_summary, failure, with_files }
import ./helpers { owners }

fn sign_in(product: Str) -> Text {
  "1. Sign in to {product} with your work account.\n2. Open the main menu.\n"
}

fn with_tool(scene: fn()) {
  (acme, zen) = ("# Acme\n\n" + sign_in("Acme"), sign_in("Zen"))
  files: List<(Str, [u8])> = [
    ("help/a.md", acme),
    ("help/sub/z.MD", zen),
    ("help/.drafts/z.md", zen),
    ("help/logo.png", [0xff]),
    ("stored/snippets/hello.md", "Hello, \{\{who}}!\n"),
    ("stored/articles/sub/a.md", "\u{feff}# A\r\n\r\n\{\{> hello who=\"Ann\"}}"),
  ]

  scenarios.run(main, autostart: false, files: files, scene)
}

test "expand writes each article out in full" with scenarios {
  with_tool(() => {
    expect run_command("expand stored out") == CommandResult { stdout: "Expanded 1 article.\n" }
    expect read_file("out/sub/a.md") == "\u{feff}# A\r\n\r\nHello, Ann!"
  })
}

test "expand writes nothing if an article is damaged" with scenarios {
  with_tool(() => {
    write_file("stored/articles/z.md", `{{> bye}}`)
    expect run_command("expand stored out")
      == failure("articles/z.md: there's no snippet named bye")
    write_file("stored/articles/z.md", [0xff])
    expect run_command("expand stored out") == failure("stored/articles/z.md: it isn't UTF-8 text")
    expect read_file("out/sub/a.md") is none
  })
}

test "the output can't replace files, or be inside the input" with scenarios {
  with_tool(() => {
    write_file("out/mine.md", "mine")
    expect run_command("expand stored out") == failure("out: it already exists")
    expect run_command("extract help out") == failure("out: it already exists")
    expect read_file("out/mine.md") == "mine"
    expect run_command("expand stored stored/out")
      == failure("the output can't be inside the input")
  })
}

test "a wrong command line exits with 2" with scenarios {
  with_tool(() => {
    expect run_command("expand stored").exit_code == 2
    expect run_command("--help").stdout.contains("usage")
  })
}

test "extract writes snippets and shortened articles, which expand to the originals"
    with scenarios {
  with_tool(() => {
    summary = """
      Read 2 articles. Replaced 2 copies with 1 snippet, which saves 11 words.
      Found 0 near copies, 0 with a different number or negation.
      Left out 2 other files or folders.
      The details are in out/report.md.

      """
    expect run_command("extract help out") == CommandResult { stdout: summary }
    expect read_file("out/report.md")?.ends_with("- .drafts\n- logo.png\n") == true
    expect read_file("out/snippets/sign-work-account.md") == sign_in(`{{product}}`)
    expect read_file("out/articles/sub/z.MD") == `{{> sign-work-account product="Zen"}}` + "\n"
    expect run_command("expand out back").exit_code == 0
    for folder in ["help", "back"] {
      expect read_file("{folder}/a.md") == "# Acme\n\n" + sign_in("Acme")
      expect read_file("{folder}/sub/z.MD") == sign_in("Zen")
    }
  })
}

test "the options can rule a snippet out, and a library with none still expands" with scenarios {
  option = each("--max-blanks 0", "--min-words 15")
  with_tool(() => {
    expect run_command("extract help out {option}").exit_code == 0
    expect read_file("out/articles/sub/z.MD") == sign_in("Zen")
    expect run_command("expand out back").exit_code == 0
  })
}

test "copies that --max-blanks keeps apart are listed" with scenarios {
  files = ["Acme", "Zen"].map(name => {
    (
      "help/{name}.md",
      "Sign in to {name} with your work account, and open the main menu.\n\n{owners}\n",
    )
  })

  with_files(
    files,
    () => expect_summary(
      "extract help out --max-blanks 0",
      "Read 2 articles. Replaced 2 copies with 1 snippet, which saves 13 words.",
      "1 near copy, 0",
    ),
  )
}

test "--min-words lets a short passage be shared, among the Markdown files alone" with scenarios {
  step: Text = "Click Save at the top.\n"
  files: List<(Text, Text)> = [
    ("help/a.md", "# Themes\n\n{step}"),
    ("help/sub/b.markdown", "# Fonts\n\n{step}"),
    ("help/.drafts/c.md", step),
    ("help/notes.txt", step),
  ]

  with_files(files, () => {
    expect run_command("extract help out --min-words 5").stdout == """
      Read 2 articles. Replaced 2 copies with 1 snippet, which saves 5 words.
      Found 0 near copies, 0 with a different number or negation.
      Left out 2 other files or folders.
      The details are in out/report.md.

      """
  })
}

test "extract needs some articles" with scenarios {
  with_tool(() => {
    write_file("pages/a.html", "<p>")
    expect run_command("extract pages out") == failure("found no .md or .markdown articles")
    expect run_command("extract nowhere out") == failure("nowhere: no such file or folder")
  })
}

test "whatever fails, the output is whole or isn't there" with scenarios {
  command = each("extract help out", "expand stored out")
  with_tool(() => check_all_or_nothing(command))
}

test "two runs with one output act as if one came after the other" with scenarios {
  with_tool(() => check_concurrent("extract help out", "extract help out --max-blanks 0", busy: [
    "busy",
  ]))
}

test "each file among the articles is either written or named" with scenarios {
  name = each("b.md", "b.markdown", "b.mdx", "b.txt", ".b.md", "sub/logo.png", "sub/.b.md")
  (command, from, to) =
    each(("extract help", "help", "out/articles"), ("expand stored", "stored/articles", "out"))
  with_tool(() => {
    write_file("{from}/{name}", "Hello")
    told = run_command("{command} out").stdout + (read_file("out/report.md") else "")
    expect told.contains(name) == (read_file("{to}/{name}") is none)
  })
}

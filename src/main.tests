// These tests run the real main on a simulated machine.
import server/scenarios { CommandResult, read_file, run_command, write_file }

fn with_tool(scene: fn()) {
  files: List<(Str, [u8])> = [
    ("stored/snippets/hello.md", "Hello, \{\{who}}!\n"),
    ("stored/articles/sub/a.md", "\u{feff}# A\r\n\r\n\{\{> hello who=\"Ann\"}}"),
  ]

  scenarios.run(main, autostart: false, files: files, scene)
}

fn failure(message: Str) -> CommandResult {
  CommandResult { exit_code: 1, stderr: "snippets: {message}\n" }
}

test "expand writes each article out in full" with scenarios {
  with_tool(() => {
    expect run_command("expand stored out") == CommandResult { stdout: "Expanded 1 article.\n" }
    expect read_file("out/sub/a.md") == "\u{feff}# A\r\n\r\nHello, Ann!"
  })
}

test "expand writes nothing if an article is damaged" with scenarios {
  with_tool(() => {
    write_file("stored/articles/z.md", `{{> bye}}`)
    expect run_command("expand stored out")
      == failure("articles/z.md: there's no snippet named bye")
    write_file("stored/articles/z.md", [0xff])
    expect run_command("expand stored out") == failure("stored/articles/z.md: it isn't UTF-8 text")
    expect read_file("out/sub/a.md") is none
  })
}

test "the output can't replace files, or be inside the input" with scenarios {
  with_tool(() => {
    write_file("out/mine.md", "mine")
    expect run_command("expand stored out") == failure("out: it already exists")
    expect read_file("out/mine.md") == "mine"
    expect run_command("expand stored stored/out")
      == failure("the output can't be inside the input")
  })
}

test "a wrong command line exits with 2" with scenarios {
  with_tool(() => {
    expect run_command("expand stored").exit_code == 2
    expect run_command("--help").stdout.contains("usage")
  })
}

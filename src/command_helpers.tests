// Helpers that run the real main on a simulated machine.
import server/scenarios { CommandResult, read_file, run_command }
import ./main

pub fn with_files(files: [(Text, Text)], scene: fn()) {
  on_disk: List<(Str, [u8])> = files.map(file => (file.0[..], file.1.bytes))
  scenarios.run(main.main, autostart: false, files: on_disk, scene)
}

pub fn failure(message: Str) -> CommandResult {
  CommandResult { exit_code: 1, stderr: "snippets: {message}\n" }
}

// Runs a command that writes to out, and expects all that it prints. What it found is given as in
// "2 near copies, 1", where the 1 counts the changed facts.
pub fn expect_summary(command: Str, work: Str, found: Str) {
  expect run_command(command) == CommandResult {
    stdout: "{work}\nFound {found} with a different number or negation.\n"
      + "The details are in out/report.md.\n",
  }
}

// Runs extract on these articles, and checks its summary before the rest of the scene.
pub fn with_extracted(articles: [(Text, Text)], replaced: Str, found: Str, scene: fn()) {
  with_files(articles.map(((name, text)) => ("help/{name}", text)), () => {
    expect_summary("extract help out", "Read {articles.size} articles. Replaced {replaced}.", found)
    scene()
  })
}

pub fn expect_in_report(pieces: [Text]) {
  report = read_file("out/report.md") else panic("the report was written")
  for piece in pieces { expect report.contains(piece) }
}

pub const nothing_shared = "0 copies with 0 snippets, which saves 0 words"

pub const step_heading = "## Near copies with a step added or missing\n\n"
pub const wording_heading = "## Near copies that are worded differently\n\n"

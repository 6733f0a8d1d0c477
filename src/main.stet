// The command line. It exits with 1 if the work can't be done, and 2 for a wrong argument.
import cli
import error
import io
import printf
import system
import ./audit { Checked, Violation }
import ./corpus { Corpus }
import ./folders
import ./library { BadFile, Files, Library }
import ./near_copies
import ./report { Report }
import ./rewrite
import ./search { Limits }

// Turns passages that were copied between help articles into shared snippets.
type Command =
  | extract(articles: cli.File, out: cli.File, Limits)  // write snippets and shortened articles
  | expand(library: cli.File, out: cli.File)            // write a library's articles out in full

Command is cli.Cli

// The only way that the program changes the disk is by making a new folder.
claim never uses files except [files.read, folders.save_new]

fn extract(from: Path, out: Path, limits: Limits) {
  // What's saved has passed the audit against the articles that were read.
  claim before save_library(_, saved, _) {
    last folders.read_markdown returned input and audit.check(input.markdown, _) returned saved
  }

  // The report that's saved with it has the near copies that were found in those articles.
  claim before save_library(_, _, text) {
    last folders.read_markdown returned input
      and last Corpus.new(input.markdown) returned searched
      and last near_copies.find(searched) returned found
      and last Report.markdown(made, searched) returned text
      and identical(made.near_copies, found)
  }

  claim never uses folders.save_new except [save_library]

  folders.check_apart(from, out)
  contents = folders.read_markdown(from)
  if contents.markdown.is_empty() { fail error.other("found no .md or .markdown articles") }

  corpus = Corpus(contents.markdown)
  plan = search.choose(corpus, limits)
  snippets = rewrite.name_snippets(plan)
  checked = audit.check(contents.markdown, rewrite.library_of(corpus, snippets))
  near = near_copies.find(corpus, plan, limits)
  report = Report { snippets, near_copies: near, left_out: contents.left_out }
  save_library(out, checked, report.markdown(corpus))
  Console.print("{report.summary(corpus)}\nThe details are in {out}/report.md.")
}

fn save_library(out: Path, checked: Checked, report: Str) {
  // The folder gets the report and the audited text of every file.
  claim before folders.save_new(_, files, _) {
    files.get("report.md") == report
      and every path, text in checked.library.snippets { files.get("snippets/{path}") == text }
      and every path, text in checked.library.articles { files.get("articles/{path}") == text }
  }

  claim if succeeds { folders.save_new returned _ }

  var files: Files = Map()
  files["report.md"] = report
  add_below(edit files, "snippets/", checked.library.snippets)
  add_below(edit files, "articles/", checked.library.articles)
  folders.save_new(out, files, subfolders: ["snippets"])
}

fn add_below(edit files: Files, folder: Str, added: Files) {
  claim every path, text in added { files.get("{folder}{path}") == text }
  claim every path, text in old files { path.starts_with(folder) or files.get(path) == text }

  for path, text in added { files["{folder}{path}"] = text }
}

fn expand(from: Path, out: Path) {
  folders.check_apart(from, out)
  snippets = folders.read_markdown("{from}/snippets").markdown
  contents = folders.read_markdown("{from}/articles")
  stored = Library { snippets, articles: contents.markdown }

  var articles: Files = Map()
  for path, expansion in stored.expand() { articles[path] = expansion.text }
  folders.save_new(out, articles)
  Console.print("Expanded {articles.size.with_noun("article", "articles")}.")
  for path in contents.left_out {
    Console.print("Left out articles/{printf.replace_control_chars(path)}.")
  }
}

fn run(command: Command) {
  match command {
    :extract(from, out, limits) => extract(from.path(), out.path(), limits)
    :expand(from, out) => expand(from.path(), out.path())
  }
}

fn main() -> u8 {
  command = cli.read<Command>("snippets") catch e { return cli.report(e) }
  run(command) catch failure {
    message = match failure {
      io.Error(e) => e.unquoted()
      error.Error(e) => e.operator_message()
      Violation(broken) =>
        "nothing was written, as a bug in this program broke a rule: {broken.rule}"
      BadFile(bad) => "{bad.path}: {bad.mistake.message()}"
    }

    return io.report(1, "snippets: {system.unquoted_line(message)}")
  }

  0
}

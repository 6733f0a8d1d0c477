// The command line. It exits with 1 if the work can't be done, and 2 for a wrong argument.
import cli
import error
import io
import printf
import system
import ./audit { Checked, Violation }
import ./batch { Batch }
import ./corpus { Corpus }
import ./edits
import ./folders
import ./library { BadFile, Files, Library, Refusal }
import ./near_copies
import ./news
import ./report { Addition, Report }
import ./reuse
import ./rewrite
import ./search { Limits }

// Turns passages that were copied between help articles into shared snippets.
type Command =
  | extract(articles: cli.File, out: cli.File, Limits)  // write snippets and shortened articles
  | add(library: cli.File, articles: cli.File, out: cli.File, Limits)  // add articles to a library
  | expand(library: cli.File, out: cli.File)  // write a library's articles out in full

Command is cli.Cli

// The only way that the program changes the disk is by making a new folder.
claim never uses files except [files.read, folders.save_new]

const no_articles = "found no .md or .markdown articles"

fn extract(from: Path, out: Path, limits: Limits) {
  // What's saved has passed the audit against the articles that were read.
  claim before save_library(_, saved, _) {
    last folders.read_markdown returned input and audit.check(input.markdown, _) returned saved
  }

  // The report that's saved with it has the near copies that were found in those articles.
  claim before save_library(_, _, text) {
    last folders.read_markdown returned input
      and last Corpus.new(input.markdown) returned searched
      and last near_copies.find(searched) returned found
      and last Report.markdown(made, searched) returned text
      and identical(made.near_copies, found)
  }

  claim never uses folders.save_new except [save_library]

  folders.check_apart(from, out)
  contents = folders.read_markdown(from)
  if contents.markdown.is_empty() { fail error.other(no_articles) }

  corpus = Corpus(contents.markdown)
  plan = search.choose(corpus, limits)
  snippets = rewrite.name_snippets(plan)
  checked = audit.check(contents.markdown, rewrite.library_of(corpus, snippets))
  near = near_copies.find(corpus, plan, limits)
  report = Report { snippets, near_copies: near, left_out: contents.left_out }
  save_library(out, checked, report.markdown(corpus))
  Console.print("{report.summary(corpus)}\nThe details are in {out}/report.md.")
}

fn add(from: Path, more: Path, out: Path, limits: Limits) {
  // What's saved has passed the audit against the library and the articles that were read.
  claim before save_library(_, saved, _) {
    last read_inputs returned input
      and audit.check_addition(input.stored, input.added, _) returned saved
  }

  // The report that's saved with it has the near copies that were found for the new articles.
  claim before save_library(_, _, text) {
    last news.find returned found
      and last Report.markdown(made, _) returned text
      and identical(made.near_copies, found)
  }

  claim never uses folders.save_new except [save_library]

  folders.check_apart(from, out)
  folders.check_apart(more, out)
  inputs = read_inputs(from, more)
  var batch = Batch(inputs.stored, inputs.added)
  edits.check_tags(batch)
  gained = reuse.find(batch)
  batch.uses.append(gained)
  edits.check_counts(batch)

  plan = batch.search_the_rest(limits)
  snippets = rewrite.name_snippets(plan, old_names: batch.bodies.keys())
  checked = audit.check_addition(inputs.stored, inputs.added, batch.library(snippets))
  near = news.find(batch, plan, limits)
  addition = Addition { new_articles: inputs.added.size, uses: batch.uses }
  report = Report { snippets, near_copies: near, left_out: inputs.left_out, addition }
  save_library(out, checked, report.markdown(batch.corpus))
  Console.print("{report.summary(batch.corpus)}\nThe details are in {out}/report.md.")
}

data Inputs { stored: Library, added: Files, left_out: List<Text> }

// With two inputs, a file that's left out is named by its whole path.
fn read_inputs(from: Path, more: Path) -> Inputs {
  snippets = folders.read_markdown("{from}/snippets")
  articles = read_some_articles("{from}/articles")
  added = read_some_articles(more)
  left_out = folders.list_strays(from, more).map(path => below(from, path))
    + snippets.left_out.map(path => below(from, "snippets/{path}"))
    + articles.left_out.map(path => below(from, "articles/{path}"))
    + added.left_out.map(path => below(more, path))
  stored = Library { snippets: snippets.markdown, articles: articles.markdown }
  Inputs { stored, added: added.markdown, left_out }
}

fn below(folder: Path, path: Str) -> Text { "{"{folder}".trim_suffix("/")}/{path}" }

fn read_some_articles(folder: Path) -> folders.Contents {
  contents = folders.read_markdown(folder)
  if contents.markdown.is_empty() { fail Refusal { path: "{folder}", reason: no_articles } }
  contents
}

fn save_library(out: Path, checked: Checked, report: Str) {
  // The folder gets the report and the audited text of every file.
  claim before folders.save_new(_, files, _) {
    files.get("report.md") == report
      and every path, text in checked.library.snippets { files.get("snippets/{path}") == text }
      and every path, text in checked.library.articles { files.get("articles/{path}") == text }
  }

  claim if succeeds { folders.save_new returned _ }

  var files: Files = Map()
  files["report.md"] = report
  add_below(edit files, "snippets/", checked.library.snippets)
  add_below(edit files, "articles/", checked.library.articles)
  folders.save_new(out, files, subfolders: ["snippets"])
}

fn add_below(edit files: Files, folder: Str, added: Files) {
  claim every path, text in added { files.get("{folder}{path}") == text }
  claim every path, text in old files { path.starts_with(folder) or files.get(path) == text }

  for path, text in added { files["{folder}{path}"] = text }
}

fn expand(from: Path, out: Path) {
  folders.check_apart(from, out)
  snippets = folders.read_markdown("{from}/snippets").markdown
  contents = folders.read_markdown("{from}/articles")
  stored = Library { snippets, articles: contents.markdown }

  var articles: Files = Map()
  for path, expansion in stored.expand() { articles[path] = expansion.text }
  folders.save_new(out, articles)
  Console.print("Expanded {articles.size.with_noun("article", "articles")}.")
  for path in contents.left_out {
    Console.print("Left out articles/{printf.replace_control_chars(path)}.")
  }
}

fn run(command: Command) {
  match command {
    :extract(from, out, limits) => extract(from.path(), out.path(), limits)
    :add(from, more, out, limits) => add(from.path(), more.path(), out.path(), limits)
    :expand(from, out) => expand(from.path(), out.path())
  }
}

fn main() -> u8 {
  command = cli.read<Command>("snippets") catch e { return cli.report(e) }
  run(command) catch failure {
    message = match failure {
      io.Error(e) => e.unquoted()
      error.Error(e) => e.operator_message()
      Violation(broken) =>
        "nothing was written, as a bug in this program broke a rule: {broken.rule}"
      BadFile(bad) => "{bad.path}: {bad.mistake.message()}"
      Refusal(refusal) => "{refusal.path}: {refusal.reason}"
    }

    return io.report(1, "snippets: {system.unquoted_line(message)}")
  }

  0
}

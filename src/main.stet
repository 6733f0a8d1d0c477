// The command line. It exits with 1 if the work can't be done, and 2 for a wrong argument.
import cli
import error
import io
import system
import ./folders
import ./library { BadFile, Files, Library }

// Turns passages that were copied between help articles into shared snippets.
type Command =
  | expand(library: cli.File, out: cli.File)  // write a library's articles out in full

Command is cli.Cli

fn expand(from: Path, out: Path) {
  folders.check_apart(from, out)
  stored = Library {
    snippets: folders.read_markdown("{from}/snippets").markdown,
    articles: folders.read_markdown("{from}/articles").markdown,
  }

  var articles: Files = Map()
  for path, expansion in stored.expand() { articles[path] = expansion.text }
  folders.save_new(out, articles)
  Console.print("Expanded {articles.size.with_noun("article", "articles")}.")
}

fn run(command: Command) {
  match command {
    :expand(from, out) => expand(from.path(), out.path())
  }
}

fn main() -> u8 {
  command = cli.read<Command>("snippets") catch e { return cli.report(e) }
  run(command) catch failure {
    message = match failure {
      io.Error(e) => e.unquoted()
      error.Error(e) => e.operator_message()
      BadFile(bad) => "{bad.path}: {bad.mistake.message()}"
    }

    return io.report(1, "snippets: {system.unquoted_line(message)}")
  }

  0
}

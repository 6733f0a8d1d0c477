// All of the program's reading and writing of files.
import error
import file_trees
import io
import system
import ./library { Files }

pub data Contents {
  markdown: Files = Map(),
  left_out: List<Text> = [],  // other files, symbolic links, and anything hidden
}

fn is_hidden(path: Str) -> Bool { path.starts_with(".") or path.contains("/.") }

fn is_markdown(path: Str) -> Bool {
  path.bytes.ends_with_no_case_ascii(".md") or path.bytes.ends_with_no_case_ascii(".markdown")
}

// Reads the Markdown files at any depth below a folder, in order of their paths.
pub fn read_markdown(folder: Path) -> Contents {
  var contents = Contents {}
  for entry in io.walk(folder, below => not is_hidden(below)) {
    if is_hidden(entry.name) {
      contents.left_out.push(entry.name)
    } else if entry.stat.kind is :file and is_markdown(entry.name) {
      // This reads bytes, so that a byte-order mark is kept.
      text = io.read(entry.path).into_text() else fail io.error(entry.path, :not_utf8)
      contents.markdown[entry.name] = text
    } else if entry.stat.kind is not :folder {
      contents.left_out.push(entry.name)
    }
  }

  contents
}

// Names what's in a library beside its snippets, its articles and its report. A folder of new
// articles may be there too, and that isn't left out.
pub fn list_strays(library: Path, new_articles: Path) -> List<Text> {
  entries = io.walk(library, below => {
    folder = library.inside(below) else return true
    not (below is "snippets" | "articles"
      or is_hidden(below)
      or io.is_same_file(folder, new_articles))
  })

  entries
    .filter(entry => is_hidden(entry.name) or entry.stat.kind is not :folder)
    .map(entry => entry.name)
    .filter(name => name is not "snippets" | "articles" | "report.md")
}

// An output inside the input would be read as articles by the next run.
pub fn check_apart(input: Path, output: Path) {
  if io.is_within(output, input) { fail error.other("the output can't be inside the input") }
}

// Creates a folder that appears whole or not at all. It fails if one is there, unless it's empty.
pub fn save_new(folder: Path, files: Files, subfolders: [Str] = []) {
  options = system.TreeOptions {
    max_total_bytes: system.no_limit,
    mode: 0o666,
    allow_empty_target: true,
  }

  file_trees.save_tree_with(folder, options, (edit tree) => {
    for path in subfolders { tree.add_folder(path) }
    for path, text in files { tree.add_file(path, add => add(text)) }
  })
}

// Carries out a plan, by writing each snippet and putting a tag in place of each of its copies.
import ./corpus { Corpus }
import ./draft { Draft }
import ./library { Library }
import ./names
import ./plan { Plan }
import ./template { Part, Use }

pub data Snippet { name: Text, blank_names: List<Text>, draft: Draft }

pub fn name_snippets(plan: Plan) -> List<Snippet> {
  var snippets = List<Snippet>(), used = Set<Text>()
  for draft in plan.snippets {
    name = names.of_snippet(draft, edit used)
    snippets.push(Snippet { name, blank_names: names.of_blanks(draft), draft })
  }

  snippets
}

fn Snippet.body(self) -> List<Part> {
  @draft.pieces.map(piece => match piece {
    :text(text) => Part.text(text)
    :blank(blank) => Part.blank(@blank_names[blank])
  })
}

fn Snippet.use_for_copy(self, at: Int) -> Use {
  var values = Map<Text, Text>()
  for blank, name in @blank_names { values[name] = @draft.blanks[blank][at] }
  Use { snippet: @name, values }
}

// A range of bytes in an article, and the tag that takes its place.
data Replacement { start: Int, end: Int, use: Use }

pub fn library_of(corpus: Corpus, snippets: [Snippet]) -> Library {
  var made = Library {}, replacements = List.filled(corpus.articles.size, List<Replacement>())
  for snippet in snippets {
    made.snippets[snippet.name + library.snippet_extension] = template.write_snippet(snippet.body())
    for at, start in snippet.draft.starts {
      first = corpus.places[start]
      last = corpus.places[start + snippet.draft.length - 1]
      use = snippet.use_for_copy(at)
      replacements[first.article].push(Replacement { start: first.start, end: last.end, use })
    }
  }

  for at, article in corpus.articles {
    made.articles[article.path] = shorten(article.text, replacements[at])
  }

  made
}

fn shorten(article: Str, replacements: [Replacement]) -> Text {
  var parts = List<Part>(), done = 0
  for replacement in replacements.sorted_by(replacement => replacement.start) {
    parts.push(:text(article[done..replacement.start]))
    parts.push(:use(replacement.use))
    done = replacement.end
  }

  parts.push(:text(article[done..]))
  template.write(parts)
}

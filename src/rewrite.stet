// Carries out a plan, by writing each snippet and putting a tag in place of each of its copies.
import ./corpus { Corpus }
import ./draft { Draft }
import ./library { Library }
import ./names
import ./plan { Plan }
import ./template { Part, Use }

pub data Snippet { name: Text, blank_names: List<Text>, draft: Draft }

// A new name has no capitals, and some disks take it for the same as an old one that has.
pub fn name_snippets(plan: Plan, old_names: [Text] = []) -> List<Snippet> {
  var snippets = List<Snippet>(), used = Set.of(old_names.map(name => name.lower_ascii()))
  for draft in plan.snippets {
    name = names.of_snippet(draft, edit used)
    snippets.push(Snippet { name, blank_names: names.of_blanks(draft), draft })
  }

  snippets
}

fn Snippet.body(self) -> List<Part> {
  @draft.pieces.map(piece => match piece {
    :text(text) => Part.text(text)
    :blank(blank) => Part.blank(@blank_names[blank])
  })
}

fn Snippet.use_for_copy(self, at: Int) -> Use {
  var values = Map<Text, Text>()
  for blank, name in @blank_names { values[name] = @draft.blanks[blank][at] }
  Use { snippet: @name, values }
}

// A range of bytes in an article, and the tag that takes its place.
pub data Replacement { article: Int, start: Int, end: Int, tag: Text }

// The articles also get the tags that are given, which are for snippets that the caller has.
pub fn library_of(corpus: Corpus, snippets: [Snippet], given: [Replacement] = []) -> Library {
  var made = Library {}, replacements = List.filled(corpus.articles.size, List<Replacement>())
  for replacement in given { replacements[replacement.article].push(replacement) }
  for snippet in snippets {
    made.snippets[snippet.name + library.snippet_extension] = template.write_snippet(snippet.body())
    for at, start in snippet.draft.starts {
      first = corpus.places[start]
      last = corpus.places[start + snippet.draft.length - 1]
      tag = template.write([Part.use(snippet.use_for_copy(at))])
      replacements[first.article].push(Replacement {
        article: first.article,
        start: first.start,
        end: last.end,
        tag,
      })
    }
  }

  for at, article in corpus.articles {
    made.articles[article.path] = shorten(article.text, replacements[at])
  }

  made
}

// The tag for an empty snippet may begin where another does.
fn shorten(article: Str, replacements: [Replacement]) -> Text {
  var out = "", done = 0
  for replacement in replacements.sorted_by(each => (each.start, each.end)) {
    out.add(template.escape(article[done..replacement.start]))
    out.add(replacement.tag)
    done = replacement.end
  }

  out + template.escape(article[done..])
}

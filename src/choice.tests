// Compares the search with a plain model, which tries every run and counts words for itself.
import ./corpus { Corpus }
import ./helpers { numbered }
import ./rewrite
import ./search { Limits }

// Paragraphs with different letters have no word in common but a product's name.
table Letter | words: Int {
  a          | 4
  b          | 6
  c          | 9
  d          | 14
}

table Product | text: Str   | words: Int {
  acme        | "Acme"      | 1
  zen         | "Zen Notes" | 2
  orbit       | "Orbit"     | 1
}

data Paragraph { letter: Letter, product: Product }
type Article = List<Paragraph> where it.size <= 6
type Articles = List<Article> where it.size <= 5
type MinWords = Size where it <= 25
type MaxBlanks = Size where it <= 3

fn Paragraph.text(self) -> Text {
  "q{@letter.name} ".repeat(@letter.words) + "{@product.text}."
}

fn Paragraph.words(self) -> Int { @letter.words + @product.words }

fn corpus_of(articles: [Article]) -> Corpus {
  Corpus(numbered(articles.map(article => article.map(each => each.text()).join("\n\n"))))
}

// All the paragraphs in order, with the article that each is in.
data Model {
  paragraphs: List<Paragraph>,
  articles: List<Int>,
  is_taken: List<Bool>,
  limits: Limits,
}

fn Model.new(articles: [Article], limits: Limits) -> Model {
  var model = Model { paragraphs: [], articles: [], is_taken: [], limits }
  for number, article in articles {
    for paragraph in article {
      model.paragraphs.push(paragraph)
      model.articles.push(number)
      model.is_taken.push(false)
    }
  }

  model
}

fn Model.is_free(self, start: Int, length: Int) -> Bool {
  @articles.get(start + length - 1) == @articles[start]
    and not @is_taken[start..start + length].has(true)
}

// Returns the words that one snippet for these copies would save, or none if it isn't allowed.
fn Model.saving(self, starts: [Int], length: Int) -> Int? {
  if starts.size < 2 { return none }
  var copied = 0, fixed = 0, blanks = List<List<Product>>()
  for offset in 0..length {
    column = starts.map(start => @paragraphs[start + offset])
    if column.any(each => each.letter != column[0].letter) { return none }
    copied += column.sum(each => each.words())
    if column.all(each => each == column[0]) {
      fixed += column[0].words()
    } else {
      fixed += column[0].letter.words
      _ = blanks.push_unique(column.map(each => each.product))
    }
  }

  if blanks.size > @limits.max_blanks or copied < @limits.min_words * starts.size { return none }
  copied - fixed - blanks.sum(values => values.sum(product => product.words + 1))
}

// The most that any free run would save, with all the copies that `is_copy` allows.
fn Model.best_saving(self, is_copy: fn(Paragraph, Paragraph) -> Bool) -> Int {
  var best = 0
  for first in 0..@paragraphs.size {
    var length = 1
    while @is_free(first, length) {
      var starts = List<Int>()
      for start in 0..@paragraphs.size {
        is_apart = starts.last() is not some(previous) or previous + length <= start
        if is_apart and @is_free(start, length) and every at in 0..length {
          is_copy(@paragraphs[first + at], @paragraphs[start + at])
        } {
          starts.push(start)
        }
      }

      best = max(best, @saving(starts, length) else 0)
      length += 1
    }
  }

  best
}

fn is_identical(first: Paragraph, second: Paragraph) -> Bool { first == second }

fn expect_greedy_choice(articles: [Article], limits: Limits) {
  var model = Model(articles, limits)
  for draft in search.choose(corpus_of(articles), limits).snippets {
    expect draft.starts.all(start => model.is_free(start, draft.length))
    expect model.saving(draft.starts, draft.length) == draft.words_saved()
    expect draft.words_saved() >= model.best_saving(is_identical)
    for start in draft.starts {
      for place in start..start + draft.length { model.is_taken[place] = true }
    }
  }

  expect model.best_saving(is_identical) == 0
}

test "each snippet saves what the model says, and no identical copies that are left save more" (
  articles: Articles,
  min_words: MinWords,
  max_blanks: MaxBlanks,
) {
  expect_greedy_choice(articles, Limits { min_words, max_blanks })
}

// Makes articles from an outline such as "aab aB", in which a capital has the other product.
fn outlined(outline: Str) -> List<Article> {
  outline.words().map(word => word.chars.map(c => Paragraph {
    letter: Letter.from_name("{c.lower_ascii()}") else panic("it's a letter"),
    product: if c == c.lower_ascii() { :acme } else { :zen },
  }))
}

test "copies aren't missed for an overlap, or for a shorter relative" {
  (outline, min_words) = each(("aaab aab", 17), ("aaaaaa", 15), ("aC aCac", 16))
  expect_greedy_choice(outlined(outline), Limits { min_words })
}

// With blanks the search isn't exhaustive. It can miss a copy that overlaps another, or a run
// that's only better once others are taken, and if three copies need too many blanks it tries only
// one way to divide them. So this draws none of those, and looks at the first choice.
test "the first snippet saves as much as any run would with all its copies and their blanks" (
  drawn: Articles,
  min_words: MinWords,
  max_blanks: MaxBlanks,
) {
  articles: List<Article> =
    drawn.map(article => article.group_by(each => each.letter).map((_, group) => group[0]))
  limits = Limits {
    min_words,
    max_blanks: if articles.size > 2 { Letter.all.size } else { max_blanks },
  }

  saved = search.choose(corpus_of(articles), limits).snippets.first()?.words_saved() else 0
  expect saved
    >= Model(articles, limits).best_saving((first, second) => first.letter == second.letter)
}

test "the words saved are those that the files lose, with one for each value's name" (
  articles: Articles,
  min_words: MinWords,
) {
  corpus = corpus_of(articles)
  plan = search.choose(corpus, Limits { min_words })
  made = rewrite.library_of(corpus, rewrite.name_snippets(plan))
  in_snippets = made.snippets.values().sum(text => text.words().count() - text.count(`{{`))

  // A tag begins with two words that cost nothing, and a value's name is joined to its first word.
  in_articles = made.articles.values()
    .sum(text => text.words().count() - 2 * text.count(`{{>`) + text.count("="))
  before = corpus.articles.sum(article => article.text.words().count())
  expect plan.snippets.sum(draft => draft.words_saved()) == before - in_snippets - in_articles
}

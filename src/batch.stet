// A library's articles in full and some new ones, with the tags that they have for old snippets.
import ./changes { Stretch }
import ./corpus { Corpus }
import ./library { Bodies, Files, Library, Refusal, Tag }
import ./plan { Plan }
import ./rewrite { Replacement, Snippet }
import ./search { Limits }
import ./versions { Column }

// One use of an old snippet. A writer may have put its tag anywhere, so it may have only part of
// its first and last places, or have none.
pub data OldUse {
  article: Int,
  tag: Tag,
  places: Stretch,
  words_saved: Int = 0,  // by this run, so it's 0 if the tag was there already
}

pub data Batch {
  corpus: Corpus,
  is_new: List<Bool>,  // for each article
  snippets: Files,
  bodies: Bodies,
  uses: List<OldUse>,
}

// The articles are in order of their paths, as they would be for `extract`.
pub fn Batch.new(stored: Library, added: Files) -> Batch {
  check_paths(stored.articles, added)
  texts =
    stored.expand().map((path, full) => (path, full.text)) + added.map((path, text) => (path, text))
  corpus = Corpus(Map.of_pairs(texts.sorted()))
  tags = stored.tags()
  var uses = List<OldUse>()
  for article, each in corpus.articles {
    for tag in tags.get(each.path) else continue {
      uses.push(OldUse { article, tag, places: corpus.places_over(article, tag.start, tag.end) })
    }
  }

  is_new = corpus.articles.map(article => added.has(article.path))
  Batch { corpus, is_new, snippets: stored.snippets, bodies: stored.bodies(), uses }
}

fn check_paths(stored: Files, added: Files) {
  for path, _ in added {
    if stored.has(path) {
      fail Refusal { path, reason: "the library already has an article at this path" }
    }
  }

  // A folder may have a name such as "a.md" too.
  for path in stored.keys() + added.keys() {
    var folder: Str = path
    while folder.cut_last('/') is (parent, some(_)) {
      folder = parent
      if stored.has(folder) or added.has(folder) {
        fail Refusal { path: folder, reason: "this is both an article and the folder of {path}" }
      }
    }
  }
}

pub fn Batch.is_new_at(self, place: Int) -> Bool { @is_new[@corpus.places[place].article] }

// Says for each place whether a tag has any of it.
pub fn Batch.taken(self) -> List<Bool> {
  var is_taken = List.filled(@corpus.places.size, false)
  for use in @uses {
    for place in use.places.start..use.places.end { is_taken[place] = true }
  }

  is_taken
}

// Returns the corpus with no run across a tag, even one whose snippet a writer has emptied.
pub fn Batch.parted(self) -> Corpus {
  var parted = copy @corpus
  for use in @uses {
    if use.places.start < parted.places.size { parted.part_before(use.places.start) }
  }

  parted
}

pub fn Batch.search_the_rest(self, limits: Limits) -> Plan {
  search.choose_around(@parted(), @taken(), limits)
}

// A block that has other text beside a tag's isn't in any, since that text may differ.
pub fn Batch.columns(self) -> List<Column> {
  var columns = Map<(Text, Int, Int), Column>()
  for OldUse { tag, places, .. } in @uses {
    for place in places.start..places.end {
      if tag.start <= @corpus.places[place].start and @corpus.places[place].end <= tag.end {
        key = (tag.use.snippet, places.size(), place - places.start)
        columns.get_or_insert(key, []).push(place)
      }
    }
  }

  columns.values()
}

// Returns the combined library, with these new snippets beside the old ones.
pub fn Batch.library(self, new_snippets: [Snippet]) -> Library {
  tags = @uses.map(use => Replacement {
    article: use.article,
    start: use.tag.start,
    end: use.tag.end,
    tag: use.tag.typed,
  })

  var made = rewrite.library_of(@corpus, new_snippets, tags)
  for path, source in @snippets { made.snippets[path] = source }
  made
}

// All the articles, as one sequence of the blocks that may be shared.
import ./blocks
import ./changes { Prose, Stretch }
import ./library { Files }
import ./likeness { Bag }
import ./lines
import ./meaning
import ./pictures
import ./ranges { Range }

pub data Article { path: Text, text: Text }

// One block of one article.
pub data Place {
  article: Int,
  line: Int,
  start: Int,
  end: Int,
  wording: Int,
  is_subheading: Bool,
  gap: Text?,  // the white space since the previous place, or none if no run can cross from there
}

// The text of a block, and all the places that have exactly that text.
pub data Wording {
  kind: blocks.Kind,
  prose: Prose,
  has_code: Bool,
  addresses: List<Range>,  // of its pictures
  word_count: Int,         // which is what a snippet saves
  text_words: Int,         // those outside the addresses, which is what the report goes by
  places: List<Int> = [],
}

pub fn Wording.new(kind: blocks.Kind, text: Str, has_code: Bool) -> Wording {
  word_count = meaning.words(text).size
  var wording = Wording {
    kind,
    prose: prose_of(kind, text),
    has_code,
    addresses: if has_code { [] } else { pictures.addresses(text) },
    word_count,
    text_words: word_count,
  }

  if not wording.addresses.is_empty() {
    // A step's number isn't enough to make a picture a copy.
    shown = wording.without_addresses()
    is_bare = meaning.words(lines.cut_marker(shown).1).is_empty()
    wording.text_words = if is_bare { 0 } else { meaning.words(shown).size }
  }

  wording
}

fn prose_of(kind: blocks.Kind, text: Str) -> Prose {
  if kind is :verbatim { Prose.verbatim(text) } else { Prose(text) }
}

pub fn Wording.without_addresses(self) -> Text {
  pictures.without(@prose.text, @addresses, Range { start: 0, end: @prose.text.size })
}

// This stands for a picture that has no words, so that it's like another, and not like "30".
pub const bare_picture = "Qpictureq"

pub type Corpus {
  pub readonly articles: List<Article> = [],
  pub readonly places: List<Place> = [],
  pub readonly wordings: List<Wording> = [],
  pub readonly families: List<Size> = [],  // for each wording
  branches: List<Int> = [],                // for each wording

  // The report goes by these, which leave out the addresses of pictures.
  pub readonly bags: List<Bag> = [],  // for each wording
  pub readonly text_families: List<Size> = [],  // for each wording
  pub readonly texts: List<Int> = [],  // for each wording, the first that has the same text
}

pub fn Corpus.new(files: Files) -> Corpus {
  var corpus = Corpus {}, known = Map<(blocks.Kind, Text), Int>()
  for path, text in files { corpus.add(Article { path, text }, edit known) }
  corpus.bags = likeness.bags(corpus.wordings.map(wording => wording.prose.text[..]))
  corpus.families =
    likeness.families(corpus.bags, corpus.wordings.map(wording => wording.prose.shape()))
  var branches = Map<(Int, blocks.Kind, Text), Int>()
  for at, wording in corpus.wordings {
    key = (corpus.families[at], wording.kind, wording.prose.skeleton())
    corpus.branches.push(branches.get_or_insert(key, at))
  }

  corpus.leave_out_addresses()
  corpus
}

fn Corpus.leave_out_addresses(edit self) {
  shown = @wordings.map(wording => {
    if wording.text_words == 0 and not wording.addresses.is_empty() {
      bare_picture
    } else {
      wording.without_addresses()
    }
  })

  var firsts = Map<Text, Int>()
  for at, text in shown { @texts.push(firsts.get_or_insert(text, at)) }
  if @wordings.all(wording => wording.addresses.is_empty()) {
    @text_families = @families
    return
  }

  @bags = likeness.bags(shown.map(text => text[..]))
  shapes = List.filled_by(shown.size, at => prose_of(@wordings[at].kind, shown[at]).shape())
  @text_families = likeness.families(@bags, shapes)
}

fn Corpus.add(edit self, take article: Article, edit known: Map<(blocks.Kind, Text), Int>) {
  var previous_end: Int? = none, line = 1, counted = 0
  for block in blocks.split(article.text) {
    if block.kind is :own {
      previous_end = none
      continue
    }

    text = article.text[block.start..block.end]
    wording = known.get_or_insert((block.kind, text), @wordings.size)
    if wording == @wordings.size { @wordings.push(Wording(block.kind, text, block.has_code)) }

    line += lines.count_breaks(article.text[counted..block.start])
    counted = block.start
    gap: Text? = if previous_end is some(end) { article.text[end..block.start] } else { none }
    @wordings[wording].places.push(@places.size)
    @places.push(Place {
      article: @articles.size,
      line,
      start: block.start,
      end: block.end,
      wording,
      is_subheading: block.is_subheading,
      gap,
    })

    previous_end = block.end
  }

  @articles.push(article)
}

pub fn Corpus.wording_at(self, place: Int) -> read Wording { @wordings[@places[place].wording] }

pub fn Corpus.bag_at(self, place: Int) -> read Bag { @bags[@places[place].wording] }

// A branch is the wordings of a family that have the same kind and skeleton. A family can be huge,
// as the entries of release notes are, so the search only lines up wordings within a branch.
pub fn Corpus.branch_at(self, place: Int) -> Int { @branches[@places[place].wording] }

// Whether a run may go on from the previous place into this one.
pub fn Corpus.continues(self, place: Int) -> Bool { @places.get(place)?.gap is not none }

// Stops any run from going on into this place.
pub fn Corpus.part_before(edit self, place: Int) { @places[place].gap = none }

// Returns the places that have some of these bytes of an article. If there are none, it's empty and
// lies just before the next place.
pub fn Corpus.places_over(self, article: Int, start: Int, end: Int) -> Stretch {
  first = @places.partition_point(place => (place.article, place.end) <= (article, start))
  count = @places[first..].partition_point(place => (place.article, place.start) < (article, end))
  Stretch { start: first, end: first + count }
}

// Returns the text of a run of blocks, as its article has it.
pub fn Corpus.text_of(self, first: Int, size: Int) -> Str {
  @articles[@places[first].article].text[@places[first].start..@places[first + size - 1].end]
}

// As in "billing/export.md:12".
pub fn Corpus.location(self, place: Int) -> Text {
  "{@articles[@places[place].article].path}:{@places[place].line}"
}

// The same for any byte of an article.
pub fn Corpus.location_of(self, article: Int, offset: Int) -> Text {
  before =
    @places[..@places.partition_point(place => (place.article, place.start) <= (article, offset))]
  (line, start) = if before.last() is some(place) and place.article == article {
    (place.line, place.start)
  } else {
    (1, 0)
  }

  "{@articles[article].path}:{line + lines.count_breaks(@articles[article].text[start..offset])}"
}

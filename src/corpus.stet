// All the articles, as one sequence of the blocks that may be shared.
import ./blocks
import ./changes { Stretch }
import ./library { Files }
import ./likeness { Bag }
import ./lines
import ./visible { Visible }
import ./wordings { Wording }

pub data Article { path: Text, text: Text }

// One block of one article.
pub data Place {
  article: Int,
  line: Int,
  start: Int,
  end: Int,
  wording: Int,
  is_subheading: Bool,
  gap: Text?,  // the white space since the previous place, or none if no run can cross from there
}

pub type Corpus {
  pub readonly articles: List<Article> = [],
  pub readonly places: List<Place> = [],
  pub readonly wordings: List<Wording> = [],

  // The search goes by each wording's full text, and the report by its visible text.
  pub readonly families: List<Size> = [],
  branches: List<Int> = [],
  pub readonly visible: Visible = Visible {},
}

pub fn Corpus.new(files: Files) -> Corpus {
  var corpus = Corpus {}, known = Map<(blocks.Kind, Text), Int>()
  for path, text in files { corpus.add(Article { path, text }, edit known) }
  bags = likeness.bags(corpus.wordings.map(wording => wording.prose.text[..]))
  corpus.families = likeness.families(bags, corpus.wordings.map(wording => wording.prose.shape()))
  var branches = Map<(Int, blocks.Kind, Text), Int>()
  for at, wording in corpus.wordings {
    key = (corpus.families[at], wording.kind, wording.prose.skeleton())
    corpus.branches.push(branches.get_or_insert(key, at))
  }

  corpus.visible = Visible(corpus.wordings, bags, corpus.families)
  corpus
}

fn Corpus.add(edit self, take article: Article, edit known: Map<(blocks.Kind, Text), Int>) {
  var previous_end: Int? = none, line = 1, counted = 0
  for block in blocks.split(article.text) {
    if block.kind is :own {
      previous_end = none
      continue
    }

    text = article.text[block.start..block.end]
    wording = known.get_or_insert((block.kind, text), @wordings.size)
    if wording == @wordings.size { @wordings.push(Wording(block.kind, text, block.has_code)) }

    line += lines.count_breaks(article.text[counted..block.start])
    counted = block.start
    gap: Text? = if previous_end is some(end) { article.text[end..block.start] } else { none }
    @wordings[wording].places.push(@places.size)
    @places.push(Place {
      article: @articles.size,
      line,
      start: block.start,
      end: block.end,
      wording,
      is_subheading: block.is_subheading,
      gap,
    })

    previous_end = block.end
  }

  @articles.push(article)
}

pub fn Corpus.wording_at(self, place: Int) -> read Wording { @wordings[@places[place].wording] }

pub fn Corpus.visible_bag_at(self, place: Int) -> read Bag { @visible.bags[@places[place].wording] }

// A branch is the wordings of a family that have the same kind and skeleton. A family can be huge,
// as the entries of release notes are, so the search only lines up wordings within a branch.
pub fn Corpus.branch_at(self, place: Int) -> Int { @branches[@places[place].wording] }

// Whether a run may go on from the previous place into this one.
pub fn Corpus.continues(self, place: Int) -> Bool { @places.get(place)?.gap is not none }

// Returns the place before this one for a direction of -1, or after it for 1, if a run can reach
// it.
pub fn Corpus.neighbor(self, place: Int, direction: Int) -> Int? {
  if @continues(max(place, place + direction)) { place + direction } else { none }
}

// Stops any run from going on into this place.
pub fn Corpus.part_before(edit self, place: Int) { @places[place].gap = none }

// Returns the places that have some of these bytes of an article. If there are none, it's empty and
// lies just before the next place.
pub fn Corpus.places_over(self, article: Int, start: Int, end: Int) -> Stretch {
  first = @places.partition_point(place => (place.article, place.end) <= (article, start))
  count = @places[first..].partition_point(place => (place.article, place.start) < (article, end))
  Stretch { start: first, end: first + count }
}

// Returns the text of a run of blocks, as its article has it.
pub fn Corpus.text_of(self, first: Int, size: Int) -> Str {
  @articles[@places[first].article].text[@places[first].start..@places[first + size - 1].end]
}

// As in "billing/export.md:12".
pub fn Corpus.location(self, place: Int) -> Text {
  "{@articles[@places[place].article].path}:{@places[place].line}"
}

// The same for any byte of an article.
pub fn Corpus.location_of(self, article: Int, offset: Int) -> Text {
  before =
    @places[..@places.partition_point(place => (place.article, place.start) <= (article, offset))]
  (line, start) = if before.last() is some(place) and place.article == article {
    (place.line, place.start)
  } else {
    (1, 0)
  }

  "{@articles[article].path}:{line + lines.count_breaks(@articles[article].text[start..offset])}"
}

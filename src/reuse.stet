// Finds the copies of old snippets that have no tag yet, and chooses among them.
import ./batch { Batch, OldUse }
import ./changes { Stretch }
import ./corpus { Corpus }
import ./draft
import ./fitting { Fit, Pattern }
import ./library { Tag }
import ./meaning
import ./opposites { Opposites }
import ./template { Part, Use }

data Candidate { snippet: Text, first: Int, fit: Fit, words_saved: Int }

// Returns the uses that old snippets gain. The one that saves most goes first.
pub fn find(batch: Batch) -> List<OldUse> {
  var is_taken = batch.taken(), said = Map<(Text, Text), Opposites>(), gained = List<OldUse>()
  for use in batch.uses { remember(edit said, use.tag.use) }

  ranked = candidates(batch).sorted_by(each => (-each.words_saved, each.first, each.snippet[..]))
  for candidate in ranked {
    (first, end) = (candidate.first, candidate.first + candidate.fit.length)
    if is_taken[first..end].has(true) or candidate.has_opposite(said) { continue }

    for place in first..end { is_taken[place] = true }
    use = Use { snippet: candidate.snippet, values: candidate.fit.values }
    remember(edit said, use)
    at = batch.corpus.places[first]
    tag = Tag(template.write([Part.use(use)]), use, at.start, batch.bodies) catch _ {
      panic("a fit has a value for each blank")
    }

    places = Stretch { start: first, end }
    gained.push(OldUse { article: at.article, tag, places, words_saved: candidate.words_saved })
  }

  gained
}

// The words that are said in each blank, by the names of its snippet and itself.
type Said = Map<(Text, Text), Opposites>

fn remember(edit said: Said, use: Use) {
  for blank, value in use.values {
    said.get_or_insert((use.snippet, blank), Opposites()).add(value, number: 0)
  }
}

// Any split counts, or "Tools > Unlock > All" could get past "Tools > Lock" in another blank.
fn Candidate.has_opposite(self, said: Said) -> Bool {
  @fit.values.any((_, value) => draft.find_facts([value]).has(true))
    or @fit.readings.any(((blank, value)) => {
      said.get((@snippet, blank)) is some(words) and not words.find(value).is_empty()
    })
}

// Returns every copy that would save something, though they may overlap.
fn candidates(batch: Batch) -> List<Candidate> {
  free = FreeText(batch)
  var known = Map<Text, Map<Text, Set<Text>>>(), found = List<Candidate>()
  for use in batch.uses {
    for blank, value in use.tag.use.values {
      known.get_or_insert(use.tag.use.snippet, Map()).get_or_insert(blank, Set()).add(value)
    }
  }

  for snippet, body in batch.bodies {
    if not template.is_name(snippet) { continue }

    pattern = Pattern { body, known: known.swap_remove(snippet) else Map() }
    for first in free.starts_for(body) {
      last = free.last_of_run[first] else continue
      fit = pattern.fit(batch.corpus, first, last) else continue
      saved = words_saved(batch.corpus, first, fit)
      if saved > 0 {
        found.push(Candidate { snippet, first, fit, words_saved: saved })
      }
    }
  }

  found
}

// A value costs its own words, and one more for the name of its blank.
fn words_saved(corpus: Corpus, first: Int, fit: Fit) -> Int {
  copied =
    corpus.places[first..first + fit.length].sum(place => corpus.wordings[place.wording].word_count)
  copied - fit.values.values().sum(value => meaning.words(value).size + 1)
}

// The blocks that are outside any tag.
data FreeText {
  last_of_run: List<Int?>,  // for each place that's free, the last that a run from it can reach
  holders: Map<Str, List<Int>>,  // the free places that have each piece of text between spaces
}

fn FreeText.new(batch: Batch) -> FreeText {
  (parted, is_taken) = (batch.parted(), batch.taken())
  var last_of_run: List<Int?> = List.filled(is_taken.size, none), holders = Map<Str, List<Int>>()
  for place in reverse 0..is_taken.size {
    if is_taken[place] { continue }
    last_of_run[place] = if parted.continues(place + 1) {
      last_of_run[place + 1] else place
    } else {
      place
    }

    for piece in batch.corpus.wording_at(place).prose.text.words() {
      edit places = holders.get_or_insert(piece, [])
      if places.last() != place { places.push(place) }
    }
  }

  FreeText { last_of_run, holders }
}

// A copy's first block has all the fixed text of the snippet's first line, so this looks up the
// rarest piece of that.
fn FreeText.starts_for(self, body: [Part]) -> List<Int> {
  masked = body.map(part => if part is :text(text) { text[..] } else { "\0" }).join("")
  pieces = masked.cut_in(ascii_set("\r\n")).0.words().filter(piece => not piece.has('\0'))
  rarest = pieces.min_by(piece => @holders.get(piece)?.size else 0)
    else return List.filled_by(@last_of_run.size, place => place)
  @holders.get(rarest) else []
}

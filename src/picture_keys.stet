// Without their addresses, thousands of pictures are alike. But one with few words is a copy only
// if the text beside it is, so two of them are looked up by that text, and not compared pair by
// pair.
import ./corpus { Corpus }
import ./likeness { Keys }
import ./twins { min_words_for_facts }
import ./wordings { Wording }

// Keys of different kinds never match.
type Kind = text | picture | beside

fn key(kind: Kind, id: Int) -> Int { id * Kind.all.size + Int(kind) }

fn is_slight(wording: Wording) -> Bool {
  wording.has_picture() and wording.visible_word_count < min_words_for_facts
}

// Takes each wording's own keys, and those that it has as another's neighbor. A passage has to have
// `min_words` words.
pub fn all(
  corpus: Corpus,
  own: [List<Int>],
  as_neighbor: [List<Int>],
  min_words: Int,
) -> List<Keys> {
  var beside = List.filled(own.size, Set<Int>()), ids = Map<(Int, Int), Int>()
  var needs_neighbor = corpus.wordings.map(wording => is_slight(wording)), start = 0
  while start < corpus.places.size {
    end = end_of_pictures(corpus, start)
    run = corpus.places[start..end]
    is_enough =
      run.sum(place => corpus.wordings[place.wording].visible_word_count) >= max(min_words, 1)
    neighbors = [(start - 1, start), (end, end)].filter(((_, edge)) => corpus.continues(edge))
    for offset, place in run {
      if is_enough { needs_neighbor[place.wording] = false }
      for (neighbor, _) in neighbors {
        for id in as_neighbor[corpus.places[neighbor].wording] {
          beside[place.wording].add(ids.get_or_insert((neighbor - start - offset, id), ids.size))
        }
      }
    }

    start = max(end, start + 1)
  }

  List.filled_by(own.size, wording => {
    as_text = own[wording].map(id => key(:text, id))
    as_picture = own[wording].map(id => key(:picture, id))
    around = beside[wording].map(id => key(:beside, id))
    if needs_neighbor[wording] {
      Keys { held: as_picture + around, sought: as_text + around }
    } else {
      Keys { held: as_text, sought: as_text + as_picture }
    }
  })
}

// Finds the end of the run of pictures with few words that begins here, which may be empty.
fn end_of_pictures(corpus: Corpus, start: Int) -> Int {
  var end = start
  while (end == start or corpus.continues(end)) and is_slight(corpus.wording_at(end)) { end += 1 }
  end
}

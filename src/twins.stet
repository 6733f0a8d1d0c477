// Twins are blocks that are word for word the same, apart from their numbers and negations. The
// report's other passes are clever and only tested. This plain one is proved to miss no twins.
import ./corpus { Corpus }
import ./lines
import ./meaning
import ./signs
import ./wordings { Wording }

// A changed fact matters even in a sentence that's too short to share.
pub const min_words_for_facts = 5

// A negation comes with one of these, or takes its place, as in "do not", "can't" and "off".
const counterparts: Set<Text> = Set.of([
  "am", "is", "are", "was", "were", "do", "does", "did", "has", "have", "had", "can", "could",
  "will", "would", "should", "must", "always", "on", "with", "yes", "true", "enable", "enabled",
])

// A block's words without its step number or counterparts, and then its signs with their figures.
// Of a picture's address it has only the facts. The frame is the same without any facts.
data Reading { words: List<Text>, frame: List<Text> }

// Returns none if the block is too short to have twins.
fn read(block: Wording) -> Reading? {
  visible = block.visible_text()
  text = lines.cut_marker(visible).1
  if meaning.words(text).size < min_words_for_facts { return none }
  signed = signs.find(text)
  words = meaning.words(signs.tighten(text, signed)).filter(word => not counterparts.has(word))
    + signed.map(sign => sign.amount)
    + block.addresses
      .flat_map(address => meaning.words(block.prose.text[address.start..address.end]))
      .filter(word => not meaning.is_neutral(word))
  Reading { frame: words.filter(word => meaning.is_neutral(word)), words }
}

pub spec fn are_twins(corpus: Corpus, first: Int, second: Int) -> Bool {
  read(corpus.wording_at(first)) is some(ours)
    and read(corpus.wording_at(second)) is some(theirs)
    and ours.frame == theirs.frame
    and ours.words != theirs.words
}

// Returns the twin to list a place against, for enough of these places that no two twins are left.
// Those that come first are the ones that are left.
pub fn pair_off(corpus: Corpus, places: [Int]) -> Map<Int, Int> {
  claim every first in places {
    every second in places {
      if are_twins(corpus, first, second) { result.has(first) or result.has(second) }
    }
  }

  claim every place, usual in result { are_twins(corpus, place, usual) }

  readings = corpus.wordings.map(wording => read(wording))
  var usuals = Map<List<Text>, (Int, List<Text>)>(), pairs = Map<Int, Int>()
  for done, place in places {
    invariant every frame, usual in usuals {
      read(corpus.wording_at(usual.0)) is some(each)
        and each.frame == frame
        and each.words == usual.1
    }

    invariant every earlier in places[..done] {
      if read(corpus.wording_at(earlier)) is some(each) {
        pairs.has(earlier) or (usuals.get(each.frame) is some(usual) and usual.1 == each.words)
      }
    }

    invariant every listed, usual in pairs { are_twins(corpus, listed, usual) }

    reading = readings[corpus.places[place].wording] else continue
    (usual, words) = usuals.get_or_insert_by(reading.frame, () => (place, reading.words))
    if words != reading.words { pairs[place] = usual }
  }

  pairs
}

pub fn differ_by_negation(corpus: Corpus, first: Int, second: Int) -> Bool {
  without_numbers = [first, second].map(place => {
    reading = read(corpus.wording_at(place)) else panic("a twin has a reading")
    reading.words.filter(word => meaning.is_neutral(word) or meaning.is_negation(word))
  })

  without_numbers[0] != without_numbers[1]
}

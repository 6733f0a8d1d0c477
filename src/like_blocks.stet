// Lists the blocks that share most of their words with a commoner one.
import ./corpus { Corpus }
import ./entries { Difference }
import ./likeness
import ./listings { Listing, Listings }
import ./picture_keys
import ./twins { min_words_for_facts }
import ./versions { Versions }
import ./wordings { Wording }

// Compares each wording with the commonest version that it's nearly a copy of.
pub fn list(corpus: Corpus, versions: Versions, min_words: Int) -> Listings {
  wordings = List.filled_by(corpus.wordings.size, wording => wording)
  commonest_first = wordings.sorted_by(wording => {
    (-versions.places_of(wording).size, versions.of_wording[wording])
  })

  rarest = corpus.visible.bags.map(bag => copy bag.rarest())
  keys = picture_keys.all(corpus, rarest, rarest, min(min_words, min_words_for_facts))
  var listings: Listings = Map(), index = likeness.Index()
  for wording in commonest_first {
    bag = corpus.visible.bags[wording]
    ranks = index.add(keys[wording])
      .filter(rank => bag.is_like(corpus.visible.bags[commonest_first[rank]]))
    commoner = ranks.sorted().map(rank => commonest_first[rank])
    (usual, difference) = find_usual(corpus, versions, wording, commoner, min_words) else continue
    for place in corpus.wordings[wording].places {
      listings[place] = Listing { usual: corpus.wordings[usual].places[0], difference }
    }
  }

  listings
}

// Of wordings that are equally common, the closest wins, and then the one with the graver
// difference.
fn find_usual(
  corpus: Corpus,
  versions: Versions,
  wording: Int,
  commoner: [Int],
  min_words: Int,
) -> (Int, Difference)? {
  bag = corpus.visible.bags[wording]
  var best: (Int, Difference)? = none, best_shared = 0
  for other in commoner {
    if best is some((usual, _))
        and versions.places_of(other).size < versions.places_of(usual).size {
      break
    }

    if versions.share_a_snippet(wording, other) { continue }

    // Each copy of a passage may have its own address for a picture, and one is as close as
    // another.
    if best is some((usual, :number)) and corpus.visible.is_same_text(other, usual) { continue }

    shared = bag.shared_with(corpus.visible.bags[other])
    if shared < best_shared { continue }
    difference = compare(corpus, wording, other, min_words) else continue
    if shared == best_shared and best is some((_, gravest)) and Int(gravest) <= Int(difference) {
      continue
    }

    best = (other, difference)
    best_shared = shared
  }

  best
}

// Says how two like wordings differ, or returns none if they're too short to be copies.
pub fn compare(corpus: Corpus, first: Int, second: Int, min_words: Int) -> Difference? {
  (ours, theirs) = (corpus.wordings[first], corpus.wordings[second])
  for_facts = threshold_for_facts(ours, theirs, min_words)
  if not for_facts.is_met(corpus, first, second) { return none }

  difference = entries.classify(ours.prose.text, theirs.prose.text)
  if difference.is_fact() {
    if not is_change_only_in_addresses(ours, theirs) { return difference }

    // Any two screenshots differ by a number, and short steps are often alike by chance.
    if Threshold { ..for_facts, must_be_shared: true }.is_met(corpus, first, second) {
      return difference
    }
  }

  if Threshold { words: min_words }.is_met(corpus, first, second) { difference } else { none }
}

// The fewest words with which a passage is listed for a changed fact.
fn threshold_for_facts(ours: Wording, theirs: Wording, min_words: Int) -> Threshold {
  words = min(min_words, min_words_for_facts)

  // A bare picture is like every other, so it needs a word beside it even with `--min-words 0`.
  Threshold {
    words: if ours.has_picture() or theirs.has_picture() { max(words, 1) } else { words },
  }
}

// Whether the fact that two wordings differ by is gone once their pictures' addresses are.
fn is_change_only_in_addresses(ours: Wording, theirs: Wording) -> Bool {
  (ours.has_picture() or theirs.has_picture())
    and not entries.classify(ours.visible_text(), theirs.visible_text()).is_fact()
}

// How many visible words a block has to have, together with the like blocks around it.
data Threshold {
  words: Int,
  must_be_shared: Bool = false,  // so that a word counts only if the other copy has it too
}

fn Threshold.is_met(self, corpus: Corpus, first: Int, second: Int) -> Bool {
  wanted = @words - max(@count(corpus, first, second), @count(corpus, second, first))
  corpus.wordings[first].places.any(here => corpus.wordings[second].places.any(there => {
    @count_beside(corpus, here, there, -1, wanted) + @count_beside(corpus, here, there, 1, wanted)
      >= wanted
  }))
}

// Counts the words of our wording.
fn Threshold.count(self, corpus: Corpus, ours: Int, theirs: Int) -> Int {
  words = corpus.wordings[ours].visible_word_count
  if not @must_be_shared { return words }
  words - corpus.visible.bags[ours].missing_from(corpus.visible.bags[theirs])
}

// Walks away from two places while the blocks are alike, and counts words until it has enough.
fn Threshold.count_beside(
  self,
  corpus: Corpus,
  here: Int,
  there: Int,
  direction: Int,
  wanted: Int,
) -> Int {
  var words = 0
  for distance in 1..(here - there).abs() {
    (ours, theirs) = (here + direction * distance, there + direction * distance)
    later = if direction < 0 { 1 } else { 0 }
    if words >= wanted
        or not corpus.continues(ours + later)
        or not corpus.continues(theirs + later) {
      break
    }

    if not corpus.visible_bag_at(ours).is_like(corpus.visible_bag_at(theirs)) { break }
    words += @count(corpus, corpus.places[ours].wording, corpus.places[theirs].wording)
  }

  words
}

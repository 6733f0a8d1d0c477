// Finds blocks that are almost copies of others, and that no snippet has brought together.
import ./changes { Prose }
import ./corpus { Corpus }
import ./likeness
import ./lines
import ./meaning
import ./plan { Plan }

pub type Difference = negation | number | wording | layout

// Both wordings are examples, since others may differ from them by the values of blanks.
pub data NearCopy {
  difference: Difference,
  wording: Int,
  places: List<Int>,
  usual_wording: Int,
  usual_places: List<Int>,
}

// A changed fact matters even in a sentence that's too short to share.
const min_words_for_facts = 5

// A version is a group of wordings that a snippet brings together, or one wording on its own.
type Versions {
  of_wording: List<Int>,
  places: Map<Int, List<Int>>,     // for each version
  snippet_blocks: List<Set<Int>>,  // for each wording, the blocks of snippets that stand for it
}

// A wording that's in several snippets belongs with the one that's used most.
fn Versions.new(corpus: Corpus, plan: Plan) -> Versions {
  var of_wording = List.filled_by(corpus.wordings.size, wording => wording)
  var snippet_blocks = List.filled(corpus.wordings.size, Set<Int>()), id = corpus.wordings.size
  for draft in plan.snippets.sorted_by(draft => -draft.starts.size) {
    for offset in 0..draft.length {
      for start in draft.starts {
        wording = corpus.places[start + offset].wording
        if snippet_blocks[wording].is_empty() { of_wording[wording] = id }
        snippet_blocks[wording].add(id)
      }

      id += 1
    }
  }

  var places = Map<Int, List<Int>>()
  for at, place in corpus.places { places.get_or_insert(of_wording[place.wording], []).push(at) }
  Versions { of_wording, places, snippet_blocks }
}

fn Versions.places_of(self, wording: Int) -> [Int] {
  @places.get(@of_wording[wording]) else panic("every version has a place")
}

fn Versions.share_a_snippet(self, first: Int, second: Int) -> Bool {
  @of_wording[first] == @of_wording[second]
    or @snippet_blocks[first].has_any(@snippet_blocks[second])
}

// Compares each wording with the commonest version that it's nearly a copy of.
pub fn find(corpus: Corpus, plan: Plan, min_words: Int) -> List<NearCopy> {
  versions = Versions(corpus, plan)
  wordings = List.filled_by(corpus.wordings.size, wording => wording)
  commonest_first = wordings.sorted_by(wording => {
    (-versions.places_of(wording).size, versions.of_wording[wording])
  })

  var found = Map<(Int, Int, Difference), NearCopy>(), index = likeness.Index()
  for wording in commonest_first {
    bag = corpus.bags[wording]
    ranks = index.add(bag).filter(rank => bag.is_like(corpus.bags[commonest_first[rank]]))
    commoner = ranks.sorted().map(rank => commonest_first[rank])
    (usual, difference) = find_usual(corpus, versions, wording, commoner, min_words) else continue
    key = (versions.of_wording[wording], versions.of_wording[usual], difference)
    edit near_copy = found.get_or_insert_by(key, () => NearCopy {
      difference,
      wording,
      places: [],
      usual_wording: usual,
      usual_places: versions.places_of(usual),
    })

    near_copy.places.extend(corpus.wordings[wording].places)
  }

  found.values()
}

// Of wordings that are equally common, the closest wins, and then the one with the graver
// difference.
fn find_usual(
  corpus: Corpus,
  versions: Versions,
  wording: Int,
  commoner: [Int],
  min_words: Int,
) -> (Int, Difference)? {
  bag = corpus.bags[wording]
  var best: (Int, Difference)? = none, best_shared = 0
  for other in commoner {
    if best is some((usual, _))
        and versions.places_of(other).size < versions.places_of(usual).size {
      break
    }

    if versions.share_a_snippet(wording, other) { continue }

    shared = bag.shared_with(corpus.bags[other])
    if shared < best_shared { continue }
    difference = compare(corpus, wording, other, min_words) else continue
    if shared == best_shared and best is some((_, gravest)) and Int(gravest) <= Int(difference) {
      continue
    }

    best = (other, difference)
    best_shared = shared
  }

  best
}

// Returns none if the two are too short to be copies of each other.
fn compare(corpus: Corpus, first: Int, second: Int, min_words: Int) -> Difference? {
  if not are_in_like_passages(corpus, first, second, min(min_words, min_words_for_facts)) {
    return none
  }

  difference = classify(corpus.wordings[first].prose.text, corpus.wordings[second].prose.text)
  is_listed =
    difference is :negation | :number or are_in_like_passages(corpus, first, second, min_words)
  if is_listed { difference } else { none }
}

// A short step counts as a copy only if the blocks around it are alike too.
fn are_in_like_passages(corpus: Corpus, first: Int, second: Int, min_words: Int) -> Bool {
  ours = corpus.wordings[first]
  theirs = corpus.wordings[second]
  wanted = min_words - max(ours.word_count, theirs.word_count)
  ours.places.any(here => theirs.places.any(there => {
    like_words(corpus, here, there, -1, wanted) + like_words(corpus, here, there, 1, wanted)
      >= wanted
  }))
}

// Walks away from two places while the blocks are alike, and counts words until it has enough.
fn like_words(corpus: Corpus, here: Int, there: Int, direction: Int, wanted: Int) -> Int {
  var words = 0
  for distance in 1..(here - there).abs() {
    (ours, theirs) = (here + direction * distance, there + direction * distance)
    later = if direction < 0 { 1 } else { 0 }
    if words >= wanted
        or not corpus.continues(ours + later)
        or not corpus.continues(theirs + later) {
      break
    }

    if not corpus.bag_at(ours).is_like(corpus.bag_at(theirs)) { break }
    words += corpus.wording_at(ours).word_count
  }

  words
}

// Separates the number or bullet of a step, which isn't one of its facts.
fn cut_marker(block: Str) -> (Str, Str) {
  text = block.trim_start()
  size = lines.marker_size(text) else 0
  (text[..size], text[size..].trim_start())
}

fn classify(first: Str, second: Str) -> Difference {
  (our_marker, ours) = cut_marker(first)
  (their_marker, theirs) = cut_marker(second)
  match meaning.conflict(ours, theirs) {
    some(:negation) => :negation
    some(:number) => :number
    none if ours.words().list() == theirs.words().list() => :layout
    none if our_marker != their_marker and Prose(ours).changes_to(Prose(theirs)) is not none =>
      :layout
    none => :wording
  }
}

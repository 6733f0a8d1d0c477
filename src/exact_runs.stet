// Finds the best run of identical copies, which a growing draft can miss. A draft drops for good a
// copy that overlaps the one before it, as the second "a" of "aaab" does, though that's the one
// that matches "aab". It also keeps a copy that needs a blank, though that may make the run too
// short.
import ./corpus { Corpus }
import ./draft { Starts }

pub data Run { starts: Starts, length: Int = 0, words: Int = 0 }

// Returns the run that saves most, if that's more than `to_beat`. It only looks at a seed that's
// one wording, since every wording is a seed.
pub fn best(corpus: Corpus, is_taken: [Bool], seed: Starts, min_words: Int, to_beat: Int) -> Run? {
  if seed.any(place => corpus.places[place].wording != corpus.places[seed[0]].wording) {
    return none
  }

  var pending: List<Run> = [Run { starts: seed }], winner: Run? = none, most_saved = to_beat
  while pending.pop() is some(shorter) {
    length = shorter.length + 1
    for starts in group_by_next_block(corpus, is_taken, shorter) {
      if starts.size < 2 { continue }

      last = corpus.wording_at(starts[0] + length - 1)
      words = shorter.words + last.word_count
      apart = spaced_out(starts, length)
      if apart.size < 2 { continue }

      saved = words * (apart.size - 1)
      if saved > most_saved and words >= min_words and last.kind is not :heading {
        winner = Run { starts: apart, length, words }
        most_saved = saved
      }

      pending.push(Run { starts, length, words })
    }
  }

  winner
}

// The copies may overlap.
fn group_by_next_block(corpus: Corpus, is_taken: [Bool], run: Run) -> List<Starts> {
  var groups = Map<(Int, Text?), Starts>()
  for start in run.starts {
    next = start + run.length
    if (run.length > 0 and not corpus.continues(next)) or is_taken[next] { continue }

    gap = if run.length > 0 { corpus.places[next].gap } else { none }
    groups.get_or_insert((corpus.places[next].wording, gap), []).push(start)
  }

  groups.values()
}

fn spaced_out(starts: Starts, length: Int) -> Starts {
  var kept: Starts = []
  for start in starts {
    if kept.last() is not some(previous) or previous + length <= start { kept.push(start) }
  }

  kept
}

// Says whether two passages would make one snippet, but for a block or a whole step that only one
// of them has. It mirrors the rules of a Draft with two copies, and takes every step's number for
// the same.
import ./block_pairs { BlockPairs, Estimate }
import ./corpus { Corpus }
import ./search { Limits }
import ./sketch { Sketch }

// One passage has `size` blocks at `extra`. The other lacks them, just before the block at `next`.
pub data Gap { extra: Int, next: Int, size: Int = 1 }

// Two places.
pub type Pair = (Int, Int)

// The places that stand for each other. Offset 0 is straight after the gap, and -1 before it.
pub fn Gap.pair(self, offset: Int) -> Pair {
  (@extra + offset + if offset < 0 { 0 } else { @size }, @next + offset)
}

// Two passages in one article mustn't overlap.
fn Gap.max_length(self) -> Int {
  if @extra < @next { @next - @extra - @size } else { @extra - @next }
}

// Whether the passages go on to the blocks at this offset, given that they reach the ones nearer
// the gap. The white space at the gap itself may differ, since the block brings its own.
pub fn Gap.reaches(self, pairs: BlockPairs, offset: Int) -> Bool {
  if offset is -1 | 0 { return true }
  (ours, theirs) = @pair(if offset < 0 { offset + 1 } else { offset })
  pairs.profiles.get(ours)?.spacing is some(spacing)
    and pairs.profiles.get(theirs)?.spacing == spacing
}

// A quick test that every gap passes. Steps such as "Click **Save**" are too many to line each up
// with every other, and most pairs need too many blanks before they have enough words.
pub fn Gap.may_be_shared(self, edit pairs: BlockPairs, limits: Limits) -> Bool {
  var nearest = Sketch.of([]), words = 0
  for offset in [-1, 0] {
    words += @sketch_blanks(edit pairs, edit nearest, offset, limits) else return false
  }

  for (start, outward) in [(-2, -1), (1, 1)] {
    var blanks = copy nearest, offset = start
    while words / 2 < limits.min_words
        and @sketch_blanks(edit pairs, edit blanks, offset, limits) is some(more) {
      words += more
      offset += outward
    }
  }

  words / 2 >= limits.min_words
}

// Adds the blanks that the blocks at this offset surely need, and counts their words. Returns none
// if the run can't take them in.
fn Gap.sketch_blanks(
  self,
  edit pairs: BlockPairs,
  edit blanks: Sketch,
  offset: Int,
  limits: Limits,
) -> Int? {
  if not @reaches(pairs, offset) { return none }
  (here, there) = @pair(offset)
  (ours, theirs) = (pairs.profiles[here], pairs.profiles[there])
  if ours.branch != theirs.branch { return none }

  for id in pairs.sure_blanks_of(ours.text, theirs.text) {
    if id != 0 { blanks.add(id) }
  }

  if blanks.least_size() > limits.max_blanks { return none }
  ours.word_count + theirs.word_count
}

// Returns false if the run can't take in the blocks at this offset.
fn Gap.extend(
  self,
  edit pairs: BlockPairs,
  edit run: Estimate,
  offset: Int,
  limits: Limits,
) -> Bool {
  if not @reaches(pairs, offset) { return false }
  (ours, theirs) = @pair(offset)
  run.add(pairs.line_up(ours, theirs) else return false)
  run.blanks.size <= limits.max_blanks
}

fn is_worthwhile(run: Estimate, min_words: Int) -> Bool {
  // The search would share the addresses of pictures, but they alone make no copy.
  if run.fixed_visible_words <= 0 { return false }

  words_per_copy = run.copied_words / 2
  if words_per_copy < min_words or run.fixed_words * 2 <= words_per_copy { return false }
  cost = run.blanks.sum(blank => blank[..].sum(filler => filler.word_count + 1))
  run.copied_words > run.fixed_words + cost
}

// Tries each run that has a block on both sides of the gap.
pub fn Gap.snippet_around(
  self,
  edit pairs: BlockPairs,
  corpus: Corpus,
  limits: Limits,
) -> Estimate? {
  var head = Estimate {}, words_ahead = 0
  for before in 1..@max_length() {
    if not @extend(edit pairs, edit head, -before, limits) { break }

    // The first run has shown how far the copies go on, which may be too short.
    if before > 1 and (head.copied_words + words_ahead) / 2 < limits.min_words { continue }

    var run = copy head
    for last in 0..@max_length() - before {
      if not @extend(edit pairs, edit run, last, limits) {
        if last == 0 { return none }
        break
      }

      if is_worthwhile(run, limits.min_words)
          and corpus.wording_at(@next + last).kind is not :heading {
        return run
      }
    }

    if before == 1 { words_ahead = run.copied_words - head.copied_words }
  }

  none
}

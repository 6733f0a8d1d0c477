// Says whether two blocks are in passages that would make a snippet, if their facts agreed. It
// mirrors the rules of a Draft. Where a count is in doubt it leans toward a yes, since a missed
// fact is worse than a false alarm. Unlike a Draft, it doesn't count the addresses of pictures.
import ./corpus { Corpus }
import ./entries { Difference }
import ./gist { Gist, Value }
import ./search { Limits }

pub data Passages { corpus: read Corpus, gists: [Gist], limits: Limits }

// What a run of blocks would come to as a snippet, if it took its facts from this copy.
data Tally {
  words: Int = 0,
  fixed_words: Int = 0,
  blanks: Int = 0,
  in_blanks: Set<Int> = Set(),  // the ids of their stems
}

fn Tally.add_value(edit self, value: Value) {
  if value.any(term => not @in_blanks.has(term.id)) { @blanks += 1 }
  for term in value { @in_blanks.add(term.id) }
  @fixed_words -= value.size
}

// A tally for each of the two copies.
type Run = [Tally; 2]

fn longer_copy(run: Run) -> Int { max(run[0].words, run[1].words) }

// Tries each run around the two places whose copies don't overlap.
pub fn Passages.would_share(self, here: Int, there: Int) -> Bool {
  if not @may_be_long_enough(here, there) { return false }

  max_length = (here - there).abs()
  var head: Run = [Tally {}, Tally {}], words_ahead = 0
  for first in reverse 1 - max_length..=0 {
    if first < 0 and not @both_continue(here + first + 1, there + first + 1) { break }
    if not @add(edit head, here + first, there + first) { break }

    // The first run has shown how far the copies go on, which may be too short.
    if first < 0 and longer_copy(head) + words_ahead < @limits.min_words { continue }

    var run = copy head
    for last in 0..first + max_length {
      (ours, theirs) = (here + last, there + last)
      if last > 0 and not (@both_continue(ours, theirs) and @add(edit run, ours, theirs)) { break }
      if @is_worthwhile(run) and @corpus.wording_at(ours).kind is not :heading { return true }
    }

    if first == 0 { words_ahead = longer_copy(run) }
  }

  false
}

// A quick test, which spares lining up each picture with thousands of others.
fn Passages.may_be_long_enough(self, here: Int, there: Int) -> Bool {
  [here, there].any(place => @corpus.wording_at(place).visible_word_count >= @limits.min_words)
    or (@both_continue(here, there) and @gist_at(here - 1).is_like(@gist_at(there - 1)))
    or (@both_continue(here + 1, there + 1) and @gist_at(here + 1).is_like(@gist_at(there + 1)))
}

fn Passages.both_continue(self, here: Int, there: Int) -> Bool {
  @corpus.continues(here) and @corpus.continues(there)
}

fn Passages.is_worthwhile(self, run: Run) -> Bool {
  words_per_copy = (run[0].words + run[1].words) / 2
  longer_copy(run) >= max(@limits.min_words, 1)
    and run.any(
      tally => tally.blanks <= @limits.max_blanks and tally.fixed_words * 2 >= words_per_copy
    )
}

// Says how two wordings differ, given that their passages would be shared.
pub fn Passages.classify(self, usual: Int, wording: Int) -> Difference {
  if @gists[wording].opposes(@gists[usual]) { return :negation }
  entries.classify(@corpus.wordings[usual].prose.text, @corpus.wordings[wording].prose.text)
}

pub fn Passages.gist_at(self, place: Int) -> read Gist { @gists[@corpus.places[place].wording] }

// Returns false if the run can't take in these two blocks.
fn Passages.add(self, edit run: Run, here: Int, there: Int) -> Bool {
  if @corpus.wording_at(here).kind != @corpus.wording_at(there).kind { return false }
  if not @gist_at(here).is_like(@gist_at(there)) { return false }
  values = @gist_at(here).line_up(@gist_at(there)) else return false
  for side, (place, other_place) in [(here, there), (there, here)] {
    (ours, theirs) = (@gist_at(place), @gist_at(other_place))
    word_count = @corpus.wording_at(place).visible_word_count

    // Numbers are fixed only as far as both have them, or any row of figures would pass.
    extra_numbers = max(ours.number_words() - theirs.number_words(), 0)
    renumbered = if ours.marker == theirs.marker { 0 } else { 1 }
    run[side].words += word_count
    run[side].fixed_words += word_count - extra_numbers - renumbered
    for value in values[side] { run[side].add_value(value) }
  }

  run.any(tally => tally.blanks <= @limits.max_blanks)
}

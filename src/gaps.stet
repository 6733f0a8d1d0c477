// Says whether two passages would make one snippet, but for a block or a whole step that only one
// of them has. It mirrors the rules of a Draft with two copies, and takes every step's number for
// the same.
import ./block_pairs { BlockPairs, Estimate }
import ./corpus { Corpus }
import ./nesting { Nesting }
import ./search { Limits }
import ./sketch { Sketch }

// One passage has `size` blocks at `extra`. The other lacks them, just before the block at `next`.
pub data Gap { extra: Int, next: Int, size: Int = 1 }

type Pair = (Int, Int)

// The places that stand for each other. Offset 0 is straight after the gap, and -1 before it.
fn Gap.pair(self, offset: Int) -> Pair {
  (@extra + offset + if offset < 0 { 0 } else { @size }, @next + offset)
}

// Two passages in one article mustn't overlap.
fn Gap.max_length(self) -> Int {
  if @extra < @next { @next - @extra - @size } else { @extra - @next }
}

pub type Gaps {
  corpus: read Corpus,
  limits: Limits,
  pub readonly nesting: Nesting,
  pub pairs: BlockPairs,
}

pub fn Gaps.new(corpus: Corpus, limits: Limits) -> Gaps {
  Gaps { corpus, limits, nesting: Nesting(corpus), pairs: BlockPairs(corpus) }
}

// Each of the gap's two places has to have a block on both sides. The cheapest tests come first.
pub fn Gaps.is_only_difference(edit self, gap: Gap) -> Bool {
  if not @may_be_shared(gap) or @fits_later(gap) or @fits_earlier(gap) { return false }
  if @is_mispaired(gap) or @is_between_other_steps(gap) { return false }
  @snippet_around(gap) is some(run) and not @is_moved(gap, run)
}

// Whether the passages go on to the blocks at this offset, given that they reach the ones nearer
// the gap. The white space at the gap itself may differ, since the block brings its own.
fn Gaps.reaches(self, gap: Gap, offset: Int) -> Bool {
  if offset is -1 | 0 { return true }
  (ours, theirs) = gap.pair(if offset < 0 { offset + 1 } else { offset })
  @pairs.profiles.get(ours)?.spacing is some(spacing)
    and @pairs.profiles.get(theirs)?.spacing == spacing
}

// A quick test that every gap passes. Steps such as "Click **Save**" are too many to line each up
// with every other, and most pairs need too many blanks before they have enough words.
fn Gaps.may_be_shared(edit self, gap: Gap) -> Bool {
  var nearest = Sketch.of([]), words = 0
  for offset in [-1, 0] {
    words += @sketch_blanks(edit nearest, gap, offset) else return false
  }

  for (start, outward) in [(-2, -1), (1, 1)] {
    var blanks = copy nearest, offset = start
    while words / 2 < @limits.min_words and @sketch_blanks(edit blanks, gap, offset) is some(more) {
      words += more
      offset += outward
    }
  }

  words / 2 >= @limits.min_words
}

// Adds the blanks that the blocks at this offset surely need, and counts their words. Returns none
// if the run can't take them in.
fn Gaps.sketch_blanks(edit self, edit blanks: Sketch, gap: Gap, offset: Int) -> Int? {
  if not @reaches(gap, offset) { return none }
  (here, there) = gap.pair(offset)
  (ours, theirs) = (@pairs.profiles[here], @pairs.profiles[there])
  if ours.branch != theirs.branch { return none }

  for id in @pairs.sure_blanks_of(ours.text, theirs.text) {
    if id != 0 { blanks.add(id) }
  }

  if blanks.least_size() > @limits.max_blanks { return none }
  ours.word_count + theirs.word_count
}

// Returns false if the run can't take in the blocks at this offset.
fn Gaps.extend(edit self, edit run: Estimate, gap: Gap, offset: Int) -> Bool {
  if not @reaches(gap, offset) { return false }
  (ours, theirs) = gap.pair(offset)
  run.add(@pairs.line_up(ours, theirs) else return false)
  run.blanks.size <= @limits.max_blanks
}

fn is_worthwhile(run: Estimate, min_words: Int) -> Bool {
  // The search would share the addresses of pictures, but they alone make no copy.
  if run.fixed_visible_words <= 0 { return false }

  words_per_copy = run.copied_words / 2
  if words_per_copy < min_words or run.fixed_words * 2 <= words_per_copy { return false }
  cost = run.blanks.sum(blank => blank[..].sum(filler => filler.word_count + 1))
  run.copied_words > run.fixed_words + cost
}

// Tries each run that has a block on both sides of the gap.
fn Gaps.snippet_around(edit self, gap: Gap) -> Estimate? {
  var head = Estimate {}, words_ahead = 0
  for before in 1..gap.max_length() {
    if not @extend(edit head, gap, -before) { break }

    // The first run has shown how far the copies go on, which may be too short.
    if before > 1 and (head.copied_words + words_ahead) / 2 < @limits.min_words { continue }

    var run = copy head
    for last in 0..gap.max_length() - before {
      if not @extend(edit run, gap, last) {
        if last == 0 { return none }
        break
      }

      if is_worthwhile(run, @limits.min_words)
          and @corpus.wording_at(gap.next + last).kind is not :heading {
        return run
      }
    }

    if before == 1 { words_ahead = run.copied_words - head.copied_words }
  }

  none
}

// Steps such as "Click **Save**" and "Click **Close**" stand for each other too, so a gap may fit
// in several places, or be no gap at all. The place that keeps most words fixed is the true one,
// and of those the last that doesn't take parts of two steps.
fn Gaps.fits_later(edit self, gap: Gap) -> Bool {
  var gain = 0, offset = 0
  while @corpus.continues(gap.extra + offset) and @corpus.continues(gap.next + offset) {
    (ours, theirs) = (gap.extra + offset, gap.next + offset)
    straight = @pairs.fixed_words(ours, theirs) else break
    later = ours + gap.size
    gain += straight
      - if @corpus.continues(later) { @pairs.fixed_words(later, theirs) else 0 } else { 0 }
    is_whole =
      gap.size == 1 or (@corpus.continues(ours + 1) and @nesting.sizes_at(ours + 1).has(gap.size))
    if gain > 0 or (gain == 0 and is_whole) { return true }
    offset += 1
  }

  false
}

// A tie counts here only if it puts the extra block at the start of the passage.
fn Gaps.fits_earlier(edit self, gap: Gap) -> Bool {
  var gain = 0, ours = gap.extra, theirs = gap.next - 1
  while @pairs.fixed_words(ours + gap.size - 1, theirs) is some(straight) {
    has_earlier = @corpus.continues(ours)
    gain += straight - if has_earlier { @pairs.fixed_words(ours - 1, theirs) else 0 } else { 0 }
    goes_on = has_earlier and @corpus.continues(theirs)
    is_at_start =
      not (goes_on and @corpus.continues(ours - 1) and @pairs.are_copies(ours - 2, theirs - 1))
    if gain > 0 or (gain == 0 and is_at_start) { return true }
    if not goes_on { break }
    ours -= 1
    theirs -= 1
  }

  false
}

// Whether the blocks beside the gap only look like copies. If the passages fit better without the
// longer one's, two were added together. If they fit as well without the other, it was replaced.
fn Gaps.is_mispaired(edit self, gap: Gap) -> Bool {
  [(-1, -1), (0, 1)].any(((offset, outward)) => {
    pair = gap.pair(offset)
    (ours, theirs) = pair
    @places_past(ours, outward).any(further => @lead((further, theirs), pair, outward) > 0)
      or @places_past(theirs, outward).any(further => @lead((ours, further), pair, outward) >= 0)
  })
}

// Returns the places that a run reaches by passing this block, or a whole step that it's the edge
// of.
fn Gaps.places_past(self, place: Int, outward: Int) -> List<Int> {
  sizes = if outward < 0 { @nesting.sizes_ending_at(place) } else { @nesting.sizes_at(place) }
  sizes.filter_map(size => @corpus.neighbor(place + outward * (size - 1), outward))
}

// Pictures and sub-points look alike from step to step. So where a gap has one in it or beside it,
// the steps on each side have to be each other's best copies.
fn Gaps.is_between_other_steps(edit self, gap: Gap) -> Bool {
  pairs = [gap.pair(-1), gap.pair(0)]
  nearby = [pairs[0].0, pairs[0].1, gap.extra + gap.size - 1, gap.next]
  nearby.any(place => @nesting.outermost(place) != place)
    and pairs.any(
      ((here, there)) => @has_better_copy(@nesting.outermost(here), @nesting.outermost(there))
    )
}

// Whether either step fits another in the other's list better, and no worse by what's beside them.
fn Gaps.has_better_copy(edit self, ours: Int, theirs: Int) -> Bool {
  [-1, 1].any(outward => {
    (own, beside) = @fit_of_steps((ours, theirs), outward)
    others = @steps_from(ours, outward).map(step => (step, theirs))
      + @steps_from(theirs, outward).map(step => (ours, step))
    others.any(pair => {
      (other, beside_other) = @fit_of_steps(pair, outward)
      other > own and beside_other >= beside
    })
  })
}

// How well two steps fit, and then the blocks just outside them.
fn Gaps.fit_of_steps(edit self, pair: Pair, outward: Int) -> (Int, Int) {
  edges = if outward < 0 { pair } else { (@nesting.last_of(pair.0), @nesting.last_of(pair.1)) }
  (@fit(pair) else -1, @fit(@neighbors(edges, outward)) else -1)
}

// Returns the rest of a step's list in one direction.
fn Gaps.steps_from(self, first: Int, outward: Int) -> List<Int> {
  var found = List<Int>(), step = first
  while @corpus.neighbor(if outward < 0 { step } else { @nesting.last_of(step) }, outward)
      is some(beside) {
    step = @nesting.outermost(beside)
    if not @nesting.is_step[step] { break }
    found.push(step)
  }

  found
}

// Walks on from two pairs of places until one pair fits better. It's above 0 if that's the first.
fn Gaps.lead(edit self, first: Pair, second: Pair, outward: Int) -> Int {
  var ours: Pair? = first, theirs: Pair? = second
  loop {
    (our_fit, their_fit) = (@fit(ours) else -1, @fit(theirs) else -1)
    if our_fit != their_fit or our_fit < 0 { return our_fit - their_fit }
    (ours, theirs) = (@neighbors(ours, outward), @neighbors(theirs, outward))
  }
}

fn Gaps.fit(edit self, pair: Pair?) -> Int? {
  (here, there) = try pair
  @pairs.fixed_words(here, there)
}

fn Gaps.neighbors(self, pair: Pair?, outward: Int) -> Pair? {
  (here, there) = try pair
  (try @corpus.neighbor(here, outward), try @corpus.neighbor(there, outward))
}

// Whether the other passage has the block or the step after all, just past where the two agree.
fn Gaps.is_moved(edit self, gap: Gap, run: Estimate) -> Bool {
  [(-1, -1), (0, 1)].any(((nearest, outward)) => {
    var offset = nearest
    while @reaches(gap, offset)
        and @pairs.branch_at(gap.pair(offset).0) == @pairs.branch_at(gap.next + offset) {
      offset += outward
    }

    beyond = @corpus.neighbor(gap.next + offset - outward, outward) else return false
    sizes: List<Int> = if outward < 0 { @nesting.sizes_ending_at(beyond) } else { [1] }
    sizes.map(size => beyond + 1 - size).any(first => {
      first != gap.extra
        and @pairs.line_up(gap.extra, first) is some(same)
        and same.blanks.all(blank => run.blanks.has(blank))
    })
  })
}

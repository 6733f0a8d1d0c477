// Steps such as "Click **Save**" and "Click **Close**" can stand for each other, so a gap may seem
// to fit in several places, or be no gap at all. This decides which step, if any, is the missing
// one.
import ./block_pairs { BlockPairs, Estimate }
import ./corpus { Corpus }
import ./gaps { Gap, Pair }
import ./nesting { Nesting }

pub data Placement { corpus: read Corpus, nesting: Nesting }

// Whether the two passages are better explained in some other way than by this gap.
pub fn Placement.is_misplaced(self, edit pairs: BlockPairs, gap: Gap) -> Bool {
  @fits_later(edit pairs, gap)
    or @fits_earlier(edit pairs, gap)
    or @is_mispaired(edit pairs, gap)
    or @is_between_other_steps(edit pairs, gap)
}

// The place that keeps most words fixed is the true one, and of those the last that doesn't take
// parts of two steps.
fn Placement.fits_later(self, edit pairs: BlockPairs, gap: Gap) -> Bool {
  var gain = 0, offset = 0
  while @corpus.continues(gap.extra + offset) and @corpus.continues(gap.next + offset) {
    (ours, theirs) = (gap.extra + offset, gap.next + offset)
    straight = pairs.fixed_words(ours, theirs) else break
    later = ours + gap.size
    gain += straight
      - if @corpus.continues(later) { pairs.fixed_words(later, theirs) else 0 } else { 0 }
    is_whole =
      gap.size == 1 or (@corpus.continues(ours + 1) and @nesting.sizes_at(ours + 1).has(gap.size))
    if gain > 0 or (gain == 0 and is_whole) { return true }
    offset += 1
  }

  false
}

// A tie counts here only if it puts the extra block at the start of the passage.
fn Placement.fits_earlier(self, edit pairs: BlockPairs, gap: Gap) -> Bool {
  var gain = 0, ours = gap.extra, theirs = gap.next - 1
  while pairs.fixed_words(ours + gap.size - 1, theirs) is some(straight) {
    has_earlier = @corpus.continues(ours)
    gain += straight - if has_earlier { pairs.fixed_words(ours - 1, theirs) else 0 } else { 0 }
    goes_on = has_earlier and @corpus.continues(theirs)
    is_at_start =
      not (goes_on and @corpus.continues(ours - 1) and pairs.are_copies(ours - 2, theirs - 1))
    if gain > 0 or (gain == 0 and is_at_start) { return true }
    if not goes_on { break }
    ours -= 1
    theirs -= 1
  }

  false
}

// Whether the blocks beside the gap only look like copies. If the passages fit better without the
// longer one's, two were added together. If they fit as well without the other, it was replaced.
fn Placement.is_mispaired(self, edit pairs: BlockPairs, gap: Gap) -> Bool {
  [(-1, -1), (0, 1)].any(((offset, outward)) => {
    pair = gap.pair(offset)
    (ours, theirs) = pair
    @places_past(ours, outward)
        .any(further => @lead(edit pairs, (further, theirs), pair, outward) > 0)
      or @places_past(theirs, outward)
        .any(further => @lead(edit pairs, (ours, further), pair, outward) >= 0)
  })
}

// Returns the places that a run reaches by passing this block, or a whole step that it's the edge
// of.
fn Placement.places_past(self, place: Int, outward: Int) -> List<Int> {
  sizes = if outward < 0 { @nesting.sizes_ending_at(place) } else { @nesting.sizes_at(place) }
  sizes.filter_map(size => @corpus.neighbor(place + outward * (size - 1), outward))
}

// Pictures and sub-points look alike from step to step. So where a gap has one in it or beside it,
// the steps on each side have to be each other's best copies.
fn Placement.is_between_other_steps(self, edit pairs: BlockPairs, gap: Gap) -> Bool {
  sides = [gap.pair(-1), gap.pair(0)]
  nearby = [sides[0].0, sides[0].1, gap.extra + gap.size - 1, gap.next]
  nearby.any(place => @nesting.outermost(place) != place)
    and sides.any(
      ((here, there)) => @has_better_copy(
        edit pairs,
        @nesting.outermost(here),
        @nesting.outermost(there),
      )
    )
}

// Whether either step fits another in the other's list better, and no worse by what's beside them.
fn Placement.has_better_copy(self, edit pairs: BlockPairs, ours: Int, theirs: Int) -> Bool {
  [-1, 1].any(outward => {
    (own, beside) = @fit_of_steps(edit pairs, (ours, theirs), outward)
    others = @steps_from(ours, outward).map(step => (step, theirs))
      + @steps_from(theirs, outward).map(step => (ours, step))
    others.any(pair => {
      (other, beside_other) = @fit_of_steps(edit pairs, pair, outward)
      other > own and beside_other >= beside
    })
  })
}

// How well two steps fit, and then the blocks just outside them.
fn Placement.fit_of_steps(self, edit pairs: BlockPairs, pair: Pair, outward: Int) -> (Int, Int) {
  edges = if outward < 0 { pair } else { (@nesting.last_of(pair.0), @nesting.last_of(pair.1)) }
  (fit(edit pairs, pair) else -1, fit(edit pairs, @neighbors(edges, outward)) else -1)
}

// Returns the rest of a step's list in one direction.
fn Placement.steps_from(self, first: Int, outward: Int) -> List<Int> {
  var found = List<Int>(), step = first
  while @corpus.neighbor(if outward < 0 { step } else { @nesting.last_of(step) }, outward)
      is some(beside) {
    step = @nesting.outermost(beside)
    if not @nesting.is_step[step] { break }
    found.push(step)
  }

  found
}

// Walks on from two pairs of places until one pair fits better. It's above 0 if that's the first.
fn Placement.lead(self, edit pairs: BlockPairs, first: Pair, second: Pair, outward: Int) -> Int {
  var ours: Pair? = first, theirs: Pair? = second
  loop {
    (our_fit, their_fit) = (fit(edit pairs, ours) else -1, fit(edit pairs, theirs) else -1)
    if our_fit != their_fit or our_fit < 0 { return our_fit - their_fit }
    (ours, theirs) = (@neighbors(ours, outward), @neighbors(theirs, outward))
  }
}

fn fit(edit pairs: BlockPairs, pair: Pair?) -> Int? {
  (here, there) = try pair
  pairs.fixed_words(here, there)
}

fn Placement.neighbors(self, pair: Pair?, outward: Int) -> Pair? {
  (here, there) = try pair
  (try @corpus.neighbor(here, outward), try @corpus.neighbor(there, outward))
}

// Whether the other passage has the block or the step after all, just past where the two agree.
pub fn Placement.is_moved(self, edit pairs: BlockPairs, gap: Gap, run: Estimate) -> Bool {
  [(-1, -1), (0, 1)].any(((nearest, outward)) => {
    var offset = nearest
    while gap.reaches(pairs, offset)
        and pairs.branch_at(gap.pair(offset).0) == pairs.branch_at(gap.next + offset) {
      offset += outward
    }

    beyond = @corpus.neighbor(gap.next + offset - outward, outward) else return false
    sizes: List<Int> = if outward < 0 { @nesting.sizes_ending_at(beyond) } else { [1] }
    sizes.map(size => beyond + 1 - size).any(first => {
      first != gap.extra
        and pairs.line_up(gap.extra, first) is some(same)
        and same.blanks.all(blank => run.blanks.has(blank))
    })
  })
}

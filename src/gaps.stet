// Says whether two passages would make one snippet, but for a block that only one of them has. It
// mirrors the rules of a Draft with two copies, and takes every step's number for the same.
import graph
import ./blocks
import ./changes { Prose }
import ./corpus { Corpus, Wording }
import ./draft { Values }
import ./lines
import ./meaning
import ./search { Limits }
import ./sketch { Sketch }

// One passage has the block at `extra`. The other lacks it, just before the block at `next`.
pub data Gap { extra: Int, next: Int }

type Pair = (Int, Int)

// The places that stand for each other. Offset 0 is straight after the gap, and -1 before it.
fn Gap.pair(self, offset: Int) -> Pair {
  (@extra + offset + if offset < 0 { 0 } else { 1 }, @next + offset)
}

// Two passages in one article mustn't overlap.
fn Gap.max_length(self) -> Int {
  if @extra < @next { @next - @extra - 1 } else { @extra - @next }
}

pub type Steps {
  corpus: read Corpus,
  limits: Limits,
  proses: List<Prose>,         // for each wording, as if it were step 1
  branches: List<Int>,         // and the branch that it would then be in
  token_ids: List<List<Int>>,  // and an id for the text of each of its tokens
}

pub fn Steps.new(corpus: Corpus, limits: Limits) -> Steps {
  proses = corpus.wordings.map(wording => as_first_step(wording))
  var joined = graph.UnionFind.new(), family_of_shape = Map<Text, Size>()
  for at, family in corpus.families {
    _ = joined.union(family, family_of_shape.get_or_insert(proses[at].shape(), family))
  }

  var known = Map<(Int, blocks.Kind, Text), Int>(), branches = List<Int>()
  for at, family in corpus.families {
    key = (joined.find(family), corpus.wordings[at].kind, proses[at].skeleton())
    branches.push(known.get_or_insert(key, at))
  }

  var ids = Map<Text, Int>()
  token_ids =
    proses.map(prose => prose.token_texts().map(text => ids.get_or_insert(text, ids.size)))
  Steps { corpus, limits, proses, branches, token_ids }
}

fn as_first_step(wording: Wording) -> Prose {
  text = wording.prose.text
  marker = lines.cut_marker(text).0
  if marker.size < 2 { return wording.prose }

  start = text.size - text.trim_start().size
  first = "{text[..start]}1{text[start + marker.size - 1..]}"
  if wording.kind is :verbatim { Prose.verbatim(first) } else { Prose(first) }
}

// Only blocks of one branch can be copies.
pub fn Steps.branch_at(self, place: Int) -> Int { @branches[@corpus.places[place].wording] }

// What some pairs of blocks would come to as a snippet.
data Tally { copied_words: Int = 0, fixed_words: Int = 0, blanks: List<Values> = [] }

fn Tally.add(edit self, other: Tally) {
  @copied_words += other.copied_words
  @fixed_words += other.fixed_words
  for values in other.blanks { @blanks.push_unique(values) }
}

fn Tally.is_worthwhile(self, min_words: Int) -> Bool {
  words_per_copy = @copied_words / 2
  if words_per_copy < min_words or @fixed_words * 2 <= words_per_copy { return false }
  cost = @blanks.sum(values => values.sum(value => meaning.words(value).size + 1))
  @copied_words > @fixed_words + cost
}

// Returns none if one snippet couldn't stand for both blocks.
fn Steps.line_up(self, here: Int, there: Int) -> Tally? {
  if @branch_at(here) != @branch_at(there) { return none }
  (first, second) =
    (@corpus.places[min(here, there)].wording, @corpus.places[max(here, there)].wording)
  words = @corpus.wordings[first].word_count
  var tally = Tally {
    copied_words: words + @corpus.wordings[second].word_count,
    fixed_words: words,
  }

  if @proses[first].text == @proses[second].text { return tally }

  edits = try @proses[first].changes_to(@proses[second])
  for slot in changes.slots(@proses[first].text, [List<changes.Change>(), edits]) {
    if draft.find_facts(slot.values).has(true) { return none }
    tally.fixed_words -= meaning.words(slot.values[0]).size
    tally.blanks.push_unique(slot.values)
  }

  tally
}

pub fn Steps.are_copies(self, here: Int, there: Int) -> Bool { @line_up(here, there) is not none }

// Each of the gap's two places has to have a block on both sides.
pub fn Steps.is_only_difference(self, gap: Gap) -> Bool {
  if not @may_be_shared(gap) { return false }
  run = @snippet_around(gap) else return false
  not (@fits_later(gap) or @fits_earlier(gap) or @is_mispaired(gap) or @is_moved(gap, run))
}

// Whether the passages go on to the blocks at this offset, given that they reach the ones nearer
// the gap. The white space at the gap itself may differ, since the block brings its own.
fn Steps.reaches(self, gap: Gap, offset: Int) -> Bool {
  if offset is -1 | 0 { return true }
  (ours, theirs) = gap.pair(if offset < 0 { offset + 1 } else { offset })
  @corpus.continues(ours)
    and @corpus.continues(theirs)
    and @corpus.places[ours].gap == @corpus.places[theirs].gap
}

// A quick test that every gap passes. Steps such as "Click **Save**" are too many to line each up
// with every other, and most pairs need too many blanks before they have enough words.
fn Steps.may_be_shared(self, gap: Gap) -> Bool {
  var nearest = Sketch.of([]), words = 0
  for offset in [-1, 0] {
    words += @sketch_blanks(edit nearest, gap, offset) else return false
  }

  for (start, outward) in [(-2, -1), (1, 1)] {
    var blanks = copy nearest, offset = start
    while words / 2 < @limits.min_words and @sketch_blanks(edit blanks, gap, offset) is some(more) {
      words += more
      offset += outward
    }
  }

  words / 2 >= @limits.min_words
}

// Adds the blanks that the blocks at this offset surely need, and counts their words. Returns none
// if the run can't take them in.
fn Steps.sketch_blanks(self, edit blanks: Sketch, gap: Gap, offset: Int) -> Int? {
  if not @reaches(gap, offset) { return none }
  (here, there) = gap.pair(offset)
  if @branch_at(here) != @branch_at(there) { return none }

  (ours, theirs) = (@corpus.places[here].wording, @corpus.places[there].wording)
  if ours != theirs and @with_blanks(blanks, ours, theirs) is some(more) { blanks = more }
  if blanks.least_size() > @limits.max_blanks { return none }
  @corpus.wordings[ours].word_count + @corpus.wordings[theirs].word_count
}

// If the tokens that both have are in the same order, each stretch between them is a blank.
// Otherwise this can't tell.
fn Steps.with_blanks(self, take blanks: Sketch, first: Int, second: Int) -> Sketch? {
  (ours, theirs, prose) = (@token_ids[first], @token_ids[second], @proses[first])
  var our_next = 0, their_next = 0
  while our_next < ours.size or their_next < theirs.size {
    (our_start, their_start) = (our_next, their_next)
    while our_next < ours.size and not theirs.has(ours[our_next]) { our_next += 1 }
    while their_next < theirs.size and not ours.has(theirs[their_next]) { their_next += 1 }
    if ours.get(our_next) != theirs.get(their_next) { return none }

    // A name is one token in a label and several elsewhere, so the blank is known by its bytes.
    if our_next > our_start and their_next > their_start {
      value = prose.text.bytes[prose.tokens[our_start].start..prose.tokens[our_next - 1].end]
      blanks.add(value.sum(byte => Int(byte)))
    }

    our_next += 1
    their_next += 1
  }

  blanks
}

// Returns false if the run can't take in the blocks at this offset.
fn Steps.extend(self, edit run: Tally, gap: Gap, offset: Int) -> Bool {
  if not @reaches(gap, offset) { return false }
  (ours, theirs) = gap.pair(offset)
  run.add(@line_up(ours, theirs) else return false)
  run.blanks.size <= @limits.max_blanks
}

// Tries each run that has a block on both sides of the gap.
fn Steps.snippet_around(self, gap: Gap) -> Tally? {
  var head = Tally {}, words_ahead = 0
  for before in 1..gap.max_length() {
    if not @extend(edit head, gap, -before) { break }

    // The first run has shown how far the copies go on, which may be too short.
    if before > 1 and (head.copied_words + words_ahead) / 2 < @limits.min_words { continue }

    var run = copy head
    for last in 0..gap.max_length() - before {
      if not @extend(edit run, gap, last) {
        if last == 0 { return none }
        break
      }

      if run.is_worthwhile(@limits.min_words)
          and @corpus.wording_at(gap.next + last).kind is not :heading {
        return run
      }
    }

    if before == 1 { words_ahead = run.copied_words - head.copied_words }
  }

  none
}

fn Steps.fixed_words(self, here: Int, there: Int) -> Int {
  @line_up(here, there)?.fixed_words else 0
}

// Steps such as "Click **Save**" and "Click **Close**" stand for each other too, so a gap may fit
// in several places, or be no gap at all. The place that keeps most words fixed is the true one,
// and of those the last.
fn Steps.fits_later(self, gap: Gap) -> Bool {
  var gain = 0, offset = 0
  while @corpus.continues(gap.extra + offset) and @corpus.continues(gap.next + offset) {
    (ours, theirs) = (gap.extra + offset, gap.next + offset)
    straight = @line_up(ours, theirs) else break
    gain += straight.fixed_words
      - if @corpus.continues(ours + 1) { @fixed_words(ours + 1, theirs) } else { 0 }
    if gain >= 0 { return true }
    offset += 1
  }

  false
}

// A tie counts here only if it puts the extra block at the start of the passage.
fn Steps.fits_earlier(self, gap: Gap) -> Bool {
  var gain = 0, ours = gap.extra, theirs = gap.next - 1
  while @line_up(ours, theirs) is some(straight) {
    has_earlier = @corpus.continues(ours)
    gain += straight.fixed_words - if has_earlier { @fixed_words(ours - 1, theirs) } else { 0 }
    goes_on = has_earlier and @corpus.continues(theirs)
    is_at_start =
      not (goes_on and @corpus.continues(ours - 1) and @are_copies(ours - 2, theirs - 1))
    if gain > 0 or (gain == 0 and is_at_start) { return true }
    if not goes_on { break }
    ours -= 1
    theirs -= 1
  }

  false
}

// Whether the blocks beside the gap only look like copies. If the passages fit better without the
// longer one's, two were added together. If they fit as well without the other, it was replaced.
fn Steps.is_mispaired(self, gap: Gap) -> Bool {
  [(-1, -1), (0, 1)].any(((offset, outward)) => {
    pair = gap.pair(offset)
    (ours, theirs) = pair
    (@step(ours, outward) is some(further) and @lead((further, theirs), pair, outward) > 0)
      or (@step(theirs, outward) is some(further) and @lead((ours, further), pair, outward) >= 0)
  })
}

// Returns the place before or after this one, if a run can reach it.
fn Steps.step(self, place: Int, outward: Int) -> Int? {
  if @corpus.continues(max(place, place + outward)) { place + outward } else { none }
}

// Walks on from two pairs of places until one pair fits better. It's above 0 if that's the first.
fn Steps.lead(self, first: Pair, second: Pair, outward: Int) -> Int {
  var ours: Pair? = first, theirs: Pair? = second
  loop {
    (our_fit, their_fit) = (@fit(ours) else -1, @fit(theirs) else -1)
    if our_fit != their_fit or our_fit < 0 { return our_fit - their_fit }
    (ours, theirs) = (@step_both(ours, outward), @step_both(theirs, outward))
  }
}

fn Steps.fit(self, pair: Pair?) -> Int? {
  (here, there) = try pair
  @line_up(here, there)?.fixed_words
}

fn Steps.step_both(self, pair: Pair?, outward: Int) -> Pair? {
  (here, there) = try pair
  (try @step(here, outward), try @step(there, outward))
}

// Whether the other passage has the block after all, just past where the two agree.
fn Steps.is_moved(self, gap: Gap, run: Tally) -> Bool {
  [(-1, -1), (0, 1)].any(((nearest, outward)) => {
    var offset = nearest
    while @reaches(gap, offset)
        and @branch_at(gap.pair(offset).0) == @branch_at(gap.next + offset) {
      offset += outward
    }

    @step(gap.next + offset - outward, outward) is some(beyond)
      and beyond != gap.extra
      and @line_up(gap.extra, beyond) is some(same)
      and same.blanks.all(values => run.blanks.has(values))
  })
}

// Says whether two passages would make one snippet, but for a block or a whole step that only one
// of them has. It mirrors the rules of a Draft with two copies, and takes every step's number for
// the same.
import graph
import ./blocks
import ./changes { Prose }
import ./corpus { Corpus }
import ./draft
import ./lines
import ./meaning
import ./nesting { Nesting }
import ./pair_cache { PairCache }
import ./search { Limits }
import ./sketch { Sketch }
import ./wordings { Wording }

// One passage has `size` blocks at `extra`. The other lacks them, just before the block at `next`.
pub data Gap { extra: Int, next: Int, size: Int = 1 }

type Pair = (Int, Int)

// The places that stand for each other. Offset 0 is straight after the gap, and -1 before it.
fn Gap.pair(self, offset: Int) -> Pair {
  (@extra + offset + if offset < 0 { 0 } else { @size }, @next + offset)
}

// Two passages in one article mustn't overlap.
fn Gap.max_length(self) -> Int {
  if @extra < @next { @next - @extra - @size } else { @extra - @next }
}

// What's needed of one place, which is kept together since it's compared with so many others.
data Step {
  text: Int,    // the number of its text, as if it were step 1
  branch: Int,  // the one that it would then be in
  word_count: Int,
  visible_words_after_number: Int,
  spacing: Int?,  // an id for the white space before it, or none if no run can cross that
}

// Steps such as "Click **Save**" recur in many articles, so each pair of texts is compared once.
pub type Steps {
  corpus: read Corpus,
  limits: Limits,
  pub readonly nesting: Nesting,
  all: List<Step>,             // for each place
  proses: List<Prose>,         // for each text
  token_ids: List<List<Int>>,  // and an id for each of its tokens

  // The first two are asked far more often, and their answers are small, so they keep many more.
  sure_blanks: PairCache<SureBlanks>,
  fixed_counts: PairCache<u32?>,
  tallies: PairCache<Frozen<Tally>?>,
  values: Map<Text, Value> = Map(),
}

pub fn Steps.new(corpus: Corpus, limits: Limits) -> Steps {
  firsts = corpus.wordings.map(wording => as_first_step(wording))
  var joined = graph.UnionFind.new(), family_of_shape = Map<Text, Size>()
  for at, family in corpus.families {
    _ = joined.union(family, family_of_shape.get_or_insert(firsts[at].shape(), family))
  }

  var known = Map<(Int, blocks.Kind, Text), Int>(), texts = Map<(Int, Text), Int>()
  var proses = List<Prose>(), branches = List<Int>(), text_of_wording = List<Int>()
  for at, prose in take firsts {
    key = (joined.find(corpus.families[at]), corpus.wordings[at].kind, prose.skeleton())
    branch = known.get_or_insert(key, at)
    text = texts.get_or_insert((branch, prose.text), proses.size)
    text_of_wording.push(text)
    if text == proses.size {
      proses.push(prose)
      branches.push(branch)
    }
  }

  var ids = Map<Text, Int>()
  token_ids =
    proses.map(prose => prose.token_texts().map(text => ids.get_or_insert(text, ids.size)))
  after_number = corpus.wordings.map(count_visible_words_after_number)
  all = corpus.places.map(place => Step {
    text: text_of_wording[place.wording],
    branch: branches[text_of_wording[place.wording]],
    word_count: corpus.wordings[place.wording].word_count,
    visible_words_after_number: after_number[place.wording],
    spacing: place.gap.map(gap => ids.get_or_insert(gap, ids.size)),
  })

  Steps {
    corpus,
    limits,
    nesting: Nesting(corpus),
    all,
    proses,
    token_ids,
    sure_blanks: PairCache(branches, bits: 21),
    fixed_counts: PairCache(branches, bits: 22),
    tallies: PairCache(branches, bits: 14),
  }
}

fn as_first_step(wording: Wording) -> Prose {
  text = wording.prose.text
  marker = lines.cut_marker(text).0
  if marker.size < 2 { return wording.prose }

  start = text.size - text.trim_start().size
  first = "{text[..start]}1{text[start + marker.size - 1..]}"
  wordings.prose_of(wording.kind, first)
}

fn count_visible_words_after_number(wording: Wording) -> Int {
  is_numbered = lines.cut_marker(wording.prose.text).0.size > 1
  max(wording.visible_word_count - if is_numbered { 1 } else { 0 }, 0)
}

// Only blocks of one branch can be copies.
pub fn Steps.branch_at(self, place: Int) -> Int { @all[place].branch }

// What one copy has in a blank. It's plain if it couldn't be a fact, whatever the other has.
data Value { id: Int, word_count: Int, visible_word_count: Int, is_plain: Bool }

fn Steps.value(edit self, text: Str) -> Value {
  if @values.get(text) is some(known) { return known }
  words = meaning.words(text)
  is_plain = words.all(word => meaning.is_neutral(word) and meaning.negated_stems(word).is_empty())
  visible_word_count = Wording(:prose, text, has_code: false).visible_word_count
  value = Value { id: @values.size, word_count: words.size, visible_word_count, is_plain }
  @values[text] = value
  value
}

// What some pairs of blocks would come to as a snippet.
data Tally {
  copied_words: Int = 0,
  fixed_words: Int = 0,
  fixed_visible_words: Int = 0,
  blanks: List<[Value; 2]> = [],
}

fn Tally.add(edit self, other: Tally) {
  @copied_words += other.copied_words
  @fixed_words += other.fixed_words
  @fixed_visible_words += other.fixed_visible_words
  for values in other.blanks { @blanks.push_unique(values) }
}

fn Tally.is_worthwhile(self, min_words: Int) -> Bool {
  // The search would share the addresses of pictures, but they alone make no copy.
  if @fixed_visible_words <= 0 { return false }

  words_per_copy = @copied_words / 2
  if words_per_copy < min_words or @fixed_words * 2 <= words_per_copy { return false }
  cost = @blanks.sum(values => values[..].sum(value => value.word_count + 1))
  @copied_words > @fixed_words + cost
}

// Returns none if one snippet couldn't stand for both blocks.
fn Steps.line_up(edit self, here: Int, there: Int) -> Frozen<Tally>? {
  (first, second) = (@all[min(here, there)], @all[max(here, there)])
  if first.branch != second.branch { return none }
  if @tallies.get(first.text, second.text) is some(known) { return known }

  tally = @tally(first, second).map(made => Frozen.of(made))
  @tallies.put(first.text, second.text, tally)
  tally
}

fn Steps.tally(edit self, first: Step, second: Step) -> Tally? {
  var tally = Tally {
    copied_words: first.word_count + second.word_count,
    fixed_words: first.word_count,
    fixed_visible_words: first.visible_words_after_number,
  }

  if first.text == second.text { return tally }

  edits = try @proses[first.text].changes_to(@proses[second.text])
  slots = changes.slots(@proses[first.text].text, [List<changes.Change>(), edits])
  for slot in slots {
    (ours, theirs) = (@value(slot.values[0]), @value(slot.values[1]))
    if not (ours.is_plain and theirs.is_plain) and draft.find_facts(slot.values).has(true) {
      return none
    }

    tally.fixed_words -= ours.word_count
    tally.fixed_visible_words -= ours.visible_word_count
    tally.blanks.push_unique([ours, theirs])
  }

  tally
}

fn Steps.are_copies(edit self, here: Int, there: Int) -> Bool {
  @fixed_words(here, there) is not none
}

// Each copy of a step may have its own addresses for the pictures below it.
pub fn Steps.are_same_step(edit self, here: Int, there: Int, size: Int) -> Bool {
  for offset in 0..size {
    (ours, theirs) = (here + offset, there + offset)
    is_same =
      @corpus.visible.is_same_text(@corpus.places[ours].wording, @corpus.places[theirs].wording)
    if not is_same and not @are_copies(ours, theirs) { return false }
  }

  true
}

// Each of the gap's two places has to have a block on both sides. The cheapest tests come first.
pub fn Steps.is_only_difference(edit self, gap: Gap) -> Bool {
  if not @may_be_shared(gap) or @fits_later(gap) or @fits_earlier(gap) { return false }
  if @is_mispaired(gap) or @is_between_other_steps(gap) { return false }
  @snippet_around(gap) is some(run) and not @is_moved(gap, run)
}

// Whether the passages go on to the blocks at this offset, given that they reach the ones nearer
// the gap. The white space at the gap itself may differ, since the block brings its own.
fn Steps.reaches(self, gap: Gap, offset: Int) -> Bool {
  if offset is -1 | 0 { return true }
  (ours, theirs) = gap.pair(if offset < 0 { offset + 1 } else { offset })
  @all.get(ours)?.spacing is some(spacing) and @all.get(theirs)?.spacing == spacing
}

// A quick test that every gap passes. Steps such as "Click **Save**" are too many to line each up
// with every other, and most pairs need too many blanks before they have enough words.
fn Steps.may_be_shared(edit self, gap: Gap) -> Bool {
  var nearest = Sketch.of([]), words = 0
  for offset in [-1, 0] {
    words += @sketch_blanks(edit nearest, gap, offset) else return false
  }

  for (start, outward) in [(-2, -1), (1, 1)] {
    var blanks = copy nearest, offset = start
    while words / 2 < @limits.min_words and @sketch_blanks(edit blanks, gap, offset) is some(more) {
      words += more
      offset += outward
    }
  }

  words / 2 >= @limits.min_words
}

// Adds the blanks that the blocks at this offset surely need, and counts their words. Returns none
// if the run can't take them in.
fn Steps.sketch_blanks(edit self, edit blanks: Sketch, gap: Gap, offset: Int) -> Int? {
  if not @reaches(gap, offset) { return none }
  (here, there) = gap.pair(offset)
  (ours, theirs) = (@all[here], @all[there])
  if ours.branch != theirs.branch { return none }

  for id in @sure_blanks_of(ours.text, theirs.text) {
    if id != 0 { blanks.add(id) }
  }

  if blanks.least_size() > @limits.max_blanks { return none }
  ours.word_count + theirs.word_count
}

// An id for each of the first few blanks that two blocks surely need, and then zeros.
type SureBlanks = [u8; 4]

// The second text stays the same for many calls in a row, so it picks the cache's row.
fn Steps.sure_blanks_of(edit self, first: Int, second: Int) -> SureBlanks {
  if @sure_blanks.get(second, first) is some(known) { return known }
  found = @find_sure_blanks(first, second)
  @sure_blanks.put(second, first, found)
  found
}

// If the tokens that both have are in the same order, each stretch between them is a blank.
// Otherwise this can't tell.
fn Steps.find_sure_blanks(self, first: Int, second: Int) -> SureBlanks {
  var ids: SureBlanks = [0; 4], count = 0
  prose = @proses[first]
  stretches = changes.stretches_in_order(@token_ids[first], @token_ids[second]) else return ids
  for (ours, theirs) in stretches {
    if ours.is_empty() or theirs.is_empty() or count == ids.size { continue }

    // A name is one token in a label and several elsewhere, so the blank is known by its bytes.
    value = prose.text.bytes[prose.tokens[ours.start].start..prose.tokens[ours.end - 1].end]
    ids[count] = u8(1 + value.sum(byte => Int(byte)) % 255)
    count += 1
  }

  ids
}

// Returns false if the run can't take in the blocks at this offset.
fn Steps.extend(edit self, edit run: Tally, gap: Gap, offset: Int) -> Bool {
  if not @reaches(gap, offset) { return false }
  (ours, theirs) = gap.pair(offset)
  run.add(@line_up(ours, theirs) else return false)
  run.blanks.size <= @limits.max_blanks
}

// Tries each run that has a block on both sides of the gap.
fn Steps.snippet_around(edit self, gap: Gap) -> Tally? {
  var head = Tally {}, words_ahead = 0
  for before in 1..gap.max_length() {
    if not @extend(edit head, gap, -before) { break }

    // The first run has shown how far the copies go on, which may be too short.
    if before > 1 and (head.copied_words + words_ahead) / 2 < @limits.min_words { continue }

    var run = copy head
    for last in 0..gap.max_length() - before {
      if not @extend(edit run, gap, last) {
        if last == 0 { return none }
        break
      }

      if run.is_worthwhile(@limits.min_words)
          and @corpus.wording_at(gap.next + last).kind is not :heading {
        return run
      }
    }

    if before == 1 { words_ahead = run.copied_words - head.copied_words }
  }

  none
}

// Counts the words that one snippet for both blocks would have fixed, if there can be one.
fn Steps.fixed_words(edit self, here: Int, there: Int) -> Int? {
  (first, second) = (@all[min(here, there)], @all[max(here, there)])
  if first.branch != second.branch { return none }
  if @fixed_counts.get(first.text, second.text) is some(known) {
    return known.map(count => Int(count))
  }

  count = @line_up(here, there)?.fixed_words
  @fixed_counts.put(first.text, second.text, count.map(words => u32(words)))
  count
}

// Steps such as "Click **Save**" and "Click **Close**" stand for each other too, so a gap may fit
// in several places, or be no gap at all. The place that keeps most words fixed is the true one,
// and of those the last that doesn't take parts of two steps.
fn Steps.fits_later(edit self, gap: Gap) -> Bool {
  var gain = 0, offset = 0
  while @corpus.continues(gap.extra + offset) and @corpus.continues(gap.next + offset) {
    (ours, theirs) = (gap.extra + offset, gap.next + offset)
    straight = @fixed_words(ours, theirs) else break
    later = ours + gap.size
    gain += straight - if @corpus.continues(later) { @fixed_words(later, theirs) else 0 } else { 0 }
    is_whole =
      gap.size == 1 or (@corpus.continues(ours + 1) and @nesting.sizes_at(ours + 1).has(gap.size))
    if gain > 0 or (gain == 0 and is_whole) { return true }
    offset += 1
  }

  false
}

// A tie counts here only if it puts the extra block at the start of the passage.
fn Steps.fits_earlier(edit self, gap: Gap) -> Bool {
  var gain = 0, ours = gap.extra, theirs = gap.next - 1
  while @fixed_words(ours + gap.size - 1, theirs) is some(straight) {
    has_earlier = @corpus.continues(ours)
    gain += straight - if has_earlier { @fixed_words(ours - 1, theirs) else 0 } else { 0 }
    goes_on = has_earlier and @corpus.continues(theirs)
    is_at_start =
      not (goes_on and @corpus.continues(ours - 1) and @are_copies(ours - 2, theirs - 1))
    if gain > 0 or (gain == 0 and is_at_start) { return true }
    if not goes_on { break }
    ours -= 1
    theirs -= 1
  }

  false
}

// Whether the blocks beside the gap only look like copies. If the passages fit better without the
// longer one's, two were added together. If they fit as well without the other, it was replaced.
fn Steps.is_mispaired(edit self, gap: Gap) -> Bool {
  [(-1, -1), (0, 1)].any(((offset, outward)) => {
    pair = gap.pair(offset)
    (ours, theirs) = pair
    @places_past(ours, outward).any(further => @lead((further, theirs), pair, outward) > 0)
      or @places_past(theirs, outward).any(further => @lead((ours, further), pair, outward) >= 0)
  })
}

// Returns the places that a run reaches by passing this block, or a whole step that it's the edge
// of.
fn Steps.places_past(self, place: Int, outward: Int) -> List<Int> {
  sizes = if outward < 0 { @nesting.sizes_ending_at(place) } else { @nesting.sizes_at(place) }
  sizes.filter_map(size => @step(place + outward * (size - 1), outward))
}

// Pictures and sub-points look alike from step to step. So where a gap has one in it or beside it,
// the steps on each side have to be each other's best copies.
fn Steps.is_between_other_steps(edit self, gap: Gap) -> Bool {
  pairs = [gap.pair(-1), gap.pair(0)]
  nearby = [pairs[0].0, pairs[0].1, gap.extra + gap.size - 1, gap.next]
  nearby.any(place => @nesting.outermost(place) != place)
    and pairs.any(
      ((here, there)) => @has_better_copy(@nesting.outermost(here), @nesting.outermost(there))
    )
}

// Whether either step fits another in the other's list better, and no worse by what's beside them.
fn Steps.has_better_copy(edit self, ours: Int, theirs: Int) -> Bool {
  [-1, 1].any(outward => {
    (own, beside) = @fit_of_steps((ours, theirs), outward)
    others = @steps_from(ours, outward).map(step => (step, theirs))
      + @steps_from(theirs, outward).map(step => (ours, step))
    others.any(pair => {
      (other, beside_other) = @fit_of_steps(pair, outward)
      other > own and beside_other >= beside
    })
  })
}

// How well two steps fit, and then the blocks just outside them.
fn Steps.fit_of_steps(edit self, pair: Pair, outward: Int) -> (Int, Int) {
  edges = if outward < 0 { pair } else { (@nesting.last_of(pair.0), @nesting.last_of(pair.1)) }
  (@fit(pair) else -1, @fit(@step_both(edges, outward)) else -1)
}

// Returns the rest of a step's list in one direction.
fn Steps.steps_from(self, first: Int, outward: Int) -> List<Int> {
  var found = List<Int>(), step = first
  while @step(if outward < 0 { step } else { @nesting.last_of(step) }, outward) is some(beside) {
    step = @nesting.outermost(beside)
    if not @nesting.is_step[step] { break }
    found.push(step)
  }

  found
}

// Returns the place before or after this one, if a run can reach it.
fn Steps.step(self, place: Int, outward: Int) -> Int? {
  if @corpus.continues(max(place, place + outward)) { place + outward } else { none }
}

// Walks on from two pairs of places until one pair fits better. It's above 0 if that's the first.
fn Steps.lead(edit self, first: Pair, second: Pair, outward: Int) -> Int {
  var ours: Pair? = first, theirs: Pair? = second
  loop {
    (our_fit, their_fit) = (@fit(ours) else -1, @fit(theirs) else -1)
    if our_fit != their_fit or our_fit < 0 { return our_fit - their_fit }
    (ours, theirs) = (@step_both(ours, outward), @step_both(theirs, outward))
  }
}

fn Steps.fit(edit self, pair: Pair?) -> Int? {
  (here, there) = try pair
  @fixed_words(here, there)
}

fn Steps.step_both(self, pair: Pair?, outward: Int) -> Pair? {
  (here, there) = try pair
  (try @step(here, outward), try @step(there, outward))
}

// Whether the other passage has the block or the step after all, just past where the two agree.
fn Steps.is_moved(edit self, gap: Gap, run: Tally) -> Bool {
  [(-1, -1), (0, 1)].any(((nearest, outward)) => {
    var offset = nearest
    while @reaches(gap, offset)
        and @branch_at(gap.pair(offset).0) == @branch_at(gap.next + offset) {
      offset += outward
    }

    beyond = @step(gap.next + offset - outward, outward) else return false
    sizes: List<Int> = if outward < 0 { @nesting.sizes_ending_at(beyond) } else { [1] }
    sizes.map(size => beyond + 1 - size).any(first => {
      first != gap.extra
        and @line_up(gap.extra, first) is some(same)
        and same.blanks.all(values => run.blanks.has(values))
    })
  })
}

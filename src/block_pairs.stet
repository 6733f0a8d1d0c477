// Compares two blocks as a Draft with two copies would, but takes every step's number for the same.
// Steps such as "Click **Save**" recur in many articles, so it remembers its answers.
import graph
import ./blocks
import ./changes { Prose }
import ./corpus { Corpus }
import ./draft
import ./lines
import ./meaning
import ./pair_cache { PairCache }
import ./wordings { Wording }

// What's needed of one place, which is kept together since it's compared with so many others.
pub data Profile {
  text: Int,    // the number of its text, as if it were step 1
  branch: Int,  // the one that it would then be in
  word_count: Int,
  visible_words_after_number: Int,
  spacing: Int?,  // an id for the white space before it, or none if no run can cross that
}

pub type BlockPairs {
  corpus: read Corpus,
  pub readonly profiles: List<Profile>,  // for each place
  proses: List<Prose>,                   // for each text
  token_ids: List<List<Int>>,            // and an id for each of its tokens

  // The first two are asked far more often, and their answers are small, so they keep many more.
  sure_blanks: PairCache<SureBlanks>,
  fixed_counts: PairCache<u32?>,
  estimates: PairCache<Frozen<Estimate>?>,
  fillers: Map<Text, Filler> = Map(),
}

pub fn BlockPairs.new(corpus: Corpus) -> BlockPairs {
  firsts = corpus.wordings.map(wording => as_first_step(wording))
  var joined = graph.UnionFind.new(), family_of_shape = Map<Text, Size>()
  for at, family in corpus.families {
    _ = joined.union(family, family_of_shape.get_or_insert(firsts[at].shape(), family))
  }

  var known = Map<(Int, blocks.Kind, Text), Int>(), texts = Map<(Int, Text), Int>()
  var proses = List<Prose>(), branches = List<Int>(), text_of_wording = List<Int>()
  for at, prose in take firsts {
    key = (joined.find(corpus.families[at]), corpus.wordings[at].kind, prose.skeleton())
    branch = known.get_or_insert(key, at)
    text = texts.get_or_insert((branch, prose.text), proses.size)
    text_of_wording.push(text)
    if text == proses.size {
      proses.push(prose)
      branches.push(branch)
    }
  }

  var ids = Map<Text, Int>()
  token_ids =
    proses.map(prose => prose.token_texts().map(text => ids.get_or_insert(text, ids.size)))
  after_number = corpus.wordings.map(count_visible_words_after_number)
  profiles = corpus.places.map(place => Profile {
    text: text_of_wording[place.wording],
    branch: branches[text_of_wording[place.wording]],
    word_count: corpus.wordings[place.wording].word_count,
    visible_words_after_number: after_number[place.wording],
    spacing: place.gap.map(gap => ids.get_or_insert(gap, ids.size)),
  })

  BlockPairs {
    corpus,
    profiles,
    proses,
    token_ids,
    sure_blanks: PairCache(branches, bits: 21),
    fixed_counts: PairCache(branches, bits: 22),
    estimates: PairCache(branches, bits: 14),
  }
}

fn as_first_step(wording: Wording) -> Prose {
  text = wording.prose.text
  marker = lines.cut_marker(text).0
  if marker.size < 2 { return wording.prose }

  start = text.size - text.trim_start().size
  first = "{text[..start]}1{text[start + marker.size - 1..]}"
  wordings.prose_of(wording.kind, first)
}

fn count_visible_words_after_number(wording: Wording) -> Int {
  is_numbered = lines.cut_marker(wording.prose.text).0.size > 1
  max(wording.visible_word_count - if is_numbered { 1 } else { 0 }, 0)
}

// Only blocks of one branch can be copies.
pub fn BlockPairs.branch_at(self, place: Int) -> Int { @profiles[place].branch }

// What one copy has in a blank. It's plain if it couldn't be a fact, whatever the other has.
pub data Filler { id: Int, word_count: Int, visible_word_count: Int, is_plain: Bool }

fn BlockPairs.filler(edit self, text: Str) -> Filler {
  if @fillers.get(text) is some(known) { return known }
  words = meaning.words(text)
  is_plain = words.all(word => meaning.is_neutral(word) and meaning.negated_stems(word).is_empty())
  visible_word_count = Wording(:prose, text, has_code: false).visible_word_count
  filler = Filler { id: @fillers.size, word_count: words.size, visible_word_count, is_plain }
  @fillers[text] = filler
  filler
}

// What some pairs of blocks would come to as a snippet.
pub data Estimate {
  copied_words: Int = 0,
  fixed_words: Int = 0,
  fixed_visible_words: Int = 0,
  blanks: List<[Filler; 2]> = [],
}

pub fn Estimate.add(edit self, other: Estimate) {
  @copied_words += other.copied_words
  @fixed_words += other.fixed_words
  @fixed_visible_words += other.fixed_visible_words
  for blank in other.blanks { @blanks.push_unique(blank) }
}

// Returns none if one snippet couldn't stand for both blocks.
pub fn BlockPairs.line_up(edit self, here: Int, there: Int) -> Frozen<Estimate>? {
  (first, second) = (@profiles[min(here, there)], @profiles[max(here, there)])
  if first.branch != second.branch { return none }
  if @estimates.get(first.text, second.text) is some(known) { return known }

  estimate = @estimate(first, second).map(made => Frozen.of(made))
  @estimates.put(first.text, second.text, estimate)
  estimate
}

fn BlockPairs.estimate(edit self, first: Profile, second: Profile) -> Estimate? {
  var estimate = Estimate {
    copied_words: first.word_count + second.word_count,
    fixed_words: first.word_count,
    fixed_visible_words: first.visible_words_after_number,
  }

  if first.text == second.text { return estimate }

  edits = try @proses[first.text].changes_to(@proses[second.text])
  slots = changes.slots(@proses[first.text].text, [List<changes.Change>(), edits])
  for slot in slots {
    (ours, theirs) = (@filler(slot.values[0]), @filler(slot.values[1]))
    if not (ours.is_plain and theirs.is_plain) and draft.find_facts(slot.values).has(true) {
      return none
    }

    estimate.fixed_words -= ours.word_count
    estimate.fixed_visible_words -= ours.visible_word_count
    estimate.blanks.push_unique([ours, theirs])
  }

  estimate
}

// Counts the words that one snippet for both blocks would have fixed, if there can be one.
pub fn BlockPairs.fixed_words(edit self, here: Int, there: Int) -> Int? {
  (first, second) = (@profiles[min(here, there)], @profiles[max(here, there)])
  if first.branch != second.branch { return none }
  if @fixed_counts.get(first.text, second.text) is some(known) {
    return known.map(count => Int(count))
  }

  count = @line_up(here, there)?.fixed_words
  @fixed_counts.put(first.text, second.text, count.map(words => u32(words)))
  count
}

pub fn BlockPairs.are_copies(edit self, here: Int, there: Int) -> Bool {
  @fixed_words(here, there) is not none
}

// Each copy of a step may have its own addresses for the pictures below it.
pub fn BlockPairs.are_same_step(edit self, here: Int, there: Int, size: Int) -> Bool {
  for offset in 0..size {
    (ours, theirs) = (here + offset, there + offset)
    is_same =
      @corpus.visible.is_same_text(@corpus.places[ours].wording, @corpus.places[theirs].wording)
    if not is_same and not @are_copies(ours, theirs) { return false }
  }

  true
}

// An id for each of the first few blanks that two blocks surely need, and then zeros.
pub type SureBlanks = [u8; 4]

// The second text stays the same for many calls in a row, so it picks the cache's row.
pub fn BlockPairs.sure_blanks_of(edit self, first: Int, second: Int) -> SureBlanks {
  if @sure_blanks.get(second, first) is some(known) { return known }
  found = @find_sure_blanks(first, second)
  @sure_blanks.put(second, first, found)
  found
}

// If the tokens that both have are in the same order, each stretch between them is a blank.
// Otherwise this can't tell.
fn BlockPairs.find_sure_blanks(self, first: Int, second: Int) -> SureBlanks {
  var ids: SureBlanks = [0; 4], count = 0
  prose = @proses[first]
  stretches = changes.stretches_in_order(@token_ids[first], @token_ids[second]) else return ids
  for (ours, theirs) in stretches {
    if ours.is_empty() or theirs.is_empty() or count == ids.size { continue }

    // A name is one token in a label and several elsewhere, so the blank is known by its bytes.
    value = prose.text.bytes[prose.tokens[ours.start].start..prose.tokens[ours.end - 1].end]
    ids[count] = u8(1 + value.sum(byte => Int(byte)) % 255)
    count += 1
  }

  ids
}

// A draft is a candidate snippet. It grows a block at a time, for as long as its copies agree.
import ./changes { Change, Slot }
import ./corpus { Corpus }
import ./meaning
import ./wordings { Wording }

// The place at which each copy begins, in order.
pub type Starts = List<Int>

pub type Piece = text(Text) | blank(Int)

// What each copy has in one blank.
pub type Values = List<Text>

pub type Draft {
  pub readonly starts: Starts,
  pub readonly max_blanks: Size,
  pub readonly length: Size = 0,  // in blocks
  pub readonly pieces: List<Piece> = [],
  pub readonly blanks: List<Values> = [],
  fixed_words: Int = 0,   // in the pieces of text
  copied_words: Int = 0,  // in all the copies
  value_words: Int = 0,   // in all the values
}
  claim @starts.size >= 2
  claim @blanks.size <= @max_blanks
  claim @length == 0 or are_apart(@starts, @length)

// Copies of this length that begin at these places don't overlap.
spec fn are_apart(starts: [Int], length: Int) -> Bool {
  every i in 1..starts.size { starts[i - 1] + length <= starts[i] }
}

pub fn Draft.of(starts: Starts, max_blanks: Size) -> Draft? {
  if starts.size < 2 { none } else { Draft { starts, max_blanks } }
}

// A value costs its own words, and one more for the name of its blank.
pub fn Draft.words_saved(self) -> Int {
  @copied_words - @fixed_words - @value_words - @blanks.size * @starts.size
}

pub fn Draft.is_worthwhile(self, corpus: Corpus, min_words: Int) -> Bool {
  words_per_copy = @copied_words / @starts.size
  is_mostly_fixed = @fixed_words * 2 > words_per_copy
  ends_with_heading = corpus.wording_at(@starts[0] + @length - 1).kind is :heading
  words_per_copy >= min_words and is_mostly_fixed and not ends_with_heading and @words_saved() > 0
}

// If the copies can't all take their next block, these smaller groups of them might.
pub type Growth = grown | divided(List<Starts>)

pub fn Draft.grow(edit self, corpus: Corpus, is_taken: [Bool]) -> Growth {
  groups = @group_by_next_block(corpus, is_taken)
  if groups != [@starts] { return :divided(groups) }

  wordings = @starts.map(start => corpus.places[start + @length].wording)
  circles = line_up(corpus, wordings)
  [circle] = circles
    else return :divided(circles.map(each => @copies_where(at => each.changes.has(wordings[at]))))

  original = corpus.wordings[circle.original]
  slots = changes.slots(original.prose.text, wordings.map(wording => circle.changes_to(wording)))
  var added = List<Values>()
  for slot in slots {
    if @blanks.has(slot.values) or added.has(slot.values) { continue }
    if @separate_facts(slot.values) is some(sides) { return :divided(sides) }
    added.push(slot.values)
  }

  if @blanks.size + added.size > @max_blanks {
    blanks = @blanks + added
    least_needed = blanks.max_by(values => @majority(values).size) else panic("there are blanks")
    return :divided(@group_by_value(least_needed))
  }

  @value_words += added.sum(values => values.sum(value => meaning.words(value).size))
  @blanks.append(added)
  if @length > 0 and corpus.places[@starts[0] + @length].gap is some(gap) { @add_text(gap) }
  @add_block(original, slots)
  @copied_words += wordings.sum(wording => corpus.wordings[wording].word_count)
  @length += 1
  :grown
}

// Leaves out the copies whose next block is missing, is in a snippet or belongs to another copy.
fn Draft.group_by_next_block(self, corpus: Corpus, is_taken: [Bool]) -> List<Starts> {
  claim every group in result { are_apart(group, @length + 1) }

  var groups = Map<(Int, Text?), Starts>()
  for start in @starts {
    invariant every _, group in groups { are_apart(group, @length + 1) }

    next = start + @length
    if (@length > 0 and not corpus.continues(next)) or is_taken[next] { continue }

    gap = if @length > 0 { corpus.places[next].gap } else { none }
    edit group = groups.get_or_insert((corpus.branch_at(next), gap), [])
    if group.last() is some(previous) and previous + @length >= start { continue }
    group.push(start)
  }

  groups.values()
}

// Wordings that blanks can make from one original, with the changes that give each.
data Circle { original: Int, changes: Map<Int, List<Change>> }

fn Circle.changes_to(self, wording: Int) -> List<Change> {
  @changes.get(wording) else panic("the wording is in this circle")
}

fn Circle.admit(edit self, corpus: Corpus, wording: Int) -> Bool {
  original = corpus.wordings[@original]
  other = corpus.wordings[wording]
  @changes[wording] = original.prose.changes_to(other.prose) else return false
  true
}

// The commonest wordings go first, so that they become the originals.
fn line_up(corpus: Corpus, wordings: [Int]) -> List<Circle> {
  var counts = Map<Int, Int>(), circles = List<Circle>()
  for wording in wordings { counts.increment(wording) }
  for entry in counts.entry_list().sorted_by(entry => -entry.value) {
    var at = 0
    while at < circles.size and not circles[at].admit(corpus, entry.key) { at += 1 }
    if at == circles.size {
      circles.push(Circle {
        original: entry.key,
        changes: Map.of_pairs([(entry.key, List<Change>())]),
      })
    }
  }

  circles
}

fn Draft.copies_where(self, is_wanted: fn(Int) -> Bool) -> Starts {
  var wanted: Starts = []
  for at, start in @starts {
    if is_wanted(at) { wanted.push(start) }
  }

  wanted
}

// "Lock" and "Unlock" are each a fair value, but never in the same blank. A value's tokens have no
// facts, but they can make one together, if a link or code begins inside a word.
pub fn find_facts(values: Values) -> List<Bool> {
  word_lists = values.map(value => meaning.words(value))
  negatives = meaning.negatives(Set.of(word_lists.flat_map(words => words)))
  word_lists.map(words => words.any(word => negatives.has(word) or not meaning.is_neutral(word)))
}

fn Draft.separate_facts(self, values: Values) -> List<Starts>? {
  has_fact = find_facts(values)
  if not has_fact.has(true) { return none }
  if not has_fact.has(false) { return @group_by_value(values) }
  [@copies_where(at => has_fact[at]), @copies_where(at => not has_fact[at])]
}

fn Draft.sharing_each_value(self, values: Values) -> List<Starts> {
  var groups = Map<Text, Starts>()
  for at, value in values { groups.get_or_insert(value, []).push(@starts[at]) }
  groups.values()
}

// Returns the copies that have a blank's commonest value.
pub fn Draft.majority(self, values: Values) -> Starts {
  @sharing_each_value(values).max_by(group => group.size) else panic("a blank has values")
}

// The copies whose values are unique may still agree in other blanks, so they make one more group.
fn Draft.group_by_value(self, values: Values) -> List<Starts> {
  all = @sharing_each_value(values)
  var groups = all.filter(group => group.size > 1)
  if not groups.is_empty() {
    groups.push(all.filter(group => group.size == 1).map(group => group[0]))
  }

  groups
}

fn Draft.add_block(edit self, original: Wording, slots: [Slot]) {
  text = original.prose.text
  @fixed_words += original.word_count
  var done = 0
  for slot in slots {
    @fixed_words -= meaning.words(text[slot.start..slot.end]).size
    @add_text(text[done..slot.start])
    @pieces.push(:blank(@blanks.find(slot.values) else panic("every slot has a blank")))
    done = slot.end
  }

  @add_text(text[done..])
}

fn Draft.add_text(edit self, text: Str) {
  if edit @pieces.last() is some(:text(last)) { last.add(text) } else { @pieces.push(:text(text)) }
}

// Says whether a block would fit one block of a snippet, if the two agreed on their numbers and
// negations. It looks only at the stems of their other words.
import ./blocks
import ./changes { Prose }
import ./corpus { Wording }
import ./meaning { Range }
import ./terms { Reader, Term }

pub data Outline {
  kind: blocks.Kind,
  words: List<Term?>,  // none stands for a blank
  numbers: Int,
  negations: Int,
}

pub fn Outline.of_block(edit reader: Reader, wording: Wording) -> Outline {
  all = reader.read(wording)
  Outline {
    kind: wording.kind,
    words: all.filter(term => term.is_word()).map(term => some(term)),
    numbers: all.count(term => term.is_number()),
    negations: all.count(term => term.is_fact() and not term.is_number()),
  }
}

// This is read in place of each value, and then taken out.
const placeholder = "Qblankq"

// Outlines a part of an article that has these values in it.
pub fn Outline.with_blanks(
  edit reader: Reader,
  kind: blocks.Kind,
  article: Str,
  part: Range,
  values: [Range],
) -> Outline {
  var text = "", done = part.start
  for value in values.filter(value => part.start <= value.start and value.end <= part.end) {
    text.add("{article[done..value.start]}{placeholder}")
    done = value.end
  }

  text.add(article[done..part.end])
  blank = reader.read(as_wording(:prose, placeholder))[0].id
  var outline = Outline.of_block(edit reader, as_wording(kind, text))
  for edit word in outline.words {
    if word?.id == blank { word = none }
  }

  outline
}

fn as_wording(kind: blocks.Kind, text: Str) -> Wording {
  Wording { kind, prose: Prose(text), word_count: meaning.words(text).size }
}

pub fn Outline.fixed_words(self) -> List<Term> { @words.filter_map(word => word) }

pub fn Outline.fixed_size(self) -> Int {
  @words.count(word => word is not none) + @numbers + @negations
}

// A blank takes up to `room` of the block's words. Each fact that only one of the two has may add,
// remove or replace one more, as in "has" and "doesn't have". So may an opposite, as in "in to" and
// "out of".
pub fn Outline.would_fit(self, block: Outline, room: Int) -> Bool {
  if @kind != block.kind { return false }
  spare = (@numbers - block.numbers).abs() + (@negations - block.negations).abs()
  theirs = block.fixed_words()

  // The fewest edits that make our words so far into each count of theirs.
  var edits = List.filled_by(theirs.size + 1, count => count)
  for word in @words {
    var next: List<Int> = [edits[0] + if word is none { 0 } else { 1 }]
    for end in 1..=theirs.size {
      taking = match word {
        some(ours) => min(edits[end] + 1, edits[end - 1] + edits_between(ours, theirs[end - 1]))
        none => edits[earliest_start(theirs, end, room)..end + 1].min() else panic("it's not empty")
      }

      next.push(min(taking, next[end - 1] + 1))
    }

    if next.all(count => count > spare + 1) { return false }
    edits = next
  }

  edits[theirs.size] <= spare
}

fn edits_between(ours: Term, theirs: Term) -> Int {
  if ours.id == theirs.id { return 0 }
  if ours.negated.has(theirs.id) or theirs.negated.has(ours.id) { -1 } else { 1 }
}

// Where the longest value that ends here would begin. All the words of a link count as one.
fn earliest_start(words: [Term], end: Int, room: Int) -> Int {
  var start = end, count = 0
  while start > 0 {
    is_same_token =
      start < end and not words[start].is_alone and words[start].token == words[start - 1].token
    if not is_same_token { count += 1 }
    if count > room { break }
    start -= 1
  }

  start
}

// Says whether a block would fit one block of a snippet, if the two agreed on their numbers and
// negations. It looks at their marks, and the stems of their other words.
import ./blocks
import ./lines
import ./ranges { Range }
import ./stand_ins
import ./terms { Reader, Term }
import ./wordings { Wording }

pub data Outline {
  kind: blocks.Kind,
  marker: Text,        // a step's number or bullet
  terms: List<Term?>,  // without the facts, and with none for a blank
  numbers: Int,
  negations: Int,
}

pub fn Outline.of_block(edit reader: Reader, wording: Wording) -> Outline {
  var all = reader.read(wording)
  if wording.has_picture() { all = shorten_addresses(edit reader, all) }
  Outline {
    kind: wording.kind,
    marker: lines.cut_marker(wording.prose.text).0,
    terms: all.filter(term => not term.is_fact()).map(term => some(term)),
    numbers: all.count(term => term.is_number()),
    negations: all.count(term => term.is_fact() and not term.is_number()),
  }
}

// Makes each picture's address one word, which is the same for all.
fn shorten_addresses(edit reader: Reader, all: [Term]) -> List<Term> {
  picture = Term { ..read_word(edit reader, stand_ins.picture), in_address: true }
  all
    .chunks_by(term => term.in_address)
    .list()
    .flat_map(run => if run[0].in_address { [picture] } else { copy run })
}

fn read_word(edit reader: Reader, word: Str) -> Term {
  reader.read(Wording(:prose, word, has_code: false))[0]
}

// Outlines the part of an article that is some or all of a block, and has these values in it. A
// stand-in is read in place of each value, and then taken out.
pub fn Outline.with_blanks(
  edit reader: Reader,
  block: Wording,
  article: Str,
  part: Range,
  values: [Range],
) -> Outline {
  var text = "", done = part.start
  for value in values.filter(value => part.start <= value.start and value.end <= part.end) {
    text.add("{article[done..value.start]}{stand_ins.blank}")
    done = value.end
  }

  text.add(article[done..part.end])
  blank = read_word(edit reader, stand_ins.blank).id
  var outline = Outline.of_block(edit reader, Wording(block.kind, text, block.has_code))
  for edit term in outline.terms {
    if term?.id == blank { term = none }
  }

  outline
}

fn Outline.fixed_terms(self) -> List<Term> { @terms.filter_map(term => term) }

pub fn Outline.fixed_words(self) -> List<Term> {
  @fixed_terms().filter(term => term.is_word() and not term.in_address)
}

pub fn Outline.fixed_size(self) -> Int { @fixed_words().size + @numbers + @negations }

// A blank takes up to `room` of the block's words. Each fact that only one of the two has may add,
// remove or replace one more, as in "has" and "doesn't have". So may an opposite, as in "in to" and
// "out of".
pub fn Outline.would_fit(self, block: Outline, room: Int) -> Bool {
  if @kind != block.kind or @marker != block.marker { return false }
  spare = (@numbers - block.numbers).abs() + (@negations - block.negations).abs()
  theirs = block.fixed_terms()

  // If the only word could be replaced, "Turn off **X**" would be a copy of "Select **Y**".
  replacing = if @fixed_words().size > 1 { 1 } else { 2 }

  // The fewest edits that make our terms so far into each count of theirs.
  var edits: List<Int> = [0]
  for at, term in theirs { edits.push(edits[at] + skipping(term)) }
  for term in @terms {
    var next: List<Int> = [edits[0] + skipping(term)]
    for at, other in theirs {
      taking = match term {
        some(ours) => edits[at] + (edits_between(ours, other) else replacing)
        none => edits[earliest_start(theirs, at + 1, room)..at + 2].min() else panic("there's one")
      }

      next.push(min(taking, min(edits[at + 1] + skipping(term), next[at] + skipping(other))))
    }

    if next.all(count => count > spare + 1) { return false }
    edits = next
  }

  edits[theirs.size] <= spare
}

// A mark beside a fact may be part of it, and so may all that's in a blank.
fn skipping(term: Term?) -> Int {
  if term?.role is none | some(:fact_mark) { 0 } else { 1 }
}

// Returns none if the two have nothing to do with each other.
fn edits_between(ours: Term, theirs: Term) -> Int? {
  if ours.id == theirs.id { return 0 }
  if ours.negated.has(theirs.id) or theirs.negated.has(ours.id) { -1 } else { none }
}

// Where the longest value that ends here would begin. All the words of a link count as one.
fn earliest_start(all: [Term], end: Int, room: Int) -> Int {
  var start = end, count = 0
  while start > 0 and all[start - 1].is_word() {
    is_same_token =
      start < end and not all[start].is_alone and all[start].token == all[start - 1].token
    if not is_same_token { count += 1 }
    if count > room { break }
    start -= 1
  }

  start
}

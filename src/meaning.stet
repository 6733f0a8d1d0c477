// The words that change what a passage says: numbers and negations. The lists are English, and lean
// toward caution, since a false alarm only keeps two passages apart.
import diff
import html
import unicode
import ./ranges { Range }
import ./signs

// A unit is part of its number, so "30 days" and "30 hours" differ by one.
const number_words: Set<Text> = word_set("""
  zero one two three four five six seven eight nine ten eleven twelve thirteen fourteen fifteen
  sixteen seventeen eighteen nineteen twenty thirty forty fifty sixty seventy eighty ninety
  hundred thousand million billion trillion dozen half halves quarter
  once twice thrice single double triple quadruple
  first second third fourth fifth sixth seventh eighth ninth tenth eleventh twelfth thirteenth
  fourteenth fifteenth sixteenth seventeenth eighteenth nineteenth twentieth thirtieth fortieth
  fiftieth sixtieth seventieth eightieth ninetieth hundredth thousandth millionth billionth
  ii iii iv vi vii viii ix xi xii percent
  nanosecond microsecond millisecond minute hour day week fortnight month year decade century
  centuries secs mins hrs yrs
  hourly daily nightly weekly biweekly fortnightly monthly bimonthly quarterly yearly annual annually
  byte kilobyte megabyte gigabyte terabyte petabyte kilobit megabit gigabit
  kb mb gb tb pb kib mib gib tib kbps mbps gbps
  """)

const months: List<Text> = [
  "january", "february", "march", "april", "may", "june",
  "july", "august", "september", "october", "november", "december",
]

const negation_words: Set<Text> = word_set("""
  no not never none nobody nothing nowhere neither nor non cannot cant dont wont
  doesnt didnt isnt arent wasnt werent hasnt havent hadnt couldnt shouldnt wouldnt mustnt neednt
  without unless except hardly scarcely barely rarely seldom off false
  disable disables disabled disabling exclude excludes excluded excluding
  deny denies denied denying avoid avoids avoided avoiding
  forbid forbids forbade forbidden forbidding prohibit prohibits prohibited prohibiting
  unable unavailable unsupported impossible incompatible invalid
  """)

// The ASCII marks that can begin another spelling of an apostrophe.
const odd_apostrophe_starts = ascii_set("\\&`")

const negating_prefixes: List<Text> = [
  "un", "in", "im", "il", "ir", "dis", "de", "non", "no", "anti",
]

// These aren't words by themselves, so "un-check" is one word. "Non-admin" and "in-app" are two.
const bound_prefixes: List<Text> = ["un", "im", "il", "ir", "dis", "de", "anti"]

// The stem of each negative word, with that of its opposite.
const opposites: Map<Text, Text> = Map.of(
  [
    ("in", "out"),
    ("on", "off"),
    ("do", "undo"),
    ("allow", "block"),
    ("accept", "reject"),
    ("show", "hide"),
    ("required", "optional"),
  ],
  ((positive, negative)) => (stem(negative), stem(positive)),
)

// The forms that dropping an ending doesn't bring together.
const irregular_forms: Map<Text, Text> = Map.of_pairs([
  ("does", "do"),
  ("did", "do"),
  ("done", "do"),
  ("doing", "do"),
  ("acceptance", "accept"),
  ("rejection", "reject"),
  ("shown", "show"),
  ("hidden", "hide"),
  ("optionally", "optional"),
  ("used", "use"),
  ("using", "use"),
])

const endings: List<Text> = ["ing", "ed", "s", "e", "y", "i"]

// This keeps "into" from being the opposite of "to".
const min_stem_bytes = 3

fn word_set(list: Str) -> Set<Text> {
  var set = Set<Text>()
  for word in list.words() { set.add(word) }
  set
}

pub fn is_numeral(c: Char) -> Bool {
  unicode.category(c) is :decimal_number | :letter_number | :other_number
}

pub fn is_word_char(c: Char) -> Bool {
  unicode.is_letter(c) or is_numeral(c) or unicode.category(c) is :nonspacing_mark | :spacing_mark
}

// "Wi-Fi", "can't" and "acme.com/help" are each one word, but "Acme's" ends at its apostrophe.
pub fn word_size(text: Str) -> Int {
  var size = 0
  for (at, c) in unicode.char_indices(text) {
    is_possessive = text[at..].starts_with("'s") or text[at..].starts_with("’s")
    if is_word_char(c) {
      size = at + c.utf8_size()
    } else if at > size or is_possessive or c is not '\'' | '’' | '-' | '.' | '_' | '/' {
      break
    }
  }

  size + odd_contraction_size(text, size)
}

// Measures the end of "can't" as it may be mistyped, or written by a converter to Markdown.
fn odd_contraction_size(text: Str, at: Int) -> Int {
  if text.get(at - 1) is not some('n' | 'N') { return 0 }
  start = if text.get(at) == '\\' { at + 1 } else { at }
  (mark, size) = entity(text[start..]) else text.bytes.decode_char(start) else return 0
  end = start + size + 1
  if not is_apostrophe(mark) or text.get(end - 1) is not some('t' | 'T') { return 0 }
  if text.bytes.decode_char(end) is some((next, _)) and is_word_char(next) { 0 } else { end - at }
}

fn is_apostrophe(c: Char) -> Bool {
  c is '\'' | '’' | '‘' | '‛' | 'ʼ' | 'ʻ' | '´' | '`' | '′' | '＇'
}

fn mend_contractions(text: Str) -> Text {
  var mended = "", done = 0
  while text[done..].find('n') is some(distance) {
    after = done + distance + 1
    size = odd_contraction_size(text, after)
    mended.add(text[done..after])
    if size > 0 { mended.add("'t") }
    done = after + size
  }

  mended + text[done..]
}

// Returns a text's words in lower case, without the punctuation and markup around them.
pub fn words(text: Str) -> List<Text> {
  var plain = unicode.lower(text).replace("’", "'")
  if not plain.bytes.is_ascii() or plain.bytes.find_in(odd_apostrophe_starts) is not none {
    plain = mend_contractions(plain)
  }

  if not plain.bytes.is_ascii() or plain.has('-') { plain = join_prefixes(plain) }

  var found = List<Text>()
  for part in unicode.split_where(plain, c => not is_word_char(c) and c != '\'') {
    word = part.trim_chars("'").trim_suffix("'s")
    if not word.is_empty() { found.push(word) }
  }

  found
}

fn join_prefixes(text: Str) -> Text {
  var joined = "", word_start = 0
  for c in text.chars {
    is_hyphen = c is '-' | '\u{2010}' | '\u{2011}' | '\u{ad}'
    if is_hyphen and bound_prefixes.has(joined[word_start..]) { continue }
    joined.push_char(c)
    if not is_word_char(c) { word_start = joined.size }
  }

  joined
}

fn is_number(word: Str) -> Bool {
  word.chars.any(is_numeral)
    or number_words.has(word)
    or (word.strip_suffix("s") is some(one) and number_words.has(one))
}

// Finds what's part of a number because of where it stands, in order: its units and its signs.
pub fn number_parts(block: Str) -> List<Range> {
  signed = signs.find(block).map(sign => Range { start: sign.start, end: sign.end })
  (units(block) + signed).sorted_by(part => part.start)
}

// Finds the words that are part of a number because of where they stand, in order. They are any
// word straight after a figure, and a month or the "US" of "US$" straight before one.
fn units(block: Str) -> List<Range> {
  if not block.chars.any(is_numeral) { return [] }

  text = mask_entities(block)
  var found = List<Range>(), previous = Range { start: 0, end: 0 }, at = 0
  while text.bytes.decode_char(at) is some((c, size)) {
    if not is_word_char(c) {
      at += size
      continue
    }

    word = Range { start: at, end: at + word_size(text[at..]) }
    (before, between) = (text[previous.start..previous.end], text[previous.end..at])
    if is_figure(text[at..word.end])
        and (is_month_before(before, between) or is_currency_before(before, between)) {
      found.push(previous)
    }

    if is_figure(before) and is_white_space(between) { found.push(word) }
    previous = word
    at = word.end
  }

  found.dedup()
  found
}

// Returns the character that an HTML entity at the start of this text stands for, and its size.
pub fn entity(text: Str) -> (Char, Int)? {
  (meant, size) = try html.parse_reference((try text.strip_prefix("&")).bytes, in_attribute: false)
  (try meant.chars.first(), size + 1)
}

// Writes an entity for a space or a symbol as a run of spaces or symbols, which keeps the offsets.
fn mask_entities(block: Str) -> Text {
  var masked = "", rest = block
  while rest.find('&') is some(at) {
    (c, size) = entity(rest[at..]) else ('&', 1)
    masked.add(rest[..at])
    masked.add(
      if c.is_space() {
        " ".repeat(size)
      } else if is_symbol(c) {
        "$".repeat(size)
      } else {
        rest[at..at + size]
      }
    )
    rest = rest[at + size..]
  }

  masked + rest
}

// "9", "1.5" and "5th" are figures, but "S3" and "2FA" are names.
fn is_figure(word: Str) -> Bool {
  digits =
    ["st", "nd", "rd", "th"].filter_map(ending => word.strip_suffix(ending)).first() else word
  not digits.is_empty() and not digits.chars.any(unicode.is_letter)
}

pub fn is_currency(c: Char) -> Bool { unicode.category(c) is :currency_symbol }

// What may lie between a figure and its unit, besides white space.
fn is_symbol(c: Char) -> Bool { is_currency(c) or c is '+' | '%' | '°' }

// A figure's symbol doesn't count, as in "20% off" and "40°C", and nor does the ">" on a
// quotation's next line.
fn is_white_space(between: Str) -> Bool {
  spaces = unicode.split_where(between, is_symbol).filter(part => not part.is_empty())
  [space] = spaces else return spaces.is_empty()
  (line_end, next_line) = space.cut_in(ascii_set("\r\n"))
  line_end.chars.all(c => c.is_space())
    and (next_line else "").chars.all(c => c.is_space() or c == '>')
}

// A month may be shortened to three letters or more, and then it may have a period.
fn is_month_before(word: Str, between: Str) -> Bool {
  name = words(word).last() else return false
  month = months.first_where(month => name.size >= 3 and month.starts_with(name)) else return false
  is_white_space(if name == month { between } else { between.trim_prefix(".") })
}

fn is_currency_before(word: Str, between: Str) -> Bool {
  not word.is_empty()
    and between.chars.first() is some(c)
    and is_currency(c)
    and is_white_space(between)
}

pub fn is_negation(word: Str) -> Bool { negation_words.has(word) or word.ends_with("n't") }

// Only these words may be in a blank.
pub fn is_neutral(word: Str) -> Bool { not is_number(word) and not is_negation(word) }

// What all the forms of a word have in common, as "verif" is to "verify" and "verifies".
pub fn stem(word: Str) -> Text {
  var rest: Str = irregular_forms.get(word) else word
  while ending_size(rest) is some(size) and rest.size - size >= min_stem_bytes {
    rest = rest[..rest.size - size]
  }

  rest
}

// A doubled letter counts as an ending, for the sake of "pinned".
fn ending_size(word: Str) -> Int? {
  if endings.first_where(ending => word.ends_with(ending)) is some(ending) { return ending.size }
  [before, last] = word.bytes.last_items(2) else return none
  if last == before and last.is_letter() { 1 } else { none }
}

// The stems of the words that this would be the negative of, as "unlocks" is of "locked".
pub fn negated_stems(word: Str) -> List<Text> {
  var stems = negating_prefixes.filter_map(prefix => {
    rest = try word.strip_prefix(prefix)
    if rest.size >= min_stem_bytes { stem(rest) } else { none }
  })

  if opposites.get(stem(word)) is some(positive) { stems.push(positive) }
  stems
}

// Returns the words whose opposite is also among these, in any of its forms.
pub fn negatives(all: Set<Text>) -> Set<Text> {
  claim every word in all {
    every other in all {
      if negated_stems(word).has(stem(other)) { result.has(word) }
    }
  }

  stems = Set.of(all.map(word => stem(word)))
  all.filter(word => negated_stems(word).any(negated => stems.has(negated)))
}

pub type Conflict = negation | number

// Says whether two similar texts differ by a negation or, failing that, by a number.
pub fn conflict(first: Str, second: Str) -> Conflict? {
  (our_signs, their_signs) = (signs.find(first), signs.find(second))
  (ours, theirs) = (signs.tighten(first, our_signs), signs.tighten(second, their_signs))
  before = words(ours)
  after = words(theirs)
  var removed = Set<Text>(), added = Set<Text>()
  for change in diff.items(before, after) {
    match change {
      :removed(at) => removed.add(before[at])
      :added(at) => added.add(after[at])
      :same(_, _) => {}
    }
  }

  changed = removed.union(added)
  if changed.any(word => is_negation(word)) or not negatives(changed).is_empty() {
    return :negation
  }

  // If two opposites trade places, the comparison may keep one still, and see only the other move.
  if has_opposite_in(removed.intersection(added), before) { return :negation }
  if changed.any(word => is_number(word)) or figures(ours) != figures(theirs) { return :number }
  if our_signs.map(sign => sign.amount) != their_signs.map(sign => sign.amount) { return :number }
  if cased_numbers(ours) != cased_numbers(theirs) { return :number }

  // "5€ each" has a unit and "5 € each" has none, but that space changes no number.
  if unit_texts(first) != unit_texts(second) and unit_texts(ours) != unit_texts(theirs) {
    return :number
  }

  none
}

fn has_opposite_in(moved: Set<Text>, text_words: [Text]) -> Bool {
  not moved.is_empty() and negatives(Set.of(text_words)).any(negative => {
    moved.any(word => word == negative or negated_stems(negative).has(stem(word)))
  })
}

// These keep their case, since "5 Mb" isn't "5 MB".
fn unit_texts(text: Str) -> List<Str> { units(text).map(unit => text[unit.start..unit.end]) }

// Nor is "5Mb" "5MB". The first letter is left out, since it may begin a sentence.
fn cased_numbers(text: Str) -> List<Str> {
  unicode
    .split_where(text, c => not is_word_char(c))
    .filter(word => is_number(unicode.lower(word)))
    .map(word => if word[0].is_letter() { word[1..] } else { word })
}

fn is_figure_mark(c: Char) -> Bool { is_symbol(c) or c is '.' | ',' | ':' | '/' | '-' | '−' | '–' }

// Returns the numerals with their marks, which `words` drops, as in "-5", "$1.50" and "20%".
fn figures(text: Str) -> List<Str> {
  unicode
    .split_where(text, c => not is_numeral(c) and not is_figure_mark(c))
    .filter(part => part.chars.any(is_numeral))
    .map(part => part.trim_start_chars(ascii_set(":/")).trim_end_chars(ascii_set(".,:/")))
}

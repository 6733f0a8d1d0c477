// The words that change what a passage says: numbers and negations. The lists are English, and lean
// toward caution, since a false alarm only keeps two passages apart.
import diff
import unicode

// A unit is part of its number, so "30 days" and "30 hours" differ by one.
const number_words: Set<Text> = word_set("""
  zero one two three four five six seven eight nine ten eleven twelve thirteen fourteen fifteen
  sixteen seventeen eighteen nineteen twenty thirty forty fifty sixty seventy eighty ninety
  hundred thousand million billion trillion dozen half quarter once twice thrice single double triple
  first second third fourth fifth sixth seventh eighth ninth tenth eleventh twelfth thirteenth
  fourteenth fifteenth sixteenth seventeenth eighteenth nineteenth twentieth thirtieth hundredth
  ii iii iv vi vii viii ix
  millisecond minute hour day week month year hourly daily weekly monthly quarterly yearly annually
  byte kilobyte megabyte gigabyte terabyte kb mb gb tb percent
  """)

const negation_words: Set<Text> = word_set("""
  no not never none nobody nothing nowhere neither nor non cannot cant dont wont
  without unless except hardly rarely seldom avoid off false
  disable disables disabled disabling deny denies denied exclude excludes excluded excluding
  forbidden prohibited unable unavailable unsupported impossible incompatible invalid
  """)

const negating_prefixes: List<Text> = [
  "un", "in", "im", "il", "ir", "dis", "de", "non", "no", "anti",
]

const opposites: List<(Text, Text)> = [
  ("in", "out"),
  ("do", "undo"),
  ("allow", "block"),
  ("allowed", "blocked"),
  ("accept", "reject"),
  ("show", "hide"),
  ("required", "optional"),
]

// This keeps "into" from being the opposite of "to".
const min_stem_bytes = 3

fn word_set(list: Str) -> Set<Text> {
  var set = Set<Text>()
  for word in list.words() { set.add(word) }
  set
}

fn is_numeral(c: Char) -> Bool {
  unicode.category(c) is :decimal_number | :letter_number | :other_number
}

pub fn is_word_char(c: Char) -> Bool {
  unicode.is_letter(c) or is_numeral(c) or unicode.category(c) is :nonspacing_mark | :spacing_mark
}

// Returns a text's words in lower case, without the punctuation and markup around them.
pub fn words(text: Str) -> List<Text> {
  plain = unicode.lower(text).replace("’", "'")
  var found = List<Text>()
  for part in unicode.split_where(plain, c => not is_word_char(c) and c != '\'') {
    word = part.trim_chars("'").trim_suffix("'s")
    if not word.is_empty() { found.push(word) }
  }

  found
}

fn is_number(word: Str) -> Bool {
  word.chars.any(is_numeral) or number_words.has(word.trim_suffix("s"))
}

fn is_negation(word: Str) -> Bool { negation_words.has(word) or word.ends_with("n't") }

// Only these words may be in a blank.
pub fn is_neutral(word: Str) -> Bool { not is_number(word) and not is_negation(word) }

// Whether a word is the negative of one of the others, as "unlock" is of "lock".
pub fn negates_any(word: Str, others: Set<Text>) -> Bool {
  opposites.any(((positive, negative)) => word == negative and others.has(positive))
    or negating_prefixes.any(prefix => {
      word.strip_prefix(prefix) is some(stem) and stem.size >= min_stem_bytes and others.has(stem)
    })
}

pub type Conflict = negation | number

// Says whether two similar texts differ by a negation or, failing that, by a number.
pub fn conflict(first: Str, second: Str) -> Conflict? {
  before = words(first)
  after = words(second)
  var changed = Set<Text>()
  for change in diff.items(before, after) {
    match change {
      :removed(at) => changed.add(before[at])
      :added(at) => changed.add(after[at])
      :same(_, _) => {}
    }
  }

  if changed.any(word => is_negation(word) or negates_any(word, changed)) { return :negation }
  if changed.any(word => is_number(word)) or figures(first) != figures(second) { return :number }
  none
}

// Returns the numerals with their signs, which `words` drops, as in "-5", "$1.50" and "20%".
fn figures(text: Str) -> List<Str> {
  parts = unicode.split_where(text, c => {
    not (is_numeral(c)
      or unicode.category(c) is :currency_symbol
      or c is '.' | ',' | '-' | '−' | '+' | '%')
  })

  parts.filter(part => part.chars.any(is_numeral)).map(part => part.trim_end_chars(ascii_set(".,")))
}

// Reads a block as a list of terms, each of which is a word's stem or a mark, with its role.
import ./lines
import ./meaning
import ./pictures
import ./ranges { Range }
import ./tokens
import ./wordings { Wording }

pub type Role =
  | plain
  | name  // a word that may differ freely, as those of a name, a label or a link may
  | lead  // a word that comes and goes with a number, as in "today" and "in 5 days"
  | number
  | unit      // a word that would be plain or a name, but for the figure beside it
  | negation  // which may be added to a sentence, or replace one of its words
  | particle  // a negation that only ever replaces a word, as "off" does "on"
  | mark
  | fact_mark  // a mark beside a fact, which may be part of it, as in "$5" and "**not**"

// What a word's spelling says about it. Its role says less, since a verb may fill a blank too.
pub type Look =
  | ordinary
  | opener  // it begins a sentence, so its capital doesn't show whether it's a name
  | name
  | label  // or part of a link or of code

pub data Term {
  role: Role,
  look: Look = :ordinary,
  id: Int,                        // of its stem or its mark
  token: Int,                     // the id of the exact text of the token that it's in
  is_alone: Bool = true,          // in that token, which a link's words aren't
  negated: List<Int> = [],        // the ids of the stems that it would be the negative of
  follows_article: Bool = false,  // which has been left out
  in_address: Bool = false,       // of a picture
}

pub fn Term.is_word(self) -> Bool { @role is :plain | :name | :lead }

pub fn Term.is_fact(self) -> Bool { @role is :negation | :particle or @is_number() }

pub fn Term.is_number(self) -> Bool { @role is :number | :unit }

const particles: List<Text> = ["off", "without"]

// These come and go with a number, as in "a minute", so they're left out.
const articles: List<Text> = ["a", "an"]

const number_leads: List<Text> = [
  "about", "after", "at", "before", "by", "every", "for", "in", "on", "over", "until", "within",
]

const sentence_breaks: List<Text> = [".", "!", "?", ":", "|"]

// It gives each stem and token an id, and remembers the terms of the tokens that it has seen.
pub type Reader {
  ids: Map<Text, Int> = Map(),
  known: Map<Text, List<Term>> = Map(),
  leads: List<Int> = [],   // the ids of `number_leads`
  breaks: List<Int> = [],  // and of `sentence_breaks`
}

pub fn Reader.new() -> Reader {
  var reader = Reader {}
  reader.leads = number_leads.map(word => reader.id_of(meaning.stem(word)))
  reader.breaks = sentence_breaks.map(mark => reader.id_of(mark))
  reader
}

// A step's number or bullet isn't among the terms.
pub fn Reader.read(edit self, wording: Wording) -> List<Term> {
  text = wording.prose.text
  is_verbatim = wording.kind is :verbatim
  all = if is_verbatim { tokens.split_plain(text) } else { wording.prose.tokens }
  start = text.size - lines.cut_marker(text).1.size
  after_marker = all[all.partition_point(token => token.start < start)..]
  var found = List<Term>()
  for run in after_marker.chunks_by(token => token.kind is :word | :joiner | :fact) {
    is_label = run.count(token => token.kind is :word) <= tokens.max_value_words
      and tokens.is_label_between(text[..run[0].start], text[run[run.size - 1].end..])
    for token in run {
      piece = text[token.start..token.end]
      look: Look = if is_label or token.kind is :whole | :fact {
        :label
      } else if tokens.has_capital(piece) {
        :name
      } else {
        :ordinary
      }

      first = found.size
      @add_token(edit found, piece, token.kind, look, is_verbatim)
      if ranges.overlaps(wording.addresses, token.start, token.end) {
        visible =
          pictures.without(text, wording.addresses, Range { start: token.start, end: token.end })
        described = @terms_of_words(visible).map(term => term.id)
        for edit term in found[first..] { term.in_address = not described.has(term.id) }
      }
    }
  }

  mark_openers(edit found, @breaks)
  drop_articles(edit found, articles.map(word => @id_of(word)))
  mark_leads(edit found, @leads)
  drop_helpers(edit found, @id_of(meaning.stem("do")))
  free_verbs(edit found)
  find_fact_marks(edit found)
  found
}

fn Reader.add_token(
  edit self,
  edit found: List<Term>,
  text: Str,
  kind: tokens.Kind,
  look: Look,
  is_verbatim: Bool,
) {
  if kind is :joiner or text.is_blank() { return }
  if kind is not :fixed and not @known.has(text) { @known[text] = @terms_of_words(text) }

  // A fact with no words is a number's sign.
  if kind is :fixed or (kind is :fact and @known[text].is_empty()) {
    id = @id_of(text)
    found.push(Term { role: :mark, id, token: id })
    return
  }

  words = @known.get(text) else panic("it was just added")
  is_unit = kind is :fact and not words.any(word => word.is_fact())
  for word in words {
    role: Role = match word.role {
      :plain if is_unit => :unit
      :plain if look is not :ordinary and not is_verbatim => :name
      else => word.role
    }

    found.push(Term { ..word, role, look })
  }
}

fn Reader.terms_of_words(edit self, token: Str) -> List<Term> {
  words = meaning.words(token)
  words.map(word => Term {
    role: role_of(word),
    // The # keeps "not" apart from the stem of "notes".
    id: @id_of(if meaning.is_neutral(word) { meaning.stem(word) } else { "#{word}" }),
    token: @id_of(token),
    is_alone: words.size == 1,
    negated: meaning.negated_stems(word).map(stem => @id_of(stem)),
  })
}

fn Reader.id_of(edit self, text: Str) -> Int { @ids.get_or_insert(text, @ids.size) }

fn role_of(word: Str) -> Role {
  if meaning.is_neutral(word) { return :plain }
  if particles.has(word) {
    :particle
  } else if meaning.is_negation(word) {
    :negation
  } else {
    :number
  }
}

fn mark_openers(edit found: [Term], breaks: [Int]) {
  var is_first = true
  for edit term in found {
    if is_first and term.look is :name { term.look = :opener }
    is_first = term.role is :mark and (is_first or breaks.has(term.id))
  }
}

fn drop_articles(edit found: List<Term>, ids: [Int]) {
  for at in 1..found.size { found[at].follows_article = ids.has(found[at - 1].id) }
  found.retain(term => not ids.has(term.id))
}

fn mark_leads(edit found: [Term], ids: [Int]) {
  for at in 1..found.size {
    if found[at].is_number() and found[at - 1].role is :plain and ids.has(found[at - 1].id) {
      found[at - 1].role = :lead
    }
  }
}

// The "do" of "do not" is only there for the negation.
fn drop_helpers(edit found: List<Term>, helper: Int) {
  for at in reverse 0..found.size {
    if found[at].id != helper { continue }
    if found[at + 1..].first_where(term => term.role is not :mark)?.role is some(:negation) {
      found.remove(at)
    }
  }
}

// A verb may change along with its negation, as in "has" and "doesn't have", or "should" and "must
// not".
fn free_verbs(edit found: [Term]) {
  for at in 0..found.size {
    is_beside_negation = [at - 1, at + 1].any(next => found.get(next)?.role is some(:negation))
    if found[at].role is :plain and is_beside_negation { found[at].role = :name }
  }
}

fn find_fact_marks(edit found: [Term]) {
  var start = 0
  while start < found.size {
    size = found[start..].find_where(term => term.is_word()) else found.size - start
    if found[start..start + size].any(term => term.is_fact()) {
      for edit term in found[start..start + size] {
        if term.role is :mark { term.role = :fact_mark }
      }
    }

    start += size + 1
  }
}

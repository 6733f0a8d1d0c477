// Splits prose into the pieces that a blank may replace, and those that it may not.
import unicode
import ./meaning
import ./ranges
import ./spans { Span }

// A longer difference is a rewording, which a writer should look at.
pub const max_value_words = 4

pub type Kind =
  | word
  | whole   // a link, inline code, or a short label in bold, italics or quotes
  | joiner  // a mark within a name, as in "Plans & billing"
  | fact    // anything that has a number or a negation, or is part of a number
  | fixed   // any other mark, a line break or a tag

pub data Token { start: Int, end: Int, kind: Kind }

// Spaces and tabs lie between the tokens.
pub fn split(text: Str) -> List<Token> { split_around(text, spans.find(text).spans) }

// This looks inside links and code as well.
pub fn split_plain(text: Str) -> List<Token> { split_around(text, []) }

fn split_around(text: Str, uncuttable: [Span]) -> List<Token> {
  var tokens = List<Token>(), done = 0
  for span in uncuttable {
    add_plain(edit tokens, text[..span.start], done)
    piece = text[span.start..span.end]
    kind: Kind = if span.kind is :markup or piece.has_controls() { :fixed } else { :whole }
    tokens.push(Token { start: span.start, end: span.end, kind: unless_fact(piece, kind) })
    done = span.end
  }

  add_plain(edit tokens, text, done)
  parts = meaning.number_parts(text)
  for edit token in tokens {
    if token.kind is not :fixed and ranges.overlaps(parts, token.start, token.end) {
      token.kind = :fact
    }
  }

  join_labels(text, tokens)
}

fn unless_fact(text: Str, kind: Kind) -> Kind {
  if meaning.words(text).all(word => meaning.is_neutral(word)) { kind } else { :fact }
}

fn add_plain(edit tokens: List<Token>, text: Str, from: Int) {
  var start = from
  while text.bytes.decode_char(start) is some((c, size)) {
    if meaning.is_word_char(c) {
      end = start + meaning.word_size(text[start..])
      is_entity = text[..start].ends_with("&") and text[end..].starts_with(";")
      kind = unless_fact(text[start..end], if is_entity { :fixed } else { :word })
      tokens.push(Token { start, end, kind })
      start = end
    } else {
      kind: Kind = if c is '&' | '>' | '/' | '+' | '…' | '→' | '™' | '®' { :joiner } else { :fixed }
      if c is not ' ' | '\t' { tokens.push(Token { start, end: start + size, kind }) }
      start += size
    }
  }
}

// Whether the text between these two is set off as a label.
pub fn is_label_between(before: Str, after: Str) -> Bool {
  marks = [("*", "*"), ("_", "_"), ("\"", "\""), ("“", "”"), ("‘", "’"), (">", "</")]
  marks.any(((opening, closing)) => before.ends_with(opening) and after.starts_with(closing))
}

// Without this, **Plans and billing** and **Users and groups** would need two blanks.
fn join_labels(text: Str, tokens: [Token]) -> List<Token> {
  var joined = List<Token>()
  for run in tokens.chunks_by(token => token.kind is :word | :joiner) {
    start = run[0].start
    end = run[run.size - 1].end
    if is_value(run) and is_label_between(text[..start], text[end..]) {
      joined.push(Token { start, end, kind: :whole })
    } else {
      joined.extend(run)
    }
  }

  joined
}

// Whether these tokens may fill a blank.
pub fn is_value(tokens: [Token]) -> Bool {
  tokens.first()?.kind is some(:word | :whole)
    and tokens.all(token => token.kind is not :fixed | :fact)
    and tokens.count(token => token.kind is not :joiner) <= max_value_words
}

// This is true of "iPhone" as well as "Acme".
pub fn has_capital(text: Str) -> Bool { text.chars.any(unicode.is_upper) }

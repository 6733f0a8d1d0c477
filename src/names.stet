// Chooses names that tell a writer what a snippet says, and what goes in its blanks.
import ./draft { Draft }
import ./meaning
import ./tokens

const max_name_words = 3
const max_word_bytes = 20

const filler_words: List<Text> = [
  "a", "an", "and", "are", "as", "at", "be", "by", "can", "for", "from", "if", "in", "is", "it",
  "of", "on", "or", "our", "that", "the", "this", "to", "we", "will", "with", "you", "your",
]

// A label that's followed by one of these takes it as its name.
const control_words: List<Text> = ["menu", "tab", "button", "page", "field", "plan"]

// Adds a number to a name that has been used.
fn unique(stem: Str, separator: Str, edit used: Set<Text>) -> Text {
  var name: Text = stem, number = 1
  while not used.add(name) {
    number += 1
    name = "{stem}{separator}{number}"
  }

  name
}

fn is_telling(word: Str) -> Bool {
  word.size <= max_word_bytes
    and word.bytes.all(byte => byte.is_letter())
    and not filler_words.has(word)
}

pub fn of_snippet(draft: Draft, edit used: Set<Text>) -> Text {
  var words = List<Text>()
  for piece in draft.pieces {
    if piece is :text(text) {
      words.extend(meaning.words(text).map(word => word.replace("'", "")))
    }
  }

  stem = words.filter(word => is_telling(word)).first_items(max_name_words).join("-")
  unique(if stem.is_empty() { "passage" } else { stem }, "-", edit used)
}

pub fn of_blanks(draft: Draft) -> List<Text> {
  var names = List<Text>(), used = Set<Text>()
  for blank, values in draft.blanks {
    at = draft.pieces.find(:blank(blank)) else panic("every blank appears")
    [:text(before), _, :text(after)] =
      draft.pieces[at - 1..at + 2] else panic("a blank lies between two texts")
    names.push(unique(describe(before, values, after), "_", edit used))
  }

  names
}

fn describe(before: Str, values: [Text], after: Str) -> Text {
  if values.all(value => value.starts_with("`") or value.starts_with("<code")) { return "code" }
  if values.all(value => value.starts_with("![")) { return "image" }
  if values.all(value => ["[", "<a", "://", "www."].any(mark => value.contains(mark))) {
    return "link"
  }

  if values.all(value => value.has('@')) { return "email" }
  if meaning.words(after).first() is some(next) and control_words.has(next) { return next }
  if tokens.is_label_between(before, after) or after.starts_with(" >") or before.ends_with(" > ") {
    return "label"
  }

  if values.all(value => tokens.has_capital(value)) { "product" } else { "term" }
}

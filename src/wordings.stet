// A block's text is measured in two ways. The search takes all of it, since a snippet stores all of
// it. The report takes its visible text, which leaves out the addresses of pictures.
import ./blocks
import ./changes { Prose }
import ./lines
import ./meaning
import ./pictures
import ./ranges { Range }

// The text of a block, and all the places that have exactly that text.
pub data Wording {
  kind: blocks.Kind,
  prose: Prose,
  has_code: Bool,
  addresses: List<Range>,  // of its pictures
  word_count: Int,
  visible_word_count: Int,
  places: List<Int> = [],
}

pub fn Wording.new(kind: blocks.Kind, text: Str, has_code: Bool) -> Wording {
  addresses: List<Range> = if has_code { [] } else { pictures.addresses(text) }
  word_count = meaning.words(text).size
  Wording {
    kind,
    prose: prose_of(kind, text),
    has_code,
    addresses,
    word_count,
    visible_word_count: if addresses.is_empty() {
      word_count
    } else {
      count_visible_words(text, addresses)
    },
  }
}

pub fn prose_of(kind: blocks.Kind, text: Str) -> Prose {
  if kind is :verbatim { Prose.verbatim(text) } else { Prose(text) }
}

// A step's number isn't enough to make a picture a copy, so by itself it doesn't count.
fn count_visible_words(text: Str, addresses: [Range]) -> Int {
  visible = pictures.without(text, addresses, Range { start: 0, end: text.size })
  if meaning.words(lines.cut_marker(visible).1).is_empty() {
    0
  } else {
    meaning.words(visible).size
  }
}

pub fn Wording.visible_text(self) -> Text {
  pictures.without(@prose.text, @addresses, Range { start: 0, end: @prose.text.size })
}

pub fn Wording.has_picture(self) -> Bool { not @addresses.is_empty() }

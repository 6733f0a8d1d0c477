// Finds the signs that are part of a number: a currency on either side of a figure, and the marks
// before one that compare it. White space and markup may lie between, and a sign may be an entity.
import ./lines
import ./meaning
import ./spans

// Its bytes take in whatever parts it from its number.
pub data Sign {
  start: Int,
  end: Int,
  marks: Text,   // as a reader sees them
  amount: Text,  // the same, on their side of the figure
}

// Every sign begins with one of these, or isn't ASCII.
const sign_starts = ascii_set("$<>=~&")

// They are in order.
pub fn find(block: Str) -> List<Sign> {
  may_have_one = not block.bytes.is_ascii() or block.bytes.find_in(sign_starts) is not none
  if not may_have_one or not block.chars.any(meaning.is_numeral) { return [] }

  shown = Shown(block)
  var found = List<Sign>(), done = 0, at = 0
  while at < shown.chars.size {
    end = shown.skip(at, meaning.is_word_char)
    if not meaning.is_numeral(shown.chars[at]) {
      at = max(end, at + 1)
      continue
    }

    figure = shown.text(at, end)
    for (from, to) in shown.signs_before(at) {
      if from >= done {
        found.push(shown.sign(from, to, "{shown.text(from, to)}{figure}"))
      }
    }

    done = shown.end_of_currency_after(end) else end
    if done > end {
      found.push(shown.sign(end, done, "{figure}{shown.text(end, done)}"))
    }

    at = done
  }

  found
}

// Writes each of a block's signs plainly against its number, so that "5&nbsp;&euro;" becomes "5€".
pub fn tighten(block: Str, all: [Sign]) -> Text {
  var text = "", done = 0
  for sign in all {
    text.add("{block[done..sign.start]}{sign.marks}")
    done = sign.end
  }

  text + block[done..]
}

// A block's characters as a reader sees them, with a space for each piece of markup.
data Shown {
  chars: List<Char> = [],
  offsets: List<Int> = [],  // where each begins in the block, and then where the last ends
}

fn Shown.new(block: Str) -> Shown {
  var shown = Shown {}, at = 0, tag_end: Int? = none, is_line_start = true
  while block.bytes.decode_char(at) is some(written) {
    rest = block[at..]
    prefix = if is_line_start { prefix_size(rest) } else { 0 }
    (c, size) = if prefix > 0 {
      (' ', prefix)
    } else if spans.measure_tag(rest) is some((name_end, tag_size)) {
      tag_end = at + tag_size - 1
      (' ', name_end)
    } else if tag_end == at or written.0 is '`' | '*' | '_' | '\\' {
      (' ', 1)
    } else {
      meaning.entity(rest) else written
    }

    shown.chars.push(c)
    shown.offsets.push(at)
    is_line_start = prefix == 0 and written.0 is '\r' | '\n'
    at += size
  }

  shown.offsets.push(at)
  shown
}

// Measures the marks of the quotations and list items with which a line begins.
fn prefix_size(line: Str) -> Int {
  var at = 0
  loop {
    at = line.bytes.skip(at, ascii_set(" \t"))
    is_quoted = line[at..].starts_with(">") and not line[at..].starts_with(">=")
    at += if is_quoted { 1 } else { lines.marker_size(line[at..]) else return at }
  }
}

fn Shown.skip(self, from: Int, is_skipped: fn(Char) -> Bool) -> Int {
  from + (@chars[from..].find_where(c => not is_skipped(c)) else @chars.size - from)
}

fn Shown.skip_back(self, from: Int, is_skipped: fn(Char) -> Bool) -> Int {
  (@chars[..from].find_last_where(c => not is_skipped(c)) else -1) + 1
}

fn Shown.text(self, from: Int, to: Int) -> Text {
  var text = ""
  for c in @chars[from..to] {
    if not c.is_space() { text.push_char(c) }
  }

  text
}

fn Shown.sign(self, from: Int, to: Int, take amount: Text) -> Sign {
  Sign { start: @offsets[from], end: @offsets[to], marks: @text(from, to), amount }
}

fn is_comparison(c: Char) -> Bool { c is '<' | '>' | '=' | '≤' | '≥' | '≠' | '~' | '≈' | '±' }

fn can_open_figure(c: Char) -> Bool { c is '-' | '−' | '–' | '+' | '.' | ',' }

// Returns the comparison and the currency of "< US$ -5", each with the spaces after it.
fn Shown.signs_before(self, figure: Int) -> List<(Int, Int)> {
  var found = List<(Int, Int)>(), end = @skip_back(figure, can_open_figure)
  currency = @skip_back(end, c => c.is_space()) - 1
  if @chars.get(currency) is some(c) and meaning.is_currency(c) {
    found.push((currency, end))
    end = @skip_back(@skip_back(currency, each => each is 'A'..='Z'), can_open_figure)
  }

  marks_end = @skip_back(end, c => c.is_space())
  start = @skip_back(marks_end, is_comparison)
  match (@chars.get(start - 1), @text(start, marks_end)[..]) {
    (some('!'), "=" | "==") => found.insert(0, (start - 1, end))
    (_, "" | "=") | (some('-'), ">") => {}  // An arrow compares nothing.
    else => found.insert(0, (start, end))
  }

  found
}

// The "$" of "5 $HOME" or "5 $20" belongs with what follows it.
fn Shown.end_of_currency_after(self, figure_end: Int) -> Int? {
  at = @skip(figure_end, c => c.is_space())
  if not meaning.is_currency(try @chars.get(at)) { return none }
  opens_word = @chars.get(at + 1) is some(next) and meaning.is_word_char(next)
  if at > figure_end and opens_word { none } else { at + 1 }
}

// What can be told about a line of Markdown by looking at it alone.

pub data Line {
  start: Int,
  end: Int,      // before the line break
  column: Int,   // where the content begins, with a tab stop every four columns
  content: Str,  // without the indentation
}

// A list item: the column of its text, and its bullet unless it has a number.
pub data Item { margin: Int, bullet: u8? }

pub const code_indent = 4

const line_breaks = ascii_set("\r\n")
const spaces = ascii_set(" \t")
const digits = ascii_set("0123456789")
const delimiter_row_bytes = ascii_set("|-: \t")

// Splits at LF, CR LF or CR. A byte-order mark isn't part of the first line.
pub fn split(text: Str) -> List<Line> {
  var lines = List<Line>(), start = text.size - text.trim_prefix("\u{feff}").size
  while start < text.size {
    end = start + text.bytes[start..].find_in_or_end(line_breaks)
    lines.push(Line { start, end, column: 0, content: text[start..end] }.after(0))
    start = end + if text[end..].starts_with("\r\n") { 2 } else { 1 }
  }

  lines
}

pub fn count_breaks(text: Str) -> Int { text.count("\n") + text.count("\r") - text.count("\r\n") }

// Skips a marker of this size, and the indentation after it.
fn Line.after(take self, size: Int) -> Line {
  var column = @column + size, at = size
  while @content.get(at) is some(' ' | '\t') {
    column += if @content[at] == '\t' { 4 - column % 4 } else { 1 }
    at += 1
  }

  Line { ..self, column, content: @content[at..] }
}

pub fn Line.is_blank(self) -> Bool { @content.is_empty() }

// Whether it's indented too little to be in a list item whose text begins at this column.
pub fn Line.is_outside(self, margin: Int) -> Bool { not @is_blank() and @column < margin }

// Measures the "-" or "12." that begins a list item.
pub fn marker_size(content: Str) -> Int? {
  count = content.bytes.skip(0, digits)
  mark = try content.get(count)
  is_marker = if count == 0 { mark is '-' | '*' | '+' } else { count <= 9 and mark is '.' | ')' }
  if is_marker and ends_word(content, count + 1) { count + 1 } else { none }
}

// One of the numbers, bullets or quotation marks with which a line begins.
pub data Marker {
  bullet: u8?,        // or none for a number
  least_margin: Int,  // the column that's one space after it
  rest: Line,
}

// Whether what follows is so far from the marker that it's a code sample.
pub fn Marker.is_before_code(self) -> Bool { @rest.column >= @least_margin + code_indent }

// The list item that it opens.
pub fn Marker.item(self) -> Item {
  has_text = not @rest.is_blank() and not @is_before_code()
  Item { margin: if has_text { @rest.column } else { @least_margin }, bullet: @bullet }
}

// Goes through a line's markers from the left, as for the two of "1. - Go".
pub type Markers { rest: Line, with_quotes: Bool }

pub fn Line.markers(self, with_quotes: Bool = false) -> Markers {
  Markers { rest: self, with_quotes }
}

pub Markers is Iterator {
  fn next(edit self) -> Marker? {
    is_quote = @with_quotes and @rest.content.starts_with(">")
    size = if is_quote { 1 } else { try marker_size(@rest.content) }
    bullet: u8? = if size == 1 { @rest.content[0] } else { none }
    least_margin = @rest.column + size + 1
    @rest = @rest.after(size)
    Marker { bullet, least_margin, rest: @rest }
  }
}

pub fn Line.after_markers(self, with_quotes: Bool = false) -> Line {
  @markers(with_quotes).last()?.rest else self
}

// Separates the number or bullet of a step, which isn't one of its facts.
pub fn cut_marker(block: Str) -> (Str, Str) {
  text = block.trim_start()
  size = marker_size(text) else 0
  (text[..size], text[size..].trim_start())
}

fn ends_word(content: Str, at: Int) -> Bool { content.get(at) is none | some(' ' | '\t') }

pub fn Line.heading_level(self) -> Int? {
  level = @content.bytes.skip(0, "#")
  if 1 <= level <= 6 and ends_word(@content, level) { level } else { none }
}

// Returns the run of backticks or tildes with which this line opens a code sample.
pub fn Line.fence(self) -> Str? {
  ticks = @content.bytes.skip(0, "`")
  if ticks >= 3 and not @content[ticks..].has('`') { return @content[..ticks] }
  tildes = @content.bytes.skip(0, "~")
  if tildes >= 3 { @content[..tildes] } else { none }
}

pub fn Line.closes(self, fence: Str) -> Bool {
  @content.starts_with(fence) and @content.trim_end().bytes.all(byte => byte == fence[0])
}

// If this line opens HTML whose contents aren't Markdown, returns what closes it.
pub fn Line.raw_html_closer(self) -> Text? {
  if @content.starts_with("<!--") { return "-->" }
  for name in ["pre", "script", "style"] {
    size = name.size + 1
    if not @content.bytes.starts_with_no_case_ascii("<{name}") { continue }
    if ends_word(@content, size) or @content[size] == '>' { return "</{name}>" }
  }

  none
}

// A horizontal rule, or the underline of a heading.
pub fn Line.is_rule(self) -> Bool {
  mark = @content.get(0) else return false
  mark is '-' | '=' | '*' | '_' and @content.bytes.all(byte => byte == mark or byte.is_space())
}

// A row that begins with a pipe, or the row of dashes below a table's header.
pub fn Line.shows_table(self) -> Bool {
  @content.starts_with("|")
    or (@content.trim_chars(delimiter_row_bytes).is_empty() and @content.has('|'))
}

// Returns what follows the "[guide]:" that begins a link definition or a footnote.
pub fn Line.after_label(self) -> Str? {
  var rest = try @content.strip_prefix("[")
  while rest.next_char() is some(c) and c != ']' {
    if c == '[' { return none }
    if c == '\\' { _ = rest.next_char() }
  }

  (try rest.strip_prefix(":")).trim()
}

// Whether this is all that a link definition has after its label: an address, and perhaps a title.
// With a pipe, it could be a table's header.
pub fn is_link_target(text: Str) -> Bool {
  (address, rest) = if text.starts_with("<") { text.cut('>') } else { text.cut_in(spaces) }
  title = (rest else "").trim()
  not address.is_empty() and not text.has('|') and (title.is_empty() or is_link_title(title))
}

pub fn is_link_title(text: Str) -> Bool {
  [("\"", "\""), ("'", "'"), ("(", ")")].any(((opening, closing)) => {
    text.starts_with(opening) and text.trim_end().ends_with(closing)
  })
}

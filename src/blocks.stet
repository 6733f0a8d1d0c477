// Splits an article into blocks. A snippet is a run of whole blocks, so it can't cut through one.
import ./fences
import ./jekyll
import ./lines { Item, Line, code_indent }
import ./spans { Span }

pub type Kind =
  | prose     // a paragraph, a step or a quotation
  | heading   // which can't end a snippet
  | verbatim  // a code sample, a table or a footnote, which can't have blanks
  | own       // front matter, a title or a link definition, which stay in their article

// A block begins at the start of a line, and ends before a line break.
pub data Block {
  start: Int,
  end: Int,
  kind: Kind,
  is_subheading: Bool = false,  // to a reader, since any text above a rule has a heading's kind
  has_code: Bool = false,       // whether any of it is a code sample
}

// What the parser took a block for. It's `code` if any of it is a code sample.
table Reading | kind: Kind {
  prose       | :prose
  heading     | :heading
  code        | :verbatim
  verbatim    | :verbatim
  own         | :own
}

type Parser {
  article: Str,
  lines: List<Line>,
  next: Int = 0,
  items: List<Item> = [],  // that are still open
}

pub fn split(article: Str) -> List<Block> {
  var parser = Parser { article, lines: lines.split(article) }, blocks = List<Block>()
  front = parser.read_front_matter()
  while parser.next < parser.lines.size {
    first = parser.lines[parser.next]
    parser.next += 1
    if first.is_blank() { continue }

    from = parser.next - 1
    margin = parser.items.last_where(item => item.margin <= first.column)?.margin else 0
    reading = parser.read_block()
    text = article[first.start..parser.lines[parser.next - 1].end]
    kind: Kind = if reading is :prose and may_mispair_code(text) { :verbatim } else { reading.kind }
    size = if kind is :verbatim { text.size } else { text.trim_end().size }
    is_subheading =
      kind is :heading and reads_as_subheading(parser.lines[from..parser.next], margin)
    blocks.push(Block {
      start: first.start,
      end: first.start + size,
      kind,
      is_subheading,
      has_code: reading is :code,
    })
  }

  joined = join_html_elements(article, blocks)
  if front is some(block) { [block] + joined } else { joined }
}

// The lines that can end front matter, by the line that opens it.
table front_matter_closers(opener: Str) -> List<Text> {
  "---" => ["---", "..."]
  "+++" => ["+++"]
  else  => []
}

// A line that's indented further is part of a setting's value, so it ends nothing.
fn Parser.read_front_matter(edit self) -> Block? {
  first = try @lines.first()
  closers = front_matter_closers(first.content.trim_end())
  last = 1 + try @lines[1..].find_where(line => {
    line.column <= first.column and closers.has(line.content.trim_end())
  })

  @next = last + 1
  Block { start: first.start, end: @article[..@lines[last].end].trim_end().size, kind: :own }
}

pub fn front_matter(article: Str) -> Block? {
  var parser = Parser { article, lines: lines.split(article) }
  parser.read_front_matter()
}

// Tells a subheading from a step, and from other text that only has a rule straight below it.
fn reads_as_subheading(block: [Line], margin: Int) -> Bool {
  (first, last) = (block[0], block[block.size - 1])
  if lines.marker_size(first.content) is not none { return false }
  if block.size == 1 { return true }

  is_html =
    first.content.starts_with("<") and block[block.size - 2].content.trim_end().ends_with(">")
  is_underline = last.column >= margin and last.content.trim_end().bytes.all(byte => byte == '-')
  is_underline and not is_html and first.after_label() is none
}

// Reads the rest of the block whose first line has just been passed.
fn Parser.read_block(edit self) -> Reading {
  first = @lines[@next - 1]
  line = @enter_list_items(first)
  if line.column < @margin() + code_indent and line.fence() is some(fence) {
    @skip_sample(fences.find_closer(@lines[@next..], fence, @items))
    return :code
  }

  reading = @read_unfenced(line)
  if @read_jekyll_samples(first.start) { :code } else { reading }
}

fn Parser.read_unfenced(edit self, line: Line) -> Reading {
  if line.column >= @margin() + code_indent or (line.is_blank() and @is_above_indented_code()) {
    @skip_indented_code()
    :code
  } else if jekyll.opens_sample(line.content) {
    if jekyll.sample_size(@article[line.end - line.content.size..]) is none { @skip_sample(none) }
    :code
  } else if line.raw_html_closer() is some(closer) {
    @read_raw_html(line, closer)
    :code
  } else if line.heading_level() is some(level) {
    if level == 1 { :own } else { :heading }
  } else if line.is_rule() {
    :verbatim
  } else if line.content.starts_with(">") {
    @read_quotation(line)
  } else if @read_link_definition(line) {
    :own
  } else {
    @read_paragraph(line)
  }
}

// Takes in the rest of each sample that opens in this block, and returns whether there is one.
fn Parser.read_jekyll_samples(edit self, start: Int) -> Bool {
  var at = start, has_sample = false
  while jekyll.find_opening(@article[at..@lines[@next - 1].end]) is some(distance) {
    size = jekyll.sample_size(@article[at + distance..])
    has_sample = has_sample or size is not none
    at += distance + (size else 1)
    @skip_while(line => line.start < at)
  }

  has_sample
}

fn Parser.margin(self) -> Int { @items.last()?.margin else 0 }

fn Parser.leave_list_items(edit self, column: Int) {
  while column < @margin() { _ = @items.pop() }
}

// Closes the list items that this line is outside, opens those that it begins, and returns the
// rest.
fn Parser.enter_list_items(edit self, first: Line) -> Line {
  var line = first
  @leave_list_items(line.column)
  for marker in first.markers() {
    if line.column >= @margin() + code_indent or line.is_rule() { break }
    @items.push(marker.item())
    line = marker.rest
  }

  // A blank line ends an item that has nothing in it yet.
  if line.is_blank() and @lines.get(@next)?.is_blank() == true { _ = @items.pop() }

  line
}

fn Parser.skip_while(edit self, is_inside: fn(Line) -> Bool) {
  while @next < @lines.size and is_inside(@lines[@next]) { @next += 1 }
}

// Skips through the line that closes a sample, counted from the next. One that was left open ends
// with its step, or else with the article.
fn Parser.skip_sample(edit self, closer: Int?) {
  match closer {
    some(at) => @next += at + 1
    none if @items.is_empty() => @next = @lines.size
    none => @skip_indented(@margin())
  }
}

// Of this HTML, only `<pre>` is a sample. It was left open if another opens outside its step first.
fn Parser.read_raw_html(edit self, first: Line, closer: Str) {
  if first.content.lower_ascii().contains(closer) { return }
  below = @lines[@next..]
  found = below.find_where(line => line.content.lower_ascii().contains(closer))
  if closer != "</pre>" {
    @next = if found is some(at) { @next + at + 1 } else { @lines.size }
    return
  }

  before_closer = below[..(found else -1) + 1]
  margin = @margin()
  outside = before_closer.find_where(line => line.is_outside(margin)) else before_closer.size
  is_anothers = before_closer[outside..].any(line => line.content.lower_ascii().contains("<pre"))
  @skip_sample(if is_anothers { none } else { found })
}

fn Parser.is_above_indented_code(self) -> Bool {
  @lines.get(@next) is some(line) and not line.is_blank() and line.column >= @margin() + code_indent
}

fn Parser.skip_indented_code(edit self) { @skip_indented(@margin() + code_indent) }

fn Parser.skip_indented(edit self, column: Int) {
  @skip_while(line => not line.is_outside(column))
  while @lines[@next - 1].is_blank() { @next -= 1 }
}

// A table or a quotation keeps the lines that run on from it, though some dialects end it there. In
// those, such a line can close a list or begin a code sample. If one may have begun, this takes in
// the rest of it, and returns true.
fn Parser.read_run_on_code(edit self, from: Int) -> Bool {
  var is_indented = false
  for at in from..@next {
    @leave_list_items(@lines[at].column)
    is_indented = is_indented or @lines[at].column >= @margin() + code_indent
  }

  if is_indented { @skip_indented_code() }
  is_indented
}

// Returns false if this line doesn't begin one. The address and the title may each have a line.
fn Parser.read_link_definition(edit self, first: Line) -> Bool {
  target = first.after_label() else return false
  if not lines.is_link_target(target) {
    if not target.is_empty() or not @next_line_is(lines.is_link_target) { return false }
    @next += 1
  }

  if @next_line_is(lines.is_link_title) { @next += 1 }
  true
}

fn Parser.next_line_is(self, is_wanted: fn(Str) -> Bool) -> Bool {
  @lines.get(@next) is some(line) and not opens_code(line) and is_wanted(line.content)
}

fn Parser.read_paragraph(edit self, first: Line) -> Reading {
  from = @next
  var is_table = first.shows_table()
  while @next < @lines.size {
    line = @lines[@next]
    if line.is_blank() or opens_code(line) or (is_table and opens_code_in_item(line)) { break }
    is_row = line.shows_table() or (is_table and follows_row(@lines[@next - 1], line))
    if not is_row and interrupts_paragraph(line, @margin()) { break }

    @next += 1
    is_table = is_table or is_row
    is_underline = line.is_rule() and line.column < @margin() + code_indent
    if is_underline and not is_table {
      @leave_list_items(line.column)
      return if line.content.starts_with("=") { :own } else { :heading }
    }
  }

  if is_table and @read_run_on_code(from) { return :code }

  // What has a label may be a link definition in some dialect, so it's compared but never cut.
  if is_table or first.after_label() is not none { :verbatim } else { :prose }
}

// A quotation that was taken for a row is kept to its end.
fn follows_row(row: Line, line: Line) -> Bool {
  line.content.has('|') or (row.content.has('>') and line.content.starts_with(">"))
}

fn opens_code(line: Line) -> Bool {
  line.fence() is not none
    or line.raw_html_closer() is not none
    or jekyll.opens_sample(line.content)
}

fn opens_code_in_item(line: Line) -> Bool {
  line.markers().any(marker => marker.is_before_code() and not marker.rest.is_blank())
    or opens_code(line.after_markers())
}

fn opens_code_in_quotation(line: Line) -> Bool {
  line.markers(with_quotes: true).any(marker => marker.is_before_code())
    or opens_code(line.after_markers(with_quotes: true))
}

fn interrupts_paragraph(line: Line, margin: Int) -> Bool {
  if line.column >= margin + code_indent { return false }
  if lines.marker_size(line.content) is some(size) {
    // A wrapped line may happen to begin with "2024.", so a new list has to count from 1.
    return line.column < margin or line.content[..size - 1] is "" | "1"
  }

  line.heading_level() is not none or line.content.starts_with(">")
}

fn Parser.read_quotation(edit self, first: Line) -> Reading {
  from = @next
  margin = @margin()
  @skip_while(line => {
    line.content.starts_with(">")
      or not (line.is_blank() or opens_code_in_item(line) or interrupts_paragraph(line, margin))
  })

  if @read_run_on_code(from) { return :code }
  quoted = [first] + @lines[from..@next]
  if quoted.any(opens_code_in_quotation) { return :code }

  texts = quoted.map(line => line.after_markers(with_quotes: true))
  if texts.any(text => text.shows_table() or text.after_label() is not none) {
    :verbatim
  } else {
    :prose
  }
}

// A quotation is one block, so a stray backtick in one of its paragraphs could be paired with one
// in the next, which would leave the real code there unprotected.
fn may_mispair_code(block: Str) -> Bool {
  block.has('`') and block.has('>') and spans.find(block).spans.any(span => {
    inside = block[span.start..span.end]
    inside.has('`') and lines.split(inside)[1..].any(line => line.content.starts_with(">"))
  })
}

// An HTML table or link may have blank lines in it. This makes one block of all that it touches.
// An inner tag may be only a code sample's, so a closing tag reaches back to the outermost one.
fn join_html_elements(article: Str, blocks: [Block]) -> List<Block> {
  var joined = List<Block>(), open = List<(Text, Int)>()
  for block in blocks {
    joined.push(block)
    found = spans.find(article[block.start..block.end])
    for name in found.unopened {
      depth = open.find_last_where(((opened, _)) => opened == name) else continue
      (_, first) = open.first_where(((opened, _)) => opened == name) else panic("one is open")
      open.truncate(depth)
      for edit element in open { element.1 = min(element.1, first) }
      has_code = joined[first..].any(each => each.has_code)
      joined.truncate(first + 1)
      joined[first] = Block {
        start: joined[first].start,
        end: block.end,
        kind: :verbatim,
        has_code,
      }
    }

    for name in found.unclosed { open.push((name, joined.size - 1)) }
  }

  joined
}

// Returns every part of an article that mustn't be cut.
pub fn uncuttable(article: Str) -> List<Span> {
  var all = List<Span>()
  for block in split(article) {
    match block.kind {
      :verbatim | :own => all.push(Span { start: block.start, end: block.end, kind: :markup })
      :prose | :heading => for span in spans.find(article[block.start..block.end]).spans {
        all.push(Span { ..span, start: block.start + span.start, end: block.start + span.end })
      }
    }
  }

  all
}

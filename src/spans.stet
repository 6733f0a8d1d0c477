// Finds what mustn't be cut within a block of Markdown: links, images, code and HTML tags.
//
// Where Markdown's dialects disagree, it protects more. Any pair of brackets may be a link. What
// only may be markup is protected, and then read as well, since a real link or code may begin or
// end inside it.
import ./meaning

pub type Kind = link | code | markup
pub data Span { start: Int, end: Int, kind: Kind }

// Its target is the `(address)` of a picture in Markdown, or else its whole `<img>`.
pub data Picture { start: Int, target: Int, end: Int }

pub data Found {
  spans: List<Span> = [],        // in order, with no overlaps
  unclosed: List<Text> = [],     // protected HTML elements that go on past the text
  unopened: List<Text> = [],     // and those that began before it
  pictures: List<Picture> = [],  // outside code
}

// The HTML elements whose contents are protected, as well as their tags.
table element_kind(name: Str) -> Kind? {
  "a"                                     => :link
  "code" or "samp" or "tt"                => :code
  "table" or "pre" or "script" or "style" => :markup
  else                                    => none
}

const tag_name_bytes = ascii_set_where(c => c.is_letter() or c.is_digit() or c == '-')
const address_ends = ascii_set(" \t\r\n<`")
const white_space = ascii_set(" \t\r\n")
const link_and_code_marks = ascii_set("[]`\\")
const closing_punctuation = ".,:;!?*_~'\")”’"

type Scanner {
  text: Str,
  found: Found = Found {},
  brackets: List<Int> = [],          // where each open bracket is
  elements: List<(Text, Int)> = [],  // the name and start of each open element
}

pub fn find(text: Str) -> Found {
  var scanner = Scanner { text }, at = 0
  while at < text.size { at = scanner.read(at) else at + 1 }
  Found { ..scanner.found, unclosed: scanner.elements.map(((name, _)) => name) }
}

// Returns where to read next, if some markup begins here.
fn Scanner.read(edit self, at: Int) -> Int? {
  rest = @text.bytes[at..]
  match rest[0] {
    '\\' => at + 2
    '`' => @read_code(at)
    '<' => @read_tag(at)
    '[' => {
      @brackets.push(at)
      at + 1
    }
    ']' => @close_bracket(at)
    ':' if rest.starts_with("://") => @read_address(at)
    'w' if rest.starts_with("www.") => @read_address(at)
    '@' => @read_address(at)
    else => none
  }
}

// Adds a span, which swallows any that it overlaps, and returns its end.
fn Scanner.protect(edit self, start: Int, end: Int, kind: Kind) -> Int {
  var whole = Span { start, end, kind }
  while @found.spans.last() is some(last) and last.end > whole.start {
    whole = Span { start: min(whole.start, last.start), end: max(whole.end, last.end), kind }
    _ = @found.spans.pop()
  }

  @found.spans.push(whole)
  end
}

fn Scanner.read_code(edit self, start: Int) -> Int {
  inside = @text.bytes.skip(start, "`")
  var at = inside
  while @text.bytes[at..].find('`') is some(distance) {
    ticks = at + distance
    at = @text.bytes.skip(ticks, "`")
    if at - ticks == inside - start { return @protect(start, at, :code) }
  }

  inside
}

fn Scanner.read_tag(edit self, start: Int) -> Int? {
  rest = @text[start..]
  if rest.starts_with("<!--") {
    return @protect(start, start + (try rest.bytes.find_bytes("-->")) + 3, :markup)
  }

  is_closing = rest.starts_with("</")
  name_start = if is_closing { 2 } else { 1 }
  if not (try rest.get(name_start)).is_letter() { return none }
  name_end = rest.bytes.skip(name_start, tag_name_bytes)
  (size, sure_size) = try tag_size(rest)
  end = start + size
  if rest[name_end] is ':' | '@' | '.' {
    _ = @protect(start, end, :link)
    return if rest[..size].bytes.find_in(white_space) is none { end } else { start + sure_size }
  }

  name = rest[name_start..name_end].lower_ascii()
  if name == "img" and not is_closing { @add_picture(Picture { start, target: start, end }) }
  if element_kind(name) is some(kind) {
    if not is_closing {
      if not @text[..end].ends_with("\"/>") { @elements.push((name, start)) }
    } else if @elements.find_last_where(((open, _)) => open == name) is some(depth) {
      (_, opened) = @elements[depth]
      @elements.truncate(depth)
      return @protect(opened, end, kind)
    } else {
      @found.unopened.push(name)
    }
  }

  _ = @protect(start, end, :markup)
  start + sure_size
}

fn Scanner.add_picture(edit self, picture: Picture) {
  is_code = @elements.any(((name, _)) => name == "pre" or element_kind(name) == :code)
  if not is_code { @found.pictures.push(picture) }
}

// If this text begins with an HTML tag or an address in angle brackets, returns where its name ends
// and its size.
pub fn measure_tag(text: Str) -> (Int, Int)? {
  if not text.starts_with("<") { return none }
  name_start = if text.starts_with("</") { 2 } else { 1 }
  if not (try text.get(name_start)).is_letter() { return none }
  name_end = text.bytes.skip(name_start, tag_name_bytes)
  after_name = try text.get(name_end)
  if after_name is not '>' | '/' | ':' | '@' | '.' and not after_name.is_space() { return none }
  (name_end, (try tag_size(text)).0)
}

// Measures a tag, and the part of it before any mark that suggests it isn't one.
fn tag_size(text: [u8]) -> (Int, Int)? {
  var at = 1, doubt: Int? = none
  while text.get(at) is some(byte) and byte != '<' {
    if byte == '>' { return (at + 1, doubt else at + 1) }
    if doubt is none and link_and_code_marks.has(byte) { doubt = at }
    if byte is '"' | '\'' and text[at - 1] == '=' { at += 1 + try text[at + 1..].find(byte) }
    at += 1
  }

  none
}

fn Scanner.close_bracket(edit self, at: Int) -> Int? {
  opened = try @brackets.pop()

  // This takes in the mark of an image, or joins [text] to its [reference].
  start = if @text.get(opened - 1) is some('!' | ']') { opened - 1 } else { opened }
  size = destination_size(@text[at + 1..]) else return @protect(start, at + 1, :link)
  end = @protect(start, at + 1 + size, :link)
  if @text[start] == '!' and @text.get(start - 1) != '\\' {
    @add_picture(Picture { start, target: at + 1, end })
  }

  if is_surely_destination(@text[at + 2..end - 1]) { end } else { at + 1 }
}

// Only a title may follow the address.
fn is_surely_destination(inside: Str) -> Bool {
  text = inside.trim()
  (_, rest) = if text.starts_with("<") { text.cut('>') } else { text.cut_in(white_space) }
  title = (rest else "").trim().bytes
  quote = title.first() else return true
  quote is '"' | '\'' and title[1..].find(quote) == title.size - 2
}

// Measures a link's `(address "title")`, either part of which may have parentheses in it.
fn destination_size(text: [u8]) -> Int? {
  if not text.starts_with("(") { return none }
  var depth = 1, at = 1
  while depth > 0 {
    byte = try text.get(at)
    match byte {
      '\\' => at += 1
      '(' => depth += 1
      ')' => depth -= 1
      '<' if at == 1 => at += try text[at..].find('>')
      '"' | '\'' if text[at - 1].is_space() => {
        at += 1
        while (try text.get(at)) != byte {
          at += if text[at] == '\\' { 2 } else { 1 }
        }
      }
      else => {}
    }

    at += 1
  }

  at
}

// Reads a bare web or mail address, given the position of its "://", "www." or "@".
fn Scanner.read_address(edit self, mark: Int) -> Int {
  var address = @text[mark..].cut_in(address_ends).0
  if not @brackets.is_empty() { address = address.cut(']').0 }

  var shorter = address
  while shorter.next_back() is some(last) and closing_punctuation.contains("{last}") {
    if last == ')' and address.count("(") >= address.count(")") { break }
    address = shorter
  }

  _ = @protect(address_start(@text[..mark]), mark + address.size, :link)
  mark + address.bytes.find_in_or_end(link_and_code_marks)
}

// Finds the start of the scheme or the user's name with which this text ends.
fn address_start(text: Str) -> Int {
  var before = text, start = text.size
  while before.next_back() is some(c) {
    if meaning.is_word_char(c) or c is '.' | '+' | '-' | '_' | '%' {
      start = before.size
    } else if c is not '\'' | '’' {
      break
    }
  }

  text[..start].trim_suffix("mailto:").size
}

// The tags in snippets and shortened articles, and how they're expanded.
//
//     {{> sign-in product="Acme"}}   in an article, uses a snippet and fills in its blanks
//     {{product}}                    in a snippet, is a blank
//     {{"{{"}}                       in either, stands for two opening braces
import ./lines
import ./ranges { Range }

pub type Part = text(Text) | blank(Text) | use(Use)
pub data Use { snippet: Text, values: Map<Text, Text> }

pub type Mistake =
  | bad_tag(line: Int)
  | unknown_snippet(Text)
  | missing_value(snippet: Text, blank: Text)
  | unknown_blank(snippet: Text, blank: Text)
  | blank_in_article(Text)
  | nested_snippet(Text)

pub fn Mistake.message(self) -> Text {
  match self {
    :bad_tag(line) => "the tag on line {line} can't be read"
    :unknown_snippet(name) => "there's no snippet named {name}"
    :missing_value(snippet, blank) => "{snippet} needs a value for {blank}"
    :unknown_blank(snippet, blank) => "{snippet} has no blank named {blank}"
    :blank_in_article(name) => "the blank {name} is outside any snippet"
    :nested_snippet(name) => "the snippet {name} uses another snippet"
  }
}

const opening = `{{`
const closing = `}}`
const escaped_opening = `{{"{{"}}`
const name_bytes = ascii_set_where(c => c is 'a'..='z' | 'A'..='Z' | '0'..='9' | '-' | '_')

// Whether a tag can have this name.
pub fn is_name(text: Str) -> Bool {
  not text.is_empty() and text.bytes.all(byte => name_bytes.has(byte))
}

// Two texts mustn't be next to each other, since a brace from each would make an opening.
pub fn write(parts: [Part]) -> Text {
  var out = ""
  for part in parts {
    match part {
      :text(text) => out.add(escape(text))
      :blank(name) => out.add("{opening}{name}{closing}")
      :use(use) => {
        out.add("{opening}> {use.snippet}")
        for name, value in use.values { out.add(" {name}={quoted(value)}") }
        out.add(closing)
      }
    }
  }

  out
}

pub fn escape(text: Str) -> Text { text.replace(opening, escaped_opening) }

fn quoted(value: Str) -> Text {
  escaped = value.replace(`\`, `\\`).replace(`"`, `\"`)
  "\"{escaped}\""
}

pub fn parse(source: Str) -> List<Part> { parse_as_typed(source).parts }

// A writer may space a tag in other ways than `write` does.
pub data Parsed { parts: List<Part>, tags: List<Text> }

pub fn parse_as_typed(source: Str) -> Parsed {
  var parts = List<Part>(), tags = List<Text>(), text = "", rest = source
  while rest.bytes.find_bytes(opening) is some(found) {
    // A lone brace may come just before a tag.
    at = if rest.get(found + 2) == '{' { found + 1 } else { found }
    text.add(rest[..at])
    rest = rest[at..]
    if skip(edit rest, escaped_opening) {
      text.add(opening)
      continue
    }

    before = source[..source.size - rest.size]
    tag = read_tag(edit rest) else fail Mistake.bad_tag(lines.count_breaks(before) + 1)
    if not text.is_empty() { parts.push(:text(replace(edit text, ""))) }
    parts.push(tag)
    tags.push(source[before.size..source.size - rest.size])
  }

  text.add(rest)
  if not text.is_empty() { parts.push(:text(text)) }
  Parsed { parts, tags }
}

fn skip(edit rest: Str, prefix: Str) -> Bool {
  rest = rest.strip_prefix(prefix) else return false
  true
}

fn read_tag(edit rest: Str) -> Part? {
  rest = try rest.strip_prefix(opening)
  is_use = skip(edit rest, ">")
  name = try read_name(edit rest)
  if not is_use {
    return if skip(edit rest, closing) { :blank(name) } else { none }
  }

  var values = Map<Text, Text>()
  while not skip(edit rest, closing) {
    blank = try read_name(edit rest)
    if values.has(blank) { return none }
    values[blank] = try read_value(edit rest)
    rest = rest.trim_start()
  }

  :use(Use { snippet: name, values })
}

fn read_name(edit rest: Str) -> Text? {
  rest = rest.trim_start()
  size = rest.bytes.skip(0, name_bytes)
  if size == 0 { return none }
  name: Text = rest[..size]
  rest = rest[size..].trim_start()
  name
}

fn read_value(edit rest: Str) -> Text? {
  rest = try rest.strip_prefix(`="`)
  var value = ""
  loop {
    if skip(edit rest, `\\`) {
      value.add(`\`)
    } else if skip(edit rest, `\"`) {
      value.add(`"`)
    } else if skip(edit rest, `"`) {
      return value
    } else {
      value.push_char(try rest.next_char())
    }
  }
}

// A snippet's file ends with a line break, as editors expect, which isn't part of the snippet.
pub fn write_snippet(parts: [Part]) -> Text { write(parts) + "\n" }

pub fn parse_snippet(source: Str) -> List<Part> {
  parse(source.strip_suffix("\r\n") else source.trim_suffix("\n"))
}

pub data Expansion {
  text: Text = "",
  uses: List<Use> = [],
  seams: List<Int> = [],     // each offset in the text at which a snippet or a value begins or ends
  values: List<Range> = [],  // where each value is in the text
}

// A snippet's text, with the values of one use in its blanks.
spec fn filled_in(body: [Part], use: Use) -> [u8] {
  body.flat_map(part => match part {
    :text(text) => text.bytes
    :blank(name) if use.values.get(name) is some(value) => value.bytes
    else => []
  })
}

spec fn written_out(article: [Part], snippets: Map<Text, List<Part>>) -> [u8] {
  article.flat_map(part => match part {
    :text(text) => text.bytes
    :use(use) if snippets.get(use.snippet) is some(body) => filled_in(body, use)
    else => []
  })
}

// Whether the seams and the values have every edge of a use that begins at this offset.
spec fn is_recorded(full: Expansion, start: Int, body: [Part], use: Use) -> Bool {
  full.seams.has(start) and every at in 0..body.size {
    is_piece_recorded(
      full,
      body[at],
      start + filled_in(body[..at], use).size,
      start + filled_in(body[..at + 1], use).size,
    )
  }
}

spec fn is_piece_recorded(full: Expansion, part: Part, start: Int, end: Int) -> Bool {
  full.seams.has(end)
    and (part is not :blank(_)
      or full.values.any(value => value.start == start and value.end == end))
}

spec fn uses_in(article: [Part]) -> [Use] {
  article.filter_map(part => if part is :use(use) { some(use) } else { none })
}

pub fn expand(article: [Part], snippets: Map<Text, List<Part>>) -> Expansion {
  claim if succeeds { result.text.bytes == written_out(article, snippets) }

  // The audit sees only what's recorded here.
  claim if succeeds { identical(result.uses, uses_in(article)) }
  claim if succeeds {
    every at in 0..article.size {
      if article[at] is :use(use) {
        snippets.get(use.snippet) is some(body)
          and is_recorded(result, written_out(article[..at], snippets).size, body, use)
      }
    }
  }

  var expansion = Expansion {}
  for part in article {
    match part {
      :text(text) => expansion.text.add(text)
      :blank(name) => fail Mistake.blank_in_article(name)
      :use(use) => {
        body = snippets.get(use.snippet) else fail Mistake.unknown_snippet(use.snippet)
        expansion.add_snippet(body, use)
      }
    }
  }

  expansion
}

fn Expansion.add_snippet(edit self, body: [Part], use: Use) {
  claim if succeeds { @text.bytes == old @text.bytes + filled_in(body, use) }
  claim if succeeds { identical(@uses, old @uses + [use]) }
  claim if succeeds { is_recorded(self, old @text.size, body, use) }
  claim every seam in old @seams { @seams.has(seam) }
  claim every value in old @values { @values.has(value) }

  for name, _ in use.values {
    if not body.has(:blank(name)) { fail Mistake.unknown_blank(use.snippet, name) }
  }

  @uses.push(use)
  @seams.push(@text.size)
  for done, part in body {
    invariant @text.bytes == old @text.bytes + filled_in(body[..done], use)
    invariant every at in 0..done {
      is_piece_recorded(
        self,
        body[at],
        old @text.size + filled_in(body[..at], use).size,
        old @text.size + filled_in(body[..at + 1], use).size,
      )
    }

    match part {
      :text(text) => @text.add(text)
      :blank(name) => {
        value = use.values.get(name) else fail Mistake.missing_value(use.snippet, name)
        @values.push(Range { start: @text.size, end: @text.size + value.size })
        @text.add(value)
      }
      :use(_) => fail Mistake.nested_snippet(use.snippet)
    }

    @seams.push(@text.size)
  }
}

// Finds the addresses of a block's pictures. A reader doesn't see them, and those of unrelated
// pictures are much alike, so they don't show that one block is a copy of another.
import ./ranges { Range }
import ./spans { Picture }

const white_space = ascii_set(" \t\r\n")
const unquoted_value_ends = ascii_set(" \t\r\n>")

// They are in order. An address takes in all of an `<img>` but its description, the HTML tags
// straight around a picture, and a link from a picture to itself.
pub fn addresses(block: Str) -> List<Range> {
  if not block.contains("![") and not block.has('<') { return [] }

  var found = List<Range>()
  for picture in spans.find(block).pictures {
    done = found.last()?.end else 0
    if picture.start < done { continue }

    (address, parts) = if block[picture.start] == '<' {
      read_tag(block, picture)
    } else {
      read_target(block, picture)
    }

    found.push(Range {
      start: done + start_of_wrappers(block[done..picture.start], address),
      end: picture.start,
    })

    found.extend(parts)
    found.push(Range {
      start: picture.end,
      end: picture.end + size_of_wrappers(block[picture.end..], address),
    })
  }

  found.filter(range => range.start < range.end)
}

// Returns a part of a block, with a space in place of each address.
pub fn without(block: Str, hidden: [Range], part: Range) -> Text {
  require part.end <= block.size

  var text = "", done = part.start
  for range in hidden[hidden.partition_point(each => each.end <= part.start)..] {
    if range.start >= part.end { break }
    text.add("{block[done..max(range.start, done)]} ")
    done = min(range.end, part.end)
  }

  text + block[done..part.end]
}

// Reads `(address "title")`, and returns the address as a link would have it, and its place.
fn read_target(block: Str, picture: Picture) -> (Str, List<Range>) {
  start = picture.target + 1
  inside = block[start..picture.end - 1].trim_end()
  title = [" \"", " '", "\n\"", "\n'"]
    .filter(opening => inside.ends_with(opening[1..]))
    .filter_map(opening => inside.bytes.find_bytes(opening))
    .min()
  size = title else inside.size
  (inside[..size].trim(), [Range { start, end: start + size }])
}

// Returns an `<img>`'s address, and the parts of the tag around its `alt` and its `title`.
fn read_tag(block: Str, picture: Picture) -> (Str, List<Range>) {
  tag = block[..picture.end]
  var address: Str = "", parts = List<Range>(), done = picture.start, at = picture.start
  while tag[at..].find('=') is some(distance) {
    name = (tag[at..at + distance].words().last() else "").lower_ascii()
    value = attribute_value(tag, tag.bytes.skip(at + distance + 1, white_space))
    if name == "src" { address = block[value.start..value.end] }
    if name is "alt" | "title" {
      parts.push(Range { start: done, end: value.start })
      done = value.end
    }

    at = min(value.end + 1, tag.size)
  }

  parts.push(Range { start: done, end: picture.end })
  (address, parts)
}

fn attribute_value(tag: Str, start: Int) -> Range {
  if tag[start] is '"' | '\'' and tag[start + 1..].find(tag[start]) is some(size) {
    return Range { start: start + 1, end: start + 1 + size }
  }

  Range { start, end: start + tag.bytes[start..].find_in_or_end(unquoted_value_ends) }
}

fn start_of_wrappers(before: Str, address: Str) -> Int {
  var start = before.size
  while before[..start].find_last('<') is some(at)
      and wrapper_size(before[at..], address) == before[at..start].trim_end().size {
    start = at
  }

  start
}

fn size_of_wrappers(after: Str, address: Str) -> Int {
  if after.starts_with("]({address})") { return "]()".size + address.size }

  var end = 0
  loop {
    at = after.bytes.skip(end, white_space)
    end = at + (wrapper_size(after[at..], address) else return end)
  }
}

// Measures the tag with which this text begins, unless it's a picture or leads somewhere else.
fn wrapper_size(text: Str, address: Str) -> Int? {
  (name_end, size) = try spans.measure_tag(text)
  name = text[1..name_end].lower_ascii()
  leads_elsewhere =
    text[name_end] is ':' | '@' | '.' or (name == "a" and not text[..size].contains(address))
  if name == "img" or leads_elsewhere { none } else { size }
}

// Finds Jekyll's code samples, which run from `{% highlight ruby %}` to `{% endhighlight %}`.
// Jekyll reads its tags before any Markdown, so they count wherever they are in a line.
import ./spans

const tag_opening = `{%`
const name_bytes = ascii_set_where(c => c.is_letter() or c.is_digit() or c == '_')

fn leading_tag(text: Str) -> Str? {
  rest = (try text.strip_prefix(tag_opening)).trim_prefix("-").trim_start()
  rest[..rest.bytes.skip(0, name_bytes)]
}

pub fn opens_sample(text: Str) -> Bool { leading_tag(text) == "highlight" }

// Finds the first tag that opens a sample, and isn't only quoted as inline code.
pub fn find_opening(text: Str) -> Int? {
  var at = 0
  loop {
    at += try text.bytes[at..].find_bytes(tag_opening)
    if opens_sample(text[at..])
        and not spans.find(text).spans
          .any(span => span.kind is :code and span.start < at < span.end) {
      return at
    }

    at += tag_opening.size
  }
}

// Measures the sample with which this text begins, or returns none if it's never closed. A sample
// may show these same tags, in pairs or after `{% raw %}`.
pub fn sample_size(text: Str) -> Int? {
  var at = 0, depth = 0, is_raw = false
  loop {
    at += try text.bytes[at..].find_bytes(tag_opening)
    match try leading_tag(text[at..]) {
      "raw" => is_raw = true
      "endraw" => is_raw = false
      "highlight" if not is_raw => depth += 1
      "endhighlight" if not is_raw => depth -= 1
      else => {}
    }

    if depth == 0 { return at + (try text.bytes[at..].find_bytes("%}")) + 2 }
    at += tag_opening.size
  }
}

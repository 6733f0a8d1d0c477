import ./helpers { pick }

fn protected(text: Str) -> List<Str> { find(text).spans.map(span => text[span.start..span.end]) }

test "each kind of link and code is one span" {
  whole = each(
    "[the guide](https://example.com/a_(b) \"Acme \\\" :) help\")",
    "[the guide](<my file).md>)",
    "[![a logo](logo.png) and `]` more](/home)",
    "![a logo](logo.png)",
    "[the guide][acme guide]",
    "[the\nguide]",
    "[https://example.com](/a 'b c')",
    "<https://example.com/a>",
    "<ann@example.com>",
    "https://example.com/a_(b)?c[]=d&é=(f)",
    "www.example.com/a",
    "ann.lee+help@example.com",
    "<A href=\"a>b\">the <b>Acme</b> guide</a>",
    "<a href=/help/>the guide</a>",
    "<img alt='the Acme logo'>",
    "<code>acme sync</code>",
    "<table><td><table></table> a</td></table>",
    "<!-- a > b -->",
    "`acme [sync`",
    "``a ` b``",
  )

  expect protected("Café (see {whole}). Then") == [whole]
}

test "stray marks protect nothing" { expect protected("a ] b [ c ` d < e \\[f <g").is_empty() }

test "elements that cross the text's ends are named" {
  found = find("</pre> `<code>` <a id=\"top\"/> <table>")
  expect found.unopened == ["pre"] and found.unclosed == ["table"]
}

const marks: List<Text> = [
  "[", "]", "(", ")", "!", "`", "\\", "<a>", "</a>", "<b c=", "\"", ">", "<!--", "-->",
  "://", "www.", "@", " ", "é", "x",
]

test "spans are in order and apart, whatever the text" (choices: List<u8>) {
  text = choices.map(choice => pick(marks, choice)).join("")
  var done = 0
  for span in find(text).spans {
    expect done <= span.start < span.end <= text.size
    expect text.is_boundary(span.start) and text.is_boundary(span.end)
    done = span.end
  }
}

// These came from comparing with a CommonMark parser. The start of each link or code was lost.
test "an address, or what only looks like a tag or a destination, hides no link or code" {
  (before, whole, after) = each(
    ("Mail ann@example.com,", "[the Acme desk](/desk)", ""),
    ("Type @", "![the Acme logo](logo.png)", ""),
    ("(www.example.com)", "[the Acme guide](/guide)", ""),
    ("", "[see www.example.com/[id] for Acme](/ids)", ""),
    ("", "[if Acme <b then](/less)", " or c > d"),
    ("If a <b, run ", "`acme > log now`", ""),
    ("See [a](or ", "`b) and c`", ""),
    ("See [a](or ", "[b) and c](/d)", ""),
  )

  expect protected(before + whole + after).any(span => span.contains(whole))
}

test "a bare mail address is one span, from its first letter" {
  whole = each("mailto:ann@example.com", "o'brien@example.com", "renée@example.com")
  expect protected("Write to '{whole}' now") == [whole]
}

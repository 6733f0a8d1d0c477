// Gives the margin of each item that a line opens, and then its text.
fn opened(text: Str, with_quotes: Bool) -> Text {
  line = split(text)[0]
  "{line.markers(with_quotes).map(marker => marker.item().margin)} {line.after_markers(with_quotes).content}"
}

test opened {
  "Go", false         => "[] Go"
  "10.  - Go", false  => "[5, 7] Go"
  "-     code", false => "[2] code"
  "1.   ", false      => "[3] "
  "- > - Go", false   => "[2] > - Go"
  "- > - Go", true    => "[2, 4, 6] Go"
}

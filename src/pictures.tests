import ./helpers { pick }
import ./meaning

fn seen(block: Str) -> Text {
  meaning.words(without(block, addresses(block), Range { start: 0, end: block.size })).join(" ")
}

test seen {
  `See ![the menu](/a/b_(1).png "Our menu") now`                 => "see the menu our menu now"
  `![](my file.png) ![a](<b c.png> 'd')`                         => "a d"
  `<p><img class=big ALT="The menu" src='a.png' title=Ours></p>` => "the menu ours"
  `[![](a.png)](a.png) and [![](a.png)](/guide)`                 => "and guide"
  `<a href="/guide"><img src="b.png"></a>`                       => "a href guide"
  `[a](b.png), \![c](d.png), ![e][f]`                            => "a b png c d png e f"
  "`![](a.png)` <code><img src=b></code>"                        => "a png code img src b code"
}

const marks: List<Text> = [
  "![", "[", "]", "](", ")", "<img ", "<a ", "</a>", "<p>", ">", "src=", "alt=", "\"", "'", " ",
  "é",
]

test "addresses are in order and apart, whatever the text" (choices: List<u8>) {
  text = choices.map(choice => pick(marks, choice)).join("")
  var done = 0
  for range in addresses(text) {
    expect done <= range.start < range.end <= text.size
    expect text.is_boundary(range.start) and text.is_boundary(range.end)
    done = range.end
  }
}

import ./helpers { numbered }

test "places point to their wordings, and runs stop at titles and at an article's end" {
  corpus = Corpus(numbered(["# A\n\nHello\n\nBye\n# B\nHello", "Bye"]))
  expect corpus.wordings.map(wording => wording.places) == [[0, 2], [1, 3]]
  expect [0, 1, 2, 3, 4].filter(place => corpus.continues(place)) == [1]
  expect corpus.location(1) == "0.md:5"
}

test "short steps that differ by a name or a label are in one branch" {
  corpus =
    Corpus(numbered(["2. Choose **Billing**.", "2. Choose **Plans and payments**.", "2. Go home."]))
  expect corpus.branch_at(0) == corpus.branch_at(1)
  expect corpus.branch_at(0) != corpus.branch_at(2)
}

expect Corpus(numbered(["# A\r\rHello\r"])).location(0) == "0.md:3"

type LineBreak = lf | crlf | cr

test "each block is placed on its line, however the lines end" (breaks: List<LineBreak>) {
  var article = ""
  for at, each in breaks {
    article.add("## Line {at + 1}")
    article.add(match each {
      :lf => "\n"
      :crlf => "\r\n"
      :cr => "\r"
    })
  }

  expect Corpus(numbered([article])).places.map(place => place.line)
    == List.filled_by(breaks.size, at => at + 1)
}

test "any byte is placed on its line, even outside the blocks" {
  corpus = Corpus(numbered(["Hello", "# A\n\nOne\ntwo\n\n# B\n"]))
  expect [0, 5, 9, 14].map(offset => corpus.location_of(1, offset))
    == ["1.md:1", "1.md:3", "1.md:4", "1.md:6"]
}

import ./helpers { numbered }

// Grows a draft from the top of every article. Returns it with the articles in each smaller group.
fn grown(articles: [Text], max_blanks: Size = 3) -> (Draft, List<List<Int>>) {
  corpus = Corpus(numbered(articles))
  starts = List.filled_by(corpus.places.size, at => at).filter(at => not corpus.continues(at))
  var draft = Draft.of(starts, max_blanks) else panic("too few articles")
  loop {
    if draft.grow(corpus, List.filled(corpus.places.size, false)) is :divided(groups) {
      return (draft, groups.map(group => group.map(start => corpus.places[start].article)))
    }
  }
}

test "a difference that repeats is one blank" {
  (draft, groups) = grown(["1. Open Acme.\n2. Quit Acme now.", "1. Open Zen.\n2. Quit Zen now."])
  expect draft.pieces
    == [:text("1. Open "), :blank(0), :text(".\n2. Quit "), :blank(0), :text(" now.")]
  expect draft.blanks == [["Acme", "Zen"]] and groups.is_empty()
  expect draft.words_saved() == 14 - 5 - 4
}

test "copies go separate ways where a blank can't hold their difference" {
  (one, other) = each(
    ("Wait for 30 days.", "Wait for 60 days."),
    ("Do close it.", "Do not close it."),
    ("Then lock the door.", "Then unlock the door."),
    ("```\nrun the acme tool\n```", "```\nrun the zen tool\n```"),
    ("| Acme | a |\n|-|-|", "| Zen | a |\n|-|-|"),
    ("The end.", "\nThe end."),
  )

  (draft, groups) = grown([one, other, one].map(last => "Hello.\n\n{last}"))
  expect draft.length == 1 and groups.sorted() == [[0, 2], [1]]
}

test "with too many blanks, the one that most copies agree on is given up" {
  (draft, groups) =
    grown(["Use Acme on Mac.", "Use Zen on Linux.", "Use Kit on Mac."], max_blanks: 1)
  expect draft.length == 0 and groups == [[0, 2], [1]]
}

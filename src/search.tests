import ./helpers { numbered }

// Makes an article from letters. Each stands for a paragraph of six words that's like no other.
fn article(letters: Str) -> Text {
  letters.chars.map(letter => "q{letter} ".repeat(6)).join("\n\n")
}

// Describes each snippet by the place where each copy starts, and its length.
fn chosen(articles: [Text]) -> List<Text> {
  plan = choose(Corpus(numbered(articles)), Limits {})
  plan.snippets.map(draft => "{draft.starts} x {draft.length}")
}

fn chosen_for(outline: Str) -> List<Text> { chosen(outline.words().map(article)) }

test "a run is shared only if it's repeated, and long enough" {
  expect chosen_for("xabc abcy") == ["[1, 4] x 3"]
  expect chosen_for("abxab") == ["[0, 3] x 2"]
  expect chosen_for("ax ay").is_empty() and chosen_for("abc").is_empty()
  expect chosen_for("").is_empty()
}

test "of two overlapping runs, the one that saves more wins" {
  expect chosen_for("abcde abcde ab") == ["[0, 5] x 5"]
  expect chosen_for("abcde abcde ab ab") == ["[0, 5, 10, 12] x 2", "[2, 7] x 3"]
  expect chosen_for("abc ab bc bc") == ["[1, 5, 7] x 2"]
}

test "copies of a run that repeats itself don't overlap" {
  expect chosen_for("aaaaa") == ["[0, 2] x 2"]
}

test "an odd copy is left out if its blank would cost more than it saves" {
  usual: Text = "Open the **Settings** page and sign in with your work account."
  odd = usual.replace("Settings", "Options")
  expect chosen([odd, usual, usual]) == ["[0, 1, 2] x 1"]
  expect chosen([odd, usual, usual, usual, usual, usual, usual]) == ["[1, 2, 3, 4, 5, 6] x 1"]
}

type Letter = a | b | c

test "no block is taken twice, and no exact copy is left behind" (outlines: List<List<Letter>>) {
  articles = outlines.map(letters => article(letters.map(letter => letter.name).join("")))
  corpus = Corpus(numbered(articles))
  var taken = Set<Int>()
  for draft in choose(corpus, Limits {}).snippets {
    for start in draft.starts {
      for place in start..start + draft.length { expect taken.add(place) }
    }
  }

  // Two paragraphs are long enough to share.
  var first_seen = Map<(Int, Int), Int>()
  for place in 1..corpus.places.size {
    if taken.has(place - 1) or taken.has(place) or not corpus.continues(place) { continue }
    pair = (corpus.places[place - 1].wording, corpus.places[place].wording)
    expect place - first_seen.get_or_insert(pair, place) < 2
  }
}

import ./helpers { library_with, numbered }

// Describes each tag that's made, in the order that they're chosen.
fn gained(snippets: [(Text, Text)], old_articles: [Text], added: [Text]) -> List<Text> {
  batch = Batch(library_with(snippets, old_articles), numbered(added))
  find(batch)
    .map(use => "{batch.corpus.location(use.places.start)} {use.tag.typed} {use.words_saved}")
}

test "a tag has to save something" {
  snippets: List<(Text, Text)> = [("a", `Open {{x}}.`), ("b", `Now close {{x}}.`)]
  expect gained(snippets, [], ["Open Zen.", "Now close Zen."]) == [`1.md:1 {{> b x="Zen"}} 1`]
}

test "an opposite can't slip into the next blank, or share a value with its word" {
  snippets: List<(Text, Text)> = [("s", `Now go to {{a}} > {{b}} on the left.`)]
  old_articles: List<Text> = [`{{> s a="Tools > Lock" b="All"}}`]
  for (path, count) in [
    ("Tools > Unlock > All", 0),
    ("Tools > Pin or unpin", 0),
    ("Tools > Pin > All", 1),
  ] {
    expect gained(snippets, old_articles, ["Now go to {path} on the left."]).size == count
  }
}

test "a snippet that no tag could use gains none" {
  (name, body): (Text, Text) =
    each(("my notes", "Take good care."), ("sub/s", "Take good care."), ("s", `Take {{> t}} care.`))
  expect gained([(name, body), ("t", "good")], [], ["Take good care."]).is_empty()
}

test "no copy crosses a title, or the tag of an empty snippet" {
  snippets: List<(Text, Text)> = [
    ("s", "Go on.\n\nRest."),
    ("t", "Go on.\n\n# A\n\nRest."),
    ("empty", ""),
  ]
  expect gained(snippets, ["Go on.\n\{\{> empty}}\nRest."], ["Go on.\n\n# A\n\nRest."]).is_empty()
}

// The rest is a plain model, written from the rules for `add` in README.md and NOTES.md. Each
// paragraph is a letter's own words, followed by a filler.
table Letter | words: Int {
  a          | 1
  b          | 2
  c          | 5
}

table Filler | text: Str                 | words: Int | is_new_value: Bool {
  lock       | "Lock"                    | 1          | true
  unlock     | "Unlock"                  | 1          | true
  zen        | "Zen Notes"               | 2          | true
  long       | "the old Zen Notes inbox" | 5          | false
  number     | "Zen 2"                   | 2          | false
}

fn paragraph(letter: Letter, filler: Str) -> Text {
  "q{letter.name} ".repeat(letter.words) + "{filler}."
}

// A snippet's paragraph has one of two blanks, or else Zen Notes.
type Slot = x | y | fixed
type Shape = List<(Letter, Slot)> where 1 <= it.size <= 2
type Shapes = List<Shape> where 1 <= it.size <= 4

// An article is made of copies of the snippets, with what each has for x and y. In an old article,
// one may be a tag. The paragraphs of neighbors make more copies, which overlap.
data Piece { snippet: u8, x: Filler, y: Filler, is_tag: Bool }
type Pieces = List<Piece> where it.size <= 4
type Articles = List<Pieces> where it.size <= 3

data Block { letter: Letter, filler: Filler, path: Text, line: Int, is_taken: Bool }

// The values are in order of their blanks' first appearance.
data Model { shapes: Shapes, blocks: List<Block> = [], values: Set<(Int, Slot, Filler)> = Set() }

fn tag_text(snippet: Int, values: Map<Slot, Filler>) -> Text {
  "\{\{> s{snippet}{values.map((slot, filler) => " {slot.name}=\"{filler.text}\"").join("")}}}"
}

fn Model.has_opposite(self, snippet: Int, values: Map<Slot, Filler>) -> Bool {
  values.any((slot, filler) => {
    (filler is :lock and @values.has((snippet, slot, :unlock)))
      or (filler is :unlock and @values.has((snippet, slot, :lock)))
  })
}

fn Model.add_article(edit self, path: Str, pieces: [Piece], is_old: Bool) -> Text {
  var texts = List<Text>(), line = 1
  for piece in pieces {
    snippet = Int(piece.snippet) % @shapes.size
    var values = Map<Slot, Filler>()
    for (_, slot) in @shapes[snippet] {
      if slot is not :fixed {
        values[slot] = if slot is :x { piece.x } else { piece.y }
      }
    }

    is_tag = is_old
      and piece.is_tag
      and not values.values().has(:number)
      and not @has_opposite(snippet, values)
    if is_tag {
      texts.push(tag_text(snippet, values))
      for slot, filler in values { @values.add((snippet, slot, filler)) }
    }

    for (letter, slot) in copy @shapes[snippet] {
      filler = values.get(slot) else Filler.zen
      if not is_tag { texts.push(paragraph(letter, filler.text)) }
      @blocks.push(Block { letter, filler, path, line, is_taken: is_tag })
      line += 2
    }
  }

  texts.join("\n\n")
}

// Returns the values and the saving, if a tag may go here.
fn Model.copy_at(self, first: Int, snippet: Int) -> (Map<Slot, Filler>, Int)? {
  var values = Map<Slot, Filler>(), saved = 0
  for offset, (letter, slot) in @shapes[snippet] {
    block = try @blocks.get(first + offset)
    if block.is_taken or block.path != @blocks[first].path or block.letter != letter { return none }
    wanted = if slot is :fixed { Filler.zen } else { values.get_or_insert(slot, block.filler) }
    if block.filler != wanted { return none }
    saved += letter.words + block.filler.words
  }

  for slot, filler in values {
    if not filler.is_new_value and not @values.has((snippet, slot, filler)) { return none }
    saved -= filler.words + 1
  }

  if saved > 0 and not @has_opposite(snippet, values) { (values, saved) } else { none }
}

fn Model.take_best(edit self) -> Text? {
  var best: (Int, Int, Map<Slot, Filler>)? = none, most_saved = 0
  for first in 0..@blocks.size {
    for snippet in 0..@shapes.size {
      if @copy_at(first, snippet) is some((values, saved)) and saved > most_saved {
        best = (first, snippet, values)
        most_saved = saved
      }
    }
  }

  (first, snippet, values) = try best
  for at in first..first + @shapes[snippet].size { @blocks[at].is_taken = true }
  for slot, filler in values { @values.add((snippet, slot, filler)) }
  "{@blocks[first].path}:{@blocks[first].line} {tag_text(snippet, values)} {most_saved}"
}

test "the tags are those that a plain model chooses" (
  shapes: Shapes,
  stored: Articles,
  added: Articles,
) {
  var model = Model { shapes }, new_texts = List<Text>(), old_texts = List<Text>()
  for at, pieces in added {
    new_texts.push(model.add_article("{at}.md", pieces, is_old: false))
  }

  for at, pieces in stored {
    old_texts.push(model.add_article("a{at}.md", pieces, is_old: true))
  }

  // The last name comes first, so that the order of the files can't settle a tie.
  var snippets = List<(Text, Text)>()
  for at, shape in reverse shapes {
    blocks = shape.map(
      ((letter, slot)) => paragraph(
        letter,
        if slot is :fixed { "Zen Notes" } else { "\{\{{slot.name}}}" },
      )
    )
    snippets.push(("s{at}", blocks.join("\n\n")))
  }

  var expected = List<Text>()
  while model.take_best() is some(tag) { expected.push(tag) }
  expect gained(snippets, old_texts, new_texts) == expected
}

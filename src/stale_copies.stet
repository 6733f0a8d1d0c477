// Finds the new copies that a number or a negation keeps from using an old snippet. The search for
// near copies has most of them, but it keeps to the limits on words and blanks, and an old snippet
// doesn't. It may also list the old snippet against other old text, and not against the new.
import ./batch { Batch, OldUse }
import ./entries { Difference, NearCopy }
import ./opposites { Opposites }
import ./outline { Outline }
import ./ranges { Range }
import ./terms { Reader, Term }
import ./tokens

// It leaves out the places that the report tells of already.
pub fn find(batch: Batch, take is_told: List<Bool>) -> List<NearCopy> {
  var reader = Reader(), found = List<NearCopy>()
  new_text = NewText(batch, edit reader)
  for _, uses in batch.uses.group_by(use => use.tag.use.snippet) {
    snippet = OldSnippet.of(batch, uses, edit reader) else continue
    var entries = Map<(Int, Int, Difference), NearCopy>()
    for first in new_text.runs_like(batch, snippet) {
      for offset, column in snippet.columns {
        place = first + offset
        if is_told[place] { continue }

        (usual, difference) = snippet.changed_fact(batch, offset, place) else continue
        key = (batch.corpus.places[place].wording, offset, difference)
        entries.get_or_insert(key, NearCopy {
          difference,
          places: [],
          usual,
          usuals: column,
        }).places.push(place)

        is_told[place] = true
      }
    }

    found.extend(entries.values())
  }

  found
}

data OldSnippet {
  blocks: List<Outline>,
  room: Int,                         // for words in a blank
  columns: List<Frozen<List<Int>>>,  // for each block, its place in each use
  starts: Set<Int>,                  // the first place of each use
  values: Opposites,                 // numbered by those places
}

// Returns none if it's only used in text that isn't compared, such as titles.
fn OldSnippet.of(batch: Batch, uses: [OldUse], edit reader: Reader) -> OldSnippet? {
  example = try uses.max_by(use => use.places.size())
  length = example.places.size()
  if length == 0 { return none }

  article = batch.corpus.articles[example.article].text
  var blocks = List<Outline>()
  for place in batch.corpus.places[example.places.start..example.places.end] {
    part = Range {
      start: max(place.start, example.tag.start),
      end: min(place.end, example.tag.end),
    }

    block = batch.corpus.wordings[place.wording]
    blocks.push(Outline.with_blanks(edit reader, block, article, part, example.tag.values))
  }

  var starts = Set<Int>(), values = Opposites(), room = tokens.max_value_words
  for use in uses {
    if use.places.size() != length { continue }
    starts.add(use.places.start)
    for _, value in use.tag.use.values {
      values.add(value, number: use.places.start)
      room = max(room, tokens.split(value).count(token => token.kind is :word | :whole))
    }
  }

  columns =
    List.filled_by(length, offset => Frozen.of(starts.map(start => start + offset).sorted()))
  OldSnippet { blocks, room, columns, starts, values }
}

// Compares a block with the closest use, and then with any whose value it has the opposite of.
fn OldSnippet.changed_fact(self, batch: Batch, offset: Int, place: Int) -> (Int, Difference)? {
  (corpus, bag) = (batch.corpus, batch.corpus.visible_bag_at(place))
  text = corpus.wording_at(place).prose.text
  closest = try @columns[offset].min_by(usual => -bag.shared_with(corpus.visible_bag_at(usual)))
  for usual in [closest] + @values.find(text).map(start => start + offset) {
    difference = entries.classify(corpus.wording_at(usual).prose.text, text)
    if difference.is_fact() { return (usual, difference) }
  }

  none
}

// The wordings that are in new articles.
data NewText {
  outlines: Map<Int, Outline>,
  holders: Map<Int, List<Int>>,  // the wordings that have each stem, or its opposite
}

fn stems_of(word: Term) -> List<Int> { [word.id] + word.negated }

fn NewText.new(batch: Batch, edit reader: Reader) -> NewText {
  var outlines = Map<Int, Outline>(), holders = Map<Int, List<Int>>()
  for at, wording in batch.corpus.wordings {
    if not wording.places.any(place => batch.is_new_at(place)) { continue }
    outline = Outline.of_block(edit reader, wording)
    for stem in Set.of(outline.fixed_words().flat_map(word => stems_of(word))) {
      holders.get_or_insert(stem, []).push(at)
    }

    outlines[at] = outline
  }

  NewText { outlines, holders }
}

// Returns the wordings that have at least half of these words, so that "Never close Acme" isn't
// taken for a copy of "Restart Acme".
fn NewText.with_half_of(self, words: [Term]) -> List<Int> {
  if words.is_empty() { return @outlines.keys() }

  var counts = Map<Int, Int>()
  for word in words {
    holders = stems_of(word).flat_map(stem => @holders.get(stem) else [])
    for wording in Set.of(holders) { counts.increment(wording) }
  }

  counts.filter((_, count) => count * 2 >= words.size).keys()
}

// Returns the first place of each new run that would fit the snippet, and doesn't use it.
fn NewText.runs_like(self, batch: Batch, snippet: OldSnippet) -> List<Int> {
  longest = snippet.blocks.find_max_by(block => block.fixed_size()) else panic("it has a block")
  anchor = snippet.blocks[longest]
  if anchor.fixed_size() == 0 { return [] }

  @with_half_of(anchor.fixed_words())
    .filter(wording => anchor.would_fit(@outlines[wording], snippet.room))
    .flat_map(wording => batch.corpus.wordings[wording].places)
    .filter(place => place >= longest and batch.is_new_at(place))
    .map(place => place - longest)
    .filter(first => not snippet.starts.has(first) and @has_run(batch, snippet, first))
    .sorted()
}

fn NewText.has_run(self, batch: Batch, snippet: OldSnippet, first: Int) -> Bool {
  (every place in first + 1..first + snippet.blocks.size { batch.corpus.continues(place) })
    and every offset in 0..snippet.blocks.size {
      snippet.blocks[offset].would_fit(
        @outlines[batch.corpus.places[first + offset].wording],
        snippet.room,
      )
    }
}

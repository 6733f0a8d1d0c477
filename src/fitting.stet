// Says whether a run of whole blocks is exactly a snippet with its blanks filled in.
import ./corpus { Corpus, Place }
import ./meaning
import ./spans
import ./template { Part }
import ./tokens

// A snippet, and the values that each of its blanks already has.
pub data Pattern { body: [Part], known: Map<Text, Set<Text>> }

pub data Fit {
  length: Int,                  // in blocks
  values: Map<Text, Text>,      // split so that earlier blanks take the least
  readings: Set<(Text, Text)>,  // each blank with each value that any split gives it
}

type Matcher {
  pattern: read Pattern,
  corpus: read Corpus,
  places: [Place],  // that the run may take
  text: Str,        // of their article, as far as the last of them
  values: Map<Text, Text> = Map(),
  best: Fit? = none,
  readings: Set<(Text, Text)> = Set(),

  // Blanks in a row can split a text in very many ways, which mustn't each be followed to the end.
  tried: Map<(Int, Int, List<Text>), Bool> = Map(),
}

// The run has to begin at `first`, and can't go past `last`.
pub fn Pattern.fit(self, corpus: Corpus, first: Int, last: Int) -> Fit? {
  places = corpus.places[first..last + 1]
  text = corpus.articles[places[0].article].text[..corpus.places[last].end]
  var matcher = Matcher { pattern: self, corpus, places, text }
  if not matcher.matches(0, places[0].start) { return none }
  Fit { ..try matcher.best, readings: matcher.readings }
}

// Whether the snippet's parts from this one on match the text at this offset.
fn Matcher.matches(edit self, part: Int, at: Int) -> Bool {
  match @pattern.body.get(part) {
    none => @finish(at)
    some(:text(text)) => @text[at..].starts_with(text) and @matches(part + 1, at + text.size)
    some(:blank(name)) => @matches_blank(name, part, at)
    some(:use(_)) => false
  }
}

fn Matcher.finish(edit self, at: Int) -> Bool {
  last = @places.partition_point(place => place.end < at)
  if @places[last].end != at { return false }
  if @best is none {
    @best = Fit { length: last + 1, values: @values, readings: Set() }
  }

  true
}

fn Matcher.matches_blank(edit self, name: Str, part: Int, at: Int) -> Bool {
  ends = @value_ends(name, part, at)
  if @values.get(name) is some(value) {
    end = at + value.size
    return ends.has(end) and @text[at..end] == value and @matches(part + 1, end)
  }

  if ends.is_empty() { return false }
  rest = @pattern.body[part..]
  repeated: List<Text> = @values.filter((blank, _) => rest.has(:blank(blank))).values()
  key = (part, at, repeated)
  if @tried.get(key) is some(answer) { return answer }

  var is_match = false
  for end in ends {
    @values[name] = @text[at..end]
    if @matches(part + 1, end) {
      is_match = true
      @readings.add((name, @text[at..end]))
    }

    _ = @values.swap_remove(name)
  }

  @tried[key] = is_match
  is_match
}

// Returns each offset at which a value that begins here could end, the nearest first.
fn Matcher.value_ends(self, name: Str, part: Int, at: Int) -> List<Int> {
  place = @places.get(@places.partition_point(each => each.end <= at)) else return []
  if at < place.start { return [] }

  block = @corpus.wordings[place.wording].prose
  start = at - place.start
  next: Str = if @pattern.body.get(part + 1) is some(:text(text)) { text } else { "" }
  known = @pattern.known.get(name)
  ahead = block.tokens[block.tokens.partition_point(token => token.end <= start)..]
  new_limit = reach(ahead, start)
  var ends = List<Int>()

  // A table or a code sample has no tokens, so it has no room for a value.
  limit = ahead.first_where(token => token.kind is :fact)?.start else ahead.last()?.end else start
  for end in start + 1..=limit {
    if not @text.bytes[place.start + end..].starts_with(next) or not block.text.is_boundary(end) {
      continue
    }

    is_allowed = known?.has(block.text[start..end]) == true
      or (end <= new_limit and is_new_value(block.text, start, end))
    if is_allowed and not cuts_markup(block.text, start, end) { ends.push(place.start + end) }
  }

  ends
}

// A value that's new to its blank can't go on past this offset.
fn reach(ahead: [tokens.Token], start: Int) -> Int {
  var end = start, words = 0
  for token in ahead {
    if token.kind is not :joiner { words += 1 }
    if token.kind is :fixed or words > tokens.max_value_words { break }
    end = token.end
  }

  end
}

fn is_new_value(block: Str, start: Int, end: Int) -> Bool {
  value = block[start..end]
  value.trim() == value
    and not splits_word(block, start)
    and not splits_word(block, end)
    and tokens.is_value(tokens.split(value))
    and meaning.words(value).all(word => meaning.is_neutral(word))
}

// A writer's "{{app}}-wide" doesn't count as splitting one.
fn splits_word(block: Str, at: Int) -> Bool {
  var before = block[..at], after = block[at..]
  [before.next_back(), after.next_char()].all(side => side is some(c) and meaning.is_word_char(c))
}

fn cuts_markup(block: Str, start: Int, end: Int) -> Bool {
  spans.find(block).spans.any(span => span.start < start < span.end or span.start < end < span.end)
}

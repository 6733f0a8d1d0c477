// Refuses a library that writers have edited so that it breaks a rule. The audit would stop it too,
// but can't say which file to mend, or that the program isn't at fault.
import ./batch { Batch, OldUse }
import ./blocks
import ./library { Refusal, Tag, snippet_extension }
import ./meaning
import ./opposites { Opposites }
import ./ranges { Range }
import ./template

// No new tag could mend what this finds.
pub fn check_tags(batch: Batch) {
  for uses in batch.uses.chunks_by(use => use.article) {
    article = Markup(batch.corpus.articles[uses[0].article].text)
    for use in uses {
      if article.find_fault(use.tag) is some(reason) {
        fail Refusal { path: path_of(batch, use), reason }
      }
    }
  }

  check_opposites(batch)
}

// This has to wait for the uses that the snippets gain.
pub fn check_counts(batch: Batch) {
  var counts = Map<Text, Int>()
  for use in batch.uses { counts.increment(use.tag.use.snippet) }
  for file, _ in batch.snippets {
    name = file.trim_suffix(snippet_extension)
    count = counts.get(name) else 0
    if count >= 2 { continue }

    cause = if template.is_name(name) {
      "it has {count.with_noun("use", "uses")}, even with the new articles"
    } else {
      "no tag can name it, unless it's directly in snippets/ and has only letters, digits, - and _ before {snippet_extension}"
    }

    fail Refusal {
      path: "snippets/{file}",
      reason: "a snippet has to be used at least twice, but {cause}",
    }
  }
}

fn path_of(batch: Batch, use: OldUse) -> Text {
  "articles/{batch.corpus.articles[use.article].path}"
}

fn file_of(tag: Tag) -> Text { "snippets/{tag.use.snippet}{snippet_extension}" }

fn describe_value(tag: Tag, value: Str) -> Text { "the value \"{value}\" for {file_of(tag)}" }

// An article's full text, with what mustn't be cut and its numbers' units and signs, each in order.
data Markup { text: Str, front_matter_end: Int, uncuttable: List<Range>, number_parts: List<Range> }

fn Markup.new(text: Str) -> Markup {
  number_parts = blocks.split(text).flat_map(block => {
    meaning.number_parts(text[block.start..block.end])
      .map(part => Range { start: block.start + part.start, end: block.start + part.end })
  })

  Markup {
    text,
    front_matter_end: blocks.front_matter(text)?.end else 0,
    uncuttable: blocks.uncuttable(text).map(span => Range { start: span.start, end: span.end }),
    number_parts,
  }
}

fn Markup.is_cut_by(self, start: Int, end: Int) -> Bool {
  [start, end].any(seam => ranges.overlaps(@uncuttable, seam, seam))
}

fn Markup.describe_cut(self, start: Int, end: Int) -> Str {
  if [start, end].any(seam => 0 < seam < @front_matter_end) {
    "begins or ends inside the front matter"
  } else {
    "begins or ends inside a link, a table or a code sample"
  }
}

fn Markup.find_fault(self, tag: Tag) -> Text? {
  if @is_cut_by(tag.start, tag.end) {
    return "a use of {file_of(tag)} {@describe_cut(tag.start, tag.end)}"
  }

  for Range { start, end } in tag.values {
    value = @text[start..end]
    words = meaning.words(value)
    fault = if @is_cut_by(start, end) {
      @describe_cut(start, end)
    } else if words.any(word => meaning.is_negation(word)) {
      "has a negation, which no blank may hold"
    } else if not words.all(word => meaning.is_neutral(word)) {
      "has a number, which no blank may hold"
    } else if start < end and ranges.overlaps(@number_parts, start, end) {
      "is part of the number beside it, which no blank may hold"
    } else {
      continue
    }

    return "{describe_value(tag, value)} {fault}"
  }

  none
}

fn check_opposites(batch: Batch) {
  var said = Map<(Text, Text), Opposites>()
  for number, use in batch.uses {
    for blank, value in use.tag.use.values {
      edit words = said.get_or_insert((use.tag.use.snippet, blank), Opposites())
      words.add(value, number)
      other = batch.uses[words.find(value).first() else continue]
      fail Refusal {
        path: path_of(batch, use),
        reason: "{describe_value(use.tag, value)} has the opposite of a word of "
          + "\"{other.tag.use.values[blank]}\" in {path_of(batch, other)}, and no blank may hold both",
      }
    }
  }
}

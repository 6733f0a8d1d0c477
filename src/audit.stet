// Checks a library against the original articles. It reads the very text that will be saved, and
// knows nothing of the search, so a bug there stops the run and spoils nothing.
import ./blocks { Block }
import ./library { Files, Library, snippet_extension }
import ./meaning
import ./ranges { Range }
import ./template { Expansion, Use }

pub table Violation | rule: Str {
  changed_article   | "expanding the snippets must reproduce every article"
  lone_snippet      | "every snippet must be used at least twice"
  cut               | "no link, table or code sample may be cut"
  merged_facts      | "copies that differ by a number or a negation must stay separate"
  changed_old_work  | "old snippets and tags must stay as they are"
}

// Only `check` can make one, and only this can be saved.
pub type Checked { pub readonly library: Library }

type Expansions = Map<Text, Expansion>

pub fn check(originals: Files, take library: Library) -> Checked {
  claim if succeeds { identical(result.library, old library) }
  claim if succeeds { reproduces(originals, result.library.expand()) }
  claim if succeeds {
    uses_each_twice(result.library.snippets, result.library.expand())
  }

  claim if succeeds {
    every _, full in result.library.expand() { cuts_nothing(full) }
  }

  claim if succeeds { has_neutral_values(all_uses(result.library.expand())) }
  claim if succeeds { keeps_opposites_apart(all_uses(result.library.expand())) }
  claim if succeeds {
    every _, full in result.library.expand() { keeps_number_parts_fixed(full) }
  }

  expansions = library.expand() catch _ { fail Violation.changed_article }
  if changes_an_article(originals, expansions) { fail Violation.changed_article }
  if expansions.any((_, expansion) => cuts_through(expansion)) { fail Violation.cut }

  uses = expansions.values().flat_map(expansion => expansion.uses)
  if has_lone_snippet(library.snippets, uses) { fail Violation.lone_snippet }

  if merges_facts(uses) { fail Violation.merged_facts }
  if expansions.any((_, expansion) => has_number_part_in_blank(expansion)) {
    fail Violation.merged_facts
  }

  Checked { library }
}

// Checks a library that was made by adding articles to a stored one.
pub fn check_addition(stored: Library, added: Files, take library: Library) -> Checked {
  claim if succeeds { check returned result }

  // Old snippets keep their names and bytes, and old tags their spelling and their places.
  claim if succeeds {
    every path, source in stored.snippets { result.library.snippets.get(path) == source }
  }

  claim if succeeds {
    every path, tags in stored.tags() {
      result.library.tags().get(path) is some(kept) and every tag in tags { kept.has(tag) }
    }
  }

  // It expands to what the stored one did and the added articles, and to nothing else.
  claim if succeeds {
    every path, before in stored.expand() {
      result.library.expand().get(path) is some(full) and full.text == before.text
    }
  }

  claim if succeeds {
    every path, text in added {
      result.library.expand().get(path) is some(full) and full.text == text
    }
  }

  claim if succeeds {
    result.library.expand().size == stored.expand().size + added.size
  }

  checked = check(combine(stored.expand(), added), library)
  if changes_old_work(stored, checked.library) { fail Violation.changed_old_work }
  checked
}

fn combine(expansions: Expansions, added: Files) -> Files {
  claim if succeeds { result.size == expansions.size + added.size }
  claim if succeeds {
    every path, full in expansions { result.get(path) == full.text }
  }

  claim if succeeds {
    every path, text in added { result.get(path) == text }
  }

  var all = copy added
  for path, full in expansions {
    if all.has(path) { fail Violation.changed_article }
    all[path] = full.text
  }

  all
}

fn changes_old_work(stored: Library, library: Library) -> Bool {
  kept = library.tags()
  stored.snippets.any((path, source) => library.snippets.get(path) != source)
    or stored.tags()
      .any((path, tags) => kept.get(path) is not some(now) or tags.any(tag => not now.has(tag)))
}

// The same articles come back, each with the same text.
spec fn reproduces(originals: Files, expansions: Expansions) -> Bool {
  expansions.size == originals.size
    and every path, text in originals { expansions.get(path) is some(full) and full.text == text }
}

spec fn all_uses(expansions: Expansions) -> [Use] {
  expansions.values().flat_map(expansion => expansion.uses)
}

spec fn uses_each_twice(snippets: Files, expansions: Expansions) -> Bool {
  every path, _ in snippets {
    all_uses(expansions).count(use => use.snippet == path.trim_suffix(snippet_extension)) >= 2
  }
}

// No snippet or value begins or ends inside a link, a table or a code sample.
spec fn cuts_nothing(full: Expansion) -> Bool {
  every span in blocks.uncuttable(full.text) {
    every seam in full.seams { seam <= span.start or span.end <= seam }
  }
}

// No word of a value is a number or a negation.
spec fn has_neutral_values(uses: [Use]) -> Bool {
  every use in uses {
    every _, value in use.values {
      every word in meaning.words(value) { meaning.is_neutral(word) }
    }
  }
}

// No blank of a snippet holds both a word and its opposite, in one use or in two.
spec fn keeps_opposites_apart(uses: [Use]) -> Bool {
  every first in uses {
    every second in uses {
      every blank, value in first.values {
        if first.snippet == second.snippet and second.values.get(blank) is some(other) {
          negates_none(meaning.words(value), meaning.words(other))
        }
      }
    }
  }
}

spec fn negates_none(words: [Text], others: [Text]) -> Bool {
  every word in words {
    every other in others { not meaning.negated_stems(word).has(meaning.stem(other)) }
  }
}

// No byte of a value is in a figure's sign or its unit, such as the word after it or the month
// before it.
spec fn keeps_number_parts_fixed(full: Expansion) -> Bool {
  every block in blocks.split(full.text) {
    every at in block.start..block.end {
      if full.values.any(value => value.start <= at < value.end) {
        every part in number_parts_in(full.text, block) {
          not (part.start <= at - block.start < part.end)
        }
      }
    }
  }
}

fn changes_an_article(originals: Files, expansions: Expansions) -> Bool {
  claim result == not reproduces(originals, expansions)

  expansions.size != originals.size
    or originals.any((path, text) => expansions.get(path) is not some(full) or full.text != text)
}

fn has_lone_snippet(snippets: Files, uses: [Use]) -> Bool {
  claim result == any path, _ in snippets {
    uses.count(use => use.snippet == path.trim_suffix(snippet_extension)) < 2
  }

  var counts = Map<Text, Int>()
  for at, use in uses {
    invariant every name: Text {
      (counts.get(name) else 0) == uses[..at].count(each => each.snippet == name)
    }

    counts.increment(use.snippet)
  }

  snippets.any((path, _) => (counts.get(path.trim_suffix(snippet_extension)) else 0) < 2)
}

// It marks each seam, so that it needn't trust the spans to be in order.
fn cuts_through(expansion: Expansion) -> Bool {
  claim result == not cuts_nothing(expansion)

  var is_seam = List.filled(expansion.text.size + 1, false)
  for done, seam in expansion.seams {
    invariant every at in 0..is_seam.size { is_seam[at] == expansion.seams[..done].has(at) }

    is_seam[seam] = true
  }

  blocks.uncuttable(expansion.text).any(span => is_seam[span.start + 1..span.end].has(true))
}

// The uses of one snippet differ only in their values.
fn merges_facts(uses: [Use]) -> Bool {
  claim if not result { has_neutral_values(uses) and keeps_opposites_apart(uses) }

  words_by_blank(uses).any((_, words) => {
    words.any(word => not meaning.is_neutral(word)) or not meaning.negatives(words).is_empty()
  })
}

// Returns the words of all the values, by the names of their snippet and their blank.
fn words_by_blank(uses: [Use]) -> Map<(Text, Text), Set<Text>> {
  claim every use in uses {
    every blank, value in use.values {
      result.get((use.snippet, blank)) is some(words)
        and every word in meaning.words(value) { words.has(word) }
    }
  }

  var found = Map<(Text, Text), Set<Text>>()
  for use in uses {
    for blank, value in use.values {
      found.get_or_insert((use.snippet, blank), Set()).extend(meaning.words(value))
    }
  }

  found
}

// A value can't show this by itself, since its figure is outside the blank.
fn has_number_part_in_blank(expansion: Expansion) -> Bool {
  claim if not result { keeps_number_parts_fixed(expansion) }

  is_value = mark_ranges(expansion.values, expansion.text.size)
  blocks.split(expansion.text).any(block => has_marked_number_part(expansion.text, block, is_value))
}

// Says for each byte of a text whether it's in one of these ranges.
fn mark_ranges(ranges: [Range], size: Size) -> List<Bool> {
  claim result.size == size
  claim every at: Int {
    if ranges.any(range => range.start <= at < range.end) { 0 <= at < size and result[at] }
  }

  var marks = List.filled(size, false)
  for range in ranges {
    for at in range.start..range.end { marks[at] = true }
  }

  marks
}

fn has_marked_number_part(article: Str, block: Block, marks: [Bool]) -> Bool {
  claim result or every at in block.start..block.end {
    if marks[at] {
      every part in number_parts_in(article, block) {
        not (part.start <= at - block.start < part.end)
      }
    }
  }

  in_block = marks[block.start..block.end]
  in_block.has(true)
    and number_parts_in(article, block).any(part => in_block[part.start..part.end].has(true))
}

fn number_parts_in(article: Str, block: Block) -> List<Range> {
  meaning.number_parts(article[block.start..block.end])
}

// Checks a library against the original articles. It reads the very text that will be saved, and
// knows nothing of the search, so a bug there stops the run and spoils nothing.
import ./blocks
import ./library { Files, Library }
import ./meaning
import ./template { Expansion, Use }

pub table Violation | rule: Str {
  changed_article   | "expanding the snippets must reproduce every article"
  lone_snippet      | "every snippet must be used at least twice"
  cut               | "no link, table or code sample may be cut"
  merged_facts      | "copies that differ by a number or a negation must stay separate"
}

// Only `check` can make one, and only this can be saved.
pub type Checked { pub readonly library: Library }

pub fn check(originals: Files, take library: Library) -> Checked {
  claim if succeeds { reproduces(originals, result.library.expand()) }

  expansions = library.expand() catch _ { fail Violation.changed_article }
  if not reproduces(originals, expansions) { fail Violation.changed_article }
  if expansions.any((_, expansion) => cuts_through(expansion)) { fail Violation.cut }

  uses = expansions.values().flat_map(expansion => expansion.uses).group_by(use => use.snippet)
  if uses.size != library.snippets.size or uses.any((_, group) => group.size < 2) {
    fail Violation.lone_snippet
  }

  if uses.any((_, group) => merges_facts(group)) { fail Violation.merged_facts }
  if expansions.any((_, expansion) => has_unit_in_blank(expansion)) { fail Violation.merged_facts }
  Checked { library }
}

fn reproduces(originals: Files, expansions: Map<Text, Expansion>) -> Bool {
  expansions.size == originals.size
    and every path, text in originals { expansions.get(path) is some(full) and full.text == text }
}

fn cuts_through(expansion: Expansion) -> Bool {
  spans = blocks.uncuttable(expansion.text)
  expansion.seams.any(seam => {
    spans.get(spans.partition_point(span => span.end <= seam)) is some(span) and span.start < seam
  })
}

// The uses of one snippet differ only in their values.
fn merges_facts(uses: [Use]) -> Bool {
  var words_by_blank = Map<Text, Set<Text>>()
  for use in uses {
    for blank, value in use.values {
      words_by_blank.get_or_insert(blank, Set()).extend(meaning.words(value))
    }
  }

  words_by_blank.any((_, words) => {
    words.any(word => not meaning.is_neutral(word)) or not meaning.negatives(words).is_empty()
  })
}

// A value can't show this by itself, since its figure is outside the blank.
fn has_unit_in_blank(expansion: Expansion) -> Bool {
  blocks.split(expansion.text).any(block => {
    meaning.overlaps(expansion.values, block.start, block.end)
      and meaning.units(expansion.text[block.start..block.end]).any(unit => {
        meaning.overlaps(expansion.values, block.start + unit.start, block.start + unit.end)
      })
  })
}

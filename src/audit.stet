// Checks a library against the original articles. It reads the very text that will be saved, and
// knows nothing of the search, so a bug there stops the run and spoils nothing.
import ./blocks
import ./library { Files, Library, snippet_extension }
import ./meaning
import ./template { Expansion, Use }

pub table Violation | rule: Str {
  changed_article   | "expanding the snippets must reproduce every article"
  lone_snippet      | "every snippet must be used at least twice"
  cut               | "no link, table or code sample may be cut"
  merged_facts      | "copies that differ by a number or a negation must stay separate"
}

// Only `check` can make one, and only this can be saved.
pub type Checked { pub readonly library: Library }

type Expansions = Map<Text, Expansion>

pub fn check(originals: Files, take library: Library) -> Checked {
  claim if succeeds { identical(result.library, old library) }
  claim if succeeds { reproduces(originals, result.library.expand()) }
  claim if succeeds {
    uses_each_twice(result.library.snippets, result.library.expand())
  }

  claim if succeeds {
    every _, full in result.library.expand() { cuts_nothing(full) }
  }

  expansions = library.expand() catch _ { fail Violation.changed_article }
  if changes_an_article(originals, expansions) { fail Violation.changed_article }
  if expansions.any((_, expansion) => cuts_through(expansion)) { fail Violation.cut }

  uses = expansions.values().flat_map(expansion => expansion.uses)
  if has_lone_snippet(library.snippets, uses) { fail Violation.lone_snippet }

  if uses.group_by(use => use.snippet).any((_, group) => merges_facts(group)) {
    fail Violation.merged_facts
  }

  if expansions.any((_, expansion) => has_unit_in_blank(expansion)) { fail Violation.merged_facts }
  Checked { library }
}

// The same articles come back, each with the same text.
spec fn reproduces(originals: Files, expansions: Expansions) -> Bool {
  expansions.size == originals.size
    and every path, text in originals { expansions.get(path) is some(full) and full.text == text }
}

spec fn all_uses(expansions: Expansions) -> [Use] {
  expansions.values().flat_map(expansion => expansion.uses)
}

spec fn uses_each_twice(snippets: Files, expansions: Expansions) -> Bool {
  every path, _ in snippets {
    all_uses(expansions).count(use => use.snippet == path.trim_suffix(snippet_extension)) >= 2
  }
}

// No snippet or value begins or ends inside a link, a table or a code sample.
spec fn cuts_nothing(full: Expansion) -> Bool {
  every span in blocks.uncuttable(full.text) {
    every seam in full.seams { seam <= span.start or span.end <= seam }
  }
}

fn changes_an_article(originals: Files, expansions: Expansions) -> Bool {
  claim result == not reproduces(originals, expansions)

  expansions.size != originals.size
    or originals.any((path, text) => expansions.get(path) is not some(full) or full.text != text)
}

fn has_lone_snippet(snippets: Files, uses: [Use]) -> Bool {
  claim result == any path, _ in snippets {
    uses.count(use => use.snippet == path.trim_suffix(snippet_extension)) < 2
  }

  var counts = Map<Text, Int>()
  for at, use in uses {
    invariant every name: Text {
      (counts.get(name) else 0) == uses[..at].count(each => each.snippet == name)
    }

    counts.increment(use.snippet)
  }

  snippets.any((path, _) => (counts.get(path.trim_suffix(snippet_extension)) else 0) < 2)
}

// It marks each seam, so that it needn't trust the spans to be in order.
fn cuts_through(expansion: Expansion) -> Bool {
  claim result == not cuts_nothing(expansion)

  var is_seam = List.filled(expansion.text.size + 1, false)
  for done, seam in expansion.seams {
    invariant every at in 0..is_seam.size { is_seam[at] == expansion.seams[..done].has(at) }

    is_seam[seam] = true
  }

  blocks.uncuttable(expansion.text).any(span => is_seam[span.start + 1..span.end].has(true))
}

// The uses of one snippet differ only in their values.
fn merges_facts(uses: [Use]) -> Bool {
  var words_by_blank = Map<Text, Set<Text>>()
  for use in uses {
    for blank, value in use.values {
      words_by_blank.get_or_insert(blank, Set()).extend(meaning.words(value))
    }
  }

  words_by_blank.any((_, words) => {
    words.any(word => not meaning.is_neutral(word)) or not meaning.negatives(words).is_empty()
  })
}

// A value can't show this by itself, since its figure is outside the blank.
fn has_unit_in_blank(expansion: Expansion) -> Bool {
  blocks.split(expansion.text).any(block => {
    meaning.overlaps(expansion.values, block.start, block.end)
      and meaning.units(expansion.text[block.start..block.end]).any(unit => {
        meaning.overlaps(expansion.values, block.start + unit.start, block.start + unit.end)
      })
  })
}

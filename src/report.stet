// The report for the writers: what to look at, and what was shared.
import diff
import ./batch { OldUse }
import ./corpus { Corpus }
import ./entries { Difference, NearCopy }
import ./rewrite { Snippet }

pub data Report {
  snippets: List<Snippet>,
  near_copies: List<NearCopy>,
  left_out: List<Text>,
  addition: Addition? = none,
}

// What there is to tell besides, if articles were added to a library. The snippets are the new
// ones.
pub data Addition { new_articles: Int, uses: List<OldUse> }

// Returns all the uses of each old snippet that gained any, in order.
fn Addition.reused(self) -> List<List<OldUse>> {
  @uses
    .sorted_by(use => (use.article, use.tag.start))
    .group_by(use => use.tag.use.snippet)
    .values()
    .filter(uses => uses.any(use => use.words_saved > 0))
    .sorted_by(uses => -uses.sum(use => use.words_saved))
}

table heading(difference: Difference) -> Str {
  :negation => "Near copies that differ by a negation"
  :number   => "Near copies that differ by a number"
  :step     => "Near copies with a step added or missing"
  :wording  => "Near copies that are worded differently"
  :layout   => "Near copies with other step numbers or spacing"
}

pub fn Report.summary(self, corpus: Corpus) -> Text {
  near = @near_copies.size.with_noun("near copy", "near copies")
  flagged = @near_copies.count(each => each.difference.is_fact())
  others = @left_out.size.with_noun("other file or folder", "other files or folders")
  @describe_work(corpus)
    + "Found {near}, {flagged} with a different number or negation."
    + if @left_out.is_empty() { "" } else { "\nLeft out {others}." }
}

fn Report.describe_work(self, corpus: Corpus) -> Text {
  copies = @snippets.sum(snippet => snippet.draft.starts.size)
  saved = @snippets.sum(snippet => snippet.draft.words_saved())
  if @addition is not some(addition) {
    return "Read {corpus.articles.size.with_noun("article", "articles")}. "
      + describe_saving(copies, @snippets.size, "snippet", saved)
  }

  gained = addition.uses.filter(use => use.words_saved > 0)
  old_articles = corpus.articles.size - addition.new_articles
  "Added {addition.new_articles.with_noun("article", "articles")} to a library of {old_articles.with_commas()}.\n"
    + describe_saving(
      gained.size,
      addition.reused().size,
      "old snippet",
      gained.sum(use => use.words_saved),
    )
    + describe_saving(copies, @snippets.size, "new snippet", saved)
}

fn describe_saving(copies: Int, snippets: Int, noun: Str, words: Int) -> Text {
  "Replaced {copies.with_noun("copy", "copies")} with {snippets.with_noun(noun, "{noun}s")}, "
    + "which saves {words.with_noun("word", "words")}.\n"
}

pub fn Report.markdown(self, corpus: Corpus) -> Text {
  claim every near in @near_copies { result.contains(describe_near_copy(corpus, near)) }

  numbered = if @addition is none {
    "the original articles"
  } else {
    "the articles in full, as `expand` writes them"
  }

  var out = "# Snippet report\n\n{@summary(corpus)}\n\nLine numbers refer to {numbered}.\n"
  if not @near_copies.is_empty() { out.add("Changes are marked ⟦usual text → near copy⟧.\n") }

  for done, difference in Difference.all {
    invariant every near in @near_copies {
      Int(near.difference) >= done or out.contains(describe_near_copy(corpus, near))
    }

    listed = @near_copies.filter(near => near.difference == difference)
    add_piece(edit out, section(corpus, difference, listed))
  }

  add_piece(edit out, @describe_the_rest(corpus))
  out
}

fn section(corpus: Corpus, difference: Difference, listed: [NearCopy]) -> Text {
  claim listed.is_empty() or result.starts_with("\n## {heading(difference)}\n")
  claim every near in listed { result.contains(describe_near_copy(corpus, near)) }

  if listed.is_empty() { return "" }
  var out = "\n## {heading(difference)}\n"
  for near in listed { add_piece(edit out, describe_near_copy(corpus, near)) }

  out
}

fn add_piece(edit out: Text, piece: Str) {
  claim out.starts_with(old out) and out.contains(piece)
  claim every part: Text {
    if (old out).contains(part) or piece.contains(part) { out.contains(part) }
  }

  out.add(piece)
}

fn Report.describe_the_rest(self, corpus: Corpus) -> Text {
  var out = ""
  reused = @addition?.reused() else []
  if not reused.is_empty() { out.add("\n## Old snippets that gained uses\n") }
  for uses in reused { out.add(describe_reused(corpus, uses)) }

  if not @snippets.is_empty() {
    out.add(if @addition is none { "\n## Snippets\n" } else { "\n## New snippets\n" })
  }

  for snippet in @snippets { out.add(describe_snippet(corpus, snippet)) }

  if not @left_out.is_empty() { out.add("\n## Files that weren't read or copied\n\n") }
  for path in @left_out { out.add("- {path}\n") }
  out
}

fn describe_near_copy(corpus: Corpus, near: NearCopy) -> Text {
  claim every place in near.places { result.contains(corpus.location(place)) }
  claim result.contains(corpus.location(near.usual))

  var out = "\n### {corpus.location(near.places[0])}\n\nCompare {corpus.location(near.usual)}"
  if near.usuals.size > 1 { out.add(" and {near.usuals.size - 1} more like it") }
  out.add(".\n\n{describe_change(corpus, near)}")
  if near.places.size > 1 {
    out.add("\nAlso at {near.places[1..].map(place => corpus.location(place)).join(", ")}.\n")
  }

  if not near.new_usuals.is_empty() { add_piece(edit out, describe_new_usuals(corpus, near)) }

  out
}

fn describe_new_usuals(corpus: Corpus, near: NearCopy) -> Text {
  locations = near.new_usuals.map(place => corpus.location(place)).join(", ")
  "\nIt's also compared with new text at {locations}.\n"
}

fn describe_change(corpus: Corpus, near: NearCopy) -> Text {
  usual = corpus.wording_at(near.usual).prose.text
  changed = corpus.wording_at(near.places[0]).prose.text
  match near.step {
    none => fenced(mark_changes(usual, changed))
    some(:added(size)) =>
      "This was added:\n\n{fenced("⟦ → {corpus.text_of(near.places[0], size)}⟧")}"
    some(:removed(size)) =>
      "This was removed:\n\n{fenced("⟦{corpus.text_of(near.usual, size)} → ⟧")}"
  }
}

// Compares whole words and keeps the near copy's spacing, so that rewrapped lines aren't changes.
fn mark_changes(before: Str, after: Str) -> Text {
  old_words = before.words().list()
  new_words = after.words().list()
  var out = "", done = 0
  for run in diff.items(old_words, new_words).chunks_by(step => step is :same(_, _)) {
    from = done
    var removed = List<Str>()
    for step in run {
      match step {
        :removed(at) => removed.push(old_words[at])
        :same(_, at) | :added(at) =>
          done = after.size - after[done..].trim_start().size + new_words[at].size
      }
    }

    spaced = after[from..done]
    added = spaced.trim_start()
    space = spaced.trim_suffix(added)
    out.add(if space.is_empty() and not out.is_empty() { " " } else { space })
    out.add(if run[0] is :same(_, _) { added } else { "⟦{removed.join(" ")} → {added}⟧" })
  }

  out
}

fn fenced(text: Str) -> Text {
  var fence = "```"
  while text.contains(fence) { fence.push('`') }
  "{fence}\n{text}\n{fence}\n"
}

fn describe_snippet(corpus: Corpus, snippet: Snippet) -> Text {
  draft = snippet.draft
  saved = draft.words_saved().with_noun("word", "words")
  "\n### {snippet.name}\n\nIt's used {draft.starts.size} times, and saves {saved}.\n\n" + list_uses(
    draft.starts.map(start => corpus.location(start)),
    snippet.blank_names,
    draft.blanks,
  )
}

fn describe_reused(corpus: Corpus, uses: [OldUse]) -> Text {
  first = uses[0].tag.use
  saved = uses.sum(use => use.words_saved).with_noun("word", "words")
  locations = uses.map(use => corpus.location_of(use.article, use.tag.start))
  names = first.values.keys()
  blanks = names.map(name => uses.map(use => use.tag.use.values[name]))
  added = List.filled_by(uses.size, at => at).filter(at => uses[at].words_saved > 0)
  "\n### {first.snippet}\n\nIt's used {uses.size} times. This run added {added.size}, which saves {saved}.\n\n"
    + list_uses(locations, names, blanks, Set.of(added))
}

// Each blank has a value for each location.
fn list_uses(
  locations: [Text],
  names: [Text],
  blanks: [List<Text>],
  added: Set<Int> = Set(),
) -> Text {
  odd_copies = blanks.map(values => odd_one_out(values))
  var out = ""
  for at, location in locations {
    out.add("- {location}")
    for blank, name in names {
      out.add(", {name}: {blanks[blank][at]}")
      if odd_copies[blank] == at {
        out.add(" **(all the others agree, so this may be out of date)**")
      }
    }

    out.add(if added.has(at) { " (added)\n" } else { "\n" })
  }

  out
}

// A blank can hide a copy that missed an update.
fn odd_one_out(values: [Text]) -> Int? {
  [first, second] = values.group_by(value => value).values() else return none
  if first.size == second.size or min(first.size, second.size) > 1 { return none }
  values.find(if first.size == 1 { first[0] } else { second[0] })
}

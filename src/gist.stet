// Compares blocks as the search would if they agreed on their numbers and negations. A changed fact
// can change the words beside it too, as in "supports" and "doesn't support", so this works on
// stems, and lets a fact stand for a word.
import diff
import graph
import ./changes { Stretch }
import ./corpus { Corpus }
import ./likeness { Keys }
import ./lines
import ./picture_keys
import ./sketch { Sketch }
import ./terms { Term }

// Each fact, fact's mark and negative word, after the count of the plain words that come before it.
// Blocks with the same stance agree on their facts.
pub type Stance = List<(Int, Int)>

pub type Gist {
  terms: List<Term>,
  pub readonly marker: Text,  // a step's number or bullet
  spare_words: Int,           // how many of its words may differ in a text that's still like it
  family: Size?,              // none for a code sample or a table, which can't have blanks
  pub readonly stance: Stance = [],

  // The rest are worked out once, since a gist is compared with many others. They leave out the
  // addresses of pictures, which count only in its stance and in lining it up.
  words: List<Term> = [],  // each stem once, without the facts
  plain_words: List<Term> = [],
  unnamed_words: List<Term> = [],  // those that don't look like a name or a label
  stems: Set<Int> = Set(),         // of all its terms, and of their opposites
  numbers: Int = 0,                // "1,000 MB" counts as one
  units: Int = 0,
  negations: Int = 0,
  negatives: Int = 0,  // words that have an opposite, such as "unlock"
  marks: Int,
  fact_marks: Int,
  stem_sketch: Sketch = Sketch.of([]),
  word_sketch: Sketch = Sketch.of([]),  // of the ordinary words that only the same stem can match
}

// Returns the gist of each wording.
pub fn all(corpus: Corpus, min_words: Int = 0) -> List<Gist> {
  var reader = terms.Reader(), said = Set<Int>(), gists = List<Gist>()
  var term_lists = corpus.wordings.map(wording => reader.read(wording))
  find_opening_names(edit term_lists, corpus)
  for list in term_lists {
    for term in list { said.add(term.id) }
  }

  for at, list in take term_lists {
    wording = corpus.wordings[at]
    spare_words = if wording.kind is :verbatim { 0 } else { corpus.visible.bags[at].spare_words() }
    family: Size? = if wording.kind is :verbatim { none } else { corpus.visible.families[at] }
    gists.push(Gist(list, said, lines.cut_marker(wording.prose.text).0, spare_words, family))
  }

  join_families(edit gists, index_keys(corpus, gists, min_words))
  gists
}

// A sentence's first word is a name if other prose has it with a capital, and never without.
fn find_opening_names(edit term_lists: [List<Term>], corpus: Corpus) {
  var seen = Set<(Int, terms.Look)>()
  for at, list in term_lists {
    if corpus.wordings[at].kind is not :prose { continue }
    for term in list { seen.add((term.id, term.look)) }
  }

  for edit list in term_lists {
    for edit term in list {
      if term.look is :opener
          and seen.has((term.id, :name))
          and not seen.has((term.id, :ordinary)) {
        term.look = :name
      }
    }
  }
}

// Two of the search's families would be one if a block from each agreed on its facts.
fn join_families(edit gists: [Gist], all_keys: [Keys]) {
  var joined = graph.UnionFind.new(), index = likeness.Index()
  for at, own_keys in all_keys {
    candidates = index.add(own_keys)
    ours = gists[at].family else continue
    for other in candidates {
      if gists[other].family is some(theirs)
          and gists[at].stance != gists[other].stance
          and joined.find(ours) != joined.find(theirs)
          and gists[at].is_like(gists[other]) {
        _ = joined.union(ours, theirs)
      }
    }
  }

  for edit gist in gists { gist.family = gist.family.map(family => joined.find(family)) }
}

fn Gist.new(
  take all_terms: List<Term>,
  said: Set<Int>,
  marker: Str,
  spare_words: Int,
  family: Size?,
) -> Gist {
  // A word is negative only if some article has its opposite, which rules out "notes" and "tes".
  for edit term in all_terms { term.negated.retain(stem => said.has(stem)) }

  visible = all_terms.filter(term => not term.in_address)
  marks = visible.count(term => term.role is :mark)
  fact_marks = visible.count(term => term.role is :fact_mark)
  var gist = Gist { terms: [], marker, spare_words, family, marks, fact_marks }, position = 0
  for term in all_terms {
    if term.is_fact() or term.role is :fact_mark { gist.stance.push((position, term.token)) }
    for stem in term.negated { gist.stance.push((position, stem)) }
    if term.in_address { continue }

    if term.is_word() and gist.stems.add(term.id) { gist.words.push(term) }
    if term.is_word() and not term.negated.is_empty() { gist.negatives += 1 }
    if term.role is :unit { gist.units += 1 }
    if term.role is :plain { position += 1 }
  }

  for term in visible {
    gist.stems.add(term.id)
    gist.stems.extend(term.negated)
  }

  gist.stem_sketch = Sketch.of(gist.stems.keys())
  gist.word_sketch = Sketch.of(
    gist.words
      .filter(word => word.look is :ordinary and word.role is not :lead and word.negated.is_empty())
      .map(word => word.id)
  )

  for run in visible.chunks_by(term => term.is_word()) {
    if run.any(term => term.is_number()) { gist.numbers += 1 }
    if run.any(term => term.role is :negation | :particle) { gist.negations += 1 }
  }

  Gist {
    ..gist,
    terms: all_terms,
    plain_words: gist.words.filter(word => word.role is :plain),
    unnamed_words: gist.words.filter(word => word.look is :ordinary | :opener),
  }
}

// A word's opposite counts as the word.
fn Gist.has(self, term: Term) -> Bool {
  @has_stem(term.id) or term.negated.any(stem => @has_stem(stem))
}

fn Gist.has_stem(self, stem: Int) -> Bool { @stem_sketch.may_have(stem) and @stems.has(stem) }

// As in the search, the two differ only in their names, or share most of their words, or are in one
// family by way of other blocks.
pub fn Gist.is_like(self, other: Gist) -> Bool {
  // These could never line up, and it's the quickest way to tell.
  if @marks > other.marks + other.fact_marks or other.marks > @marks + @fact_marks { return false }

  // With no word in common, "3. Wait 5 days." is like neither "3. Restart." nor "4. Add 2 users."
  is_counterpart = (@numbers > 0) == (other.numbers > 0) and @marker == other.marker
  if not is_counterpart and not @words.any(word => other.has(word)) { return false }

  (@family is not none and @family == other.family)
    or (@has_only_other_names(other) and other.has_only_other_names(self))
    or (@has_few_other_words(other) and other.has_few_other_words(self))
}

// An opposite may bring a word of its own, as in "sign in to" and "sign out of".
fn Gist.has_only_other_names(self, other: Gist) -> Bool {
  other.lacks_at_most(@plain_words, other.extra_facts(self) + (@negatives - other.negatives).abs())
}

fn Gist.has_few_other_words(self, other: Gist) -> Bool {
  other.lacks_at_most(@words, other.extra_facts(self) + max(@spare_words, other.spare_words))
}

// Each fact that only this has may stand for one of the other's words, and so may its unit, as in
// "1,000 contacts" and "unlimited invoices".
fn Gist.extra_facts(self, other: Gist) -> Int {
  numbers = max(@numbers - other.numbers, 0)
  units = (@units - other.units).clamp(0, numbers)
  numbers + units + max(@negations - other.negations, 0)
}

fn Gist.lacks_at_most(self, words: [Term], limit: Int) -> Bool {
  var missing = 0
  for word in words {
    if not @has(word) and word.role is not :lead { missing += 1 }
    if missing > limit { return false }
  }

  true
}

// It's 0 if the two differ only by names, labels and facts.
pub fn Gist.distance(self, other: Gist) -> Int {
  if @is_unrelated_to(other) or other.is_unrelated_to(self) { return Int.max_value() }
  @weigh_own_words(other) + other.weigh_own_words(self)
}

// The distance is at least this, which is much quicker to work out.
pub fn Gist.least_distance(self, other: Gist) -> Int {
  (@surely_own_words(other) + other.surely_own_words(self)) * openers_per_word
}

fn Gist.surely_own_words(self, other: Gist) -> Int {
  max(@word_sketch.surely_missing_from(other.stem_sketch) - other.extra_facts(self), 0)
}

// A sentence's first word may yet be a name, so it weighs far less than a word that surely isn't.
const openers_per_word = 100

// Weighs the words that the other lacks, apart from those that only come and go with a fact.
fn Gist.weigh_own_words(self, other: Gist) -> Int {
  var words = 0, openers = 0
  for word in @unnamed_words {
    if other.has(word) or (word.role is :lead and @numbers > other.numbers) { continue }
    if word.look is :opener { openers += 1 } else { words += 1 }
  }

  // If each had a fact in place of its verb, "Do not close Acme" would be "Pay Acme by March 5".
  beyond_facts = words - if @extra_facts(other) == 0 { other.extra_facts(self) } else { 0 }
  if beyond_facts < 0 { return max(openers + beyond_facts, 0) }
  beyond_facts * openers_per_word + openers
}

// Whether this has no fact, and only names in common with the other, as "Close Acme" has with "Pay
// Acme by March 5".
pub fn Gist.is_unrelated_to(self, other: Gist) -> Bool {
  @stance.is_empty()
    and not other.unnamed_words.any(word => @has(word))
    and other.weigh_own_words(self) > 0
}

// A quick test, which every pair passes that differs by a fact and would otherwise line up.
pub fn Gist.may_differ_by_facts(self, other: Gist) -> Bool {
  @family == other.family and @stance != other.stance and @is_like(other)
}

// The words that one copy would have in a blank.
pub type Value = List<Term>

// Returns what each of the two would have in its blanks, or none if they also differ in a way that
// neither a blank nor a fact explains.
pub fn Gist.line_up(self, other: Gist) -> [List<Value>; 2]? {
  var values = [List<Value>(), List<Value>()]
  for (ours, theirs) in changes.differing_stretches(@anchors(), other.anchors()) {
    if not @can_become(ours, other, theirs) or not other.can_become(theirs, self, ours) {
      return none
    }

    values[0].push(@value(ours, other, theirs))
    values[1].push(other.value(theirs, self, ours))
  }

  values
}

// A word lines up with its opposite, but a link or a label only with an identical one.
fn Gist.anchors(self) -> List<Int> {
  @terms.map(term => if term.is_alone { term.negated.first() else term.id } else { term.token })
}

fn Gist.part(self, stretch: Stretch) -> [Term] { @terms[stretch.start..stretch.end] }

// This leaves out a plain word that the other's fact stands for.
fn Gist.value(self, stretch: Stretch, other: Gist, their_stretch: Stretch) -> Value {
  var value =
    @part(stretch).filter(term => term.is_word() and not term.in_address and not other.has(term))
  if has_fact(other.part(their_stretch))
      and not has_fact(@part(stretch))
      and value.find_where(term => term.role is :plain) is some(at) {
    value.remove(at)
  }

  value
}

fn has_fact(part: [Term]) -> Bool { part.any(term => term.is_fact()) }

// Whether the other's stretch has something to put in place of each part of ours.
fn Gist.can_become(self, stretch: Stretch, other: Gist, their_stretch: Stretch) -> Bool {
  (ours, theirs) = (@part(stretch), other.part(their_stretch))
  if ours.any(term => term.role is :mark) { return false }
  if has_fact(theirs) {
    return has_fact(ours)
      or theirs.any(term => term.is_word())
      or @is_part_of_name(stretch, spare: 1 + theirs.count(term => term.role is :unit))
  }

  // A negation may bring a word with it, as in "no longer".
  needed = if ours.first()?.role is some(:negation) and ours.size == 2 { ours[..1] } else { ours }
  blanks = needed
    .filter(term => term.role is not :lead)
    .chunks_by(term => term.is_word())
    .count(run => run[0].is_word())
  particles = ours.count(term => term.role is :particle)
  their_words = other.words_in(their_stretch)
  their_words >= blanks + particles
    or (their_words >= particles and @is_part_of_name(stretch, spare: 0))
}

// An "a" or an "an" has no term, but it can fill a blank.
fn Gist.words_in(self, stretch: Stretch) -> Int {
  articles = @terms[stretch.start..].first_items(stretch.end - stretch.start + 1)
    .count(term => term.follows_article)
  articles + @part(stretch).count(term => term.is_word())
}

// A blank is never empty, so extra words fit only as part of a name, as in "Acme" and "Acme Pro".
fn Gist.is_part_of_name(self, stretch: Stretch, spare: Int) -> Bool {
  words = @part(stretch).filter(term => term.is_word())
  is_beside_name = [stretch.start - 1, stretch.end].any(at => @terms.get(at)?.role is some(:name))
  words.size <= spare or (is_beside_name and words.any(term => term.role is :name))
}

// Whether a word lines up with its opposite. This sees "on and off" become "off and on", which has
// the same words.
pub fn Gist.opposes(self, other: Gist) -> Bool {
  diff.items(@anchors(), other.anchors()).any(step => {
    step is :same(ours, theirs)
      and @terms[ours].negated.is_empty() != other.terms[theirs].negated.is_empty()
  })
}

pub fn Gist.number_words(self) -> Int {
  @terms.count(term => term.is_number() and not term.in_address)
}

pub fn Gist.has_same_facts(self, other: Gist) -> Bool { @facts() == other.facts() }

fn Gist.facts(self) -> List<Int> {
  @terms.filter(term => term.is_fact()).map(term => term.token)
}

// A gist with so few plain words may have none in common with one that's like it.
const max_bare_words = 2

// A word's key is its stem's id, which counts up from 0. So the other keys count down from -1:
// first the one that all bare gists share, and then one for each family.
const bare_key = -1

fn family_key(family: Size) -> Int { -2 - family }

// Returns keys by which each gist finds those that it may share a passage of `min_words` with.
pub fn index_keys(corpus: Corpus, gists: [Gist], min_words: Int) -> List<Keys> {
  own = keys(gists)

  // Neighbors may be alike only by being in one family.
  as_neighbor = List.filled_by(gists.size, at => {
    if gists[at].family is some(family) { own[at] + [family_key(family)] } else { own[at] }
  })

  picture_keys.all(corpus, own, as_neighbor, min_words)
}

// Returns keys for each gist, so that those which are alike can be found by one that they share.
fn keys(gists: [Gist]) -> List<List<Int>> {
  var frequencies = Map<Int, Int>()
  for gist in gists {
    for word in gist.words { frequencies.increment(word.id) }
  }

  gists.map(gist => {
    if gist.plain_words.size <= max_bare_words {
      // Any of its words may be plain in the other, as in "has no access" and "has full access".
      words =
        gist.terms.filter(term => (term.is_word() or term.role is :unit) and not term.in_address)
      return Set.of(words.map(word => word.id) + [bare_key]).keys()
    }

    // The other's fact may stand for one of them, and then all they have in common may be a name.
    if gist.plain_words.size == max_bare_words + 1 { return gist.words.map(word => word.id) }

    counted = gist.plain_words.map(word => {
      (frequencies.get(word.id) else panic("every word was counted"), word.id)
    })

    counted.sorted().first_items(gist.spare_words + max_bare_words).map(((_, id)) => id)
  })
}

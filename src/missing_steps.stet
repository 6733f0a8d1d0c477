// Finds the copies of a passage that have a block or a whole step added or missing.
import graph
import ./block_pairs { BlockPairs }
import ./changes { Stretch }
import ./corpus { Corpus }
import ./entries { NearCopy }
import ./gaps { Gap }
import ./nesting { Nesting }
import ./placement { Placement }
import ./search { Limits }

// The places that lie between the same two branches of blocks. Only these can make a gap together.
data Crossing {
  nexts: List<Int> = [],       // the second of two such blocks that are next to each other
  extras: List<Stretch> = [],  // the block or the step between two that aren't
}

// The copies that have the same extra blocks, or else those that lack them.
data Form { extra_size: Int, places: List<Int> }

fn Form.has_extra(self) -> Bool { @extra_size > 0 }

// Tells which gaps are real.
pub type Judge { corpus: read Corpus, limits: Limits, pairs: BlockPairs, placement: Placement }

pub fn Judge.new(corpus: Corpus, limits: Limits) -> Judge {
  Judge {
    corpus,
    limits,
    pairs: BlockPairs(corpus),
    placement: Placement { corpus, nesting: Nesting(corpus) },
  }
}

// Each of the gap's two places has to have a block on both sides. The cheapest tests come first.
pub fn Judge.is_only_difference(edit self, gap: Gap) -> Bool {
  gap.may_be_shared(edit @pairs, @limits)
    and not @placement.is_misplaced(edit @pairs, gap)
    and gap.snippet_around(edit @pairs, @corpus, @limits) is some(run)
    and not @placement.is_moved(edit @pairs, gap, run)
}

pub fn find(corpus: Corpus, limits: Limits) -> List<NearCopy> {
  var judge = Judge(corpus, limits)
  var crossings = Map<(Int, Int), Crossing>()
  for place in 0..corpus.places.size {
    if not corpus.continues(place) { continue }
    before = judge.pairs.branch_at(place - 1)
    crossings.get_or_insert((before, judge.pairs.branch_at(place)), Crossing {}).nexts.push(place)
    for size in judge.placement.nesting.sizes_at(place) {
      extra = Stretch { start: place, end: place + size }
      if not corpus.continues(extra.end) { continue }
      after = judge.pairs.branch_at(extra.end)
      crossings.get_or_insert((before, after), Crossing {}).extras.push(extra)
    }
  }

  var found = List<NearCopy>()
  for _, crossing in crossings {
    for passage in crossing.by_passage(edit judge) {
      forms = passage.forms(edit judge)
      found.append(list_rarer(edit judge, forms))
    }
  }

  found.sorted_by(near => near.places[0])
}

// Separates the copies of each passage, and leaves out the places that make no gap.
fn Crossing.by_passage(self, edit judge: Judge) -> List<Crossing> {
  if @nexts.is_empty() or @extras.is_empty() { return [] }

  var joined = graph.UnionFind.new()
  for ours, next in @nexts {
    for at, extra in @extras {
      theirs = @nexts.size + at
      if joined.find(ours) != joined.find(theirs)
          and judge.is_only_difference(Gap { extra: extra.start, next, size: extra.size() }) {
        _ = joined.union(ours, theirs)
      }
    }
  }

  var passages = Map<Int, Crossing>()
  for at, next in @nexts {
    passages.get_or_insert(joined.find(at), Crossing {}).nexts.push(next)
  }

  for at, extra in @extras {
    if edit passages.get(joined.find(@nexts.size + at)) is some(passage) {
      passage.extras.push(extra)
    }
  }

  passages.values().filter(passage => not passage.extras.is_empty())
}

// The commonest is first.
fn Crossing.forms(self, edit judge: Judge) -> List<Form> {
  var forms = List<Form>()
  for extra in @extras {
    if edit forms.first_where(form => {
      form.extra_size == extra.size()
        and judge.pairs.are_same_step(form.places[0], extra.start, extra.size())
    }) is some(form) {
      form.places.push(extra.start)
    } else {
      forms.push(Form { extra_size: extra.size(), places: [extra.start] })
    }
  }

  forms.push(Form { extra_size: 0, places: @nexts })
  forms.sorted_by(form => (-form.places.size, form.places[0]))
}

// Lists each place once, against the commonest form that it makes a gap with.
fn list_rarer(edit judge: Judge, forms: [Form]) -> List<NearCopy> {
  places = forms.map(form => Frozen.of(copy form.places))
  var found = Map<(Int, Int), NearCopy>()
  for rank, form in forms {
    for place in form.places {
      for usual_rank, commoner in forms[..rank] {
        if commoner.has_extra() == form.has_extra() { continue }
        size = max(form.extra_size, commoner.extra_size)
        usual = commoner.places.first_where(
          other => judge.is_only_difference(form.gap(place, other, size))
        ) else continue
        entry = NearCopy {
          difference: :step,
          places: [],
          usual,
          usuals: places[usual_rank],
          step: if form.has_extra() { :added(size) } else { :removed(size) },
        }

        found.get_or_insert((rank, usual_rank), entry).places.push(place)
        break
      }
    }
  }

  found.values()
}

fn Form.gap(self, ours: Int, theirs: Int, size: Int) -> Gap {
  (extra, next) = if @has_extra() { (ours, theirs) } else { (theirs, ours) }
  Gap { extra, next, size }
}

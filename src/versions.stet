// A version is a group of wordings that a snippet brings together, or one wording on its own. The
// report takes those of one version for the same text.
import ./corpus { Corpus }
import ./plan { Plan }

// The places that one block of a snippet stands for.
pub type Column = List<Int>

fn columns_of(plan: Plan) -> List<Column> {
  plan.snippets.flat_map(draft => {
    List.filled_by(draft.length, offset => draft.starts.map(start => start + offset))
  })
}

pub type Versions {
  pub readonly of_wording: List<Int>,
  places: Map<Int, Frozen<List<Int>>>,  // for each version
  snippet_blocks: List<Set<Int>>,  // for each wording, the blocks of snippets that stand for it
}

// A wording that's in several snippets belongs with the one that's used most.
pub fn Versions.new(corpus: Corpus, plan: Plan, old_columns: [Column]) -> Versions {
  columns = old_columns + columns_of(plan)
  var of_wording = List.filled_by(corpus.wordings.size, wording => wording)
  var snippet_blocks = List.filled(corpus.wordings.size, Set<Int>())
  for rank, column in columns.sorted_by(column => -column.size) {
    id = corpus.wordings.size + rank
    for place in column {
      wording = corpus.places[place].wording
      if snippet_blocks[wording].is_empty() { of_wording[wording] = id }
      snippet_blocks[wording].add(id)
    }
  }

  var places = Map<Int, List<Int>>()
  for at, place in corpus.places { places.get_or_insert(of_wording[place.wording], []).push(at) }
  Versions {
    of_wording,
    places: Map.of_pairs(places.map((version, all) => (version, Frozen.of(copy all)))),
    snippet_blocks,
  }
}

pub fn Versions.places_of(self, wording: Int) -> read Frozen<List<Int>> {
  @places.get(@of_wording[wording]) else panic("every version has a place")
}

pub fn Versions.at(self, corpus: Corpus, place: Int) -> Int {
  @of_wording[corpus.places[place].wording]
}

pub fn Versions.share_a_snippet(self, first: Int, second: Int) -> Bool {
  @of_wording[first] == @of_wording[second]
    or @snippet_blocks[first].has_any(@snippet_blocks[second])
}

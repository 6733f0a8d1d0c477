// The order in which wordings are compared for changed facts. A rarer one is listed against one
// that's ahead of it.
import ./corpus { Corpus }
import ./gist { Gist }
import ./likeness { Keys }
import ./versions { Versions }

pub type Ranking {
  pub readonly commonest_first: List<Int>,  // a wording's position here is its rank
  pub readonly standings: List<Standing>,   // for each wording
  pub readonly keys: List<Keys>,            // for each wording
}

// Steps that are too short for a snippet of their own are each a version, so a tie in their copies
// goes to the one that more like steps agree with. After that it goes by the files' names.
pub data Standing { copies: Int, agreeing: Int, version: Int }

// The least is ahead.
pub fn Standing.sort_key(self) -> (Int, Int, Int) { (-@copies, -@agreeing, @version) }

pub fn Standing.is_ahead_of(self, other: Standing) -> Bool { @sort_key() < other.sort_key() }

// Whether this is no commoner, and is only ahead since its file comes first.
pub fn Standing.is_ahead_only_by_name(self, other: Standing) -> Bool {
  @copies == other.copies and @agreeing == other.agreeing and @is_ahead_of(other)
}

pub fn Ranking.new(corpus: Corpus, versions: Versions, gists: [Gist], min_words: Int) -> Ranking {
  wordings = List.filled_by(corpus.wordings.size, wording => wording)
  sides = wordings.map(wording => {
    (corpus.branch_at(corpus.wordings[wording].places[0]), gists[wording].stance)
  })

  var sizes = Map<(Int, gist.Stance), Int>()
  for place in corpus.places { sizes.increment(sides[place.wording]) }
  standings = wordings.map(wording => Standing {
    copies: versions.places_of(wording).size,
    agreeing: sizes.get(sides[wording]) else panic("every wording has a place"),
    version: versions.of_wording[wording],
  })

  commonest_first = wordings.sorted_by(wording => standings[wording].sort_key())
  Ranking { commonest_first, standings, keys: gist.index_keys(corpus, gists, min_words) }
}

// Returns the wordings that have these ranks. Of those that are equally close, the commonest is
// first.
pub fn Ranking.closest_first(self, ours: Gist, ranks: [Int], gists: [Gist]) -> List<Int> {
  ranks
    .map(rank => (ours.distance(gists[@commonest_first[rank]]), rank))
    .sorted()
    .map(((_, rank)) => @commonest_first[rank])
}

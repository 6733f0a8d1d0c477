// Helpers that find near copies as the commands do, without any files.
import ./batch { Batch }
import ./corpus { Corpus }
import ./entries { NearCopy }
import ./helpers { numbered }
import ./near_copies
import ./news
import ./search { Limits }

pub data Found { corpus: Corpus, entries: List<NearCopy> }

pub fn found_in(articles: [Text], limits: Limits = Limits {}) -> Found {
  corpus = Corpus(numbered(articles))
  Found { entries: near_copies.find(corpus, search.choose(corpus, limits), limits), corpus }
}

pub fn found_on_adding(batch: Batch, limits: Limits = Limits {}) -> Found {
  Found { corpus: batch.corpus, entries: news.find(batch, batch.search_the_rest(limits), limits) }
}

pub fn listed(articles: [Text], limits: Limits = Limits {}) -> List<Text> {
  found_in(articles, limits).described()
}

// As in "number: 0.md:1 1.md:1 against 2.md:1 of 3". The count is left out if it's 1.
pub fn Found.described(self) -> List<Text> {
  @entries.map(near => {
    reason: Str = match near.step {
      none => near.difference.name
      some(:added(_)) => "added"
      some(:removed(_)) => "removed"
    }

    count = if near.usuals.size == 1 { "" } else { " of {near.usuals.size}" }
    "{reason}: {@locations(near.places)} against {@locations([near.usual] + near.new_usuals)}{count}"
  })
}

fn Found.locations(self, places: [Int]) -> Text {
  places.map(place => @corpus.location(place)).join(" ")
}

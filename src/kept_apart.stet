// The search shares blocks that have few words in common, if the rest are names and labels. This
// lists those that it would have shared but for a fact, against the closest such block that ranks
// ahead of them.
import ./corpus { Corpus }
import ./likeness
import ./listings { Listing, Listings }
import ./passages { Passages }
import ./ranking { Ranking }
import ./versions { Versions }

pub fn list(edit listings: Listings, passages: Passages, versions: Versions, ranking: Ranking) {
  (corpus, gists, commonest_first) = (passages.corpus, passages.gists, ranking.commonest_first)
  var settled = settled_places(listings, passages), index = likeness.Index()
  for wording in commonest_first {
    candidates = index.add(ranking.keys[wording])
    places = corpus.wordings[wording].places
    if places.all(place => settled.has(place)) { continue }

    ours = gists[wording]
    ranks = candidates.filter(rank => ours.may_differ_by_facts(gists[commonest_first[rank]]))
    others = ranking.closest_first(ours, ranks, gists)
      .filter(other => not versions.share_a_snippet(wording, other))
    for place in places {
      for other in others {
        if settled.has(place) { break }
        usual = corpus.wordings[other].places.first_where(there => {
          not (settled.has(there) and mentions_both(listings, corpus, versions, there, place))
            and passages.would_share(place, there)
        }) else continue

        listing = Listing { usual, difference: passages.classify(other, wording) }
        if listing.difference.is_fact() {
          listings[place] = listing
          settled.add(place)
        } else if listings.get(place)?.is_held_back != true
            and not ours.has_same_facts(gists[other]) {
          listings.get_or_insert(place, listing).is_held_back = true
        }
      }
    }
  }
}

// Returns the places that are listed for a fact against a true copy, and not just a block that
// looks alike.
fn settled_places(listings: Listings, passages: Passages) -> Set<Int> {
  Set.of(listings.filter_map((place, listing) => {
    is_settled = listing.difference.is_fact()
      and passages.corpus.wording_at(listing.usual).places
        .any(there => passages.would_share(place, there))
    if is_settled { place } else { none }
  }))
}

// Whether the report, which lists the first place, shows the second too.
fn mentions_both(
  listings: Listings,
  corpus: Corpus,
  versions: Versions,
  listed: Int,
  place: Int,
) -> Bool {
  listing = listings.get(listed) else panic("it's listed")
  versions.at(corpus, listing.usual) == versions.at(corpus, place)
    or (listings.get(place) is some(own) and not own.difference.is_fact())
}

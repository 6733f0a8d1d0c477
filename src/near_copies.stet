// Finds blocks that are almost copies of others, and that no snippet has brought together.
part closest_copies

import ./corpus { Corpus }
import ./entries { Difference, NearCopy }
import ./gist
import ./like_blocks
import ./likeness
import ./listings { Listing, Listings }
import ./missing_steps
import ./passages { Passages }
import ./plan { Plan }
import ./ranking { Ranking, Standing }
import ./search { Limits }
import ./subheadings
import ./twins
import ./versions { Column, Versions }

// Whether this place is listed as differing by a number or a negation.
pub spec fn is_flagged(found: [NearCopy], place: Int) -> Bool {
  any near in found {
    near.difference is :negation | :number and near.places.has(place)
  }
}

pub fn find(
  corpus: Corpus,
  plan: Plan,
  limits: Limits,
  old_columns: [Column] = [],
) -> List<NearCopy> {
  claim every first in 0..corpus.places.size {
    every second in 0..corpus.places.size {
      if twins.are_twins(corpus, first, second) {
        is_flagged(result, first) or is_flagged(result, second)
      }
    }
  }

  versions = Versions(corpus, plan, old_columns)
  var listings = like_blocks.list(corpus, versions, limits.min_words)
  gists = gist.all(corpus, limits.min_words)
  passages = Passages { corpus, gists, limits }
  ranking = Ranking(corpus, versions, gists, limits.min_words)
  held_back = list_changed_facts(edit listings, passages, versions, ranking)
  rivals = Rivals { passages, versions, ranking }
  rivals.prefer_closest(edit listings)
  rivals.drop_unrelated(edit listings)
  list_twins(edit listings, corpus, versions)

  // This comes last, so that no other entry changes, or takes the place of one that's dropped.
  found = group(listings, corpus, versions) + missing_steps.find(corpus, limits)
  subheadings.drop_look_alikes(corpus, found, held_back)
}

// Makes one entry of the places that have the same version, and are listed for the same reason.
fn group(listings: Listings, corpus: Corpus, versions: Versions) -> List<NearCopy> {
  claim every place, listing in listings {
    any near in result {
      near.difference == listing.difference and near.places.has(place)
    }
  }

  var found = Map<(Int, Int, Difference), NearCopy>()
  for place, listing in listings {
    invariant every key, near in found { near.difference == key.2 }
    invariant every done, each in listings {
      _rest.has(done)
        or any _, near in found { near.difference == each.difference and near.places.has(done) }
    }

    Listing { usual, difference } = listing
    key = (versions.at(corpus, place), versions.at(corpus, usual), difference)
    usuals = versions.places_of(corpus.places[usual].wording)
    edit near = found.get_or_insert(key, NearCopy { difference, places: [], usual, usuals })
    near.places.push(place)
  }

  found.values()
}

// The search shares blocks that have few words in common, if the rest are names and labels. This
// lists those that it would have shared but for a fact, against the closest such block that ranks
// ahead of them. Returns the places that a fact keeps out of a snippet though it hasn't changed.
fn list_changed_facts(
  edit listings: Listings,
  passages: Passages,
  versions: Versions,
  ranking: Ranking,
) -> Set<Int> {
  (corpus, gists, commonest_first) = (passages.corpus, passages.gists, ranking.commonest_first)

  // The places that are flagged against a true copy, and not just a block that looks alike.
  var settled = Set.of(listings.filter_map((place, listing) => {
    is_settled = listing.difference.is_fact()
      and corpus.wording_at(listing.usual).places.any(there => passages.would_share(place, there))
    if is_settled { place } else { none }
  }))

  var index = likeness.Index(), held_back = Set<Int>()
  for wording in commonest_first {
    candidates = index.add(ranking.keys[wording])
    places = corpus.wordings[wording].places
    if places.all(place => settled.has(place)) { continue }

    ours = gists[wording]
    ranks = candidates.filter(rank => ours.may_differ_by_facts(gists[commonest_first[rank]]))
    others = ranking.closest_first(ours, ranks, gists)
      .filter(other => not versions.share_a_snippet(wording, other))
    for place in places {
      for other in others {
        if settled.has(place) { break }
        usual = corpus.wordings[other].places.first_where(there => {
          not (settled.has(there) and mentions_both(listings, corpus, versions, there, place))
            and passages.would_share(place, there)
        }) else continue

        difference = classify_in_passage(passages, other, wording)
        if difference.is_fact() {
          listings[place] = Listing { usual, difference }
          settled.add(place)
        } else if not held_back.has(place) and not ours.has_same_facts(gists[other]) {
          // Two links with the same number in them can't fill a blank, though no fact has changed.
          held_back.add(place)
          if not listings.has(place) { listings[place] = Listing { usual, difference } }
        }
      }
    }
  }

  held_back
}

spec fn has_fact(listings: Listings, place: Int) -> Bool {
  listings.get(place)?.difference is some(:negation | :number)
}

// Lists the twins that the other passes have missed, if any, against the commonest.
fn list_twins(edit listings: Listings, corpus: Corpus, versions: Versions) {
  claim every first in 0..corpus.places.size {
    every second in 0..corpus.places.size {
      if twins.are_twins(corpus, first, second) {
        has_fact(listings, first) or has_fact(listings, second)
      }
    }
  }

  unflagged = List
    .filled_by(corpus.places.size, place => place)
    .filter(place => listings.get(place)?.difference.is_fact() != true)
    .sorted_by(place => -versions.places_of(corpus.places[place].wording).size)
  prove every place in 0..corpus.places.size { has_fact(listings, place) or unflagged.has(place) }
  pairs = twins.pair_off(corpus, unflagged)
  for place, usual in pairs {
    invariant every each: Int {
      if has_fact(old listings, each) or (pairs.has(each) and not _rest.has(each)) {
        has_fact(listings, each)
      }
    }

    is_negated = twins.differ_by_negation(corpus, usual, place)
    listings[place] = Listing { usual, difference: if is_negated { :negation } else { :number } }
  }
}

// Whether the report, which lists the first place, shows the second too.
fn mentions_both(
  listings: Listings,
  corpus: Corpus,
  versions: Versions,
  listed: Int,
  place: Int,
) -> Bool {
  listing = listings.get(listed) else panic("it's listed")
  versions.at(corpus, listing.usual) == versions.at(corpus, place)
    or (listings.get(place) is some(own) and not own.difference.is_fact())
}

fn classify_in_passage(passages: Passages, usual: Int, wording: Int) -> Difference {
  if passages.gists[wording].opposes(passages.gists[usual]) { return :negation }
  entries.classify(
    passages.corpus.wordings[usual].prose.text,
    passages.corpus.wordings[wording].prose.text,
  )
}

// Finds blocks that are almost copies of others, and that no snippet has brought together.
import ./closest_copies { Rivals }
import ./corpus { Corpus }
import ./entries { Difference, NearCopy }
import ./gist
import ./kept_apart
import ./like_blocks
import ./listings { Listing, Listings, held_back_places }
import ./missing_steps
import ./passages { Passages }
import ./plan { Plan }
import ./ranking { Ranking }
import ./search { Limits }
import ./subheadings
import ./twins
import ./versions { Column, Versions }

// Whether this place is listed as differing by a number or a negation.
pub spec fn is_flagged(found: [NearCopy], place: Int) -> Bool {
  any near in found {
    near.difference is :negation | :number and near.places.has(place)
  }
}

pub fn find(
  corpus: Corpus,
  plan: Plan,
  limits: Limits,
  old_columns: [Column] = [],
) -> List<NearCopy> {
  claim every first in 0..corpus.places.size {
    every second in 0..corpus.places.size {
      if twins.are_twins(corpus, first, second) {
        is_flagged(result, first) or is_flagged(result, second)
      }
    }
  }

  versions = Versions(corpus, plan, old_columns)
  listings = list_blocks(corpus, versions, limits)

  // Look-alike subheadings go last, so that no other entry changes or takes the place of one.
  found = group(listings, corpus, versions) + missing_steps.find(corpus, limits)
  subheadings.drop_look_alikes(corpus, found, held_back_places(listings))
}

// A place has at most one listing, so each pass may replace what the earlier ones gave it.
fn list_blocks(corpus: Corpus, versions: Versions, limits: Limits) -> Listings {
  claim lists_a_twin_of_each_pair(result, corpus)

  // 1. Blocks that share most of their words, which is how most near copies are found.
  var listings = like_blocks.list(corpus, versions, limits.min_words)

  // 2. Blocks that a fact keeps out of a snippet. A changed fact outranks the first pass's guess,
  // unless that was a true copy already.
  gists = gist.all(corpus, limits.min_words)
  passages = Passages { corpus, gists, limits }
  ranking = Ranking(corpus, versions, gists, limits.min_words)
  kept_apart.list(edit listings, passages, versions, ranking)

  // 3. A closer copy for each changed fact, now that all of those are listed.
  rivals = Rivals { passages, versions, ranking }
  rivals.prefer_closest(edit listings)

  // 4. Only now is it known which facts have a better copy than an unrelated block.
  rivals.drop_unrelated(edit listings)

  // 5. Passes 3 and 4 remove listings, so the one that's proved to miss no twins has to be last.
  list_twins(edit listings, corpus, versions)
  listings
}

// Makes one entry of the places that have the same version, and are listed for the same reason.
fn group(listings: Listings, corpus: Corpus, versions: Versions) -> List<NearCopy> {
  claim every place, listing in listings {
    any near in result {
      near.difference == listing.difference and near.places.has(place)
    }
  }

  var found = Map<(Int, Int, Difference), NearCopy>()
  for place, listing in listings {
    invariant every key, near in found { near.difference == key.2 }
    invariant every done, each in listings {
      _rest.has(done)
        or any _, near in found { near.difference == each.difference and near.places.has(done) }
    }

    Listing { usual, difference, .. } = listing
    key = (versions.at(corpus, place), versions.at(corpus, usual), difference)
    usuals = versions.places_of(corpus.places[usual].wording)
    edit near = found.get_or_insert(key, NearCopy { difference, places: [], usual, usuals })
    near.places.push(place)
  }

  found.values()
}

spec fn has_fact(listings: Listings, place: Int) -> Bool {
  listings.get(place)?.difference is some(:negation | :number)
}

spec fn lists_a_twin_of_each_pair(listings: Listings, corpus: Corpus) -> Bool {
  every first in 0..corpus.places.size {
    every second in 0..corpus.places.size {
      if twins.are_twins(corpus, first, second) {
        has_fact(listings, first) or has_fact(listings, second)
      }
    }
  }
}

// Lists the twins that the other passes have missed, if any, against the commonest.
fn list_twins(edit listings: Listings, corpus: Corpus, versions: Versions) {
  claim lists_a_twin_of_each_pair(listings, corpus)

  unflagged = List
    .filled_by(corpus.places.size, place => place)
    .filter(place => listings.get(place)?.difference.is_fact() != true)
    .sorted_by(place => -versions.places_of(corpus.places[place].wording).size)
  prove every place in 0..corpus.places.size { has_fact(listings, place) or unflagged.has(place) }
  pairs = twins.pair_off(corpus, unflagged)
  for place, usual in pairs {
    invariant every each: Int {
      if has_fact(old listings, each) or (pairs.has(each) and not _rest.has(each)) {
        has_fact(listings, each)
      }
    }

    is_negated = twins.differ_by_negation(corpus, usual, place)
    listings[place] = Listing { usual, difference: if is_negated { :negation } else { :number } }
  }
}

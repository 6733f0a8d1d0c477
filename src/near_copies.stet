// Finds blocks that are almost copies of others, and that no snippet has brought together.
part closest_copies

import ./corpus { Corpus }
import ./entries { Difference, NearCopy }
import ./gist
import ./likeness
import ./missing_steps
import ./passages { Passages }
import ./picture_keys
import ./plan { Plan }
import ./ranking { Ranking, Standing }
import ./search { Limits }
import ./subheadings
import ./twins { min_words_for_facts }
import ./versions { Column, Versions }

// The place that a block is listed against, and why.
data Listing { usual: Int, difference: Difference }

// Whether this place is listed as differing by a number or a negation.
pub spec fn is_flagged(found: [NearCopy], place: Int) -> Bool {
  any near in found {
    near.difference is :negation | :number and near.places.has(place)
  }
}

pub fn find(
  corpus: Corpus,
  plan: Plan,
  limits: Limits,
  old_columns: [Column] = [],
) -> List<NearCopy> {
  claim every first in 0..corpus.places.size {
    every second in 0..corpus.places.size {
      if twins.are_twins(corpus, first, second) {
        is_flagged(result, first) or is_flagged(result, second)
      }
    }
  }

  versions = Versions(corpus, plan, old_columns)
  var listings = list_like_blocks(corpus, versions, limits.min_words)
  gists = gist.all(corpus, limits.min_words)
  passages = Passages { corpus, gists, limits }
  ranking = Ranking(corpus, versions, gists, limits.min_words)
  held_back = list_changed_facts(edit listings, passages, versions, ranking)
  rivals = Rivals { passages, versions, ranking }
  rivals.prefer_closest(edit listings)
  rivals.drop_unrelated(edit listings)
  list_twins(edit listings, corpus, versions)

  // This comes last, so that no other entry changes, or takes the place of one that's dropped.
  found = group(listings, corpus, versions) + missing_steps.find(corpus, limits)
  subheadings.drop_look_alikes(corpus, found, held_back)
}

// Makes one entry of the places that have the same version, and are listed for the same reason.
fn group(listings: Map<Int, Listing>, corpus: Corpus, versions: Versions) -> List<NearCopy> {
  claim every place, listing in listings {
    any near in result {
      near.difference == listing.difference and near.places.has(place)
    }
  }

  var found = Map<(Int, Int, Difference), NearCopy>()
  for place, listing in listings {
    invariant every key, near in found { near.difference == key.2 }
    invariant every done, each in listings {
      _rest.has(done)
        or any _, near in found { near.difference == each.difference and near.places.has(done) }
    }

    Listing { usual, difference } = listing
    key = (versions.at(corpus, place), versions.at(corpus, usual), difference)
    usuals = versions.places_of(corpus.places[usual].wording)
    edit near = found.get_or_insert(key, NearCopy { difference, places: [], usual, usuals })
    near.places.push(place)
  }

  found.values()
}

// Compares each wording with the commonest version that it's nearly a copy of.
fn list_like_blocks(corpus: Corpus, versions: Versions, min_words: Int) -> Map<Int, Listing> {
  wordings = List.filled_by(corpus.wordings.size, wording => wording)
  commonest_first = wordings.sorted_by(wording => {
    (-versions.places_of(wording).size, versions.of_wording[wording])
  })

  rarest = corpus.visible.bags.map(bag => copy bag.rarest())
  keys = picture_keys.all(corpus, rarest, rarest, min(min_words, min_words_for_facts))
  var listings = Map<Int, Listing>(), index = likeness.Index()
  for wording in commonest_first {
    bag = corpus.visible.bags[wording]
    ranks = index.add(keys[wording])
      .filter(rank => bag.is_like(corpus.visible.bags[commonest_first[rank]]))
    commoner = ranks.sorted().map(rank => commonest_first[rank])
    (usual, difference) = find_usual(corpus, versions, wording, commoner, min_words) else continue
    for place in corpus.wordings[wording].places {
      listings[place] = Listing { usual: corpus.wordings[usual].places[0], difference }
    }
  }

  listings
}

// The search shares blocks that have few words in common, if the rest are names and labels. This
// lists those that it would have shared but for a fact, against the closest such block that ranks
// ahead of them. Returns the places that a fact keeps out of a snippet though it hasn't changed.
fn list_changed_facts(
  edit listings: Map<Int, Listing>,
  passages: Passages,
  versions: Versions,
  ranking: Ranking,
) -> Set<Int> {
  (corpus, gists, commonest_first) = (passages.corpus, passages.gists, ranking.commonest_first)

  // The places that are flagged against a true copy, and not just a block that looks alike.
  var settled = Set.of(listings.filter_map((place, listing) => {
    is_settled = listing.difference.is_fact()
      and corpus.wording_at(listing.usual).places.any(there => passages.would_share(place, there))
    if is_settled { place } else { none }
  }))

  var index = likeness.Index(), held_back = Set<Int>()
  for wording in commonest_first {
    candidates = index.add(ranking.keys[wording])
    places = corpus.wordings[wording].places
    if places.all(place => settled.has(place)) { continue }

    ours = gists[wording]
    ranks = candidates.filter(rank => ours.may_differ_by_facts(gists[commonest_first[rank]]))
    others = ranking.closest_first(ours, ranks, gists)
      .filter(other => not versions.share_a_snippet(wording, other))
    for place in places {
      for other in others {
        if settled.has(place) { break }
        usual = corpus.wordings[other].places.first_where(there => {
          not (settled.has(there) and mentions_both(listings, corpus, versions, there, place))
            and passages.would_share(place, there)
        }) else continue

        difference = classify_in_passage(passages, other, wording)
        if difference.is_fact() {
          listings[place] = Listing { usual, difference }
          settled.add(place)
        } else if not held_back.has(place) and not ours.has_same_facts(gists[other]) {
          // Two links with the same number in them can't fill a blank, though no fact has changed.
          held_back.add(place)
          if not listings.has(place) { listings[place] = Listing { usual, difference } }
        }
      }
    }
  }

  held_back
}

spec fn has_fact(listings: Map<Int, Listing>, place: Int) -> Bool {
  listings.get(place)?.difference is some(:negation | :number)
}

// Lists the twins that the other passes have missed, if any, against the commonest.
fn list_twins(edit listings: Map<Int, Listing>, corpus: Corpus, versions: Versions) {
  claim every first in 0..corpus.places.size {
    every second in 0..corpus.places.size {
      if twins.are_twins(corpus, first, second) {
        has_fact(listings, first) or has_fact(listings, second)
      }
    }
  }

  unflagged = List
    .filled_by(corpus.places.size, place => place)
    .filter(place => listings.get(place)?.difference.is_fact() != true)
    .sorted_by(place => -versions.places_of(corpus.places[place].wording).size)
  prove every place in 0..corpus.places.size { has_fact(listings, place) or unflagged.has(place) }
  pairs = twins.pair_off(corpus, unflagged)
  for place, usual in pairs {
    invariant every each: Int {
      if has_fact(old listings, each) or (pairs.has(each) and not _rest.has(each)) {
        has_fact(listings, each)
      }
    }

    is_negated = twins.differ_by_negation(corpus, usual, place)
    listings[place] = Listing { usual, difference: if is_negated { :negation } else { :number } }
  }
}

// Whether the report, which lists the first place, shows the second too.
fn mentions_both(
  listings: Map<Int, Listing>,
  corpus: Corpus,
  versions: Versions,
  listed: Int,
  place: Int,
) -> Bool {
  listing = listings.get(listed) else panic("it's listed")
  versions.at(corpus, listing.usual) == versions.at(corpus, place)
    or (listings.get(place) is some(own) and not own.difference.is_fact())
}

// Of wordings that are equally common, the closest wins, and then the one with the graver
// difference.
fn find_usual(
  corpus: Corpus,
  versions: Versions,
  wording: Int,
  commoner: [Int],
  min_words: Int,
) -> (Int, Difference)? {
  bag = corpus.visible.bags[wording]
  var best: (Int, Difference)? = none, best_shared = 0
  for other in commoner {
    if best is some((usual, _))
        and versions.places_of(other).size < versions.places_of(usual).size {
      break
    }

    if versions.share_a_snippet(wording, other) { continue }

    // Each copy of a passage may have its own address for a picture, and one is as close as
    // another.
    if best is some((usual, :number)) and corpus.visible.is_same_text(other, usual) { continue }

    shared = bag.shared_with(corpus.visible.bags[other])
    if shared < best_shared { continue }
    difference = compare(corpus, wording, other, min_words) else continue
    if shared == best_shared and best is some((_, gravest)) and Int(gravest) <= Int(difference) {
      continue
    }

    best = (other, difference)
    best_shared = shared
  }

  best
}

// Returns none if the two are too short to be copies of each other.
fn compare(corpus: Corpus, first: Int, second: Int, min_words: Int) -> Difference? {
  (ours, theirs) = (corpus.wordings[first], corpus.wordings[second])
  has_picture = ours.has_picture() or theirs.has_picture()
  for_facts = min_words.clamp(if has_picture { 1 } else { 0 }, min_words_for_facts)
  if not are_in_like_passages(corpus, first, second, for_facts) { return none }

  difference = entries.classify(ours.prose.text, theirs.prose.text)
  is_listed = if not difference.is_fact() {
    false
  } else if has_picture
      and not entries.classify(ours.visible_text(), theirs.visible_text()).is_fact() {
    // Any two screenshots differ by a number, and short steps are often alike by chance.
    are_in_like_passages(corpus, first, second, for_facts, :shared)
  } else {
    true
  }

  if is_listed or are_in_like_passages(corpus, first, second, min_words) {
    difference
  } else {
    none
  }
}

// Which of a block's words count toward a passage.
type Counted = all | shared

fn count_words(corpus: Corpus, ours: Int, theirs: Int, counted: Counted) -> Int {
  corpus.wordings[ours].visible_word_count - match counted {
    :all => 0
    :shared => corpus.visible.bags[ours].missing_from(corpus.visible.bags[theirs])
  }
}

// A short step counts as a copy only if the blocks around it are alike too.
fn are_in_like_passages(
  corpus: Corpus,
  first: Int,
  second: Int,
  min_words: Int,
  counted: Counted = :all,
) -> Bool {
  wanted = min_words
    - max(count_words(corpus, first, second, counted), count_words(corpus, second, first, counted))
  corpus.wordings[first].places.any(here => corpus.wordings[second].places.any(there => {
    like_words(corpus, here, there, -1, wanted, counted)
        + like_words(corpus, here, there, 1, wanted, counted)
      >= wanted
  }))
}

// Walks away from two places while the blocks are alike, and counts words until it has enough.
fn like_words(
  corpus: Corpus,
  here: Int,
  there: Int,
  direction: Int,
  wanted: Int,
  counted: Counted,
) -> Int {
  var words = 0
  for distance in 1..(here - there).abs() {
    (ours, theirs) = (here + direction * distance, there + direction * distance)
    later = if direction < 0 { 1 } else { 0 }
    if words >= wanted
        or not corpus.continues(ours + later)
        or not corpus.continues(theirs + later) {
      break
    }

    if not corpus.visible_bag_at(ours).is_like(corpus.visible_bag_at(theirs)) { break }
    words += count_words(
      corpus,
      corpus.places[ours].wording,
      corpus.places[theirs].wording,
      counted,
    )
  }

  words
}

fn classify_in_passage(passages: Passages, usual: Int, wording: Int) -> Difference {
  if passages.gists[wording].opposes(passages.gists[usual]) { return :negation }
  entries.classify(
    passages.corpus.wordings[usual].prose.text,
    passages.corpus.wordings[wording].prose.text,
  )
}

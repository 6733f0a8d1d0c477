// The passes that find changed facts only look at commoner blocks, and a tie goes by the files'
// names. This looks at all the copies of each listed block, so that it's shown beside the closest.
import ./entries { Difference }
import ./like_blocks
import ./likeness
import ./listings { Listing, Listings }
import ./passages { Passages }
import ./ranking { Ranking, Standing }
import ./versions { Versions }

// Finds the copies that a block could be listed against.
pub data Rivals { passages: Passages, versions: read Versions, ranking: read Ranking }

// How one wording differs from each other one, which is the same for all of its places.
type Compared = Map<Int, Difference?>

// The rarest go first, so that they're listed against the commoner ones and not the other way.
pub fn Rivals.prefer_closest(self, edit listings: Listings) {
  (corpus, gists, commonest_first) = (@passages.corpus, @passages.gists, @ranking.commonest_first)
  var is_listed = List.filled(corpus.places.size, false), index = likeness.Index()
  for place, listing in listings { is_listed[place] = listing.difference.is_fact() }
  for wording in commonest_first { _ = index.add(@ranking.keys[wording]) }

  for _, wording in reverse commonest_first {
    ours = gists[wording]
    distances = corpus.wordings[wording].places
      .filter(place => is_listed[place])
      .map(place => (place, @distance(place, listings[place].usual)))
    farthest = distances.map(((_, distance)) => distance).max() else continue
    if farthest == 0 { continue }

    candidates = index.find(@ranking.keys[wording].sought)
    ranks = candidates.filter(rank => ours.least_distance(gists[commonest_first[rank]]) < farthest)
    others = @ranking.closest_first(ours, ranks, gists)
    var compared: Compared = Map()
    for (place, distance) in distances {
      closer = others[..others.partition_point(other => ours.distance(gists[other]) < distance)]
      closest = @first_among(closer, place, edit compared) else continue
      if is_listed[closest.usual] and @shows(closest.usual, listings[closest.usual], place) {
        unlisted = candidates
          .flat_map(
            rank => @at_wording(
              commonest_first[rank],
              place,
              edit compared,
              there => not is_listed[there],
            )
          )
          .filter(each => not @is_unrelated(each.usual, place))

        @turn_around(edit listings, edit is_listed, place, unlisted)
      } else {
        listings[place] = closest
      }
    }
  }

  listings.retain((place, listing) => is_listed[place] or not listing.difference.is_fact())
}

fn Rivals.distance(self, first: Int, second: Int) -> Int {
  @passages.gist_at(first).distance(@passages.gist_at(second))
}

fn Rivals.is_unrelated(self, factless: Int, other: Int) -> Bool {
  @passages.gist_at(factless).is_unrelated_to(@passages.gist_at(other))
}

fn Rivals.version_at(self, place: Int) -> Int { @versions.at(@passages.corpus, place) }

fn Rivals.standing_at(self, place: Int) -> Standing {
  @ranking.standings[@passages.corpus.places[place].wording]
}

// Whether a copy is listed against this place, or one that stands for it, and will stay so.
fn Rivals.shows(self, copy_at: Int, listing: Listing, place: Int) -> Bool {
  is_final =
    @standing_at(place).is_ahead_of(@standing_at(copy_at)) or @distance(copy_at, listing.usual) == 0
  is_final
    and @version_at(listing.usual) == @version_at(place)
    and @distance(listing.usual, place) == 0
}

// A block that its closest copy's entry shows needs none of its own, except to tell of its unlisted
// copies. So those are listed against it instead, unless one is commoner. Then it's listed against
// the closest of them.
fn Rivals.turn_around(
  self,
  edit listings: Listings,
  edit is_listed: [Bool],
  place: Int,
  unlisted: [Listing],
) {
  is_needed =
    unlisted.any(each => not @standing_at(each.usual).is_ahead_only_by_name(@standing_at(place)))
  if is_needed {
    listings[place] = unlisted.min_by(
      each => (@distance(place, each.usual), @standing_at(each.usual).sort_key())
    ) else panic("one is unlisted")
    return
  }

  is_listed[place] = false
  for each in unlisted {
    listings[each.usual] = Listing { ..each, usual: place }
    is_listed[each.usual] = true
  }
}

fn Rivals.first_among(self, wordings: [Int], place: Int, edit compared: Compared) -> Listing? {
  for other in wordings {
    if @at_wording(other, place, edit compared, _ => true).first() is some(listing) {
      return listing
    }
  }

  none
}

// Returns the wanted places of another wording that either pass would take for copies of this
// place, with a changed fact.
fn Rivals.at_wording(
  self,
  other: Int,
  place: Int,
  edit compared: Compared,
  is_wanted: fn(Int) -> Bool,
) -> List<Listing> {
  (corpus, gists) = (@passages.corpus, @passages.gists)
  wording = corpus.places[place].wording
  wanted = corpus.wordings[other].places.filter(is_wanted)
  if wanted.is_empty() or @versions.share_a_snippet(wording, other) { return [] }

  if gists[wording].may_differ_by_facts(gists[other]) {
    sharing = wanted.filter(there => @passages.would_share(place, there))
    if not sharing.is_empty() {
      difference = @passages.classify(other, wording)
      if difference.is_fact() { return sharing.map(usual => Listing { usual, difference }) }
    }
  }

  if not corpus.visible.bags[wording].is_like(corpus.visible.bags[other]) { return [] }
  difference = compared.get_or_insert_by(
    other,
    () => like_blocks.compare(corpus, wording, other, @passages.limits.min_words),
  ) else return []
  if difference.is_fact() { wanted.map(usual => Listing { usual, difference }) } else { [] }
}

// A block with no fact and only a name in common is a last resort, for a fact with no other copy.
pub fn Rivals.drop_unrelated(self, edit listings: Listings) {
  var shown = Set<Int>()
  for place, listing in listings {
    is_related = not (@is_unrelated(place, listing.usual) or @is_unrelated(listing.usual, place))
    if listing.difference.is_fact() and is_related {
      shown.extend([@version_at(place), @version_at(listing.usual)])
    }
  }

  listings.retain((place, listing) => {
    not (listing.difference.is_fact()
      and @is_unrelated(place, listing.usual)
      and shown.has(@version_at(listing.usual)))
  })
}

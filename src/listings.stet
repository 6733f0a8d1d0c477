// What the passes in near_copies.stet work on, before places are grouped into entries.
import ./entries { Difference }

// The place that a block is listed against, and why.
pub data Listing {
  usual: Int,
  difference: Difference,

  // A fact can keep a block out of a snippet though it hasn't changed, as for two different links
  // with "v2" in them.
  is_held_back: Bool = false,
}

// By the place that's listed. The report's entries are in the order that these were first added.
pub type Listings = Map<Int, Listing>

pub fn held_back_places(listings: Listings) -> Set<Int> {
  Set.of(listings.filter_map((place, listing) => if listing.is_held_back {
    some(place)
  } else {
    none
  }))
}

// What the passes in near_copies.stet work on, before places are grouped into entries.
import ./entries { Difference }

// The place that a block is listed against, and why.
pub data Listing { usual: Int, difference: Difference }

// By the place that's listed. The report's entries are in the order that these were first added.
pub type Listings = Map<Int, Listing>

// A range of bytes in a text.
pub data Range { start: Int, end: Int }

// Whether any of these ranges, which are in order, has a byte from `start` up to `end`.
pub fn overlaps(ranges: [Range], start: Int, end: Int) -> Bool {
  ranges.get(ranges.partition_point(range => range.end <= start)) is some(next) and next.start < end
}

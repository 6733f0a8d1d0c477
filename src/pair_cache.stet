// Remembers an answer for pairs of items that are in the same group. It has a cell for each such
// pair, unless there are too many. Then pairs share cells, and the last one to be put there stays.
pub type PairCache<T> {
  rows: List<Int>,         // for each item, the number of its first pair
  columns: List<Int>,      // and its position in its group
  bits: Bits,              // of a pair's number that choose its cell
  cells: List<(u32, T)?>,  // each has the rest of the number
}

type Bits = Int where 0 <= it <= 30

// It takes the group of each item, and has at most 2^bits cells.
pub fn PairCache.new<T: Copy>(groups: [Int], bits: Bits) -> PairCache<T> {
  var sizes = Map<Int, Int>(), rows = List<Int>(), columns = List<Int>(), pairs = 0
  for group in groups {
    columns.push(sizes.get(group) else 0)
    sizes.increment(group)
  }

  for group in groups {
    rows.push(pairs)
    pairs += sizes[group]
  }

  PairCache { rows, columns, bits, cells: List.filled(min(pairs, 1 << bits), none) }
}

fn PairCache.locate(self, first: Int, second: Int) -> (Int, u32) {
  pair = @rows[first] + @columns[second]
  (pair & ((1 << @bits) - 1), u32(pair >> @bits))
}

pub fn PairCache.get(self, first: Int, second: Int) -> read T? {
  (cell, rest) = @locate(first, second)
  if @cells[cell] is some((held, answer)) and held == rest { answer } else { none }
}

pub fn PairCache.put(edit self, first: Int, second: Int, take answer: T) {
  (cell, rest) = @locate(first, second)
  @cells[cell] = (rest, answer)
}

type Item = Int where 0 <= it < 6
type FewBits = Bits where it <= 6

test "a pair never gets another's answer, and keeps its own if there's room" (
  groups: [Bool; 6],
  pairs: List<(Item, Item)>,
  bits: FewBits,
) {
  var cache =
    PairCache.new<(Int, Int)>(groups.map(is_second => if is_second { 1 } else { 0 }), bits)
  var known = Set<(Int, Int)>()
  for (first, second) in pairs {
    if groups[first] != groups[second] { continue }
    if cache.get(first, second) is some(answer) {
      expect answer == (first, second)
    } else {
      expect bits < 6 or not known.has((first, second))
    }

    cache.put(first, second, (first, second))
    known.add((first, second))
  }
}

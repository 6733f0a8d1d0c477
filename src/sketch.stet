// A set of ids in a few words of memory. It may mistake one id for another, but it's far quicker to
// ask than a Set, which matters among thousands of look-alike blocks.
pub type Sketch { bits: [u64; 4] = [0; 4] }

pub fn Sketch.of(ids: [Int]) -> Sketch {
  var sketch = Sketch {}
  for id in ids { sketch.add(id) }
  sketch
}

pub fn Sketch.add(edit self, id: Int) { @bits[word_of(id)] |= bit_of(id) }

// It has at least this many ids.
pub fn Sketch.least_size(self) -> Int { @bits[..].sum(word => word.count_ones()) }

fn word_of(id: Int) -> Int { (id >> 6) & 3 }

fn bit_of(id: Int) -> u64 { u64(1) << (id & 63) }

pub fn Sketch.may_have(self, id: Int) -> Bool { (@bits[word_of(id)] & bit_of(id)) != 0 }

// The other lacks at least this many of our ids.
pub fn Sketch.surely_missing_from(self, other: Sketch) -> Int {
  var count = 0
  for at, word in @bits { count += (word & ~other.bits[at]).count_ones() }
  count
}

test "a sketch never denies an id, or counts too many as missing" (
  ours: List<Int>,
  theirs: List<Int>,
) {
  expect ours.all(id => Sketch.of(ours).may_have(id))
  expect Sketch.of(ours).least_size() <= Set.of(ours).size
  expect Sketch.of(ours).surely_missing_from(Sketch.of(theirs))
    <= Set.of(ours).difference(Set.of(theirs)).size
}

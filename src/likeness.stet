// Finds the texts that are alike, without comparing every pair.
import graph
import ./meaning

// A text's distinct words, apart from numbers and negations, so that texts which differ only by
// those are as alike as can be. Each word is given by its rank, and the rarest come first.
pub type Bag { ranks: List<Int> }

pub fn bags(texts: [Str]) -> List<Bag> {
  var frequencies = Map<Text, Int>(), word_sets = List<Set<Text>>()
  for text in texts {
    var words = Set.of(meaning.words(text).filter(word => meaning.is_neutral(word)))
    if words.is_empty() { words.add("") }  // So "30" is like "60".
    for word in words { frequencies.increment(word) }
    word_sets.push(words)
  }

  var ranks = Map<Text, Int>()
  for rank, entry in frequencies.entry_list().sorted_by(entry => entry.value) {
    ranks[entry.key] = rank
  }

  word_sets.map(words => {
    Bag { ranks: words.map(word => ranks.get(word) else panic("every word has a rank")).sorted() }
  })
}

pub fn Bag.shared_with(self, other: Bag) -> Int {
  var count = 0, ours = 0, theirs = 0
  while ours < @ranks.size and theirs < other.ranks.size {
    (our_rank, their_rank) = (@ranks[ours], other.ranks[theirs])
    if our_rank == their_rank { count += 1 }
    if our_rank <= their_rank { ours += 1 }
    if our_rank >= their_rank { theirs += 1 }
  }

  count
}

pub fn Bag.missing_from(self, other: Bag) -> Int { @ranks.size - @shared_with(other) }

fn Bag.words_needed(self) -> Int { max(@ranks.size * 2 / 3, 1) }

// How many of its words another text may lack, and still be like it.
pub fn Bag.spare_words(self) -> Int { @ranks.size - @words_needed() }

// Two texts are alike if they share two thirds of the longer one's words.
pub fn Bag.is_like(self, other: Bag) -> Bool {
  needed = max(@words_needed(), other.words_needed())
  min(@ranks.size, other.ranks.size) >= needed and @shared_with(other) >= needed
}

// Bags that are alike must have one of these in common.
pub fn Bag.rarest(self) -> [Int] { @ranks.first_items(@spare_words() + 1) }

// It numbers the texts from 0, in the order that they're added.
pub type Index {
  holders: Map<Int, List<Int>> = Map(),
  searches: Int = 0,
  last_found_by: List<Int> = [],  // for each text, the number of a search
}

pub fn Index.new() -> Index { Index {} }

// What a text is found by, and what it finds others by.
pub data Keys { held: List<Int>, sought: List<Int> }

// Returns the earlier texts that hold a key that this one seeks.
pub fn Index.add(edit self, keys: Keys) -> List<Int> {
  earlier = @find(keys.sought)
  for key in keys.held { @holders.get_or_insert(key, []).push(@last_found_by.size) }
  @last_found_by.push(0)
  earlier
}

// Returns the texts that have one of these keys.
pub fn Index.find(edit self, keys: [Int]) -> List<Int> {
  @searches += 1
  var found = List<Int>()
  for key in keys {
    holders = @holders.get(key) else continue
    for text in holders {
      if replace(edit @last_found_by[text], @searches) != @searches { found.push(text) }
    }
  }

  found
}

// Numbers the family of each text. Texts that are alike, or have the same shape, are in one family.
pub fn families(all: [Bag], shapes: [Text]) -> List<Size> {
  require shapes.size == all.size

  var joined = graph.UnionFind.new(), first_with_shape = Map<Text, Int>()
  for at, shape in shapes {
    _ = joined.union(at, first_with_shape.get_or_insert(shape, at))
  }

  var index = Index(), first_with_words = Map<List<Int>, Int>()
  for at, bag in all {
    // Screenshots can have the same words by the thousand, so the first stands for the rest.
    first = first_with_words.get_or_insert(bag.ranks, at)
    _ = joined.union(at, first)
    keys: List<Int> = if first == at { bag.rarest() } else { [] }
    for other in index.add(Keys { held: keys, sought: keys }) {
      if joined.find(other) != joined.find(at) and bag.is_like(all[other]) {
        _ = joined.union(at, other)
      }
    }
  }

  joined.labels(all.size)
}

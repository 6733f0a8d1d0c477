fn are_alike(first: Str, second: Str) -> Bool {
  both = bags([first, second])
  both[0].is_like(both[1])
}

test "texts are alike if they share most of their words, apart from numbers and negations" {
  expect are_alike("Open Acme and choose your account.", "Open Zen, and pick your account.")
  expect are_alike("Do not wait 30 days.", "Wait two weeks.")
  expect not are_alike("Open Acme and choose your account.", "Close Zen and pick your account.")
}

type Word = Int where 0 <= it < 12

test "the index finds the families that comparing every pair does" (word_lists: List<List<Word>>) {
  texts = word_lists.map(words => words.map(word => "a".repeat(word + 1)).join(" "))
  all = bags(texts.map(text => text[..]))
  var expected = graph.UnionFind.new()
  for i in 0..all.size {
    for j in 0..i {
      if all[i].is_like(all[j]) { _ = expected.union(i, j) }
    }
  }

  found = families(all, texts)
  for i in 0..all.size {
    for j in 0..i {
      expect (found[i] == found[j]) == (expected.find(i) == expected.find(j))
    }
  }
}

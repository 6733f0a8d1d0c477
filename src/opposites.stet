// Keeps the words of many values, to find those that a text has the opposite of.
import ./meaning

// Each map has the number of the first value with a word that has this stem, or negates it.
pub type Opposites { stems: Map<Text, Int> = Map(), negated: Map<Text, Int> = Map() }

pub fn Opposites.new() -> Opposites { Opposites {} }

// The caller numbers the values.
pub fn Opposites.add(edit self, value: Str, number: Int) {
  for word in meaning.words(value) {
    _ = @stems.get_or_insert(meaning.stem(word), number)
    for stem in meaning.negated_stems(word) { _ = @negated.get_or_insert(stem, number) }
  }
}

// Returns the number of a value for each of the text's words that has an opposite here.
pub fn Opposites.find(self, text: Str) -> List<Int> {
  var numbers = List<Int>()
  for word in meaning.words(text) {
    if @negated.get(meaning.stem(word)) is some(number) { numbers.push(number) }
    for stem in meaning.negated_stems(word) {
      if @stems.get(stem) is some(number) { numbers.push(number) }
    }
  }

  numbers
}

test "an opposite is found either way round, in any of its forms" {
  var kept = Opposites()
  for number, value in ["Share", "Lock it", "hidden files"] { kept.add(value, number) }
  expect kept.find("Unlocked or shown") == [1, 2] and kept.find("Lock and hide") == []
}

// Made-up words that are read in place of something else. Each has to pass for one ordinary name
// that no article has. So it has only letters and begins with a capital, and the q at each end
// keeps a prefix or an ending from being taken off it.
import ./meaning

pub const picture = "Qpictureq"
pub const blank = "Qblankq"

test "a stand-in is one word, which is no fact and is its own stem" {
  [word] = meaning.words(each(picture, blank)) else panic("it's several words")
  expect meaning.is_neutral(word) and meaning.negated_stems(word).is_empty()
  expect meaning.stem(word) == word
}

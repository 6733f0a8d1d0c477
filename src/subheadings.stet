// Writers word a subheading to suit its article, so one that looks like another is no sign that
// either is out of date. A changed fact is such a sign, wherever it is.
import ./corpus { Corpus }
import ./entries { NearCopy }

// `held_back` has the places that a number or a negation keeps out of a snippet, though it hasn't
// changed.
pub fn drop_look_alikes(corpus: Corpus, found: [NearCopy], held_back: Set<Int>) -> List<NearCopy> {
  claim every near in result {
    found.has(near) and not is_look_alike(corpus, near, held_back)
  }

  // No writer misses a changed fact, a missing step or a block of another kind.
  claim every near in found {
    if near.difference is :negation | :number | :step
        or (any place in near.places { held_back.has(place) })
        or (any place in near.places { corpus.places.get(place)?.is_subheading != true })
        or corpus.places.get(near.usual)?.is_subheading != true {
      result.has(near)
    }
  }

  found.filter(near => not is_look_alike(corpus, near, held_back))
}

fn is_look_alike(corpus: Corpus, near: NearCopy, held_back: Set<Int>) -> Bool {
  near.difference is :wording | :layout
    and near.places.all(place => corpus.places[place].is_subheading and not held_back.has(place))
    and corpus.places[near.usual].is_subheading
    and near.usuals.all(place => corpus.places[place].is_subheading)
}

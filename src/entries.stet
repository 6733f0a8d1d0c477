// The report's entries for near copies.
import ./changes { Prose }
import ./lines
import ./meaning

// The gravest comes first.
pub type Difference = negation | number | step | wording | layout

pub fn Difference.is_fact(self) -> Bool { self is :negation | :number }

// The first place and the usual one are examples, since others may differ from them by the values
// of blanks.
pub data NearCopy {
  difference: Difference,
  places: List<Int>,
  usual: Int,
  usuals: Frozen<List<Int>>,   // all the copies that it's compared with
  new_usuals: List<Int> = [],  // those of them to name besides, since they were just added
  step: StepChange? = none,
} where (difference is :step) == (step is not none)

// A step of this many blocks is only in the listed places, or only in the usual ones.
pub type StepChange = added(size: Int) | removed(size: Int)

// Says how one block differs from another.
pub fn classify(first: Str, second: Str) -> Difference {
  (our_marker, ours) = lines.cut_marker(first)
  (their_marker, theirs) = lines.cut_marker(second)
  match meaning.conflict(ours, theirs) {
    some(:negation) => :negation
    some(:number) => :number
    none if ours.words().list() == theirs.words().list() => :layout
    none if our_marker != their_marker and Prose(ours).changes_to(Prose(theirs)) is not none =>
      :layout
    none => :wording
  }
}

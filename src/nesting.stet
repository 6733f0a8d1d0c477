// To a writer, a step and all the blocks that are indented below it are one step.
import ./corpus { Corpus }
import ./lines

pub type Nesting {
  sizes: List<Int>,     // for each place, the blocks of the step that begins there, or else 1
  parents: List<Int?>,  // and the step that it's indented below
  pub readonly is_step: List<Bool>,
}

// How a block begins. A step's mark is its bullet, or what follows its number.
data Opening { column: Int, mark: u8?, text_column: Int }

fn Opening.new(block: Str) -> Opening {
  line = lines.split(block).first() else return Opening { column: 0, mark: none, text_column: 0 }
  size = lines.marker_size(line.content)
  Opening {
    column: line.column,
    mark: size.map(end => line.content[end - 1]),
    text_column: line.column + (size else 0) + 1,
  }
}

// Any indentation will do, except that the next step of a list may be a little out of line.
fn Opening.holds(self, other: Opening) -> Bool {
  other.column >= if other.mark == @mark { @text_column } else { @column + 1 }
}

pub fn Nesting.new(corpus: Corpus) -> Nesting {
  openings = corpus.wordings.map(wording => Opening(wording.prose.text))
  var nesting = Nesting { sizes: [], parents: [], is_step: [] }, open = List<Int>()
  for at, place in corpus.places {
    opening = openings[place.wording]
    if not corpus.continues(at) { open.clear() }
    while open.last() is some(step) and not openings[corpus.places[step].wording].holds(opening) {
      _ = open.pop()
    }

    for step in open { nesting.sizes[step] += 1 }
    nesting.sizes.push(1)
    nesting.parents.push(open.last())
    nesting.is_step.push(opening.mark is not none)
    if opening.mark is not none { open.push(at) }
  }

  nesting
}

// What can be added or missing at a place is its block alone, or the whole step. These are their
// sizes in blocks.
pub fn Nesting.sizes_at(self, place: Int) -> List<Int> {
  if @sizes[place] == 1 { [1] } else { [1, @sizes[place]] }
}

// The same for what ends at a place.
pub fn Nesting.sizes_ending_at(self, place: Int) -> List<Int> {
  var sizes: List<Int> = [1], first = place
  while @parents[first] is some(step) and step + @sizes[step] == place + 1 {
    sizes.push(@sizes[step])
    first = step
  }

  sizes
}

// Returns the outermost step that this block is indented below, or else its own place.
pub fn Nesting.outermost(self, place: Int) -> Int {
  var first = place
  while @parents[first] is some(step) { first = step }
  first
}

// Returns the last block of the step that begins here.
pub fn Nesting.last_of(self, place: Int) -> Int { place + @sizes[place] - 1 }

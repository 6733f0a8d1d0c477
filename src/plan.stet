// The snippets that have been chosen so far, and the blocks that they've taken.
import ./draft { Draft }

pub type Plan {
  pub readonly snippets: List<Draft> = [],
  pub readonly is_taken: List<Bool>,     // for each place
  pub readonly is_reserved: List<Bool>,  // and whether an old snippet had it from the start
}
  // No block belongs to two snippets.
  claim every i in 0..@snippets.size {
    every j in 0..i {
      every place: Int {
        not (covers(@snippets[i], place) and covers(@snippets[j], place))
      }
    }
  }
  claim every snippet in @snippets {
    every place: Int {
      if covers(snippet, place) { 0 <= place < @is_taken.size and @is_taken[place] }
    }
  }

  // Only a snippet takes a block, and a new one never takes an old one's.
  claim @is_reserved.size == @is_taken.size
  claim every place in 0..@is_taken.size {
    if @is_reserved[place] {
      @is_taken[place] and every snippet in @snippets { not covers(snippet, place) }
    } else {
      not @is_taken[place] or any snippet in @snippets { covers(snippet, place) }
    }
  }

spec fn covers(draft: Draft, place: Int) -> Bool {
  any start in draft.starts { start <= place < start + draft.length }
}

spec fn is_free(draft: Draft, is_taken: [Bool]) -> Bool {
  every start in draft.starts {
    every place in start..start + draft.length { is_taken.get(place) == false }
  }
}

pub fn Plan.new(is_reserved: [Bool]) -> Plan { Plan { is_taken: is_reserved, is_reserved } }

// Adds the draft, unless one of its blocks has been taken since it was grown.
pub fn Plan.offer(edit self, take draft: Draft) {
  claim @is_reserved == old @is_reserved
  claim @snippets == old @snippets or @snippets == old @snippets + [old draft]
  claim (@snippets.size > old @snippets.size) == is_free(old draft, old @is_taken)

  if draft.starts.any(start => @is_taken[start..start + draft.length].has(true)) { return }
  for start in draft.starts { mark(edit @is_taken, start, start + draft.length) }

  @snippets.push(draft)
}

fn mark(edit is_taken: [Bool], start: Int, end: Int) {
  require 0 <= start <= end <= is_taken.size
  claim every place in 0..is_taken.size {
    is_taken[place] == ((old is_taken)[place] or start <= place < end)
  }

  for place in start..end { is_taken[place] = true }
}

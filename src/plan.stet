// The snippets that have been chosen so far, and the blocks that they've taken.
import ./draft { Draft }

pub type Plan {
  pub readonly snippets: List<Draft> = [],
  pub readonly is_taken: List<Bool>,  // for each place
}

pub fn Plan.new(place_count: Size) -> Plan { Plan { is_taken: List.filled(place_count, false) } }

// Adds the draft, unless one of its blocks has been taken since it was grown.
pub fn Plan.offer(edit self, take draft: Draft) {
  if draft.starts.any(start => @is_taken[start..start + draft.length].has(true)) { return }
  for start in draft.starts {
    for place in start..start + draft.length { @is_taken[place] = true }
  }

  @snippets.push(draft)
}

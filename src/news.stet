// Finds the near copies that matter once articles are added. Writers have seen the others before.
import ./batch { Batch }
import ./entries { NearCopy }
import ./near_copies
import ./plan { Plan }
import ./search { Limits }
import ./stale_copies

pub fn find(batch: Batch, plan: Plan, limits: Limits) -> List<NearCopy> {
  // No entry that involves a new article is lost on the way.
  claim last near_copies.find(batch.corpus) returned found
    and last keep_new(batch, found) returned all
    and identical(result[..all.size], all)

  kept = keep_new(batch, near_copies.find(batch.corpus, plan, limits, batch.columns()))
  kept + stale_copies.find(batch, mark_told(batch, kept))
}

// Says for each place whether it's listed for a changed fact, or old text is listed against it.
fn mark_told(batch: Batch, found: [NearCopy]) -> List<Bool> {
  var is_told = List.filled(batch.corpus.places.size, false)
  for near in found {
    if not near.difference.is_fact() { continue }
    for place in near.places + near.new_usuals { is_told[place] = true }
    if not near.places.all(place => batch.is_new_at(place)) { is_told[near.usual] = true }
  }

  is_told
}

spec fn involves_new(batch: Batch, near: NearCopy) -> Bool {
  (any place in near.places { batch.is_new_at(place) })
    or any place in near.usuals.value { batch.is_new_at(place) }
}

// Where old text is listed against new, the entry names the new copies, which it would only count.
fn keep_new(batch: Batch, found: [NearCopy]) -> List<NearCopy> {
  claim every near in result { involves_new(batch, near) }
  claim every near in found {
    if involves_new(batch, near) {
      any kept in result {
        identical(NearCopy { ..kept, new_usuals: near.new_usuals }, near)
      }
    }
  }

  var kept = List<NearCopy>()
  for near in found {
    if near.places.any(place => batch.is_new_at(place))
        or near.usuals.any(place => batch.is_new_at(place)) {
      kept.push(NearCopy { ..near, new_usuals: unnamed_new_usuals(batch, near) })
    }
  }

  kept
}

fn unnamed_new_usuals(batch: Batch, near: NearCopy) -> List<Int> {
  if near.places.all(place => batch.is_new_at(place)) { return [] }
  near.usuals.filter(place => place != near.usual and batch.is_new_at(place))
}

// Finds repeated runs of blocks, and chooses among those that overlap by the words that they save.
import cli
import ./corpus { Corpus }
import ./draft { Draft, Starts }
import ./exact_runs
import ./plan { Plan }

pub data Limits {
  min_words: Size = 10,  // the shortest passage to share
  max_blanks: Size = 3,  // the most blanks in one snippet
}

pub Limits is cli.Cli

// A seed is a set of places at which copies of a run might begin. This is the best draft from one.
data Candidate { seed: Int, draft: Draft }

fn Candidate.rank(self) -> (Int, Int) { (-@draft.words_saved(), @seed) }

fn is_better(first: Candidate, second: Candidate) -> Bool { first.rank() < second.rank() }

pub fn choose(corpus: Corpus, limits: Limits) -> Plan {
  claim every snippet in result.snippets {
    snippet.starts.size >= 2 and snippet.blanks.size <= limits.max_blanks
  }

  choose_around(corpus, List.filled(corpus.places.size, false), limits)
}

// Takes the draft that saves most, again and again. A draft that has lost blocks to a better one is
// dropped when its turn comes, and its seed competes again with what's left.
pub fn choose_around(corpus: Corpus, is_reserved: [Bool], limits: Limits) -> Plan {
  claim result.is_reserved == is_reserved
  claim every snippet in result.snippets {
    snippet.starts.size >= 2 and snippet.blanks.size <= limits.max_blanks
  }

  seeds = find_seeds(corpus)
  var plan = Plan(is_reserved), queue = Heap<Candidate>()
  for seed, starts in seeds {
    draft = best_draft(corpus, plan.is_taken, starts, limits) else continue
    queue.push(Candidate { seed, draft }, is_better)
  }

  while queue.pop(is_better) is some(candidate) {
    invariant every waiting in queue.items() { waiting.draft.max_blanks == limits.max_blanks }

    plan.offer(candidate.draft)
    draft = best_draft(corpus, plan.is_taken, seeds[candidate.seed], limits) else continue
    queue.push(Candidate { seed: candidate.seed, draft }, is_better)
  }

  plan
}

// Each wording is a seed as well as its family, so that looser relatives can't hide exact copies.
fn find_seeds(corpus: Corpus) -> List<Starts> {
  places = List.filled_by(corpus.places.size, place => place)
  var seeds = Set.of(places.group_by(place => corpus.branch_at(place)).values())
  for wording in corpus.wordings { seeds.add(wording.places) }
  seeds.keys()
}

fn best_draft(corpus: Corpus, is_taken: [Bool], seed: Starts, limits: Limits) -> Draft? {
  claim if result is some(found) { found.max_blanks == limits.max_blanks }

  loose = best_with_blanks(corpus, is_taken, seed, limits)
  to_beat = loose?.words_saved() else 0
  run = exact_runs.best(corpus, is_taken, seed, limits.min_words, to_beat) else return loose
  regrown(corpus, is_taken, run.starts, run.length, limits)
}

fn best_with_blanks(corpus: Corpus, is_taken: [Bool], seed: Starts, limits: Limits) -> Draft? {
  claim if result is some(found) { found.max_blanks == limits.max_blanks }

  widest = try explore(corpus, is_taken, seed, limits)

  // Every copy pays for a blank, so it may be better to leave out the few that need it.
  var best = copy widest
  for values in widest.blanks {
    narrower = explore(corpus, is_taken, widest.majority(values), limits) else continue
    if narrower.words_saved() > best.words_saved() { best = narrower }
  }

  best
}

// Grows the copies together until they divide, and then each group in turn.
fn explore(corpus: Corpus, is_taken: [Bool], seed: Starts, limits: Limits) -> Draft? {
  claim if result is some(found) { found.max_blanks == limits.max_blanks }

  var pending: List<Starts> = [seed], best: (Starts, Int)? = none, most_saved = 0
  while pending.pop() is some(starts) {
    var draft = Draft.of(starts, limits.max_blanks) else continue
    loop {
      if draft.grow(corpus, is_taken) is :divided(groups) {
        pending.extend(groups)
        break
      }

      if draft.words_saved() > most_saved and draft.is_worthwhile(corpus, limits.min_words) {
        best = (starts, draft.length)
        most_saved = draft.words_saved()
      }
    }
  }

  // Growing the winner again is cheaper than copying its text each time that it takes the lead.
  (starts, length) = try best
  regrown(corpus, is_taken, starts, length, limits)
}

fn regrown(corpus: Corpus, is_taken: [Bool], starts: Starts, length: Int, limits: Limits) -> Draft {
  claim result.max_blanks == limits.max_blanks

  var winner = Draft.of(starts, limits.max_blanks) else panic("a run has two copies")
  for _ in 0..length {
    if winner.grow(corpus, is_taken) is not :grown { panic("the copies agree this far") }
  }

  winner
}

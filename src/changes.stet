// Lines up versions of a block, and finds the slots in which they differ.
import diff
import ./tokens { Token }

pub type Prose { pub readonly text: Text, pub readonly tokens: List<Token> }

pub fn Prose.new(text: Str) -> Prose { Prose { text, tokens: tokens.split(text) } }

// A text in which nothing may be replaced.
pub fn Prose.verbatim(text: Str) -> Prose { Prose { text, tokens: [] } }

// The text with its names and labels masked, which matches steps too short to share many words.
pub fn Prose.shape(self) -> Text {
  if @tokens.is_empty() { return @text }
  var shape = ""
  for at, token in @tokens {
    if token.kind is not :whole | :joiner and not @is_capitalized(at) {
      shape.add("{@token_text(at)} ")
    } else if not shape.ends_with("?") {
      shape.add("?")
    }
  }

  shape
}

// What no blank can replace. Two texts can share a snippet only if they agree in this.
pub fn Prose.skeleton(self) -> Text {
  if @tokens.is_empty() { return @text }
  fixed = @tokens.filter(token => token.kind is :fixed | :fact)
  fixed.map(token => @text[token.start..token.end]).join(" ")
}

// Replaces a range of bytes in the original.
pub data Change { start: Int, end: Int, text: Text }

// The items from `start` up to `end`.
pub data Stretch { start: Int, end: Int }

pub fn Stretch.size(self) -> Int { @end - @start }

pub fn Stretch.is_empty(self) -> Bool { @start == @end }

fn Prose.token_text(self, at: Int) -> Str { @text[@tokens[at].start..@tokens[at].end] }

pub fn Prose.token_texts(self) -> List<Str> { @tokens.map(token => @text[token.start..token.end]) }

// Returns the changes that turn this into the other, or none if blanks can't express them.
pub fn Prose.changes_to(self, other: Prose) -> List<Change>? {
  var changes = List<Change>(), our_done = 0, their_done = 0
  for (removed, added) in differing_stretches(@token_texts(), other.token_texts()) {
    (left, right) = if removed.is_empty() {
      try other.widen_to_name(added)
    } else if added.is_empty() {
      try @widen_to_name(removed)
    } else {
      (0, 0)
    }

    (start, end) = try @value_range(removed.start - left, removed.end + right)
    (their_start, their_end) = try other.value_range(added.start - left, added.end + right)
    between = try @text.slice(our_done, start)
    if other.text.slice(their_done, their_start) != between { return none }

    changes.push(Change { start, end, text: other.text[their_start..their_end] })
    our_done = end
    their_done = their_end
  }

  if @text[our_done..] == other.text[their_done..] { changes } else { none }
}

// Beyond this many items, a full comparison is quicker than looking for each in the other list.
const max_short_size = 24

pub fn differing_stretches<T: Key>(ours: [T], theirs: [T]) -> List<(Stretch, Stretch)> {
  is_short = max(ours.size, theirs.size) <= max_short_size
  if is_short and stretches_in_order(ours, theirs) is some(stretches) { return stretches }
  stretches_by_diff(ours, theirs)
}

// If the items that both have are in the same order, there's only one way to line them up.
// Otherwise this returns none.
pub fn stretches_in_order<T: Key>(ours: [T], theirs: [T]) -> List<(Stretch, Stretch)>? {
  var stretches = List<(Stretch, Stretch)>(), our_next = 0, their_next = 0
  while our_next < ours.size or their_next < theirs.size {
    (our_start, their_start) = (our_next, their_next)
    if ours.get(our_next) != theirs.get(their_next) {
      while our_next < ours.size and not theirs.has(ours[our_next]) { our_next += 1 }
      while their_next < theirs.size and not ours.has(theirs[their_next]) { their_next += 1 }
      if ours.get(our_next) != theirs.get(their_next) { return none }
      stretches.push(
        (
          Stretch { start: our_start, end: our_next },
          Stretch { start: their_start, end: their_next },
        )
      )
    }

    our_next += 1
    their_next += 1
  }

  stretches
}

fn stretches_by_diff<T: Key>(ours: [T], theirs: [T]) -> List<(Stretch, Stretch)> {
  var steps = diff.items(ours, theirs)
  steps.push(:same(ours.size, theirs.size))

  var stretches = List<(Stretch, Stretch)>(), our_next = 0, their_next = 0
  for step in steps {
    :same(our_at, their_at) = step else continue
    if our_at > our_next or their_at > their_next {
      stretches.push(
        (Stretch { start: our_next, end: our_at }, Stretch { start: their_next, end: their_at })
      )
    }

    our_next = our_at + 1
    their_next = their_at + 1
  }

  stretches
}

fn Prose.is_capitalized(self, at: Int) -> Bool {
  @tokens.get(at)?.kind is some(:word) and tokens.has_capital(@token_text(at))
}

// A blank is never empty, so extra words fit only as part of a name, as in "Acme" and "Acme Pro".
// Returns how many tokens to take in on the left and on the right.
fn Prose.widen_to_name(self, extra: Stretch) -> (Int, Int)? {
  if not @is_capitalized(extra.end - 1) { return none }

  // A sentence's first word has a capital whether or not it's a name.
  left_begins_sentence = @tokens.get(extra.start - 2)?.kind is not some(:word)
  match (@is_capitalized(extra.start - 1), @is_capitalized(extra.end)) {
    (true, true) if left_begins_sentence => (0, 1)
    (true, _) => (1, 0)
    (false, true) => (0, 1)
    (false, false) => none
  }
}

// Returns the bytes that these tokens cover, if they may fill a blank.
fn Prose.value_range(self, start: Int, end: Int) -> (Int, Int)? {
  if not tokens.is_value(@tokens[start..end]) { return none }
  (@tokens[start].start, @tokens[end - 1].end)
}

// A range of bytes in the original, with what each version has there.
pub data Slot { start: Int, end: Int, values: List<Text> = [] }

// Each version is given by its changes to the original. Changes that overlap share a slot.
pub fn slots(original: Str, versions: [List<Change>]) -> List<Slot> {
  var found = List<Slot>()
  ranges = versions.flat_map(changes => changes.map(change => (change.start, change.end)))
  for (start, end) in ranges.sorted() {
    if edit found.last() is some(last) and start <= last.end {
      last.end = max(last.end, end)
    } else {
      found.push(Slot { start, end })
    }
  }

  for edit slot in found {
    slot.values = versions.map(changes => changed(original, changes, slot.start, slot.end))
  }

  found
}

fn changed(original: Str, changes: [Change], start: Int, end: Int) -> Text {
  var text = "", done = start
  for change in changes {
    if change.start < start or change.end > end { continue }
    text.add(original[done..change.start])
    text.add(change.text)
    done = change.end
  }

  text + original[done..end]
}

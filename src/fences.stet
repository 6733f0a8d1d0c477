// Finds the line that closes a fenced code sample. In a step, a line that's indented too little may
// be more of the sample, or else show that it was left open and the next fence isn't its own.
import ./lines { Item, Line, code_indent }

// Takes the lines below the opening one, and the list items that the sample is in. Returns none if
// it was left open.
pub fn find_closer(below: [Line], fence: Str, items: [Item]) -> Int? {
  margin = items.last()?.margin else 0
  outside = try below.find_where(line => line.is_outside(margin) or closes(line, fence, margin))
  if not below[outside].is_outside(margin) { return outside }

  at = outside + try find_like_fence(below[outside..], fence, margin)
  if closes(below[at], fence, margin) and not opens_another(below, at, items) { at } else { none }
}

fn closes(line: Line, fence: Str, margin: Int) -> Bool {
  line.column < margin + code_indent and line.closes(fence)
}

// A sample with the other kind of fence may show ours, so it's passed over.
fn find_like_fence(all: [Line], fence: Str, margin: Int) -> Int? {
  var at = 0
  while all.get(at) is some(line) {
    if line.column < margin + code_indent and fence_of(line) is some(found) {
      if found.starts_with(fence) { return at }
      if found[0] != fence[0]
          and all[at + 1..].find_where(later => later.closes(found)) is some(size) {
        at += size + 1
      }
    }

    at += 1
  }

  none
}

// It may follow a step's number or bullet.
fn fence_of(line: Line) -> Str? { line.after_markers().fence() }

// A bare fence could open a sample or close one. Three clues suggest that it opens one, and any one
// of them can mislead, so it takes two.
fn opens_another(below: [Line], at: Int, items: [Item]) -> Bool {
  margin = items.last()?.margin else 0
  is_introduced = below[..at].any(line => line.is_outside(margin) and is_step(line, items))
    or (below[at].is_outside(margin) and below.get(at - 1) is some(above) and leads_in(above))
  has_code_below =
    below.get(at + 1) is some(next) and not next.is_blank() and not is_step(next, items)
  if is_introduced == has_code_below { is_introduced } else { fences_pair_up(below[at..]) }
}

fn leads_in(line: Line) -> Bool { line.is_blank() or line.content.trim_end().ends_with(":") }

// A bullet counts only if the list has the same one, since code has lines that begin with "-".
fn is_step(line: Line, items: [Item]) -> Bool {
  lines.marker_size(line.content) is some(size)
    and (size > 1 or items.any(item => item.bullet == line.content[0]))
}

// Whether each sample here is closed, as far as the first fence that can only open one.
fn fences_pair_up(all: [Line]) -> Bool {
  var open: Str? = none
  for line in all {
    found = fence_of(line) else continue
    if open is some(fence) and not found.starts_with(fence) { continue }
    if not line.closes(found) { return open is none }
    open = if open is none { found } else { none }
  }

  open is none
}

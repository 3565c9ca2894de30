// Says when a line is unique, and which of several copies it may be taken for. Only claims use
// this, and it shares only the tokens and their blurring with the search in compare.stet.
import ./capture { Capture }
import ./tokens
import ./values { blur_number }

// A line's pattern is its tokens, with its numbers blurred.
pub spec data Lines { texts: List<List<u8>>, patterns: List<List<u8>> }

pub spec fn lines_in(capture: Capture) -> Lines {
  Lines { texts: capture.texts(), patterns: capture.lines.map(line => with_numbers_blurred(line)) }
}

pub spec fn with_numbers_blurred(line: Str) -> List<u8> {
  tokens.split(line).map(token => blur_number(token)).join(" ")
}

// An *anchor* is a line that appears exactly once in each capture, and isn't blank.
pub spec fn is_anchor(before: [List<u8>], was: Int, after: [List<u8>], now: Int) -> Bool {
  is_unique(before, was) and is_unique(after, now) and before[was] == after[now]
}

pub spec fn is_unique(texts: [List<u8>], at: Int) -> Bool {
  0 <= at < texts.size
    and texts[at].size > 0
    and every other, text in texts { other == at or text != texts[at] }
}

// These two lines fit each other better than either fits any other copy.
pub spec fn is_clear_choice(older: Lines, was: Int, newer: Lines, now: Int) -> Bool {
  opaque

  (before, after) = (older.texts, newer.texts)
  (every other, text in after {
    if other != now and after.get(now) == some(text) {
      fits_better(older, newer, (was, now), (was, other), 0)
    }
  })
    and (every twin, text in before {
      if twin != was and before.get(was) == some(text) {
        fits_better(older, newer, (was, now), (twin, now), 0)
      }
    })
}

// One pair of lines has to be better on one side, and no worse on the other. Blocks are given by
// their first lines, and `extra_lines` counts the rest.
pub spec fn fits_better(
  older: Lines,
  newer: Lines,
  pair: (Int, Int),
  rival: (Int, Int),
  extra_lines: Int,
) -> Bool {
  lead_above =
    agreement(older, pair.0, newer, pair.1, -1) - agreement(older, rival.0, newer, rival.1, -1)
  lead_below = agreement(older, pair.0 + extra_lines, newer, pair.1 + extra_lines, 1)
    - agreement(older, rival.0 + extra_lines, newer, rival.1 + extra_lines, 1)
  min(lead_above, lead_below) >= 0 and max(lead_above, lead_below) > 0
}

// Scores what's above two lines if `step` is -1, or what's below them if it's 1. Having the same
// nearest anchor outweighs any number of matching neighbors.
pub spec fn agreement(older: Lines, was: Int, newer: Lines, now: Int, step: Int) -> Int {
  opaque

  (before, after) = (older.texts, newer.texts)
  old_anchor = nearest(anchors_in(before, before, after), was, step)
  new_anchor = nearest(anchors_in(after, before, after), now, step)
  neighbors = matching_run(older.patterns, was, newer.patterns, now, step)
  if old_anchor == new_anchor { before.size + after.size + neighbors } else { neighbors }
}

// Gives each of these lines its number in the older capture, if it's an anchor.
pub spec fn anchors_in(texts: [List<u8>], before: [List<u8>], after: [List<u8>]) -> List<Int?> {
  texts.map(text => anchor_number(before, after, text))
}

spec fn anchor_number(before: [List<u8>], after: [List<u8>], text: [u8]) -> Int? {
  (was, now) = (try before.find(text), try after.find(text))
  if is_anchor(before, was, after, now) { was } else { none }
}

pub spec fn nearest(anchors: [Int?], line: Int, step: Int) -> Int? {
  decreases if step < 0 { line } else { anchors.size - line }
  claim result is none or any at, anchor in anchors {
    anchor == result and if step < 0 { at < line } else { at > line }
  }

  next = if step < 0 { line - 1 } else { line + 1 }
  if 0 <= next < anchors.size { anchors[next] else nearest(anchors, next, step) } else { none }
}

// Counts the neighbors that match, however far they go. The edge of one capture matches the edge of
// the other.
pub spec fn matching_run(a: [List<u8>], in_a: Int, b: [List<u8>], in_b: Int, step: Int) -> Int {
  decreases if step < 0 { in_a + 1 } else { a.size - in_a }

  (next_a, next_b) = if step < 0 { (in_a - 1, in_b - 1) } else { (in_a + 1, in_b + 1) }
  if a.get(next_a) != b.get(next_b) { return 0 }
  if a.get(next_a) is none { 1 } else { 1 + matching_run(a, next_a, b, next_b, step) }
}

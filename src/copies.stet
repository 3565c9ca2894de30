// A new copy of a marker's lines may fit its old neighbors better than its own lines now do, so the
// copies between its anchors are counted too.
import ./capture { Capture, Target }
import ./choice { anchors_in }
import ./compare { Comparison }
import ./matching { Matcher }

// The rule for new copies, as README.md gives it.
pub spec fn has_more_copies(older: Capture, target: Target, newer: Capture, place: Target) -> Bool {
  old_anchors = anchors_in(older.texts(), older.texts(), newer.texts())
  new_anchors = anchors_in(newer.texts(), older.texts(), newer.texts())
  has_changed = newer.text_at(place.whole_lines()) != older.text_at(target.whole_lines())
  extra_lines = target.last - target.first
  was = around(target, old_anchors, counted_in(older, target, older, has_changed), extra_lines)
  now = around(place, new_anchors, counted_in(older, target, newer, has_changed), extra_lines)
  has_no_anchor(old_anchors, target.first, target.last + 1) and now.size > was.size
}

spec fn has_no_anchor(anchors: [Int?], start: Int, end: Int) -> Bool {
  every line, anchor in anchors { anchor is none or not (start <= line < end) }
}

// Once a target's lines have changed, any that match them count as a copy.
spec fn counted_in(
  older: Capture,
  target: Target,
  capture: Capture,
  has_changed: Bool,
) -> List<Int> {
  if has_changed {
    matching.matches_in(older.lines, target, capture.lines)
  } else {
    compare.copies_in(older, target, capture)
  }
}

// The copies that no anchor cuts off from a place.
spec fn around(place: Target, anchors: [Int?], copies: [Int], extra_lines: Int) -> List<Int> {
  copies.filter(first => {
    has_no_anchor(anchors, first, place.first)
      and has_no_anchor(anchors, place.last + 1, first + extra_lines + 1)
  })
}

// If a target's lines have more copies around a place than they had, returns where those start.
pub fn extra_copies(
  comparison: Comparison,
  matcher: Matcher,
  target: Target,
  place: Target,
) -> List<Int>? {
  proved require target.first <= target.last
  claim every older: Capture, newer: Capture {
    if comparison.is_between(older, newer) and matcher.is_between(older, newer) {
      (result is not none) == has_more_copies(older, target, newer, place)
    }
  }

  if comparison.has_anchor(target) { return none }

  (old_copies, new_copies) = if comparison.is_unchanged(target, place) {
    comparison.all_copies(target)
  } else {
    matcher.all_matches(target)
  }

  extra_lines = target.last - target.first
  was = copies_around(target, comparison.old_anchors, old_copies, extra_lines)
  now = copies_around(place, comparison.new_anchors, new_copies, extra_lines)
  if now.size > was.size { now } else { none }
}

fn copies_around(place: Target, anchors: [Int?], copies: [Int], extra_lines: Int) -> List<Int> {
  claim result == around(place, anchors, copies, extra_lines)

  above = anchors[..place.first].find_last_where(anchor => anchor is not none)
  below = anchors[place.last + 1..]
    .find_where(anchor => anchor is not none)
    .map(at => place.last + 1 + at)
  copies.filter(first => {
    not (above is some(top) and first <= top)
      and not (below is some(bottom) and bottom <= first + extra_lines)
  })
}

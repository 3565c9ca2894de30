// A new copy of a marker's lines may fit its old neighbors better than its own lines now do, so the
// copies are counted too. They're counted between *anchors*, which compare.stet calls landmarks.
import ./capture { Capture, Target }
import ./choice { is_landmark }
import ./matching

// The rule for new copies, as README.md gives it.
pub spec fn has_more_copies(older: Capture, target: Target, newer: Capture, place: Target) -> Bool {
  (old_anchors, new_anchors) = (anchors_in(older, newer), anchors_in(newer, older))
  has_changed = newer.text_at(place.whole_lines()) != older.text_at(target.whole_lines())
  extra_lines = target.last - target.first
  was = around(target, old_anchors, copies_in(older, older, target, has_changed), extra_lines)
  now = around(place, new_anchors, copies_in(newer, older, target, has_changed), extra_lines)
  has_no_anchor(old_anchors, target.first, target.last + 1) and now.size > was.size
}

// Says of each line whether it's an anchor.
spec fn anchors_in(capture: Capture, other: Capture) -> List<Bool> {
  range_list(0, capture.lines.size).map(line => is_anchor(capture, line, other))
}

spec fn is_anchor(capture: Capture, line: Int, other: Capture) -> Bool {
  any twin in 0..other.lines.size { is_landmark(capture.texts(), line, other.texts(), twin) }
}

spec fn has_no_anchor(anchors: [Bool], start: Int, end: Int) -> Bool {
  every line, is_one in anchors { not (is_one and start <= line < end) }
}

// The first line of each copy that a capture has of a target's lines.
spec fn copies_in(
  capture: Capture,
  older: Capture,
  target: Target,
  has_changed: Bool,
) -> List<Int> {
  range_list(0, capture.lines.size + 1).filter(first => if has_changed {
    matching.matches_at(older.lines, target, capture.lines, first)
  } else {
    older.text_at(target.whole_lines()).is_prefix_of(capture.texts()[first..])
  })
}

// The copies that no anchor cuts off from a place.
spec fn around(place: Target, anchors: [Bool], copies: [Int], extra_lines: Int) -> List<Int> {
  copies.filter(first => {
    has_no_anchor(anchors, first, place.first)
      and has_no_anchor(anchors, place.last + 1, first + extra_lines + 1)
  })
}

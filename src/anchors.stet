// A new copy of a marker's lines may fit its old neighbors better than its own lines now do, so the
// copies are counted too. They're counted between anchors.
import ./capture { Capture, Target }
import ./cells
import ./choice { is_anchor }
import ./compare { Comparison }
import ./matching { Matcher }
import ./prefixes

// The rule for new copies, as README.md gives it.
pub spec fn has_more_copies(older: Capture, target: Target, newer: Capture, place: Target) -> Bool {
  (old_anchors, new_anchors) = (anchor_flags(older, newer), anchor_flags(newer, older))
  has_changed = newer.text_at(place.whole_lines()) != older.text_at(target.whole_lines())
  extra_lines = target.last - target.first
  was = around(target, old_anchors, copies_in(older, older, target, has_changed), extra_lines)
  now = around(place, new_anchors, copies_in(newer, older, target, has_changed), extra_lines)
  has_no_anchor(old_anchors, target.first, target.last + 1) and now.size > was.size
}

// Says of each line whether it's an anchor.
spec fn anchor_flags(capture: Capture, other: Capture) -> List<Bool> {
  range_list(0, capture.lines.size).map(line => has_twin(capture, line, other))
}

spec fn has_twin(capture: Capture, line: Int, other: Capture) -> Bool {
  any twin in 0..other.lines.size { is_anchor(capture.texts(), line, other.texts(), twin) }
}

spec fn has_no_anchor(anchors: [Bool], start: Int, end: Int) -> Bool {
  every line, is_one in anchors { not (is_one and start <= line < end) }
}

// The first line of each copy that a capture has of a target's lines.
spec fn copies_in(
  capture: Capture,
  older: Capture,
  target: Target,
  has_changed: Bool,
) -> List<Int> {
  if has_changed {
    return matching.matches_in(older.lines, target, capture.lines)
  }

  range_list(0, capture.lines.size + 1)
    .filter(first => older.text_at(target.whole_lines()).is_prefix_of(capture.texts()[first..]))
}

// The copies that no anchor cuts off from a place.
spec fn around(place: Target, anchors: [Bool], copies: [Int], extra_lines: Int) -> List<Int> {
  copies.filter(first => {
    has_no_anchor(anchors, first, place.first)
      and has_no_anchor(anchors, place.last + 1, first + extra_lines + 1)
  })
}

// One capture's lines, with their spacing evened out, and which of them are anchors.
type Version { texts: List<Text>, anchors: List<Bool> }

spec fn Version.is_of(self, capture: Capture, other: Capture) -> Bool {
  @texts == capture.texts() and @anchors == anchor_flags(capture, other)
}

fn Version.copies_around(self, place: Target, copies: [Int], extra_lines: Int) -> List<Int> {
  claim result == around(place, @anchors, copies, extra_lines)

  above = @anchors[..place.first].find_last_where(is_one => is_one)
  below = @anchors[place.last + 1..].find(true).map(at => place.last + 1 + at)
  copies.filter(first => {
    not (above is some(top) and first <= top)
      and not (below is some(bottom) and bottom <= first + extra_lines)
  })
}

pub type Anchors { older: Version, newer: Version }

pub spec fn Anchors.is_between(self, older: Capture, newer: Capture) -> Bool {
  @older.is_of(older, newer) and @newer.is_of(newer, older)
}

pub fn Anchors.new(older: Capture, newer: Capture, comparison: Comparison) -> Anchors {
  proved require comparison.is_between(older, newer)
  claim result.is_between(older, newer)

  Anchors {
    older: Version {
      texts: older.lines.map(line => cells.squeeze(line)),
      anchors: List.filled_by(older.lines.size, line => comparison.has_anchor(Target {
        first: line,
        last: line,
      })),
    },
    newer: Version {
      texts: newer.lines.map(line => cells.squeeze(line)),
      anchors: List.filled_by(newer.lines.size, line => comparison.origin(line) is not none),
    },
  }
}

// If a target's lines have more copies around a place than they had, returns where those start.
pub fn Anchors.extra_copies(self, matcher: Matcher, target: Target, place: Target) -> List<Int>? {
  proved require target.first <= target.last
  claim every older: Capture, newer: Capture {
    if @is_between(older, newer) and matcher.is_between(older, newer) {
      (result is not none) == has_more_copies(older, target, newer, place)
    }
  }

  if @older.anchors[target.first..target.last + 1].has(true) { return none }

  block = @older.texts[target.first..target.last + 1]
  (before, after) = if @newer.texts[place.first..place.last + 1] == block {
    (starts_of(@older.texts, block), starts_of(@newer.texts, block))
  } else {
    matcher.all_matches(target)
  }

  was = @older.copies_around(target, before, block.size - 1)
  now = @newer.copies_around(place, after, block.size - 1)
  if now.size > was.size { now } else { none }
}

fn starts_of(texts: [Text], block: [Text]) -> List<Int> {
  prefixes.starts_of(block.map(text => text[..]), texts.map(text => text[..]))
}

// The text can't always settle where a block ends, so one that has changed is held to its outline:
// how its last line is indented, and how many copies it has of its first line and of its last.
import ./capture { Capture, Target }
import ./cells

// The rule for blocks, as README.md gives it. It shares no code with `is_kept`, so that one slip
// can't change both.
pub spec fn keeps_outline(was: [Text], now: [Text]) -> Bool {
  if was.is_empty() or now.is_empty() { return false }

  (old_top, old_bottom, top, bottom) = (was[0], was[was.size - 1], now[0], now[now.size - 1])
  indent_of(bottom) - indent_of(top) == indent_of(old_bottom) - indent_of(old_top)
    and copies_of(top, now) <= copies_of(old_top, was)
    and copies_of(bottom, now) <= copies_of(old_bottom, was)
}

spec fn indent_of(line: [u8]) -> Int { line.find_where(byte => not byte.is_space()) else line.size }

spec fn copies_of(line: [u8], block: [Text]) -> Int {
  block.count(
    other => indent_of(other) == indent_of(line) and cells.squeezed(other) == cells.squeezed(line)
  )
}

// Lines are copies of each other if they're equal in this form.
type Line { indent: Int, text: Text }

fn Line.new(text: Str) -> Line {
  claim result.indent == indent_of(text), result.text == cells.squeezed(text)

  Line { indent: text.size - text.trim_start().size, text: cells.squeeze(text) }
}

type Outline { extra_indent: Int, copies_of_first: Size, copies_of_last: Size }

fn Outline.new(capture: Capture, block: Target) -> Outline {
  claim result.extra_indent
    == indent_of(capture.lines[block.last]) - indent_of(capture.lines[block.first])
  claim result.copies_of_first == copies_of(capture.lines[block.first], capture.lines_of(block))
  claim result.copies_of_last == copies_of(capture.lines[block.last], capture.lines_of(block))

  lines = capture.lines[block.first..block.last + 1].map(text => Line(text))
  (first, last) = (lines[0], lines[lines.size - 1])
  Outline {
    extra_indent: last.indent - first.indent,
    copies_of_first: lines.count(line => line == first),
    copies_of_last: lines.count(line => line == last),
  }
}

pub fn is_kept(older: Capture, block: Target, newer: Capture, place: Target) -> Bool {
  claim result == keeps_outline(older.lines_of(block), newer.lines_of(place))

  (was, now) = (Outline(older, block), Outline(newer, place))
  now.extra_indent == was.extra_indent
    and now.copies_of_first <= was.copies_of_first
    and now.copies_of_last <= was.copies_of_last
}

// Returns the places that keep a block's outline and end with its last line, shortest first. They
// all start at the first of `tops` that has any.
pub fn places_from(older: Capture, block: Target, newer: Capture, tops: [Int]) -> List<Target> {
  was = Outline(older, block)
  last_text = cells.squeeze(older.lines[block.last])
  var positions = Map<Line, List<Int>>()
  for at, text in newer.lines { positions.get_or_insert(Line(text), []).push(at) }

  for first in tops {
    top = Line(newer.lines[first])
    bottoms =
      positions.get(Line { indent: top.indent + was.extra_indent, text: last_text }) else continue
    one_top_too_many = from_line(positions[top], first).get(was.copies_of_first)
    ends = from_line(bottoms, first).first_items(was.copies_of_last)
    count = ends.partition_point(last => last < (one_top_too_many else newer.lines.size))
    if count > 0 { return ends[..count].map(last => Target { first, last }) }
  }

  []
}

fn from_line(lines: [Int], first: Int) -> [Int] {
  lines[lines.partition_point(line => line < first)..]
}

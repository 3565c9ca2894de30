// The text can't always settle where a block ends, so one that has changed is held to its outline:
// how its last line is indented, and how many copies it has of its first line and of its last.
import ./capture { Capture, Target }
import ./cells

// Lines are copies of each other if they're equal in this form.
type Line { indent: Int, text: Text }

fn Line.new(text: Str) -> Line {
  Line { indent: text.size - text.trim_start().size, text: cells.squeeze(text) }
}

type Outline { extra_indent: Int, copies_of_first: Size, copies_of_last: Size }

fn Outline.new(capture: Capture, block: Target) -> Outline {
  lines = capture.lines[block.first..block.last + 1].map(text => Line(text))
  (first, last) = (lines[0], lines[lines.size - 1])
  Outline {
    extra_indent: last.indent - first.indent,
    copies_of_first: lines.count(line => line == first),
    copies_of_last: lines.count(line => line == last),
  }
}

pub fn is_kept(older: Capture, block: Target, newer: Capture, place: Target) -> Bool {
  (was, now) = (Outline(older, block), Outline(newer, place))
  now.extra_indent == was.extra_indent
    and now.copies_of_first <= was.copies_of_first
    and now.copies_of_last <= was.copies_of_last
}

// Returns the places that keep a block's outline and end with its last line, shortest first. They
// all start at the first of `tops` that has any.
pub fn places_from(older: Capture, block: Target, newer: Capture, tops: [Int]) -> List<Target> {
  was = Outline(older, block)
  last_text = cells.squeeze(older.lines[block.last])
  var positions = Map<Line, List<Int>>()
  for at, text in newer.lines { positions.get_or_insert(Line(text), []).push(at) }

  for first in tops {
    top = Line(newer.lines[first])
    bottoms =
      positions.get(Line { indent: top.indent + was.extra_indent, text: last_text }) else continue
    one_top_too_many = from_line(positions[top], first).get(was.copies_of_first)
    ends = from_line(bottoms, first).first_items(was.copies_of_last)
    count = ends.partition_point(last => last < (one_top_too_many else newer.lines.size))
    if count > 0 { return ends[..count].map(last => Target { first, last }) }
  }

  []
}

fn from_line(lines: [Int], first: Int) -> [Int] {
  lines[lines.partition_point(line => line < first)..]
}

// Builds crowded figures from drawn values.
import ./capture { Capture, Target }
import ./figure { Callout, Figure, Mark, Shape, Side }

// These are small, so that the callouts crowd each other.
pub type Few = Int where 0 <= it <= 12
pub type Narrow = Int where 32 <= it <= 80

pub data Wanted {
  line: Few,
  start: Few,
  size: Few,
  is_on_lines: Bool,
  shape: Shape,
  side: Side,
  shift: i16,
  words: Few,
  is_live: Bool,
}

pub fn crowded(
  line_lengths: [Few],
  wanted: [Wanted],
  fold: Few,
  filler: Str = "ab 日c(",
) -> Figure {
  capture = Capture(line_lengths.map(length => filler.repeat(length)).join("\n"))
  count = capture.lines.size
  var figure = Figure(capture)
  figure.fold(fold % count, count - 1)
  for each in wanted {
    line = each.line % count
    target = if each.is_on_lines {
      Target { first: line, last: line + each.size % (count - line) }
    } else {
      Target.in_line(line, each.start * 2, each.start * 2 + each.size * 3 + 1)
    }

    mark = Mark {
      shape: each.shape,
      side: each.side,
      shift: each.shift,
      note: "note 本 ".repeat(each.words) + if each.is_live { `{value}` } else { "" },
      confirmed: if each.is_live { ["old"] } else { none },
    }

    if capture.holds(target) { _ = figure.add(Callout { target, mark }) }
  }

  figure
}

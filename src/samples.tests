// Helpers that the other tests build their figures with.
import ./capture { Capture, Target }
import ./cells
import ./figure { Callout, Figure, Mark }

// Returns the first place where some text appears in a line.
pub fn find(capture: Capture, line: Int, text: Str) -> Target {
  (before, some(_)) = capture.lines[line].cut_text(text) else panic("{text} isn't in that line")
  start = cells.split(before).size
  Target.in_line(line, start, start + cells.split(text).size)
}

pub fn mark_text(edit figure: Figure, line: Int, text: Str, mark: Mark = Mark {}) {
  _ = figure.add(Callout { target: find(figure.capture.value, line, text), mark })
}

pub fn mark_lines(edit figure: Figure, first: Int, last: Int, mark: Mark = Mark {}) {
  _ = figure.add(Callout { target: Target { first, last }, mark })
}
